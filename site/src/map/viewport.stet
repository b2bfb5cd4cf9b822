// Moves a zoomed map to where there's something to see.
import extra/zoomable { Zoom }
import ./shapes { Point, full_height, full_width, margin }

// Pans to each point in turn, no further than it has to. So they all end up in view if they fit.
pub fn bring_into_view(edit zoom: Zoom, points: [Point]) {
  for point in points {
    zoom = Zoom.new(
      scale: zoom.scale,
      x: middle_showing(point.x, full_width, zoom.x, zoom.scale),
      y: middle_showing(point.y, full_height, zoom.y, zoom.scale),
    )
  }
}

// The middle of the view is a share of the drawing's extent. A margin is kept round the position.
fn middle_showing(position: Int, extent: Int, middle: F64, scale: F64) -> F64 {
  share = F64(position + margin) / F64(extent)
  leeway = 0.5 / scale - F64(margin) / F64(extent)
  middle.clamp(share - leeway, share + leeway)
}
