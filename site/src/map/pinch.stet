// A pinch never paints. A phone's map is small, so either finger may miss it.
import browser
import ../state/tools
import ./input

// This has to hear a press before the map does.
pub fn listen(page: HTMLElement) {
  page.on_pointerdown(event => {
    // A finger is only primary if it came down when there was no other.
    if event.is_primary { return }
    input.drop_touch()
    if tools.tool != :pan { event.stop_propagation() }
  }, capture: true)
}
