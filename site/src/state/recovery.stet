// Sees a link through a crash. A browser that's killed starts again with older saves. The latest
// come back a moment after the page opens, and replace anything that has been saved meanwhile. That
// undoes the opening of a link, so the link has to be taken afresh.
import router
import ./link { Link }

type Fate = opened(Link) | undone(Link)

var page_opened_at = Clock.now()

// What has become of the last link that this page opened.
var fate: Fate? = none

pub fn note_opening(opened: Link) { @fate = :opened(opened) }

// Recovered work comes just as another tab's does, but it wasn't saved while this page was open.
pub fn note_outside_save(saved_at: Moment?) {
  is_recent = saved_at is some(time) and @page_opened_at <= time <= Clock.now()
  if not is_recent and @fate is some(:opened(opened)) { @fate = :undone(opened) }
}

// Putting the link back in the address wakes `sharing.receive_link`, which opens it or asks, as for
// any other. It's a task so that the sheet can't change in the middle of a save.
task take_link_afresh {
  run while @fate is some(:undone(undone))

  router.replace(undone.query())
  @fate = none
}
