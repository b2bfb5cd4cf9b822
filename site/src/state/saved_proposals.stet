// Each sheet's proposal as it's saved in the browser, where other tabs can change it too.
import storage
import ../atlas/atlas { Frontier }
import ../rules/territory { Territory }
import ./history
import ./recovery
import ./saved { Saved }

// This area outlasts a crash of the browser.
live latest =
  storage.slot("proposals", Saved {}, area: :unsent, on.outside_change: take_outside_change())

// Earlier versions of the page saved here. It's read for any sheet that hasn't been saved since.
live earlier = storage.slot("proposals", Saved {}, on.outside_change: forget_overtaken_work())

// Each sheet's proposal as this tab last knew it, which shows what another tab has changed.
var last_seen = Frontier.all.map(it => load(it))

pub fn load(frontier: Frontier) -> Territory {
  saved = if @latest.value.has(frontier) { @latest.value } else { @earlier.value }
  saved.get(frontier) else frontier.sheet().old_owners
}

// Nothing else can save a proposal, since the slots are private to this file.
pub fn save(frontier: Frontier, owners: Territory) {
  @last_seen[Int(frontier)] = owners
  now = Clock.now()
  @latest.change(it => {
    it.put(frontier, owners)
    it.saved_at = now
  })
}

fn take_outside_change() {
  forget_overtaken_work()
  if @latest.found is some(arrived) { recovery.note_outside_save(arrived.saved_at) }
}

// Where another tab has changed a sheet, going on from anything older would erase its work.
fn forget_overtaken_work() {
  for frontier in Frontier.all {
    owners = load(frontier)
    if owners == @last_seen[Int(frontier)] { continue }
    @last_seen[Int(frontier)] = owners
    history.forget(frontier)
  }
}
