// A proposal goes to the other side as a link.
import browser
import router
import widgets/toasts
import ../clipboard { Copier }
import ../rules/link_code
import ../rules/territory { Territory }
import ./history
import ./link { Link }
import ./offer
import ./proposal
import ./reading
import ./recovery
import ./saved_proposals

pub action copy_link() {
  skip if running

  page_address = "{window.location.origin}{window.location.pathname}"
  mine = Link { frontier: proposal.frontier, owners: proposal.owners }
  if await Copier.copy_text("{page_address}{mine.query()}") is :copied {
    toasts.show("A link to this proposal has been copied.", kind: :success)
  } else {
    toasts.show("This browser wouldn't copy the link.", kind: :error)
  }
}

live code = router.query("offer")

// A link's proposal, while the person is being asked what to do with it.
pub var in_question: Territory? = none

// The address has a link when someone follows one, and when recovery.stet puts one back.
task receive_link {
  restart on @code, proposal.frontier

  @in_question = none
  if @code is some(code) { receive(code) }
}

fn receive(text: Str) {
  // The page falls back on its first sheet, but an offer is only good for the one that it names.
  if router.query("sheet") == proposal.frontier.name and link_code.read(text) is some(offered) {
    if proposal.is_changed and proposal.owners != offered {
      @in_question = offered
      return
    }

    open(offered)
  } else {
    toasts.show("That link is damaged, so its proposal wasn't opened.", kind: :error)
  }

  drop_link()
}

fn open(offered: Territory) {
  history.propose(offered)
  recovery.note_opening(Link { frontier: proposal.frontier, owners: offered })
}

pub fn open_it() {
  open(@in_question else return)
  drop_link()
}

pub fn compare() {
  claim never uses saved_proposals.save

  offer.lay_on_table(@in_question else return)
  reading.turn_to(:offer)
  drop_link()
  Window.scroll_into_view("folder")
}

// If the offer stayed in the address, each reload would make it again.
pub fn drop_link() {
  @in_question = none
  router.replace("?sheet={proposal.frontier.name}")
}
