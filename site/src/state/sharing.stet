// A proposal goes to the other side as a link, which holds the whole of it.
import browser
import router
import widgets/toasts
import ../atlas/atlas { Frontier }
import ../clipboard { Copier }
import ../rules/link_code
import ../rules/territory { Territory }
import ./offer
import ./proposal
import ./reading

pub action copy_link() {
  skip if running

  page_address = "{window.location.origin}{window.location.pathname}"
  link = "{page_address}?sheet={proposal.frontier.name}&offer={link_code.write(proposal.owners)}"
  if await Copier.copy_text(link) is :copied {
    toasts.show("A link to this proposal has been copied.", kind: :success)
  } else {
    toasts.show("This browser wouldn't copy the link.", kind: :error)
  }
}

live code = router.query("offer")

// A link's proposal, while the person is being asked what to do with it.
pub var in_question: Territory? = none

// The sheet and the proposal of the link that this page has opened.
var opened: (Frontier, Territory)? = none

task receive_link {
  restart on @code, proposal.frontier

  @in_question = none
  if @code is some(code) { receive(code) }
}

// Work that's recovered from a crash undoes the opening of a link, so the link is received again.
task restore_link {
  restart on proposal.recoveries

  if proposal.recoveries > 0 and @opened.take() is some((frontier, offered)) {
    router.replace("?sheet={frontier.name}&offer={link_code.write(offered)}")
  }
}

fn receive(text: Str) {
  // The page falls back on its first sheet, but an offer is only good for the one that it names.
  if router.query("sheet") == proposal.frontier.name and link_code.read(text) is some(offered) {
    if proposal.is_changed and proposal.owners != offered {
      @in_question = offered
      return
    }

    open(offered)
  } else {
    toasts.show("That link is damaged, so its proposal wasn't opened.", kind: :error)
  }

  drop_link()
}

fn open(offered: Territory) {
  proposal.propose(offered)
  @opened = (proposal.frontier, offered)
}

pub fn open_it() {
  open(@in_question else return)
  drop_link()
}

pub fn compare() {
  claim never uses proposal.save

  offer.lay_on_table(@in_question else return)
  reading.turn_to(:offer)
  drop_link()
  Window.scroll_into_view("folder")
}

// If the offer stayed in the address, each reload would make it again.
pub fn drop_link() {
  @in_question = none
  router.replace("?sheet={proposal.frontier.name}")
}
