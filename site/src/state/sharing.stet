// A proposal goes to the other side as a link, which holds the whole of it.
import browser
import router
import widgets/dialog
import widgets/toasts
import ../rules/link_code
import ./proposal

pub action copy_link() {
  skip if running

  page_address = "{window.location.origin}{window.location.pathname}"
  link = "{page_address}?sheet={proposal.frontier.name}&offer={link_code.write(proposal.owners)}"
  if await Clipboard.write(link) {
    toasts.show("A link to this proposal has been copied.", kind: :success)
  } else {
    toasts.show("This browser wouldn't copy the link.", kind: :error)
  }
}

live offer = router.query("offer")

task receive_offer {
  restart on @offer

  code = @offer else return

  // The page falls back on its first sheet, but an offer is only good for the one that it names.
  if router.query("sheet") == proposal.frontier.name and link_code.read(code) is some(offered) {
    replaces_work = proposal.is_changed and proposal.owners != offered
    if not replaces_work or await wants_offer() { proposal.propose(offered) }
  } else {
    toasts.show("That link is damaged, so its proposal wasn't opened.", kind: :error)
  }

  // If the offer stayed in the address, each reload would make it again.
  router.replace("?sheet={proposal.frontier.name}")
}

fn wants_offer() -> Bool {
  await dialog.confirm(
    "Open the proposal in this link?",
    detail: "It replaces yours for this sheet. Undo brings yours back, until you leave or reload the page.",
    accept: "Open it",
    decline: "Keep mine",
  )
}
