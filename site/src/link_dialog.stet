// What a link asks before it replaces someone's work.
import widgets/dialog
import ./state/sharing

pub view LinkDialog() {
  <dialog.AlertDialog
    class="confirm"
    aria-labelledby="link-question"
    aria-describedby="link-choices"
    on.close={sharing.drop_link()}
  >
    <h2 id="link-question">"Open the proposal in this link?"</h2>
    <p id="link-choices">
      "Opening it replaces yours for this sheet. Undo brings yours back, until you leave or reload the page. "
      "Compare keeps yours, and lays theirs beside it as this sheet's offer, in place of any other."
    </p>
    <div class="confirm-buttons">
      <button autofocus on.click={sharing.drop_link()}>"Keep mine"</button>
      <button on.click={sharing.compare()}>"Compare"</button>
      <button class="primary" on.click={sharing.open_it()}>"Open it"</button>
    </div>
  </dialog.AlertDialog>
}
