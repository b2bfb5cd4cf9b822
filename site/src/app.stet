import browser
import icons { Icon }
import widgets/dialog
import widgets/toasts
import widgets/tooltips
import ./atlas/atlas { Frontier }
import ./clipboard { BrowserClipboard, Copier }
import ./commands { HelpDialog }
import ./input/pointer
import ./link_dialog { LinkDialog }
import ./map/caption { Caption }
import ./map/map { FrontierMap }
import ./panels/papers { Papers }
import ./panels/terms { Terms }
import ./panels/treaty { TreatyDialog }
import ./state/proposal
import ./state/sharing
import ./toolbar { Toolbar }

with Copier = BrowserClipboard {}

var shows_help = false
var shows_treaty = false

view Page() {
  <div class="desk" on.mount={pointer.listen(element)} on.keydown={commands.press_key(event)}>
    <Masthead/>
    <main>
      <section class="chart" aria-label="The frontier">
        <Toolbar/>
        <div class="sheet light">
          <FrontierMap key={proposal.frontier}/>
          <Caption/>
        </div>
        <Terms/>
      </section>
      <Dossier/>
    </main>
    if @shows_help { <HelpDialog on.close={@shows_help = false}/> }
    if @shows_treaty { <TreatyDialog on.close={@shows_treaty = false}/> }
    if sharing.in_question is not none { <LinkDialog/> }
    <dialog.ConfirmDialog/>
    <toasts.ToastList/>
    <tooltips.Tooltips/>
  </div>
}

view Masthead() {
  <header class="masthead">
    <h1>"Border Land Swap"</h1>
    <nav aria-label="Sheets">
      for frontier in Frontier.all {
        <a href="?sheet={frontier.name}" aria-current={frontier == proposal.frontier}>
          {frontier.sheet().title}
        </a>
      }
    </nav>
    <div class="row end">
      <button class="ghost icon" aria-label="Help" data-tip="Help" on.click={@shows_help = true}>
        <Icon name={icons.circle_question_mark}/>
      </button>
      <button class="ghost" aria-label="Copy a link" on.click={sharing.copy_link()}>
        <Icon name={icons.link}/><span class="wide-only">"Copy a link"</span>
      </button>
      <button class="primary" on.click={@shows_treaty = true}>
        <Icon name={icons.scroll_text}/>"Treaty"
      </button>
    </div>
  </header>
}

view Dossier() {
  <aside class="papers">
    <hgroup>
      <h2>{proposal.sheet.title}</h2>
      <p>{proposal.sheet.story}</p>
    </hgroup>
    if proposal.is_agreed {
      <p class="accord" role="status">
        <b>"Both governments agree!"</b>
        <button class="primary" on.click={@shows_treaty = true}>
          <Icon name={icons.stamp}/>"See it sealed"
        </button>
      </p>
    }
    <Papers/>
  </aside>
}
