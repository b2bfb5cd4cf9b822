import icons { Icon }
import widgets/tooltips
import ./atlas/atlas { Frontier }
import ./commands { HelpDialog }
import ./map/caption { Caption }
import ./map/map { FrontierMap }
import ./panels/papers { Papers }
import ./panels/terms { Terms }
import ./panels/treaty { TreatyDialog }
import ./state/proposal
import ./toolbar { Toolbar }

var shows_help = false
var shows_treaty = false

view Page() {
  <div class="desk" on.keydown={commands.press_key(event)}>
    <header class="masthead">
      <h1>"Border Land Swap"</h1>
      <nav aria-label="Sheets">
        for frontier in Frontier.all {
          <a href="?sheet={frontier.name}" aria-current={frontier == proposal.frontier}>
            {frontier.sheet().title}
          </a>
        }
      </nav>
      <div class="row end">
        <button class="ghost icon" aria-label="Help" data-tip="Help" on.click={@shows_help = true}>
          <Icon name={icons.circle_question_mark}/>
        </button>
        <button class="primary" on.click={@shows_treaty = true}>
          <Icon name={icons.scroll_text}/>"Treaty"
        </button>
      </div>
    </header>
    <main>
      <section class="chart" aria-label="The frontier">
        <Toolbar/>
        <div class="sheet light">
          <FrontierMap/>
          <Caption/>
        </div>
        <Terms/>
      </section>
      <aside class="papers">
        <hgroup>
          <h2>{proposal.sheet.title}</h2>
          <p>{proposal.sheet.story}</p>
        </hgroup>
        if proposal.is_agreed {
          <p class="accord" role="status">
            <b>"Both governments agree!"</b>
            <button class="primary" on.click={@shows_treaty = true}>
              <Icon name={icons.stamp}/>"See it sealed"
            </button>
          </p>
        }
        <Papers/>
      </aside>
    </main>
    if @shows_help { <HelpDialog on.close={@shows_help = false}/> }
    if @shows_treaty { <TreatyDialog on.close={@shows_treaty = false}/> }
    <tooltips.Tooltips/>
  </div>
}
