import widgets/tooltips
import ./toolbar { Toolbar }
import ./atlas/atlas { Frontier }
import ./map/map { FrontierMap }
import ./panels/papers { Papers }
import ./panels/terms { Terms }
import ./state/proposal

view Page() {
  <div class="desk">
    <header class="masthead">
      <h1>"Border Land Swap"</h1>
      <nav aria-label="Sheets">
        for frontier in Frontier.all {
          <a href="?sheet={frontier.name}" aria-current={frontier == proposal.frontier}>
            {frontier.sheet().title}
          </a>
        }
      </nav>
    </header>
    <main>
      <section class="chart" aria-label="The frontier">
        <Toolbar/>
        <FrontierMap/>
        <Terms/>
      </section>
      <aside class="papers">
        <hgroup>
          <h2>{proposal.sheet.title}</h2>
          <p>{proposal.sheet.story}</p>
        </hgroup>
        <Papers/>
      </aside>
    </main>
    <tooltips.Tooltips/>
  </div>
}
