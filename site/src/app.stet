import widgets/tooltips
import ./toolbar { Toolbar }
import ./map/map { FrontierMap }
import ./panels/papers { Papers }
import ./panels/terms { Terms }
import ./state/proposal

view Page() {
  <div class="desk">
    <header class="masthead">
      <h1>"Border Land Swap"</h1>
    </header>
    <main>
      <section class="chart" aria-label="The frontier">
        <Toolbar/>
        <FrontierMap/>
        <Terms/>
      </section>
      <aside class="papers">
        <hgroup>
          <h2>{proposal.sheet.title}</h2>
          <p>{proposal.sheet.story}</p>
        </hgroup>
        <Papers/>
      </aside>
    </main>
    <tooltips.Tooltips/>
  </div>
}
