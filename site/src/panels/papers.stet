// The commission's papers, which lie beside the map.
import widgets/tabs
import ../state/reading { Paper }
import ./enclaves { EnclavesPanel }
import ./exchange { ExchangePanel }
import ./offer { OfferPanel }
import ./roads { RoadsPanel }
import ./walk { WalkPanel }

pub view Papers() {
  <div id="folder" class="folder">
    <tabs.Tabs
      id="papers"
      aria-label="Papers"
      items={Paper.all}
      selected={reading.paper}
      on.select={reading.turn_to(value)}
    >
      view label(paper) { {paper.title} }
    </tabs.Tabs>
    <tabs.Panel id="papers" class="paper" key={reading.paper}>
      match reading.paper {
        :exchange => <ExchangePanel/>
        :enclaves => <EnclavesPanel/>
        :roads => <RoadsPanel/>
        :walk => <WalkPanel/>
        :offer => <OfferPanel/>
      }
    </tabs.Panel>
  </div>
}
