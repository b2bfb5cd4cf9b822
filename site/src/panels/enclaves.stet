// Every enclave, under the piece that surrounds it, and then every scrap.
import extra/tree_view { Item, Row }
import ../rules/enclaves { Enclave, depth_of }
import ../rules/grid { Cell }
import ../state/proposal
import ../state/reading
import ../words/amounts { square_km }
import ../words/places { Names }
import ../words/terms

live names = Names(proposal.appraisal)

fn detail_of(head: Cell) -> Text {
  survey = proposal.survey
  area = square_km(survey.pieces.heads.count(it => it == head))
  enclave = survey.enclaves.first_where(it => it.head == head) else return area
  "{area} of {survey.owners[head].title}, inside {@names.pieces[enclave.host]}"
}

fn branch(head: Cell) -> Item {
  guests = proposal.survey.enclaves.filter(it => it.host == head)
  Item {
    id: "{head}",
    label: @names.pieces[head],
    detail: detail_of(head),
    children: guests.map(it => branch(it.head)),
  }
}

fn head_of(id: Str) -> Cell {
  Cell(id.to_int() else panic("a row's id is the head of its piece or scrap"))
}

pub view EnclavesPanel() {
  live found = proposal.survey.enclaves
  live nested = @found.count(it => depth_of(@found, it.head) > 1)

  if @found.is_empty() {
    <p class="summary">"No enclaves are left."</p>
  } else {
    <p class="summary">
      <b>{@found.size.with_noun("enclave", "enclaves")}</b>
      if @nested > 0 { ", {@nested} of them inside another" }
      ". Pick one to find it on the map."
    </p>
    <EnclaveTree found={@found} key={proposal.frontier}/>
  }
  if not proposal.cut_off.is_empty() { <Scraps key={proposal.frontier}/> }
  <p class="muted">
    <small>
      "An enclave is wholly surrounded by the other country, so land that reaches the frame isn't one. "
      "In finding enclaves, cells join at a corner only from north-west to south-east."
    </small>
  </p>
  <p class="muted"><small>{terms.what_a_scrap_is}</small></p>
}

view EnclaveTree(found: [Enclave]) {
  // Branches come and go as people paint, so each is open unless someone has closed it.
  var closed = List<Text>()
  live hosts = Set.of(found.map(it => it.host)).keys().sorted()
  live host_ids = @hosts.map(head => "{head}")
  live roots = @hosts.filter(head => depth_of(found, head) == 0).map(head => branch(head))
  live selected: Text? = if reading.spotlight is some(:piece(head)) { "{head}" } else { none }

  <tree_view.Tree
    class="nest"
    items={@roots}
    label="Enclaves"
    selects_branches={true}
    selected={@selected}
    open={@host_ids.filter(id => not @closed.has(id))}
    on.open={@closed = @host_ids.filter(id => not value.has(id))}
    on.select={reading.show(:piece(head_of(value)))}
  >
    view text(row) { <Place row={row}/> }
  </tree_view.Tree>
}

view Scraps() {
  live items = proposal.cut_off.map(scrap => Item {
    id: "{scrap.head}",
    label: @names.scraps[scrap.head],
    detail: "{square_km(scrap.cells.size)} of {proposal.owners[scrap.head].title}",
  })

  live selected: Text? = if reading.spotlight is some(:scrap(head)) { "{head}" } else { none }

  <p class="summary">
    <b>{@items.size.with_noun("cut-off scrap", "cut-off scraps")}</b>
    ". Pick one to find it on the map."
  </p>
  <tree_view.Tree
    class="nest"
    items={@items}
    label="Scraps"
    selected={@selected}
    on.select={reading.show(:scrap(head_of(value)))}
  >
    view text(row) { <Place row={row}/> }
  </tree_view.Tree>
}

view Place(row: Row) {
  <span class="piece of-{proposal.owners[head_of(row.id)].name}">
    <span class="swatch"></span>
    <b>{row.label}</b>
    <small>{row.detail}</small>
  </span>
}
