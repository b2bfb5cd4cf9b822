// Turns a painted border into straight legs that can be walked.
import ./edges { Corner, Edge, Heading, border_edges, is_border }
import ./enclaves { Enclave, is_enclave }
import ./grid { Cell, column_of, columns, is_on_rim, row_of, rows }
import ./pieces { Pieces }
import ./regions { Trail, are_joined, touch }
import ./territory { Territory }

part proofs/lines
part proofs/loops

pub type Leg {
  pub readonly from: Corner,
  pub readonly heading: Heading,
  pub readonly length: Int,
  pub readonly to: Corner,
}
  // Going that far on that heading does lead to the leg's end.
  claim @length > 0
  claim @to.x == @from.x + @heading.dx * @length and @to.y == @from.y + @heading.dy * @length
  // The frame isn't border, so no leg runs along it.
  claim if @heading.dx == 0 { 0 < @from.x < columns } else { 0 < @from.y < rows }

// The cells on either hand, for one kilometer of a leg.
pub data Flank { left: Cell, right: Cell }

pub fn Leg.flanks(self) -> List<Flank> {
  claim result.size == @length
  claim every flank in result {
    is_left_of(self, flank.left) and not is_left_of(self, flank.right)
  }

  List.filled_by(@length, gone => {
    edge = @from.moved(@heading, gone).edge_ahead(@heading) else panic("a leg stays on the map")
    (first, second) = edge.sides()
    if @heading is :north | :east {
      Flank { left: first, right: second }
    } else {
      Flank { left: second, right: first }
    }
  })
}

// One unbroken line of border.
pub type Section { pub readonly legs: List<Leg> }
  claim @legs.size > 0 and meet_at_turns(@legs)

// Each leg starts where the one before it ended, at a right angle to it.
spec fn meet_at_turns(legs: [Leg]) -> Bool {
  every i in 1..legs.size {
    legs[i].from == legs[i - 1].to and (legs[i].heading.dx == 0) != (legs[i - 1].heading.dx == 0)
  }
}

pub fn Section.start(self) -> Corner { @legs[0].from }
pub fn Section.end(self) -> Corner { @legs[@legs.size - 1].to }
pub fn Section.is_loop(self) -> Bool { @start() == @end() }
pub fn Section.length(self) -> Int { @legs.sum(leg => leg.length) }

pub spec fn Section.closes_or_leaves_map(self) -> Bool {
  if @is_loop() {
    not @start().is_on_frame()
  } else {
    @start().is_on_frame() and @end().is_on_frame()
  }
}

// Whether the straight line between two corners runs along this edge.
spec fn runs_along(a: Corner, b: Corner, edge: Edge) -> Bool {
  match edge {
    :north_of(cell) =>
      a.y == b.y == row_of(cell) and min(a.x, b.x) <= column_of(cell) < max(a.x, b.x)
    :west_of(cell) =>
      a.x == b.x == column_of(cell) and min(a.y, b.y) <= row_of(cell) < max(a.y, b.y)
  }
}

pub spec fn times_walked(legs: [Leg], edge: Edge) -> Int {
  legs.count(leg => runs_along(leg.from, leg.to, edge))
}

spec fn Section.walks(self, edge: Edge) -> Bool {
  opaque
  times_walked(@legs, edge) > 0
}

// The loop starts at the north-west corner of the enclave's head, and runs along just the edges
// between the enclave and its host.
pub spec fn Section.goes_round(self, found: Pieces, enclave: Enclave) -> Bool {
  @is_loop()
    and @start() == Corner { x: column_of(enclave.head), y: row_of(enclave.head) }
    and every edge: Edge { @walks(edge) == parts(found, edge, enclave) }
}

// Whether this edge has the enclave on one side, and its host on the other.
spec fn parts(found: Pieces, edge: Edge, enclave: Enclave) -> Bool {
  opaque
  if not is_border(found.owners, edge) { return false }
  beside = (found.heads[cells_beside(edge).0], found.heads[cells_beside(edge).1])
  beside == (enclave.head, enclave.host) or beside == (enclave.host, enclave.head)
}

// Of the two cells beside each kilometer, the left one is Aldory's and the right one is Brevia's.
pub spec fn has_aldory_on_left(owners: Territory, leg: Leg) -> Bool {
  opaque
  every edge: Edge {
    if runs_along(leg.from, leg.to, edge) {
      is_border(owners, edge)
        and (owners[cells_beside(edge).0] == :aldory) == is_left_of(leg, cells_beside(edge).0)
        and (owners[cells_beside(edge).1] == :aldory) == is_left_of(leg, cells_beside(edge).1)
    }
  }
}

// This is kept apart from `Edge.sides`. An edge on the frame has just one cell, which comes twice.
spec fn cells_beside(edge: Edge) -> (Cell, Cell) {
  match edge {
    :north_of(cell) => (if row_of(cell) > 0 { cell - columns } else { cell }, cell)
    :west_of(cell) => (if column_of(cell) > 0 { cell - 1 } else { cell }, cell)
  }
}

spec fn is_left_of(leg: Leg, cell: Cell) -> Bool {
  match leg.heading {
    :north => column_of(cell) < leg.from.x
    :east => row_of(cell) < leg.from.y
    :south => column_of(cell) >= leg.from.x
    :west => row_of(cell) >= leg.from.y
  }
}

// The lines that cross the map come first, and then the loops, from north to south.
pub fn trace_border(owners: Territory) -> List<Section> {
  // The legs retrace every border edge exactly once, and no other edge.
  claim every edge: Edge {
    result.sum(section => times_walked(section.legs, edge)) == Int(is_border(owners, edge))
  }

  claim every section in result {
    every leg in section.legs { has_aldory_on_left(owners, leg) }
  }

  claim every section in result { section.closes_or_leaves_map() and section.is_whole(owners) }

  var unwalked = border_edges(owners), sections = List<Section>()
  starts = in_starting_order(owners, unwalked)
  for at, first in starts {
    invariant every edge: Edge {
      sections.sum(section => times_walked(section.legs, edge)) + Int(unwalked.has(edge))
        == Int(is_border(owners, edge))
    }

    invariant every edge in starts[..at] { not unwalked.has(edge) }
    invariant are_whole_lines(owners, unwalked)

    spec before = unwalked
    prove none_starts_before(owners, before, first.start(owners))
    if walk_leg(owners, edit unwalked, first.start(owners), first.heading(owners)) is some(leg) {
      proof line_begins(owners, before, unwalked, leg)
      line = walk_section(owners, edit unwalked, leg)
      proof line_ends(owners, before, unwalked, line)
      sections.push(line)
    }
  }

  sections
}

// In this order, a line is first met at the frame, and a loop at a turn. So none is cut in two.
fn in_starting_order(owners: Territory, border: Set<Edge>) -> List<Edge> {
  claim every edge in border { result.has(edge) }
  claim every later in 0..result.size {
    every earlier in 0..later {
      starting_rank(tail(owners, result[earlier])) <= starting_rank(tail(owners, result[later]))
    }
  }

  border.keys().sorted_by(edge => {
    start = edge.start(owners)
    (not start.is_on_frame(), start.y, start.x)
  })
}

fn walk_section(owners: Territory, edit unwalked: Set<Edge>, first: Leg) -> Section {
  proved require every edge in unwalked { is_border(owners, edge) }
  proved require has_aldory_on_left(owners, first)
  proved require is_under_way(owners, unwalked, first.first_edge(), first.last_edge())
  proved require all_start_after(owners, unwalked, first.from)
  proved require is_shut(owners, unwalked, first.to, first.heading)
  claim result.legs[0] == first and has_stopped(owners, unwalked, result)
  claim are_linked(owners, result.legs)
  claim every edge: Edge {
    times_walked(result.legs, edge) + Int(unwalked.has(edge))
      == Int(runs_along(first.from, first.to, edge)) + Int((old unwalked).has(edge))
  }

  claim every edge in unwalked { (old unwalked).has(edge) }

  var legs: List<Leg> = [first]
  loop {
    invariant legs.size > 0 and meet_at_turns(legs)
    invariant every edge: Edge {
      times_walked(legs, edge) + Int(unwalked.has(edge))
        == Int(runs_along(first.from, first.to, edge)) + Int((old unwalked).has(edge))
    }

    invariant legs[0] == first and are_linked(owners, legs)
    invariant every edge in unwalked { (old unwalked).has(edge) }
    invariant is_under_way(owners, unwalked, first.first_edge(), legs[legs.size - 1].last_edge())
    invariant is_shut(owners, unwalked, legs[legs.size - 1].to, legs[legs.size - 1].heading)
    decreases unwalked.size

    spec before = unwalked
    last = legs[legs.size - 1]
    (turn, other_turn) = turns_after(last.heading)
    var next = walk_leg(owners, edit unwalked, last.to, turn)
    if next is none { next = walk_leg(owners, edit unwalked, last.to, other_turn) }
    leg = next else {
      proof stops_only_at_an_end(owners, unwalked, first, last)
      return Section { legs }
    }

    proof turn_follows(owners, before, unwalked, first, last, leg)
    proof line_goes_on(owners, before, unwalked, first.first_edge(), last.last_edge(), leg)
    legs.push(leg)
  }
}

// Both turns are open only where four cells meet as on a chessboard. The first keeps the north-west
// cell joined to the south-east one, as it is in a piece.
table turns_after(heading: Heading) -> (Heading, Heading) {
  :north => (:west, :east)
  :east  => (:south, :north)
  :south => (:east, :west)
  :west  => (:north, :south)
}

// Goes straight on for as long as the border does, and crosses off each edge on the way.
fn walk_leg(owners: Territory, edit unwalked: Set<Edge>, from: Corner, heading: Heading) -> Leg? {
  proved require every edge in unwalked { is_border(owners, edge) }
  claim if result is some(leg) { has_aldory_on_left(owners, leg) }
  claim if result is some(leg) { leg.from == from and leg.heading == heading }
  claim every edge: Edge {
    Int(result is some(leg) and runs_along(leg.from, leg.to, edge)) + Int(unwalked.has(edge))
      == Int((old unwalked).has(edge))
  }

  claim if from.edge_ahead(heading) is some(edge) and edge.heading(owners) == heading {
    not unwalked.has(edge)
  }

  claim unwalked.size == (old unwalked).size - (result?.length else 0)
  claim is_shut(owners, unwalked, result?.to else from, heading)

  var to = from, length = 0
  while to.edge_ahead(heading) is some(ahead)
      and ahead.heading(owners) == heading
      and unwalked.has(ahead) {
    invariant length >= 0
      and to.x == from.x + heading.dx * length
      and to.y == from.y + heading.dy * length

    // Each edge that was waiting is now either behind the walker or still waiting, and never both.
    invariant every edge: Edge {
      Int(runs_along(from, to, edge)) + Int(unwalked.has(edge)) == Int((old unwalked).has(edge))
    }

    invariant every edge: Edge {
      if runs_along(from, to, edge) { edge.heading(owners) == heading }
    }

    unwalked.swap_remove(ahead)
    to = to.moved(heading, 1)
    length += 1
  }

  if length > 0 { Leg { from, heading, length, to } } else { none }
}
