// Why each line either closes or runs from frame to frame. Inside the frame, just one edge of the
// border follows each edge, and just one comes before it. So a walk can only stop at the frame, or
// where the next edge is its own first.
part of walk

// The corner that an edge is walked from, and the one that it's walked to.
spec fn tail(owners: Territory, edge: Edge) -> Corner {
  match edge {
    :north_of(cell) => Corner { x: column_of(cell) + Int(owners[cell] == :aldory), y: row_of(cell) }
    :west_of(cell) => Corner { x: column_of(cell), y: row_of(cell) + Int(owners[cell] == :brevia) }
  }
}

spec fn tip(owners: Territory, edge: Edge) -> Corner {
  match edge {
    :north_of(cell) => Corner { x: column_of(cell) + Int(owners[cell] == :brevia), y: row_of(cell) }
    :west_of(cell) => Corner { x: column_of(cell), y: row_of(cell) + Int(owners[cell] == :aldory) }
  }
}

// Whether this edge of the border goes out from the corner, on that heading.
spec fn leaves(owners: Territory, edge: Edge, corner: Corner, heading: Heading) -> Bool {
  is_border(owners, edge) and tail(owners, edge) == corner and edge.heading(owners) == heading
}

spec fn arrives(owners: Territory, edge: Edge, corner: Corner, heading: Heading) -> Bool {
  is_border(owners, edge) and tip(owners, edge) == corner and edge.heading(owners) == heading
}

spec fn follows(owners: Territory, edge: Edge, next: Edge) -> Bool {
  opaque
  is_border(owners, edge)
    and not tip(owners, edge).is_on_frame()
    and next == partner(owners, tip(owners, edge), edge)
}

// The border edges that meet at a corner are paired off. Where there are four, north goes with
// east, and west with south.
spec fn partner(owners: Territory, corner: Corner, edge: Edge) -> Edge {
  require not corner.is_on_frame()

  cell = corner.y * columns + corner.x
  (north, east) = (Edge.west_of(cell - columns), Edge.north_of(cell))
  (west, south) = (Edge.north_of(cell - 1), Edge.west_of(cell))
  if owners[cell] == owners[cell - columns - 1] {
    if edge == north {
      east
    } else if edge == east {
      north
    } else if edge == west {
      south
    } else {
      west
    }
  } else if edge == north or edge == east {
    if owners[cell] == owners[cell - 1] { west } else { south }
  } else {
    if owners[cell] == owners[cell - columns] { north } else { east }
  }
}

proof fn border_goes_on(owners: Territory, edge: Edge, corner: Corner) {
  require is_border(owners, edge) and tip(owners, edge) == corner and not corner.is_on_frame()

  spec next = partner(owners, corner, edge)
  claim is_border(owners, next) and tail(owners, next) == corner
  claim partner(owners, corner, next) == edge
  claim follows(owners, edge, next)
}

proof fn border_comes_in(owners: Territory, edge: Edge, corner: Corner) {
  require is_border(owners, edge) and tail(owners, edge) == corner and not corner.is_on_frame()

  spec previous = partner(owners, corner, edge)
  claim is_border(owners, previous) and tip(owners, previous) == corner
  claim partner(owners, corner, previous) == edge
  claim follows(owners, previous, edge)
}

proof fn straight_on_follows(
  owners: Territory,
  edge: Edge,
  next: Edge,
  corner: Corner,
  heading: Heading,
) {
  require arrives(owners, edge, corner, heading) and leaves(owners, next, corner, heading)
  claim follows(owners, edge, next)
}

proof fn edges_meet_inside(owners: Territory, edge: Edge, next: Edge) {
  require is_border(owners, edge)
    and is_border(owners, next)
    and tip(owners, edge) == tail(owners, next)
  claim not tip(owners, edge).is_on_frame()
}

proof fn followers_meet(owners: Territory, edge: Edge, next: Edge) {
  about follows(owners, edge, next)
  claim if follows(owners, edge, next) {
    is_border(owners, edge)
      and is_border(owners, next)
      and tip(owners, edge) == tail(owners, next)
      and not tip(owners, edge).is_on_frame()
  }
}

proof fn never_forks_or_merges(owners: Territory, a: Edge, after_a: Edge, b: Edge, after_b: Edge) {
  about follows(owners, a, after_a), follows(owners, b, after_b)
  claim if follows(owners, a, after_a) and follows(owners, b, after_b) {
    (a == b) == (after_a == after_b)
  }
}

spec fn Leg.first_edge(self) -> Edge {
  opaque
  cell = @from.y * columns + @from.x
  match @heading {
    :north => :west_of(cell - columns)
    :east => :north_of(cell)
    :south => :west_of(cell)
    :west => :north_of(cell - 1)
  }
}

spec fn Leg.last_edge(self) -> Edge {
  opaque
  cell = @to.y * columns + @to.x
  match @heading {
    :north => :west_of(cell)
    :east => :north_of(cell - 1)
    :south => :west_of(cell - columns)
    :west => :north_of(cell)
  }
}

proof fn leg_has_ends(owners: Territory, leg: Leg) {
  require has_aldory_on_left(owners, leg)
  claim runs_along(leg.from, leg.to, leg.first_edge())
    and runs_along(leg.from, leg.to, leg.last_edge())
  claim leaves(owners, leg.first_edge(), leg.from, leg.heading)
  claim arrives(owners, leg.last_edge(), leg.to, leg.heading)
}

proof fn leg_is_unbroken(owners: Territory, leg: Leg, edge: Edge, next: Edge) {
  require has_aldory_on_left(owners, leg) and follows(owners, edge, next)
  claim (runs_along(leg.from, leg.to, edge) and edge != leg.last_edge())
    == (runs_along(leg.from, leg.to, next) and next != leg.first_edge())

  corner = tip(owners, edge)
  if runs_along(leg.from, leg.to, edge) and edge != leg.last_edge() {
    ahead = edge_beside(corner, leg.heading.dx, leg.heading.dy)
    prove runs_along(leg.from, leg.to, ahead)
    straight_on_follows(owners, edge, ahead, corner, leg.heading)
  } else if runs_along(leg.from, leg.to, next) and next != leg.first_edge() {
    behind = edge_beside(corner, -leg.heading.dx, -leg.heading.dy)
    prove runs_along(leg.from, leg.to, behind)
    straight_on_follows(owners, behind, next, corner, leg.heading)
  }
}

spec fn edge_beside(corner: Corner, dx: Int, dy: Int) -> Edge {
  require not corner.is_on_frame()

  cell = corner.y * columns + corner.x
  if dx == 0 {
    :west_of(if dy < 0 { cell - columns } else { cell })
  } else {
    :north_of(if dx < 0 { cell - 1 } else { cell })
  }
}

// No line is partly walked.
spec fn are_whole_lines(owners: Territory, unwalked: Set<Edge>) -> Bool {
  opaque
  every edge: Edge {
    every next: Edge {
      if follows(owners, edge, next) { unwalked.has(edge) == unwalked.has(next) }
    }
  }
}

// One line has been walked from `first` to `last`, and no other is partly walked.
spec fn is_under_way(owners: Territory, unwalked: Set<Edge>, first: Edge, last: Edge) -> Bool {
  opaque
  not unwalked.has(first) and not unwalked.has(last) and every edge: Edge {
    every next: Edge {
      if follows(owners, edge, next) {
        (unwalked.has(edge) or edge == last) == (unwalked.has(next) or next == first)
      }
    }
  }
}

spec fn crosses_off(leg: Leg, before: Set<Edge>, after: Set<Edge>) -> Bool {
  every edge: Edge {
    Int(runs_along(leg.from, leg.to, edge)) + Int(after.has(edge)) == Int(before.has(edge))
  }
}

proof fn line_begins(owners: Territory, before: Set<Edge>, after: Set<Edge>, leg: Leg) {
  require is_next_start(owners, before, leg.from)
    and has_aldory_on_left(owners, leg)
    and crosses_off(leg, before, after)
  claim is_under_way(owners, after, leg.first_edge(), leg.last_edge())
  claim all_start_after(owners, after, leg.from)

  leg_has_ends(owners, leg)
  prove every edge in after { starting_rank(leg.from) < starting_rank(tail(owners, edge)) } by {
    one_edge_leaves_the_start(owners, before, leg.from, leg.first_edge(), edge)
  }

  prove every edge: Edge {
    every next: Edge {
      if follows(owners, edge, next) {
        (after.has(edge) or edge == leg.last_edge())
          == (after.has(next) or next == leg.first_edge())
      }
    }
  } by {
    leg_is_unbroken(owners, leg, edge, next)
  }
}

proof fn line_goes_on(
  owners: Territory,
  before: Set<Edge>,
  after: Set<Edge>,
  first: Edge,
  last: Edge,
  leg: Leg,
) {
  require is_under_way(owners, before, first, last) and follows(owners, last, leg.first_edge())
  require has_aldory_on_left(owners, leg) and crosses_off(leg, before, after)
  claim is_under_way(owners, after, first, leg.last_edge())

  leg_has_ends(owners, leg)
  prove every edge: Edge {
    every next: Edge {
      if follows(owners, edge, next) {
        (after.has(edge) or edge == leg.last_edge()) == (after.has(next) or next == first)
      }
    }
  } by {
    leg_is_unbroken(owners, leg, edge, next)
  }
}

// If each edge of a set follows another of them, they make up loops, so each is followed too.
proof fn loops_have_no_end(owners: Territory, set: SpecSet<Edge>, last: Edge) {
  require set.has(last)
  require every next: Edge {
    if set.has(next) {
      any edge: Edge { set.has(edge) and follows(owners, edge, next) }
    }
  }

  decreases set.size()
  claim any next: Edge { set.has(next) and follows(owners, last, next) }

  if every next: Edge { not (set.has(next) and follows(owners, last, next)) } {
    prove every edge: Edge {
      if set.has(edge) and follows(owners, edge, last) { edge == last }
    } by {
      loops_have_no_end(owners, set.without(last), edge)
    }
  }
}

// The order of `in_starting_order`, as one number.
spec fn starting_rank(corner: Corner) -> Int {
  (Int(not corner.is_on_frame()) * (rows + 1) + corner.y) * (columns + 1) + corner.x
}

spec fn none_starts_before(owners: Territory, unwalked: Set<Edge>, corner: Corner) -> Bool {
  every edge in unwalked { starting_rank(corner) <= starting_rank(tail(owners, edge)) }
}

spec fn all_start_after(owners: Territory, unwalked: Set<Edge>, corner: Corner) -> Bool {
  every edge in unwalked { starting_rank(corner) < starting_rank(tail(owners, edge)) }
}

// What's known just before a line is begun at this corner.
spec fn is_next_start(owners: Territory, unwalked: Set<Edge>, corner: Corner) -> Bool {
  are_whole_lines(owners, unwalked)
    and none_starts_before(owners, unwalked, corner)
    and every edge in unwalked { is_border(owners, edge) }
}

// Once every line that comes in from the frame has been walked, none is left that goes out to it.
proof fn only_loops_are_left(owners: Territory, unwalked: Set<Edge>, start: Corner, last: Edge) {
  require is_next_start(owners, unwalked, start) and not start.is_on_frame() and unwalked.has(last)
  claim not tip(owners, last).is_on_frame()
  claim starting_rank(start) <= starting_rank(tip(owners, last))

  set = SpecSet.of(unwalked.keys())
  prove every next: Edge {
    if set.has(next) {
      any edge: Edge { set.has(edge) and follows(owners, edge, next) }
    }
  } by {
    border_comes_in(owners, next, tail(owners, next))
  }

  loops_have_no_end(owners, set, last)
}

// Two edges that leave one corner go opposite ways, so one of them leads to an earlier corner.
proof fn one_edge_leaves_the_start(
  owners: Territory,
  unwalked: Set<Edge>,
  start: Corner,
  a: Edge,
  b: Edge,
) {
  require is_next_start(owners, unwalked, start) and unwalked.has(a) and unwalked.has(b)
  require tail(owners, a) == start and a != b
  claim starting_rank(start) < starting_rank(tail(owners, b))

  if not start.is_on_frame() {
    only_loops_are_left(owners, unwalked, start, a)
    only_loops_are_left(owners, unwalked, start, b)
  }
}

// No edge that's waiting goes out from this corner on that heading.
spec fn is_shut(owners: Territory, unwalked: Set<Edge>, corner: Corner, heading: Heading) -> Bool {
  every edge in unwalked { not leaves(owners, edge, corner, heading) }
}

// The walker tries the turns in the right order, so it takes the edge that follows.
proof fn turn_follows(
  owners: Territory,
  before: Set<Edge>,
  after: Set<Edge>,
  first: Leg,
  last: Leg,
  leg: Leg,
) {
  require is_under_way(owners, before, first.first_edge(), last.last_edge())
  require all_start_after(owners, before, first.from) and crosses_off(leg, before, after)
  require has_aldory_on_left(owners, first)
    and has_aldory_on_left(owners, last)
    and has_aldory_on_left(owners, leg)
  require leg.from == last.to
  require leg.heading == turns_after(last.heading).0
    or (leg.heading == turns_after(last.heading).1
      and is_shut(owners, before, last.to, turns_after(last.heading).0))
  claim follows(owners, last.last_edge(), leg.first_edge())

  leg_has_ends(owners, first)
  leg_has_ends(owners, last)
  leg_has_ends(owners, leg)
  edges_meet_inside(owners, last.last_edge(), leg.first_edge())
  border_goes_on(owners, last.last_edge(), last.to)
  first_turn_is_preferred(owners, last.last_edge(), leg.first_edge(), last.to)
}

proof fn first_turn_is_preferred(owners: Territory, edge: Edge, other: Edge, corner: Corner) {
  require is_border(owners, edge) and is_border(owners, other) and not corner.is_on_frame()
  require tip(owners, edge) == corner and tail(owners, other) == corner

  spec next = partner(owners, corner, edge)
  claim other == next
    or (next.heading(owners), other.heading(owners)) == turns_after(edge.heading(owners))
}

proof fn stops_only_at_an_end(owners: Territory, unwalked: Set<Edge>, first: Leg, last: Leg) {
  require is_under_way(owners, unwalked, first.first_edge(), last.last_edge())
    and has_aldory_on_left(owners, last)
  require is_shut(owners, unwalked, last.to, last.heading)
  require is_shut(owners, unwalked, last.to, turns_after(last.heading).0)
  require is_shut(owners, unwalked, last.to, turns_after(last.heading).1)
  claim last.to.is_on_frame() or follows(owners, last.last_edge(), first.first_edge())

  if not last.to.is_on_frame() { border_goes_on(owners, last.last_edge(), last.to) }
}

// The walker has gone along this section until it could go no further.
spec fn has_stopped(owners: Territory, unwalked: Set<Edge>, section: Section) -> Bool {
  (first, last) = (section.legs[0].first_edge(), section.legs[section.legs.size - 1].last_edge())
  is_under_way(owners, unwalked, first, last)
    and (section.end().is_on_frame() or follows(owners, last, first))
}

spec fn are_linked(owners: Territory, legs: [Leg]) -> Bool {
  (every leg in legs { has_aldory_on_left(owners, leg) }) and every i in 1..legs.size {
    follows(owners, legs[i - 1].last_edge(), legs[i].first_edge())
  }
}

// The section is all of one line, and if that's a loop, it starts at its first corner in reading
// order. This is what loops.stet needs to know.
pub spec fn Section.is_whole(self, owners: Territory) -> Bool {
  opaque
  are_linked(owners, @legs)
    and @closes_or_leaves_map()
    and (every edge: Edge {
      every next: Edge {
        if follows(owners, edge, next) { @walks(edge) == @walks(next) }
      }
    })
    and (every edge: Edge {
      if @walks(edge) { is_border(owners, edge) }
    })
    and every edge: Edge {
      if @is_loop() and @walks(edge) {
        starting_rank(@start())
          <= min(starting_rank(tail(owners, edge)), starting_rank(tip(owners, edge)))
      }
    }
}

proof fn line_ends(owners: Territory, before: Set<Edge>, after: Set<Edge>, section: Section) {
  require is_next_start(owners, before, section.start()) and has_stopped(owners, after, section)
  require are_linked(owners, section.legs)
  require every edge: Edge {
    times_walked(section.legs, edge) + Int(after.has(edge)) == Int(before.has(edge))
  }

  claim are_whole_lines(owners, after) and section.closes_or_leaves_map()
  claim section.is_whole(owners)

  (first, last) = (section.legs[0], section.legs[section.legs.size - 1])
  leg_has_ends(owners, first)
  leg_has_ends(owners, last)
  if not first.from.is_on_frame() {
    only_loops_are_left(owners, before, first.from, last.last_edge())
  }

  if section.is_loop() {
    edges_meet_inside(owners, last.last_edge(), first.first_edge())
  }

  prove every edge: Edge {
    section.walks(edge) == (before.has(edge) and not after.has(edge))
  }

  prove every edge in before {
    if section.is_loop() {
      starting_rank(first.from) <= starting_rank(tip(owners, edge))
    }
  } by {
    only_loops_are_left(owners, before, first.from, edge)
  }
}
