// All that the surveyors report about one border.
import ./edges { Corner, Edge, is_border }
import ./enclaves { Enclave, has_right_host, is_enclave }
import ./grid { Cell }
import ./markers { Markers }
import ./pieces { Pieces }
import ./territory { Territory }
import ./walk { Leg, Section, has_aldory_on_left, times_walked }

pub type Survey {
  pub readonly owners: Territory,
  pub readonly pieces: Pieces,
  pub readonly enclaves: List<Enclave>,
  pub readonly sections: List<Section>,
  pub readonly legs: List<Leg>,
  pub readonly markers: Markers,
}
  // Every part of a survey is about the same painting.
  claim @pieces.owners == @owners
  // Each of its enclaves is listed once, with the piece that surrounds it, and nothing else is.
  claim every head: Cell {
    @enclaves.count(it => it.head == head) == Int(is_enclave(@pieces, head))
  }
  claim every enclave in @enclaves {
    has_right_host(@pieces, enclave) and enclave.host < enclave.head
  }
  // The legs are those of the sections, and retrace each edge of its border once.
  claim @legs == @sections.flat_map(section => section.legs)
  claim every edge: Edge { times_walked(@legs, edge) == Int(is_border(@owners, edge)) }
  claim every leg in @legs { has_aldory_on_left(@owners, leg) }
  claim every section in @sections { section.closes_or_leaves_map() }
  // Each loop goes round an enclave, and each enclave has a loop round it.
  claim every section in @sections {
    if section.is_loop() {
      any enclave in @enclaves { section.goes_round(@pieces, enclave) }
    }
  }
  claim every enclave in @enclaves {
    any section in @sections { section.goes_round(@pieces, enclave) }
  }
  // There's a marker at each end of each leg, and nowhere else.
  claim every corner: Corner {
    @markers.numbers.has(corner) == any leg in @legs { corner == leg.from or corner == leg.to }
  }

pub fn Survey.new(owners: Territory) -> Survey {
  claim result.owners == owners
  claim never panics
  claim terminates

  found = Pieces(owners)
  sections = walk.trace_border(owners)
  legs = sections.flat_map(section => section.legs)
  listed = enclaves.find(found)
  proof joining_keeps_every_step(sections)
  proof walk.loops_match_enclaves(found, listed, sections)
  Survey { owners, enclaves: listed, pieces: found, sections, markers: Markers(legs), legs }
}

pub fn Survey.border_length(self) -> Int { @legs.sum(leg => leg.length) }

proof fn joining_keeps_every_step(sections: [Section]) {
  claim every edge: Edge {
    times_walked(sections.flat_map(section => section.legs), edge)
      == sections.sum(section => times_walked(section.legs, edge))
  }

  if sections.size > 0 { joining_keeps_every_step(sections[..sections.size - 1]) }
}
