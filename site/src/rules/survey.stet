// All that the surveyors report about one border.
import ./enclaves { Enclave }
import ./markers { Markers }
import ./pieces { Pieces }
import ./territory { Territory }
import ./walk { Leg, Section }

pub type Survey {
  pub readonly owners: Territory,
  pub readonly pieces: Pieces,
  pub readonly enclaves: List<Enclave>,
  pub readonly sections: List<Section>,
  pub readonly legs: List<Leg>,
  pub readonly markers: Markers,
}

pub fn Survey.new(owners: Territory) -> Survey {
  found = Pieces(owners)
  sections = walk.trace_border(owners)
  legs = sections.flat_map(section => section.legs)
  Survey {
    owners,
    enclaves: enclaves.find(found),
    pieces: found,
    sections,
    markers: Markers(legs),
    legs,
  }
}

pub fn Survey.border_length(self) -> Int { @legs.sum(leg => leg.length) }
