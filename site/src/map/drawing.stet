// The map is drawn twice: as the chart that people paint, and as the treaty's plate.
import ../rules/territory { Country }

pub type Drawing = chart | plate

// The two share the page's ids, and the plate can't borrow the chart's, since that isn't printed.
// So the id of each pattern or clip path ends with this, which is its drawing's and country's own.
pub fn Drawing.id_number(self, country: Country) -> Int {
  Int(self) * Country.all.size + Int(country)
}
