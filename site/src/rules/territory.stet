// Who owns each cell.
import ./grid { cell_count }

pub table Country | title: Str | symbol: u8 {
  aldory          | "Aldory"   | '#'
  brevia          | "Brevia"   | '.'
}

pub fn Country.other(self) -> Country {
  claim result != self

  if self == :aldory { :brevia } else { :aldory }
}

// Every cell has exactly one owner, so no land is ever shared or unclaimed.
pub type Territory = List<Country> where it.size == cell_count

// Reads a symbol for each cell, and ignores line breaks. Returns none for anything else.
pub fn read(drawing: Str) -> Territory? {
  var owners = List<Country>()
  for symbol in drawing.bytes {
    if symbol != '\n' {
      owners.push(try Country.all.first_where(it => it.symbol == symbol))
    }
  }

  Territory.of(owners)
}

pub fn write(owners: Territory) -> Text {
  var drawing = ""
  for owner in owners { drawing.push(owner.symbol) }
  drawing
}
