// A territory as text that's short enough for a link. Each hex digit stands for four cells.
import ./territory { Country, Territory }

pub fn write(owners: Territory) -> Text {
  var code = ""
  for four in owners.chunks(4) {
    var digit = 0
    for owner in four { digit = digit * 2 + Int(owner == :brevia) }
    code.add(digit.hex(1))
  }

  code
}

pub fn read(code: Str) -> Territory? {
  var owners = List<Country>()
  for character in code.bytes {
    digit = Int(try character.to_digit(16))
    for bit in [8, 4, 2, 1] {
      owners.push(if digit & bit == 0 { :aldory } else { :brevia })
    }
  }

  Territory.of(owners)
}
