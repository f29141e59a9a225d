// Short ways for tests to write the values that they need.
import unicode
import ./address { Address }
import ./house_number { HouseNumber }
import ./range { Parity, Range }
import ./street { Street }

pub fn number(text: Str) -> HouseNumber { HouseNumber.parse(text) else panic("not a house number") }

pub fn at(text: Str) -> Address { Address.parse(text) else panic("not an address") }

pub fn span(
  first: Str,
  last: Str,
  parity: Parity,
  route: Str = "C1",
  on: Str = "Main St",
) -> Range {
  street = Street.parse(on) else panic("not a street")
  Range.new(street, number(first), number(last), parity, route)
}

// Code points that are unassigned or for private use have no case and no decomposition, so only
// those that are reserved for invisible characters are tried.
pub fn characters() -> List<Char> {
  var all = List<Char>()
  for code in 0..0x11_0000 {
    char = Char.of(u32(code)) else continue
    if unicode.category(char).label is not "Cn" | "Co" or unicode.is_default_ignorable(char) {
      all.push(char)
    }
  }

  all
}
