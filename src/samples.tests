// Short ways for tests to write the values that they need.
import ./address { Address, Street }
import ./house_number { HouseNumber }
import ./range { Parity, Range }

pub fn number(text: Str) -> HouseNumber { HouseNumber.parse(text) else panic("not a house number") }

pub fn at(text: Str) -> Address { Address.parse(text) else panic("not an address") }

pub fn span(
  first: Str,
  last: Str,
  parity: Parity,
  route: Str = "C1",
  on: Str = "Main St",
) -> Range {
  street = Street.parse(on) else panic("not a street")
  Range.new(street, number(first), number(last), parity, route)
}
