// A range of house numbers on one street, and the route that serves it.
import unicode
import ./blank { looks_blank }
import ./control { has_control, is_control_free }
import ./house_number { HouseNumber, Side, lowest_on }
import ./street { Street }

pub type Parity = odd | even | mixed

pub table includes(parity: Parity, side: Side) -> Bool {
  :mixed | _     => true
  :odd   | :odd  => true
  :even  | :even => true
  _      | _     => false
}

pub type Range {
  pub readonly street: Street,
  pub readonly first: HouseNumber,
  pub readonly last: HouseNumber,
  pub readonly parity: Parity,
  pub readonly route: Text,
}
  claim is_control_free(@route)
  // It holds a house, so an index that has it knows its street.
  claim any number: HouseNumber { spans(@first, @last, @parity, number) }

Range is Shown {
  fn text(self) -> Text {
    "{@first}-{@last} {@parity.name} on {@street.name} (route {@route})"
  }
}

pub table InvalidRange | message: Str {
  backward             | "the first number is after the last"
  empty                | "no number between its ends has its parity"
  no_route             | "the route is blank"
  control_in_route     | "the route has a control character"
}

// What it means for a range to hold an address. The claims about lookups and those about overlaps
// are all in these terms. No code calls it, so a slip in the code can't change it.
pub spec fn Range.holds(self, street_key: Str, number: HouseNumber) -> Bool {
  @street.key == street_key and spans(@first, @last, @parity, number)
}

pub spec fn spans(
  first: HouseNumber,
  last: HouseNumber,
  parity: Parity,
  number: HouseNumber,
) -> Bool {
  has_parity = match parity {
    :odd => number.whole % 2 == 1
    :even => number.whole % 2 == 0
    :mixed => true
  }

  first <= number <= last and has_parity
}

// Both ends are included, and needn't have the range's parity: the block from 100 to 199 can be
// given once as odd and once as even. A range that ends at 12 doesn't hold 12A.
pub fn Range.new(
  take street: Street,
  first: HouseNumber,
  last: HouseNumber,
  parity: Parity,
  route: Str,
) -> Range fails InvalidRange {
  spec has_house = any number: HouseNumber { spans(first, last, parity, number) }
  spec has_route = any char in route.chars {
    not char.is_space() and not unicode.is_default_ignorable(char)
  }

  // Every valid range is accepted, and a refusal gives a reason that's true.
  claim succeeds == (has_house and has_route and is_control_free(route))
  claim if fails :backward { last < first }
  claim if fails :empty { first <= last and not has_house }
  claim if fails :no_route { not has_route }
  claim if fails :control_in_route { not is_control_free(route) }

  claim if succeeds {
    result.street == old street
      and result.first == first
      and result.last == last
      and result.parity == parity
      and result.route == route
  }

  if last < first { fail :backward }
  check_route(route)
  of_checked_parts(street, first, last, parity, route) else fail :empty
}

pub fn check_route(route: Str) fails InvalidRange {
  if looks_blank(route) { fail :no_route }
  if has_control(route) { fail :control_in_route }
}

// The last step of `Range.new`, for a caller that has checks of its own to make just before it.
// Returns none if the range would hold no address.
pub fn of_checked_parts(
  take street: Street,
  first: HouseNumber,
  last: HouseNumber,
  parity: Parity,
  route: Str,
) -> Range? {
  proved require first <= last and not looks_blank(route) and is_control_free(route)

  has_odd = includes(parity, :odd) and lowest_on(:odd, first, last) is not none
  has_even = includes(parity, :even) and lowest_on(:even, first, last) is not none
  if not has_odd and not has_even { return none }

  Range { street, first, last, parity, route }
}

// Returns the range's lowest number on one side of the street, or none if it has none there.
pub fn Range.lowest(self, side: Side) -> HouseNumber? {
  claim if result is some(lowest) { lowest.side() == side and @holds(@street.key, lowest) }
  claim every number: HouseNumber {
    if number.side() == side and @holds(@street.key, number) {
      result is some(lowest) and lowest <= number
    }
  }

  if includes(@parity, side) { lowest_on(side, @first, @last) } else { none }
}
