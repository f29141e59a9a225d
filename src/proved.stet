// Harms that must never happen, stated over several calls and from a mail sorter's side.
import ./address { Address }
import ./index { Index, overlap }
import ./range { Range }
import ./street { longer_keys }

// Whether a new range is accepted or refused, mail that had a route as it's written still goes to
// that route.
pub fn adding_never_moves_mail(take index: Index, range: Range, address: Address) -> Bool {
  claim result

  before: Text = index.route_for(address) else return true
  index.add(range) catch _ {}
  index.route_for(address) == before
}

// Once a range is accepted, mail for each of its addresses goes to its route.
pub fn accepted_mail_is_routed(take index: Index, range: Range, address: Address) -> Bool {
  proved require range.holds(address.street.key, address.number)
  claim result

  index.add(range) catch _ { return true }
  index.route_for(address) == range.route
}

// Adding a word never takes mail off a street that's known, even from a gap.
pub fn a_known_street_is_taken_as_written(index: Index, address: Address) -> Bool {
  proved require index.has_street(address.street)
  claim result

  route = index.route_for(address) else return index.look_up(address) is :gap
  index.look_up(address) is :route(found, none) and found == route
}

// Mail that could be for either of two carriers is never handed to one of them.
pub fn no_carrier_is_guessed(index: Index, address: Address, a: Range, b: Range) -> Bool {
  proved require not index.has_street(address.street)
  proved require index.ranges.has(a) and index.ranges.has(b) and a.route != b.route
  proved require longer_keys(address.street).has(a.street.key)
  proved require longer_keys(address.street).has(b.street.key)
  proved require a.holds(a.street.key, address.number) and b.holds(b.street.key, address.number)
  claim result

  index.look_up(address) is :ambiguous
}

// Two carriers can always split a block between its sides.
pub proof fn odd_and_even_never_clash(a: Range, b: Range) {
  require a.parity is :odd, b.parity is :even

  claim not overlap(a, b)
}
