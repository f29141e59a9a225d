// Harms that must never happen, stated over several calls and from a mail sorter's side.
import ./address { Address }
import ./index { Index, overlap }
import ./range { Range }

// Whether a new range is accepted or refused, mail that had a route still goes to that route.
pub fn adding_never_moves_mail(take index: Index, range: Range, address: Address) -> Bool {
  claim result

  before: Text = index.route_for(address) else return true
  index.add(range) catch _ {}
  index.route_for(address) == before
}

// Once a range is accepted, mail for each of its addresses goes to its route.
pub fn accepted_mail_is_routed(take index: Index, range: Range, address: Address) -> Bool {
  proved require range.holds(address.street.key, address.number)
  claim result

  index.add(range) catch _ { return true }
  index.route_for(address) == range.route
}

// Two carriers can always split a block between its sides.
pub proof fn odd_and_even_never_clash(a: Range, b: Range) {
  require a.parity is :odd, b.parity is :even

  claim not overlap(a, b)
}
