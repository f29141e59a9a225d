// The index of ranges, which finds an address's route and refuses a range that would give an
// address a second one.
import sorted
import ./address { Address }
import ./house_number { HouseNumber, Side, lowest_on }
import ./range { Range }
import ./street { Street, longer_keys }

pub type Index {
  // The ranges that were accepted, in the order that they were added.
  pub readonly ranges: List<Range>,
  // Each range's position in `ranges`, under its last number, on each side where it holds a house.
  by_end: sorted.SortedMap<Place, Size>,
}
  // No address is in two ranges, and so none belongs to two routes.
  claim every i in 0..@ranges.size {
    every j in 0..@ranges.size { i == j or not overlap(@ranges[i], @ranges[j]) }
  }
  // `by_end` has every range, and nothing else.
  claim @by_end.is_valid()
  claim every position, range in @ranges {
    every side: Side {
      if range.lowest(side) is not none { @by_end.get(end_of(range, side)) == position }
    }
  }
  claim every entry in @by_end.entries() {
    entry.value < @ranges.size
      and entry.key == end_of(@ranges[entry.value], entry.key.side())
      and @ranges[entry.value].lowest(entry.key.side()) is not none
  }

// Why a range was refused: it shares `address` with `existing`, which is at `position` in `ranges`.
pub data Conflict { address: Address, existing: Range, position: Size }

Conflict is Shown {
  fn text(self) -> Text { "{@address} is already in {@existing}" }
}

// What `look_up` finds for an address. If a word had to be added to find a route, `taken_as` is the
// street's name as it's written in the range that holds the house.
pub type Answer =
  | route(Str, taken_as: Str?)
  | gap             // The street is known, but none of its ranges holds the number.
  | unknown_street  // No range is on the street, even with a common word added.
  | ambiguous       // Two common words would give the address different routes.

// The order of the fields keeps each side of a street together, with its houses in order. The side
// is kept as a Bool, since a variant such as Side has no order, and so can't be in a sorted key.
data Place { street_key: Text, is_even: Bool, number: HouseNumber }

Place is Ordered

fn Place.new(street_key: Str, side: Side, number: HouseNumber) -> Place {
  Place { street_key, is_even: side is :even, number }
}

fn Place.side(self) -> Side {
  if @is_even { :even } else { :odd }
}

// A house that's in the range at `position`.
data Held { number: HouseNumber, position: Size }

pub spec fn overlap(a: Range, b: Range) -> Bool {
  any number: HouseNumber {
    a.holds(a.street.key, number) and b.holds(a.street.key, number)
  }
}

// Whether an answer is the right one for a house that may be on any of these streets. They're the
// address's own street, or if `is_word_added`, the streets that a common word makes of it.
spec fn is_right(
  answer: Answer,
  ranges: [Range],
  street_keys: [Text],
  number: HouseNumber,
  is_word_added: Bool,
) -> Bool {
  match answer {
    :route(route, taken_as) => any range in ranges { may_hold(range, street_keys, number) }
      and every range in ranges {
        if may_hold(range, street_keys, number) { range.route == route }
      }
      and match taken_as {
        none => not is_word_added
        some(name) => is_word_added and is_first_to_hold(name, ranges, street_keys, number)
      }
    :gap => any range in ranges { street_keys.has(range.street.key) }
      and not any range in ranges { may_hold(range, street_keys, number) }
    :unknown_street => not any range in ranges { street_keys.has(range.street.key) }
    :ambiguous => any a in ranges {
      any b in ranges {
        may_hold(a, street_keys, number) and may_hold(b, street_keys, number) and a.route != b.route
      }
    }
  }
}

spec fn may_hold(range: Range, street_keys: [Text], number: HouseNumber) -> Bool {
  street_keys.has(range.street.key) and range.holds(range.street.key, number)
}

// Whether a range with this name holds the house, on the first of these streets where any does.
spec fn is_first_to_hold(
  name: Str,
  ranges: [Range],
  street_keys: [Text],
  number: HouseNumber,
) -> Bool {
  any at, key in street_keys {
    any range in ranges { range.holds(key, number) and range.street.name == name }
      and not any range in ranges { may_hold(range, street_keys[..at], number) }
  }
}

pub fn Index.new() -> Index {
  claim result.ranges.is_empty()

  Index { ranges: [], by_end: sorted.SortedMap.new() }
}

// Finds the route for an address on a piece of mail. If no range is on its street as it's written,
// each common word is tried at the street's end, so "102 Main" finds Main St. If several streets
// hold the house on one route, it's taken as the one whose word is first in `common_forms`.
pub fn Index.look_up(self, address: Address) -> Answer {
  from self

  spec is_word_added = not @has_street(address.street)
  spec street_keys = if is_word_added { longer_keys(address.street) } else { [address.street.key] }

  claim is_right(result, @ranges, street_keys, address.number, is_word_added)

  if @route_for(address) is some(route) { return :route(route, none) }
  if @has_street(address.street) { return :gap }
  @look_up_among(longer_keys(address.street), address.number)
}

fn Index.look_up_among(self, street_keys: [Text], number: HouseNumber) -> Answer {
  from self
  claim is_right(result, @ranges, street_keys, number, is_word_added: true)

  var answer = Answer.unknown_street
  for at, key in street_keys {
    invariant answer is not :ambiguous
      and is_right(answer, @ranges, street_keys[..at], number, is_word_added: true)

    if not @has_street_key(key) { continue }
    if answer is :unknown_street { answer = :gap }

    held = @lowest_held(key, number, number) else continue
    range = @ranges[held.position]

    if answer is :route(earlier, _) {
      // No address may belong to two routes, and a guess could send mail to the wrong carrier.
      if earlier != range.route { return :ambiguous }
    } else {
      answer = :route(range.route, range.street.name)
    }
  }

  answer
}

// Returns the route that serves an address as it's written, or none if no range holds it.
pub fn Index.route_for(self, address: Address) -> Str? {
  from self
  claim every range in @ranges {
    if range.holds(address.street.key, address.number) { result == range.route }
  }

  claim if result is not none {
    any range in @ranges { range.holds(address.street.key, address.number) }
  }

  held = try @lowest_held(address.street.key, address.number, address.number)
  @ranges[held.position].route
}

// Whether any range is on a street. If an address has no route, this tells a gap between the ranges
// from a street that's unknown.
pub fn Index.has_street(self, street: Street) -> Bool {
  claim result == any range in @ranges { range.street.key == street.key }

  @has_street_key(street.key)
}

fn Index.has_street_key(self, street_key: Str) -> Bool {
  claim result == any range in @ranges { range.street.key == street_key }

  // The odd side sorts first and no house is below 0, so no place on the street comes before this
  // one. Every range has an entry, so if any is on the street, the next entry is too.
  start = Place.new(street_key, :odd, HouseNumber { whole: 0 })
  @by_end.iter().at_least(start).first() is some(entry) and entry.key.street_key == street_key
}

// Adds a range, unless it shares an address with one that's already here, even on the same route.
// The conflict names the lowest such address.
pub fn Index.add(edit self, take range: Range) fails Conflict {
  claim fails == any existing in old @ranges { overlap(old range, existing) }
  claim if succeeds { @ranges == old @ranges + [old range] } else { identical(self, old self) }
  claim if fails conflict { (old self).conflict_with(old range) == conflict }

  if @conflict_with(range) is some(conflict) { fail conflict }

  position = @ranges.size
  if range.lowest(:odd) is not none { _ = @by_end.put(end_of(range, :odd), position) }
  if range.lowest(:even) is not none { _ = @by_end.put(end_of(range, :even), position) }
  @ranges.push(range)
}

// Returns the conflict that `add` would refuse this range with, or none if it would accept it.
pub fn Index.conflict_with(self, range: Range) -> Conflict? {
  // Both ranges hold the address that's named.
  claim if result is some(conflict) {
    conflict.position < @ranges.size
      and conflict.existing == @ranges[conflict.position]
      and conflict.address.street == range.street
      and range.holds(range.street.key, conflict.address.number)
      and conflict.existing.holds(range.street.key, conflict.address.number)
  }

  // No shared address is missed, and none is lower.
  claim every existing in @ranges {
    every number: HouseNumber {
      if range.holds(range.street.key, number) and existing.holds(range.street.key, number) {
        result is some(conflict) and conflict.address.number <= number
      }
    }
  }

  held = try lower(@lowest_shared(range, :odd), @lowest_shared(range, :even))
  Conflict {
    address: Address { number: held.number, street: range.street },
    existing: @ranges[held.position],
    position: held.position,
  }
}

fn Index.lowest_shared(self, range: Range, side: Side) -> Held? {
  @lowest_held(range.street.key, try range.lowest(side), range.last)
}

// Returns the lowest house from `first` to `last`, on the side of `first`, that's in any range.
// Lookups and overlaps both use this search, so they can't disagree.
fn Index.lowest_held(self, street_key: Str, first: HouseNumber, last: HouseNumber) -> Held? {
  claim if result is some(held) {
    held.position < @ranges.size
      and @ranges[held.position].holds(street_key, held.number)
      and held.number.side() == first.side()
      and first <= held.number <= last
  }

  claim every range in @ranges {
    every number: HouseNumber {
      if range.holds(street_key, number)
          and number.side() == first.side()
          and first <= number <= last {
        result is some(held) and held.number <= number
      }
    }
  }

  // The ranges on one side are disjoint, so only the next one to end can hold the lowest house.
  side = first.side()
  start = Place.new(street_key, side, first)
  entry = try @by_end.iter().at_least(start).first()
  if entry.key.street_key != street_key or entry.key.side() != side { return none }

  next = @ranges[entry.value]
  number = try lowest_on(side, max(first, next.first), min(last, next.last))
  Held { number, position: entry.value }
}

fn lower(a: Held?, b: Held?) -> Held? {
  if a is some(left) and b is some(right) and right.number < left.number { b } else { a else b }
}

fn end_of(range: Range, side: Side) -> Place { Place.new(range.street.key, side, range.last) }
