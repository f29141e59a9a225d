// Compares `look_up` with a sorter who follows README.md's rule for an address that leaves off St
// or Ave, by writing each spelling of each common word into the address, and asking again.
import ./address { Address }
import ./index { Answer, Index }
import ./range { Parity, Range }
import ./samples { at, common_words, span }

fn by_asking_again(index: Index, written: Str, units: Str) -> Answer {
  from index

  address = at("{written}{units}")
  tries: List<Address> = if index.has_street(address.street) {
    [address]
  } else {
    common_words().map(word => at("{written} {word.spelling}{units}"))
  }

  if not tries.any(longer => index.has_street(longer.street)) { return :unknown_street }

  routes = tries.filter_map(longer => index.route_for(longer))
  first = routes.first() else return :gap
  if routes.any(route => route != first) { return :ambiguous }
  if index.has_street(address.street) { return :route(first, none) }

  found = tries.first_where(longer => index.route_for(longer) is not none) else panic("no route")
  row = index.ranges.first_where(range => holds_alone(range, found)) else panic("no row")
  :route(first, row.street.name)
}

fn holds_alone(range: Range, address: Address) -> Bool {
  var index = Index.new()
  index.add(range) catch _ { panic("an empty index refused a range") }
  index.route_for(address) is not none
}

// A town has one pair of names that are easy to confuse, so that its streets often compete.
table Names | one: Str         | other: Str {
  nested    | "Lake"           | "Lake Ct"
  prefix    | "Lake"           | "Lakes"
  own_name  | "East"           | "E"
  leading   | "North Court"    | "N Ct"
  trailing  | "Peña Ave South" | "PEÑA AV. S."
  joined    | "North E"        | "N.E."
}

table Ending | written: Str {
  bare       | ""
  alley      | " Alley"
  street     | " St."
  way        | " Way"
  unlisted   | " Loop"
  two_words  | " St NW"
}

table Units | written: Str {
  no_units  | ""
  apartment | ", Apt 3"
  tight     | "#B"
}

type Small = Int where 0 <= it <= 4
type Route = Int where 1 <= it <= 2

data Row {
  is_other: Bool,
  ending: Ending,
  first: Small,
  length: Small,
  parity: Parity,
  route: Route,
}

type Rows = List<Row> where it.size <= 8

test "every address in a small town gets the answer that asking again would give" (
  names: Names,
  rows: Rows,
  units: Units,
) {
  var index = Index.new()
  for row in rows {
    street = "{if row.is_other { names.other } else { names.one }}{row.ending.written}"
    last = row.first + row.length + 1
    range = span("{row.first}", "{last}", row.parity, "C{row.route}", on: street)
    if index.conflict_with(range) is none { index.add(range) }
  }

  for street in [names.one, names.other, "{names.one} St"] {
    for number in ["0", "1", "2", "3", "4", "4A", "5", "8", "10"] {
      written = "{number} {street}"
      expect (written, index.look_up(at("{written}{units.written}")))
        == (written, by_asking_again(index, written, units.written))
    }
  }
}

test "any common word can be left off, in any of its spellings" {
  for word in common_words() {
    var index = Index.new()
    index.add(span("1", "9", :odd, "C1", on: "Rocky {word.spelling}"))
    expect index.look_up(at("5 Rocky")) == :route("C1", "Rocky {word.spelling}")
    expect index.look_up(at("6 Rocky")) == :gap
  }
}

test "of any two streets that hold a house on one route, the earlier word's is named" {
  words = common_words().map(word => word.spelling)
  for i, earlier in words {
    for later in words[i + 1..] {
      var index = Index.new()
      index.add(span("1", "9", :odd, "C1", on: "Rocky {later}"))
      index.add(span("5", "5", :odd, "C1", on: "Rocky {earlier}")) catch _ {
        continue  // They're spellings of one word.
      }

      expect index.look_up(at("5 Rocky")) == :route("C1", "Rocky {earlier}")
    }
  }
}
