// Uses all that README.md offers, through `import routes`, which shows only what a user can see.
import routes {
  Address, Answer, BadFile, Conflict, HouseNumber, Index, InvalidRange, Parity, Range, Street,
}

const header = "street,first,last,parity,route"

fn main_st(first: Str, last: Str, parity: Parity, route: Str) -> Range {
  street = Street.parse("Main St") else panic("not a street")
  low = HouseNumber.parse(first) else panic("not a house number")
  high = HouseNumber.parse(last) else panic("not a house number")
  Range.new(street, low, high, parity, route)
}

test "a user can build an index, look up an address and read a conflict" {
  var index = Index.new()
  index.add(main_st("2", "98", :even, "C2"))
  address = Address.parse("12A Main St") else panic("not an address")
  expect index.route_for(address) == "C2"

  clash = main_st("12A", "13", :mixed, "C3")
  conflict = Conflict { address, existing: index.ranges[0], position: 0 }
  expect index.conflict_with(clash) == conflict
  expect index.add(clash) fails Conflict { position: 0, .. }
  expect main_st("9", "1", :odd, "C1") fails InvalidRange.backward
}

test "a user can load a file, and tell why a row or a file was refused" {
  loaded: routes.Loaded = routes.load("{header}\nMain St,1,9,both,C1\n")
  expect loaded.index.ranges.is_empty()
  expect loaded.refused == [routes.Refusal { line: 2, reason: routes.Reason.bad_parity("both") }]
  expect routes.load("{header}\nMain St,1,9,odd,#N/A\n").refused[0].reason
    == :placeholder_route(routes.Placeholder.spreadsheet_error)
  expect routes.load("") fails BadFile.missing_column("street")
}

test "a user can tell an unknown street from a gap" {
  var index = Index.new()
  index.add(main_st("2", "98", :even, "C2"))
  gap = Address.parse("7 Main St") else panic("not an address")
  typo = Address.parse("8 Mian St") else panic("not an address")
  expect index.route_for(gap) is none and index.has_street(gap.street)
  expect index.route_for(typo) is none and not index.has_street(typo.street)
}

test "a user can look up an address that leaves off its common word" {
  rows = "{header}\nLake St,1,99,odd,C1\nLake Ave,51,149,odd,C2\n"
  index = routes.load(rows).index
  (written, expected) = each(
    ("7 Lake, Apt 3", Answer.route("C1", taken_as: "Lake St")),
    ("8 Lake", Answer.gap),
    ("51 Lake", Answer.ambiguous),
    ("7 Lkae", Answer.unknown_street),
  )
  address = Address.parse(written) else panic("not an address")
  expect index.look_up(address) == expected
  expect index.route_for(address) is none and not index.has_street(address.street)
}
