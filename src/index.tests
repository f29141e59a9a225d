import ./samples { at, span }

fn index_of(ranges: [Range]) -> Index {
  var index = Index.new()
  for range in ranges { index.add(range) }
  index
}

// Returns the message that a range is refused with, or "accepted".
fn outcome(edit index: Index, range: Range) -> Text {
  index.add(range) catch conflict { return "{conflict}" }
  "accepted"
}

test "odd and even ranges share a block" {
  index = index_of([span("100", "199", :odd, "C1"), span("100", "199", :even, "C2")])
  expect index.route_for(at("101 Main St")) == "C1"
  expect index.route_for(at("100 MAIN ST.")) == "C2"
  expect index.route_for(at("198Z Main St")) == "C2"
  expect index.route_for(at(each("99 Main St", "200 Main St", "101 Elm St", "101 Oak St"))) is none
}

test "a mixed range clashes with either side, and the conflict is named" {
  var index = index_of([span("11", "19", :odd, "C1"), span("20", "30", :even, "C2")])
  expect outcome(edit index, span("1", "11", :mixed))
    == "11 Main St is already in 11-19 odd on Main St (route C1)"
  expect outcome(edit index, span("29", "40", :mixed))
    == "30 Main St is already in 20-30 even on Main St (route C2)"
  expect index.route_for(at(each("1 Main St", "29 Main St"))) is none
}

test "of several conflicts, the one with the lowest address is named" {
  var index = index_of([span("11", "19", :odd), span("20", "30", :even), span("6", "8", :even)])
  expect index.add(span("1", "99", :mixed)) fails Conflict { position: 2, .. }
  expect index.add(span("9", "99", :mixed)) fails Conflict { position: 0, .. }
}

test "an overlap is refused on the same route, and however its street is typed" {
  var index = index_of([span("1", "9", :odd, "C1")])
  expect index.add(span("1", "9", :odd, "C1")) fails Conflict { .. }
  expect index.add(span("3", "5", :odd, "C2", on: "main  st.")) fails Conflict { .. }
}

test "a range that ends at 12 leaves out 12A, in lookups and in overlaps" {
  var index = index_of([span("2", "12", :even, "C1")])
  expect index.route_for(at("10A Main St")) == "C1"
  expect index.route_for(at("12A Main St")) is none

  index.add(span("12A", "12B", :even, "C2"))
  expect index.route_for(at("12 Main St")) == "C1"
  expect index.route_for(at("12A Main St")) == "C2"
  expect index.route_for(at("12C Main St")) is none
  expect index.add(span("12B", "20", :even)) fails Conflict { position: 1, .. }
}

test "ranges whose ends meet on the other side of the street don't clash" {
  var index = index_of([
    span("2", "11", :even, "C1"),
    span("11", "20", :even, "C2"),
    span("11", "11", :mixed, "C3"),
  ])
  expect index.route_for(at("10 Main St")) == "C1"
  expect index.route_for(at("11 Main St")) == "C3"
  expect index.route_for(at("12 Main St")) == "C2"
  expect index.add(span("11", "12", :even)) fails Conflict { position: 1, .. }
}

test "the lowest and highest numbers can be used" {
  index = index_of([span("0", "9223372036854775807Z", :mixed)])
  expect index.route_for(at(each("0 Main St", "9223372036854775807Z Main St"))) == "C1"
}

test "an address gets no route if two added words give it different ones, in any order" {
  words = each(["Aly", "Rd", "Way"], ["Way", "Aly", "Rd"], ["Rd", "Way", "Aly"])
  index = index_of([
    span("1", "99", :mixed, "C1", on: "Lake {words[0]}"),
    span("1", "49", :mixed, "C1", on: "Lake {words[1]}"),
    span("1", "9", :odd, "c1", on: "Lake {words[2]}"),
  ])
  expect index.look_up(at(each("9 Lake", "9 Lake Apt 3"))) == :ambiguous
  expect index.look_up(at(each("8 Lake", "9A Lake")))
    == :route("C1", if words[0] == "Rd" { "Lake Rd" } else { "Lake Aly" })
  expect index.look_up(at("50 Lake")) == :route("C1", "Lake {words[0]}")
  expect index.look_up(at("100 Lake")) == :gap
}

test "a row without a common word is a street of its own, and is then taken as written" {
  var index = index_of([span("1", "99", :mixed, "C1")])
  expect index.look_up(at(each("7 Main", "50 Main"))) == :route("C1", "Main St")

  index.add(span("1", "9", :mixed, "C2", on: "Main"))
  expect index.look_up(at("7 Main")) == :route("C2", none)
  expect index.look_up(at("50 Main")) == :gap
  expect index.look_up(at("7 Main St")) == :route("C1", none)
}
