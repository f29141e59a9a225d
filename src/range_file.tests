import ./samples { at, header, span }

fn refusals(rows: Str) -> List<Text> {
  load("{header}\n{rows}").refused.map(refusal => "{refusal}")
}

test "each row becomes a range" {
  loaded = load("{header}\nMain St,1,99,odd,C1\nElm St,2a,12B,mixed,C2")
  expect loaded.refused.is_empty()
  expect loaded.index.ranges
    == [span("1", "99", :odd, "C1"), span("2A", "12B", :mixed, "C2", on: "Elm St")]
}

test "a spreadsheet's export loads, with its columns in any order" {
  loaded = load(
    "\u{feff}Route,Note,Parity, Last,First,Street\r\n,,,,,\r\n C1 ,,EVEN, 8 ,2,\"King, Jr Way\"\r\n"
  )
  expect loaded.refused.is_empty()
  expect loaded.index.ranges == [span("2", "8", :even, "C1", on: "King, Jr Way")]
}

test "a conflict names both lines, and the rows after it still load" {
  rows = "Main St,x,9,odd,C0\n\nMain St,1,9,odd,C1\nmain st,8,20,mixed,C2\nMain St,10,20,even,C3\n"
  expect refusals(rows) == [
    "line 2 is refused: \"x\" isn't a house number such as 12 or 12A",
    "line 5 is refused: 9 main st is already in 1-9 odd on Main St (route C1), from line 4",
  ]

  index = load("{header}\n{rows}").index
  expect index.route_for(at("9 Main St")) == "C1"
  expect index.route_for(at("11 Main St")) is none
  expect index.route_for(at("12 Main St")) == "C3"
}

test "each kind of bad row has its reason" {
  (row, why) = each(
    ("Main St,1,9,odd", "expected 5 cells, but found 4"),
    ("Main St,1,9,odd,C1,C2", "expected 5 cells, but found 6"),
    (" ,1,9,odd,C1", "the street is blank"),
    ("Main St,1,-9,odd,C1", "\"-9\" isn't a house number such as 12 or 12A"),
    ("Main St,1,9,both,C1", "\"both\" isn't odd, even or mixed"),
    ("Main St,9,1,odd,C1", "the first number is after the last"),
    ("Main St,2,2,odd,C1", "no number between its ends has its parity"),
    ("Main St,1,9,odd,", "the route is blank"),
  )
  expect refusals(row) == ["line 2 is refused: {why}"]
}

// Each row has one fault fewer than the row above it.
test "a row with several faults is refused for the first of them" {
  (row, why) = each(
    ("\" \n\",x,y,both", "a quoted cell runs on to line 3"),
    (" ,x,y,both", "expected 5 cells, but found 4"),
    (" ,x,y,both,", "the street is blank"),
    ("Main St,x,y,both,", "\"x\" isn't a house number such as 12 or 12A"),
    ("Main St,4,y,both,", "\"y\" isn't a house number such as 12 or 12A"),
    ("Main St,4,2,both,", "\"both\" isn't odd, even or mixed"),
    ("Main St,4,2,odd,", "the first number is after the last"),
    ("Main St,2,2,odd,", "the route is blank"),
    ("Main St,2,2,odd,C1", "no number between its ends has its parity"),
  )
  expect refusals(row) == ["line 2 is refused: {why}"]
}

test "a control character is reported where a blank street or route would be" {
  (row, why) = each(
    ("\u{1},1,9,odd", "expected 5 cells, but found 4"),
    ("\u{1},x,9,odd,\u{1}", "the street has a control character"),
    ("Main St,1,9,both,\u{1}", "\"both\" isn't odd, even or mixed"),
    ("Main St,9,1,odd,\u{1}", "the first number is after the last"),
    ("Main St,2,2,odd,\u{1}", "the route has a control character"),
    ("#N/A\u{1},1,9,odd,C1", "the street has a control character"),
    ("Main St,1,9,odd,#N/A\u{1}", "the route has a control character"),
    ("\"\u{1}\n\",1,9,odd,C1", "a quoted cell runs on to line 3"),
  )
  expect refusals(row) == ["line 2 is refused: {why}"]
}

test "a placeholder is reported where a blank street or route would be" {
  (cell, what) = each(("--", "has no letter or digit"), ("#N/A", "looks like a spreadsheet error"))
  (row, why) = each(
    ("?,1,9,odd", "expected 5 cells, but found 4"),
    ("?,x,9,odd,", "the street {what}"),
    ("Main St Apt 3,1,9,odd,?", "the street ends in a unit"),
    ("Main St,1,9,both,?", "\"both\" isn't odd, even or mixed"),
    ("Main St,9,1,odd,?", "the first number is after the last"),
    ("Main St,2,2,odd,?", "the route {what}"),
    ("\"?\n\",1,9,odd,C1", "a quoted cell runs on to line 3"),
  )
  expect refusals(row.replace("?", cell)) == ["line 2 is refused: {why}"]
}

test "a unit is reported after a street's other faults, and before any other cell's" {
  (row, why) = each(
    ("Main St Apt 3,1,9,odd", "expected 5 cells, but found 4"),
    ("\"Main St\nApt 3\",1,9,odd,C1", "a quoted cell runs on to line 3"),
    ("Main\u{1} St Apt 3,1,9,odd,C1", "the street has a control character"),
    ("#REF! Apt 3,1,9,odd,C1", "the street looks like a spreadsheet error"),
    ("Main St Apt 3,x,y,both,", "the street ends in a unit"),
  )
  expect refusals(row) == ["line 2 is refused: {why}"]
}

test "a control character in an ignored column does no harm" {
  expect load("{header},note\nMain St,1,9,odd,C1,\u{0}").index.ranges
    == [span("1", "9", :odd, "C1")]
}

test "a file without its columns, or with broken quoting, is refused whole" {
  expect load(each("", "Main St,1,9,odd,C1\n")) fails :missing_column("street")
  expect load("street,first,last,parity\n") fails :missing_column("route")
  expect load("{header},Route\n") fails :repeated_column("route")
  expect load("{header}\n\"Main St,1,9,odd,C1\nElm St,1,9,odd,C2\n") fails :not_csv(_)
}

fn complaint(text: Str) -> Text {
  _ = load(text) catch problem { return "{problem}" }
  "none"
}

test "a file that's refused whole says where its fault is" {
  expect complaint("{header},ROUTE\n") == "the first row has more than one column named route"
  expect complaint("{header}\nMain St,1,9,odd,C1\n\n\"Elm\" St,1,9,odd,C2\n")
    .starts_with("line 4: ")
}

test "a header that runs on is reported before its columns, and before any fault lower down" {
  columns = each(header, "street", "route,route")
  below = each("", "Main St,x,9,odd,C1,", "\"Elm\" St,1,9,odd,C2,", "\"Elm St")
  expect complaint("{columns},\"a\nnote\"\n{below}")
    == "line 1: a quoted cell in the first row runs on to line 2"
}

test "a header whose own quoting is broken has no last line, so it's refused for the quoting" {
  stray = "{header},\"note\nMain St,1,9,odd,C1,\n"
  expect complaint(stray) == "line 1: a quote isn't closed"
  expect complaint(stray + "\"Elm St\",1,9,odd,C2,\n")
    == "line 3: there's text after a cell's closing quote"
}

type Digit = Int where 0 <= it <= 9

test "every row is either accepted or reported" (rows: List<(Digit, Digit, Parity, Bool)>) {
  var text = "{header}\n"
  for (first, last, parity, has_route) in rows {
    text.add("Main St,{first},{last},{parity.name},{if has_route { "C1" } else { "" }}\n")
  }

  loaded = load(text)
  expect loaded.index.ranges.size + loaded.refused.size == rows.size
}

test "a damaged file loads or is refused, and never panics" (position: u16, new_byte: u8?) {
  var bytes =
    concat(["{header}\nMain St,1,9A,odd,C1\n\"Elm, St\",2,8,mixed,C2\nMain St,9,9,odd,C3\n"])
  at_byte = Int(position) % bytes.size
  if new_byte is some(byte) { bytes[at_byte] = byte } else { bytes.truncate(at_byte) }
  loaded = load(bytes.utf8_lossy()) catch _ { return }
  expect loaded.index.ranges.size <= 3
}
