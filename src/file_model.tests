// Draws a file's rows and its layout, and compares all that `load` returns with a model that lists
// every house. The model never reads the file: it works from what was drawn, and counts the lines
// as they're written.
import ./range_file { load }
import ./samples { at }

// `line_breaks` counts those inside the cell.
table Road     | cell: Str         | name: Str     | street: Int | line_breaks: Int {
  main_st      | "Main St"         | "Main St"     | 1           | 0
  main_padded  | " MAIN ST. "      | "MAIN ST."    | 1           | 0
  main_quoted  | "\"Main, St\""    | "Main, St"    | 1           | 0
  main_folded  | "\"Main\n\nSt\""  | "Main\n\nSt"  | 1           | 2
  main_with_cr | "\"Main\rSt\""    | "Main\rSt"    | 1           | 0
  nw           | "NW 5th"          | "NW 5th"      | 2           | 0
  n_w          | "N.W. 5th"        | "N.W. 5th"    | 2           | 0
  n_w_folded   | "\"N.W.\r\n5th\"" | "N.W.\r\n5th" | 2           | 1
}

table Sides | cell: Str | has_odd: Bool | has_even: Bool {
  odd       | "odd"     | true          | false
  even      | " EVEN"   | false         | true
  mixed     | "Mixed "  | true          | true
}

// A house's position in the order 0, 0A, 1, 1A and so on.
type House = Int where 0 <= it < 16
type Length = Int where -1 <= it <= 8
const house_count = 25

fn written(house: Int) -> Text { "{house / 2}{if house % 2 == 1 { "A" } else { "" }}" }

data Span { road: Road, first: House, length: Length, sides: Sides, has_leading_zero: Bool }

fn Span.last(self) -> Int { max(@first + @length, 0) }

fn Span.houses(self) -> List<Int> {
  var houses = List<Int>()
  for house in @first..=@last() {
    if (if house / 2 % 2 == 1 { @sides.has_odd } else { @sides.has_even }) { houses.push(house) }
  }

  houses
}

const columns: List<Text> = ["street", "first", "last", "parity", "route", "note"]

// A way to spoil a row, by putting `cell` in one of its columns.
table Flaw     | column: Size | cell: Str      | why: Str {
  no_street    | 0            | " ."           | "the street is blank"
  nul_street   | 0            | "Main\u{0} St" | "the street has a control character"
  unit         | 0            | "Main St #3"   | "the street ends in a unit"
  ditto_street | 0            | "\"\"\"\""     | "the street has no letter or digit"
  bad_first    | 1            | "1AB"          | "\"1AB\" isn't a house number such as 12 or 12A"
  bad_last     | 2            | ""             | "\"\" isn't a house number such as 12 or 12A"
  bad_sides    | 3            | "both"         | "\"both\" isn't odd, even or mixed"
  no_route     | 4            | " "            | "the route is blank"
  nul_route    | 4            | "\u{0}"        | "the route has a control character"
  dash_route   | 4            | "--"           | "the route has no letter or digit"
  error_route  | 4            | "#N/A"         | "the route looks like a spreadsheet error"
  extra        | 5            | "see,above"    | "expected 6 cells, but found 7"
}

type Row =
  | range(Span)
  | range_with_long_note(Span)
  | flawed(Flaw)
  | only_a_note
  | short
  | short_and_folded
  | blank_line
  | blank_cells
  | blank_and_folded

type Column = Int where 0 <= it < 6
data Layout { swaps: List<(Column, Column)>, has_crlf: Bool, has_bom: Bool, has_last_break: Bool }

// `order` has the columns in the order of the file, and `line` is the one that comes next.
type File { order: List<Int>, line_end: Text, text: Text, line: Int = 1 }

fn File.new(layout: Layout) -> File {
  var order: List<Int> = [0, 1, 2, 3, 4, 5]
  for (a, b) in layout.swaps { order.swap(a, b) }
  File {
    order,
    line_end: if layout.has_crlf { "\r\n" } else { "\n" },
    text: if layout.has_bom { "\u{feff}" } else { "" },
  }
}

fn File.add_line(edit self, line: Str) {
  @text.add("{line}{@line_end}")
  @line += 1
}

fn File.add_cells(edit self, cells: [Text]) {
  @add_line(@order.map(column => copy cells[column]).join(","))
}

data Owner { line: Int, route: Text, shown: Text }

type Model {
  owners: Map<(Int, Int), Owner> = Map(),  // By street and house.
  accepted: List<Text> = [],
  refused: List<Text> = [],
}

fn Model.refuse(edit self, line: Int, why: Str) { @refused.push("line {line} is refused: {why}") }

fn Model.refuse_lines(edit self, first: Int, last: Int) {
  @refuse(first, "a quoted cell runs on to line {last}")
}

fn Model.offer(edit self, line: Int, span: Span, route: Str) {
  if span.last() < span.first { return @refuse(line, "the first number is after the last") }
  if span.houses().is_empty() {
    return @refuse(line, "no number between its ends has its parity")
  }

  for house in span.houses() {
    if @owners.get((span.road.street, house)) is some(owner) {
      address = "{written(house)} {span.road.name}"
      return @refuse(line, "{address} is already in {owner.shown}, from line {owner.line}")
    }
  }

  ends = "{written(span.first)}-{written(span.last())}"
  shown = "{ends} {span.sides.name} on {span.road.name} (route {route})"
  for house in span.houses() {
    @owners[(span.road.street, house)] = Owner { line, route, shown }
  }

  @accepted.push(shown)
}

fn add_span(edit file: File, edit model: Model, span: Span, note: Str) {
  route = "C{file.line % 4}"  // Some overlaps are on the same route, and most aren't.
  line_breaks = span.road.line_breaks + note.count("\n")
  if line_breaks == 0 {
    model.offer(file.line, span, route)
  } else {
    model.refuse_lines(file.line, file.line + line_breaks)
  }

  first = "{if span.has_leading_zero { " 0" } else { "" }}{written(span.first).lower_ascii()}"
  file.add_cells([span.road.cell, first, written(span.last()), span.sides.cell, " {route} ", note])
  file.line += line_breaks
}

fn add_row(edit file: File, edit model: Model, row: Row) {
  match row {
    :range(span) => add_span(edit file, edit model, span, "")
    :range_with_long_note(span) => {
      add_span(edit file, edit model, span, "\"Not a \"\"row\"\":\nMain St,0,99,mixed,C9,\"")
    }
    // Without its flaw this range would take all of Main St, so any trace of it would show.
    :flawed(flaw) => {
      var cells: List<Text> = ["Main St", "0", "99", "mixed", "C9", ""]
      cells[flaw.column] = flaw.cell
      model.refuse(file.line, flaw.why)
      file.add_cells(cells)
    }
    :only_a_note => {
      model.refuse(file.line, "the street is blank")
      file.add_cells(["", "", "", "", "", "ask the depot"])
    }
    :short => {
      model.refuse(file.line, "expected 6 cells, but found 1")
      file.add_line("# Main St")
    }
    :short_and_folded => {
      model.refuse_lines(file.line, file.line + 2)
      file.add_line("\"")
      file.add_line("Main St")
      file.add_line("\"")
    }
    :blank_line => file.add_line("")
    :blank_cells => file.add_line(" ,\t,\"\"")
    :blank_and_folded => {
      file.add_line(",\"")
      file.add_line("\",")
    }
  }
}

test "a file's ranges, routes, refusals and line numbers agree with a list of every house" (
  layout: Layout,
  blanks_above: List<Bool>,
  rows: List<Row>,
) {
  var file = File.new(layout), model = Model {}
  for has_cells in blanks_above {
    file.add_line(if has_cells { ",," } else { "" })
  }

  file.add_cells(columns)
  for row in rows { add_row(edit file, edit model, row) }

  loaded =
    load(if layout.has_last_break { file.text } else { file.text.trim_suffix(file.line_end) })
  expect loaded.refused.map(refusal => "{refusal}") == model.refused
  expect loaded.index.ranges.map(range => "{range}") == model.accepted
  for road in Road.all {
    for house in 0..house_count {
      expect loaded.index.route_for(at("{written(house)} {road.name}"))
        == model.owners.get((road.street, house))?.route
    }
  }
}
