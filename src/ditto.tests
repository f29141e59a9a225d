// Draws a file a line at a time, with ditto marks in any of its cells, and asks what became of each
// line. It knows nothing of how CSV pairs quotes, so it sees the file as the person who typed it.
import ./range_file { Loaded, load }
import ./samples { at }

type Column = Int where 0 <= it < 6
type Dittos = List<Column> where it.size <= 2

// Each line has a house and a route of its own, which are named for it.
fn typed_line(line: Int, dittos: [Column]) -> Text {
  var cells: List<Text> = ["Main St", "{line}", "{line}", "mixed", "C{line}", "a note"]
  for column in dittos { cells[column] = "\"" }
  cells.join(",")
}

// The lines that the refusals name, read from their messages as a user would.
fn named_lines(loaded: Loaded) -> List<Int> {
  var lines = List<Int>()
  for refusal in loaded.refused {
    first = "{refusal}".words().get(1)?.to_int() else panic("no line is named")
    last = "{refusal}".cut_text("runs on to line ").1?.to_int() else first
    for line in first..=last { lines.push(line) }
  }

  lines
}

test "each line is one loaded range, or is named by one refusal" (
  drawn: List<Dittos>,
  has_crlf: Bool,
) {
  var lines: List<Text> = ["street,first,last,parity,route,note"]
  for dittos in drawn { lines.push(typed_line(lines.size + 1, dittos)) }

  // A mark without a partner is broken quoting, so one more is added.
  if lines.sum(line => line.count("\"")) % 2 == 1 { lines.push(typed_line(lines.size + 1, [5])) }

  loaded = load(lines.join(if has_crlf { "\r\n" } else { "\n" }))
  var accounted = named_lines(loaded)
  for line in 2..=lines.size {
    if loaded.index.route_for(at("{line} Main St")) == "C{line}" { accounted.push(line) }
  }

  expect accounted.sorted() == List.filled_by(lines.size - 1, i => i + 2)
}
