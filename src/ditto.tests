// Draws a file a line at a time, with ditto marks in any of its cells, and asks what became of each
// line. It knows nothing of how CSV pairs quotes, so it sees the file as the person who typed it.
import ./range_file { Loaded, load }
import ./samples { at, header }

type Column = Int where 0 <= it < 6
type Dittos = List<Column> where it.size <= 2

// Each line has a house and a route of its own, which are named for it.
fn typed_line(line: Int, dittos: [Column]) -> Text {
  var cells: List<Text> = ["Main St", "{line}", "{line}", "mixed", "C{line}", "a note"]
  for column in dittos { cells[column] = "\"" }
  cells.join(",")
}

fn add_typed_lines(edit lines: List<Text>, drawn: [Dittos]) {
  for dittos in drawn { lines.push(typed_line(lines.size + 1, dittos)) }

  // A mark without a partner is broken quoting, so one more is added.
  if lines.sum(line => line.count("\"")) % 2 == 1 { lines.push(typed_line(lines.size + 1, [5])) }
}

// The lines that the refusals name, read from their messages as a user would.
fn named_lines(loaded: Loaded) -> List<Int> {
  var lines = List<Int>()
  for refusal in loaded.refused {
    first = "{refusal}".words().get(1)?.to_int() else panic("no line is named")
    last = "{refusal}".cut_text("runs on to line ").1?.to_int() else first
    for line in first..=last { lines.push(line) }
  }

  lines
}

// The lines that are named by a refusal or whose house has its route, in order.
fn accounted_lines(loaded: Loaded, line_count: Int) -> List<Int> {
  var accounted = named_lines(loaded)
  for line in 1..=line_count {
    if loaded.index.route_for(at("{line} Main St")) == "C{line}" { accounted.push(line) }
  }

  accounted.sorted()
}

test "each line is one loaded range, or is named by one refusal" (
  drawn: List<Dittos>,
  has_crlf: Bool,
) {
  var lines: List<Text> = ["{header},note"]
  add_typed_lines(edit lines, drawn)

  loaded = load(lines.join(if has_crlf { "\r\n" } else { "\n" }))
  expect accounted_lines(loaded, lines.size) == List.filled_by(lines.size - 1, i => i + 2)
}

test "ditto marks in the header get the whole file refused, or leave every line accounted for" (
  blanks_above: List<Bool>,
  in_header: Dittos,
  drawn: List<Dittos>,
) {
  var lines: List<Text> = blanks_above.map(has_cells => if has_cells { ",," } else { "" })
  header_line = lines.size + 1
  var names: List<Text> = "{header},note".split(',').map(name => copy name)
  for column in in_header { names[column] = "\"" }
  lines.push(names.join(","))
  add_typed_lines(edit lines, drawn)

  // A mark's partner is the next one. The header ends with the first line that leaves none open.
  var last_line = header_line
  while lines[..last_line].sum(line => line.count("\"")) % 2 == 1 { last_line += 1 }

  loaded = load(lines.join("\n")) catch problem {
    if last_line > header_line {
      expect "{problem}"
        == "line {header_line}: a quoted cell in the first row runs on to line {last_line}"
    } else {
      expect not in_header.is_empty() and problem is :missing_column(_)
    }

    return
  }

  expect accounted_lines(loaded, lines.size)
    == List.filled_by(lines.size - header_line, i => header_line + 1 + i)
}
