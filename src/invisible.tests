// Puts invisible characters anywhere in an address or a file, good or bad, and expects it to mean
// what it did without them, and to be shown as it was written.
import unicode
import ./address { Address }
import ./house_number { HouseNumber }
import ./range_file { load }
import ./samples { characters_where, header }

const common = "\u{ad}\u{34f}\u{200b}\u{200e}\u{2060}\u{3164}\u{fe0f}\u{feff}\u{e0041}"

// Where to put an invisible character, and which one.
type Marks = List<(u8, u8)> where it.size <= 6

fn marked(text: Str, marks: Marks) -> Text {
  var chars = text.char_list()
  for (position, which) in marks {
    chars.insert(
      Int(position) % (chars.size + 1),
      common.char_list()[Int(which) % common.char_count()],
    )
  }

  chars.map(char => "{char}").join("")
}

fn house(text: Str) -> (HouseNumber, Text)? {
  address = try Address.parse(text)
  (address.number, address.street.key)
}

table Piece | text: Str {
  digit     | "7"
  number    | "12 "
  letter    | "a"
  space     | " "
  no_break  | "\u{a0}"
  period    | "."
  dash      | "\u{2013}"
  street    | " Main St"
}

type Pieces = List<Piece> where it.size <= 6

test "an address means the same house, or none, with invisible characters anywhere" (
  pieces: Pieces,
  marks: Marks,
) {
  text = pieces.map(piece => piece.text).join("")
  expect house(marked(text, marks)) == house(text)
}

// Each range's houses and each refused row's line, or else why the file is refused.
fn meaning(rows: [List<Text>]) -> List<Text> {
  loaded = load(rows.map(row => row.join(",")).join("\n")) catch problem { return ["{problem}"] }
  loaded.index.ranges.map(r => "{r.first} {r.last} {r.parity} {r.street.key} {r.route}")
    + loaded.refused.map(refusal => "{refusal.line}")
}

const town: List<List<Text>> = [
  ["street", " First ", "last", "parity", "route"],
  ["Main St", " 2 ", "12a", " Even ", "C1"],
  ["Main St", "12A", "20", "mixed", "C2"],
  ["Main St", "1 3", "99", "odd", "C3"],
  ["Main St", "1", "", "odd", "C4"],
  ["Main St", "1", "99", "o dd", "C5"],
  ["Main St", "1", "99", "odd", "C6"],
]

// A route is left out, since it's a label that is kept as it was written.
fn is_read(row: Int, column: Int) -> Bool { row == 0 or column < 4 }

test "a file has the same ranges and refusals with invisible characters anywhere" (
  drawn: List<(u8, u8, Marks)>,
) {
  var rows = copy town
  for (a, b, marks) in drawn {
    (row, column) = (Int(a) % rows.size, Int(b) % 5)
    if is_read(row, column) { rows[row][column] = marked(rows[row][column], marks) }
  }

  expect meaning(rows) == meaning(town)
}

fn between_all(text: Str, invisible: Char) -> Text {
  "{invisible}" + text.char_list().map(char => "{char}{invisible}").join("")
}

test "every invisible character is ignored, in every place at once" {
  for char in characters_where(unicode.is_default_ignorable) {
    expect house(between_all(" 12a  Main St ", char)) == house("12A Main St")

    var rows = copy town
    for row, cells in town {
      for column, cell in cells {
        if is_read(row, column) { rows[row][column] = between_all(cell, char) }
      }
    }

    expect meaning(rows) == meaning(town)
  }
}

test "a column is repeated even if an invisible character tells the two apart" {
  expect load("{header},ro\u{200b}ute\n") fails :repeated_column("route")
}

test "names, routes and bad cells keep their invisible characters" {
  expect Address.parse("\u{200b}7\u{200b} \u{200b}Ma\u{ad}in St \u{200b}")?.street.name
    == "\u{200b}Ma\u{ad}in St \u{200b}"

  loaded = load("""
    {header}
    Ma\u{ad}in St,1,9,odd,C\u{200b}1
    Elm St,1\u{200b}AB,9,odd,C2
    Elm St,1,9,bo\u{200b}th,C3
    """)
  expect "{loaded.index.ranges[0]}" == "1-9 odd on Ma\u{ad}in St (route C\u{200b}1)"
  expect loaded.refused.map(refusal => refusal.reason)
    == [:bad_number("1\u{200b}AB"), :bad_parity("bo\u{200b}th")]
}
