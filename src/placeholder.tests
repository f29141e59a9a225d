// A street or a route in a file has to name something. These tests put other things in those cells,
// and ask what became of the row.
import ./range_file { load }
import ./samples { characters, header, quoted, span }
import ./street { Street }

type Column = street | route

// Returns the reason that a row is refused with if it has this text in one cell, or "loads".
fn outcome(column: Column, text: Str) -> Text {
  cell = quoted(text)
  row = if column == :street { "{cell},1,9,odd,C1" } else { "Main St,1,9,odd,{cell}" }
  loaded = load("{header}\n{row}")
  refusal = loaded.refused.first() else return "loads"
  expect loaded.index.ranges.is_empty()
  "{refusal}".trim_prefix("line 2 is refused: ")
}

// Unicode files these under letters, but they look like apostrophes and ditto marks.
const raised_marks = "\u{2b9}\u{2ba}\u{2bb}\u{2bc}\u{2bd}\u{2ee}"

fn expected_alone(column: Column, char: Char) -> Text {
  category = unicode.category(char).label
  if char == '\n' { return "a quoted cell runs on to line 3" }
  if char.is_space() or unicode.is_default_ignorable(char) { return "the {column.name} is blank" }
  if column == :street and char is '.' | ',' { return "the street is blank" }
  if category == "Cc" { return "the {column.name} has a control character" }

  is_letter = category.starts_with("L") and not raised_marks.contains("{char}")
  if is_letter or category == "Nd" { "loads" } else { "the {column.name} has no letter or digit" }
}

test "a character by itself is a street or a route exactly when it's a letter or a digit" {
  column = each(Column.all)
  for char in characters() {
    expect (char, outcome(column, "{char}")) == (char, expected_alone(column, char))
  }
}

type Kind = naming | mark | period | blank | control

table Piece | text: Str  | kind: Kind {
  letter    | "n"        | :naming
  accented  | "É"        | :naming
  han       | "甲"       | :naming
  digit     | "7"        | :naming
  arabic    | "\u{663}"  | :naming
  quote     | "\""       | :mark
  curly     | "\u{201d}" | :mark
  ditto     | "\u{3003}" | :mark
  okina     | "\u{2bb}"  | :mark
  dash      | "-"        | :mark
  period    | "."        | :period
  space     | " "        | :blank
  no_break  | "\u{a0}"   | :blank
  invisible | "\u{200b}" | :blank
  filler    | "\u{3164}" | :blank
  nul       | "\u{0}"    | :control
}

type Pieces = List<Piece> where it.size <= 5

fn expected(column: Column, pieces: [Piece]) -> Text {
  kinds = pieces.map(piece => piece.kind)
  if kinds.has(:control) { return "the {column.name} has a control character" }
  if kinds.all(kind => kind == :blank or (kind == :period and column == :street)) {
    return "the {column.name} is blank"
  }

  if kinds.has(:naming) { "loads" } else { "the {column.name} has no letter or digit" }
}

test "any mix of marks is refused, and loads with a letter or a digit anywhere in it" (
  column: Column,
  pieces: Pieces,
) {
  expect outcome(column, pieces.map(piece => piece.text).join("")) == expected(column, pieces)
}

table Lead  | text: Str  | is_visible: Bool {
  space     | " "        | false
  tab       | "\t"       | false
  no_break  | "\u{a0}"   | false
  invisible | "\u{200b}" | false
  filler    | "\u{3164}" | false
  dash      | "-"        | true
  period    | "."        | true
  letter    | "C"        | true
}

table Gap | text: Str  | is_invisible: Bool {
  soft    | "\u{ad}"   | true
  filler  | "\u{3164}" | true
  space   | " "        | false
  digit   | "1"        | false
}

type Leads = List<Lead> where it.size <= 3
type Gaps = List<Gap> where it.size <= 2

// What a failed formula leaves in a cell, in English and in other languages.
const errors = """
  #N/A #REF! #VALUE! #DIV/0! #NAME? #NUM! #NULL! #SPILL! #CALC! #GETTING_DATA #ERROR! #NV #BEZUG!
  #NOM? #n/a
  """

test "a spreadsheet's error is refused however it's padded, and loads once it looks different" (
  column: Column,
  which: u8,
  leads: Leads,
  gaps: Gaps,
) {
  all = errors.words().list()
  error = all[Int(which) % all.size]
  text = "{leads.map(lead => lead.text).join("")}#{gaps.map(gap => gap.text).join("")}{error[1..]}"

  // More words follow, so that the # begins no unit.
  is_error = not leads.any(lead => lead.is_visible) and gaps.all(gap => gap.is_invisible)
  expect outcome(column, "{text} Mine Rd")
    == if is_error { "the {column.name} looks like a spreadsheet error" } else { "loads" }
}

test "of all that can follow a #, only A to Z in either case make a spreadsheet's error" {
  column = each(Column.all)
  var found = ""
  for char in characters() {
    if outcome(column, "#{char}1").ends_with("spreadsheet error") { found.push_char(char) }
  }

  expect found == "ABCDEFGHIJKLMNOPQRSTUVWXYZabcdefghijklmnopqrstuvwxyz"
}

test "a placeholder is refused only in a file, and a caller may use one as a name" {
  name = each("\"", "--", "#N/A")
  expect Street.parse(name)?.name == name
  expect span("1", "9", :odd, route: name).route == name
}
