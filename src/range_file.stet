// Reads a CSV file of ranges into an index. A bad row is refused by itself, and the rest still
// load.
import csv
import unicode
import ./blank { is_filled, looks_blank, without_invisibles }
import ./house_number { HouseNumber }
import ./index { Conflict, Index }
import ./placeholder { Placeholder }
import ./range { InvalidRange, Parity, Range, check_route, of_checked_parts }
import ./street { Street, read_name }

pub data Loaded { index: Index, refused: List<Refusal> }
pub data Refusal { line: Size, reason: Reason }

pub type Reason =
  | runs_on(last_line: Size)
  | wrong_cell_count(found: Size, expected: Size)
  | no_street
  | control_in_street
  | placeholder_street(Placeholder)
  | unit_in_street
  | bad_number(Text)
  | bad_parity(Text)
  | invalid(InvalidRange)
  | placeholder_route(Placeholder)
  | conflict(Conflict, existing_line: Size)

Refusal is Shown {
  fn text(self) -> Text {
    why = match @reason {
      :runs_on(last_line) => "a quoted cell runs on to line {last_line}"
      :wrong_cell_count(found, expected) => "expected {expected} cells, but found {found}"
      :no_street => "the street is blank"
      :control_in_street => "the street has a control character"
      :placeholder_street(placeholder) => "the street {placeholder.message}"
      :unit_in_street => "the street ends in a unit"
      :bad_number(cell) => "\"{cell}\" isn't a house number such as 12 or 12A"
      :bad_parity(cell) => "\"{cell}\" isn't odd, even or mixed"
      :invalid(problem) => "{problem.message}"
      :placeholder_route(placeholder) => "the route {placeholder.message}"
      :conflict(conflict, existing_line) => "{conflict}, from line {existing_line}"
    }

    "line {@line} is refused: {why}"
  }
}

// Why none of a file can be used. After broken quoting, there's no telling where its rows end.
pub type BadFile =
  | not_csv(csv.ParseError)
  | header_runs_on(line: Size, last_line: Size)
  | missing_column(Text)
  | repeated_column(Text)

BadFile is Shown {
  fn text(self) -> Text {
    match self {
      :not_csv(error) => "line {error.line}: {error.kind.message()}"
      :header_runs_on(line, last_line) =>
        "line {line}: a quoted cell in the first row runs on to line {last_line}"
      :missing_column(name) => "the first row has no column named {name}"
      :repeated_column(name) => "the first row has more than one column named {name}"
    }
  }
}

// The rows of a CSV text that have anything but spaces and invisible characters in a cell, each as
// the number of lines that it takes.
pub spec fn filled_rows(text: [u8]) -> List<Int> {
  csv.table_of(text, ',').filter(row => any cell in row { is_filled(cell) }).map(lines_taken)
}

pub spec fn lines_taken(row: [List<u8>]) -> Int {
  1 + row.sum(cell => cell.count(byte => byte == '\n'))
}

// How many of the file's lines a refusal stands for.
pub spec fn lines_refused(refusal: Refusal) -> Int {
  if refusal.reason is :runs_on(last_line) { last_line - refusal.line + 1 } else { 1 }
}

pub spec fn is_in_the_way(reason: Reason, ranges: [Range]) -> Bool {
  :conflict(conflict, _) = reason else return true
  conflict.position < ranges.size
    and ranges[conflict.position] == conflict.existing
    and conflict.existing.holds(conflict.address.street.key, conflict.address.number)
}

pub spec fn has_letter_or_digit(text: Str) -> Bool {
  any char in text.chars { unicode.is_letter(char) or unicode.is_digit(char) }
}

pub spec fn has_no_bare_mark(range: Range) -> Bool {
  has_letter_or_digit(range.street.name) and has_letter_or_digit(range.route)
}

// The first row names the columns street, first, last, parity and route, in any order. Of two rows
// that conflict, the earlier one stays.
pub fn load(text: Str) -> Loaded fails BadFile {
  spec rows = filled_rows(csv.without_bom(text, true))

  // No row is dropped without a word: after the header, each is accepted or refused.
  claim if succeeds {
    1 + result.index.ranges.size + result.refused.size == rows.size
  }

  // Nor is a line: the header and each range stand for just one, and the refusals name the others.
  claim if succeeds {
    1 + result.index.ranges.size + result.refused.sum(lines_refused) == rows.sum()
  }

  // A conflict names a range that's still in the index, and an address that it holds.
  claim if succeeds {
    every refusal in result.refused { is_in_the_way(refusal.reason, result.index.ranges) }
  }

  // No mail is filed under a bare mark, or sent to one.
  claim if succeeds {
    every range in result.index.ranges { has_no_bare_mark(range) }
  }

  var reader = csv.reader(text, ',')
  columns = Columns.of_header(if next_row(edit reader) { reader.row } else { [] }, reader.line)

  var index = Index.new(), refused = List<Refusal>()
  var lines = List<Size>()  // The line that each of the index's ranges came from.
  while next_row(edit reader) {
    invariant 1 + index.ranges.size + refused.size + filled_rows(reader.remaining()).size
      == rows.size
    invariant 1
        + index.ranges.size
        + refused.sum(lines_refused)
        + filled_rows(reader.remaining()).sum()
      == rows.sum()
    invariant every refusal in refused { is_in_the_way(refusal.reason, index.ranges) }
    invariant every range in index.ranges { has_no_bare_mark(range) }

    range = columns.read_range(reader.row, reader.line) catch reason {
      refused.push(Refusal { line: reader.line, reason })
      continue
    }

    index.add(range) catch conflict {
      existing_line = lines[conflict.position]
      refused.push(Refusal { line: reader.line, reason: :conflict(conflict, existing_line) })
      continue
    }

    lines.push(reader.line)
  }

  Loaded { index, refused }
}

// Skips rows whose cells are all blank, since spreadsheets export those.
fn next_row(edit reader: csv.Reader) -> Bool fails BadFile {
  proved require reader.separator_byte() == ',' and not reader.is_exact()

  claim reader.separator_byte() == ',' and not reader.is_exact()
  claim if succeeds {
    filled_rows((old reader).remaining())
      == if result {
        [lines_taken(reader.row.map(cell => cell.bytes))] + filled_rows(reader.remaining())
      } else {
        []
      }
  }

  loop {
    invariant reader.separator_byte() == ',' and not reader.is_exact()
    invariant filled_rows(reader.remaining()) == filled_rows((old reader).remaining())

    has_row = reader.next() catch error { fail BadFile.not_csv(error) }
    if not has_row { return false }
    if reader.row.any(cell => not looks_blank(cell)) { return true }
  }
}

// Returns a row's last line, or none if it ends on the line where it begins. Two stray quotes or
// ditto marks make one cell of the lines between them, which may have been meant as rows.
fn runs_on_to(row: [Text], line: Size) -> Size? {
  spec taken = lines_taken(row.map(cell => cell.bytes))

  claim if result is some(last_line) { taken == last_line - line + 1 } else { taken == 1 }

  line_breaks = row.sum(cell => cell.count("\n"))
  if line_breaks > 0 { line + line_breaks } else { none }
}

// Where each field is in a row, and how many cells a row has.
type Columns { street: Size, first: Size, last: Size, parity: Size, route: Size, count: Size }

fn Columns.of_header(header: [Text], line: Size) -> Columns fails BadFile {
  if runs_on_to(header, line) is some(last_line) { fail :header_runs_on(line, last_line) }

  names = header.map(cell => keyword(cell))
  Columns {
    street: find_column(names, "street"),
    first: find_column(names, "first"),
    last: find_column(names, "last"),
    parity: find_column(names, "parity"),
    route: find_column(names, "route"),
    count: names.size,
  }
}

fn find_column(names: [Text], name: Str) -> Size fails BadFile {
  if names.count(other => other == name) > 1 { fail :repeated_column(name) }
  names.find_where(other => other == name) else fail :missing_column(name)
}

// A row is refused for its first fault, so the order of these checks decides what a user is told.
fn Columns.read_range(self, row: [Text], line: Size) -> Range fails Reason {
  spec taken = lines_taken(row.map(cell => cell.bytes))

  claim if succeeds { taken == 1 and has_no_bare_mark(result) }
  claim if fails reason { lines_refused(Refusal { line, reason }) == taken }
  claim never fails :conflict(_, _)

  if runs_on_to(row, line) is some(last_line) { fail :runs_on(last_line) }
  if row.size != @count { fail :wrong_cell_count(row.size, @count) }

  street = read_street(row[@street])
  first = read_number(row[@first])
  last = read_number(row[@last])
  parity = Parity.from_name(keyword(row[@parity])) else fail :bad_parity(row[@parity])
  if last < first { fail :invalid(:backward) }

  route = read_route(row[@route])
  of_checked_parts(street, first, last, parity, route) else fail :invalid(:empty)
}

fn read_street(cell: Str) -> Street fails Reason {
  reading = read_name(cell)
  if reading is :has_control { fail :control_in_street }
  if reading is :blank { fail :no_street }
  if Placeholder.of(unicode.trim(cell)) is some(found) { fail :placeholder_street(found) }

  :street(street) = take reading else fail :unit_in_street
  street
}

fn read_route(cell: Str) -> Str fails Reason {
  route = unicode.trim(cell)
  check_route(route) catch problem { fail Reason.invalid(problem) }
  if Placeholder.of(route) is some(found) { fail :placeholder_route(found) }
  route
}

fn read_number(cell: Str) -> HouseNumber fails Reason {
  HouseNumber.parse(unicode.trim(without_invisibles(cell))) else fail :bad_number(cell)
}

// The word that a column's name or a parity's cell stands for.
fn keyword(cell: Str) -> Text { unicode.name_key(without_invisibles(cell)) }
