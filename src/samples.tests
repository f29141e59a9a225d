// Short ways for tests to write the values that they need.
import unicode
import ./address { Address }
import ./house_number { HouseNumber }
import ./range { Parity, Range }
import ./street { Street }

pub fn number(text: Str) -> HouseNumber { HouseNumber.parse(text) else panic("not a house number") }

pub fn at(text: Str) -> Address { Address.parse(text) else panic("not an address") }

pub fn span(
  first: Str,
  last: Str,
  parity: Parity,
  route: Str = "C1",
  on: Str = "Main St",
) -> Range {
  street = Street.parse(on) else panic("not a street")
  Range.new(street, number(first), number(last), parity, route)
}

// Returns the key of a name that has to be a street, by itself and in an address alike.
pub fn key(name: Str) -> Text {
  street = Street.parse(name) else panic("not a street")
  expect at("1 {name}").street == street
  street.key
}

// Returns none for a name that's refused. This is for tests that try names which may be.
pub fn key_if_street(name: Str) -> Text? { Street.parse(name)?.key }

pub const header = "street,first,last,parity,route"

// Returns a CSV text that has these rows under the usual header.
pub fn file_of(rows: [Str]) -> Text { "{header}\n{rows.join("\n")}\n" }

// Returns a text as one CSV cell, whatever quotes, commas or line breaks it has.
pub fn quoted(text: Str) -> Text { "\"{text.replace("\"", "\"\"")}\"" }

// The common words, in README.md's groups and order. They're written out here, and never taken from
// short_forms.stet, so that a slip in its lists shows.
const common_word_groups = """
  Alley/Aly Avenue/Av/Ave Boulevard/Blvd Circle/Cir Court/Ct Drive/Dr Fort/Ft Highway/Hwy Lane/Ln
  Mount/Mt Parkway/Pkwy Place/Pl Road/Rd Square/Sq Street/Saint/St Terrace/Ter Trail/Trl Way
  """

pub data CommonWord { spelling: Text, group: Text }

// Returns each spelling of each common word, in order.
pub fn common_words() -> List<CommonWord> {
  var all = List<CommonWord>()
  for group in common_word_groups.words() {
    for spelling in group.split('/') { all.push(CommonWord { spelling, group }) }
  }

  all
}

// Returns all of Unicode's characters that pass a test, whether or not they're assigned.
pub fn characters_where(is_wanted: fn(Char) -> Bool) -> List<Char> {
  var found = List<Char>()
  for code in 0..0x11_0000 {
    if Char.of(u32(code)) is some(char) and is_wanted(char) { found.push(char) }
  }

  found
}

// Code points that are unassigned or for private use have no case and no decomposition, so only
// those that are reserved for invisible characters are tried.
pub fn characters() -> List<Char> {
  characters_where(char => {
    unicode.category(char).label is not "Cn" | "Co" or unicode.is_default_ignorable(char)
  })
}
