// Draws a street's words, writes them in any of the ways that people do, and expects the same words
// to be read back. So one street is never taken for two, nor two for one.
import unicode
import ./samples { at, key_if_street }

// `letters` is empty unless the word is made of the letters A to Z, and could be initials.
table Word   | plain: Str | letters: Str {
  a          | "a"        | "a"
  s          | "s"        | "s"
  z          | "z"        | "z"
  nw         | "nw"       | "n w"
  jfk        | "jfk"      | "j f k"
  ash        | "ash"      | "a s h"
  digit      | "5"        | ""
  number     | "10"       | ""
  ordinal    | "5th"      | ""
  ampersand  | "&"        | ""
  hyphenated | "n-w"      | ""
  accented   | "é"        | ""
  greek      | "ω"        | ""
}

table Gap   | written: Str {
  space     | " "
  period    | "."
  comma     | ","
  both      | ". "
  wide      | " \t "
  no_break  | "\u{a0}"
  invisible | "\u{200b}.\u{200b}"
}

data TypedWord { word: Word, is_letter_by_letter: Bool, is_upper: Bool, gap: Gap }

fn TypedWord.is_single_letters(self) -> Bool {
  not @word.letters.is_empty() and (@is_letter_by_letter or @word.letters == @word.plain)
}

fn TypedWord.written(self) -> Text {
  var text: Text = @word.plain
  if @is_single_letters() { text = @word.letters.replace(" ", @gap.written) }
  if @is_upper { text = unicode.upper(text) }
  text + @gap.written
}

test "a street is read as the words that were meant" (first: TypedWord, rest: List<TypedWord>) {
  var written = first.written(), meant: Text = first.word.plain, previous = first
  for next in rest {
    // This is the rule's limit: nothing shows where one word's letters end and the next's begin.
    if not (previous.is_single_letters() and next.is_single_letters()) { meant.add(" ") }
    meant.add(next.word.plain)
    written.add(next.written())
    previous = next
  }

  expect at("12 {written}").street.key == meant
  expect at("12A {written}").street.key == meant
  expect at("12 {written}").street.name == unicode.trim(written)
}

// Characters that act on their neighbors: letters whose case is irregular, accents that stack in
// either order or compose, and Korean syllables and their parts.
const tricky =
  "aIiıİnŉßẞΣςᾳǅÅ\u{212b}\u{301}\u{307}\u{323}\u{328}\u{345}한\u{1112}\u{1161}\u{11ab}’\u{1ffd} ."

const invisibles = "\u{ad}\u{34f}\u{200d}\u{202e}\u{fe0f}\u{e0041}"

fn pick(chars: Str, position: u8) -> Char { chars.char_list()[Int(position) % chars.char_count()] }

test "case, encoding and invisible characters never make another street, in any mix" (
  drawn: List<(u8, u8?)>,
) {
  var name = "", with_invisibles = ""
  for (position, invisible) in drawn {
    name.push_char(pick(tricky, position))
    with_invisibles.push_char(pick(tricky, position))
    if invisible is some(which) { with_invisibles.push_char(pick(invisibles, which)) }
  }

  expect key_if_street(with_invisibles) == key_if_street(name)
  expect key_if_street(unicode.nfc(name)) == key_if_street(name)
  expect key_if_street(unicode.nfd(name)) == key_if_street(name)
  expect key_if_street(unicode.lower(name)) == key_if_street(name)
  expect key_if_street(unicode.upper(unicode.nfd(name))) == key_if_street(name)
  if key_if_street(name) is some(once) { expect key_if_street(once) == once }
}
