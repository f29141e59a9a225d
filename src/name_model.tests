// Compares the reading of names and addresses with a model of the rules in README.md and NOTES.md
// for common words, directions and units. The model works on a list of the words that were meant,
// and never reads the text that they make.
import ./samples { at }
import ./street { Street, longer_keys }

type Kind = common | direction | marker | hash | other

// `short` is the spelling that stands for the word's group. No run of these letters spells a listed
// word, other than a direction.
table Word  | plain: Str  | short: Str | kind: Kind {
  street    | "street"    | "st"       | :common
  st        | "st"        | "st"       | :common
  way       | "way"       | "way"      | :common
  north     | "north"     | "n"        | :direction
  n         | "n"         | "n"        | :direction
  east      | "east"      | "e"        | :direction
  e         | "e"         | "e"        | :direction
  northeast | "northeast" | "ne"       | :direction
  ne        | "ne"        | "ne"       | :direction
  lot       | "lot"       | "lot"      | :marker
  hash      | "#"         | "#"        | :hash
  b         | "b"         | "b"        | :other
  number    | "3b"        | "3b"       | :other
  accented  | "peña"      | "peña"     | :other
}

fn kind_of(word: Str) -> Kind {
  Word.all.first_where(known => known.plain == word)?.kind else :other
}

fn short_of(word: Str) -> Text {
  Word.all.first_where(known => known.plain == word)?.short else word
}

fn is_letter(word: Str) -> Bool { word.size == 1 and word[0] is 'a'..='z' }

fn with_initials_joined(words: [Text]) -> List<Text> {
  var joined = List<Text>()
  for i, word in words {
    if i > 0 and is_letter(words[i - 1]) and is_letter(word) {
      joined[joined.size - 1].add(word)
    } else {
      joined.push(word)
    }
  }

  joined
}

// How many of the last words make a unit, which is 0 if none do.
fn unit_size(words: [Text]) -> Int {
  [_, .., _, label] = words else return 0
  if not (is_letter(label) or label.has('3')) { return 0 }

  match words[1..words.size - 1].map(word => kind_of(word))[..] {
    [.., :marker, :hash] => 3
    [.., :marker] | [.., :hash] => 2
    else => 0
  }
}

fn model_key(words: [Text]) -> Text {
  kinds = words.map(word => kind_of(word))
  own_name: Int? = match kinds[..] {
    [:direction] | [:direction, :common] | [:direction, :common, :direction] => 0
    [:common, :direction] => 1
    else => none
  }

  var short = List<Text>()
  for i, word in words {
    is_at_an_end = i == 0 or i == words.size - 1
    is_shortened = kinds[i] == :common or (is_at_an_end and own_name != i)
    short.push(if is_shortened { short_of(word) } else { word })
  }

  with_initials_joined(short).join(" ")
}

fn expect_as_modeled(meant: [Word], written: Str) {
  var words = with_initials_joined(meant.map(word => copy word.plain))
  expect (written, Street.parse(written)?.key)
    == (written, if unit_size(words) == 0 { some(model_key(words)) } else { none })

  while unit_size(words) > 0 { words.truncate(words.size - unit_size(words)) }
  address = at("7 {written}")
  expect (written, address.street.key) == (written, model_key(words))
  expect "{address}" == "7 {written.trim()}"

  longer = longer_keys(address.street)
  for word in Word.all.filter(word => word.kind == :common) {
    expect (written, longer.has(model_key(words + [copy word.plain]))) == (written, true)
  }
}

test "every name of up to four words is read as the model reads it" {
  for size in 1..=4 {
    for code in 0..Word.all.size.pow(size) {
      meant = List.filled_by(size, i => Word.all[code / Word.all.size.pow(i) % Word.all.size])
      expect_as_modeled(meant, meant.map(word => word.plain).join(" "))
    }
  }
}

table Gap   | written: Str {
  space     | " "
  period    | "."
  comma     | ", "
  invisible | "\u{a0}\u{200b} "
}

type Name = List<(Word, Bool, Gap)> where 1 <= it.size <= 8

fn written(name: Name) -> Text {
  name
    .map(
      ((word, is_upper, gap)) => (if is_upper { word.plain.upper_ascii() } else { copy word.plain })
        + gap.written
    )
    .join("")
}

test "a name of up to eight words, in any case and punctuation, is read as the model reads it" (
  name: Name,
) {
  expect_as_modeled(name.map(((word, _, _)) => word), written(name))
}

table Marker | written: Str {
  word       | " APT "
  tight      | "#"
  loose      | " # "
  both       | ", Bldg.#"
  both_loose | " suite # "
}

table Label | written: Str {
  digit     | "3"
  direction | "N"
  mixed     | "ß\u{2013}2"
}

// This asks nothing of the model: units never move mail to another house.
test "an address is the same house with any units after it" (
  name: Name,
  units: List<(Marker, Label)>,
) {
  // A # would take a marker word before it into its unit, which README.md gives as a limit.
  ends_in_marker = name.size > 1 and name[name.size - 1].0 == :lot
  bare = "12A {written(name).trim_end_chars(ascii_set(" ,."))}"
  var full = copy bare
  for i, (marker, label) in units {
    if i == 0 and ends_in_marker and marker is :tight | :loose { full.add(" Unit ") }
    full.add("{marker.written}{label.written}")
  }

  expect at(full).number == at(bare).number
  expect at(full).street.key == at(bare).street.key
}
