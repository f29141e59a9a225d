// Tries the rule for street names on every character of Unicode, from both sides: what mustn't make
// another street, and what must.
import unicode
import ./address { Address }
import ./range_file { Refusal, load }
import ./samples { characters, header, key, key_if_street, quoted, span }
import ./street { Street, longer_keys }

// The character alone, inside a word, where it could be an initial, and under an accent.
fn names_with(text: Str) -> List<Text> {
  [text, "Ma{text}n St", "N.{text}. 5th", "{text}\u{301} St"]
}

fn same_streets(a: Str, b: Str) -> Bool {
  a == b
    or names_with(a).map(name => key_if_street(name))
      == names_with(b).map(name => key_if_street(name))
}

test "no character's encoding makes another street" {
  expect characters().filter(char => not same_streets("{char}", unicode.nfd("{char}"))) == []
}

fn in_other_cases(name: Str) -> List<Text> {
  var capitals = "", titles = ""
  for char in name.chars {
    capitals.push_char(unicode.upper_char(char))
    titles.push_char(unicode.title_char(char))
  }

  [unicode.upper(name), unicode.lower(name), unicode.lower_simple(name), capitals, titles]
}

test "no character's case makes another street" {
  for char in characters() {
    if in_other_cases("{char}").all(other => other == "{char}") { continue }

    // The added accent is put in its place first. In capitals ᾳ is ΑΙ, and an accent that came
    // after it would move to the second letter, which makes another word.
    for name in ["{char}", "Ma{char}n St", "N.{char}. 5th", unicode.nfd("{char}\u{301} St")] {
      for other in in_other_cases(name) {
        expect (name, key_if_street(other)) == (name, key_if_street(name))
      }
    }
  }
}

test "ı and İ count as I, whatever comes after them" {
  for char in characters() {
    expect key_if_street("ı{char} St") == key_if_street("I{char} St")
    expect key_if_street("İ{char} St") == key_if_street("I{char} St")
  }
}

test "a dot stays on a letter other than I, whatever accent is with it" {
  for char in characters().filter(char => unicode.category(char).label == "Mn") {
    expect key("Iz{char}\u{307} St") != key("Iz{char} St")
  }
}

test "every invisible character is left out, even between a letter and its accent" {
  for char in characters().filter(unicode.is_default_ignorable) {
    expect same_streets("{char}", "")
    expect key("{char}Can{char}\u{303}ada {char} Rd{char}") == "cañada rd"
  }
}

test "every kind of space parts words" {
  for char in characters().filter(char => char.is_space()) {
    expect key("{char}N{char}W{char}{char}5th{char}Ave{char}") == "nw 5th ave"
  }
}

test "every kind of space ends an address's number, and is trimmed from an address or a cell" {
  for s in characters().filter(char => char.is_space()) {
    address = Address.parse("{s}12A{s}{s}Main St{s}") else panic("not an address")
    expect "{address}" == "12A Main St"

    names = header.split(',').map(name => quoted("{s}{name}{s}"))
    row = ["Main St", "1", "9", "odd", "C1"].map(cell => quoted("{s}{cell}{s}"))
    text = "{names.join(",")}\n{row.join(",")}"
    if s == '\n' {
      // Neither the header nor a row may take several lines.
      expect load(text) fails :header_runs_on(1, 11)
      expect load("{header}\n{row.join(",")}").refused
        == [Refusal { line: 2, reason: :runs_on(12) }]
    } else {
      expect load(text).index.ranges == [span("1", "9", :odd, "C1")]
    }
  }
}

test "units are cut off in the right place, whatever character is in the street or the label" {
  for char in characters().filter(char => not is_refused_control(char)) {
    name = "{char}Ma{char}n {char}St{char}"
    expect Address.parse("7 {name} Apt 3{char}")?.street.key
      == key_if_street(if char == '#' { "{name} Apt 3#" } else { name })
  }
}

test "a common word is added as if it were written, whatever character is at the street's ends" {
  for char in characters().filter(char => not is_refused_control(char)) {
    name = "{char}North Elm {char}"
    street = Street.parse(name) else panic("not a street")
    expect (name, longer_keys(street).has(key("{name} Avenue"))) == (name, true)
  }
}

const apostrophes = "'‘’‛′＇ʼʻ`´"

test "every style of apostrophe is the same, and isn't left out" {
  for char in apostrophes.chars { expect key("O{char}Farrell St") == "o'farrell st" }
}

const hyphens = "\u{2010}\u{2011}\u{2012}\u{2013}\u{2014}\u{2015}\u{2212}\u{ff0d}"

test "every style of hyphen is the plain one, and isn't left out" {
  for char in hyphens.chars {
    expect same_streets("{char}", "-")
    expect key("Cañada{char}Barre St") == "cañada-barre st"
  }
}

fn is_refused_control(char: Char) -> Bool {
  unicode.category(char).label == "Cc" and not char.is_space()
}

test "a street, an address or a route is refused exactly when it has a control character" {
  for char in characters() {
    for name in ["{char}Main St", "Ma{char}in St", "Main St{char}"] {
      is_accepted = not is_refused_control(char)
      expect (Street.parse(name) is not none) == is_accepted
      expect (Address.parse("7 {name}") is not none) == is_accepted
      expect is_route(name) == is_accepted
    }
  }
}

fn is_route(name: Str) -> Bool {
  _ = span("1", "9", :odd, route: name) catch _ { return false }
  true
}

// The other side of the rule. It would be easy to pass the tests above by giving every name one
// key.
test "a character that no rule names stays in a street's name, and only loses its case" {
  var changed = ""
  for char in characters() {
    if char.is_space() or unicode.is_default_ignorable(char) or is_refused_control(char) {
      continue
    }

    // "10#5" ends in a unit, so there the name goes on.
    name = if char == '#' { "10#5 rd" } else { "10{char}5" }
    if key(name) != unicode.nfc(unicode.fold_full(unicode.nfd(name))) { changed.push_char(char) }
  }

  expect changed.char_list() == ",.`´İıŉʻʼ\u{1fef}\u{1ffd}‘’‛′＇{hyphens}".char_list().sorted()
}
