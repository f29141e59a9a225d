// The rule for street names, stated apart from the code that follows it, and what's proved of it.
part of address

spec fn cleaned_form(name: Str) -> [u8] { name.chars.remaining().flat_map(counts_as) }

// What a character of a name counts as, before its case is set aside.
spec fn counts_as(char: Char) -> [u8] {
  if unicode.is_default_ignorable(char) { return "" }
  if char is '.' | ',' or char.is_space() { return " " }
  if is_apostrophe(char) { return "'" }
  if char == 'ŉ' { "'n" } else if char == 'ı' { "i" } else { "{char}" }
}

pub spec fn is_apostrophe(char: Char) -> Bool {
  char is '\'' | '‘' | '’' | '‛' | '′' | '＇' | 'ʼ' | 'ʻ' | '`' | '´' | '\u{1fef}' | '\u{1ffd}'
}

// In any name, an invisible character can be left out, an apostrophe can be the plain one, and a
// period, a comma or any kind of space can be a plain space. It's still the same street.
pub proof fn typing_never_makes_another_street(
  name: Str,
  other: Str,
  before: Str,
  char: Char,
  after: Str,
) {
  require name == "{before}{char}{after}"

  spec is_same = Street.parse(name)?.key == Street.parse(other)?.key

  claim if unicode.is_default_ignorable(char) and other == "{before}{after}" { is_same }
  claim if is_apostrophe(char) and other == "{before}'{after}" { is_same }
  claim if (char is '.' | ',' or char.is_space()) and other == "{before} {after}" { is_same }

  cleaned_around(name, before, char, after)
  if other == "{before}{after}" {
    prove other.chars.remaining() == before.chars.remaining() + after.chars.remaining()
    prove cleaned_form(other) == cleaned_form(before) + cleaned_form(after)
  }

  if other == "{before}'{after}" { cleaned_around(other, before, '\'', after) }
  if other == "{before} {after}" { cleaned_around(other, before, ' ', after) }
  if cleaned_form(name) == cleaned_form(other) { same_when_cleaned(name, other) }
}

proof fn cleaned_around(name: Str, before: Str, char: Char, after: Str) {
  require name == "{before}{char}{after}"

  claim cleaned_form(name) == cleaned_form(before) + counts_as(char) + cleaned_form(after)

  prove name.chars.remaining() == before.chars.remaining() + [char] + after.chars.remaining()
}

proof fn same_when_cleaned(name: Str, other: Str) {
  require cleaned_form(name) == cleaned_form(other)

  claim Street.parse(name)?.key == Street.parse(other)?.key
}
