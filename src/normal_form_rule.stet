// What a name's normal form is, stated apart from the code that makes it.
part of normal_form

pub spec fn cleaned_form(name: Str) -> [u8] { name.chars.remaining().flat_map(counts_as) }

// What a character of a name counts as, before its case is set aside.
pub spec fn counts_as(char: Char) -> [u8] {
  if unicode.is_default_ignorable(char) { return "" }
  if char is '.' | ',' or char.is_space() { return " " }
  if is_apostrophe(char) { return "'" }
  if is_hyphen(char) { return "-" }
  if char == 'ŉ' { "'n" } else if char == 'ı' { "i" } else { "{char}" }
}

pub spec fn is_apostrophe(char: Char) -> Bool {
  char is '\'' | '‘' | '’' | '‛' | '′' | '＇' | 'ʼ' | 'ʻ' | '`' | '´' | '\u{1fef}' | '\u{1ffd}'
}

pub spec fn is_hyphen(char: Char) -> Bool {
  char is '-' | '\u{2010}'..='\u{2015}' | '\u{2212}' | '\u{ff0d}'
}

// Whether a name has only ASCII once it's cleaned, and no control character to get it refused. Any
// other street's name needs Unicode's tables for its case and accents, which the proofs can't read.
pub spec fn is_plain(name: Str) -> Bool {
  is_control_free(name) and every byte in cleaned_form(name) { byte < 128 }
}

// A plain name's words in lower case, before its initials are joined: "N.W. 5th" has three.
pub spec fn unjoined_words(name: Str) -> List<List<u8>> {
  cleaned_form(name).map(byte => byte.lower_ascii()).word_list()
}

// Any name's words in lower case, once its initials are joined: "N.W. 5th" has two.
pub spec fn joined_words(normal: Str) -> List<List<u8>> { normal.bytes.parts(' ') }

pub spec fn is_single_letter(word: [u8]) -> Bool {
  word.size == 1 and word[0] is 'a'..='z' | 'A'..='Z'
}

// The words with a space between each two, unless both are single letters.
pub spec fn spaced(words: [List<u8>]) -> [u8] {
  last = words.last() else return []
  before = words[..words.size - 1]
  previous = before.last() else return last
  spaced(before)
    + (if is_single_letter(previous) and is_single_letter(last) { "" } else { " " })
    + last
}
