// A name's normal form is its words in lower case, with initials joined, and one space between each
// two. So "N.W.  5th Avenue" is "nw 5th avenue". The rules for common words, directions and units
// only see this form, so how a name was typed can't make them treat it differently.
part normal_form_rule

import unicode
import ./control { is_control_free }

pub fn normal_form_of(name: Str) -> Text {
  claim if is_plain(name) { result.bytes == spaced(unjoined_words(name)) }

  // Case is folded first, so that whatever matches a letter, as the Kelvin sign does K, joins too.
  join_words(fold_case(clean(name)).words().list())
}

fn clean(name: Str) -> Text {
  claim result.bytes == cleaned_form(name)

  var cleaned = ""
  for char in name.chars {
    invariant cleaned.bytes + cleaned_form(_rest) == cleaned_form(name)

    match char {
      _ if is_word_break(char) => cleaned.push(' ')
      '‘' | '’' | '‛' | '′' | '＇' | 'ʼ' | 'ʻ' | '`' | '´' => cleaned.push('\'')
      // Unicode takes these for other ways to write ` and ´, and the last for ʼ and then n.
      '\u{1fef}' | '\u{1ffd}' => cleaned.push('\'')
      'ŉ' => cleaned.add("'n")
      // These are the other hyphens, the dashes and the minus sign.
      '\u{2010}'..='\u{2015}' | '\u{2212}' | '\u{ff0d}' => cleaned.push('-')
      'ı' => cleaned.push('i')  // Both are I in capitals.
      else => if not unicode.is_default_ignorable(char) { cleaned.push_char(char) }
    }
  }

  cleaned
}

// Periods and commas part words too, since dropping them would make "10.5 Mile" into "105 Mile".
pub fn is_word_break(char: Char) -> Bool { char is '.' | ',' or char.is_space() }

// Turkish pairs İ with i, but Unicode folds it to an i with a second dot, so that dot is dropped.
fn fold_case(text: Str) -> Text {
  // Nearly every name takes this path, which the proofs can follow without Unicode's tables.
  if text.bytes.is_ascii() { return text.lower_ascii() }

  folded = unicode.name_key(text)
  if not folded.contains("\u{307}") { return folded }

  // Other accents may come between the i and its dot.
  var undotted = "", is_on_i = false
  for char in unicode.nfd(folded).chars {
    if not is_accent(char) { is_on_i = char == 'i' }
    if not (is_on_i and char == '\u{307}') { undotted.push_char(char) }
  }

  unicode.nfc(undotted)
}

fn is_accent(char: Char) -> Bool {
  unicode.category(char) is :nonspacing_mark | :spacing_mark | :enclosing_mark
}

// Puts a space between words, except that single letters in a row make one word: "n w" is "nw".
pub fn join_words(words: [Str]) -> Text {
  claim result.bytes == spaced(words)

  var joined = ""
  for i, word in words {
    if i > 0 and not (is_initial(words[i - 1]) and is_initial(word)) { joined.push(' ') }
    joined.add(word)
  }

  joined
}

fn is_initial(word: Str) -> Bool { word.size == 1 and word[0].is_letter() }
