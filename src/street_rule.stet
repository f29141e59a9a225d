// The rule for street names, stated apart from the code that follows it, and what's proved of it.
part of street

// In any name, an invisible character can be left out, an apostrophe or a hyphen can be the plain
// one, and a period, a comma or any kind of space can be a plain space. It's still the same street.
pub proof fn typing_never_makes_another_street(
  name: Str,
  other: Str,
  before: Str,
  char: Char,
  after: Str,
) {
  require name == "{before}{char}{after}"

  spec is_same = Street.parse(name)?.key == Street.parse(other)?.key

  claim if unicode.is_default_ignorable(char) and other == "{before}{after}" { is_same }
  claim if is_apostrophe(char) and other == "{before}'{after}" { is_same }
  claim if is_hyphen(char) and other == "{before}-{after}" { is_same }
  claim if (char is '.' | ',' or char.is_space()) and other == "{before} {after}" { is_same }

  cleaned_around(name, before, char, after)
  if other == "{before}'{after}" { cleaned_around(other, before, '\'', after) }
  if other == "{before}-{after}" { cleaned_around(other, before, '-', after) }
  if other == "{before} {after}" { cleaned_around(other, before, ' ', after) }
  if cleaned_form(name) == cleaned_form(other) and is_control_free(name) == is_control_free(other) {
    same_when_cleaned(name, other)
  }
}

// The three laws below are about plain names, and this says which names they take in.
pub proof fn ascii_names_are_covered(name: Str) {
  require is_control_free(name)
  require every char in name.chars {
    Int(char) < 128
      or char.is_space()
      or is_apostrophe(char)
      or is_hyphen(char)
      or unicode.is_default_ignorable(char)
  }

  claim is_plain(name)
}

// Case, and how much space or punctuation is around the words, don't make another street.
pub proof fn same_words_are_the_same_street(name: Str, other: Str) {
  require is_plain(name), is_plain(other)
  require unjoined_words(name) == unjoined_words(other)

  claim Street.parse(name)?.key == Street.parse(other)?.key
}

// Initials name the same street whether they're written apart or together, as long as no other
// single letter is beside them.
pub proof fn initials_match_apart_or_together(
  apart: Str,
  together: Str,
  before: [List<u8>],
  letters: [List<u8>],
  after: [List<u8>],
) {
  require is_plain(apart), is_plain(together)
  require unjoined_words(apart) == before + letters + after
  require unjoined_words(together) == before + [letters.flat_map(letter => letter)] + after
  require letters.size >= 2, every letter in letters { is_single_letter(letter) }
  require not (before.last() is some(word) and is_single_letter(word))
  require not (after.first() is some(word) and is_single_letter(word))

  claim Street.parse(apart)?.key == Street.parse(together)?.key

  spec joined = letters.flat_map(letter => letter)
  letters_run_together(letters)
  spaced_in_two(before, letters)
  spaced_in_two(before + letters, after)
  spaced_in_two(before + [joined], after)

  // In both names the letters make one word, with the same text on each side of it.
  prove spaced(unjoined_words(apart)) == spaced(unjoined_words(together))
}

// Two streets are never taken for one: names without single letters in a row, even once their
// directions are shortened, have the same key only if they differ by nothing but listed spellings.
pub proof fn other_words_are_another_street(name: Str, other: Str) {
  require is_plain(name), is_plain(other)
  require has_no_initials(unjoined_words(name)), has_no_initials(unjoined_words(other))
  require has_no_initials(shortened(unjoined_words(name))),
    has_no_initials(shortened(unjoined_words(other)))
  require not differ_only_as_listed(unjoined_words(name), unjoined_words(other))

  claim if Street.parse(name) is some(street) { Street.parse(other)?.key != street.key }

  if unjoined_words(name).size > 0 and unjoined_words(other).size > 0 {
    spaced_splits_back(unjoined_words(name))
    spaced_splits_back(unjoined_words(other))  // So each normal form gives back its name's words.
    keys_tell_words_apart(unjoined_words(name), unjoined_words(other))
  }
}

// Word for word, they're the same, in one group, or one direction at an end of the name.
spec fn differ_only_as_listed(a: [List<u8>], b: [List<u8>]) -> Bool {
  a.size == b.size and every i in 0..a.size {
    is_same_word(a[i], b[i])
      or ((i == 0 or i == a.size - 1)
        and direction_of(a[i]) is not none
        and direction_of(a[i]) == direction_of(b[i]))
  }
}

spec fn is_same_word(a: [u8], b: [u8]) -> Bool {
  a == b or (group_of(a) is not none and group_of(a) == group_of(b))
}

proof fn keys_tell_words_apart(a: [List<u8>], b: [List<u8>]) {
  require a.size > 0, has_no_initials(shortened(a)), every word in a { not word.has(' ') }
  require b.size > 0, has_no_initials(shortened(b)), every word in b { not word.has(' ') }

  claim if spaced(shortened(a)) == spaced(shortened(b)) { differ_only_as_listed(a, b) }

  spaced_splits_back(shortened(a))
  spaced_splits_back(shortened(b))
}

// The laws from here on hold for any name, plain or not.

// The rules for common words, directions and units never part names that have the same words.
pub proof fn names_with_one_normal_form_share_their_fate(name: Str, other: Str) {
  require is_control_free(name), is_control_free(other)
  require normal_form_of(name) == normal_form_of(other)

  claim Street.parse(name)?.key == Street.parse(other)?.key
}

// Streets are the same if their words are, once common words and directions are shortened.
pub proof fn short_forms_name_the_same_street(name: Str, other: Str) {
  require shortened(joined_words(normal_form_of(name)))
    == shortened(joined_words(normal_form_of(other)))

  claim if Street.parse(name) is some(a) and Street.parse(other) is some(b) { a.key == b.key }
}

// Any common word can be written in another of its spellings, wherever it stands.
pub proof fn common_words_match_anywhere(name: Str, other: Str) {
  spec a = joined_words(normal_form_of(name))
  spec b = joined_words(normal_form_of(other))

  require a.size == b.size and every i in 0..a.size { is_same_word(a[i], b[i]) }

  claim if Street.parse(name) is some(x) and Street.parse(other) is some(y) { x.key == y.key }

  same_words_shorten_alike(a, b)
}

proof fn same_words_shorten_alike(a: [List<u8>], b: [List<u8>]) {
  require a.size == b.size and every i in 0..a.size { is_same_word(a[i], b[i]) }

  claim shortened(a) == shortened(b)

  prove every i in 0..a.size { group_of(a[i]) == group_of(b[i]) }
  prove every i in 0..a.size { direction_of(a[i]) == direction_of(b[i]) }
  prove every i in 0..a.size { counted_as(a, i) == counted_as(b, i) }
}

// "East St" is never "E St", and the same goes for any direction before any common words.
pub proof fn east_st_is_never_e_st(name: Str, other: Str) {
  spec a = joined_words(normal_form_of(name))
  spec b = joined_words(normal_form_of(other))

  require a.size == 2 and direction_of(a[0]) is not none and group_of(a[1]) is not none
  require b.size == 2
    and b[0] != a[0]
    and direction_of(b[0]) is not none
    and group_of(b[1]) is not none

  claim if Street.parse(name) is some(street) { Street.parse(other)?.key != street.key }

  own_name_is_kept(a)
  own_name_is_kept(b)  // So each key begins with its direction as it was spelled.
}

proof fn own_name_is_kept(words: [List<u8>]) {
  require words.size == 2, direction_of(words[0]) is not none, group_of(words[1]) is not none

  claim spaced(shortened(words)).parts(' ').first() == words[0]

  prove counted_as(words, 0) == words[0]
  prove not counted_as(words, 1).has(' ') and counted_as(words, 1).size > 1

  spaced_splits_back(shortened(words))
}

// The key of a name that has these words and then one more.
spec fn key_with(words: [List<u8>], word: List<u8>) -> [u8] { spaced(shortened(words + [word])) }

// A street's longer keys take in every spelling of every common word, and no other word.
pub proof fn longer_keys_add_a_common_word(street: Street, word: List<u8>) {
  spec words = joined_words(normal_form_of(street.name))

  claim if group_of(word) is not none {
    any key in longer_keys(street) { key.bytes == key_with(words, word) }
  }

  claim every form in common_forms { group_of(form.bytes) is not none }

  if group_of(word) is some(short) {
    only_the_last_word_differs(words, word)
    only_the_last_word_differs(words, short)
    prove any form in common_forms { form.bytes == short }
  }
}

// Whichever common word is added to a name, the words before it count the same.
proof fn only_the_last_word_differs(words: [List<u8>], word: List<u8>) {
  require words.size > 0, group_of(word) is not none

  spec short = group_of(word) else []
  spec before = shortened(words + ["st"])[..words.size]

  claim key_with(words, word) == spaced(before) + " " + short

  prove every i in 0..words.size {
    counted_as(words + [word], i) == counted_as(words + ["st"], i)
  }

  prove shortened(words + [word]) == before + [short]
}

spec fn has_no_initials(words: [List<u8>]) -> Bool {
  every i in 1..words.size {
    not (is_single_letter(words[i - 1]) and is_single_letter(words[i]))
  }
}

proof fn spaced_splits_back(words: [List<u8>]) {
  require words.size > 0, has_no_initials(words), every word in words { not word.has(' ') }

  claim spaced(words).parts(' ') == words

  spec before = words[..words.size - 1]
  if before.size > 0 { spaced_splits_back(before) }
}

proof fn letters_run_together(letters: [List<u8>]) {
  require every letter in letters { is_single_letter(letter) }

  claim spaced(letters) == letters.flat_map(letter => letter)
    and spaced(letters).size == letters.size

  if letters.size > 0 { letters_run_together(letters[..letters.size - 1]) }
}

proof fn spaced_in_two(left: [List<u8>], right: [List<u8>]) {
  spec has_gap = left.size > 0
    and right.size > 0
    and not (is_single_letter(left[left.size - 1]) and is_single_letter(right[0]))

  claim spaced(left + right) == spaced(left) + (if has_gap { " " } else { "" }) + spaced(right)

  if right.size > 0 { spaced_in_two(left, right[..right.size - 1]) }
}

proof fn cleaned_around(name: Str, before: Str, char: Char, after: Str) {
  require name == "{before}{char}{after}"

  claim cleaned_form(name) == cleaned_form(before) + counts_as(char) + cleaned_form(after)
  claim if not is_control(char) {
    is_control_free(name) == (is_control_free(before) and is_control_free(after))
  }

  chars_around(name, before, char, after)
}

proof fn chars_around(name: Str, before: Str, char: Char, after: Str) {
  require name == "{before}{char}{after}"

  claim name.chars.remaining() == before.chars.remaining() + [char] + after.chars.remaining()
}

proof fn same_when_cleaned(name: Str, other: Str) {
  require cleaned_form(name) == cleaned_form(other)
  require is_control_free(name) == is_control_free(other)

  claim Street.parse(name)?.key == Street.parse(other)?.key
}
