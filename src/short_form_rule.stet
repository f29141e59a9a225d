// The rules for common words and directions, stated apart from the code that follows them.
part of short_forms

// The group that a common word is in, which is named by its short form.
pub spec fn group_of(word: [u8]) -> [u8]? {
  if word == "aly" or word == "alley" { return some("aly") }
  if word == "ave" or word == "avenue" or word == "av" { return some("ave") }
  if word == "blvd" or word == "boulevard" { return some("blvd") }
  if word == "cir" or word == "circle" { return some("cir") }
  if word == "ct" or word == "court" { return some("ct") }
  if word == "dr" or word == "drive" { return some("dr") }
  if word == "ft" or word == "fort" { return some("ft") }
  if word == "hwy" or word == "highway" { return some("hwy") }
  if word == "ln" or word == "lane" { return some("ln") }
  if word == "mt" or word == "mount" { return some("mt") }
  if word == "pkwy" or word == "parkway" { return some("pkwy") }
  if word == "pl" or word == "place" { return some("pl") }
  if word == "rd" or word == "road" { return some("rd") }
  if word == "sq" or word == "square" { return some("sq") }
  if word == "st" or word == "street" or word == "saint" { return some("st") }
  if word == "ter" or word == "terrace" { return some("ter") }
  if word == "trl" or word == "trail" { return some("trl") }
  if word == "way" { return some("way") }
  none
}

// The direction that a word stands for, long or short.
pub spec fn direction_of(word: [u8]) -> [u8]? {
  if word == "n" or word == "north" { return some("n") }
  if word == "s" or word == "south" { return some("s") }
  if word == "e" or word == "east" { return some("e") }
  if word == "w" or word == "west" { return some("w") }
  if word == "ne" or word == "northeast" { return some("ne") }
  if word == "nw" or word == "northwest" { return some("nw") }
  if word == "se" or word == "southeast" { return some("se") }
  if word == "sw" or word == "southwest" { return some("sw") }
  none
}

pub spec fn shortened(words: [List<u8>]) -> List<List<u8>> {
  range_list(0, words.size).map(at => counted_as(words, at))
}

// What one of a name's words counts as.
pub spec fn counted_as(words: [List<u8>], at: Int) -> List<u8> {
  word = words.get(at) else return []
  is_first = at == 0
  is_last = at == words.size - 1
  is_own_name = (is_first and is_last)
    or (words.size == 2 and any other in words { group_of(other) is not none })
    or (is_first
      and words.size == 3
      and group_of(words[1]) is not none
      and direction_of(words[2]) is not none)

  if direction_of(word) is some(short) and (is_first or is_last) and not is_own_name {
    return short
  }

  group_of(word) else word
}
