// The words of a street's name that have several spellings. Each counts as its short form. Words
// come here in lower case, with initials already joined.
part short_form_rule

// Returns a name's words, each in the one spelling that stands for all of its others.
pub fn shorten(words: [Str]) -> List<Str> {
  claim result.map(word => word.bytes) == shortened(words.map(word => word.bytes))

  List.filled_by(words.size, at => short_form(words, at))
}

fn short_form(words: [Str], at: Size) -> Str {
  claim result.bytes == counted_as(words.map(word => word.bytes), at)

  if common_form(words[at]) is some(short) { return short }
  if at != 0 and at != words.size - 1 { return words[at] }

  short = direction_form(words[at]) else return words[at]
  if may_be_own_name(words, at) { words[at] } else { short }
}

// Whether a direction at one end of a name may be the street's own name, as in "East St", "Avenue
// North" and "South St NW". A town can have both an East St and an E St.
fn may_be_own_name(words: [Str], at: Size) -> Bool {
  match words.size {
    1 => true
    2 => common_form(words[1 - at]) is not none
    3 => at == 0 and common_form(words[1]) is not none and direction_form(words[2]) is not none
    else => false
  }
}

// Each common word once, in its short form. The order is README.md's, and settles which street an
// answer names if several hold the house on one route.
pub const common_forms: List<Text> = [
  "aly", "ave", "blvd", "cir", "ct", "dr", "ft", "hwy", "ln", "mt", "pkwy", "pl", "rd", "sq", "st",
  "ter", "trl", "way",
]

// A common word's short form, or none for any other word.
table common_form(word: Str) -> Str? {
  claim result?.bytes == group_of(word)

  "alley" or "aly"            => "aly"
  "avenue" or "av" or "ave"   => "ave"
  "boulevard" or "blvd"       => "blvd"
  "circle" or "cir"           => "cir"
  "court" or "ct"             => "ct"
  "drive" or "dr"             => "dr"
  "fort" or "ft"              => "ft"
  "highway" or "hwy"          => "hwy"
  "lane" or "ln"              => "ln"
  "mount" or "mt"             => "mt"
  "parkway" or "pkwy"         => "pkwy"
  "place" or "pl"             => "pl"
  "road" or "rd"              => "rd"
  "square" or "sq"            => "sq"
  "street" or "saint" or "st" => "st"
  "terrace" or "ter"          => "ter"
  "trail" or "trl"            => "trl"
  "way"                       => "way"
  else                        => none
}

// A direction's short form, or none for any other word.
table direction_form(word: Str) -> Str? {
  claim result?.bytes == direction_of(word)

  "north" or "n"      => "n"
  "south" or "s"      => "s"
  "east" or "e"       => "e"
  "west" or "w"       => "w"
  "northeast" or "ne" => "ne"
  "northwest" or "nw" => "nw"
  "southeast" or "se" => "se"
  "southwest" or "sw" => "sw"
  else                => none
}
