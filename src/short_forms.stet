// The words of a street's name that have several spellings. Each counts as its short form. Words
// come here in lower case, with initials already joined.

// Returns a name's words, each in the one spelling that stands for all of its others.
pub fn shorten(words: [Str]) -> List<Str> { words.map(word => common_form(word) else word) }

// A common word's short form, or none for any other word.
table common_form(word: Str) -> Str? {
  "alley" or "aly"            => "aly"
  "avenue" or "av" or "ave"   => "ave"
  "boulevard" or "blvd"       => "blvd"
  "circle" or "cir"           => "cir"
  "court" or "ct"             => "ct"
  "drive" or "dr"             => "dr"
  "fort" or "ft"              => "ft"
  "highway" or "hwy"          => "hwy"
  "lane" or "ln"              => "ln"
  "mount" or "mt"             => "mt"
  "parkway" or "pkwy"         => "pkwy"
  "place" or "pl"             => "pl"
  "road" or "rd"              => "rd"
  "square" or "sq"            => "sq"
  "street" or "saint" or "st" => "st"
  "terrace" or "ter"          => "ter"
  "trail" or "trl"            => "trl"
  "way"                       => "way"
  else                        => none
}
