// House numbers such as 12 and 12A: their order, and the side of the street that they're on.

pub type Whole = Int where it >= 0

// A capital letter, or `no_suffix`, which sorts before every letter.
pub type Suffix = u8 where it == no_suffix or 'A' <= it <= 'Z'
pub const no_suffix: u8 = 0

pub type Side = odd | even

// The order of the fields is the order of the houses: 12, 12A, 12B, 13.
pub data HouseNumber { whole: Whole, suffix: Suffix = no_suffix }

HouseNumber is Ordered

HouseNumber is Shown {
  fn text(self) -> Text {
    if @suffix == no_suffix { "{@whole}" } else { "{@whole}{Char(@suffix)}" }
  }
}

// Reads digits and at most one letter, in either case. Returns none for anything else.
pub fn HouseNumber.parse(text: Str) -> HouseNumber? {
  spec has_letter = text.size > 0 and text[text.size - 1] is 'A'..='Z' | 'a'..='z'
  spec digits = if has_letter { text.bytes[..text.size - 1] } else { text.bytes }

  claim (result is not none)
    == (digits.size > 0
      and every digit in digits { '0' <= digit <= '9' }
      and value_of_digits(digits, 10) <= Int.max_value())
  claim if result is some(number) {
    number.whole == value_of_digits(digits, 10)
      and number.suffix == if has_letter { text[text.size - 1].upper_ascii() } else { no_suffix }
  }

  ending = try text.bytes.last()
  if not ending.is_letter() { return HouseNumber { whole: try text.parse_digits(10) } }

  whole = try text.bytes[..text.size - 1].parse_digits(10)
  HouseNumber { whole, suffix: ending.upper_ascii() }
}

pub fn HouseNumber.side(self) -> Side {
  claim (result is :even) == (@whole % 2 == 0)

  if @whole % 2 == 0 { :even } else { :odd }
}

// Returns the lowest number on one side from `first` to `last`, or none if that side has none.
pub fn lowest_on(side: Side, first: HouseNumber, last: HouseNumber) -> HouseNumber? {
  claim if result is some(lowest) { lowest.side() == side and first <= lowest <= last }
  claim every number: HouseNumber {
    if number.side() == side and first <= number <= last {
      result is some(lowest) and lowest <= number
    }
  }

  if first.side() == side {
    return if first <= last { first } else { none }
  }

  if first.whole < last.whole { HouseNumber { whole: first.whole + 1 } } else { none }
}

// Any suffixed number is on its plain number's side, and sorts between that and the next one.
pub proof fn suffixes_follow_their_number(whole: Whole, a: Suffix, b: Suffix, higher: HouseNumber) {
  require no_suffix < a < b, whole < higher.whole

  spec plain = HouseNumber { whole }
  spec earlier = HouseNumber { whole, suffix: a }
  spec later = HouseNumber { whole, suffix: b }

  claim earlier.side() == plain.side() and later.side() == plain.side()
  claim plain < earlier < later < higher
}

// Houses sort by their number and not by its digits, so 9Z comes before 10, and a suffix only
// breaks a tie. Every claim about a range rests on this order.
pub proof fn houses_sort_by_number_then_suffix(a: HouseNumber, b: HouseNumber) {
  claim (a < b) == (a.whole < b.whole or (a.whole == b.whole and a.suffix < b.suffix))
  claim (a <= b) == (a < b or a == b)
}

// A number that's printed in a conflict can be looked up, and is the same house.
pub proof fn a_printed_number_reads_back(number: HouseNumber) {
  claim HouseNumber.parse("{number}") == number
}
