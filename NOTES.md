# Notes

## Rules that must always hold
1. No address ever belongs to two routes.
2. A range is refused as a conflict exactly when it shares an address with one that's already there.
   The conflict names that range, and an address that both hold. A refused range changes nothing,
   and an accepted one is never lost.
3. A lookup gives the route whose range holds the address. If the street is known as it's written,
   it's taken as written, even in a gap. Otherwise the address gets a route exactly when adding a
   common word at the end of its street gives it that route, and no common word gives it another.
   Just those routes are marked "taken as", and the named street holds that house on that route. A
   street is called unknown exactly when no accepted range is on it, as written or with a word added.
4. 12A is even, and sorts after 12 and before 12B, in lookups and overlaps alike.
5. Names that have the same words, once initials are joined, are one street or are all refused, in
   lookups and overlaps alike. Neither the style of a hyphen nor an invisible character changes which
   house is meant. Only single letters are joined, and only the listed spellings of common words and
   directions make other words one street, so "East St" is never "E St".
6. An address with units gets the same route, or the same lack of one, as it does without them, and
   no street ends in a unit.
7. No row of a file and no address is dropped without a word. In a file that loads, each line is the
   one-line header, is one loaded range, or is among the lines that a refusal names. The only
   exceptions are blank rows, even of several lines, and blank lines on standard input.
8. No street and no route has a control character, other than white space. One that's loaded from a
   file also has a letter or a digit, and doesn't begin with # and then a letter from A to Z, once
   invisible characters and leading spaces are set aside.

## Other rules

### House numbers and ranges
- 0 is a house number, and is even. Leading zeros and a suffix's case don't count. A number has to
  fit in a signed 64-bit integer.
- A suffix is one letter from A to Z, so 12AB, 12-A and 12½ are refused.
- An address's number ends at the first space, so "12 A St" is number 12 on A St. All the rest is the
  street and its units. A unit's letter is no suffix, so "12 Main St Apt A" isn't 12A.
- A range's ends needn't have its parity, so 100 to 199 can be given as odd and again as even.
- An overlap is refused even if both ranges have the same route, and its row is left out whole.

### Characters
- The invisible characters are those that Unicode calls default ignorable, such as a soft hyphen or a
  zero-width space. A route, a cell or a line is blank if it has nothing but those and spaces. A
  street of just periods and commas is blank too.
- Invisible characters are ignored in an address, a street's name, a file's first, last and parity
  cells, and a column's name. So one doesn't part a number from its street. Of the library's readers,
  only `HouseNumber.parse` refuses them.
- The control characters are U+0000 to U+001F and U+007F to U+009F. Of those, U+0009 to U+000D and
  U+0085 are white space. An address that has any other, even in a unit, is "not an address".
- A letter or a digit in any script is one of Unicode's letters or decimal digits, so Ⅳ, ½ and ① are
  neither. Nor is an invisible letter, or one that looks like an apostrophe or a ditto mark (U+02B9 to
  U+02BD and U+02EE).
- The styles of apostrophe are ' ‘ ’ ‛ ′ ＇ ʼ ´, the backtick and the Hawaiian ʻokina. An apostrophe
  still counts, so "O'Farrell" isn't "OFarrell".
- The styles of hyphen are the plain one, U+2010 to U+2015, the minus sign U+2212 and the full-width
  U+FF0D. The soft hyphen isn't one, since it's invisible. A hyphen still counts, so "Wilkes-Barre
  St" isn't "Wilkes Barre St" or "WilkesBarre St".
- The way that an accent is encoded doesn't make another street, but a full-width letter does.
- The Turkish ı and İ both count as the letter I, so that a name is the same street in capitals.
  That makes "Sıra" and "Sira" one street too.

### Street names
- Names have no limit on length. Spaces, periods and commas part a name into words, so "St.Paul St"
  isn't "StPaul St".
- Two or more words in a row that are each a single letter, A to Z, are joined into one, anywhere in
  a name. Longer words and digits aren't, so "N Ash St" isn't "Nash St", "J.FK" isn't "JFK", and
  "10.5 Mile Rd" isn't "105 Mile Rd". Nor is a house number's suffix.
- A character that differs from one of A to Z only in case, such as the Kelvin sign, can be an
  initial. An accented letter can't.
- As a name's first or last word, once initials are joined, North, South, East, West, Northeast,
  Northwest, Southeast and Southwest count as N, S, E, W, NE, NW, SE and SW. One that's shortened to a
  letter then joins a single letter beside it, so "North E St" is "N E St".
- A direction isn't shortened where it may be the street's own name. That's when it's the only word,
  when the only other is a common word ("East St", "Avenue North"), or when it's followed by just a
  common word and a direction ("South St NW").
- Joined letters may spell a common word, so "S.T." is "Street", and so is the "South T" that begins
  a name.

### Adding a common word
- Any common word may be the one that's added, so "5 Rocky" finds Rocky Mount. A direction isn't
  added, so "9 K St" doesn't find K St NW.
- The word goes before any units, and the longer name is matched like any other. So "7 North Elm, Apt
  3" finds N Elm Ave, "3 East" finds East St, and "3 E" finds E St.
- "Taken as" gives the street as it's written in the row that holds the house. If several streets
  hold it on that route, it gives the one whose added word is first in README.md's list.
- Routes are the same only if they're written alike, so an address that two added words would send
  to C1 and c1 gets neither.

### Units
- A unit is a marker and then a label, at the end. The marker is Apt, Apartment, Bldg, Building, Fl,
  Floor, Lot, Rm, Room, Ste, Suite or Unit, or #, or one of those words and then #, with or without
  spaces around the #. A street's first word is never part of a unit, so "FL 50" is a street.
- A label is one word, without a #, that has a digit from 0 to 9 or is a single letter that can be an
  initial. So "Wood Lot North" is a street, but "1 Wood Lot N" is lot N on "Wood".
- Initials are joined in a unit too, so "F.L. 2" is a unit and "Apt A B" isn't. Nor is the end
  of "Park Ave S F.L. 2", which reads as "SFL 2".
- A unit's # ends the word before it, even the first, so "K St N.W.#3" is on K St NW and "Broadway#3"
  is on Broadway.
- Only the plain # is a marker. One that's in no unit is a character like any other, so "Route #9 N"
  isn't "Route # 9 N", and "#Apt" isn't a marker.

### Files
- An invisible character just outside a cell's quotes is broken quoting.
- The lines of a row that takes several are refused together, as in "line 2 is refused: a quoted cell
  runs on to line 4".
- A header that takes several lines is reported before a missing or repeated column, and before any
  fault below it. If the header's own quoting is broken, there's no telling where it ends, so the
  file is refused for the quoting.
- A file's line ends at LF or CR LF, as its line numbers count them. Any other line break in a cell,
  such as a lone CR, is white space, and doesn't make a row take two lines.
- A row is refused for the first of its faults, in this order:
  1. It takes several lines, or has the wrong number of cells.
  2. Its street has a control character, is blank, has no letter or digit, looks like a spreadsheet's
     error, or ends in a unit.
  3. Its first number, its last number or its parity can't be read.
  4. Its first number is after its last.
  5. Its route is blank, has a control character, has no letter or digit, or looks like a
     spreadsheet's error.
  6. It holds no address, like an odd range from 12 to 12.
  7. It conflicts with an earlier row.
- Only a file refuses a bare mark or a spreadsheet's error. `Street.parse` and `Range.new` accept them.

### The command's input and output
- Answers and conflicts show names and addresses as they were written, units included.
- Text that isn't an address, or isn't UTF-8, gets a line that says so on standard output, in its
  turn.
- A line of standard input ends at LF or CR LF. If a line or an argument has text on both sides of a
  line break, such as a lone CR, it may be several addresses, so it's "not an address".
- In an answer, a tab in the address prints as a space. Any other control character, line break or
  direction mark prints as U+FFFD, and so does a tab in a route or in the street after "taken as".
