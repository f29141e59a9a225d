# Notes

## Open questions
None.

## Rules that must always hold
1. No address ever belongs to two routes.
2. A lookup gives the route whose range holds the address, and says "no route" only if none does.
   The address is taken as it's written, or else as rule 17 says.
3. A range is refused as a conflict exactly when it shares an address with one that's already there.
   So odd and even ranges can span the same block, and a mixed one can clash with either.
4. A conflict names a range that's really in the way, and an address that both hold.
5. A refused range changes nothing, and an accepted one is never lost.
6. 12A is even, and sorts after 12 and before 12B, in lookups and overlaps alike.
7. No row of a file and no address is dropped without a word. In a file that loads, each line that
   isn't blank or part of a blank row is the one-line header, is one loaded range, or is among the
   lines that a refusal names.
8. Initials name the same street with or without periods or spaces between them, in lookups and
   overlaps alike, up to the limit in README.md. A direction that's shortened to one letter joins a
   single letter beside it. No other words are joined.
9. Neither the style of a hyphen nor an invisible character changes which house is meant, in lookups
   and overlaps alike.
10. No street and no route has a control character, other than white space.
11. An address with units gets the same route, or the same lack of one, as it does without them.
12. No street ends in a unit.
13. Names that have the same words, once initials are joined, are one street or are all refused.
14. Apart from units, only the listed spellings of common words and directions make other words one
    street, and "East St" is never "E St".
15. A street is called unknown exactly when no accepted range is on it, as written or with a common
    word added.
16. An address whose street is known as it's written is taken as written, even in a gap.
17. Any other address gets a route exactly when adding a common word at the end of its street, before
    any units, gives it that route, and no common word gives it another.
18. No word is added to a row's street, so rule 17 has no say in which rows load or are refused.
19. Every street and route that's loaded from a file has a letter or a digit, and doesn't begin with
    # and then a letter from A to Z, once invisible characters and leading spaces are set aside.
20. A route is marked "taken as" exactly when a word was added, and the named street holds that house
    on that route.

## Other rules
- A range's ends needn't have its parity, so 100 to 199 can be given as odd and again as even.
- A range is refused if it's backward, holds no address (odd from 12 to 12), or has a blank route.
- The control characters are U+0000 to U+001F and U+007F to U+009F. Of those, U+0009 to U+000D and
  U+0085 are white space. Any other is reported where a blank street or route would be.
- A letter or a digit in any script is one of Unicode's letters or decimal digits, so Ⅳ, ½ and ① are
  neither. Nor is an invisible letter, or one that looks like an apostrophe or a ditto mark (U+02B9 to
  U+02BD and U+02EE).
- Both faults of rule 19 are reported where a blank street or route would be. A cell that's blank or
  has a control character is refused for that instead. A street of just periods and commas is blank.
- A route, a cell or a line is blank if it has nothing but spaces and invisible characters.
- An overlap is refused even if both ranges have the same route.
- 0 is a house number, and is even. Leading zeros and a suffix's case don't count. A number has to
  fit in a signed 64-bit integer.
- A suffix is one letter from A to Z, so 12AB, 12-A and 12½ are refused.
- An address's number ends at the first space, so "12 A St" is number 12 on A St. All the rest is the
  street and its units. A unit's letter is no suffix, so "12 Main St Apt A" isn't 12A.
- A label's digit is 0 to 9, and its single letter is any character that can be an initial. Only the
  plain # is a marker. A control character in a unit still makes the text "not an address".
- Initials are joined in a unit too, so "F.L. 2" is a unit and "Apt A B" isn't. Nor is the end
  of "Park Ave S F.L. 2", which reads as "SFL 2".
- A unit's # ends the word before it, even the first, so "K St N.W.#3" is on K St NW and "Broadway#3"
  is on Broadway.
- "Wood Lot North" is a street, but "1 Wood Lot N" is lot N on "Wood".
- A # that's in no unit is a character like any other, so "Route #9 N" isn't "Route # 9 N", and
  "#Apt" isn't a marker.
- Any common word may be the one that's added, so "5 Rocky" finds Rocky Mount. A direction isn't
  added, so "9 K St" doesn't find K St NW.
- If two added words give an address the same route, it gets that route. Routes are the same only if
  they're written alike, so C1 isn't c1.
- Joined letters may spell a common word, so "S.T." is "Street", and so is the "South T" that begins
  a name.
- Names have no limit on length, and each conflict keeps and prints the range in its way.
- The way that an accent is encoded doesn't make another street, but a full-width letter does.
- A character that differs from one of A to Z only in case, such as the Kelvin sign, can be an
  initial. An accented letter can't. Nor can part of a longer word, so "J.FK" isn't "JFK".
- The Turkish ı and İ both count as the letter I, so that a name is the same street in capitals.
  That makes "Sıra" and "Sira" one street too.
- The styles of apostrophe are ' ‘ ’ ‛ ′ ＇ ʼ ´, the backtick and the Hawaiian ʻokina. An apostrophe
  still counts, so "O'Farrell" isn't "OFarrell". The invisible characters are those that Unicode
  calls default ignorable, such as a soft hyphen or a zero-width space.
- The styles of hyphen are the plain one, U+2010 to U+2015, the minus sign U+2212 and the full-width
  U+FF0D. The soft hyphen isn't one, since it's invisible.
- A file is UTF-8 CSV. Its first row names the columns, in any order and case, and other columns are
  ignored. A missing or repeated column, or broken quoting, refuses the whole file.
- A header that takes several lines is reported before a missing or repeated column, and before any
  fault below it. If the header's own quoting is broken, there's no telling where it ends, so the
  file is refused for the quoting.
- A row that takes several lines is refused for that before any other reason. A street that ends in
  a unit is reported after its other faults, and before those of the numbers, parity and route.
- A lone CR in a quoted cell doesn't make a row take two lines. A file's line ends at LF or CR LF, as
  its line numbers count them, and any other line break in a cell is white space.
- An invisible character just outside a cell's quotes is broken quoting.
- Of two rows that conflict, the earlier one stays, and the later one is left out whole.
- Blank rows in a file, even of several lines, and blank lines on standard input are skipped. Those
  are the only exceptions to rule 7.
- Text that isn't an address, or isn't UTF-8, gets a line that says so on standard output, in its
  turn.
- A line of standard input ends at LF or CR LF. If a line or an argument has text on both sides of a
  line break, such as a lone CR, it may be several addresses, so it's "not an address".
- In an answer, a tab in the address prints as a space. Any other control character, line break or
  direction mark prints as U+FFFD, and so does a tab in a route or in the street after "taken as".
