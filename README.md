# House number range index

A Stet library that maps street addresses to mail carrier routes through odd, even and mixed ranges
of house numbers, and refuses a range that would give an address a second route. A small command
drives it.

## The command
Build it with `stet build`, which writes tmp/main.

    $ cat examples/town.csv
    street,first,last,parity,route
    Main St,1,99,odd,C001
    Main St,2,12,even,C002
    Main St,12A,98,even,C003
    Elm St,1,40,mixed,C001
    $ tmp/main examples/town.csv '12 Main St' '12a main street, apt 3' '7 Elm' '100 Main St' '7 Mian St'
    12 Main St: route C002
    12a main street, apt 3: route C003
    7 Elm: route C001 (taken as Elm St)
    100 Main St: no route
    7 Mian St: no route (unknown street)

A street is unknown if no accepted range is on it, as it's written or with a word such as St or Ave
added. Plain "no route" is a gap on a known street.

With no addresses on the command line, it reads one from each line of standard input. A refused row
is reported on standard error, and the other rows still load:

    $ (cat examples/town.csv; echo 'Main St,98,120,mixed,C004') > tmp/clash.csv
    $ echo '98 Main St' | tmp/main tmp/clash.csv
    routes: tmp/clash.csv: line 6 is refused: 98 Main St is already in 12A-98 even on Main St (route C003), from line 4
    98 Main St: route C003

It exits with 0 if all was accepted ("no route" is an ordinary answer, on any street), with 1 if a row
or an address was refused, and with 2 if the command line, the file or standard input can't be used.
If its answers can't be written, it exits with 101, or with 141 if their reader has gone, as after
`| head`.

## The rules
- A house number is digits and at most one letter. 12A is even, and sorts after 12 and before 12B.
  This rule has a limit: **"12N Main St" is house 12N on Main St,** even if N Main St is loaded.
- A range includes both ends and nothing past them. So **one that ends at 12 leaves out 12A**, and one
  that ends at 12Z takes in every suffix.
- Spaces, periods and commas part a street's name into words, and two names match if they have the
  same words, in any case. So "St.Paul St" is "ST PAUL ST.", but isn't "StPaul St".
- Two or more words in a row that are each a single letter, A to Z, count as one word, anywhere in the
  name. So "N.W.", "N. W.", "N W" and "NW" are the same, and "K St N.E." is "K St NE".
- Longer words and digits aren't joined. "N Ash St" isn't "Nash St", "10.5 Mile Rd" isn't "105 Mile
  Rd", and a house number's suffix is no part of the street.
- Answers and conflicts show names and addresses as they were written, units included.
- The rule for initials has a limit: **initials that are written apart take in a single letter beside
  them.** "N.W. A St" reads as "NWA St", so it isn't "NW A St". Those are two streets, and an overlap
  between them isn't caught.
- A dash, a minus sign or another style of hyphen counts as the plain hyphen. A hyphen still counts,
  so "Wilkes–Barre St" is "Wilkes-Barre St", but isn't "Wilkes Barre St" or "WilkesBarre St".
- Invisible characters, such as a zero-width space, are ignored in an address, a street's name, a
  file's first, last and parity cells, and a column's name. So one doesn't part a number from its
  street. Of the library's readers, only `HouseNumber.parse` refuses them.
- A street or a route with a control character that isn't white space, such as NUL, is refused. An
  address that has one is "not an address".

### A file's rows
- **A row has to fit on one line of the file.** CSV reads two ditto marks (") as quotes around all the
  lines between them, so those lines are refused together, as in "line 2 is refused: a quoted cell
  runs on to line 4". This rule has a limit: **it also refuses a name or a note that a spreadsheet has
  wrapped,** in any column.
- A header that takes several lines gets the whole file refused, as in "line 1: a quoted cell in the
  first row runs on to line 3". Blank rows above it are skipped. This rule has the same limit: **it
  also refuses a column's name that a spreadsheet has wrapped.**
- A row is refused if its street or its route has no letter and no digit, in any script. That catches
  "--", and a ditto mark that's curly or that a spreadsheet has quoted.
- A row is refused as a spreadsheet's error, such as #N/A, if its street or its route begins with # and
  then a letter, A to Z in either case. Invisible characters and leading spaces are ignored. This rule
  has a limit: route "#12" loads, but **"#C1" has to be written without its #.**
- Those last two rules are for files only, so `Street.parse` and `Range.new` accept such names.
- A file needn't end in a line break, so **one that's cut short in its last route still loads,** and
  can give "route C00" for C001.
- **A file holds one town.** A column of towns or zip codes is ignored like any other, so two towns'
  Main Streets are one street.

### Common words, directions and units
For these rules, words are counted after initials are joined.
- The spellings in each of these groups are one word, anywhere in a name: Alley/Aly, Avenue/Av/Ave,
  Boulevard/Blvd, Circle/Cir, Court/Ct, Drive/Dr, Fort/Ft, Highway/Hwy, Lane/Ln, Mount/Mt,
  Parkway/Pkwy, Place/Pl, Road/Rd, Square/Sq, Street/Saint/St, Terrace/Ter, Trail/Trl, and Way. They
  are the common words.
- As a name's first or last word, North, South, East, West, Northeast, Northwest, Southeast and
  Southwest count as N, S, E, W, NE, NW, SE and SW. One that's shortened to a letter joins a single
  letter beside it, so "North E St" is "N E St". This rule has a limit: **"North A South" isn't "N A
  South".** Initials are joined first, so the first is "NAS" and the second is "NA S". An overlap
  between them isn't caught.
- A town can have both an East St and an E St, so a direction isn't shortened where it may be the
  street's own name. That's when it's the only word, when the only other is a common word ("East St",
  "Avenue North"), or when it's followed by just a common word and a direction ("South St NW"). This
  rule has a limit: **"West Avenue N" isn't "W Avenue N",** and an overlap between them isn't caught.
- **Other words don't match,** such as "Fifth" and "5th", or "Broad" and "Brd". **"North West" isn't
  "NW", nor is "Peña" "Pena",** and an overlap between such names isn't caught.
- An address's units, as in "Bldg 2, Apt #3B", are set aside first. A unit is a marker and then a
  label, at the end. The marker is Apt, Apartment, Bldg, Building, Fl, Floor, Lot, Rm, Room, Ste,
  Suite or Unit, or #, or one of those words and then #, with or without spaces around the #. The
  label is one word, without a #, that has a digit or is a single letter, A to Z. A street's first
  word is never part of a unit, so "FL 50" is a street.
- A range serves whole houses, so a street that ends in a unit is refused. This rule has a limit:
  **"County Rd #12" has to be written without the #,** in files and addresses. As a row it's refused,
  and as an address it's unit 12 on County Rd.
- The rule for markers has a limit as well: **"1 Wood Lot #3" is unit "Lot #3" on "Wood",** even if a
  street named "Wood Lot" is loaded. "1 Wood Lot Unit 3" finds that street. Likewise **"5 W FL 50" is
  floor 50 on "W",** so it may be taken as W St.

### Addresses that leave off St or Ave
If no accepted range is on an address's street as it's written, the address gets the route that it
would get with a common word added at the end of its street, before any units. So "102 Main" finds
Main St, and "7 North Elm, Apt 3" finds N Elm Ave.
- The answer names the street, as it's written in the row that holds the house: "5 Oak: route C2
  (taken as Oak St)". If several streets hold the house on that route, it names the one whose added
  word is first in the list of common words above.
- If an added word gives a known street, but no such street holds the number, the answer is plain "no
  route". If no common word gives a known street, the street is unknown.
- The longer name is matched by the rules above, so "3 East" finds East St, and "3 E" finds E St.
- Only one word is added, only at the end, and none is dropped or swapped. "9 K NW" doesn't find K St
  NW, "5 Main" doesn't find N Main St, and "5 Main Ave" doesn't find Main St.
- A street that's known as it's written is taken as written, even in a gap. With both Broadway and
  Broadway Ave loaded, "600 Broadway" is on Broadway.
- With both Lake St and Lake Ave loaded, "50 Lake" gets the route of whichever holds 50. **If both do,
  on different routes, it gets neither,** and says "no route (more than one street fits)". Ask again
  with the word.
- This is for addresses only. A row for "Main" is a street of its own.

NOTES.md has the finer points.

## The library
In your own project, run `stet add DIR post/routes`, where DIR is this folder, and write
`import post/routes`. Any scope will do in place of `post`. [routes.stet](routes.stet) lists what you
get, and [examples/demo.stet](examples/demo.stet) is a whole program that uses it.

| For | It has |
|-|-|
| The index | `Index.new()`, `add(range)`, which fails with a `Conflict`, `conflict_with(range)`, `look_up(address)`, `route_for(address)` and `has_street(street)` |
| Ranges | `Range.new(street, first, last, parity, route)` |
| Addresses | `Street.parse(name)`, `HouseNumber.parse(text)` and `Address.parse(text)` |
| Files | `load(text)`, which returns an index of a CSV text's ranges, and the rows that it refused |

To ask whether two `Street`s are the same, compare their `key`s, since `==` also compares the names
as they were written. An `Address` keeps what was written after its street in `units`, which lookups
ignore.

`look_up` answers as the command does, and adds a missing common word. Its `Answer` is
`:route(route, taken_as)`, `:gap`, `:unknown_street`, or `:ambiguous` if two words would give
different routes. `taken_as` is the street's name if a word was added, and otherwise none. `route_for`
and `has_street` take a street only as it's written, and add no word.

## What's proved, and what's tested
The proofs are about calls that return, and rely on the claims of Stet's own libraries. List
positions and arithmetic that aren't proved safe are checked at run time.

### Numbers, ranges and the index
These are proved for every index, range and address. They take two names for one street only if the
rules above match them. So "Fifth Ave" and "5th Ave" are two streets, and both can hold number 1.
- `HouseNumber.parse` reads a number exactly when it's digits that fit in a signed 64-bit integer and
  at most one letter. It gets their value, and a printed one reads back the same.
- Houses sort by their number. A suffixed one is on its plain number's side, and sorts by its letter
  between that number and the next.
- A range can be made exactly when it holds an address and its route isn't blank and has no control
  character, and a refusal's reason is true.
- No street's name and no range's route has a control character. Here and below, white space doesn't
  count as one.
- No address is in two of an index's ranges.
- `route_for` returns the route of the range that holds the address, and none only if no range does.
- `has_street` is true exactly when one of the index's ranges is on the street.
- If an address's street is known as it's written, `look_up` gives the route that `route_for` does, or
  else a gap.
- Otherwise `look_up` tries every street that an added common word can make. If the ranges that hold
  the number there all have one route, it gives that route, and if they disagree, it's ambiguous. If
  none holds the number, it's a gap, or an unknown street if those streets have no range at all.
- `look_up` gives a street's name with a route exactly when the address's own street has no range.
  It's the name in a range that holds the house on that route, on the first street tried where any
  does. That they're tried in the order of the list above is only tested.
- The index refuses a range exactly when it shares an address with one that's there. An odd range
  never clashes with an even one.
- A conflict names the lowest shared address, and the existing range that holds it.
- A refused range changes nothing. An accepted one's addresses all get its route, and no addition
  changes the route of an address that had one as it's written. (An address that relied on an added
  word can lose its route or get another, as "7 Main" does once a row for "Main" is added.)

Splitting an address into its number and its street is only tested, and so is ignoring invisible
characters outside a street's name. The index is also compared with a model that lists every house.

### Street names
For every name, it's proved that none of these makes another street: an invisible character, another
of the apostrophes or hyphens that NOTES.md lists, or a period, a comma or an unusual space in place
of a space.

For names that are in ASCII, apart from those characters, and have no control character, it's also
proved that:
- Names with the same words are the same street, whatever their case and spacing.
- Initials match whether they're written apart or together, if no other single letter is beside
  them.
- Two names are different streets if they differ by more than the spelling of common words, or of a
  direction at either end. This leaves out names with two single letters in a row, even once a
  direction is shortened, such as "M L King Dr" and "North E St".

For any other name, those three are only tested, and so is the way that an accent is encoded. Tests
try the case and the encoding of every character that Unicode has assigned, other than for private
use, and draw spellings and mixes of the awkward ones. [src/street_rule.stet](src/street_rule.stet)
has the laws.

The next rules are proved for any name, in ASCII or not. They start from its words, in lower case and
with initials joined:
- Names with the same words are one street, or are all refused, if none has a control character.
- Two streets are the same if their words are, once common words and directions are shortened as the
  rules say. So a common word can have any of its spellings, anywhere.
- "East St" is never "E St", and the same goes for any direction before any common word.
- Adding a unit, after a space, leaves the same words once all units are set aside. The exception is
  a # after a marker word, as in "Wood Lot #3", where the two make one marker.
- The streets that `look_up` tries for an unknown one are exactly those that its words make with one
  common word after them, in any of its spellings.

It's only tested that an address with a missing word gets the route that it would get with the word
written in. Tests try that beside every character, and on drawn towns, against a model that writes in
each spelling and asks again.

The rest of the rule for units is only tested: which words are markers and labels, which streets are
refused, and cutting the units off an address as it was written. So it's tested, and not proved, that
a whole address gets the same route with units as without. Names and addresses are compared with a
model of all three rules, on every name of up to four words from a small list, and on longer drawn
ones.

### Files and the command
It's proved that:
- When a file loads, its ranges and its refusals add up to the number of its rows, leaving out the
  header and blank rows. The lines add up too, counting one for the header, one for each range and
  all that a refusal names.
- Each conflict names a range in the index, and an address that it holds.
- Every street and route that loads has a character that Unicode calls a letter or a digit.
- If the command's lookups end without an error, it has logged as many messages as there are refused
  rows, and the system has accepted all of its answers. If it was given addresses on its command
  line, it has printed as many lines as there are addresses.
- No address or route can put a line feed or a carriage return into an answer.
- When the command words an answer as a route, a range holds that house number on that route. The
  route stands alone only if the range is on the street as it's written. Otherwise that street has no
  range, and the words go on with "taken as" and the range's own street.
- It words an answer as an unknown street exactly when no range is on the street, as it's written or
  with a common word added.

Those proofs stop at the words, so **it's only tested that the command prints them beside their
address, and that it gives a route whenever `look_up` does.** These are only tested too: which range a
row becomes, which rows and files are refused and why (spreadsheets' errors among them), line numbers,
reading standard input, the other words and the order of the output, and the exit codes.

Drawn files are compared with a model of their routes, refusals and line numbers, and drawn addresses
with the command's exact output. Ditto marks are drawn into any cell, the header's too, and invisible
characters into any but a route. Every assigned character, other than for private use, is tried as a
street and as a route, by itself and after a #. The built command is run on a hundred thousand
refusals, and on a million ranges, which takes a few seconds and about 280 MB.
