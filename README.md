# House number range index

This program tells a mail sorter which carrier route serves an address. You give it a file of house
number ranges, each with its street and its route, and then ask it about addresses. It refuses any
range that would give an address a second route. It's a small command, and also a Stet library.

## Looking up addresses
Build the command with `stet build`, which writes tmp/main. Then give it a file and some addresses:

    $ cat examples/town.csv
    street,first,last,parity,route
    Main St,1,99,odd,C001
    Main St,2,12,even,C002
    Main St,12A,98,even,C003
    Elm St,1,40,mixed,C001
    $ tmp/main examples/town.csv '12 Main St' '12a main street, apt 3' '7 Elm' '100 Main St' '7 Mian St'
    12 Main St: route C002
    12a main street, apt 3: route C003
    7 Elm: route C001 (taken as Elm St)
    100 Main St: no route
    7 Mian St: no route (unknown street)

With no addresses on the command line, it reads one from each line of standard input.

| The answer | What it means |
|-|-|
| route C002 | A range on that street holds the house, and this is its route. |
| route C001 (taken as Elm St) | The street wasn't known as written, but was found by adding a word such as St or Ave. |
| no route | The street is known, but none of its ranges holds that number. |
| no route (unknown street) | No range is on the street, even with a word added. Check the spelling. |
| no route (more than one street fits) | Two streets, such as Lake St and Lake Ave, hold "50 Lake" on different routes. Ask again with the word. |
| not an address such as 12A Main St | The text isn't a house number followed by a street. |

The command exits with 0 if it accepted every row and address, even if some have no route. It exits
with 1 if it refused a row or an address, and with 2 if it can't use the command line, the file or
standard input. If its answers can't be written, it exits with 101, or with 141 if their reader has
gone, as after `| head`.

## The file
The file is CSV in UTF-8, as a spreadsheet exports it. Its first row names these five columns, in any
order and case, and each later row is one range. Other columns and blank rows are ignored.

| The column | What it holds |
|-|-|
| street | This is the street's name, without a unit such as "Apt 3". |
| first, last | These are the lowest and highest house numbers, and the range includes both. |
| parity | This is `odd` or `even` for one side of the street, or `mixed` for both sides. |
| route | This is the route's name, which the answers repeat. |

A house number is digits and at most one letter. 12A is even, and comes after 12 and before 12B. So
**a range that ends at 12 leaves out 12A,** and one that ends at 12Z takes in every letter.

A row is refused if it shares an address with an earlier one. The command says so on standard error,
and still loads the other rows:

    $ (cat examples/town.csv; echo 'Main St,98,120,mixed,C004') > tmp/clash.csv
    $ echo '98 Main St' | tmp/main tmp/clash.csv
    routes: tmp/clash.csv: line 6 is refused: 98 Main St is already in 12A-98 even on Main St (route C003), from line 4
    98 Main St: route C003

A row is also refused if a cell can't be read, if its range holds no house, or if its street or its
route is blank, is just a mark such as "--", or is a spreadsheet's error such as #N/A. The whole file
is refused if one of the five columns is missing or repeated, or if its quoting is broken.

## How an address can be written
- Case doesn't matter, and a period or a comma counts as a space, so "St.Paul St" is "ST PAUL ST.".
  Initials can be written apart or together, so "K St N.E." is "K St NE".
- These common words match in any of their spellings, anywhere in a name: Alley/Aly, Avenue/Av/Ave,
  Boulevard/Blvd, Circle/Cir, Court/Ct, Drive/Dr, Fort/Ft, Highway/Hwy, Lane/Ln, Mount/Mt,
  Parkway/Pkwy, Place/Pl, Road/Rd, Square/Sq, Street/Saint/St, Terrace/Ter, Trail/Trl, and Way.
- A direction can be shortened at either end of a name, so "North Main St" is "N Main St". But "East
  St" isn't "E St", since a town can have both.
- Units at the end of an address, as in "Bldg 2, Apt #3B", are set aside.
- An address can leave off the common word that ends its street, so "102 Main" finds Main St. A word
  is only added if the street is unknown as it's written. With both Broadway and Broadway Ave
  loaded, "600 Broadway" is on Broadway, even if no range there holds 600.

Streets in the file are matched in the same way, except that no word is added, so a row for "Main"
is a street of its own. [NOTES.md](NOTES.md) has the exact rules.

## Limits
**Some ways of writing one street are taken for two streets,** and an overlap between them isn't
caught. Write each street the same way throughout the file.
- Only the listed words have other spellings. So "Fifth" isn't "5th", "Broad" isn't "Brd", "North
  West" isn't "NW", and "Peña" isn't "Pena".
- Initials that are written apart take in a single letter beside them. So "N.W. A St" reads as "NWA
  St", and isn't "NW A St". Likewise "North A South" isn't "N A South".
- "West Avenue N" isn't "W Avenue N", since West may be the street's own name.

**Some addresses are read in a way that you may not expect.**
- "12N Main St" is house 12N on Main St, even if N Main St is loaded.
- "County Rd #12" has to be written without the #. As a row it's refused, and in an address it's
  unit 12 on County Rd.
- "1 Wood Lot #3" is unit "Lot #3" on "Wood", even if a street named Wood Lot is loaded. Write "1 Wood
  Lot Unit 3" to find that street. Likewise "5 W FL 50" is floor 50 on "W", and may be taken as W St.
- Only one word is added, only at the end, and none is dropped or swapped. So "9 K NW" doesn't find K
  St NW, "5 Main" doesn't find N Main St, and "5 Main Ave" doesn't find Main St.
- A word is added even to a name that already ends in one. So if Oak St Ct is loaded and Oak St isn't,
  "5 Oak St" may be taken as Oak St Ct.

**A file has limits too.**
- A file holds one town. A column of towns or zip codes is ignored like any other, so two towns' Main
  Streets are one street.
- A row has to fit on one line, since CSV reads two ditto marks (") as quotes around all the lines
  between them. So a row is refused if a spreadsheet has wrapped any of its cells, even a note, and
  the whole file is refused if it has wrapped a column's name.
- A street or a route that begins with # and then a letter is taken for a spreadsheet's error. Route
  "#12" loads, but "#C1" has to be written without its #.
- A file needn't end in a line break, so one that's cut short in its last route still loads, and can
  give "route C00" for C001.

## The library
In your own project, run `stet add DIR post/routes`, where DIR is this folder, and write
`import post/routes`. Any scope will do in place of `post`. [examples/demo.stet](examples/demo.stet)
is a whole program that uses it, and [routes.stet](routes.stet) lists what you get.

| For | It has |
|-|-|
| The index | `Index.new()`, `add(range)`, which fails with a `Conflict`, `conflict_with(range)`, `look_up(address)`, `route_for(address)` and `has_street(street)` |
| Ranges | `Range.new(street, first, last, parity, route)` |
| Addresses | `Street.parse(name)`, `HouseNumber.parse(text)` and `Address.parse(text)` |
| Files | `load(text)`, which returns an index of a CSV text's ranges, and the rows that it refused |

`look_up` answers as the command does. Its `Answer` is `:route(route, taken_as)`, `:gap`,
`:unknown_street` or `:ambiguous`, and `taken_as` is the street's name if a word was added, or else
none. `route_for` and `has_street` take a street only as it's written, and add no word.

To ask whether two `Street`s are the same, compare their `key`s, since `==` also compares the names
as they were written. An `Address` keeps what was written after its street in `units`.

## What's proved, and what's only tested
`stet prove` checks the proofs, and `stet test --scripts` runs the tests. A proof covers every input,
for calls that return, and relies on the claims of Stet's own libraries. List positions and
arithmetic that aren't proved safe are checked at run time.

### Ranges and lookups
These are proved. They count two names as one street only if the program matches them, so the limits
above still apply.
- No address is in two of an index's ranges. The index refuses a range exactly when it shares an
  address with one that's there, and names the lowest such address and the range that holds it.
- A refused range changes nothing, and an accepted one's addresses all get its route. No addition
  changes the route of an address that had one as it's written. (One that relied on an added word
  can lose its route or get another, as "7 Main" does once a row for "Main" is added.)
- On a street that's known as it's written, `look_up` gives the route of the range that holds the
  house, and no route only if none does.
- Otherwise it tries every street that an added common word can make. It gives a route exactly
  when a range there holds the house and all that do agree, and it names the street of such a range.
  It reports a gap, an unknown street or several streets exactly when that's so.
- A house number is read exactly when it's digits that fit in a signed 64-bit integer, and
  at most one letter. 12A is on the side of 12, and sorts between 12 and 12B.
- A range can be made exactly when it holds a house and its route isn't blank and has no control
  character other than white space.

It's only tested that an address is split correctly into its number, its street and its units, that
it gets the same route with units as without, and that a missing word gives the route that writing
the word in would. So is the order in which the common words are tried.

### Street names
- For every name, it's proved that it stays the same street with an invisible character, another
  style of apostrophe or hyphen, or a period, a comma or an unusual space in place of a space.
- For names in ASCII that have no control character, it's proved that case and spacing don't matter,
  and that initials match apart or together if no other single letter is beside them.
- Two such names are proved to be different streets if they differ by more than the spelling of
  common words, or of a direction at either end. This leaves out names with two single letters in a
  row, even once a direction is shortened, such as "M L King Dr" and "North E St".
- Once any name's words have been read, it's proved that two streets are the same if those words are,
  with common words and directions shortened. It's also proved that "East St" is never "E St".

For names outside ASCII, reading the words is only tested, including their case and their accents.
Those tests try every character that Unicode has assigned, other than for private use. It's also only
tested which words make a unit, and that invisible characters are ignored outside a street's name.

### Files and the command
- When a file loads, it's proved that its ranges and its refusals add up to the number of its rows,
  leaving out the header and blank rows, and that the lines they stand for add up too. Every street
  and route that loads is proved to have a character that Unicode calls a letter or a digit.
- If the command's lookups end without an error, it's proved to have logged as many messages as there
  are refused rows, printed as many lines as there are addresses on its command line, if it has any,
  and had all of its answers accepted by the system. No answer has a line feed or a carriage return.
- When the command words an answer as a route, it's proved that a range holds that house on that
  route, and that the words say "taken as" if the range is on another street than the one written.
  It says "unknown street" exactly when no range is on the street, as written or with a word added.

Those proofs stop at the words, so **it's only tested that the command prints them beside their
address, and that it gives a route whenever `look_up` does.** These are only tested too: which range a
row becomes, which rows and files are refused and why, line numbers, reading standard input, the other
messages, the order of the output, and the exit codes.

The tests compare the index, names, missing words and files with slow, plain models. They also run
the built command on a million ranges, which takes a few seconds and about 280 MB.
