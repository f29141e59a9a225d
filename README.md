# House number range index

A Stet library that maps street addresses to mail carrier routes through odd, even and mixed ranges
of house numbers, and refuses a range that would give an address a second route. A small command
drives it.

## The command
Build it with `stet build`, which writes tmp/main.

    $ cat examples/town.csv
    street,first,last,parity,route
    Main St,1,99,odd,C001
    Main St,2,12,even,C002
    Main St,12A,98,even,C003
    Elm St,1,40,mixed,C001
    $ tmp/main examples/town.csv '12 Main St' '12a main st.' '100 Main St'
    12 Main St: route C002
    12a main st.: route C003
    100 Main St: no route

With no addresses on the command line, it reads one from each line of standard input. A refused row
is reported on standard error, and the other rows still load:

    $ (cat examples/town.csv; echo 'Main St,98,120,mixed,C004') > tmp/clash.csv
    $ echo '98 Main St' | tmp/main tmp/clash.csv
    routes: tmp/clash.csv: line 6 is refused: 98 Main St is already in 12A-98 even on Main St (route C003), from line 4
    98 Main St: route C003

It exits with 0 if all was accepted ("no route" is an ordinary answer), with 1 if a row or an address
was refused, and with 2 if the command line or the file can't be used.

## The rules
- A house number is digits and at most one letter. 12A is even, and sorts after 12 and before 12B.
- A range includes both ends and nothing past them. So **one that ends at 12 leaves out 12A**, and one
  that ends at 12Z takes in every suffix.
- Spaces, periods and commas part a street's name into words, and two names match if they have the
  same words, in any case. So "St.Paul St" is "ST PAUL ST.", but isn't "StPaul St".
- Two or more words in a row that are each a single letter, A to Z, count as one word, anywhere in the
  name. So "N.W.", "N. W.", "N W" and "NW" are the same, and "K St N.E." is "K St NE".
- Nothing else is joined. "N Ash St" isn't "Nash St", "10.5 Mile Rd" isn't "105 Mile Rd", and a house
  number's suffix is no part of the street. Answers and conflicts show names as they were written.
- The rule has a limit: **initials that are written apart take in a single letter beside them.**
  "N.W. A St" reads as "NWA St", so it isn't "NW A St". Those are two streets, and an overlap between
  them isn't caught.
- **Abbreviations aren't expanded**, so "Main St" and "Main Street" are different streets.

NOTES.md has the reasons, and the finer points.

## The library
[examples/demo.stet](examples/demo.stet) is a whole program that uses it.

| Module in src/ | What it has |
|-|-|
| index | `Index.new()`, `add(range)`, which fails with a `Conflict`, `conflict_with(range)` and `route_for(address)` |
| range | `Range.new(street, first, last, parity, route)` |
| address | `Street.parse(name)` and `Address.parse(text)` |
| house_number | `HouseNumber.parse(text)` |
| range_file | `load(text)`, which returns an index of a CSV text's ranges, and the rows that it refused |

## What's proved, and what's tested
These are proved for every index, range and address. There, "the same street" means that two names
have the same key, and working out a name's key is only tested.
- A range can be made exactly when it holds an address and its route isn't blank, and a refusal's
  reason is true.
- No address is in two of an index's ranges.
- A lookup returns the route of the range that holds the address, and none only if no range does.
- The index refuses a range exactly when it shares an address with one that's there. An odd range
  never clashes with an even one.
- A conflict names the lowest shared address, and the existing range that holds it.
- A refused range changes nothing. An accepted one's addresses all get its route, and no addition
  changes the route of an address that had one.
- A house number is read exactly when it's digits that fit in 64 bits and at most one letter, it gets
  their value, and a printed one reads back the same.
- Houses sort by their number. A suffixed one is on its plain number's side, and sorts by its letter
  between that number and the next.

Only tested: matching street names, reading addresses and CSV,
line numbers, and all that the command prints. Street names, with
their initials, are also tried in generated spellings. The index is compared with a model that lists
every house, and the built command is run on a million ranges, which takes a few seconds and about
260 MB. List positions and arithmetic that aren't proved safe are checked at run time.
