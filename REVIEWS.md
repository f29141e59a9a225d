# Reviews
The owner has since settled cases 1 to 3, 5, 6, 8, 9 and 11 to 14, with a change or as a limit.
README.md has today's rules.

## 2027-01-06, at b8f676f
No bug found.

### What was tried
- The built command against a separate model of README.md's rules, on 1,500 drawn files and 300,000
  addresses, with suffixes, initials, directions, units and missing words. Every answer, refused
  line, named conflict and exit code agreed.
- The lowest and highest numbers. Files that are empty, cut short, joined twice, in Latin-1, with
  lone CRs or a byte-order mark, or reached by a link or a pipe. A full disk, a closed standard
  input, and the command piped into itself.
- A million shuffled ranges with accented names, and a million addresses with a unit and no "Street"
  (16 s). A million refusals (10 s). Single addresses of a million accents, initials, #s or units
  (under 2 s each).
- The library from another project: 200,000 ranges that touch at a suffix, each looked up and
  clashed with.

### For the owner to decide
Each of these follows the rules as they're written, but could hurt a user. The first five give no
warning, and exit with 0.

1. **A stray quote in the header can swallow rows.** The header may be wrapped, so this file loses
   both Main St rows, and "1 Main St" says "no route (unknown street)". The same quotes lower down
   would be reported.

       street,first,last,parity,route,"note
       Main St,1,9,odd,C1,
       Main St,2,8,even,C2,"
       Elm St,1,9,odd,C3,

2. **A ditto mark that a spreadsheet has exported loads as a name.** It's written `""""`, which the
   rule for ditto marks doesn't see. Under `Main St,1,9,odd,C1`, the row `"""",5,19,odd,C2` loads on
   a street named `"`. Its overlap isn't caught, and "11 Main St" says "no route". As a route, the
   mark gives `1 Elm St: route "`.
3. **Part of a name can be taken for a unit, and what's left then finds another street.** With W St
   and FL 50 loaded, "5 W FL 50" gets W St's route, since "FL 50" reads as a floor. With Wood St and
   Wood Lot, "1 Wood Lot #3" gets Wood St's. With County Rd and County Rd 12, "5 County Rd #12" gets
   County Rd's. README.md gives the last two as limits. Should a word be added to a name that may
   have lost its end this way?
4. **Two spellings of one street can hold the same house on different routes.** Both rows load for
   "N. M.L. King Dr" and "North M.L. King Dr", "N.W. A St" and "NW A St", "West Avenue N" and
   "W Avenue N", "North A South" and "N A South", "Fifth Ave" and "5th Ave", "Peña Blvd" and "Pena
   Blvd", or "Main" and "Main St". Mail then goes by how it's spelled.
5. **An answer doesn't show that a word was added.** With Oak Loop and Oak St both holding 5, "5 Oak"
   gets Oak St's route, since Loop isn't a common word. A sorter can't tell that from an exact match.
6. **"50 Lake" is called an unknown street** when Lake St and Lake Ave both hold 50 on different
   routes, so it looks like a typo. This is the open question in NOTES.md.
7. **A wrapped note costs its row.** `Main St,1,9,odd,C1,"a⏎b"` is refused, with a message, though
   the column is ignored. README.md gives this as a limit.

## 2027-01-06, at 2107136
No bug found. This review looked where the one above didn't.

### What was tried
- The ticket's two "must hold" rules, against a build from before it (57ea1b8), on 500 drawn files
  and 100,000 addresses. Every refusal, exit code and answer on a known street was the same.
- 60,000 drawn names with ligatures, Hangul, stray accents, invisible characters and unusual spaces.
  Each one that made an address got the same answer with and without units, however its accents
  were encoded.
- The command kept running, on a terminal and on a pipe that's fed a byte at a time. Each answer came
  at once. With its file replaced meanwhile, it went on with the ranges that it had loaded. A reader
  that stalled for 7 s still got all of 50,000 refusals and 200,000 answers.
- Odd file names, `--`, and empty or unquoted arguments. Files in UTF-16, or with semicolons, a
  `sep=` line or a closing Ctrl-Z. Numbers such as 1.0 and "1,000". A conflict on a name of 200,000
  letters, which was printed whole.
- Ten million ranges (59 s and 3.5 GB). 200,000 columns, three million blank rows, and a quote that
  runs on for a million lines (under 1 s).
- The library from another project: adding to a copy of a loaded index, asking for "12 Main" after
  each addition, and reading a printed address back.

### For the owner to decide
These follow the rules as they're written too, and are numbered on from the list above. The first
four give no warning, and exit with 0.

8. **A file that's cut short in its last route gives another route.** Without its last two bytes,
   examples/town.csv answers "7 Elm St: route C00", and not C001. The only sign is that the file
   doesn't end in a line break, which CSV allows.
9. **A direction that's typed against the number reads as a suffix.** With 1 to 99 loaded on both
   Main St and N Main St, "12N Main St" gets Main St's route.
10. **A word is added even to a name that ends in one.** With only Oak St Ct loaded, "5 Oak St" gets
    its route, though the mail may be for an Oak St that's missing from the file.
11. **More rows slip past the check for overlaps,** as in cases 2 and 4. "NW 5th Ave", "North West 5th
    Ave" and "North-West 5th Ave" load as three streets. The ditto marks ” and 〃 load as names.
12. **A refused row can send its mail to another street's carrier.** With `Broadway,1,999,both,C1`
    and `Broadway Ave,1,999,mixed,C2`, the first row is refused for its parity, with a message.
    "600 Broadway" then gets route C2, and the answer shows no doubt.
13. **A spreadsheet's error loads as a route.** `Main St,1,9,odd,#N/A` gives "1 Main St: route #N/A",
    and a later row with the real route is refused as the conflict.
14. **A file can hold only one town.** A zip column is ignored like any other. With Main St 1 to 9
    under one zip and 1 to 19 under another, the second row is refused, with a message, and both
    towns' "1 Main St" get the first one's route.
