# Reviews

## 2027-01-06, at b8f676f
No bug found.

### What was tried
- The built command against a separate model of README.md's rules, on 1,500 drawn files and 300,000
  addresses, with suffixes, initials, directions, units and missing words. Every answer, refused
  line, named conflict and exit code agreed.
- The lowest and highest numbers. Files that are empty, cut short, joined twice, in Latin-1, with
  lone CRs or a byte-order mark, or reached by a link or a pipe. A full disk, a closed standard
  input, and the command piped into itself.
- A million shuffled ranges with accented names, and a million addresses with a unit and no "Street"
  (16 s). A million refusals (10 s). Single addresses of a million accents, initials, #s or units
  (under 2 s each).
- The library from another project: 200,000 ranges that touch at a suffix, each looked up and
  clashed with.

### For the owner to decide
Each of these follows the rules as they're written, but could hurt a user. The first five give no
warning, and exit with 0.

1. **A stray quote in the header can swallow rows.** The header may be wrapped, so this file loses
   both Main St rows, and "1 Main St" says "no route (unknown street)". The same quotes lower down
   would be reported.

       street,first,last,parity,route,"note
       Main St,1,9,odd,C1,
       Main St,2,8,even,C2,"
       Elm St,1,9,odd,C3,

2. **A ditto mark that a spreadsheet has exported loads as a name.** It's written `""""`, which the
   rule for ditto marks doesn't see. Under `Main St,1,9,odd,C1`, the row `"""",5,19,odd,C2` loads on
   a street named `"`. Its overlap isn't caught, and "11 Main St" says "no route". As a route, the
   mark gives `1 Elm St: route "`.
3. **Part of a name can be taken for a unit, and what's left then finds another street.** With W St
   and FL 50 loaded, "5 W FL 50" gets W St's route, since "FL 50" reads as a floor. With Wood St and
   Wood Lot, "1 Wood Lot #3" gets Wood St's. With County Rd and County Rd 12, "5 County Rd #12" gets
   County Rd's. README.md gives the last two as limits. Should a word be added to a name that may
   have lost its end this way?
4. **Two spellings of one street can hold the same house on different routes.** Both rows load for
   "N. M.L. King Dr" and "North M.L. King Dr", "N.W. A St" and "NW A St", "West Avenue N" and
   "W Avenue N", "North A South" and "N A South", "Fifth Ave" and "5th Ave", "Peña Blvd" and "Pena
   Blvd", or "Main" and "Main St". Mail then goes by how it's spelled.
5. **An answer doesn't show that a word was added.** With Oak Loop and Oak St both holding 5, "5 Oak"
   gets Oak St's route, since Loop isn't a common word. A sorter can't tell that from an exact match.
6. **"50 Lake" is called an unknown street** when Lake St and Lake Ave both hold 50 on different
   routes, so it looks like a typo. This is the open question in NOTES.md.
7. **A wrapped note costs its row.** `Main St,1,9,odd,C1,"a⏎b"` is refused, with a message, though
   the column is ignored. README.md gives this as a limit.
