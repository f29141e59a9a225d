#!/bin/sh
# Runs the built program, $PROGRAM, on four kinds of large input, and checks all that it prints: a
# million ranges, half a million addresses that leave off their common word, a hundred thousand
# refused rows, and one address with a million units.
set -eu

header=street,first,last,parity,route

# Loads many ranges and looks up an address in each, first across many streets and then on one.
# The ranges come in descending order, which is the worst for a sorted structure.
check() {
  awk -v header="$header" -v streets="$1" -v blocks="$2" 'BEGIN {
    print header > "ranges.csv"
    for (s = streets; s > 0; s--) for (b = blocks; b > 0; b--) {
      printf "Road %d,%d00,%d49,odd,O%d-%d\n", s, b, b, s, b > "ranges.csv"
      printf "Road %d,%d00,%d49,even,E%d-%d\n", s, b, b, s, b > "ranges.csv"
      printf "%d49 road %d\n%d12A road %d\n%d50 road %d\n", b, s, b, s, b, s > "addresses"
      printf "%d49 road %d: route O%d-%d\n", b, s, s, b > "expected"
      printf "%d12A road %d: route E%d-%d\n", b, s, s, b > "expected"
      printf "%d50 road %d: no route\n", b, s > "expected"
    }
  }'

  "$PROGRAM" ranges.csv < addresses > out
  cmp expected out
}

check 25000 20
check 1 500000

# Addresses that leave off their common word, among many streets whose names begin with theirs.
awk -v header="$header" 'BEGIN {
  print header > "ranges.csv"
  for (s = 100000; s > 0; s--) {
    printf "N Elm %d Aly,1,99,odd,A%d\nN Elm %d Way,51,149,odd,W%d\n", s, s, s, s > "ranges.csv"
    printf "1 North Elm %d: route A%d (taken as N Elm %d Aly)\n", s, s, s
    printf "149 N Elm %d #3: route W%d (taken as N Elm %d Way)\n", s, s, s
    printf "2 N Elm %d: no route\n51 N Elm %d: no route (more than one street fits)\n", s, s
    print "1 N Elm: no route (unknown street)"
  }
}' > expected

cut -d: -f1 expected | "$PROGRAM" ranges.csv > out
cmp expected out

# A flood of refusals is reported in full, each with its own line and the line that it clashes with.
awk -v header="$header" 'BEGIN {
  print header > "clashes.csv"
  for (n = 1; n <= 100000; n++) {
    printf "Main St,%d,%d,mixed,C1\nMain St,%d,%d,mixed,C2\n", n, n, n, n > "clashes.csv"
    printf "routes: clashes.csv: line %d is refused: %d Main St is already in ", 2 * n + 1, n
    printf "%d-%d mixed on Main St (route C1), from line %d\n", n, n, 2 * n
  }
}' > expected

code=0
"$PROGRAM" clashes.csv '100000 Main St' > out 2> err || code=$?
[ "$code" = 1 ]
cmp expected err
echo '100000 Main St: route C1' | cmp - out

# Names have no limit on length, so a million units have to be set aside without reading the rest of
# the address again for each.
printf '%s\n' "$header" 'N Main St,1,9,odd,C1' > one.csv
awk 'BEGIN {
  printf "7 North Main Street"
  for (n = 1; n <= 500000; n++) printf ", Apt %d#B", n
  print ""
}' > addresses

"$PROGRAM" one.csv < addresses > out
sed 's/$/: route C1/' addresses | cmp - out

sed 's/ Street//' addresses > shorter
"$PROGRAM" one.csv < shorter > out
sed 's/$/: route C1 (taken as N Main St)/' shorter | cmp - out
