#!/bin/sh
# Tests the output and exit codes of the built program, $PROGRAM. It runs in an empty folder.
set -eu

# Runs a command, saves what it prints in the files out and err, and checks its exit code.
expect_exit() {
  expected_code=$1
  shift
  code=0
  "$@" > out 2> err || code=$?
  if [ "$code" != "$expected_code" ]; then
    echo "$*: expected exit code $expected_code, but got $code: $(cat err)"
    exit 1
  fi
}

expect_text() {
  grep -qF -- "$2" "$1" || { echo "expected '$2' in $1, but got: $(cat "$1")"; exit 1; }
}

cat > town.csv <<'END'
street,first,last,parity,route
Main St,1,99,odd,C1
Main St,2,98,even,C2
END

printf '12A Main St: route C2\n100 Main St: no route\n' > expected
expect_exit 0 "$PROGRAM" town.csv '12A Main St' '100 Main St'
diff expected out

printf '12A Main St\n100 Main St\n' > addresses
expect_exit 0 "$PROGRAM" town.csv < addresses
diff expected out

printf '7 Ca\361ada Rd\n' > latin1
expect_exit 1 "$PROGRAM" town.csv < latin1
expect_text out 'not an address'
mv out from_input
expect_exit 1 "$PROGRAM" town.csv "$(cat latin1)"
diff from_input out

echo 'Main St,50,60,mixed,C3' >> town.csv
expect_exit 1 "$PROGRAM" town.csv < addresses
diff expected out
expect_text err 'line 4 is refused: 50 Main St is already in 2-98 even on Main St (route C2), from line 3'

expect_exit 2 "$PROGRAM" missing
expect_text err 'no such file or folder'

# Input that can't be read never passes for a finished batch.
expect_exit 2 "$PROGRAM" town.csv < .
expect_text err 'standard input'

# Nor does output that can't be written, whether or not anything was refused.
head -n 3 town.csv > clean.csv
for file in clean.csv town.csv; do
  for address in '7 Main St' 'Main St'; do
    expect_exit 101 sh -c '"$@" > /dev/full' sh "$PROGRAM" "$file" "$address"
    expect_text err "standard output"
    echo "$address" | expect_exit 101 sh -c '"$@" > /dev/full' sh "$PROGRAM" "$file"
    expect_text err "standard output"
  done
done
