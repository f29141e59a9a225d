#!/bin/sh
# Adds the library to a new project, as its users do, and runs a program and the demo there.
set -eu

library=$(cd "$(dirname "$0")/.." && pwd)

stet new sorter tool empty
cd sorter
stet add "$library" post/routes

cat > src/main.stet <<'END'
import post/routes

fn main() {
  loaded = routes.load("street,first,last,parity,route\nMain St,2,98,even,C2\n")
  address = routes.Address.parse("12A Main St") else panic("not an address")
  Console.print(loaded.index.route_for(address) else "no route")
}
END

stet run src/main.stet > out
echo C2 | diff - out

sed 's|^import routes|import post/routes|' "$library/examples/demo.stet" > src/main.stet
stet run src/main.stet > out
diff - out <<'END'
refused: 1 Main St is already in 1-99 odd on Main St (route C001)
C002
END
