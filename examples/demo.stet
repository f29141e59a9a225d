// Uses the library directly: splits a block between two carriers, tries to add a third, and looks
// up an address as the command does.
import routes { Address, HouseNumber, Index, Range, Street }

fn main() {
  street = Street.parse("Main St") else panic("not a street")
  first = HouseNumber { whole: 1 }
  last = HouseNumber { whole: 99 }

  var index = Index.new()
  index.add(Range.new(street, first, last, :odd, "C001"))
  index.add(Range.new(street, first, last, :even, "C002"))
  index.add(Range.new(street, first, last, :mixed, "C003")) catch conflict {
    Console.print("refused: {conflict}")
  }

  address = Address.parse("12A main st") else panic("not an address")
  match index.look_up(address) {
    :route(route, none) => Console.print(route)
    // "12A main" would be answered here, as "C002 (taken as Main St)".
    :route(route, some(name)) => Console.print("{route} (taken as {name})")
    :gap => Console.print("no route")
    :unknown_street => Console.print("no route (unknown street)")
    :ambiguous => Console.print("no route (more than one street fits)")
  }
}
