// Uses the library directly: splits a block between two carriers, and tries to add a third.
import routes { Address, HouseNumber, Index, Range, Street }

fn main() {
  street = Street.parse("Main St") else panic("not a street")
  first = HouseNumber { whole: 1 }
  last = HouseNumber { whole: 99 }

  var index = Index.new()
  index.add(Range.new(street, first, last, :odd, "C001"))
  index.add(Range.new(street, first, last, :even, "C002"))
  index.add(Range.new(street, first, last, :mixed, "C003")) catch conflict {
    Console.print("refused: {conflict}")
  }

  address = Address.parse("12A main st") else panic("not an address")
  Console.print(index.route_for(address) else "no route")
}
