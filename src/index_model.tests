// Compares the index with a model that lists every house in a small town. The model is written from
// the spec's words, and uses none of the library's comparisons.
import ./index { Index }
import ./range { Parity }
import ./samples { at, span }

table Road      | written: Str   | street: Int {
  main_st       | "Main St"      | 1
  main_st_loud  | "MAIN  ST."    | 1
  main_st_north | "Main St N"    | 2
  main_st_nw    | "Main St NW"   | 3
  main_st_n_w   | "Main St N.W." | 3
}

const suffixes: List<Text> = ["", "A", "B"]
const house_count = 30

// A house's position in the order 0, 0A, 0B, 1, 1A and so on.
type House = Int where 0 <= it < house_count
type Length = Int where 0 <= it <= 12
data Step { road: Road, first: House, length: Length, parity: Parity }

fn written(house: Int) -> Text { "{house / suffixes.size}{suffixes[house % suffixes.size]}" }

fn has_parity(house: Int, parity: Parity) -> Bool {
  parity == :mixed or (parity == :even) == (house / suffixes.size % 2 == 0)
}

// `owners` has, for each street and house, the position of the range that took it.
type Model { owners: Map<(Int, Int), Int> = Map(), accepted: Int = 0 }

fn take_step(edit index: Index, edit model: Model, step: Step) {
  last = step.first + step.length
  street = step.road.street
  route = "C{model.accepted}"
  var houses = List<Int>()
  for house in step.first..=last {
    if has_parity(house, step.parity) { houses.push(house) }
  }

  range = span(written(step.first), written(last), step.parity, route, step.road.written) catch e {
    expect houses.is_empty() and e == :empty
    return
  }

  expect not houses.is_empty()
  clash = houses.first_where(house => model.owners.has((street, house)))
  index.add(range) catch conflict {
    house = clash else panic("a free range was refused")
    expect "{conflict.address.number}" == written(house)
    expect conflict.position == model.owners[(street, house)]
    expect conflict.existing.route == "C{conflict.position}"
    return
  }

  expect clash is none
  for house in houses { model.owners[(street, house)] = model.accepted }
  model.accepted += 1
}

test "the index agrees with a list of every house" (steps: List<Step>) {
  var index = Index.new(), model = Model {}
  for step in steps { take_step(edit index, edit model, step) }

  for road in Road.all {
    expect index.has_street(at("1 {road.written}").street)
      == model.owners.keys().any(((street, _)) => street == road.street)

    for house in 0..house_count + 15 {
      expected = model.owners.get((road.street, house)).map(position => "C{position}")
      expect index.route_for(at("{written(house)} {road.written}")) == expected
    }
  }
}
