import ./samples { number, span }

test "a range's ends needn't have its parity" {
  odd = span("100", "199", :odd)
  expect odd.lowest(:odd) == number("101")
  expect odd.lowest(:even) is none
  expect "{odd}" == "100-199 odd on Main St (route C1)"
}

test "a mixed range is on both sides, unless it has only one number" {
  expect span("12A", "13", :mixed).lowest(:even) == number("12A")
  expect span("12A", "13", :mixed).lowest(:odd) == number("13")
  expect span("12", "12Z", :mixed).lowest(:odd) is none
}

test "a range that holds no address is refused" {
  expect span("20", "10", :mixed) fails :backward
  expect span("12A", "12", :even) fails :backward
  expect span("12", "12Z", :odd) fails :empty
  expect span("13", "13", :even) fails :empty
}

test "a range needs a route" {
  expect span(
    "1",
    "9",
    :odd,
    route: each("", " ", "\u{a0}", "\u{200b}", " \u{ad}\u{feff}"),
  ) fails :no_route
}
