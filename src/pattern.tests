import ./helpers { words_of }

test "jelly beans become belly jeans" {
  var pattern = Pattern(2)
  pattern.trade(0, 1)
  expect pattern.garble(words_of("jelly beans")) == words_of("belly jeans")
}

test "a longer loop has to be undone backward" {
  var pattern = Pattern(4)
  for place in 1..4 { pattern.trade(0, place) }
  order = words_of("jelly beans french toast")
  expect pattern.loops() == [[0, 1, 2, 3]]
  expect pattern.garble(order) == words_of("telly jeans bench froast")
  expect pattern.ungarble(order) == words_of("belly freans tench joast")
}

type Place = Size where it < 6

test "a pattern does what its trades would do one at a time" (trades: List<(Place, Place)>) {
  order = words_of("jelly beans french toast pork belly")
  var pattern = Pattern(6), expected = copy order
  for (a, b) in trades {
    pattern.trade(a, b)
    held = expected[a].sound
    expected[a].sound = expected[b].sound
    expected[b].sound = held
  }

  expect pattern.garble(order) == expected
  expect pattern.ungarble(expected) == order
  expect pattern.loops().flat_map(places => places).sorted() == [0, 1, 2, 3, 4, 5]
}
