import ./plain_fitting { fitting_patterns }

test "the rounds fit one pattern together, and none does alone" (night: Night, seed: Int) {
  puzzle = deal(night, seed)
  expect fitting_patterns(puzzle.pattern, puzzle.rounds).size == 1
  for order in puzzle.rounds { expect fitting_patterns(puzzle.pattern, [order]).size > 1 }
  expect fitting_patterns(puzzle.pattern, [puzzle.final_order]).size == 1
}

test "every dish is from the menu, is served once and has both words garbled" (
  night: Night,
  seed: Int,
) {
  puzzle = deal(night, seed)
  var served = List<Dish>()
  for order in puzzle.rounds + [puzzle.final_order] {
    for place, word in puzzle.pattern.garble(order) { expect word != order[place] }
    for guest in 0..night.guests {
      dish = dish_of(order, guest)
      expect menu.dishes.has(dish) and not served.has(dish)
      served.push(dish)
    }
  }
}

fn loop_sizes(night: Night, seed: Int) -> List<Int> {
  deal(night, seed).pattern.loops().map(places => Int(places.size)).sorted()
}

test "a quiet night has only swaps, and a bad one runs around the whole table" (seed: Int) {
  expect loop_sizes(:quiet, seed) == [2, 2]
  expect loop_sizes(:busy, seed) is [3, 3] | [2, 4]
  expect loop_sizes(:bad, seed) == [8]
}

test "a seed repeats its puzzle, and another seed gives another" {
  expect deal(:busy, 1) == deal(:busy, 1)
  expect deal(:busy, 1).rounds != deal(:busy, 2).rounds
}

test "a busy night may have either kind of loops" {
  kinds = Set.of(List.filled_by(20, seed => loop_sizes(:busy, seed)))
  expect kinds.keys().sorted() == [[2, 4], [3, 3]]
}
