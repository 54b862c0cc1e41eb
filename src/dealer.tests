// Counts the ways to give each place a source, after those in `chosen`, that explain all the
// orders.
fn count_fits(pattern: Pattern, orders: [Order], chosen: List<Int> = []) -> Int {
  place = chosen.size
  if place == pattern.sources.size { return 1 }
  var count = 0
  for source in 0..pattern.sources.size {
    explains = orders.all(order => pattern.garble(order)[place].sound == order[source].sound)
    if explains and not chosen.has(source) {
      count += count_fits(pattern, orders, chosen + [source])
    }
  }

  count
}

test "the rounds fit one pattern together, and none does alone" (night: Night, seed: Int) {
  puzzle = deal(night, seed)
  expect count_fits(puzzle.pattern, puzzle.rounds) == 1
  for order in puzzle.rounds { expect count_fits(puzzle.pattern, [order]) > 1 }
  expect count_fits(puzzle.pattern, [puzzle.final_order]) == 1
}

test "round 3 is needed just when several patterns fit rounds 1 and 2" (night: Night, seed: Int) {
  puzzle = deal(night, seed)
  expect puzzle.needs_last_round() == (count_fits(puzzle.pattern, puzzle.rounds[..2]) > 1)
}

test "every kind of night has seeds that need round 3, and seeds that don't" {
  (night, seed) = each((Night.quiet, 1), (Night.busy, 4), (Night.bad, 1))
  expect deal(night, seed).needs_last_round() and not deal(night, 2).needs_last_round()
}

test "every dish is from the menu, is served once and has both words garbled" (
  night: Night,
  seed: Int,
) {
  puzzle = deal(night, seed)
  var served = List<Dish>()
  for order in puzzle.rounds + [puzzle.final_order] {
    for place, word in puzzle.pattern.garble(order) { expect word != order[place] }
    for guest in 0..night.guests {
      dish = dish_of(order, guest)
      expect menu.dishes.has(dish) and not served.has(dish)
      served.push(dish)
    }
  }
}

fn loop_sizes(night: Night, seed: Int) -> List<Int> {
  deal(night, seed).pattern.loops().map(places => Int(places.size)).sorted()
}

test "a quiet night has only swaps, and a bad one runs around the whole table" (seed: Int) {
  expect loop_sizes(:quiet, seed) == [2, 2]
  expect loop_sizes(:busy, seed) is [3, 3] | [2, 4]
  expect loop_sizes(:bad, seed) == [8]
}

test "a seed repeats its puzzle, and another seed gives another" {
  expect deal(:busy, 1) == deal(:busy, 1)
  expect deal(:busy, 1).rounds != deal(:busy, 2).rounds
}

test "a busy night may have either kind of loops" {
  kinds = Set.of(List.filled_by(20, seed => loop_sizes(:busy, seed)))
  expect kinds.keys().sorted() == [[2, 4], [3, 3]]
}
