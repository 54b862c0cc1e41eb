import ./dealer { deal }
import ./helpers { after_rounds, dish_named }
import ./puzzle { Night }

test "rounds open in turn, and only when every dish is restored" (night: Night, seed: Int) {
  var game = Game(deal(night, seed), is_noisy: false)
  for round in 0..round_count {
    for guest in reverse 0..night.guests {
      expect game.open_round() == round
      expect game.guess(round, dish_of(game.puzzle.rounds[round], guest)) == :right(guest)
    }
  }

  expect game.open_round() is none and game.slips == 0
}

test "only a wrong guess at a dish that's still garbled is a slip" {
  puzzle = deal(:busy, 1)
  ordered = dish_of(puzzle.rounds[0], 1)
  garbled = dish_of(puzzle.pattern.garble(puzzle.rounds[0]), 1)
  var game = Game(puzzle, is_noisy: false)
  expect game.guess(0, garbled) == :wrong(1)
  expect game.guess(0, dish_of(puzzle.rounds[1], 1)) == :fits_nobody
  expect game.guess(0, ordered) == :right(1)
  expect game.guess(0, each(ordered, garbled)) == :repeated(1)
  expect game.slips == 1 and game.restored == [ordered]
}

fn at_final_order(night: Night, seed: Int) -> Game {
  after_rounds(deal(night, seed), round_count, is_noisy: false)
}

test "a skip goes from round 3 to the final order, and the same answer wins" {
  night = each(Night.all)
  var game = after_rounds(deal(night, 2), 2, is_noisy: false)
  for guest in 0..each(0..night.guests) { _ = game.guess(2, dish_of(game.puzzle.rounds[2], guest)) }
  expect game.skip() == :skipped and game.open_round() is none
  expect game.skip() == :no_round_left and game.has_skipped
  expect game.order(deal(night, 2).answer()) is :served and game.slips == 0
}

test "a skip that's refused changes nothing" {
  (seed, rounds, refusal) = each(
    (2, 0, Skip.too_early),
    (2, 1, Skip.too_early),
    (2, 3, Skip.no_round_left),
    (1, 1, Skip.too_early),
    (1, 2, Skip.round_is_needed),  // Words 2 and 4 open alike in rounds 1 and 2.
    (1, 3, Skip.no_round_left),
  )
  before = after_rounds(deal(:quiet, seed), rounds, is_noisy: false)
  var game = copy before
  expect game.skip() == refusal and game == before
}

test "copying the waiter wins only on a quiet night, and plain speech never does" (
  night: Night,
  seed: Int,
) {
  var game = at_final_order(night, seed)
  wanted = game.puzzle.final_order
  copied = game.puzzle.pattern.garble(wanted)
  expect game.order(wanted) == :garbled(copied) and game.slips == 1
  expect (game.order(copied) is :served) == (night is :quiet)
  expect game.order(game.puzzle.answer()) is :served
}

test "a final order with the wrong sounds is explained, and isn't a slip" {
  var game = at_final_order(:busy, 1), spoken = game.puzzle.answer()
  lost = replace(edit spoken[0].sound, spoken[1].sound)
  expect game.order(spoken) == :other_sounds([spoken[1].sound], [lost]) and game.slips == 0
}

// In round 2, Ada's honey cake is heard in full. Eli's banana bread and Ivy's braised cabbage lose
// both endings, and Uma's pork belly loses its first.
fn noisy_game() -> Game { Game(deal(:bad, 81), is_noisy: true) }

test "while a dish is drowned, a wrong guess is matched only to those that are shown whole" {
  (name, verdict, slips) = each(
    ("coney hake", Verdict.wrong(0), 1),
    ("lemon tart", Verdict.not_ordered, 1),
    ("crab cakes", Verdict.not_ordered, 1),  // This was ordered in round 1.
    ("canana pead", Verdict.not_on_menu, 0),
    ("bork brelly", Verdict.not_on_menu, 0),
    ("boiled boots", Verdict.not_on_menu, 0),
  )
  var game = noisy_game()
  expect game.guess(1, dish_named(name)) == verdict and game.slips == slips
}

test "a restored dish isn't drowned, and with none drowned, guesses go as on any night" {
  var game = noisy_game()
  expect game.guess(1, dish_named("banana bread")) == :right(1)
  expect game.guess(1, dish_named(each("banana bread", "canana pead"))) == :repeated(1)
  expect game.guess(1, dish_named("braised cabbage")) == :right(2)
  expect game.guess(1, dish_named("lemon tart")) == :not_ordered
  expect game.guess(1, dish_named("pork belly")) == :right(3)
  expect game.guess(1, dish_named(each("lemon tart", "boiled boots"))) == :fits_nobody
  expect game.slips == 1
}
