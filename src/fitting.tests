import ./dealer { deal }
import ./plain_fitting { fitting_patterns }
import ./puzzle { Night }

test "round 3 is needed just when several patterns fit rounds 1 and 2" (night: Night, seed: Int) {
  puzzle = deal(night, seed)
  expect needs_last_round(puzzle) == (fitting_patterns(puzzle.pattern, puzzle.rounds[..2]).size > 1)
}

test "every kind of night has seeds that need round 3, and seeds that don't" {
  (night, seed) = each((Night.quiet, 1), (Night.busy, 4), (Night.bad, 1))
  expect needs_last_round(deal(night, seed)) and not needs_last_round(deal(night, 2))
}
