// Which patterns fit the rounds that the player has seen. It all rests on one idea, which
// `fits_just_when_alike` proves for any rounds: a pattern can differ from the waiter's and still
// fit them, but only by mixing up places that sounded alike in each.
import ./orders { Order, are_alike, are_told_apart, tell_places_apart }
import ./pattern { Pattern }
import ./puzzle { Puzzle, last_round, round_count }

// The pattern garbles each of these rounds as the waiter's does.
pub spec fn fits(pattern: Pattern, waiters: Pattern, rounds: [Order]) -> Bool {
  require every order in rounds { order.size == waiters.sources.size }

  pattern.sources.size == waiters.sources.size
    and every order in rounds { pattern.garble(order) == waiters.garble(order) }
}

// A pattern fits just when it takes each sound from a place that's like the one that the waiter
// takes it from.
pub proof fn fits_just_when_alike(pattern: Pattern, waiters: Pattern, rounds: [Order]) {
  require pattern.sources.size == waiters.sources.size
  require every order in rounds { order.size == waiters.sources.size }
  claim fits(pattern, waiters, rounds) == every place in 0..waiters.sources.size {
    are_alike(rounds, pattern.sources[place], waiters.sources[place])
  }
}

// So where no places are alike, only the waiter's pattern fits.
proof fn no_other_fits(other: Pattern, waiters: Pattern, rounds: [Order]) {
  require every order in rounds { order.size == waiters.sources.size }
  require are_told_apart(rounds, waiters.sources.size) and fits(other, waiters, rounds)
  claim other == waiters

  // The two patterns take each sound from alike places, and a place is like only itself.
  fits_just_when_alike(other, waiters, rounds)
  prove every place in 0..waiters.sources.size {
    other.sources[place] == waiters.sources[place]
  } by {
    spec a = other.sources[place]
    spec b = waiters.sources[place]
    prove are_alike(rounds, a, b) and are_alike(rounds, b, a)
  }
}

// Any pattern that garbles all the rounds as the waiter did is the waiter's pattern.
pub proof fn only_one_pattern_fits(puzzle: Puzzle, other: Pattern) {
  require fits(other, puzzle.pattern, puzzle.rounds)
  claim other == puzzle.pattern

  no_other_fits(other, puzzle.pattern, puzzle.rounds)
}

// The pattern garbles each round before this one as the waiter did.
pub spec fn fits_earlier_rounds(puzzle: Puzzle, round: Size, pattern: Pattern) -> Bool {
  require round < round_count

  fits(pattern, puzzle.pattern, puzzle.rounds[..round])
}

// A pattern that isn't the waiter's fits the rounds before the last.
pub spec fn has_rival_pattern(puzzle: Puzzle) -> Bool {
  opaque
  any other: Pattern {
    other != puzzle.pattern and fits_earlier_rounds(puzzle, last_round, other)
  }
}

pub fn needs_last_round(puzzle: Puzzle) -> Bool {
  claim result == has_rival_pattern(puzzle)

  earlier = puzzle.rounds[..last_round]
  places = puzzle.final_order.size
  spec waiters = puzzle.pattern

  // Two alike places make a rival, by trading their landings.
  prove every a in 0..places {
    every b in 0..a {
      if are_alike(earlier, a, b) { has_rival_pattern(puzzle) }
    }
  } by {
    spec rival = waiters.traded(waiters.destinations[a], waiters.destinations[b])
    fits_just_when_alike(rival, waiters, earlier)
  }

  // Without any, there's no rival.
  prove every other: Pattern {
    if are_told_apart(earlier, places) and fits(other, waiters, earlier) { other == waiters }
  } by {
    no_other_fits(other, waiters, earlier)
  }

  not tell_places_apart(earlier, places)
}
