// Which patterns fit the rounds that the player has seen.
import ./orders { Order }
import ./pattern { Pattern }
import ./puzzle { Puzzle, are_told_apart, last_round, round_count }

// Any pattern that garbles the rounds as the waiter did is the waiter's pattern.
pub proof fn only_one_pattern_fits(puzzle: Puzzle, other: Pattern) {
  require other.sources.size == puzzle.pattern.sources.size
  require every order in puzzle.rounds { other.garble(order) == puzzle.pattern.garble(order) }
  claim other == puzzle.pattern

  prove every place in 0..other.sources.size {
    other.sources[place] == puzzle.pattern.sources[place]
  } by {
    spec a = other.sources[place]
    spec b = puzzle.pattern.sources[place]

    // Both patterns bring the same sound here in every round, so their sources always sound alike.
    alike_places_are_one(puzzle, a, b)
  }
}

proof fn alike_places_are_one(puzzle: Puzzle, a: Size, b: Size) {
  require a < puzzle.final_order.size and b < puzzle.final_order.size
  require every order in puzzle.rounds { order[a].sound == order[b].sound }
  claim a == b
}

// Two places that had the same sound in all of these orders could be mistaken for each other.
pub fn tell_places_apart(orders: [Order], places: Size) -> Bool {
  require every order in orders { order.size == places }
  claim result == are_told_apart(orders, places)

  for a in 0..places {
    for b in 0..a {
      if orders.all(order => order[a].sound == order[b].sound) { return false }
    }
  }

  true
}

// The pattern garbles each round before this one as the waiter did.
pub spec fn fits_earlier_rounds(puzzle: Puzzle, round: Size, pattern: Pattern) -> Bool {
  require round < round_count

  pattern.sources.size == puzzle.final_order.size and every earlier in 0..round {
    pattern.garble(puzzle.rounds[earlier]) == puzzle.pattern.garble(puzzle.rounds[earlier])
  }
}

// A pattern that isn't the waiter's fits the rounds before the last.
pub spec fn has_rival_pattern(puzzle: Puzzle) -> Bool {
  opaque
  any other: Pattern {
    other != puzzle.pattern and fits_earlier_rounds(puzzle, last_round, other)
  }
}

pub fn needs_last_round(puzzle: Puzzle) -> Bool {
  claim result == has_rival_pattern(puzzle)

  proof rivals_come_from_alike_places(puzzle)
  not tell_places_apart(puzzle.rounds[..last_round], puzzle.final_order.size)
}

// The two places open with the same sound in each round before the last.
spec fn are_alike(puzzle: Puzzle, a: Size, b: Size) -> Bool {
  require a < puzzle.final_order.size and b < puzzle.final_order.size

  every order in puzzle.rounds[..last_round] { order[a].sound == order[b].sound }
}

proof fn rivals_come_from_alike_places(puzzle: Puzzle) {
  spec has_alike_places = any a in 0..puzzle.final_order.size {
    any b in 0..a { are_alike(puzzle, a, b) }
  }

  claim has_rival_pattern(puzzle) == has_alike_places

  // The waiter's pattern still fits if two alike places trade their landings.
  prove every a in 0..puzzle.final_order.size {
    every b in 0..a {
      if are_alike(puzzle, a, b) { has_rival_pattern(puzzle) }
    }
  } by {
    spec rival =
      puzzle.pattern.traded(puzzle.pattern.destinations[a], puzzle.pattern.destinations[b])
    prove rival != puzzle.pattern  // The two places have different landings.
    prove if are_alike(puzzle, a, b) { fits_earlier_rounds(puzzle, last_round, rival) }
  }

  // A pattern that fits takes each sound from a place that's like the one the waiter takes it from.
  prove every other: Pattern {
    if fits_earlier_rounds(puzzle, last_round, other) and not has_alike_places {
      other == puzzle.pattern
    }
  } by {
    prove every place in 0..other.sources.size {
      other.sources[place] == puzzle.pattern.sources[place]
    } by {
      spec a = other.sources[place]
      spec b = puzzle.pattern.sources[place]
      prove are_alike(puzzle, a, b) and are_alike(puzzle, b, a)
    }
  }
}
