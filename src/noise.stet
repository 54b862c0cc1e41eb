// Which endings a noisy room drowns out. It takes only those that the player can do without.
import ./fitting { fits_earlier_rounds, fits_just_when_alike }
import ./menu { Dish }
import ./orders { are_alike, dish_of }
import ./pattern { Pattern }
import ./puzzle { Puzzle, round_count }
import ./words { Sound }

// What's drowned of one dish.
pub type Loss = nothing | first_ending | both_endings

// The pattern fits the earlier rounds, and sends the dish's two openings back to the guest.
pub spec fn points_to(
  puzzle: Puzzle,
  round: Size,
  guest: Size,
  pattern: Pattern,
  dish: Dish,
) -> Bool {
  opaque

  require round < round_count and guest < puzzle.night.guests

  said = puzzle.pattern.garble(puzzle.rounds[round])
  fits_earlier_rounds(puzzle, round, pattern)
    and said[pattern.destinations[2 * guest]].sound == dish.first.sound
    and said[pattern.destinations[2 * guest + 1]].sound == dish.second.sound
}

// With this much drowned, the guest's own dish is the only one that could be it.
pub spec fn leaves_one_dish(puzzle: Puzzle, round: Size, guest: Size, lost: Loss) -> Bool {
  require round < round_count and guest < puzzle.night.guests

  ordered = dish_of(puzzle.rounds[round], guest)
  every dish in menu.dishes {
    has_heard_endings = match lost {
      :both_endings => true
      :first_ending => dish.second.ending == ordered.second.ending
      :nothing => dish.has_endings_of(ordered)
    }

    if has_heard_endings
        and any pattern: Pattern { points_to(puzzle, round, guest, pattern, dish) } {
      dish == ordered
    }
  }
}

// The place opens with this sound in this round, and was like `home` in each earlier one. So the
// player can't yet tell which of their two sounds went where.
fn could_lend(puzzle: Puzzle, round: Size, place: Size, home: Size, sound: Sound) -> Bool {
  require round < round_count and place < puzzle.final_order.size and home < puzzle.final_order.size
  claim result
    == (puzzle.rounds[round][place].sound == sound
      and are_alike(puzzle.rounds[..round], place, home))

  puzzle.rounds[round][place].sound == sound
    and puzzle.rounds[..round].all(order => order[place].sound == order[home].sound)
}

// A pattern that fits the earlier rounds differs from the waiter's only by mixing up places that
// are alike. So it sends back to the guest the sounds of two places that are like the guest's own.
fn openings_fit(puzzle: Puzzle, round: Size, guest: Size, dish: Dish) -> Bool {
  require round < round_count and guest < puzzle.night.guests
  claim result == any pattern: Pattern { points_to(puzzle, round, guest, pattern, dish) }

  places = puzzle.final_order.size
  spec waiters = puzzle.pattern
  for a in 0..places {
    invariant every tried in 0..a {
      every b in 0..places {
        b == tried
          or not could_lend(puzzle, round, tried, 2 * guest, dish.first.sound)
          or not could_lend(puzzle, round, b, 2 * guest + 1, dish.second.sound)
      }
    }

    if not could_lend(puzzle, round, a, 2 * guest, dish.first.sound) { continue }
    for b in 0..places {
      if b != a and could_lend(puzzle, round, b, 2 * guest + 1, dish.second.sound) {
        // Start from the waiter's pattern, and have it take each of the two sounds from the guest.
        spec halfway = waiters.traded(waiters.destinations[a], waiters.destinations[2 * guest])
        spec mixed_up = halfway.traded(waiters.destinations[b], halfway.destinations[2 * guest + 1])
        proof fits_just_when_alike(mixed_up, waiters, puzzle.rounds[..round])
        prove points_to(puzzle, round, guest, mixed_up, dish)
        return true
      }
    }
  }

  // A pattern that pointed to the dish would have taken its sounds from two places that were tried.
  prove every pattern: Pattern { not points_to(puzzle, round, guest, pattern, dish) } by {
    prove if points_to(puzzle, round, guest, pattern, dish) {
      a = waiters.sources[pattern.destinations[2 * guest]]
      b = waiters.sources[pattern.destinations[2 * guest + 1]]
      a != b
        and could_lend(puzzle, round, a, 2 * guest, dish.first.sound)
        and could_lend(puzzle, round, b, 2 * guest + 1, dish.second.sound)
    } by {
      fits_just_when_alike(pattern, waiters, puzzle.rounds[..round])
    }
  }

  false
}

pub fn loss(puzzle: Puzzle, round: Size, guest: Size) -> Loss {
  require round < round_count and guest < puzzle.night.guests
  claim (result is :both_endings)
    == (round > 0 and leaves_one_dish(puzzle, round, guest, :both_endings))
  claim (result is not :nothing)
    == (round > 0 and leaves_one_dish(puzzle, round, guest, :first_ending))

  if round == 0 { return :nothing }
  ordered = dish_of(puzzle.rounds[round], guest)
  rivals = menu.dishes.filter(dish => dish != ordered and openings_fit(puzzle, round, guest, dish))
  if rivals.is_empty() { return :both_endings }
  if rivals.all(dish => dish.second.ending != ordered.second.ending) { return :first_ending }
  :nothing
}
