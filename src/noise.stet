// Which endings a noisy room drowns out. It takes only those that the player can do without.
import ./fitting { fits_earlier_rounds }
import ./menu { Dish }
import ./orders { dish_of }
import ./pattern { Pattern }
import ./puzzle { Puzzle, round_count }
import ./words { Sound }

// What's drowned of one dish.
pub type Loss = nothing | first_ending | both_endings

// The pattern fits the earlier rounds, and sends the dish's two openings back to the guest.
pub spec fn points_to(
  puzzle: Puzzle,
  round: Size,
  guest: Size,
  pattern: Pattern,
  dish: Dish,
) -> Bool {
  opaque

  require round < round_count and guest < puzzle.night.guests

  said = puzzle.pattern.garble(puzzle.rounds[round])
  fits_earlier_rounds(puzzle, round, pattern)
    and said[pattern.destinations[2 * guest]].sound == dish.first.sound
    and said[pattern.destinations[2 * guest + 1]].sound == dish.second.sound
}

// With this much drowned, the guest's own dish is the only one that could be it.
pub spec fn leaves_one_dish(puzzle: Puzzle, round: Size, guest: Size, lost: Loss) -> Bool {
  require round < round_count and guest < puzzle.night.guests

  ordered = dish_of(puzzle.rounds[round], guest)
  every dish in menu.dishes {
    has_heard_endings = match lost {
      :both_endings => true
      :first_ending => dish.second.ending == ordered.second.ending
      :nothing => dish.has_endings_of(ordered)
    }

    if has_heard_endings
        and any pattern: Pattern { points_to(puzzle, round, guest, pattern, dish) } {
      dish == ordered
    }
  }
}

// The place opens with this sound in this round, and was like `home` in each earlier one. So the
// player can't yet tell which of their two sounds went where.
fn could_lend(puzzle: Puzzle, round: Size, place: Size, home: Size, sound: Sound) -> Bool {
  require round < round_count and place < puzzle.final_order.size and home < puzzle.final_order.size

  puzzle.rounds[round][place].sound == sound
    and puzzle.rounds[..round].all(order => order[place].sound == order[home].sound)
}

// A pattern that fits the earlier rounds differs from the waiter's only by mixing up places that
// are alike. So it sends back to the guest the sounds of two places that are like the guest's own.
fn openings_fit(puzzle: Puzzle, round: Size, guest: Size, dish: Dish) -> Bool {
  require round < round_count and guest < puzzle.night.guests
  claim result == any pattern: Pattern { points_to(puzzle, round, guest, pattern, dish) }

  places = puzzle.final_order.size
  for a in 0..places {
    invariant every tried in 0..a {
      every b in 0..places {
        b == tried
          or not could_lend(puzzle, round, tried, 2 * guest, dish.first.sound)
          or not could_lend(puzzle, round, b, 2 * guest + 1, dish.second.sound)
      }
    }

    if not could_lend(puzzle, round, a, 2 * guest, dish.first.sound) { continue }
    for b in 0..places {
      if b != a and could_lend(puzzle, round, b, 2 * guest + 1, dish.second.sound) {
        proof alike_places_can_be_mixed_up(puzzle, round, guest, a, b, dish)
        return true
      }
    }
  }

  prove every pattern: Pattern { not points_to(puzzle, round, guest, pattern, dish) } by {
    only_alike_places_are_mixed_up(puzzle, round, guest, pattern, dish)
  }

  false
}

proof fn only_alike_places_are_mixed_up(
  puzzle: Puzzle,
  round: Size,
  guest: Size,
  pattern: Pattern,
  dish: Dish,
) {
  require round < round_count and guest < puzzle.night.guests
  claim if points_to(puzzle, round, guest, pattern, dish) {
    a = puzzle.pattern.sources[pattern.destinations[2 * guest]]
    b = puzzle.pattern.sources[pattern.destinations[2 * guest + 1]]
    a != b
      and could_lend(puzzle, round, a, 2 * guest, dish.first.sound)
      and could_lend(puzzle, round, b, 2 * guest + 1, dish.second.sound)
  }
}

proof fn alike_places_can_be_mixed_up(
  puzzle: Puzzle,
  round: Size,
  guest: Size,
  a: Size,
  b: Size,
  dish: Dish,
) {
  require round < round_count and guest < puzzle.night.guests
  require a < puzzle.final_order.size and b < puzzle.final_order.size and a != b
  require could_lend(puzzle, round, a, 2 * guest, dish.first.sound)
  require could_lend(puzzle, round, b, 2 * guest + 1, dish.second.sound)
  claim any pattern: Pattern { points_to(puzzle, round, guest, pattern, dish) }

  // Start from the waiter's pattern, and have it take each of the two sounds from the guest.
  spec landings = puzzle.pattern.destinations
  spec halfway = puzzle.pattern.traded(landings[a], landings[2 * guest])
  prove fits_earlier_rounds(puzzle, round, halfway)
  spec mixed_up = halfway.traded(landings[b], halfway.destinations[2 * guest + 1])
  prove fits_earlier_rounds(puzzle, round, mixed_up)
}

pub fn loss(puzzle: Puzzle, round: Size, guest: Size) -> Loss {
  require round < round_count and guest < puzzle.night.guests
  claim (result is :both_endings)
    == (round > 0 and leaves_one_dish(puzzle, round, guest, :both_endings))
  claim (result is not :nothing)
    == (round > 0 and leaves_one_dish(puzzle, round, guest, :first_ending))

  if round == 0 { return :nothing }
  ordered = dish_of(puzzle.rounds[round], guest)
  rivals = menu.dishes.filter(dish => dish != ordered and openings_fit(puzzle, round, guest, dish))
  if rivals.is_empty() { return :both_endings }
  if rivals.all(dish => dish.second.ending != ordered.second.ending) { return :first_ending }
  :nothing
}
