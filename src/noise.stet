// Which endings a noisy room drowns out. It takes only those that the player can do without.
import ./menu { Dish }
import ./puzzle { Puzzle, dish_of, round_count }

// What's drowned of one dish.
pub type Loss = nothing | first_ending | both_endings

// These places had the same sound in each round before this one, so the player can't yet tell
// which of them went where.
fn are_alike(puzzle: Puzzle, round: Size, a: Size, b: Size) -> Bool {
  require round < round_count and a < puzzle.final_order.size and b < puzzle.final_order.size

  puzzle.rounds[..round].all(order => order[a].sound == order[b].sound)
}

// A pattern that fits the earlier rounds differs from the waiter's only by mixing up places that
// are alike. So it sends back to the guest the sounds of two places that are like the guest's own.
fn openings_fit(puzzle: Puzzle, round: Size, guest: Size, dish: Dish) -> Bool {
  require round < round_count and guest < puzzle.night.guests

  order = puzzle.rounds[round]
  for a, first in order {
    if first.sound != dish.first.sound or not are_alike(puzzle, round, a, 2 * guest) { continue }
    for b, second in order {
      if b != a
          and second.sound == dish.second.sound
          and are_alike(puzzle, round, b, 2 * guest + 1) {
        return true
      }
    }
  }

  false
}

pub fn loss(puzzle: Puzzle, round: Size, guest: Size) -> Loss {
  require round < round_count and guest < puzzle.night.guests

  if round == 0 { return :nothing }
  ordered = dish_of(puzzle.rounds[round], guest)
  rivals = menu.dishes.filter(dish => dish != ordered and openings_fit(puzzle, round, guest, dish))
  if rivals.is_empty() { return :both_endings }
  if rivals.all(dish => dish.second.ending != ordered.second.ending) { return :first_ending }
  :nothing
}
