import ./puzzle { Night, deal }

fn losses(night: Night, seed: Int, round: Size) -> List<Loss> {
  puzzle = deal(night, seed)
  List.filled_by(night.guests, guest => loss(puzzle, round, guest))
}

// Eli's pecan pie opens as pesto pasta and poached pears do.
test "a dish keeps its second ending if its openings alone fit another" {
  expect losses(:busy, 1, 1) == [:both_endings, :first_ending, :both_endings]
}

// Cauliflower cheese and grilled cheese could each be the other, until round 2 tells them apart.
test "a dish is heard in full if even its second ending fits another" {
  expect losses(:quiet, 306, 1) == [:nothing, :nothing]
  expect losses(:quiet, 306, 2) == [:both_endings, :both_endings]
}

// Lists the ways to say where each place's sound lands, after those in `chosen`, that explain the
// rounds before this one.
fn fitting_patterns(puzzle: Puzzle, round: Size, chosen: List<Int> = []) -> List<List<Int>> {
  place = chosen.size
  if place == puzzle.final_order.size { return [chosen] }
  var found = List<List<Int>>()
  for landing in 0..puzzle.final_order.size {
    explains = puzzle.rounds[..round].all(
      order => puzzle.pattern.garble(order)[landing].sound == order[place].sound
    )
    if explains and not chosen.has(landing) {
      found.append(fitting_patterns(puzzle, round, chosen + [landing]))
    }
  }

  found
}

// This follows NOTES.md word for word, and looks only at what the waiter said in this round.
fn plain_loss(puzzle: Puzzle, round: Size, guest: Size) -> Loss {
  if round == 0 { return :nothing }
  said = puzzle.pattern.garble(puzzle.rounds[round])
  patterns = fitting_patterns(puzzle, round)
  could_be = menu.dishes.filter(dish => patterns.any(landings => {
    said[landings[2 * guest]].sound == dish.first.sound
      and said[landings[2 * guest + 1]].sound == dish.second.sound
  }))

  if could_be.size == 1 { return :both_endings }
  ending = said[2 * guest + 1].ending
  if could_be.count(dish => dish.second.ending == ending) == 1 { :first_ending } else { :nothing }
}

test "what's drowned is what trying every pattern gives" (night: Night, seed: Int) {
  puzzle = deal(night, seed)
  for round in 0..round_count {
    for guest in 0..night.guests {
      expect loss(puzzle, round, guest) == plain_loss(puzzle, round, guest)
    }
  }
}
