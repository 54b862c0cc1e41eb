import ./dealer { deal }
import ./plain_noise { plain_loss }
import ./puzzle { Night }

fn losses(night: Night, seed: Int, round: Size) -> List<Loss> {
  puzzle = deal(night, seed)
  List.filled_by(night.guests, guest => loss(puzzle, round, guest))
}

// Eli's pecan pie opens as pesto pasta and poached pears do.
test "a dish keeps its second ending if its openings alone fit another" {
  expect losses(:busy, 1, 1) == [:both_endings, :first_ending, :both_endings]
}

// Cauliflower cheese and grilled cheese could each be the other, until round 2 tells them apart.
test "a dish is heard in full if even its second ending fits another" {
  expect losses(:quiet, 306, 1) == [:nothing, :nothing]
  expect losses(:quiet, 306, 2) == [:both_endings, :both_endings]
}

test "what's drowned is what trying every pattern gives" (night: Night, seed: Int) {
  puzzle = deal(night, seed)
  for round in 0..round_count {
    for guest in 0..night.guests {
      expect loss(puzzle, round, guest) == plain_loss(puzzle, round, guest)
    }
  }
}
