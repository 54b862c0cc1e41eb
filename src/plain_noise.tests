// A slow model of what's drowned, which tries every pattern. It uses none of noise.stet's code.
import ./menu
import ./noise { Loss }
import ./plain_fitting { fitting_patterns }
import ./puzzle { Puzzle }

// This follows NOTES.md on which dishes could be a guest's, and README.md on what's then drowned.
// It looks only at what the waiter said in this round.
pub fn plain_loss(puzzle: Puzzle, round: Size, guest: Size) -> Loss {
  if round == 0 { return :nothing }
  said = puzzle.pattern.garble(puzzle.rounds[round])
  patterns = fitting_patterns(puzzle.pattern, puzzle.rounds[..round])
  could_be = menu.dishes.filter(dish => patterns.any(landings => {
    said[landings[2 * guest]].sound == dish.first.sound
      and said[landings[2 * guest + 1]].sound == dish.second.sound
  }))

  if could_be.size == 1 { return :both_endings }
  ending = said[2 * guest + 1].ending
  if could_be.count(dish => dish.second.ending == ending) == 1 { :first_ending } else { :nothing }
}
