// Hints, each of which follows one sound from the word that it opened to the word that it lands on.
import ./game { Round }
import ./orders { Order }
import ./puzzle { Puzzle }
import ./words { Sound }

// `round` is none for a sound of the final order.
pub data Journey { round: Round?, sound: Sound, from: Size, to: Size }

pub type Hints { pub readonly given: List<Journey> = [] }

pub fn Hints.new() -> Hints {
  claim result.given.is_empty()

  Hints {}
}

// The waiter's pattern does make this trip, and it's this sound that he's told and then says.
pub spec fn Journey.is_true_of(self, puzzle: Puzzle) -> Bool {
  opaque
  @from < puzzle.final_order.size and @to == puzzle.pattern.destinations[@from] and match @round {
    some(index) => puzzle.rounds[index][@from].sound == @sound
      and puzzle.pattern.garble(puzzle.rounds[index])[@to].sound == @sound
    none => puzzle.answer()[@from].sound == @sound and puzzle.final_order[@to].sound == @sound
  }
}

// Returns what goes into the waiter's ear: the guests' order, or the right final one.
fn told(puzzle: Puzzle, round: Round?) -> Order {
  if round is some(index) { puzzle.rounds[index] } else { puzzle.answer() }
}

// Follows a sound from one of the places where the player is `stuck`. Hints go around a loop in
// order, each picking up where the last one landed. When there's no new one, the first is repeated.
pub fn Hints.next(edit self, puzzle: Puzzle, round: Round?, stuck: [Size]) -> Journey {
  proved require not stuck.is_empty() and every place in stuck { place < puzzle.final_order.size }
  claim result.round == round and stuck.has(result.from)
  claim result.is_true_of(puzzle)
  claim @given == if (old @given).has(result) { old @given } else { old @given + [result] }

  // A hint is repeated only when every place where the player is stuck has had one.
  claim if (old @given).has(result) {
    every place in stuck {
      any hint in old @given { hint.round == round and hint.from == place }
    }
  }

  route = puzzle.pattern.loops().flat_map(places => places)
  prove every place in stuck { route.has(place) }
  fresh = route.first_where(place => {
    stuck.has(place) and not @given.any(hint => hint.round == round and hint.from == place)
  })

  from = fresh else stuck[0]
  journey = Journey {
    round,
    sound: told(puzzle, round)[from].sound,
    from,
    to: puzzle.pattern.destinations[from],
  }

  @given.push_unique(journey)
  journey
}
