// The rules of play: what a guess does, and how far the player has come.
import ./menu { Dish }
import ./puzzle { Order, Puzzle, dish_of, guest_with_endings, round_count }
import ./words { Sound, Word }

pub type Round = Size where it < round_count

pub type Game {
  pub readonly puzzle: Puzzle,
  pub readonly restored: List<Dish> = [],  // No dish is served twice in a night.
  pub readonly slips: Int = 0,
}

// Each case but the last holds the guest whose dish has the guess's endings.
pub type Verdict = right(Size) | repeated(Size) | wrong(Size) | fits_nobody

pub fn Game.new(take puzzle: Puzzle) -> Game {
  claim result.restored.is_empty()

  Game { puzzle }
}

pub fn Game.is_restored(self, round: Round, guest: Size) -> Bool {
  @restored.has(dish_of(@puzzle.rounds[round], guest))
}

// Returns the round that's being played, or none when it's time for the final order.
pub fn Game.open_round(self) -> Round? {
  claim (result is none) == every order in @puzzle.rounds {
    every guest in 0..@puzzle.night.guests { @restored.has(dish_of(order, guest)) }
  }

  for round in 0..round_count {
    for guest in 0..@puzzle.night.guests {
      if not @is_restored(round, guest) { return round }
    }
  }

  none
}

pub fn Game.guess(edit self, round: Round, dish: Dish) -> Verdict {
  spec was_ordered = any guest in 0..(old @puzzle).night.guests {
    dish_of((old @puzzle).rounds[round], guest) == dish
  }

  claim (result is :right(_)) == (was_ordered and not (old @restored).has(dish))
  claim @restored == if result is :right(_) { old @restored + [dish] } else { old @restored }
  claim @puzzle == old @puzzle

  ordered = List.filled_by(@puzzle.night.guests, guest => dish_of(@puzzle.rounds[round], guest))
  if ordered.find(dish) is some(guest) {
    if @restored.has(dish) { return :repeated(guest) }
    @restored.push(dish)
    return :right(guest)
  }

  guest = guest_with_endings(@puzzle.rounds[round], dish) else return :fits_nobody
  if @is_restored(round, guest) { return :repeated(guest) }
  @slips += 1
  :wrong(guest)
}

pub type Service =
  | served
  | garbled(Order)  // It holds what the waiter said.
  | other_sounds(extra: List<Sound>, missing: List<Sound>)

// Returns the sounds of `words` that are left when each of `others` has taken away its own.
fn spare_sounds(words: [Word], others: [Word]) -> List<Sound> {
  var spare = words.map(word => word.sound)
  for other in others {
    if spare.find(other.sound) is some(at) { _ = spare.remove(at) }
  }

  spare
}

// Tells the waiter the final order. One that no pattern could put right isn't counted as a slip.
pub fn Game.order(edit self, spoken: [Word]) -> Service {
  require spoken.size == @puzzle.final_order.size
  proved require @open_round() is none
  claim (result is :served) == (@puzzle.pattern.garble(spoken) == @puzzle.final_order)
  claim if spoken == @puzzle.answer() { result is :served }
  claim @puzzle == old @puzzle and @restored == old @restored

  said = @puzzle.pattern.garble(spoken)
  if said == @puzzle.final_order { return :served }
  extra = spare_sounds(spoken, @puzzle.final_order)
  if not extra.is_empty() {
    return :other_sounds(extra, spare_sounds(@puzzle.final_order, spoken))
  }

  @slips += 1
  :garbled(said)
}
