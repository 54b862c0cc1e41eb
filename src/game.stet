// The rules of play: what a guess does, and how far the player has come.
import ./barred { is_clean }
import ./fitting { fits_earlier_rounds, has_rival_pattern, needs_last_round }
import ./menu { Dish }
import ./noise { Loss, leaves_one_dish }
import ./orders { Order, dish_of, dishes_of, guest_with_endings }
import ./pattern { Pattern }
import ./puzzle { Puzzle, last_round, round_count }
import ./words { Sound, Word }

pub type Round = Size where it < round_count

pub type Game {
  pub readonly puzzle: Puzzle,
  pub readonly is_noisy: Bool,
  // A Puzzle serves no dish twice, so a dish names its seat.
  pub readonly restored: List<Dish> = [],
  pub readonly slips: Int = 0,
  pub readonly has_skipped: Bool = false,
}
  claim if @has_skipped { not has_rival_pattern(@puzzle) }

// The fields of a Game that play can change.
pub type Progress = restored | slips | has_skipped

pub spec fn changes_only(before: Game, after: Game, changed: [Progress]) -> Bool {
  after == Game {
    ..before,
    restored: if changed.has(:restored) { after.restored } else { before.restored },
    slips: if changed.has(:slips) { after.slips } else { before.slips },
    has_skipped: if changed.has(:has_skipped) { after.has_skipped } else { before.has_skipped },
  }
}

// What a guess comes to. A case that holds a number names the guest whose dish has the guess's
// endings. A wrong guess is never matched to a drowned dish, which would give its endings away.
pub type Verdict =
  | right(Size)
  | repeated(Size)  // That guest's dish is already restored.
  | wrong(Size)     // That guest's dish is still garbled, and is heard in full.
  | fits_nobody     // It matches no dish, and none is drowned.
  | not_ordered     // It matches no dish while one is drowned, and it's on the menu.
  | not_on_menu     // It matches no dish while one is drowned, and it isn't on the menu.

pub fn Game.new(take puzzle: Puzzle, is_noisy: Bool) -> Game {
  claim result.restored.is_empty() and result.is_noisy == is_noisy and not result.has_skipped
  claim result.puzzle == puzzle and result.slips == 0 and result.open_round() == 0

  Game { puzzle, is_noisy }
}

pub fn Game.is_restored(self, round: Round, guest: Size) -> Bool {
  require guest < @puzzle.night.guests
  claim never panics

  @restored.has(dish_of(@puzzle.rounds[round], guest))
}

// Returns what the player can't hear of this dish now.
fn Game.loss(self, round: Round, guest: Size) -> Loss {
  require guest < @puzzle.night.guests

  if not @is_noisy or @is_restored(round, guest) { return :nothing }
  noise.loss(@puzzle, round, guest)
}

fn Game.is_drowned(self, round: Round, guest: Size) -> Bool {
  require guest < @puzzle.night.guests

  @loss(round, guest) is not :nothing
}

fn Game.has_drowned_dish(self, round: Round) -> Bool {
  claim result == any guest in 0..@puzzle.night.guests { @is_drowned(round, guest) }

  for guest in 0..@puzzle.night.guests {
    if @is_drowned(round, guest) { return true }
  }

  false
}

// A word that the waiter said, as it reaches the player.
pub type Heard = whole(Word) | drowned(Sound)

// Returns all that boards and hints may show of what the waiter said in this round.
pub fn Game.heard(self, round: Round) -> List<Heard> {
  spec spoken = @puzzle.pattern.garble(@puzzle.rounds[round])
  claim result.size == spoken.size and is_clean(spoken)
  claim every place, word in spoken {
    result[place] == :whole(word) or result[place] == :drowned(word.sound)
  }

  // An ending is drowned just when the dish can be found without it, and only until it's restored.
  claim every guest in 0..@puzzle.night.guests {
    may_drown = @is_noisy and round > 0 and not @is_restored(round, guest)
    (result[2 * guest] is :drowned(_))
        == (may_drown and leaves_one_dish(@puzzle, round, guest, :first_ending))
      and (result[2 * guest + 1] is :drowned(_))
        == (may_drown and leaves_one_dish(@puzzle, round, guest, :both_endings))
  }

  // Guesses are judged by the same idea of which dishes are drowned.
  claim every guest in 0..@puzzle.night.guests {
    @is_drowned(round, guest)
      == (result[2 * guest] is :drowned(_) or result[2 * guest + 1] is :drowned(_))
  }

  said = @puzzle.pattern.garble(@puzzle.rounds[round])
  List.filled_by(said.size, place => match @loss(round, place / 2) {
    :both_endings => Heard.drowned(said[place].sound)
    :first_ending if place % 2 == 0 => Heard.drowned(said[place].sound)
    :first_ending | :nothing => Heard.whole(said[place])
  })
}

spec fn Heard.sound(self) -> Sound {
  match self {
    :whole(word) => word.sound
    :drowned(sound) => sound
  }
}

// The word has the sound that the pattern sends back to this place, and any ending that's heard
// there.
spec fn is_suggested(heard: [Heard], pattern: Pattern, place: Size, word: Word) -> Bool {
  require place < heard.size and heard.size == pattern.sources.size

  heard[pattern.destinations[place]].sound() == word.sound
    and if heard[place] is :whole(said) { said.ending == word.ending }
}

// A player may pick any pattern that fits the earlier rounds. If it leads from what's heard to a
// dish on the menu, that's the guest's dish, and the waiter's own pattern does lead there.
pub proof fn every_dish_can_be_worked_out(
  game: Game,
  round: Round,
  guest: Size,
  pattern: Pattern,
  dish: Dish,
) {
  require guest < game.puzzle.night.guests and fits_earlier_rounds(game.puzzle, round, pattern)

  spec heard = game.heard(round)
  spec is_found = menu.dishes.has(dish)
    and is_suggested(heard, pattern, 2 * guest, dish.first)
    and is_suggested(heard, pattern, 2 * guest + 1, dish.second)
  spec is_right = dish == dish_of(game.puzzle.rounds[round], guest)
  claim if is_found { is_right }
  claim if is_right and pattern == game.puzzle.pattern { is_found }

  if menu.dishes.has(dish) { puzzle.only_one_dish_fits(game.puzzle, round, guest, dish) }
}

// Returns how many rounds have to be restored before the final order.
pub fn Game.rounds_to_play(self) -> Size {
  if @has_skipped { round_count - 1 } else { round_count }
}

// Returns the round that's being played, or none when it's time for the final order.
pub fn Game.open_round(self) -> Round? {
  claim (result is none) == every round, order in @puzzle.rounds {
    (@has_skipped and round == last_round)
      or every guest in 0..@puzzle.night.guests { @restored.has(dish_of(order, guest)) }
  }

  // Rounds open in turn, and one that's finished or skipped isn't asked again.
  claim if @has_skipped { result != last_round }
  claim if result is some(round) {
    (any guest in 0..@puzzle.night.guests { not @is_restored(round, guest) })
      and every earlier in 0..round {
        every guest in 0..@puzzle.night.guests { @is_restored(earlier, guest) }
      }
  }

  for round in 0..@rounds_to_play() {
    for guest in 0..@puzzle.night.guests {
      if not @is_restored(round, guest) { return round }
    }
  }

  none
}

// Skip or no skip, the final order waits until only one pattern fits the rounds that are restored.
pub proof fn final_order_needs_no_guess(game: Game, other: Pattern) {
  require game.open_round() is none and other.sources.size == game.puzzle.final_order.size
  require every round, order in game.puzzle.rounds {
    if every guest in 0..game.puzzle.night.guests { game.is_restored(round, guest) } {
      other.garble(order) == game.puzzle.pattern.garble(order)
    }
  }

  claim other == game.puzzle.pattern

  // After a skip, Game's own claim rules out any other pattern.
  if not game.has_skipped { fitting.only_one_pattern_fits(game.puzzle, other) }
}

pub type Skip = skipped | too_early | round_is_needed | no_round_left

// Leaves out the last round, unless the player would then have to guess at the pattern.
pub fn Game.skip(edit self) -> Skip {
  claim changes_only(old self, self, [:has_skipped])
  claim result == match (old self).open_round() {
    none => Skip.no_round_left
    some(round) if round < last_round => Skip.too_early
    some(_) => if has_rival_pattern(@puzzle) { Skip.round_is_needed } else { Skip.skipped }
  }

  claim if result is :skipped { @has_skipped and @open_round() is none } else { self == old self }

  round = @open_round() else return :no_round_left
  if round < last_round { return :too_early }
  if needs_last_round(@puzzle) { return :round_is_needed }
  @has_skipped = true
  :skipped
}

pub fn Game.guess(edit self, round: Round, dish: Dish) -> Verdict {
  claim changes_only(old self, self, [:restored, :slips])

  spec was_ordered = any guest in 0..(old @puzzle).night.guests {
    dish_of((old @puzzle).rounds[round], guest) == dish
  }

  claim (result is :right(_)) == (was_ordered and not (old @restored).has(dish))
  claim @restored == if result is :right(_) { old @restored + [dish] } else { old @restored }

  // Naming one guest's dish restores nobody else's, in this round or another.
  claim every any_round in 0..round_count {
    every guest in 0..@puzzle.night.guests {
      @is_restored(any_round, guest)
        == ((old self).is_restored(any_round, guest)
          or (any_round == round and result == :right(guest)))
    }
  }

  claim if result is :right(guest) { dish_of(@puzzle.rounds[round], guest) == dish }
  claim (result is :wrong(_))
    == (not was_ordered
      and guest_with_endings(@puzzle.rounds[round], dish) is some(guest)
      and not @is_restored(round, guest)
      and not @is_drowned(round, guest))
  claim (result is :not_ordered)
    == (not was_ordered and menu.dishes.has(dish) and @has_drowned_dish(round))
  claim @slips == old @slips + if result is :wrong(_) | :not_ordered { 1 } else { 0 }

  // The verdict on a wrong guess never depends on the endings of a dish that's drowned.
  claim if not was_ordered {
    matches_no_whole_dish = every guest in 0..@puzzle.night.guests {
      @is_drowned(round, guest) or not dish_of(@puzzle.rounds[round], guest).has_endings_of(dish)
    }

    match result {
      :right(_) => false
      :wrong(guest) | :repeated(guest) =>
        not @is_drowned(round, guest) and dish_of(@puzzle.rounds[round], guest).has_endings_of(dish)
      :fits_nobody => matches_no_whole_dish and not @has_drowned_dish(round)
      :not_ordered | :not_on_menu => matches_no_whole_dish and @has_drowned_dish(round)
    }
  }

  proof puzzle.endings_name_one_guest(@puzzle, round, dish)
  if dishes_of(@puzzle.rounds[round]).find(dish) is some(guest) {
    if @restored.has(dish) { return :repeated(guest) }
    proof puzzle.no_dish_is_served_twice(@puzzle, round, guest)
    @restored.push(dish)
    return :right(guest)
  }

  // Matching a guess to a drowned dish would tell the player that its endings were right.
  if guest_with_endings(@puzzle.rounds[round], dish) is some(guest)
      and not @is_drowned(round, guest) {
    if @is_restored(round, guest) { return :repeated(guest) }
    @slips += 1
    return :wrong(guest)
  }

  if not @has_drowned_dish(round) { return :fits_nobody }
  if not menu.dishes.has(dish) { return :not_on_menu }
  @slips += 1
  :not_ordered
}

pub type Service =
  | served
  | garbled(Order)  // It holds what the waiter said.
  | other_sounds(extra: List<Sound>, missing: List<Sound>)

pub spec fn times_heard(words: [Word], sound: Sound) -> Int {
  words.count(word => word.sound == sound)
}

// Returns the sounds of `words` that are left when each of `others` has taken away its own.
fn spare_sounds(words: [Word], others: [Word]) -> List<Sound> {
  claim every sound: Sound {
    result.count_of(sound) == max(times_heard(words, sound) - times_heard(others, sound), 0)
  }

  var spare = words.map(word => word.sound)
  for done, other in others {
    invariant every sound: Sound {
      spare.count_of(sound)
        == max(times_heard(words, sound) - times_heard(others[..done], sound), 0)
    }

    if spare.find(other.sound) is some(at) { _ = spare.remove(at) }
  }

  spare
}

// Tells the waiter the final order. One that no pattern could put right isn't counted as a slip.
pub fn Game.order(edit self, spoken: [Word]) -> Service {
  require spoken.size == @puzzle.final_order.size
  proved require @open_round() is none
  proved require every place, word in spoken { word.ending == @puzzle.final_order[place].ending }
  claim changes_only(old self, self, [:slips])
  claim (result is :served) == (@puzzle.pattern.garble(spoken) == @puzzle.final_order)
  claim (result is :served) == (spoken == @puzzle.answer())
  claim if result is :garbled(said) { said == @puzzle.pattern.garble(spoken) and is_clean(said) }
  claim @slips == old @slips + if result is :garbled(_) { 1 } else { 0 }

  // An order is a slip only if it has no sound to spare, and what's called spare or missing is.
  claim every sound: Sound {
    surplus = times_heard(spoken, sound) - times_heard(@puzzle.final_order, sound)
    match result {
      :served => true
      :garbled(_) => surplus <= 0
      :other_sounds(extra, missing) => not extra.is_empty()
        and extra.count_of(sound) == max(surplus, 0)
        and missing.count_of(sound) == max(-surplus, 0)
    }
  }

  said = @puzzle.pattern.garble(spoken)
  if said == @puzzle.final_order { return :served }
  extra = spare_sounds(spoken, @puzzle.final_order)
  if not extra.is_empty() {
    return :other_sounds(extra, spare_sounds(@puzzle.final_order, spoken))
  }

  // With no sound to spare, each one that he says is the final order's.
  prove every word in spoken { times_heard(@puzzle.final_order, word.sound) > 0 } by {
    prove times_heard(spoken, word.sound) > 0 and extra.count_of(word.sound) == 0
  }

  prove barred.is_made_from(said, @puzzle.final_order)
  @slips += 1
  :garbled(said)
}
