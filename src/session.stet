// One night's conversation: takes the player's lines, and returns the replies. It uses no ports.
import ./command
import ./fitting { has_rival_pattern }
import ./game { Game, Round, changes_only }
import ./hints { Hints, Journey }
import ./menu { Dish }
import ./narration
import ./orders { Order, dish_of, guest_with_endings, order_of, serves }
import ./puzzle { Puzzle, last_round }

pub type Session {
  game: Game,
  hints: Hints = Hints(),
  draft: List<Dish?>,  // This is the final order, as far as the player has typed it for each guest.
  pub readonly is_over: Bool = false,
}
  claim @draft.size == @game.puzzle.night.guests
  claim every guest, dish in @draft {
    if dish is some(typed) {
      dish_of(@game.puzzle.final_order, guest).has_endings_of(typed)
    }
  }
  claim every hint in @hints.given { hint.is_true_of(@game.puzzle) }

  // The right final order ends the night, so until then a hint has a word to be about.
  claim @is_over or not is_answer(@draft, @game.puzzle)

spec fn is_answer(draft: [Dish?], puzzle: Puzzle) -> Bool {
  every guest in 0..puzzle.night.guests {
    draft.get(guest) is some(typed) and typed == dish_of(puzzle.answer(), guest)
  }
}

// The dishes that were ordered in this round and named are now restored, and no others have been.
spec fn restores_just(before: Game, after: Game, round: Round, named: [Dish]) -> Bool {
  every dish: Dish {
    after.restored.has(dish)
      == (before.restored.has(dish)
        or (named.has(dish) and serves(before.puzzle.rounds[round], dish)))
  }
}

// Each guest has the last dish that was named with their endings, or else the one from before.
spec fn drafts_just(before: [Dish?], after: [Dish?], wanted: Order, named: [Dish]) -> Bool {
  after.size == before.size and every guest in 0..after.size {
    latest = named.last_where(dish => guest_with_endings(wanted, dish) == guest)
    if latest is some(dish) { after[guest] == dish } else { after[guest] == before[guest] }
  }
}

spec fn all_have_guests(named: [Dish], wanted: Order) -> Bool {
  every dish in named { guest_with_endings(wanted, dish) is not none }
}

// These are the right final order's dishes, all of them, in any order.
spec fn gives_answer(named: [Dish], puzzle: Puzzle) -> Bool {
  (every dish in named { serves(puzzle.answer(), dish) })
    and every guest in 0..puzzle.night.guests { named.has(dish_of(puzzle.answer(), guest)) }
}

pub fn Session.new(take puzzle: Puzzle, is_noisy: Bool) -> Session {
  claim result.game.puzzle == puzzle and result.hints.given.is_empty() and not result.is_over
  claim result.game.restored.is_empty() and every dish in result.draft { dish is none }
  claim result.game.is_noisy == is_noisy and not result.game.has_skipped

  draft = List<Dish?>.filled(puzzle.night.guests, none)
  Session { game: Game(puzzle, is_noisy), draft }
}

// Returns what the player has to answer now.
pub fn Session.question(self) -> Text {
  match @game.open_round() {
    some(round) => narration.board(@game, round)
    none => narration.final_board(@game, @draft)
  }
}

pub fn Session.reply(edit self, line: Str) -> Text {
  proved require not @is_over
  claim changes_only(old @game, @game, [:restored, :slips, :has_skipped])

  // Only quitting, giving up or the right final order ends the night.
  claim @is_over == (command.parse(line) is :quit | :give_up or is_answer(@draft, @game.puzzle))

  // Only a skip that's typed in round 3 leaves it out, and it does unless the pattern needs it.
  spec skips = command.parse(line) is :skip
    and (old @game).open_round() == last_round
    and not has_rival_pattern((old @game).puzzle)
  claim @game.has_skipped == (old @game.has_skipped or skips)

  // Dishes answer the question that was open when they were typed.
  claim match (command.parse(line), (old @game).open_round()) {
    (:dishes(named), some(round)) => restores_just(old @game, @game, round, named) and not @is_over
    (:dishes(named), none) => changes_only(old @game, @game, [:slips])
      and if gives_answer(named, @game.puzzle) { @is_over }
    (:skip, _) if skips =>
      @game.open_round() is none and not @is_over and changes_only(old @game, @game, [:has_skipped])
    else => @game == old @game
  }

  // The final order holds what the player typed for it, and nothing else.
  claim match (command.parse(line), (old @game).open_round()) {
    (:dishes(named), none) if all_have_guests(named, @game.puzzle.final_order) =>
      drafts_just(old @draft, @draft, @game.puzzle.final_order, named)
    else => @draft == old @draft
  }

  // No hint is forgotten, and asking for one adds a new one, if there is one.
  claim if command.parse(line) is not :hint {
    @hints == old @hints
  } else if @hints == old @hints {
    @is_out_of_hints()
  } else {
    @hints.given.last() is some(hint)
      and not (old @hints).given.has(hint)
      and @hints.given == (old @hints).given + [hint]
  }

  match command.parse(line) {
    :dishes(dishes) => match @game.open_round() {
      some(round) => @guess(round, dishes)
      none => @order(dishes)
    }
    :hint => {
      journey = @next_hint()
      narration.hint(@game, journey)
    }
    :notes => @notes()
    :look => @question()
    :menu => narration.whole_menu()
    :look_up(first, second) => narration.lookup(first, second)
    :skip => @skip()
    :help => narration.help
    :unknown_word(word) => narration.line_refused(narration.unknown_word(word))
    :half_a_dish => narration.line_refused(narration.half_a_dish)
    :not_a_lookup => narration.line_refused(narration.not_a_lookup)
    :give_up => {
      @is_over = true
      narration.answers(@game.puzzle)
    }
    :quit => {
      @is_over = true
      narration.goodbye
    }
  }
}

fn Session.notes(self) -> Text { narration.notes(@game, @hints.given) }

fn Session.skip(edit self) -> Text {
  outcome = @game.skip()
  reply = narration.skip(outcome)
  if outcome is :skipped { "{reply}\n\n{@question()}" } else { reply }
}

// The whole line answers one round, so a dish after the one that ends it can't count in the next.
fn Session.guess(edit self, round: Round, dishes: [Dish]) -> Text {
  claim self == Session { ..old self, game: @game }
  claim changes_only(old @game, @game, [:restored, :slips])
  claim restores_just(old @game, @game, round, dishes)

  restored_before = @game.restored.size
  var lines = List<Text>()
  for done, dish in dishes {
    invariant restores_just(old @game, @game, round, dishes[..done])

    verdict = @game.guess(round, dish)
    lines.push(narration.verdict(@game, round, dish, verdict))
  }

  if @game.open_round() != round { lines.push("\n{@notes()}") }
  if @game.restored.size > restored_before { lines.push("\n{@question()}") }
  lines.join("\n")
}

// Puts each dish in the draft, and tells the waiter once every guest has one. The draft is kept
// after a miss, so that only the dishes that change have to be typed again.
fn Session.order(edit self, dishes: [Dish]) -> Text {
  proved require @game.open_round() is none and not @is_over
  claim self == Session { ..old self, game: @game, draft: @draft, is_over: @is_over }
  claim changes_only(old @game, @game, [:slips])
  claim @is_over == is_answer(@draft, @game.puzzle)
  claim if gives_answer(dishes, @game.puzzle) { @is_over }
  claim if all_have_guests(dishes, @game.puzzle.final_order) {
    drafts_just(old @draft, @draft, @game.puzzle.final_order, dishes)
  } else {
    @draft == old @draft
  }

  wanted = @game.puzzle.final_order
  var draft = @draft
  spec answer = @game.puzzle.answer()
  for done, dish in dishes {
    invariant all_have_guests(dishes[..done], wanted)
    invariant drafts_just(@draft, draft, wanted, dishes[..done])
    invariant if gives_answer(dishes, @game.puzzle) {
      every guest in 0..draft.size {
        if dishes[..done].has(dish_of(answer, guest)) { draft[guest] == dish_of(answer, guest) }
      }
    }

    proof puzzle.answer_reaches_its_guests(@game.puzzle)
    guest = guest_with_endings(wanted, dish)
      else return narration.line_refused(narration.fits_nobody(dish))
    draft[guest] = dish
  }

  @draft = draft
  if @draft.any(dish => dish is none) { return @question() }
  spoken = order_of(@draft.map(dish => dish else panic("every guest has a dish")))
  prove is_answer(@draft, @game.puzzle) == (spoken == @game.puzzle.answer()) by {
    orders.same_dishes(spoken, @game.puzzle.answer())
  }

  match @game.order(spoken) {
    :served => {
      @is_over = true
      "{narration.exchange(spoken, wanted)}\n\n{narration.victory(@game, @hints.given.size)}"
    }
    :garbled(said) =>
      "{narration.exchange(spoken, said)}\n{narration.sent_back(wanted, said)}\n\n{@question()}"
    :other_sounds(extra, missing) => "{narration.other_sounds(extra, missing)}\n\n{@question()}"
  }
}

// The word belongs to a dish that's still garbled, or isn't drafted as the final order needs it.
spec fn Session.lacks_word(self, place: Size) -> Bool {
  require place < @game.puzzle.final_order.size

  if @game.open_round() is some(round) { return not @game.is_restored(round, place / 2) }
  typed = @draft[place / 2] else return true
  [typed.first, typed.second][place % 2] != @game.puzzle.answer()[place]
}

// Every word that's lacking has had its hint.
spec fn Session.is_out_of_hints(self) -> Bool {
  every place in 0..@game.puzzle.final_order.size {
    if @lacks_word(place) {
      any hint in @hints.given { hint.round == @game.open_round() and hint.from == place }
    }
  }
}

fn Session.is_stuck_at(self, place: Size) -> Bool {
  require place < @game.puzzle.final_order.size
  claim result == @lacks_word(place)

  guest = place / 2
  if @game.open_round() is some(round) { return not @game.is_restored(round, guest) }
  typed = @draft[guest] else return true
  right = dish_of(@game.puzzle.answer(), guest)
  if place % 2 == 0 { typed.first != right.first } else { typed.second != right.second }
}

fn Session.next_hint(edit self) -> Journey {
  proved require not @is_over
  claim self == Session { ..old self, hints: @hints }
  claim result.is_true_of(@game.puzzle) and result.round == @game.open_round()
  claim @lacks_word(result.from)

  // A new hint is kept, and an old one is repeated only when there's no new one.
  claim if (old @hints).given.has(result) {
    @hints == old @hints and @is_out_of_hints()
  } else {
    @hints.given == (old @hints).given + [result]
  }

  // If no word were lacking, the round would be finished or the final order served.
  prove every guest in 0..@game.puzzle.night.guests {
    if not @lacks_word(2 * guest) and not @lacks_word(2 * guest + 1) {
      if @game.open_round() is some(round) {
        @game.is_restored(round, guest)
      } else {
        @draft[guest] == dish_of(@game.puzzle.answer(), guest)
      }
    }
  }

  prove any place in 0..@game.puzzle.final_order.size { @lacks_word(place) }
  places = List.filled_by(@game.puzzle.final_order.size, place => Size(place))
  stuck = places.filter(place => @is_stuck_at(place))

  @hints.next(@game.puzzle, @game.open_round(), stuck)
}
