// One night's conversation: takes the player's lines, and returns the replies. It uses no ports.
import ./command
import ./game { Game, Round }
import ./hints { Hints }
import ./menu { Dish }
import ./narration
import ./puzzle { Puzzle, dish_of, guest_with_endings }

pub type Session {
  game: Game,
  hints: Hints = Hints(),
  draft: List<Dish?>,  // This is the final order, as far as the player has typed it for each guest.
  pub readonly is_over: Bool = false,
}

pub fn Session.new(take puzzle: Puzzle) -> Session {
  draft = List<Dish?>.filled(puzzle.night.guests, none)
  Session { game: Game(puzzle), draft }
}

// Returns what the player has to answer now.
pub fn Session.question(self) -> Text {
  match @game.open_round() {
    some(round) => narration.board(@game, round)
    none => narration.final_board(@game, @draft)
  }
}

pub fn Session.reply(edit self, line: Str) -> Text {
  match command.parse(line) {
    :dishes(dishes) => match @game.open_round() {
      some(round) => @guess(round, dishes)
      none => @order(dishes)
    }
    :hint => @hint()
    :notes => @notes()
    :look => @question()
    :menu => narration.whole_menu()
    :help => narration.help
    :unknown_word(word) => narration.unknown_word(word)
    :half_a_dish => narration.half_a_dish
    :give_up => {
      @is_over = true
      narration.answers(@game.puzzle)
    }
    :quit => {
      @is_over = true
      narration.goodbye
    }
  }
}

fn Session.notes(self) -> Text { narration.notes(@game, @hints.given) }

// The whole line answers one round, so a dish after the one that ends it can't count in the next.
fn Session.guess(edit self, round: Round, dishes: [Dish]) -> Text {
  restored_before = @game.restored.size
  var lines = List<Text>()
  for dish in dishes {
    verdict = @game.guess(round, dish)
    lines.push(narration.verdict(@game, round, dish, verdict))
  }

  if @game.open_round() != round { lines.push("\n{@notes()}") }
  if @game.restored.size > restored_before { lines.push("\n{@question()}") }
  lines.join("\n")
}

// Puts each dish in the draft, and tells the waiter once every guest has one. The draft is kept
// after a miss, so that only the dishes that change have to be typed again.
fn Session.order(edit self, dishes: [Dish]) -> Text {
  proved require @game.open_round() is none

  wanted = @game.puzzle.final_order
  var draft = @draft
  for dish in dishes {
    guest = guest_with_endings(wanted, dish) else return narration.fits_nobody(dish)
    draft[guest] = dish
  }

  @draft = draft
  if @draft.any(dish => dish is none) { return @question() }
  spoken = @draft.filter_map(dish => dish).flat_map(dish => [dish.first, dish.second])
  match @game.order(spoken) {
    :served => {
      @is_over = true
      "{narration.exchange(spoken, wanted)}\n\n{narration.victory(@game, @hints.given.size)}"
    }
    :garbled(said) =>
      "{narration.exchange(spoken, said)}\n{narration.sent_back(wanted, said)}\n\n{@question()}"
    :other_sounds(extra, missing) => "{narration.other_sounds(extra, missing)}\n\n{@question()}"
  }
}

// Says whether the player has yet to get this word right.
fn Session.is_stuck_at(self, place: Size) -> Bool {
  guest = place / 2
  if @game.open_round() is some(round) { return not @game.is_restored(round, guest) }
  typed = @draft[guest] else return true
  right = dish_of(@game.puzzle.answer(), guest)
  if place % 2 == 0 { typed.first != right.first } else { typed.second != right.second }
}

fn Session.hint(edit self) -> Text {
  places = List.filled_by(@game.puzzle.final_order.size, place => Size(place))
  stuck = places.filter(place => @is_stuck_at(place))

  // allow(slow-guard): a table has at most eight words.
  journey = @hints.next(@game.puzzle, @game.open_round(), stuck)
  narration.hint(@game.puzzle, journey)
}
