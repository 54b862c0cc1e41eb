// All that the program says. Each function returns whole lines, without the last one's ending.
import unicode
import ./barred { is_clean }
import ./command { guest_names }
import ./game { Game, Heard, Round, Skip, Verdict }
import ./hints { Journey }
import ./menu { Dish, spell }
import ./orders { dish_of, dishes_of }
import ./pattern { Pattern }
import ./puzzle { Night, Puzzle, round_count }
import ./words { Sound, Word }

pub const help = """
  Type a dish, such as "jelly beans", or several on a line. Or else type:
    hint     to follow one sound's journey
    notes    to compare the sounds of the rounds that you've restored
    look     to see the order again
    menu     to see every dish that the kitchen makes
    menu s   to see those that open with s (or give both sounds: menu s t)
    skip     to leave out round 3, and go on to the final order
    give up  to see the answers
    quit     to leave
  """

pub const half_a_dish = "Every dish is two words. Type \"help\" for what else you can say."

pub const not_a_lookup =
  `Look up one or two of the menu's sounds, as in "menu k ch" or "menu ? ch".`

pub const goodbye = "The waiter waves you out. \"Nood gight!\""

table habit(night: Night) -> Str {
  :quiet => "Tonight is quiet, so his sounds only swap in pairs."
  :busy  => "Tonight is busy, so some sounds chase each other in a loop."
  :bad   => "Tonight is bad, so his sounds run in one loop around the whole table."
}

const noisy_room = """
  The room is noisy, so after round 1 some endings are drowned out, as in "br~".
  Send those sounds home by his pattern, and find the dish on the menu.
  """

pub fn welcome(night: Night, seed: Int, is_noisy: Bool) -> Text {
  option = if is_noisy { " --noisy" } else { "" }
  tonight: Text = if is_noisy { "{habit(night)}\n{noisy_room}" } else { habit(night) }
  """
    THE WAITER'S MIXED WORDS  (--night {night.name} --seed {seed}{option})

    The waiter trades the opening sounds of words, so "jelly beans" come out as
    "belly jeans". Endings stay put, but sounds can jump from guest to guest.
    He keeps to one pattern all night: if word 1's sound lands on word 4 once,
    it always does.
    {tonight}

    Work out what the guests really ordered, and learn his pattern as you go,
    because the final order is yours to give.

    {help}
    """
}

pub fn unknown_word(word: Str) -> Text {
  "No dish opens like \"{word}\". Type \"help\" for what you can say."
}

// A complaint about one part of a line would otherwise suggest that the rest was taken.
pub fn line_refused(reason: Str) -> Text { "{reason}\nNothing on that line was counted." }

// Lines the cells up in indented columns.
fn columns(rows: [List<Text>]) -> Text {
  aligned = unicode.format_table(rows, [])
  aligned.lines().map(line => if line.is_empty() { "{line}" } else { "  {line}" }).join("\n")
}

pub fn whole_menu() -> Text {
  names = menu.dishes.map(dish => dish.name()).sorted()
  columns(names.chunks(3).map(row => copy row))
}

fn found_dishes(dishes: [Dish]) -> Text {
  if dishes.is_empty() { return "No dish on the menu opens like that." }
  dishes.map(dish => "  {dish.name()}").sorted().join("\n")
}

pub fn lookup(first: Sound?, second: Sound?) -> Text {
  """
    First word {first?.name else "any"}, second word {second?.name else "any"}:
    {found_dishes(menu.opening_with(first, second))}
    """
}

fn spell_heard(heard: Heard) -> Text {
  match heard {
    :whole(word) => spell(word)
    :drowned(sound) => "{sound.name}~"
  }
}

// A guest's name and two words, numbered from 1 as the player counts them.
fn guest_row(shown: [Text], guest: Size) -> List<Text> {
  [
    guest_names[guest],
    "{2 * guest + 1} {shown[2 * guest]}",
    "{2 * guest + 2} {shown[2 * guest + 1]}",
  ]
}

pub fn board(game: Game, round: Round) -> Text {
  proved require game.open_round() == round

  ordered = game.puzzle.rounds[round]
  shown = game.heard(round).map(heard => spell_heard(heard))
  rows = List.filled_by(game.puzzle.night.guests, guest => {
    restored: Text = if game.is_restored(round, guest) {
      "= {dish_of(ordered, guest).name()}"
    } else {
      "= ?"
    }

    guest_row(shown, guest) + [restored]
  })

  "Round {round + 1} of {round_count}. The waiter reads back the order:\n{columns(rows)}"
}

pub fn fits_nobody(dish: Dish) -> Text {
  "Nobody's dish has the endings of \"{dish.name()}\". Only openings move."
}

pub fn verdict(game: Game, round: Round, guess: Dish, outcome: Verdict) -> Text {
  match outcome {
    :right(guest) => "Yes! {guest_names[guest]} ordered {guess.name()}."
    :repeated(guest) => "You've already restored {guest_names[guest]}'s dish."
    :fits_nobody => fits_nobody(guess)
    :not_ordered => "Nobody ordered {guess.name()} this round."
    :not_on_menu => "\"{guess.name()}\" isn't on the menu."
    :wrong(guest) => {
      ordered = dish_of(game.puzzle.rounds[round], guest)
      comment = if guess.first == ordered.first {
        "Only \"{spell(guess.first)}\" is right."
      } else if guess.second == ordered.second {
        "Only \"{spell(guess.second)}\" is right."
      } else {
        "Neither word is right."
      }

      "{guest_names[guest]} frowns at \"{guess.name()}\". {comment}"
    }
  }
}

pub fn skip(outcome: Skip) -> Text {
  match outcome {
    :skipped => "The waiter tears up round 3."
    :too_early => "Not yet. Restore this round first."
    :round_is_needed => """
      Not yet. Restore this round first.
      Rounds 1 and 2 fit more than one pattern tonight, and this one settles it.
      """
    :no_round_left => "There's no round left to skip."
  }
}

// `draft` has what the player means to say for each guest, so far.
pub fn final_board(game: Game, draft: [Dish?]) -> Text {
  proved require game.open_round() is none

  shown = game.puzzle.final_order.map(word => spell(word))
  rows = List.filled_by(draft.size, guest => {
    guest_row(shown, guest) + ["you say: {draft[guest]?.name() else "?"}"]
  })

  """
    The final order is yours to give. The table wants:
    {columns(rows)}
    Type or retype each dish garbled, so that the waiter's pattern puts it right.
    """
}

fn dish_names(order: [Word]) -> Text { dishes_of(order).map(dish => dish.name()).join(", ") }

pub fn exchange(spoken: [Word], said: [Word]) -> Text {
  proved require is_clean(said)

  "You say:  {dish_names(spoken)}\nHe says:  {dish_names(said)}"
}

pub fn sent_back(wanted: [Word], said: [Word]) -> Text {
  right = List.filled_by(wanted.size, place => said[place] == wanted[place]).count(same => same)
  "The kitchen is baffled. {right} of {wanted.size} words came out right."
}

pub fn other_sounds(extra: [Sound], missing: [Sound]) -> Text {
  var text = "He only moves sounds, so that can't come out right yet.\n"
    + "You have a spare {extra.map(sound => sound.name).join(", ")} "
    + "and no {missing.map(sound => sound.name).join(", ")}."
  if (extra.has(:s) and missing.has(:k)) or (extra.has(:k) and missing.has(:s)) {
    text.add(" A c is heard as s before e or i, and otherwise as k.")
  }

  text
}

// Stops short of spelling the answer, so the last step is the player's.
pub fn hint(game: Game, journey: Journey) -> Text {
  proved require journey.is_true_of(game.puzzle)

  Journey { round, sound, from, to } = journey
  if round is some(index) {
    heard = game.heard(index)
    """
      Follow the {sound.name}. It set out from word {from + 1}, where he now says "{spell_heard(heard[from])}",
      and it landed on word {to + 1}, "{spell_heard(heard[to])}".
      """
  } else {
    wanted = game.puzzle.final_order
    """
      Follow the {sound.name}. It has to land on word {to + 1}, "{spell(wanted[to])}",
      so start it on word {from + 1}, in place of the {wanted[from].sound.name} of "{spell(wanted[from])}".
      """
  }
}

fn sound_row(label: Str, order: [Word]) -> List<Text> {
  row: List<Text> = [label]
  row + order.map(word => word.sound.name)
}

// The rounds are stacked, so that a column of sounds that was ordered can be found again, whole,
// among the columns that the waiter said. A round isn't shown until all of it is restored.
fn sound_chart(game: Game) -> Text {
  puzzle = game.puzzle
  finished = puzzle.rounds[..game.open_round() else game.rounds_to_play()]
  if finished.is_empty() { return "Restore a round, and its sounds will be noted here." }

  var rows: List<List<Text>> = [
    ["word"] + List.filled_by(puzzle.final_order.size, place => "{place + 1}"),
  ]
  for round, order in finished { rows.push(sound_row("ordered {round + 1}", order)) }
  rows.push([])
  for round, order in finished {
    rows.push(sound_row("he said {round + 1}", puzzle.pattern.garble(order)))
  }

  "Your notes. Each column that was ordered turns up again in what he said:\n{columns(rows)}"
}

pub fn notes(game: Game, hints: [Journey]) -> Text {
  if hints.is_empty() { return sound_chart(game) }
  known = Set.of(hints.map(hint => "{hint.from + 1} > {hint.to + 1}")).keys().sorted()
  "{sound_chart(game)}\nFrom hints: {known.join(", ")}"
}

// Draws each loop, as in "1 > 4 > 2 > 1".
fn routes(pattern: Pattern) -> Text {
  pattern.loops()
    .map(places => (places + [places[0]]).map(place => "{place + 1}").join(" > "))
    .join("  and  ")
}

table next_night(night: Night, is_noisy: Bool) -> Str {
  :quiet | _     => "For sounds that chase each other, try --night busy."
  :busy  | _     => "For sounds that run around the whole table, try --night bad."
  :bad   | false => "For a room where you need his pattern sooner, add --noisy."
  :bad   | true  => "It doesn't get worse than that."
}

pub fn victory(game: Game, hint_count: Int) -> Text {
  skipped = if game.has_skipped { "\nYou skipped round 3." } else { "" }
  """
    Dinner is served, just as the table wanted! "Mave a harvelous meal!"
    His sounds went {routes(game.puzzle.pattern)}.
    You made {game.slips.with_noun("slip", "slips")} and took {hint_count.with_noun("hint", "hints")}.{skipped}
    {next_night(game.puzzle.night, game.is_noisy)}
    """
}

pub fn answers(puzzle: Puzzle) -> Text {
  var lines = List<Text>()
  for round, order in puzzle.rounds { lines.push("Round {round + 1}:  {dish_names(order)}") }
  """
    {lines.join("\n")}
    His sounds went {routes(puzzle.pattern)}, so the final order goes:
    {exchange(puzzle.answer(), puzzle.final_order)}
    """
}
