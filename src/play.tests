// Plays generated nights, mistakes and all, beside a plain model that's written from README.md and
// NOTES.md. The model takes the puzzle and the spelling from the program, and none of its rules.
import ./dealer { deal }
import ./menu { Dish, spell }
import ./plain_fitting { fitting_patterns }
import ./plain_noise { plain_loss }
import ./puzzle { Night, Puzzle }
import ./session { Session }
import ./words { Word }

const names: List<Text> = ["Ada", "Eli", "Ivy", "Uma"]
const final_stage = 3  // Stages 0 to 2 are the rounds.

type Model {
  puzzle: Puzzle,
  is_noisy: Bool = false,
  stage: Size = 0,
  typed: Map<Int, Word> = Map(),  // This has the stage's restored or drafted words, by place.
  hinted: Set<(Size, Int)> = Set(),
  slips: Int = 0,
  has_skipped: Bool = false,
  is_won: Bool = false,
}

fn Model.size(self) -> Size { @puzzle.final_order.size }

// Returns the word that the player has to type for this place.
fn Model.right_word(self, stage: Size, place: Int) -> Word {
  if stage < final_stage { return @puzzle.rounds[stage][place] }
  wanted = @puzzle.final_order
  Word { sound: wanted[@puzzle.pattern.destinations[place]].sound, ending: wanted[place].ending }
}

fn Model.is_right(self, place: Int) -> Bool { @typed.get(place) == @right_word(@stage, place) }

fn Model.is_drowned(self, place: Int) -> Bool {
  if not @is_noisy or @stage == final_stage or @typed.has(place) { return false }
  lost = plain_loss(@puzzle, @stage, place / 2)
  lost is :both_endings or (lost is :first_ending and place % 2 == 0)
}

// Returns a word of the round as the player hears it, or one of the final order as it's wanted.
fn Model.shown_word(self, place: Int) -> Text {
  if @stage == final_stage { return spell(@puzzle.final_order[place]) }
  ordered = @puzzle.rounds[@stage]
  said = Word { ..ordered[place], sound: ordered[@puzzle.pattern.sources[place]].sound }
  if @is_drowned(place) { "{said.sound.name}~" } else { spell(said) }
}

type Attempt { guest: Size, first: Word, second: Word }

fn Attempt.text(self) -> Text { "{spell(@first)} {spell(@second)}" }

fn Model.right_attempt(self, stage: Size, guest: Size) -> Attempt {
  Attempt { guest, first: @right_word(stage, 2 * guest), second: @right_word(stage, 2 * guest + 1) }
}

fn Model.keep(edit self, attempt: Attempt) {
  @typed[2 * attempt.guest] = attempt.first
  @typed[2 * attempt.guest + 1] = attempt.second
}

// While a dish is drowned, this answers a wrong guess without the endings of one that's shown
// whole.
fn Model.check_unmatched_guess(edit self, attempt: Attempt, line: Str) {
  if menu.dishes.has(Dish { first: attempt.first, second: attempt.second }) {
    expect line == "Nobody ordered {attempt.text()} this round."
    @slips += 1
  } else {
    expect line == "\"{attempt.text()}\" isn't on the menu."
  }
}

fn Model.check_guesses(edit self, attempts: [Attempt], reply: Str) {
  for at, attempt in attempts {
    line = reply.lines()[at]
    name = names[attempt.guest]
    if @typed.has(2 * attempt.guest) {
      expect line == "You've already restored {name}'s dish."
    } else if attempt == @right_attempt(@stage, attempt.guest) {
      expect line == "Yes! {name} ordered {attempt.text()}."
      @keep(attempt)
    } else if @is_drowned(2 * attempt.guest) {
      @check_unmatched_guess(attempt, line)
    } else {
      right = @right_attempt(@stage, attempt.guest)
      expect line.starts_with("{name} frowns at \"{attempt.text()}\".")
      expect line.contains("Only \"{spell(attempt.first)}\"") == (attempt.first == right.first)
      expect line.contains("Only \"{spell(attempt.second)}\"") == (attempt.second == right.second)
      @slips += 1
    }
  }

  expect reply.contains("Your notes") == (@typed.size == @size())
  if @typed.size == @size() {
    @stage += 1
    @typed = Map()
  }
}

fn Model.check_order(edit self, attempts: [Attempt], reply: Str) {
  for attempt in attempts { @keep(attempt) }
  sounds = @typed.values().map(word => word.sound.name).sorted()
  has_the_sounds = sounds == @puzzle.final_order.map(word => word.sound.name).sorted()
  right = @typed.keys().count(place => @is_right(place))
  @is_won = right == @size()
  is_slip = has_the_sounds and not @is_won
  if is_slip { @slips += 1 }

  expect reply.contains("Dinner is served") == @is_won
  expect reply.contains("{right} of {@size()} words came out right.") == is_slip
  expect reply.contains("You have a spare") == (@typed.size == @size() and not has_the_sounds)
}

fn Model.check_hint(edit self, reply: Str) {
  opening = if @stage < final_stage { "set out from" } else { "start it on" }
  places = List.filled_by(@size(), place => Int(place))
  [from] = places.filter(place => reply.contains("{opening} word {place + 1},")) else {
    panic("a hint names the word that its sound starts on")
  }

  expect not @is_right(from)
  expect reply.starts_with("Follow the {@right_word(@stage, from).sound.name}.")
  to = @puzzle.pattern.destinations[from]
  expect reply.contains(" on word {to + 1}, \"{@shown_word(to)}\"")
  expect reply.contains(" \"{@shown_word(from)}\"") and reply.count("\"") == 4

  // A hint is only repeated when there's no new one to give.
  if @hinted.has((@stage, from)) {
    expect places.all(place => @is_right(place) or @hinted.has((@stage, place)))
  }

  @hinted.add((@stage, from))
}

fn Model.check_skip(edit self, reply: Str) {
  if @stage < 2 {
    expect reply == "Not yet. Restore this round first."
  } else if @stage == final_stage {
    expect reply == "There's no round left to skip."
  } else if fitting_patterns(@puzzle.pattern, @puzzle.rounds[..2]).size > 1 {
    expect reply.starts_with("Not yet. Restore this round first.\nRounds 1 and 2 fit more than one")
  } else {
    @has_skipped = true
    @stage = final_stage
    @typed = Map()
    board =
      reply.strip_prefix("The waiter tears up round 3.\n\n") else panic("the round is torn up")
    @check_board(board)
  }
}

// The board has what the waiter said or the table wants, and gives away no dish that wasn't typed.
fn Model.check_board(self, board: Str) {
  is_round = @stage < final_stage
  shown = List.filled_by(@size(), place => @shown_word(place))
  expect board.starts_with(if is_round { "Round {@stage + 1} of 3." } else { "The final order" })
  for at in 0..@size() by 2 {
    label = if is_round { "=" } else { "you say:" }
    dish: Text = if @typed.has(at) { "{spell(@typed[at])} {spell(@typed[at + 1])}" } else { "?" }
    expect board.lines()[1 + at / 2].words().list().join(" ")
      == "{names[at / 2]} {at + 1} {shown[at]} {at + 2} {shown[at + 1]} {label} {dish}"
  }
}

fn Model.say(edit self, edit session: Session, attempts: [Attempt]) -> Text {
  reply = session.reply(attempts.map(attempt => attempt.text()).join(", "))
  if @stage < final_stage { @check_guesses(attempts, reply) } else { @check_order(attempts, reply) }
  reply
}

fn Model.right_attempts(self) -> List<Attempt> {
  List.filled_by(@size() / 2, guest => @right_attempt(@stage, guest))
}

// Restores every round before this stage, without a mistake.
fn Model.play_to(edit self, edit session: Session, stage: Size) {
  while @stage < stage { _ = @say(edit session, @right_attempts()) }
}

type Place = Size where it < 8
type Stage = Size where it <= final_stage

// A place past the end of a small table counts on from its start.
type Step =
  | right_dish(Place)
  | borrowed_sound(Place, from: Place)
  | traded_sounds(Place, Place)  // This gives the whole table's dishes on one line.
  | dish_of_another_stage(Place, Stage)
  | hint
  | notes
  | skip

type Steps = List<Step> where it.size <= 24

fn Model.take_step(edit self, edit session: Session, step: Step) -> Text {
  var words = List.filled_by(@size(), place => @right_word(@stage, place))
  var guests = List.filled_by(@size() / 2, guest => Size(guest))
  match step {
    :right_dish(place) => guests = [place % @size() / 2]
    :borrowed_sound(place, from) => {
      words[place % @size()].sound = @right_word(@stage, from % @size()).sound
      guests = [place % @size() / 2]
    }
    :traded_sounds(a, b) => {
      words[a % @size()].sound = @right_word(@stage, b % @size()).sound
      words[b % @size()].sound = @right_word(@stage, a % @size()).sound
    }
    :dish_of_another_stage(place, stage) => {
      other: Size = if stage == @stage { (stage + 1) % 4 } else { stage }
      attempt = @right_attempt(other, place % @size() / 2)
      reply = session.reply(attempt.text())
      if guests.any(guest => @is_drowned(2 * guest)) {
        @check_unmatched_guess(attempt, reply)
      } else {
        expect reply.starts_with("Nobody's dish")
      }

      return reply
    }
    :hint => {
      reply = session.reply("hint")
      @check_hint(reply)
      return reply
    }
    :notes => {
      reply = session.reply("notes")
      charted = if @has_skipped { 2 } else { @stage }
      expect reply.count("  ordered ") == charted and reply.count("  he said ") == charted
      return reply
    }
    :skip => {
      reply = session.reply("skip")
      @check_skip(reply)
      return reply
    }
  }

  @say(edit session, guests.map(guest => Attempt {
    guest,
    first: words[2 * guest],
    second: words[2 * guest + 1],
  }))
}

test "a night goes as the plain model says" (night: Night, seed: Int, start: Stage, steps: Steps) {
  puzzle = deal(night, seed)
  is_noisy = each(false, true)
  var model = Model { puzzle, is_noisy }, session = Session(puzzle, is_noisy), reply = ""
  model.play_to(edit session, start)
  for step in steps {
    model.check_board(session.reply("look"))
    reply = model.take_step(edit session, step)
    expect session.is_over == model.is_won
    if model.is_won { break }
  }

  // Whatever went before, the night can still be won.
  while not model.is_won { reply = model.say(edit session, model.right_attempts()) }
  slips = model.slips.with_noun("slip", "slips")
  expect reply.contains("You made {slips} and took {model.hinted.size.with_noun("hint", "hints")}.")
  expect reply.contains("You skipped round 3.") == model.has_skipped
  expect session.is_over
}

test "after a skip, no board or chart shows a dish of round 3, until I give up" (
  night: Night,
  seed: Int,
  before: Steps,
  after: Steps,
) {
  puzzle = deal(night, seed)
  is_noisy = each(false, true)
  var model = Model { puzzle, is_noisy }, session = Session(puzzle, is_noisy)
  model.play_to(edit session, 2)
  chart = session.reply("notes")
  dishes = model.right_attempts().map(attempt => attempt.text())
  for step in before.first_items(3) + [Step.skip] + after {
    _ = model.take_step(edit session, step)
    if model.is_won { return }
    if not model.has_skipped { continue }
    board = session.reply("look")
    model.check_board(board)
    expect not dishes.any(dish => board.contains(dish))
    expect session.reply("notes").cut_text("\nFrom hints: ").0 == chart
  }

  expect session.reply("give up").contains("Round 3:  {dishes.join(", ")}\n")
}

test "whichever words of the final order are wrong, the hints are about just those" {
  puzzle = deal(:busy, 1)
  var model = Model { puzzle }, session = Session(puzzle, is_noisy: false)
  model.play_to(edit session, final_stage)

  // Each bit stands for a word that's given a v, which this table's order doesn't have.
  wrong_bits = each(1..64)
  wrong = List.filled_by(6, place => Int(place)).filter(place => ((wrong_bits >> place) & 1) == 1)
  var attempts = model.right_attempts()
  for place in wrong {
    edit attempt = attempts[place / 2]
    if place % 2 == 0 { attempt.first.sound = :v } else { attempt.second.sound = :v }
  }

  _ = model.say(edit session, attempts)
  for _ in 0..=wrong.size { model.check_hint(session.reply("hint")) }
  expect model.hinted.keys().map(((_, place)) => place).sorted() == wrong
}

// These can share a line with a right dish.
table Stray       | text: Str {
  nothing         | ""
  half_a_dish     | "toast"
  unreadable_word | "apple pie"
  nobodys_dish    | "boiled boots"
}

test "a right dish is counted, or else the reply says that it wasn't" (
  night: Night,
  seed: Int,
  place: Place,
) {
  puzzle = deal(night, seed)
  is_noisy = each(false, true)
  var model = Model { puzzle, is_noisy }, session = Session(puzzle, is_noisy)
  model.play_to(edit session, each(0..=final_stage))
  attempt = model.right_attempt(model.stage, place % model.size() / 2)
  stray = each(Stray.all).text
  reply = session.reply(each("{attempt.text()}, {stray}", "{stray}, {attempt.text()}"))
  if not reply.contains("Nothing on that line was counted.") { model.keep(attempt) }
  model.check_board(session.reply("look"))
}
