// One night's conversation: takes the player's lines, and returns the replies. It uses no ports.
import ./command
import ./game { Game, Round }
import ./menu { Dish }
import ./narration
import ./puzzle { Puzzle }

pub type Session { game: Game, pub readonly is_over: Bool = false }

pub fn Session.new(take puzzle: Puzzle) -> Session { Session { game: Game(puzzle) } }

// Returns what the player has to answer now.
pub fn Session.question(self) -> Text {
  match @game.open_round() {
    some(round) => narration.board(@game, round)
    none => "Every dish is restored."
  }
}

pub fn Session.reply(edit self, line: Str) -> Text {
  match command.parse(line) {
    :dishes(dishes) =>
      @guess(@game.open_round() else panic("the night ends with its last round"), dishes)
    :look => @question()
    :menu => narration.whole_menu()
    :help => narration.help
    :unknown_word(word) => narration.unknown_word(word)
    :half_a_dish => narration.half_a_dish
    :quit => {
      @is_over = true
      narration.goodbye
    }
  }
}

// The whole line answers one round, so a dish after the one that ends it can't count in the next.
fn Session.guess(edit self, round: Round, dishes: [Dish]) -> Text {
  restored_before = @game.restored.size
  var lines = List<Text>()
  for dish in dishes {
    verdict = @game.guess(round, dish)
    lines.push(narration.verdict(@game, round, dish, verdict))
  }

  if @game.restored.size > restored_before { lines.push("\n{@question()}") }
  @is_over = @game.open_round() is none
  lines.join("\n")
}
