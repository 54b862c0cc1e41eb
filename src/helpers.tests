// The setup that several files of tests share.
import ./dealer { deal }
import ./game { Game }
import ./menu { Dish }
import ./orders { dishes_of, order_of }
import ./puzzle { Puzzle }
import ./session { Session }
import ./words { Word }

pub fn words_of(text: Str) -> List<Word> {
  text.words().map(word => Word.read(word) else panic("the test's words can be read"))
}

pub fn dish_named(name: Str) -> Dish {
  [first, second] = words_of(name) else panic("the test's dish is two words")
  Dish { first, second }
}

pub fn menu_endings() -> List<Text> {
  Set.of(order_of(menu.dishes).map(word => word.ending)).keys()
}

// Returns a game whose first `count` rounds have been restored without a slip.
pub fn after_rounds(puzzle: Puzzle, count: Size, is_noisy: Bool) -> Game {
  var game = Game(puzzle, is_noisy)
  for round in 0..count {
    for dish in dishes_of(puzzle.rounds[round]) { _ = game.guess(round, dish) }
  }

  game
}

// These are the rounds of --night busy --seed 1, whose sounds go 1 > 4 > 2 and 3 > 5 > 6. The table
// then wants winter squash, mushroom risotto and jam doughnuts.
pub const busy_rounds: List<Text> = [
  "bacon sandwich, treacle tart, jelly beans",
  "hash browns, pecan pie, dried mango",
  "strawberry shortcake, fried rice, wild rice",
]

// Returns that night once its first `count` rounds have been typed.
pub fn busy_night_after(count: Size, is_noisy: Bool) -> Session {
  var session = Session(deal(:busy, 1), is_noisy)
  for line in busy_rounds[..count] { _ = session.reply(line) }
  session
}
