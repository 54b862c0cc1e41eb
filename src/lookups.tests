// Checks lookups from the typed line to the printed reply.
import ./puzzle { deal }
import ./session { Session }
import ./words { Word }

// Dishes are drowned here, so a line that's taken for a guess can cost a slip.
fn in_a_noisy_round() -> Session {
  var session = Session(deal(:busy, 1), is_noisy: true)
  _ = session.reply("bacon sandwich, treacle tart, jelly beans")
  session
}

test "any letters that can open a typed word look up that word's sound" {
  var session = in_a_noisy_round()
  letters = " b c d f g h j k l m n p q r s t u v w x z".split(' ').list()  // The first is empty.
  for a in letters {
    for b in letters {
      for c in letters {
        if Word.read("{a}{b}{c}am") is some(word) and word.ending == "am" {
          expect session.reply("menu {a}{b}{c}") == session.reply("menu {word.sound.name}")
          expect session.reply("menu w {a}{b}{c}") == session.reply("menu w {word.sound.name}")
        }
      }
    }
  }
}

table Term       | text: Str    | is_sound: Bool {
  sound_name     | "kr"         | true
  sound_spelling | "wh"         | true
  unknown_sound  | "x"          | false
  word           | "soup"       | false
  right_dish     | "pecan pie"  | false
  wrong_dish     | "lemon tart" | false
}

type Terms = List<Term> where 1 <= it.size <= 4

test "a line that starts with menu is free, and is a lookup or says how to make one" (
  terms: Terms,
) {
  var session = in_a_noisy_round()
  reply = session.reply("menu {terms.map(term => term.text).join(" ")}")
  expect session == in_a_noisy_round()
  if terms.size <= 2 and terms.all(term => term.is_sound) {
    expect not reply.contains("Nothing on that line was counted.")
  } else {
    expect reply == """
      Look up one or two of the menu's sounds, as in "menu k ch" or "menu ? ch".
      Nothing on that line was counted.
      """
  }
}
