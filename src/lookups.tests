// Checks lookups from the typed line to the printed reply.
import ./command { parse }
import ./helpers { busy_night_after }
import ./menu
import ./session { Session }
import ./words { Sound, Word }

test "the menu is searched by one or two sounds' names" {
  sound = each(Sound.all)
  expect parse("menu {sound.name}") == :look_up(sound, none)
  expect parse("Menu K~ {sound.name}~") == :look_up(:k, sound)
}

test "a lookup takes a sound's spellings too, and a c in one is always hard" {
  expect parse("menu c") == :look_up(:k, none)
  expect parse("menu c k") == :look_up(:k, :k)
  expect parse("menu s c") == :look_up(:s, :k)
  expect parse("menu sc squ") == :look_up(:sk, :skw)
}

test "any other line that starts with menu is refused" {
  expect parse(each("menu soup", "menu soup c", "menu s soup", "menu s t p")) == :not_a_lookup
}

test "dishes are looked up by whole sounds, and listed alphabetically" {
  var session = busy_night_after(0, is_noisy: false)
  expect session.reply("menu k")
    == "First word k, second word any:\n  carrot cake\n  cauliflower cheese"
  expect session.reply("menu w") == """
    First word w, second word any:
      walnut crumble
      wheat croutons
      wild rice
      winter squash
    """
  expect session.reply("menu w kr")
    == "First word w, second word kr:\n  walnut crumble\n  wheat croutons"
  (first, second) = each(("w", "k"), ("kr", "w"))
  expect session.reply("menu {first} {second}")
    == "First word {first}, second word {second}:\nNo dish on the menu opens like that."
}

test "a lookup takes the menu's own spellings" {
  var session = busy_night_after(0, is_noisy: false)
  expect session.reply("menu cr").ends_with("  crab cakes\n  cream puffs")
  expect session.reply("menu w squ").ends_with("  winter squash")
}

test "a wildcard before a sound looks it up as the second word's" {
  var session = busy_night_after(0, is_noisy: false)
  expect session.reply("menu ? br") == """
    First word any, second word br:
      banana bread
      fennel broth
      garlic bread
      hash browns
      scotch broth
    """
}

// Dishes are drowned here, so a line that's taken for a guess can cost a slip.
fn in_a_noisy_round() -> Session { busy_night_after(1, is_noisy: true) }

test "any letters that can open a typed word look up that word's sound" {
  var session = in_a_noisy_round()
  letters = " b c d f g h j k l m n p q r s t u v w x z".split(' ').list()  // The first is empty.
  for a in letters {
    for b in letters {
      for c in letters {
        if Word.read("{a}{b}{c}am") is some(word) and word.ending == "am" {
          expect session.reply("menu {a}{b}{c}") == session.reply("menu {word.sound.name}")
          expect session.reply("menu w {a}{b}{c}") == session.reply("menu w {word.sound.name}")
        }
      }
    }
  }
}

table Term       | text: Str    | is_sound: Bool {
  sound_name     | "kr"         | true
  sound_spelling | "wh"         | true
  unknown_sound  | "x"          | false
  word           | "soup"       | false
  right_dish     | "pecan pie"  | false
  wrong_dish     | "lemon tart" | false
}

type Terms = List<Term> where 1 <= it.size <= 4

test "a line that starts with menu is free, and is a lookup or says how to make one" (
  terms: Terms,
) {
  var session = in_a_noisy_round()
  reply = session.reply("menu {terms.map(term => term.text).join(" ")}")
  expect session == in_a_noisy_round()
  if terms.size <= 2 and terms.all(term => term.is_sound) {
    expect not reply.contains("Nothing on that line was counted.")
  } else {
    expect reply == """
      Look up one or two of the menu's sounds, as in "menu k ch" or "menu ? ch".
      Nothing on that line was counted.
      """
  }
}

// Each of `first` and `second` is a sound's name, or "any".
fn check_lookup(reply: Str, first: Str, second: Str) {
  var fitting = List<Text>()
  for dish in menu.dishes {
    if first != "any" and first != dish.first.sound.name { continue }
    if second != "any" and second != dish.second.sound.name { continue }
    fitting.push("  {dish.name()}")
  }

  if fitting.is_empty() { fitting.push("No dish on the menu opens like that.") }
  expect reply == "First word {first}, second word {second}:\n{fitting.sorted().join("\n")}"
}

test "every lookup says what was asked, and lists just the dishes that fit" {
  var session = in_a_noisy_round()
  name = each(Sound.all).name
  check_lookup(session.reply("menu {name}"), name, "any")
  check_lookup(session.reply("menu ? {name}"), "any", name)
  for other in Sound.all {
    check_lookup(session.reply("menu {name} {other.name}"), name, other.name)
  }

  expect session == in_a_noisy_round()
}

table Filler    | text: Str {
  question_mark | "?"
  star          | "*"
  space         | " "
  tilde         | "~"
  number        | "2"
  ellipsis      | "…"
  guest         | " Ada "
  conjunction   | " and "
}

type Gap = List<Filler> where it.size <= 4

fn filled(gap: Gap) -> Text {
  if gap.is_empty() { " " } else { gap.map(filler => filler.text).join("") }
}

test "only a wildcard between menu and a lone sound changes what's looked up" (
  before: Gap,
  between: Gap,
  after: Gap,
) {
  var session = in_a_noisy_round()
  name = each("br", "m", "n", "d")  // The last three are also letters of the line's other words.
  line = "{filled(before)}Menu{filled(between)}{name}{filled(after)}"
  if between.has(:question_mark) or between.has(:star) {
    check_lookup(session.reply(line), "any", name)
  } else {
    check_lookup(session.reply(line), name, "any")
  }

  check_lookup(session.reply("{line}p"), name, "p")
}
