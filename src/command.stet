// Reads a line that the player typed.
import ./menu { Dish }
import ./orders { dishes_of }
import ./words { Sound, Word }

// Each name starts with a vowel, so it can't be mistaken for a word of a dish.
pub const guest_names: List<Text> = ["Ada", "Eli", "Ivy", "Uma"]

pub type Command =
  | dishes(List<Dish>)
  | hint
  | notes
  | look
  | menu
  | look_up(first: Sound?, second: Sound?)
  | skip
  | help
  | give_up
  | quit
  | unknown_word(Text)
  | half_a_dish
  | not_a_lookup

// Only the letters a to z are kept, so a word is safe to print back.
fn letters_and_spaces(line: Str) -> Text {
  var kept = ""
  for byte in line.bytes {
    kept.push(if byte.is_letter() { byte.lower_ascii() } else { ' ' })
  }

  kept
}

fn words_that_count(cleaned: Str) -> List<Str> {
  cleaned.words()
    .filter(word => word != "and" and not guest_names.any(name => name.equals_no_case_ascii(word)))
}

// Returns whether a ? or a * comes between the words of a line that has two.
fn is_split_by_wildcard(line: Str) -> Bool {
  "?*".bytes.any(
    mark => line.split(mark).all(part => words_that_count(letters_and_spaces(part)).size < 2)
  )
}

// Case, numbers, punctuation, "and" and guests' names are ignored, so a row can be typed as it's
// shown. The only marks that count are a lookup's wildcard, and a ? by itself.
pub fn parse(line: Str) -> Command {
  cleaned = letters_and_spaces(line)
  typed = words_that_count(cleaned)

  match typed {
    [] if line.contains("?") => return :help
    [] | ["look"] => return :look
    ["hint"] => return :hint
    ["notes"] => return :notes
    ["menu"] => return :menu
    ["menu", a] if Sound.read(a) is some(sound) => return if is_split_by_wildcard(line) {
      :look_up(none, sound)
    } else {
      :look_up(sound, none)
    }
    ["menu", a, b] if (Sound.read(a), Sound.read(b)) is (some(first), some(second)) =>
      return :look_up(first, second)
    ["menu", ..] => return :not_a_lookup
    ["skip"] => return :skip
    ["help"] => return :help
    ["give", "up"] => return :give_up
    ["quit" | "exit"] => return :quit
    else => {}
  }

  var words = List<Word>()
  for text in typed { words.push(Word.read(text) else return :unknown_word(text)) }
  if words.size % 2 != 0 { return :half_a_dish }
  :dishes(dishes_of(words))
}
