// Reads a line that the player typed.
import ./menu { Dish }
import ./orders { dishes_of }
import ./words { Sound, Word }

// Each name starts with a vowel, so it can't be mistaken for a word of a dish.
pub const guest_names: List<Text> = ["Ada", "Eli", "Ivy", "Uma"]

pub type Command =
  | dishes(List<Dish>)
  | hint
  | notes
  | look
  | menu
  | look_up(first: Sound?, second: Sound?)
  | skip
  | help
  | give_up
  | quit
  | unknown_word(Text)
  | half_a_dish
  | not_a_lookup

const letters = ascii_set_where(byte => byte is 'a'..='z')

fn is_ignored(word: Str) -> Bool {
  word == "and" or guest_names.any(name => name.equals_no_case_ascii(word))
}

// What counts in a line.
type Typed {
  words: List<Str> = [],  // These have only the letters a to z, so they're safe to print back.
  has_wildcard_before_last: Bool = false,  // One comes between the last word and the one before.
}

// Goes through a lower-case line, taking a gap and then a word each time.
fn scan(line: Str) -> Typed {
  var typed = Typed {}, has_passed_wildcard = false, rest = line
  while rest.find_in(letters) is some(start) {
    end = rest.skip(start, letters)
    (gap, word) = (rest[..start], rest[start..end])
    rest = rest[end..]
    if gap.bytes.any(byte => byte is '?' | '*') { has_passed_wildcard = true }
    if is_ignored(word) { continue }
    typed.words.push(word)
    typed.has_wildcard_before_last = has_passed_wildcard
    has_passed_wildcard = false
  }

  typed
}

// Reads the words after "menu". A wildcard just before a lone sound stands for the dish's first
// word, so that sound is the second word's. Any other wildcard is ignored.
fn parse_lookup(sounds: [Str], has_wildcard_before_last: Bool) -> Command {
  match sounds {
    [a] if Sound.read(a) is some(sound) => if has_wildcard_before_last {
      :look_up(none, sound)
    } else {
      :look_up(sound, none)
    }
    [a, b] if (Sound.read(a), Sound.read(b)) is (some(first), some(second)) =>
      :look_up(first, second)
    else => :not_a_lookup
  }
}

fn parse_dishes(typed: [Str]) -> Command {
  var words = List<Word>()
  for text in typed { words.push(Word.read(text) else return :unknown_word(text)) }
  if words.size % 2 != 0 { return :half_a_dish }
  :dishes(dishes_of(words))
}

// Case, numbers, punctuation, "and" and guests' names are ignored, so a row can be typed as it's
// shown. The only marks that count are a lookup's wildcard, and a ? by itself.
pub fn parse(line: Str) -> Command {
  lowered = line.lower_ascii()
  typed = scan(lowered)
  match typed.words {
    [] if line.contains("?") => :help
    [] | ["look"] => :look
    ["hint"] => :hint
    ["notes"] => :notes
    ["menu"] => :menu
    ["menu", ..] => parse_lookup(typed.words[1..], typed.has_wildcard_before_last)
    ["skip"] => :skip
    ["help"] => :help
    ["give", "up"] => :give_up
    ["quit" | "exit"] => :quit
    else => parse_dishes(typed.words)
  }
}
