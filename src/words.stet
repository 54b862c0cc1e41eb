// Words, split into an opening sound and an ending, and how they're read and spelled.

// A case's name is the sound, as the player sees it. Some sounds are spelled another way before
// e, i or y, where a c or a g would be read as soft.
pub table Sound | letters: Str | before_e_or_i: Str {
  b             | "b"          | "b"
  bl            | "bl"         | "bl"
  br            | "br"         | "br"
  ch            | "ch"         | "ch"
  d             | "d"          | "d"
  dr            | "dr"         | "dr"
  f             | "f"          | "f"
  fl            | "fl"         | "fl"
  fr            | "fr"         | "fr"
  g             | "g"          | "gh"
  gl            | "gl"         | "gl"
  gr            | "gr"         | "gr"
  h             | "h"          | "h"
  j             | "j"          | "j"
  k             | "c"          | "k"
  kl            | "cl"         | "cl"
  kr            | "cr"         | "cr"
  l             | "l"          | "l"
  m             | "m"          | "m"
  n             | "n"          | "n"
  p             | "p"          | "p"
  pl            | "pl"         | "pl"
  pr            | "pr"         | "pr"
  r             | "r"          | "r"
  s             | "s"          | "s"
  sh            | "sh"         | "sh"
  sk            | "sc"         | "sk"
  skr           | "scr"        | "scr"
  skw           | "squ"        | "squ"
  sl            | "sl"         | "sl"
  sm            | "sm"         | "sm"
  sn            | "sn"         | "sn"
  sp            | "sp"         | "sp"
  spr           | "spr"        | "spr"
  st            | "st"         | "st"
  str           | "str"        | "str"
  sw            | "sw"         | "sw"
  t             | "t"          | "t"
  th            | "th"         | "th"
  tr            | "tr"         | "tr"
  v             | "v"          | "v"
  w             | "w"          | "w"
}

pub data Word { sound: Sound, ending: Text }

const vowels = ascii_set("aeiouy")

fn softens_c_and_g(ending: Str) -> Bool { ending.get(0) is some('e' | 'i' | 'y') }

fn sound_of(letters: Str, ending: Str) -> Sound? {
  match letters {
    "c" | "sc" if softens_c_and_g(ending) => :s
    "gh" => :g
    "kn" => :n
    "ph" => :f
    "wh" => :w
    "wr" => :r
    else => Sound.from_name(letters) else Sound.all.first_where(sound => sound.letters == letters)
  }
}

// Reads a sound's name or any of its spellings. With no ending to soften it, a c is hard.
pub fn Sound.read(letters: Str) -> Sound? { sound_of(letters, "") }

// Splits a lower-case word before its first vowel. Returns none unless a known sound opens it.
pub fn Word.read(text: Str) -> Word? {
  // The u of "squ" belongs to the sound.
  split = if text.starts_with("squ") { 3 } else { try text.find_in(vowels) }
  ending = text[split..]
  if ending.is_empty() { return none }
  Word { sound: try sound_of(text[..split], ending), ending }
}

// Spells the word as it sounds, so the k of "curry" makes "kelly" and not "celly".
pub fn Word.spelling(self) -> Text {
  letters = if softens_c_and_g(@ending) { @sound.before_e_or_i } else { @sound.letters }
  "{letters}{@ending}"
}
