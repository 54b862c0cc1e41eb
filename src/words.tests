test "a word splits after its whole opening sound" {
  expect Word.read("jelly") == Word { sound: :j, ending: "elly" }
  expect Word.read("cheese") == Word { sound: :ch, ending: "eese" }
  expect Word.read("strawberry") == Word { sound: :str, ending: "awberry" }
  expect Word.read("squash") == Word { sound: :skw, ending: "ash" }
}

test "a word is read by its sound and not by its letters" {
  expect Word.read("curry") == Word { sound: :k, ending: "urry" }
  expect Word.read("kurry") == Word.read("curry")
  expect Word.read("celery") == Word { sound: :s, ending: "elery" }
  expect Word.read("scallops") == Word { sound: :sk, ending: "allops" }
  expect Word.read("wheat") == Word { sound: :w, ending: "eat" }
  expect Word.read("gherkins") == Word { sound: :g, ending: "erkins" }
  expect Word.read("gerkins") == Word.read("gherkins")
}

test "a c is soft before e, i or y, and a g is always hard" {
  expect Word.read(each("cent", "cider", "cycle", "scent"))?.sound == :s
  expect Word.read(each("cat", "cot", "cut"))?.sound == :k
  expect Word.read(each("gem", "gin", "gym", "gum"))?.sound == :g
}

test "other spellings of a sound are heard as that sound" {
  (usual, other) = each(("noodle", "knoodle"), ("fudge", "phudge"), ("rice", "wrice"))
  expect Word.read(usual) is some(word) and Word.read(other) == word
}

test "a sound's name is accepted for it" {
  sound = each(Sound.all)
  ending = each("am", "elly")
  expect Word.read("{sound.name}{ending}") == Word { sound, ending }
}

test "a word needs both a known sound and an ending" {
  expect Word.read(each("", "apple", "str", "squ", "xqelly", "éclair")) is none
}

test "a moved sound is spelled so that it keeps its sound" {
  expect Word { sound: :k, ending: "elly" }.spelling() == "kelly"
  expect Word { sound: :k, ending: "am" }.spelling() == "cam"
  expect Word { sound: :g, ending: "ips" }.spelling() == "ghips"
  expect Word { sound: :sk, ending: "eans" }.spelling() == "skeans"
}

test "any text is read or refused" (text: Text) {
  if Word.read(text) is some(word) { expect text.ends_with(word.ending) }
}
