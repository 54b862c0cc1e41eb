import ./helpers { menu_endings }

test "every dish is spelled as the menu has it" { expect dishes.map(dish => dish.name()) == names }

test "a dish's endings fit no other dish" {
  for dish in dishes {
    expect dishes.count(other => other.has_endings_of(dish)) == 1
  }
}

test "every sound on every ending reads back as it was spelled" {
  for ending in menu_endings() {
    for sound in Sound.all {
      word = Word { sound, ending }
      expect Word.read(spell(word)) == word
    }
  }
}
