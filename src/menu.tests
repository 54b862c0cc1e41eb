import ./words { Sound }

fn endings() -> List<Text> {
  Set.of(dishes.map(dish => dish.first.ending) + dishes.map(dish => dish.second.ending)).keys()
}

test "every dish is spelled as the menu has it" { expect dishes.map(dish => dish.name()) == names }

test "a dish's endings fit no other dish" {
  for dish in dishes {
    expect dishes.count(other => other.has_endings_of(dish)) == 1
  }
}

test "every sound on every ending reads back as it was spelled" {
  for ending in endings() {
    for sound in Sound.all {
      word = Word { sound, ending }
      expect Word.read(spell(word)) == word
    }
  }
}

test "no ending is one that a wrong sound makes offensive" {
  risky = "ag ank ap ape astard ew ick id ig igger ike ink iss it itch ite itter ock og ook oon op "
    + "ore orn uck um unt urd ussy ut acker azed ing ip ipped ownie umpkin"
  for ending in endings() {
    expect not risky.words().any(stem => ending == stem or ending == "{stem}s")
  }
}
