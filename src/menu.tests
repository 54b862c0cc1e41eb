fn endings() -> List<Text> {
  Set.of(dishes.map(dish => dish.first.ending) + dishes.map(dish => dish.second.ending)).keys()
}

test "every dish is spelled as the menu has it" { expect dishes.map(dish => dish.name()) == names }

test "a dish's endings fit no other dish" {
  for dish in dishes {
    expect dishes.count(other => other.has_endings_of(dish)) == 1
  }
}

test "every sound on every ending reads back as it was spelled" {
  for ending in endings() {
    for sound in Sound.all {
      word = Word { sound, ending }
      expect Word.read(spell(word)) == word
    }
  }
}

test "no ending is one that a wrong sound makes offensive" {
  risky = "ag ank ap ape astard ew ick id ig igger ike ink iss it itch ite itter ock og ook oon op "
    + "ore orn uck um unt urd ussy ut acker azed ing ip ipped ownie umpkin"
  for ending in endings() {
    expect not risky.words().any(stem => ending == stem or ending == "{stem}s")
  }
}

// Add an ending here only after reading it with every sound, and listing in barred.stet any slur or
// obscenity that it makes.
const vetted_endings = """
  ab abbage achos acon acos affles aised ake aked akes alad allops alls almon alnut am ambled
  anana andwich ango anilla arlic arrot art ash ashed asta auliflower ausage awberry each eacle
  ead eam eamed eans eanut eared ears eas eat ecan eef eek een eese eet eggie elery elgian elly
  elon elt emon ench ennel entil eppers erkins erry esto ice icken ickled icy ie ied ies ild illed
  ime innamon inter isotto isque oached oast obbler obster ocolate offee ofu oked olls oney onge
  ontons oodle oodles orbet ork ortcake otatoes otch oth oucester oughnuts oup ousse outed outons
  ow owder owns udding ueberry uffed uffins uffs uit umble umplings una urger urkey urry ushroom
  ustard utter
  """

// A failure lists the words to read.
test "every ending has been read with every sound" {
  unread = endings().filter(ending => not vetted_endings.words().has(ending))
  expect unread.flat_map(ending => Sound.all.map(sound => spell(Word { sound, ending }))) == []
}
