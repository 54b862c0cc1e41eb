const jelly_beans = Dish {
  first: Word { sound: :j, ending: "elly" },
  second: Word { sound: :b, ending: "eans" },
}

test "a dish may be typed loosely" {
  line = each("jelly beans", "  JELLY\tBeans!\r", "Ada  1 jelly  2 beans", "\"jelly-beans\"")
  expect parse(line) == :dishes([jelly_beans])
}

test "a line may hold several dishes" {
  line = each("jelly beans, jelly beans", "jelly beans jelly beans")
  expect parse(line) == :dishes([jelly_beans, jelly_beans])
}

test "commands, and lines that aren't dishes" {
  expect parse(each("", " ", "look")) == :look
  expect parse(each("?", "Help")) == :help
  expect parse("Give up") == :give_up
  expect parse(each("quit", "exit")) == :quit
  expect parse(each("jelly", "jelly beans toast")) == :half_a_dish
  expect parse("apple pie") == :unknown_word("apple")
}

test "characters outside ASCII are dropped like punctuation" {
  expect parse(each("“jelly beans”", "jelly\u{a0}beans\u{202e}")) == :dishes([jelly_beans])
}

// No garbled dish may be taken for a command, a guest's name or other sounds.
test "whatever the waiter says can be typed back" {
  for dish in menu.dishes {
    for sound in words.Sound.all {
      said = Dish { first: Word { ..dish.first, sound }, second: Word { ..dish.second, sound } }
      expect parse(said.name()) == :dishes([said])
    }
  }
}

test "every guest's name is ignored" {
  expect parse("{each("Ada", "ELI", "ivy", "Uma")}: jelly beans") == :dishes([jelly_beans])
}

test "skip is a command only when it has no other word with it" {
  expect parse(each("skip", "SKIP!", "skip 3")) == :skip
  expect parse(each("skip round", "skip round 3", "skip skip")) is :dishes([_])
  expect parse("skip jelly beans") == :half_a_dish
}

type Position = Size where it < 6

test "\"and\" and guests' names change no line, wherever they're put" (positions: List<Position>) {
  line = each(
    "",
    "?",
    "hint",
    "skip 3",
    "give up",
    "menu",
    "menu ?",
    "menu d",
    "menu ? d",
    "menu n *",
    "menu h br",
    "menu soup",
    "jelly",
    "jelly beans treacle tart",
  )
  ignored = each("and", "AND,", "Eli")
  var pieces = line.words().list()
  for position in positions { pieces.insert(position % (pieces.size + 1), ignored) }
  expect parse(pieces.join(" ")) == parse(line)
}

test "only the whole word \"and\" is ignored" {
  expect parse("andes mints") == :unknown_word("andes")
  expect parse("band sandwich") is :dishes([dish]) and dish.name() == "band sandwich"
}
