// The built-in menu.
import ./words { Sound, Word }

pub data Dish { first: Word, second: Word }

// Before you add or change a dish:
// - Give it a pair of endings that no other dish has, or a garbled dish would have two answers. The
//   build works that out in `endings_all_differ`, and `stet prove` fails if two are alike.
// - Read each new ending with every sound, since any sound can land on it. foul_words.tests lists
//   the words to read, until the ending is added to its `vetted_endings`.
// - If one of those words, or a dish made of them, is obscene or a slur, list it in barred.stet, or
//   choose another dish. That's why there's no duck, corn or stew.
// - A seed draws dishes by their positions, so adding or moving one changes the puzzles that seeds
//   give. test/seeds.py says how to record the new ones.
const names: List<Text> = [
  "bacon sandwich",
  "baked beans",
  "banana bread",
  "beef tacos",
  "belgian waffles",
  "blueberry muffins",
  "braised cabbage",
  "bread pudding",
  "carrot cake",
  "celery soup",
  "cheese nachos",
  "cherry pie",
  "chicken wontons",
  "chocolate mousse",
  "cinnamon toast",
  "clam chowder",
  "crab cakes",
  "cream puffs",
  "dried mango",
  "french fries",
  "fried rice",
  "fruit salad",
  "fennel broth",
  "garlic bread",
  "gloucester ham",
  "greek salad",
  "green beans",
  "grilled cheese",
  "hash browns",
  "honey cake",
  "jam doughnuts",
  "jelly beans",
  "cauliflower cheese",
  "lemon tart",
  "lentil curry",
  "lime sorbet",
  "lobster bisque",
  "mashed potatoes",
  "melon balls",
  "mushroom risotto",
  "noodle soup",
  "peach cobbler",
  "peanut butter",
  "pesto pasta",
  "pickled gherkins",
  "poached pears",
  "pork belly",
  "pecan pie",
  "roast beef",
  "sausage rolls",
  "scotch broth",
  "scrambled tofu",
  "seared scallops",
  "smoked salmon",
  "snow peas",
  "spicy noodles",
  "sponge cake",
  "sprouted rice",
  "steamed dumplings",
  "strawberry shortcake",
  "stuffed peppers",
  "sweet potatoes",
  "toffee pudding",
  "treacle tart",
  "tuna melt",
  "turkey sandwich",
  "vanilla custard",
  "veggie burger",
  "wheat croutons",
  "walnut crumble",
  "wild rice",
  "winter squash",
]

fn split_by_sound(name: Str) -> Dish {
  [some(first), some(second)] = name.words().map(word => Word.read(word)) else {
    panic("a dish is two words that open with known sounds")
  }

  Dish { first, second }
}

pub const dishes: List<Dish> = names.map(name => split_by_sound(name))

// Spells a word of the menu as the menu does, as in "celery", and any other as it sounds.
pub fn spell(word: Word) -> Text {
  for name in names {
    for written in name.words() {
      if Word.read(written) == word { return written }
    }
  }

  word.spelling()
}

pub fn Dish.name(self) -> Text { "{spell(@first)} {spell(@second)}" }

pub fn Dish.has_endings_of(self, other: Dish) -> Bool {
  @first.ending == other.first.ending and @second.ending == other.second.ending
}

// A word whose sound is none may open with any.
pub fn opening_with(first: Sound?, second: Sound?) -> List<Dish> {
  claim every dish: Dish {
    result.has(dish)
      == (dishes.has(dish)
        and (if first is some(sound) { dish.first.sound == sound })
        and if second is some(sound) { dish.second.sound == sound })
  }

  dishes.filter(dish => {
    (first is none or first == dish.first.sound) and (second is none or second == dish.second.sound)
  })
}

fn have_different_endings(listed: [Dish]) -> Bool {
  claim result == every a in 0..listed.size {
    every b in 0..a { not listed[a].has_endings_of(listed[b]) }
  }

  for a in 0..listed.size {
    for b in 0..a {
      if listed[a].has_endings_of(listed[b]) { return false }
    }
  }

  true
}

// The build works this out, since a proof can't run through the whole menu.
const endings_all_differ: Bool = have_different_endings(dishes)

pub proof fn no_two_dishes_end_alike() {
  claim every a in 0..dishes.size {
    every b in 0..a { not dishes[a].has_endings_of(dishes[b]) }
  }

  prove endings_all_differ
}
