// What the waiter must never say, and the player must never need.
import ./menu { Dish }
import ./orders { dish_of, guest_with_endings }
import ./words { Sound, Word }

// Adding to either list changes the puzzle of each seed that could make the new entry, so
// test/seeds.py then needs new tables. foul_words.tests and test/player.py keep lists of their own.
const barred_words: List<Word> = [
  Word { sound: :skw, ending: "awberry" },
  Word { sound: :sp, ending: "icken" },
  Word { sound: :sp, ending: "ickled" },
  Word { sound: :sh, ending: "art" },
  Word { sound: :k, ending: "umplings" },
]

// Each word of these is allowed by itself.
const barred_dishes: List<Dish> = [
  Dish { first: Word { sound: :n, ending: "aked" }, second: Word { sound: :t, ending: "eans" } },
]

pub spec fn is_clean(said: [Word]) -> Bool {
  opaque
  (every word in said { not barred_words.has(word) })
    and every guest in 0..said.size / 2 { not barred_dishes.has(dish_of(said, guest)) }
}

// Each word has the ending that the order has there, and one of the order's sounds.
pub spec fn is_made_from(said: [Word], order: [Word]) -> Bool {
  said.size == order.size and every place, word in said {
    word.ending == order[place].ending and any lender in order { lender.sound == word.sound }
  }
}

pub spec fn is_clean_however_garbled(order: [Word]) -> Bool {
  opaque
  every said: List<Word> {
    if is_made_from(said, order) { is_clean(said) }
  }
}

pub fn is_in(said: [Word]) -> Bool {
  claim result == not is_clean(said)

  for guest in 0..said.size / 2 {
    if barred_dishes.has(dish_of(said, guest)) { return true }
  }

  said.any(word => barred_words.has(word))
}

fn has_sound(order: [Word], sound: Sound) -> Bool { order.any(word => word.sound == sound) }

fn can_make_word(order: [Word], word: Word) -> Bool {
  has_sound(order, word.sound) and order.any(other => other.ending == word.ending)
}

fn can_make_dish(order: [Word], dish: Dish) -> Bool {
  has_sound(order, dish.first.sound)
    and has_sound(order, dish.second.sound)
    and guest_with_endings(order, dish) is not none
}

pub fn can_be_made_from(order: [Word]) -> Bool {
  claim result or is_clean_however_garbled(order)

  barred_words.any(word => can_make_word(order, word))
    or barred_dishes.any(dish => can_make_dish(order, dish))
}
