// A table's order as words and as dishes, and how several orders compare.
import ./menu { Dish }
import ./words { Word }

// A table's order, with two words for each guest.
pub type Order = List<Word>

pub fn dish_of(order: [Word], guest: Size) -> Dish {
  require guest < order.size / 2
  claim never panics
  claim [result.first, result.second] == order[2 * guest..2 * guest + 2]

  Dish { first: order[2 * guest], second: order[2 * guest + 1] }
}

pub fn dishes_of(order: [Word]) -> List<Dish> {
  claim result.size == order.size / 2
  claim every guest, dish in result { dish == dish_of(order, guest) }

  List.filled_by(order.size / 2, guest => dish_of(order, guest))
}

pub fn order_of(dishes: [Dish]) -> Order {
  claim result.size == 2 * dishes.size
  claim every guest, dish in dishes { dish == dish_of(result, guest) }

  List.filled_by(2 * dishes.size, place => {
    if place % 2 == 0 { dishes[place / 2].first } else { dishes[place / 2].second }
  })
}

// Garbling leaves a dish's endings alone, so they say whose it is.
pub fn guest_with_endings(order: [Word], dish: Dish) -> Size? {
  claim match result {
    some(guest) => guest < order.size / 2 and dish_of(order, guest).has_endings_of(dish)
    none => every guest in 0..order.size / 2 { not dish_of(order, guest).has_endings_of(dish) }
  }

  for guest in 0..order.size / 2 {
    if dish_of(order, guest).has_endings_of(dish) { return guest }
  }

  none
}

// Every dish of the order is one of `offered`, and no two guests have the same one.
pub spec fn is_drawn_from(order: Order, offered: [Dish]) -> Bool {
  opaque
  every guest in 0..order.size / 2 {
    offered.has(dish_of(order, guest))
      and every other in 0..guest { dish_of(order, other) != dish_of(order, guest) }
  }
}

pub spec fn serves(order: Order, dish: Dish) -> Bool {
  opaque
  any guest in 0..order.size / 2 { dish_of(order, guest) == dish }
}

pub spec fn share_no_dish(a: Order, b: Order) -> Bool {
  every guest in 0..a.size / 2 { not serves(b, dish_of(a, guest)) }
}

pub proof fn same_dishes(a: Order, b: Order) {
  require a.size == b.size and a.size % 2 == 0
  claim (a == b) == every guest in 0..a.size / 2 { dish_of(a, guest) == dish_of(b, guest) }
}

// The two places open with the same sound in each of these rounds.
pub spec fn are_alike(rounds: [Order], a: Size, b: Size) -> Bool {
  require every order in rounds { a < order.size and b < order.size }

  every order in rounds { order[a].sound == order[b].sound }
}

pub spec fn are_told_apart(rounds: [Order], places: Size) -> Bool {
  require every order in rounds { order.size == places }

  every a in 0..places {
    every b in 0..a { not are_alike(rounds, a, b) }
  }
}

pub fn tell_places_apart(rounds: [Order], places: Size) -> Bool {
  require every order in rounds { order.size == places }
  claim result == are_told_apart(rounds, places)

  for a in 0..places {
    for b in 0..a {
      if rounds.all(order => order[a].sound == order[b].sound) { return false }
    }
  }

  true
}
