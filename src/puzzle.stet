// A night's puzzle: a hidden pattern, the rounds that show it, and the final order.
import ./barred { is_clean, is_clean_however_garbled }
import ./menu { Dish }
import ./orders { Order, are_told_apart, dish_of, guest_with_endings, is_drawn_from, share_no_dish }
import ./pattern { Pattern }

pub const round_count = 3
pub const last_round = round_count - 1

pub table Night | guests: Size {
  quiet         | 2
  busy          | 3
  bad           | 4
}

// Every dish is from the menu, and none is served twice in a night.
pub spec fn serves_each_dish_once(rounds: [Order], final_order: Order) -> Bool {
  (every round, order in rounds {
    is_drawn_from(order, menu.dishes)
      and every earlier in 0..round { share_no_dish(order, rounds[earlier]) }
  })
    and is_drawn_from(final_order, menu.dishes)
    and every order in rounds { share_no_dish(final_order, order) }
}

// The orders are kept as the guests gave them, so whatever the waiter says comes from the one
// pattern.
pub type Puzzle {
  pub readonly night: Night,
  pub readonly pattern: Pattern,
  pub readonly rounds: List<Order>,
  pub readonly final_order: Order,
}
  claim @pattern.sources.size == 2 * @night.guests and @final_order.size == 2 * @night.guests
  claim @rounds.size == round_count and every order in @rounds { order.size == 2 * @night.guests }
  claim are_told_apart(@rounds, @final_order.size)
  claim serves_each_dish_once(@rounds, @final_order)

  // A round is garbled just one way, but the player can put the final order's sounds anywhere.
  claim every order in @rounds { is_clean(@pattern.garble(order)) }
  claim is_clean_however_garbled(@final_order)

// Only this module can build a Puzzle, so the dealer proves its claims here.
pub fn Puzzle.new(
  night: Night,
  take pattern: Pattern,
  take rounds: List<Order>,
  take final_order: Order,
) -> Puzzle {
  proved require pattern.sources.size == 2 * night.guests and final_order.size == 2 * night.guests
  proved require rounds.size == round_count
  proved require every order in rounds { order.size == 2 * night.guests }
  proved require are_told_apart(rounds, final_order.size)
  proved require serves_each_dish_once(rounds, final_order)
  proved require every order in rounds { is_clean(pattern.garble(order)) }
  proved require is_clean_however_garbled(final_order)

  Puzzle { night, pattern, rounds, final_order }
}

// Returns what the player has to say for the final order to come out right.
pub fn Puzzle.answer(self) -> Order {
  claim result.size == @final_order.size and @pattern.garble(result) == @final_order
  claim is_clean(result) and is_clean(@final_order)

  @pattern.ungarble(@final_order)
}

// Any dish of the menu that has the endings which the waiter said is the one that was ordered.
pub proof fn only_one_dish_fits(puzzle: Puzzle, round: Size, guest: Size, dish: Dish) {
  require round < round_count and guest < puzzle.night.guests and menu.dishes.has(dish)

  spec heard = dish_of(puzzle.pattern.garble(puzzle.rounds[round]), guest)
  claim (dish.first.ending == heard.first.ending and dish.second.ending == heard.second.ending)
    == (dish == dish_of(puzzle.rounds[round], guest))

  menu.no_two_dishes_end_alike()
  prove menu.dishes.has(dish_of(puzzle.rounds[round], guest))
}

// A dish has the endings of at most one guest's, and if it's on the menu, it's that guest's dish.
pub proof fn endings_name_one_guest(puzzle: Puzzle, round: Size, dish: Dish) {
  require round < round_count
  claim every guest in 0..puzzle.night.guests {
    ordered = dish_of(puzzle.rounds[round], guest)
    if ordered.has_endings_of(dish) {
      guest_with_endings(puzzle.rounds[round], dish) == guest
        and menu.dishes.has(dish) == (dish == ordered)
    }
  }

  menu.no_two_dishes_end_alike()
  prove every guest in 0..puzzle.night.guests {
    menu.dishes.has(dish_of(puzzle.rounds[round], guest))
  }
}

pub proof fn no_dish_is_served_twice(puzzle: Puzzle, round: Size, guest: Size) {
  require round < round_count and guest < puzzle.night.guests
  claim every other_round, order in puzzle.rounds {
    every other_guest in 0..puzzle.night.guests {
      (dish_of(order, other_guest) == dish_of(puzzle.rounds[round], guest))
        == (other_round == round and other_guest == guest)
    }
  }
}

// Each dish of the right final order is matched to its own guest, so that order can be typed.
pub proof fn answer_reaches_its_guests(puzzle: Puzzle) {
  claim every guest in 0..puzzle.night.guests {
    guest_with_endings(puzzle.final_order, dish_of(puzzle.answer(), guest)) == guest
  }

  menu.no_two_dishes_end_alike()

  prove every a in 0..puzzle.night.guests {
    every b in 0..puzzle.night.guests {
      if dish_of(puzzle.final_order, a).has_endings_of(dish_of(puzzle.final_order, b)) { a == b }
    }
  }
}
