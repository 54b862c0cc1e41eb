// Looks for foul words and dishes in all that a night can garble. It goes by how they're spelled,
// and doesn't use the dealer's list.
import ./barred
import ./dealer { deal }
import ./helpers { after_rounds }
import ./menu
import ./orders { Order, dishes_of, order_of }
import ./puzzle { Night, Puzzle, round_count }

const foul: List<Text> = ["squawberry", "spicken", "spickled", "shart", "cumplings", "naked teans"]

// Returns every way to arrange the order's sounds on its endings, from the place `from` on.
fn arrangements(order: Order, from: Size = 0) -> List<Order> {
  if from == order.size { return [order] }
  var found = List<Order>()
  for place in from..order.size {
    var traded = copy order
    traded[from].sound = order[place].sound
    traded[place].sound = order[from].sound
    found.append(arrangements(traded, from + 1))
  }

  found
}

fn foul_dishes(orders: [Order]) -> List<Text> {
  dishes = Set.of(orders.flat_map(order => dishes_of(order)))
  dishes.map(dish => dish.name()).filter(name => foul.any(text => " {name} ".contains(" {text} ")))
}

// Wins the night, after trying every final order. Returns the garbled rounds, what the waiter says
// to each miss, and the order that wins.
fn all_garbled(puzzle: Puzzle, is_noisy: Bool) -> List<Order> {
  var game = after_rounds(puzzle, round_count, is_noisy)
  expect game.open_round() is none
  var garbled = puzzle.rounds.map(order => puzzle.pattern.garble(order))
  for spoken in arrangements(puzzle.final_order) {
    if spoken == puzzle.answer() { continue }
    :garbled(said) = game.order(spoken) else panic("he garbles any other arrangement")
    garbled.push(said)
  }

  expect game.order(puzzle.answer()) is :served
  garbled + [puzzle.answer()]
}

test "nothing foul is said or needed on a night whose first draw has a foul word" {
  (night, seed) = each(
    (Night.bad, 3376),  // The first five have one in round 1.
    (Night.bad, 423),
    (Night.busy, 1351),
    (Night.bad, 1355),
    (Night.quiet, 40),
    (Night.busy, 9),  // These two need one to win.
    (Night.busy, 1026),
    (Night.busy, 277),  // This has one in the reply to a wrong final order.
  )
  expect foul_dishes(all_garbled(deal(night, seed), is_noisy: each(false, true))) == []
}

test "nothing foul is said or needed on a night whose first draw has a foul dish" {
  expect foul_dishes(all_garbled(deal(:busy, 26635), is_noisy: each(false, true))) == []
}

test "two dishes are turned down as a final order just when they can make a foul word" {
  for at, first in menu.dishes {
    for second in menu.dishes[..at] {
      order = order_of([first, second])
      expect barred.can_be_made_from(order) == (foul_dishes(arrangements(order)) != [])
    }
  }
}

test "three dishes are turned down as a final order just when they can make a foul dish" {
  names = [
    each("baked beans", "green beans"),
    each("cheese nachos", "noodle soup", "snow peas"),
    each("tuna melt", "beef tacos", "stuffed peppers"),
  ]
  order = order_of(menu.dishes.filter(dish => names.has(dish.name())))
  expect order.size == 6
  expect barred.can_be_made_from(order) == (foul_dishes(arrangements(order)) != [])
}
