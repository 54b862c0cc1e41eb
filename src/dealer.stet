// Deals a night's puzzle from its seed. Any change to what's drawn, or in what order, changes the
// puzzles that seeds give.
import random
import ./barred
import ./menu { Dish }
import ./orders {
  Order, dish_of, is_drawn_from, order_of, serves, share_no_dish, tell_places_apart,
}
import ./pattern { Pattern }
import ./puzzle { Night, Puzzle, round_count }

fn draw_loop_sizes(night: Night, edit rng: random.Rng) -> List<Size> {
  match night {
    :quiet => [2, 2]
    :busy => if rng.chance(0.5) { [3, 3] } else { [2, 4] }
    :bad => [8]
  }
}

fn draw_pattern(night: Night, edit rng: random.Rng) -> Pattern {
  claim result.sources.size == 2 * night.guests

  var pattern = Pattern(2 * night.guests)
  var places = List.filled_by(2 * night.guests, place => Size(place))
  rng.shuffle(edit places)
  for size in draw_loop_sizes(night, edit rng) {
    members = places.split_off(places.size - size)
    for place in members[1..] { pattern.trade(members[0], place) }
  }

  pattern
}

// Draws an order in which the pattern changes every word, and takes its dishes out of `unserved`.
fn draw_order(
  pattern: Pattern,
  repeats_a_sound: Bool,
  edit unserved: List<Dish>,
  edit rng: random.Rng,
) -> Order {
  proved require unserved.all_distinct(dish => dish)
  claim result.size == pattern.sources.size
  claim is_drawn_from(result, old unserved)
  claim unserved.all_distinct(dish => dish)
  claim every dish in unserved { (old unserved).has(dish) and not serves(result, dish) }

  places = pattern.sources.size
  loop {
    dishes = rng.sample(unserved, places / 2)
    order = order_of(dishes)
    if (Set.of(order.map(word => word.sound)).size < places) != repeats_a_sound { continue }
    if pattern.garble(order).any(word => order.has(word)) { continue }
    unserved.retain(dish => not dishes.has(dish))
    return order
  }
}

// Each round repeats a sound, so that no round gives the pattern away by itself. The final order
// repeats none, so that it has one answer, which takes the whole pattern to find.
pub fn deal(night: Night, seed: Int) -> Puzzle {
  claim result.night == night

  var rng = random.new(seed)
  pattern = draw_pattern(night, edit rng)
  proof menu.no_two_dishes_end_alike()
  loop {
    var unserved = copy menu.dishes, rounds = List<Order>()
    for _ in 0..round_count {
      invariant unserved.all_distinct(dish => dish)
      invariant every dish in unserved {
        menu.dishes.has(dish) and every order in rounds { not serves(order, dish) }
      }

      invariant every round, order in rounds {
        is_drawn_from(order, menu.dishes)
          and every earlier in 0..round { share_no_dish(order, rounds[earlier]) }
      }

      rounds.push(draw_order(pattern, true, edit unserved, edit rng))
    }

    if not tell_places_apart(rounds, pattern.sources.size) { continue }
    final_order = draw_order(pattern, false, edit unserved, edit rng)

    // This comes after the whole draw, so that a seed with nothing barred keeps its puzzle.
    if rounds.any(order => barred.is_in(pattern.garble(order))) { continue }
    if barred.can_be_made_from(final_order) { continue }
    return Puzzle(night, pattern, rounds, final_order)
  }
}
