// A slow model of which patterns fit, which tries them all. It uses none of fitting.stet's code.
// The dealer, the noise and skip are each checked against it.
import ./orders { Order }
import ./pattern { Pattern }

// Lists the ways to say where each place's sound lands, after those in `chosen`, that explain what
// the waiter's pattern makes of these orders.
pub fn fitting_patterns(
  waiters: Pattern,
  orders: [Order],
  chosen: List<Int> = [],
) -> List<List<Int>> {
  place = chosen.size
  if place == waiters.sources.size { return [chosen] }
  var found = List<List<Int>>()
  for landing in 0..waiters.sources.size {
    explains = orders.all(order => waiters.garble(order)[landing].sound == order[place].sound)
    if explains and not chosen.has(landing) {
      found.append(fitting_patterns(waiters, orders, chosen + [landing]))
    }
  }

  found
}
