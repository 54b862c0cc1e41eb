// Looks for foul words and dishes in the menu's endings, and in all that a night can garble. It
// goes by how they're spelled, and doesn't use the dealer's list.
import ./barred
import ./dealer { deal }
import ./helpers { after_rounds, menu_endings }
import ./menu { spell }
import ./orders { Order, dishes_of, order_of }
import ./puzzle { Night, Puzzle, round_count }
import ./words { Sound, Word }

test "no ending is one that a wrong sound makes offensive" {
  risky = "ag ank ap ape astard ew ick id ig igger ike ink iss it itch ite itter ock og ook oon op "
    + "ore orn uck um unt urd ussy ut acker azed ing ip ipped ownie umpkin"
  for ending in menu_endings() {
    expect not risky.words().any(stem => ending == stem or ending == "{stem}s")
  }
}

// Add an ending here only after reading it with every sound, and listing in barred.stet any slur or
// obscenity that it makes.
const vetted_endings = """
  ab abbage achos acon acos affles aised ake aked akes alad allops alls almon alnut am ambled
  anana andwich ango anilla arlic arrot art ash ashed asta auliflower ausage awberry each eacle
  ead eam eamed eans eanut eared ears eas eat ecan eef eek een eese eet eggie elery elgian elly
  elon elt emon ench ennel entil eppers erkins erry esto ice icken ickled icy ie ied ies ild illed
  ime innamon inter isotto isque oached oast obbler obster ocolate offee ofu oked olls oney onge
  ontons oodle oodles orbet ork ortcake otatoes otch oth oucester oughnuts oup ousse outed outons
  ow owder owns udding ueberry uffed uffins uffs uit umble umplings una urger urkey urry ushroom
  ustard utter
  """

// A failure lists the words to read.
test "every ending has been read with every sound" {
  unread = menu_endings().filter(ending => not vetted_endings.words().has(ending))
  expect unread.flat_map(ending => Sound.all.map(sound => spell(Word { sound, ending }))) == []
}

const foul: List<Text> = ["squawberry", "spicken", "spickled", "shart", "cumplings", "naked teans"]

// Returns every way to arrange the order's sounds on its endings, from the place `from` on.
fn arrangements(order: Order, from: Size = 0) -> List<Order> {
  if from == order.size { return [order] }
  var found = List<Order>()
  for place in from..order.size {
    var traded = copy order
    traded[from].sound = order[place].sound
    traded[place].sound = order[from].sound
    found.append(arrangements(traded, from + 1))
  }

  found
}

fn foul_dishes(orders: [Order]) -> List<Text> {
  dishes = Set.of(orders.flat_map(order => dishes_of(order)))
  dishes.map(dish => dish.name()).filter(name => foul.any(text => " {name} ".contains(" {text} ")))
}

// Wins the night, after trying every final order. Returns the garbled rounds, what the waiter says
// to each miss, and the order that wins.
fn all_garbled(puzzle: Puzzle, is_noisy: Bool) -> List<Order> {
  var game = after_rounds(puzzle, round_count, is_noisy)
  expect game.open_round() is none
  var garbled = puzzle.rounds.map(order => puzzle.pattern.garble(order))
  for spoken in arrangements(puzzle.final_order) {
    if spoken == puzzle.answer() { continue }
    :garbled(said) = game.order(spoken) else panic("he garbles any other arrangement")
    garbled.push(said)
  }

  expect game.order(puzzle.answer()) is :served
  garbled + [puzzle.answer()]
}

test "nothing foul is said or needed on a night whose first draw has a foul word" {
  (night, seed) = each(
    (Night.bad, 3376),  // The first five have one in round 1.
    (Night.bad, 423),
    (Night.busy, 1351),
    (Night.bad, 1355),
    (Night.quiet, 40),
    (Night.busy, 9),  // These two need one to win.
    (Night.busy, 1026),
    (Night.busy, 277),  // This has one in the reply to a wrong final order.
  )
  expect foul_dishes(all_garbled(deal(night, seed), is_noisy: each(false, true))) == []
}

test "nothing foul is said or needed on a night whose first draw has a foul dish" {
  expect foul_dishes(all_garbled(deal(:busy, 26635), is_noisy: each(false, true))) == []
}

test "two dishes are turned down as a final order just when they can make a foul word" {
  for at, first in menu.dishes {
    for second in menu.dishes[..at] {
      order = order_of([first, second])
      expect barred.can_be_made_from(order) == (foul_dishes(arrangements(order)) != [])
    }
  }
}

test "three dishes are turned down as a final order just when they can make a foul dish" {
  names = [
    each("baked beans", "green beans"),
    each("cheese nachos", "noodle soup", "snow peas"),
    each("tuna melt", "beef tacos", "stuffed peppers"),
  ]
  order = order_of(menu.dishes.filter(dish => names.has(dish.name())))
  expect order.size == 6
  expect barred.can_be_made_from(order) == (foul_dishes(arrangements(order)) != [])
}
