import ./dealer { deal }
import ./helpers { after_rounds }

// The columns have to line up, which test/player.py doesn't look at.
test "the chart has each round's own sounds, as ordered and as he said them" {
  game = after_rounds(deal(:busy, 1), round_count, is_noisy: false)

  // `helpers.busy_rounds` has this night's dishes and routes.
  expect notes(game, []) == """
    Your notes. Each column that was ordered turns up again in what he said:
      word       1    2   3   4    5   6
      ordered 1  b    s   tr  t    j   b
      ordered 2  h    br  p   p    dr  m
      ordered 3  str  sh  fr  r    w   r

      he said 1  s    t   b   b    tr  j
      he said 2  br   p   m   h    p   dr
      he said 3  sh   r   r   str  fr  w
    """
}

test "a win suggests the next harder night" {
  is_noisy = each(false, true)
  expect victory(Game(deal(:quiet, 1), is_noisy), 0).ends_with("try --night busy.")
  expect victory(Game(deal(:busy, 1), is_noisy), 0).ends_with("try --night bad.")
  expect not victory(Game(deal(:bad, 1), is_noisy), 0).contains("--night")
  expect victory(Game(deal(:bad, 1), is_noisy), 0).ends_with("add --noisy.") == not is_noisy
}

test "the sound of a c is explained only when s and k were mixed up" {
  explanation = "A c is heard as s before e or i, and otherwise as k."
  expect other_sounds([:s], [:k]).ends_with(explanation)
  expect other_sounds([:b, :k], [:s, :d]).ends_with(explanation)
  expect other_sounds([:s, :k], [:b, :d]).ends_with("You have a spare s, k and no b, d.")
  expect other_sounds([:b, :d], [:s, :k]).ends_with("You have a spare b, d and no s, k.")
}

test "the welcome gives the rules, and every command" {
  text = welcome(each(Night.all), 1, is_noisy: each(false, true))
  expect text.contains("Endings stay put") and text.contains("He keeps to one pattern all night")
  name = each("hint", "notes", "look", "menu", "menu s", "skip", "give up", "quit")
  expect text.contains("\n  {name}  ")
}

test "the menu is shown whole, in alphabetical order" {
  shown = whole_menu().words().list().chunks(2).map(pair => pair.join(" "))
  expect shown.is_sorted() and shown.size == menu.dishes.size
  expect menu.dishes.all(dish => shown.has(dish.name()))
}

test "after a skip, the chart leaves out round 3, and a win says so" {
  var game = after_rounds(deal(:busy, 1), 2, is_noisy: false)
  chart = notes(game, [])
  expect game.skip() == :skipped
  expect notes(game, []) == chart and chart.contains("he said 2") and not chart.contains("said 3")
  expect victory(game, 0).contains("took 0 hints.\nYou skipped round 3.\nFor sounds")
}
