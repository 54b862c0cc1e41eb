import ./puzzle { deal }

// In this puzzle, the first round is bacon sandwich, treacle tart and jelly beans.
fn busy_night() -> Session { Session(deal(:busy, 1)) }

test "a guess is told how close it came" {
  var session = busy_night()
  expect session.reply("belly jeans") == "Ivy frowns at \"belly jeans\". Neither word is right."
  expect session.reply("jelly jeans") == "Ivy frowns at \"jelly jeans\". Only \"jelly\" is right."
  expect session.reply("belly beans") == "Ivy frowns at \"belly beans\". Only \"beans\" is right."
  expect session.reply("cherry pie") == "\"cherry pie\"? {narration.fits_nobody}"
  expect session.reply("jelly beans") == """
    Yes! Ivy ordered jelly beans.

    Round 1 of 3. The waiter reads back the order:
      Ada  1 sacon   2 tandwich  = ?
      Eli  3 beacle  4 bart      = ?
      Ivy  5 trelly  6 jeans     = jelly beans
    """
  expect session.reply("jelly beans") == "You've already restored Ivy's dish."
}

test "one line can restore a round" {
  var session = busy_night()
  expect session.reply("jelly beans, bacon sandwich, treacle tart").contains("Round 2 of 3")
}
