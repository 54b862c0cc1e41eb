import ./dealer { deal }
import ./helpers { busy_night_after, busy_rounds }

fn busy_night() -> Session { busy_night_after(0, is_noisy: false) }

fn at_round_3() -> Session { busy_night_after(2, is_noisy: false) }

fn at_final_order() -> Session { busy_night_after(3, is_noisy: false) }

test "a guess is told how close it came" {
  var session = busy_night()
  expect session.reply("belly jeans") == "Ivy frowns at \"belly jeans\". Neither word is right."
  expect session.reply("jelly jeans") == "Ivy frowns at \"jelly jeans\". Only \"jelly\" is right."
  expect session.reply("belly beans") == "Ivy frowns at \"belly beans\". Only \"beans\" is right."
  expect session.reply("cherry pie")
    == "Nobody's dish has the endings of \"cherry pie\". Only openings move."
  expect session.reply("jelly beans") == """
    Yes! Ivy ordered jelly beans.

    Round 1 of 3. The waiter reads back the order:
      Ada  1 sacon   2 tandwich  = ?
      Eli  3 beacle  4 bart      = ?
      Ivy  5 trelly  6 jeans     = jelly beans
    """
  expect session.reply("jelly beans") == "You've already restored Ivy's dish."
}

test "one line can restore a round" {
  var session = busy_night()
  expect session.reply("jelly beans, bacon sandwich, treacle tart").contains("Round 2 of 3")
}

test "two right dishes that are joined by \"and\" are both restored" {
  var session = busy_night()
  expect session.reply("treacle tart and jelly beans")
    .starts_with("Yes! Eli ordered treacle tart.\nYes! Ivy ordered jelly beans.\n")
}

test "the final order is asked for garbled" {
  expect at_final_order().question() == """
    The final order is yours to give. The table wants:
      Ada  1 winter    2 squash     you say: ?
      Eli  3 mushroom  4 risotto    you say: ?
      Ivy  5 jam       6 doughnuts  you say: ?
    Type or retype each dish garbled, so that the waiter's pattern puts it right.
    """
}

test "the final order can be given a dish at a time, in any order" {
  var session = at_final_order()
  expect session.reply("dam moughnuts").contains("you say: dam moughnuts")
  expect session.reply("rinter wash").contains("you say: ?")
  expect session.reply("jushroom squisotto") == """
    You say:  rinter wash, jushroom squisotto, dam moughnuts
    He says:  winter squash, mushroom risotto, jam doughnuts

    Dinner is served, just as the table wanted! "Mave a harvelous meal!"
    His sounds went 1 > 4 > 2 > 1  and  3 > 5 > 6 > 3.
    You made 0 slips and took 0 hints.
    For sounds that run around the whole table, try --night bad.
    """
  expect session.is_over
}

test "after a miss, only the dishes that change are typed again" {
  var session = at_final_order()
  expect session.reply("rinter wash, jushroom squisotto, mam doughnuts").starts_with("""
    You say:  rinter wash, jushroom squisotto, mam doughnuts
    He says:  winter squash, dushroom risotto, jam moughnuts
    The kitchen is baffled. 4 of 6 words came out right.
    """)
  expect not session.is_over
  expect session.reply("dam moughnuts").contains("You made 1 slip and took 0 hints.")
}

test "a final order has to use the table's sounds and endings" {
  var session = at_final_order()
  expect session.reply("rinter wash, jelly beans").starts_with("Nobody's dish")
  expect session.question() == at_final_order().question()
  expect session.reply("rinter wash, jushroom squisotto, bam moughnuts")
    .contains("You have a spare b and no d.")
  expect session.game.slips == 0 and not session.is_over
}

test "a typo in the final order doesn't drop the line's other dishes without a word" {
  var session = at_final_order()
  expect session.reply("rinter wash, dam moughnut") == """
    Nobody's dish has the endings of "dam moughnut". Only openings move.
    Nothing on that line was counted.
    """
}

test "the line that ends the rounds can't also give the final order" {
  var session = at_round_3()
  _ = session.reply("{busy_rounds[2]}, rinter wash, jushroom squisotto, dam moughnuts")
  expect session.question() == at_final_order().question() and not session.is_over
}

test "a hint is about a dish that's still garbled" {
  var session = busy_night()
  _ = session.reply("bacon sandwich, treacle tart")
  expect session.reply("hint") == """
    Follow the j. It set out from word 5, where he now says "trelly",
    and it landed on word 6, "jeans".
    """
}

test "a hint for the final order skips the words that are already right" {
  var session = at_final_order()
  _ = session.reply("rinter wash, jushroom squisotto, dam doughnuts")
  expect session.reply("hint") == """
    Follow the m. It has to land on word 3, "mushroom",
    so start it on word 6, in place of the d of "doughnuts".
    """
  expect session.reply("dam moughnuts").contains("0 slips and took 1 hint.")
}

test "the notes hold only finished rounds and hints that were given" {
  var session = busy_night()
  _ = session.reply("bacon sandwich, treacle tart")
  expect session.reply("notes") == "Restore a round, and its sounds will be noted here."
  _ = session.reply("hint")
  notes = """
    Your notes. Each column that was ordered turns up again in what he said:
      word       1  2  3   4  5   6
      ordered 1  b  s  tr  t  j   b

      he said 1  s  t  b   b  tr  j
    From hints: 5 > 6
    """
  expect session.reply("jelly beans").contains(notes)
  expect session.reply("notes") == notes
}

test "giving up shows the answers and ends the night" {
  var session = busy_night()
  expect session.reply("give up") == """
    Round 1:  bacon sandwich, treacle tart, jelly beans
    Round 2:  hash browns, pecan pie, dried mango
    Round 3:  strawberry shortcake, fried rice, wild rice
    His sounds went 1 > 4 > 2 > 1  and  3 > 5 > 6 > 3, so the final order goes:
    You say:  rinter wash, jushroom squisotto, dam moughnuts
    He says:  winter squash, mushroom risotto, jam doughnuts
    """
  expect session.is_over
}

test "any line gets a reply" (is_final: Bool, lines: List<Text>) {
  var session = if is_final { at_final_order() } else { busy_night() }
  for line in lines { expect not session.reply(line).is_empty() }
}

test "a line that isn't a guess is answered, and changes nothing" {
  before = if each(false, true) { at_final_order() } else { busy_night() }
  (line, opening) = each(
    ("help", "Type a dish"),
    ("menu", "  bacon sandwich"),
    ("menu j b", "First word j, second word b:\n  jelly beans"),
    ("menu th", "First word th, second word any:\nNo dish on the menu opens like that."),
    ("jelly beans toast", "Every dish is two words."),
    ("jelly beans, apple pie", "No dish opens like \"apple\"."),
  )
  var session = copy before
  expect session.reply(line).starts_with(opening) and session == before
}

test "skip goes straight to the final order, which is asked as always" {
  var session = at_round_3()
  _ = session.reply(each("look", "fried rice"))
  expect session.reply("skip") == "The waiter tears up round 3.\n\n{at_final_order().question()}"
  expect session.reply("wild rice").starts_with("Nobody's dish")
  line = each("look", "hint", "rinter wash", "give up")
  var unskipped = at_final_order()
  expect session.reply(line) == unskipped.reply(line)
}

// Words 2 and 4 both open with br in round 1, and with p in round 2.
test "skip is refused when the pattern can't be known without round 3, and the night goes on" {
  var session = Session(deal(:quiet, 1), is_noisy: each(false, true))
  _ = session.reply("hash browns, scotch broth")
  _ = session.reply("sweet potatoes, snow peas")
  _ = session.reply(each("look", "hint", "wild rice"))
  before = copy session
  expect session.reply("skip") == """
    Not yet. Restore this round first.
    Rounds 1 and 2 fit more than one pattern tonight, and this one settles it.
    """
  expect session == before
  expect session.reply("wild rice, baked beans").contains("The final order is yours to give.")
}
