$ --night bad --seed 81 --noisy
THE WAITER'S MIXED WORDS  (--night bad --seed 81 --noisy)

The waiter trades the opening sounds of words, so "jelly beans" come out as
"belly jeans". Endings stay put, but sounds can jump from guest to guest.
He keeps to one pattern all night: if word 1's sound lands on word 4 once,
it always does.
Tonight is bad, so his sounds run in one loop around the whole table.
The room is noisy, so after round 1 some endings are drowned out, as in "br~".
Send those sounds home by his pattern, and find the dish on the menu.

Work out what the guests really ordered, and learn his pattern as you go,
because the final order is yours to give.

Type a dish, such as "jelly beans", or several on a line. Or else type:
  hint     to follow one sound's journey
  notes    to compare the sounds of the rounds that you've restored
  look     to see the order again
  menu     to see every dish that the kitchen makes
  menu s   to see those that open with s (or give both sounds: menu s t)
  skip     to leave out round 3, and go on to the final order
  give up  to see the answers
  quit     to leave

Round 1 of 3. The waiter reads back the order:
  Ada  1 cab    2 dakes       = ?
  Eli  3 cram   4 groughnuts  = ?
  Ivy  5 creat  6 boutons     = ?
  Uma  7 jeen   8 weans       = ?

> crab cakes, jam doughnuts, wheat croutons, green beans
Yes! Ada ordered crab cakes.
Yes! Eli ordered jam doughnuts.
Yes! Ivy ordered wheat croutons.
Yes! Uma ordered green beans.

Your notes. Each column that was ordered turns up again in what he said:
  word       1   2  3   4   5   6   7   8
  ordered 1  kr  k  j   d   w   kr  gr  b

  he said 1  k   d  kr  gr  kr  b   j   w

Round 2 of 3. The waiter reads back the order:
  Ada  1 coney  2 brake   = ?
  Eli  3 k~     4 p~      = ?
  Ivy  5 h~     6 b~      = ?
  Uma  7 b~     8 brelly  = ?

> coney hake
Ada frowns at "coney hake". Neither word is right.

> hint
Follow the h. It set out from word 1, where he now says "coney",
and it landed on word 5, "h~".

> banana bread, lemon tart, braised cabbage, pork belly, lemon tart
Yes! Eli ordered banana bread.
Nobody ordered lemon tart this round.
Yes! Ivy ordered braised cabbage.
Yes! Uma ordered pork belly.
Nobody's dish has the endings of "lemon tart". Only openings move.

Round 2 of 3. The waiter reads back the order:
  Ada  1 coney   2 brake    = ?
  Eli  3 canana  4 pead     = banana bread
  Ivy  5 haised  6 babbage  = braised cabbage
  Uma  7 bork    8 brelly   = pork belly

> honey cake
Yes! Ada ordered honey cake.

Your notes. Each column that was ordered turns up again in what he said:
  word       1   2   3   4   5   6   7   8
  ordered 1  kr  k   j   d   w   kr  gr  b
  ordered 2  h   k   b   br  br  k   p   b

  he said 1  k   d   kr  gr  kr  b   j   w
  he said 2  k   br  k   p   h   b   b   br
From hints: 1 > 5

Round 3 of 3. The waiter reads back the order:
  Ada  1 br~  2 k~  = ?
  Eli  3 k~   4 m~  = ?
  Ivy  5 sk~  6 p~  = ?
  Uma  7 v~   8 k~  = ?

> scotch broth, vanilla custard, carrot cake, mashed potatoes, jelly beans
Yes! Ada ordered scotch broth.
Yes! Eli ordered vanilla custard.
Yes! Ivy ordered carrot cake.
Yes! Uma ordered mashed potatoes.
Nobody's dish has the endings of "jelly beans". Only openings move.

Your notes. Each column that was ordered turns up again in what he said:
  word       1   2   3   4   5   6   7   8
  ordered 1  kr  k   j   d   w   kr  gr  b
  ordered 2  h   k   b   br  br  k   p   b
  ordered 3  sk  br  v   k   k   k   m   p

  he said 1  k   d   kr  gr  kr  b   j   w
  he said 2  k   br  k   p   h   b   b   br
  he said 3  br  k   k   m   sk  p   v   k
From hints: 1 > 5

The final order is yours to give. The table wants:
  Ada  1 lemon   2 tart   you say: ?
  Eli  3 wild    4 rice   you say: ?
  Ivy  5 sponge  6 cake   you say: ?
  Uma  7 greek   8 salad  you say: ?
Type or retype each dish garbled, so that the waiter's pattern puts it right.

> spemon lart, grild tice, songe wake, reek calad
You say:  spemon lart, grild tice, songe wake, reek calad
He says:  lemon tart, wild rice, sponge cake, greek salad

Dinner is served, just as the table wanted! "Mave a harvelous meal!"
His sounds went 1 > 5 > 8 > 6 > 3 > 7 > 4 > 2 > 1.
You made 2 slips and took 1 hint.
It doesn't get worse than that.
