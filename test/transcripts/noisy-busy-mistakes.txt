$ --night busy --seed 1 --noisy
THE WAITER'S MIXED WORDS  (--night busy --seed 1 --noisy)

The waiter trades the opening sounds of words, so "jelly beans" come out as
"belly jeans". Endings stay put, but sounds can jump from guest to guest.
He keeps to one pattern all night: if word 1's sound lands on word 4 once,
it always does.
Tonight is busy, so some sounds chase each other in a loop.
The room is noisy, so after round 1 some endings are drowned out, as in "br~".
Send those sounds home by his pattern, and find the dish on the menu.

Work out what the guests really ordered, and learn his pattern as you go,
because the final order is yours to give.

Type a dish, such as "jelly beans", or several on a line. Or else type:
  hint     to follow one sound's journey
  notes    to compare the sounds of the rounds that you've restored
  look     to see the order again
  menu     to see every dish that the kitchen makes
  menu s   to see those that open with s (or give both sounds: menu s t)
  skip     to leave out round 3, and go on to the final order
  give up  to see the answers
  quit     to leave

Round 1 of 3. The waiter reads back the order:
  Ada  1 sacon   2 tandwich  = ?
  Eli  3 beacle  4 bart      = ?
  Ivy  5 trelly  6 jeans     = ?

> lemon tart
Nobody's dish has the endings of "lemon tart". Only openings move.

> bacon sandwich, treacle tart, jelly beans
Yes! Ada ordered bacon sandwich.
Yes! Eli ordered treacle tart.
Yes! Ivy ordered jelly beans.

Your notes. Each column that was ordered turns up again in what he said:
  word       1  2  3   4  5   6
  ordered 1  b  s  tr  t  j   b

  he said 1  s  t  b   b  tr  j

Round 2 of 3. The waiter reads back the order:
  Ada  1 br~  2 p~   = ?
  Eli  3 m~   4 hie  = ?
  Ivy  5 p~   6 dr~  = ?

> hint
Follow the h. It set out from word 1, where he now says "br~",
and it landed on word 4, "hie".

> hash bowns
"hash bowns" isn't on the menu.

> lemon tart
Nobody ordered lemon tart this round.

> mecan pie
"mecan pie" isn't on the menu.

> pesto pasta
Nobody ordered pesto pasta this round.

> br~ p~
No dish opens like "br". Type "help" for what you can say.
Nothing on that line was counted.

> hash browns
Yes! Ada ordered hash browns.

Round 2 of 3. The waiter reads back the order:
  Ada  1 brash  2 powns  = hash browns
  Eli  3 m~     4 hie    = ?
  Ivy  5 p~     6 dr~    = ?

> hash browns, hash bowns
You've already restored Ada's dish.
You've already restored Ada's dish.

> hint
Follow the p. It set out from word 4, where he now says "hie",
and it landed on word 2, "powns".

> notes
Your notes. Each column that was ordered turns up again in what he said:
  word       1  2  3   4  5   6
  ordered 1  b  s  tr  t  j   b

  he said 1  s  t  b   b  tr  j
From hints: 1 > 4, 4 > 2

> give up
Round 1:  bacon sandwich, treacle tart, jelly beans
Round 2:  hash browns, pecan pie, dried mango
Round 3:  strawberry shortcake, fried rice, wild rice
His sounds went 1 > 4 > 2 > 1  and  3 > 5 > 6 > 3, so the final order goes:
You say:  rinter wash, jushroom squisotto, dam moughnuts
He says:  winter squash, mushroom risotto, jam doughnuts
