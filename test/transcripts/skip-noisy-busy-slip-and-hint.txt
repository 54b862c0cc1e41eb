$ --night busy --seed 2 --noisy
THE WAITER'S MIXED WORDS  (--night busy --seed 2 --noisy)

The waiter trades the opening sounds of words, so "jelly beans" come out as
"belly jeans". Endings stay put, but sounds can jump from guest to guest.
He keeps to one pattern all night: if word 1's sound lands on word 4 once,
it always does.
Tonight is busy, so some sounds chase each other in a loop.
The room is noisy, so after round 1 some endings are drowned out, as in "br~".
Send those sounds home by his pattern, and find the dish on the menu.

Work out what the guests really ordered, and learn his pattern as you go,
because the final order is yours to give.

Type a dish, such as "jelly beans", or several on a line. Or else type:
  hint     to follow one sound's journey
  notes    to compare the sounds of the rounds that you've restored
  look     to see the order again
  menu     to see every dish that the kitchen makes
  menu s   to see those that open with s (or give both sounds: menu s t)
  skip     to leave out round 3, and go on to the final order
  give up  to see the answers
  quit     to leave

Round 1 of 3. The waiter reads back the order:
  Ada  1 cork      2 pelly    = ?
  Eli  3 bab       4 gakes    = ?
  Ivy  5 crickled  6 perkins  = ?

> pork belly, crab cakes, pickled gherkins
Yes! Ada ordered pork belly.
Yes! Eli ordered crab cakes.
Yes! Ivy ordered pickled gherkins.

Your notes. Each column that was ordered turns up again in what he said:
  word       1  2  3   4  5   6
  ordered 1  p  b  kr  k  p   g

  he said 1  k  p  b   g  kr  p

Round 2 of 3. The waiter reads back the order:
  Ada  1 s~  2 gr~  = ?
  Eli  3 p~  4 b~   = ?
  Ivy  5 b~  6 sn~  = ?

> snow peas, bacon sandwich, green beans
Yes! Ada ordered snow peas.
Yes! Eli ordered bacon sandwich.
Yes! Ivy ordered green beans.

Your notes. Each column that was ordered turns up again in what he said:
  word       1   2   3   4  5   6
  ordered 1  p   b   kr  k  p   g
  ordered 2  sn  p   b   s  gr  b

  he said 1  k   p   b   g  kr  p
  he said 2  s   gr  p   b  b   sn

Round 3 of 3. The waiter reads back the order:
  Ada  1 r~  2 sm~  = ?
  Eli  3 p~  4 s~   = ?
  Ivy  5 s~  6 br~  = ?

> baked beans
Nobody ordered baked beans this round.

> hint
Follow the br. It set out from word 1, where he now says "r~",
and it landed on word 6, "br~".

> skip round
"skip round" isn't on the menu.

> skip 3
The waiter tears up round 3.

The final order is yours to give. The table wants:
  Ada  1 lentil    2 curry  you say: ?
  Eli  3 cinnamon  4 toast  you say: ?
  Ivy  5 roast     6 beef   you say: ?
Type or retype each dish garbled, so that the waiter's pattern puts it right.

> bread pudding
Nobody's dish has the endings of "bread pudding". Only openings move.
Nothing on that line was counted.

> bentil surry, rinnamon loast, coast teef
You say:  bentil surry, rinnamon loast, coast teef
He says:  lentil curry, cinnamon toast, roast beef

Dinner is served, just as the table wanted! "Mave a harvelous meal!"
His sounds went 1 > 6 > 4 > 1  and  2 > 3 > 5 > 2.
You made 1 slip and took 1 hint.
You skipped round 3.
For sounds that run around the whole table, try --night bad.
