$ --night bad --seed 1
THE WAITER'S MIXED WORDS  (--night bad --seed 1)

The waiter trades the opening sounds of words, so "jelly beans" come out as
"belly jeans". Endings stay put, but sounds can jump from guest to guest.
He keeps to one pattern all night: if word 1's sound lands on word 4 once,
it always does.
Tonight is bad, so his sounds run in one loop around the whole table.

Work out what the guests really ordered, and learn his pattern as you go,
because the final order is yours to give.

Type a dish, such as "jelly beans", or several on a line. Or else type:
  hint     to follow one sound's journey
  notes    to compare the sounds of the rounds that you've restored
  look     to see the order again
  menu     to see every dish that the kitchen makes
  menu s   to see those that open with s (or give both sounds: menu s t)
  skip     to leave out round 3, and go on to the final order
  give up  to see the answers
  quit     to leave

Round 1 of 3. The waiter reads back the order:
  Ada  1 buna     2 brelt    = ?
  Eli  3 taised   4 babbage  = ?
  Ivy  5 bobster  6 kisque   = ?
  Uma  7 maked    8 leans    = ?

> tuna melt, braised cabbage, lobster bisque, baked beans
Yes! Ada ordered tuna melt.
Yes! Eli ordered braised cabbage.
Yes! Ivy ordered lobster bisque.
Yes! Uma ordered baked beans.

Your notes. Each column that was ordered turns up again in what he said:
  word       1  2   3   4  5  6  7  8
  ordered 1  t  m   br  k  l  b  b  b

  he said 1  b  br  t   b  b  k  m  l

Round 2 of 3. The waiter reads back the order:
  Ada  1 pueberry  2 luffins   = ?
  Eli  3 blentil   4 purry     = ?
  Ivy  5 pashed    6 cotatoes  = ?
  Uma  7 moached   8 mears     = ?

> jelly beans
Nobody's dish has the endings of "jelly beans". Only openings move.

> blueberry muffins, lentil curry, mashed potatoes, poached pears
Yes! Ada ordered blueberry muffins.
Yes! Eli ordered lentil curry.
Yes! Ivy ordered mashed potatoes.
Yes! Uma ordered poached pears.

Your notes. Each column that was ordered turns up again in what he said:
  word       1   2   3   4  5  6  7  8
  ordered 1  t   m   br  k  l  b  b  b
  ordered 2  bl  m   l   k  m  p  p  p

  he said 1  b   br  t   b  b  k  m  l
  he said 2  p   l   bl  p  p  k  m  m

Round 3 of 3. The waiter reads back the order:
  Ada  1 kied    2 frango    = ?
  Eli  3 drench  4 hies      = ?
  Ivy  5 puffed  6 freppers  = ?
  Uma  7 money   8 stake     = ?

> dried mango, french fries, stuffed peppers, honey cake
Yes! Ada ordered dried mango.
Yes! Eli ordered french fries.
Yes! Ivy ordered stuffed peppers.
Yes! Uma ordered honey cake.

Your notes. Each column that was ordered turns up again in what he said:
  word       1   2   3   4   5   6   7  8
  ordered 1  t   m   br  k   l   b   b  b
  ordered 2  bl  m   l   k   m   p   p  p
  ordered 3  dr  m   fr  fr  st  p   h  k

  he said 1  b   br  t   b   b   k   m  l
  he said 2  p   l   bl  p   p   k   m  m
  he said 3  k   fr  dr  h   p   fr  m  st

The final order is yours to give. The table wants:
  Ada  1 roast       2 beef  you say: ?
  Eli  3 gloucester  4 ham   you say: ?
  Ivy  5 lemon       6 tart  you say: ?
  Uma  7 noodle      8 soup  you say: ?
Type or retype each dish garbled, so that the waiter's pattern puts it right.

> gloast neef, boucester tam, semon lart, hoodle roup
You say:  gloast neef, boucester tam, semon lart, hoodle roup
He says:  roast beef, gloucester ham, lemon tart, noodle soup

Dinner is served, just as the table wanted! "Mave a harvelous meal!"
His sounds went 1 > 3 > 2 > 7 > 4 > 6 > 5 > 8 > 1.
You made 0 slips and took 0 hints.
For a room where you need his pattern sooner, add --noisy.
