$ --night busy --seed 1
THE WAITER'S MIXED WORDS  (--night busy --seed 1)

The waiter trades the opening sounds of words, so "jelly beans" come out as
"belly jeans". Endings stay put, but sounds can jump from guest to guest.
He keeps to one pattern all night: if word 1's sound lands on word 4 once,
it always does.
Tonight is busy, so some sounds chase each other in a loop.

Work out what the guests really ordered, and learn his pattern as you go,
because the final order is yours to give.

Type a dish, such as "jelly beans", or several on a line. Or else type:
  hint     to follow one sound's journey
  notes    to compare the sounds of the rounds that you've restored
  look     to see the order again
  menu     to see every dish that the kitchen makes
  menu s   to see those that open with s (or give both sounds: menu s t)
  skip     to leave out round 3, and go on to the final order
  give up  to see the answers
  quit     to leave

Round 1 of 3. The waiter reads back the order:
  Ada  1 sacon   2 tandwich  = ?
  Eli  3 beacle  4 bart      = ?
  Ivy  5 trelly  6 jeans     = ?

> treacle tart and jelly beans
Yes! Eli ordered treacle tart.
Yes! Ivy ordered jelly beans.

Round 1 of 3. The waiter reads back the order:
  Ada  1 sacon   2 tandwich  = ?
  Eli  3 beacle  4 bart      = treacle tart
  Ivy  5 trelly  6 jeans     = jelly beans

> and
Round 1 of 3. The waiter reads back the order:
  Ada  1 sacon   2 tandwich  = ?
  Eli  3 beacle  4 bart      = treacle tart
  Ivy  5 trelly  6 jeans     = jelly beans

> bacon and
Every dish is two words. Type "help" for what else you can say.
Nothing on that line was counted.

> And bacon sandwich
Yes! Ada ordered bacon sandwich.

Your notes. Each column that was ordered turns up again in what he said:
  word       1  2  3   4  5   6
  ordered 1  b  s  tr  t  j   b

  he said 1  s  t  b   b  tr  j

Round 2 of 3. The waiter reads back the order:
  Ada  1 brash  2 powns   = ?
  Eli  3 mecan  4 hie     = ?
  Ivy  5 pied   6 drango  = ?

> menu h and br
First word h, second word br:
  hash browns

> hash browns, pecan pie, AND dried mango
Yes! Ada ordered hash browns.
Yes! Eli ordered pecan pie.
Yes! Ivy ordered dried mango.

Your notes. Each column that was ordered turns up again in what he said:
  word       1   2   3   4  5   6
  ordered 1  b   s   tr  t  j   b
  ordered 2  h   br  p   p  dr  m

  he said 1  s   t   b   b  tr  j
  he said 2  br  p   m   h  p   dr

Round 3 of 3. The waiter reads back the order:
  Ada  1 shawberry  2 rortcake  = ?
  Eli  3 ried       4 strice    = ?
  Ivy  5 frild      6 wice      = ?

> and skip
The waiter tears up round 3.

The final order is yours to give. The table wants:
  Ada  1 winter    2 squash     you say: ?
  Eli  3 mushroom  4 risotto    you say: ?
  Ivy  5 jam       6 doughnuts  you say: ?
Type or retype each dish garbled, so that the waiter's pattern puts it right.

> rinter wash and jushroom squisotto and dam moughnuts
You say:  rinter wash, jushroom squisotto, dam moughnuts
He says:  winter squash, mushroom risotto, jam doughnuts

Dinner is served, just as the table wanted! "Mave a harvelous meal!"
His sounds went 1 > 4 > 2 > 1  and  3 > 5 > 6 > 3.
You made 0 slips and took 0 hints.
You skipped round 3.
For sounds that run around the whole table, try --night bad.
