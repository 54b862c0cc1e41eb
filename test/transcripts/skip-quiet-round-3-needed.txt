$ --night quiet --seed 1
THE WAITER'S MIXED WORDS  (--night quiet --seed 1)

The waiter trades the opening sounds of words, so "jelly beans" come out as
"belly jeans". Endings stay put, but sounds can jump from guest to guest.
He keeps to one pattern all night: if word 1's sound lands on word 4 once,
it always does.
Tonight is quiet, so his sounds only swap in pairs.

Work out what the guests really ordered, and learn his pattern as you go,
because the final order is yours to give.

Type a dish, such as "jelly beans", or several on a line. Or else type:
  hint     to follow one sound's journey
  notes    to compare the sounds of the rounds that you've restored
  look     to see the order again
  menu     to see every dish that the kitchen makes
  menu s   to see those that open with s (or give both sounds: menu s t)
  skip     to leave out round 3, and go on to the final order
  give up  to see the answers
  quit     to leave

Round 1 of 3. The waiter reads back the order:
  Ada  1 brash   2 scowns  = ?
  Eli  3 brotch  4 hoth    = ?

> hash browns, scotch broth
Yes! Ada ordered hash browns.
Yes! Eli ordered scotch broth.

Your notes. Each column that was ordered turns up again in what he said:
  word       1   2   3   4
  ordered 1  h   br  sk  br

  he said 1  br  sk  br  h

Round 2 of 3. The waiter reads back the order:
  Ada  1 peet  2 snotatoes  = ?
  Eli  3 pow   4 sweas      = ?

> sweet potatoes, snow peas
Yes! Ada ordered sweet potatoes.
Yes! Eli ordered snow peas.

Your notes. Each column that was ordered turns up again in what he said:
  word       1   2   3   4
  ordered 1  h   br  sk  br
  ordered 2  sw  p   sn  p

  he said 1  br  sk  br  h
  he said 2  p   sn  p   sw

Round 3 of 3. The waiter reads back the order:
  Ada  1 bild   2 bice   = ?
  Eli  3 raked  4 weans  = ?

> skip
Not yet. Restore this round first.
Rounds 1 and 2 fit more than one pattern tonight, and this one settles it.

> wild rice
Yes! Ada ordered wild rice.

Round 3 of 3. The waiter reads back the order:
  Ada  1 bild   2 bice   = wild rice
  Eli  3 raked  4 weans  = ?

> skip
Not yet. Restore this round first.
Rounds 1 and 2 fit more than one pattern tonight, and this one settles it.

> baked beans
Yes! Eli ordered baked beans.

Your notes. Each column that was ordered turns up again in what he said:
  word       1   2   3   4
  ordered 1  h   br  sk  br
  ordered 2  sw  p   sn  p
  ordered 3  w   r   b   b

  he said 1  br  sk  br  h
  he said 2  p   sn  p   sw
  he said 3  b   b   r   w

The final order is yours to give. The table wants:
  Ada  1 treacle  2 tart       you say: ?
  Eli  3 jam      4 doughnuts  you say: ?
Type or retype each dish garbled, so that the waiter's pattern puts it right.

> deacle jart, tam troughnuts
You say:  deacle jart, tam troughnuts
He says:  treacle tart, jam doughnuts

Dinner is served, just as the table wanted! "Mave a harvelous meal!"
His sounds went 1 > 4 > 1  and  2 > 3 > 2.
You made 0 slips and took 0 hints.
For sounds that chase each other, try --night busy.
