$ --night quiet --seed 0
THE WAITER'S MIXED WORDS  (--night quiet --seed 0)

The waiter trades the opening sounds of words, so "jelly beans" come out as
"belly jeans". Endings stay put, but sounds can jump from guest to guest.
He keeps to one pattern all night: if word 1's sound lands on word 4 once,
it always does.
Tonight is quiet, so his sounds only swap in pairs.

Work out what the guests really ordered, and learn his pattern as you go,
because the final order is yours to give.

Type a dish, such as "jelly beans", or several on a line. Or else type:
  hint     to follow one sound's journey
  notes    to compare the sounds of the rounds that you've restored
  look     to see the order again
  menu     to see every dish that the kitchen makes
  menu s   to see those that open with s (or give both sounds: menu s t)
  skip     to leave out round 3, and go on to the final order
  give up  to see the answers
  quit     to leave

Round 1 of 3. The waiter reads back the order:
  Ada  1 muna  2 telt   = ?
  Eli  3 teef  4 bacos  = ?

> tuna melt, beef tacos
Yes! Ada ordered tuna melt.
Yes! Eli ordered beef tacos.

Your notes. Each column that was ordered turns up again in what he said:
  word       1  2  3  4
  ordered 1  t  m  b  t

  he said 1  m  t  t  b

Round 2 of 3. The waiter reads back the order:
  Ada  1 beanut  2 putter  = ?
  Eli  3 bork    4 pelly   = ?

> peanut butter, pork belly
Yes! Ada ordered peanut butter.
Yes! Eli ordered pork belly.

Your notes. Each column that was ordered turns up again in what he said:
  word       1  2  3  4
  ordered 1  t  m  b  t
  ordered 2  p  b  p  b

  he said 1  m  t  t  b
  he said 2  b  p  b  p

Round 3 of 3. The waiter reads back the order:
  Ada  1 sacon  2 bandwich  = ?
  Eli  3 belon  4 malls     = ?

> bacon sandwich, melon balls
Yes! Ada ordered bacon sandwich.
Yes! Eli ordered melon balls.

Your notes. Each column that was ordered turns up again in what he said:
  word       1  2  3  4
  ordered 1  t  m  b  t
  ordered 2  p  b  p  b
  ordered 3  b  s  m  b

  he said 1  m  t  t  b
  he said 2  b  p  b  p
  he said 3  s  b  b  m

The final order is yours to give. The table wants:
  Ada  1 peach  2 cobbler  you say: ?
  Eli  3 clam   4 chowder  you say: ?
Type or retype each dish garbled, so that the waiter's pattern puts it right.

> ceach pobbler, cham clowder
He only moves sounds, so that can't come out right yet.
You have a spare s and no k. A c is heard as s before e or i, and otherwise as k.

The final order is yours to give. The table wants:
  Ada  1 peach  2 cobbler  you say: seach pobbler
  Eli  3 clam   4 chowder  you say: cham clowder
Type or retype each dish garbled, so that the waiter's pattern puts it right.

> keach pobbler, jelly beans
Nobody's dish has the endings of "jelly beans". Only openings move.
Nothing on that line was counted.

> beach bobbler
He only moves sounds, so that can't come out right yet.
You have a spare b, b and no p, k.

The final order is yours to give. The table wants:
  Ada  1 peach  2 cobbler  you say: beach bobbler
  Eli  3 clam   4 chowder  you say: cham clowder
Type or retype each dish garbled, so that the waiter's pattern puts it right.

> keach pobbler
You say:  keach pobbler, cham clowder
He says:  peach cobbler, clam chowder

Dinner is served, just as the table wanted! "Mave a harvelous meal!"
His sounds went 1 > 2 > 1  and  3 > 4 > 3.
You made 0 slips and took 0 hints.
For sounds that chase each other, try --night busy.
