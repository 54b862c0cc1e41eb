$ --night quiet --seed 2
THE WAITER'S MIXED WORDS  (--night quiet --seed 2)

The waiter trades the opening sounds of words, so "jelly beans" come out as
"belly jeans". Endings stay put, but sounds can jump from guest to guest.
He keeps to one pattern all night: if word 1's sound lands on word 4 once,
it always does.
Tonight is quiet, so his sounds only swap in pairs.

Work out what the guests really ordered, and learn his pattern as you go,
because the final order is yours to give.

Type a dish, such as "jelly beans", or several on a line. Or else type:
  hint     to follow one sound's journey
  notes    to compare the sounds of the rounds that you've restored
  look     to see the order again
  menu     to see every dish that the kitchen makes
  menu s   to see those that open with s (or give both sounds: menu s t)
  skip     to leave out round 3, and go on to the final order
  give up  to see the answers
  quit     to leave

Round 1 of 3. The waiter reads back the order:
  Ada  1 soked     2 ralmon  = ?
  Eli  3 smausage  4 solls   = ?

> smoked salmon
Yes! Ada ordered smoked salmon.

Round 1 of 3. The waiter reads back the order:
  Ada  1 soked     2 ralmon  = smoked salmon
  Eli  3 smausage  4 solls   = ?

> hint
Follow the s. It set out from word 3, where he now says "smausage",
and it landed on word 1, "soked".

> hint
Follow the r. It set out from word 4, where he now says "solls",
and it landed on word 2, "ralmon".

> hint
Follow the s. It set out from word 3, where he now says "smausage",
and it landed on word 1, "soked".

> sausage rolls
Yes! Eli ordered sausage rolls.

Your notes. Each column that was ordered turns up again in what he said:
  word       1   2  3   4
  ordered 1  sm  s  s   r

  he said 1  s   r  sm  s
From hints: 3 > 1, 4 > 2

Round 2 of 3. The waiter reads back the order:
  Ada  1 pab       2 pakes  = ?
  Eli  3 croached  4 kears  = ?

> crab cakes, poached pears
Yes! Ada ordered crab cakes.
Yes! Eli ordered poached pears.

Your notes. Each column that was ordered turns up again in what he said:
  word       1   2  3   4
  ordered 1  sm  s  s   r
  ordered 2  kr  k  p   p

  he said 1  s   r  sm  s
  he said 2  p   p  kr  k
From hints: 3 > 1, 4 > 2

Round 3 of 3. The waiter reads back the order:
  Ada  1 chashed   2 motatoes  = ?
  Eli  3 mocolate  4 pousse    = ?

> skip
The waiter tears up round 3.

The final order is yours to give. The table wants:
  Ada  1 chicken  2 wontons  you say: ?
  Eli  3 hash     4 browns   you say: ?
Type or retype each dish garbled, so that the waiter's pattern puts it right.

> hicken wontons
The final order is yours to give. The table wants:
  Ada  1 chicken  2 wontons  you say: hicken wontons
  Eli  3 hash     4 browns   you say: ?
Type or retype each dish garbled, so that the waiter's pattern puts it right.

> hint
Follow the ch. It has to land on word 1, "chicken",
so start it on word 3, in place of the h of "hash".

> hint
Follow the br. It has to land on word 4, "browns",
so start it on word 2, in place of the w of "wontons".

> hicken brontons, chash wowns
You say:  hicken brontons, chash wowns
He says:  chicken wontons, hash browns

Dinner is served, just as the table wanted! "Mave a harvelous meal!"
His sounds went 1 > 3 > 1  and  2 > 4 > 2.
You made 0 slips and took 4 hints.
You skipped round 3.
For sounds that chase each other, try --night busy.
