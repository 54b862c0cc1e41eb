$ --night quiet --seed 2 --noisy
THE WAITER'S MIXED WORDS  (--night quiet --seed 2 --noisy)

The waiter trades the opening sounds of words, so "jelly beans" come out as
"belly jeans". Endings stay put, but sounds can jump from guest to guest.
He keeps to one pattern all night: if word 1's sound lands on word 4 once,
it always does.
Tonight is quiet, so his sounds only swap in pairs.
The room is noisy, so after round 1 some endings are drowned out, as in "br~".
Send those sounds home by his pattern, and find the dish on the menu.

Work out what the guests really ordered, and learn his pattern as you go,
because the final order is yours to give.

Type a dish, such as "jelly beans", or several on a line. Or else type:
  hint     to follow one sound's journey
  notes    to compare the sounds of the rounds that you've restored
  look     to see the order again
  menu     to see every dish that the kitchen makes
  menu s   to see those that open with s (or give both sounds: menu s t)
  skip     to leave out round 3, and go on to the final order
  give up  to see the answers
  quit     to leave

Round 1 of 3. The waiter reads back the order:
  Ada  1 soked     2 ralmon  = ?
  Eli  3 smausage  4 solls   = ?

> smoked salmon, sausage rolls
Yes! Ada ordered smoked salmon.
Yes! Eli ordered sausage rolls.

Your notes. Each column that was ordered turns up again in what he said:
  word       1   2  3   4
  ordered 1  sm  s  s   r

  he said 1  s   r  sm  s

Round 2 of 3. The waiter reads back the order:
  Ada  1 p~   2 pakes  = ?
  Eli  3 kr~  4 kears  = ?

> menu kr
First word kr, second word any:
  crab cakes
  cream puffs

> hint
Follow the kr. It set out from word 1, where he now says "p~",
and it landed on word 3, "kr~".

> crab cakes, poached pears
Yes! Ada ordered crab cakes.
Yes! Eli ordered poached pears.

Your notes. Each column that was ordered turns up again in what he said:
  word       1   2  3   4
  ordered 1  sm  s  s   r
  ordered 2  kr  k  p   p

  he said 1  s   r  sm  s
  he said 2  p   p  kr  k
From hints: 1 > 3

Round 3 of 3. The waiter reads back the order:
  Ada  1 ch~  2 m~  = ?
  Eli  3 m~   4 p~  = ?

> hint
Follow the m. It set out from word 1, where he now says "ch~",
and it landed on word 3, "m~".

> hint
Follow the ch. It set out from word 3, where he now says "m~",
and it landed on word 1, "ch~".

> mashed potatoes, chocolate mousse
Yes! Ada ordered mashed potatoes.
Yes! Eli ordered chocolate mousse.

Your notes. Each column that was ordered turns up again in what he said:
  word       1   2  3   4
  ordered 1  sm  s  s   r
  ordered 2  kr  k  p   p
  ordered 3  m   p  ch  m

  he said 1  s   r  sm  s
  he said 2  p   p  kr  k
  he said 3  ch  m  m   p
From hints: 1 > 3, 3 > 1

The final order is yours to give. The table wants:
  Ada  1 chicken  2 wontons  you say: ?
  Eli  3 hash     4 browns   you say: ?
Type or retype each dish garbled, so that the waiter's pattern puts it right.

> hicken brontons, chash wowns
You say:  hicken brontons, chash wowns
He says:  chicken wontons, hash browns

Dinner is served, just as the table wanted! "Mave a harvelous meal!"
His sounds went 1 > 3 > 1  and  2 > 4 > 2.
You made 0 slips and took 3 hints.
For sounds that chase each other, try --night busy.
