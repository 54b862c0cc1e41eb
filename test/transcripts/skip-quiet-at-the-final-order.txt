$ --night quiet --seed 4
THE WAITER'S MIXED WORDS  (--night quiet --seed 4)

The waiter trades the opening sounds of words, so "jelly beans" come out as
"belly jeans". Endings stay put, but sounds can jump from guest to guest.
He keeps to one pattern all night: if word 1's sound lands on word 4 once,
it always does.
Tonight is quiet, so his sounds only swap in pairs.

Work out what the guests really ordered, and learn his pattern as you go,
because the final order is yours to give.

Type a dish, such as "jelly beans", or several on a line. Or else type:
  hint     to follow one sound's journey
  notes    to compare the sounds of the rounds that you've restored
  look     to see the order again
  menu     to see every dish that the kitchen makes
  menu s   to see those that open with s (or give both sounds: menu s t)
  skip     to leave out round 3, and go on to the final order
  give up  to see the answers
  quit     to leave

Round 1 of 3. The waiter reads back the order:
  Ada  1 paked   2 means     = ?
  Eli  3 bashed  4 botatoes  = ?

> baked beans, mashed potatoes
Yes! Ada ordered baked beans.
Yes! Eli ordered mashed potatoes.

Your notes. Each column that was ordered turns up again in what he said:
  word       1  2  3  4
  ordered 1  b  b  m  p

  he said 1  p  m  b  b

Round 2 of 3. The waiter reads back the order:
  Ada  1 boast  2 peef   = ?
  Eli  3 bork   4 relly  = ?

> roast beef, pork belly
Yes! Ada ordered roast beef.
Yes! Eli ordered pork belly.

Your notes. Each column that was ordered turns up again in what he said:
  word       1  2  3  4
  ordered 1  b  b  m  p
  ordered 2  r  b  p  b

  he said 1  p  m  b  b
  he said 2  b  p  b  r

Round 3 of 3. The waiter reads back the order:
  Ada  1 sacon  2 frandwich  = ?
  Eli  3 suit   4 balad      = ?

> bacon sandwich, fruit salad
Yes! Ada ordered bacon sandwich.
Yes! Eli ordered fruit salad.

Your notes. Each column that was ordered turns up again in what he said:
  word       1  2   3   4
  ordered 1  b  b   m   p
  ordered 2  r  b   p   b
  ordered 3  b  s   fr  s

  he said 1  p  m   b   b
  he said 2  b  p   b   r
  he said 3  s  fr  s   b

The final order is yours to give. The table wants:
  Ada  1 blueberry  2 muffins   you say: ?
  Eli  3 turkey     4 sandwich  you say: ?
Type or retype each dish garbled, so that the waiter's pattern puts it right.

> sueberry tuffins
The final order is yours to give. The table wants:
  Ada  1 blueberry  2 muffins   you say: sueberry tuffins
  Eli  3 turkey     4 sandwich  you say: ?
Type or retype each dish garbled, so that the waiter's pattern puts it right.

> skip
There's no round left to skip.

> murkey blandwich
You say:  sueberry tuffins, murkey blandwich
He says:  blueberry muffins, turkey sandwich

Dinner is served, just as the table wanted! "Mave a harvelous meal!"
His sounds went 1 > 4 > 1  and  2 > 3 > 2.
You made 0 slips and took 0 hints.
For sounds that chase each other, try --night busy.
