$ --night quiet --seed 306 --noisy
THE WAITER'S MIXED WORDS  (--night quiet --seed 306 --noisy)

The waiter trades the opening sounds of words, so "jelly beans" come out as
"belly jeans". Endings stay put, but sounds can jump from guest to guest.
He keeps to one pattern all night: if word 1's sound lands on word 4 once,
it always does.
Tonight is quiet, so his sounds only swap in pairs.
The room is noisy, so after round 1 some endings are drowned out, as in "br~".
Send those sounds home by his pattern, and find the dish on the menu.

Work out what the guests really ordered, and learn his pattern as you go,
because the final order is yours to give.

Type a dish, such as "jelly beans", or several on a line. Or else type:
  hint     to follow one sound's journey
  notes    to compare the sounds of the rounds that you've restored
  look     to see the order again
  menu     to see every dish that the kitchen makes
  menu s   to see those that open with s (or give both sounds: menu s t)
  skip     to leave out round 3, and go on to the final order
  give up  to see the answers
  quit     to leave

Round 1 of 3. The waiter reads back the order:
  Ada  1 pashed    2 motatoes  = ?
  Eli  3 rushroom  4 misotto   = ?

> mashed potatoes, mushroom risotto
Yes! Ada ordered mashed potatoes.
Yes! Eli ordered mushroom risotto.

Your notes. Each column that was ordered turns up again in what he said:
  word       1  2  3  4
  ordered 1  m  p  m  r

  he said 1  p  m  r  m

Round 2 of 3. The waiter reads back the order:
  Ada  1 chauliflower  2 keese   = ?
  Eli  3 chilled       4 greese  = ?

> jelly beans
Nobody's dish has the endings of "jelly beans". Only openings move.

> cauliflower cheese, grilled cheese
Yes! Ada ordered cauliflower cheese.
Yes! Eli ordered grilled cheese.

Your notes. Each column that was ordered turns up again in what he said:
  word       1   2   3   4
  ordered 1  m   p   m   r
  ordered 2  k   ch  gr  ch

  he said 1  p   m   r   m
  he said 2  ch  k   ch  gr

Round 3 of 3. The waiter reads back the order:
  Ada  1 s~   2 b~  = ?
  Eli  3 br~  4 b~  = ?

> jelly beans
Nobody ordered jelly beans this round.

> look
Round 3 of 3. The waiter reads back the order:
  Ada  1 s~   2 b~  = ?
  Eli  3 br~  4 b~  = ?

The waiter waves you out. "Nood gight!"
