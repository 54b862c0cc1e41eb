$ --night busy --seed 4 --noisy
THE WAITER'S MIXED WORDS  (--night busy --seed 4 --noisy)

The waiter trades the opening sounds of words, so "jelly beans" come out as
"belly jeans". Endings stay put, but sounds can jump from guest to guest.
He keeps to one pattern all night: if word 1's sound lands on word 4 once,
it always does.
Tonight is busy, so some sounds chase each other in a loop.
The room is noisy, so after round 1 some endings are drowned out, as in "br~".
Send those sounds home by his pattern, and find the dish on the menu.

Work out what the guests really ordered, and learn his pattern as you go,
because the final order is yours to give.

Type a dish, such as "jelly beans", or several on a line. Or else type:
  hint     to follow one sound's journey
  notes    to compare the sounds of the rounds that you've restored
  look     to see the order again
  menu     to see every dish that the kitchen makes
  menu s   to see those that open with s (or give both sounds: menu s t)
  skip     to leave out round 3, and go on to the final order
  give up  to see the answers
  quit     to leave

Round 1 of 3. The waiter reads back the order:
  Ada  1 paked   2 leans     = ?
  Eli  3 bashed  4 sotatoes  = ?
  Ivy  5 bime    6 morbet    = ?

> baked beans, mashed potatoes, lime sorbet
Yes! Ada ordered baked beans.
Yes! Eli ordered mashed potatoes.
Yes! Ivy ordered lime sorbet.

Your notes. Each column that was ordered turns up again in what he said:
  word       1  2  3  4  5  6
  ordered 1  b  b  m  p  l  s

  he said 1  p  l  b  s  b  m

Round 2 of 3. The waiter reads back the order:
  Ada  1 sh~  2 n~    = ?
  Eli  3 s~   4 s~    = ?
  Ivy  5 s~   6 str~  = ?

> celery soup, strawberry shortcake, noodle soup
Yes! Ada ordered celery soup.
Yes! Eli ordered strawberry shortcake.
Yes! Ivy ordered noodle soup.

Your notes. Each column that was ordered turns up again in what he said:
  word       1   2  3    4   5  6
  ordered 1  b   b  m    p   l  s
  ordered 2  s   s  str  sh  n  s

  he said 1  p   l  b    s   b  m
  he said 2  sh  n  s    s   s  str

Round 3 of 3. The waiter reads back the order:
  Ada  1 br~  2 br~  = ?
  Eli  3 b~   4 k~   = ?
  Ivy  5 s~   6 f~   = ?

> skip
Not yet. Restore this round first.
Rounds 1 and 2 fit more than one pattern tonight, and this one settles it.

> bacon sandwich, fennel broth, braised cabbage
Yes! Ada ordered bacon sandwich.
Yes! Eli ordered fennel broth.
Yes! Ivy ordered braised cabbage.

Your notes. Each column that was ordered turns up again in what he said:
  word       1   2   3    4   5   6
  ordered 1  b   b   m    p   l   s
  ordered 2  s   s   str  sh  n   s
  ordered 3  b   s   f    br  br  k

  he said 1  p   l   b    s   b   m
  he said 2  sh  n   s    s   s   str
  he said 3  br  br  b    k   s   f

The final order is yours to give. The table wants:
  Ada  1 turkey     2 sandwich  you say: ?
  Eli  3 blueberry  4 muffins   you say: ?
  Ivy  5 sweet      6 potatoes  you say: ?
Type or retype each dish garbled, so that the waiter's pattern puts it right.

> blurkey swandwich, pueberry tuffins, seet motatoes
You say:  blurkey swandwich, pueberry tuffins, seet motatoes
He says:  turkey sandwich, blueberry muffins, sweet potatoes

Dinner is served, just as the table wanted! "Mave a harvelous meal!"
His sounds went 1 > 3 > 6 > 4 > 1  and  2 > 5 > 2.
You made 0 slips and took 0 hints.
For sounds that run around the whole table, try --night bad.
