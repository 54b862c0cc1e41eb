$ --night bad --seed 2 --noisy
THE WAITER'S MIXED WORDS  (--night bad --seed 2 --noisy)

The waiter trades the opening sounds of words, so "jelly beans" come out as
"belly jeans". Endings stay put, but sounds can jump from guest to guest.
He keeps to one pattern all night: if word 1's sound lands on word 4 once,
it always does.
Tonight is bad, so his sounds run in one loop around the whole table.
The room is noisy, so after round 1 some endings are drowned out, as in "br~".
Send those sounds home by his pattern, and find the dish on the menu.

Work out what the guests really ordered, and learn his pattern as you go,
because the final order is yours to give.

Type a dish, such as "jelly beans", or several on a line. Or else type:
  hint     to follow one sound's journey
  notes    to compare the sounds of the rounds that you've restored
  look     to see the order again
  menu     to see every dish that the kitchen makes
  menu s   to see those that open with s (or give both sounds: menu s t)
  skip     to leave out round 3, and go on to the final order
  give up  to see the answers
  quit     to leave

Round 1 of 3. The waiter reads back the order:
  Ada  1 pam       2 gowder   = ?
  Eli  3 brickled  4 perkins  = ?
  Ivy  5 clow      6 cheas    = ?
  Uma  7 snanana   8 bead     = ?

> clam chowder, pickled gherkins, snow peas, banana bread
Yes! Ada ordered clam chowder.
Yes! Eli ordered pickled gherkins.
Yes! Ivy ordered snow peas.
Yes! Uma ordered banana bread.

Your notes. Each column that was ordered turns up again in what he said:
  word       1   2   3   4  5   6   7   8
  ordered 1  kl  ch  p   g  sn  p   b   br

  he said 1  p   g   br  p  kl  ch  sn  b

Round 2 of 3. The waiter reads back the order:
  Ada  1 sk~  2 b~       = ?
  Eli  3 d~   4 r~       = ?
  Ivy  5 k~   6 callops  = ?
  Uma  7 s~   8 j~       = ?

> carrot cake, roast beef, seared scallops, jam doughnuts
Yes! Ada ordered carrot cake.
Yes! Eli ordered roast beef.
Yes! Ivy ordered seared scallops.
Yes! Uma ordered jam doughnuts.

Your notes. Each column that was ordered turns up again in what he said:
  word       1   2   3   4  5   6   7   8
  ordered 1  kl  ch  p   g  sn  p   b   br
  ordered 2  k   k   r   b  s   sk  j   d

  he said 1  p   g   br  p  kl  ch  sn  b
  he said 2  sk  b   d   r  k   k   s   j

Round 3 of 3. The waiter reads back the order:
  Ada  1 b~  2 t~   = ?
  Eli  3 p~  4 b~   = ?
  Ivy  5 h~  6 br~  = ?
  Uma  7 l~  8 kr~  = ?

> beef tacos
Yes! Eli ordered beef tacos.

Round 3 of 3. The waiter reads back the order:
  Ada  1 b~    2 t~     = ?
  Eli  3 peef  4 bacos  = beef tacos
  Ivy  5 h~    6 br~    = ?
  Uma  7 l~    8 kr~    = ?

> hint
Follow the h. It set out from word 1, where he now says "b~",
and it landed on word 5, "h~".

> skip
The waiter tears up round 3.

The final order is yours to give. The table wants:
  Ada  1 crab       2 cakes  you say: ?
  Eli  3 jelly      4 beans  you say: ?
  Ivy  5 sausage    6 rolls  you say: ?
  Uma  7 scrambled  8 tofu   you say: ?
Type or retype each dish garbled, so that the waiter's pattern puts it right.

> notes
Your notes. Each column that was ordered turns up again in what he said:
  word       1   2   3   4  5   6   7   8
  ordered 1  kl  ch  p   g  sn  p   b   br
  ordered 2  k   k   r   b  s   sk  j   d

  he said 1  p   g   br  p  kl  ch  sn  b
  he said 2  sk  b   d   r  k   k   s   j
From hints: 1 > 5

> hint
Follow the s. It has to land on word 5, "sausage",
so start it on word 1, in place of the kr of "crab".

> give up
Round 1:  clam chowder, pickled gherkins, snow peas, banana bread
Round 2:  carrot cake, roast beef, seared scallops, jam doughnuts
Round 3:  hash browns, beef tacos, lobster bisque, cream puffs
His sounds went 1 > 5 > 7 > 8 > 3 > 4 > 2 > 6 > 1, so the final order goes:
You say:  sab rakes, belly keans, scrausage crolls, tambled jofu
He says:  crab cakes, jelly beans, sausage rolls, scrambled tofu
