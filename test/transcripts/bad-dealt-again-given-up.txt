$ --night bad --seed 3376
THE WAITER'S MIXED WORDS  (--night bad --seed 3376)

The waiter trades the opening sounds of words, so "jelly beans" come out as
"belly jeans". Endings stay put, but sounds can jump from guest to guest.
He keeps to one pattern all night: if word 1's sound lands on word 4 once,
it always does.
Tonight is bad, so his sounds run in one loop around the whole table.

Work out what the guests really ordered, and learn his pattern as you go,
because the final order is yours to give.

Type a dish, such as "jelly beans", or several on a line. Or else type:
  hint     to follow one sound's journey
  notes    to compare the sounds of the rounds that you've restored
  look     to see the order again
  menu     to see every dish that the kitchen makes
  menu s   to see those that open with s (or give both sounds: menu s t)
  skip     to leave out round 3, and go on to the final order
  give up  to see the answers
  quit     to leave

Round 1 of 3. The waiter reads back the order:
  Ada  1 barlic  2 ghead  = ?
  Eli  3 broast  4 jeef   = ?
  Ivy  5 brelly  6 reans  = ?
  Uma  7 botch   8 scoth  = ?

> give up
Round 1:  garlic bread, roast beef, jelly beans, scotch broth
Round 2:  cheese nachos, strawberry shortcake, baked beans, banana bread
Round 3:  beef tacos, spicy noodles, lemon tart, wild rice
His sounds went 1 > 2 > 5 > 4 > 7 > 8 > 3 > 6 > 1, so the final order goes:
You say:  brennel groth, boney wake, keen feans, cralnut humble
He says:  fennel broth, honey cake, green beans, walnut crumble
