$ --night bad --seed 841
THE WAITER'S MIXED WORDS  (--night bad --seed 841)

The waiter trades the opening sounds of words, so "jelly beans" come out as
"belly jeans". Endings stay put, but sounds can jump from guest to guest.
He keeps to one pattern all night: if word 1's sound lands on word 4 once,
it always does.
Tonight is bad, so his sounds run in one loop around the whole table.

Work out what the guests really ordered, and learn his pattern as you go,
because the final order is yours to give.

Type a dish, such as "jelly beans", or several on a line. Or else type:
  hint     to follow one sound's journey
  notes    to compare the sounds of the rounds that you've restored
  look     to see the order again
  menu     to see every dish that the kitchen makes
  menu s   to see those that open with s (or give both sounds: menu s t)
  skip     to leave out round 3, and go on to the final order
  give up  to see the answers
  quit     to leave

Round 1 of 3. The waiter reads back the order:
  Ada  1 gawberry  2 wortcake   = ?
  Eli  3 streat    4 squoutons  = ?
  Ivy  5 crarlic   6 shead      = ?
  Uma  7 brinter   8 wash       = ?

> give up
Round 1:  strawberry shortcake, wheat croutons, garlic bread, winter squash
Round 2:  blueberry muffins, spicy noodles, poached pears, cream puffs
Round 3:  walnut crumble, noodle soup, greek salad, chicken wontons
His sounds went 1 > 3 > 2 > 6 > 7 > 8 > 4 > 5 > 1, so the final order goes:
You say:  freggie purger, bied swice, veet stotatoes, deamed rumplings
He says:  veggie burger, fried rice, sweet potatoes, steamed dumplings
