$ --night busy --seed 46
THE WAITER'S MIXED WORDS  (--night busy --seed 46)

The waiter trades the opening sounds of words, so "jelly beans" come out as
"belly jeans". Endings stay put, but sounds can jump from guest to guest.
He keeps to one pattern all night: if word 1's sound lands on word 4 once,
it always does.
Tonight is busy, so some sounds chase each other in a loop.

Work out what the guests really ordered, and learn his pattern as you go,
because the final order is yours to give.

Type a dish, such as "jelly beans", or several on a line. Or else type:
  hint     to follow one sound's journey
  notes    to compare the sounds of the rounds that you've restored
  look     to see the order again
  menu     to see every dish that the kitchen makes
  menu s   to see those that open with s (or give both sounds: menu s t)
  skip     to leave out round 3, and go on to the final order
  give up  to see the answers
  quit     to leave

Round 1 of 3. The waiter reads back the order:
  Ada  1 poffee  2 hudding  = ?
  Eli  3 boney   4 bake     = ?
  Ivy  5 caked   6 teans    = ?

> give up
Round 1:  toffee pudding, honey cake, baked beans
Round 2:  sweet potatoes, green beans, lobster bisque
Round 3:  chocolate mousse, gloucester ham, tuna melt
His sounds went 1 > 6 > 3 > 2 > 1  and  4 > 5 > 4, so the final order goes:
You say:  wambled scrofu, tead budding, pelgian braffles
He says:  scrambled tofu, bread pudding, belgian waffles
