$ --night quiet --seed -7
THE WAITER'S MIXED WORDS  (--night quiet --seed -7)

The waiter trades the opening sounds of words, so "jelly beans" come out as
"belly jeans". Endings stay put, but sounds can jump from guest to guest.
He keeps to one pattern all night: if word 1's sound lands on word 4 once,
it always does.
Tonight is quiet, so his sounds only swap in pairs.

Work out what the guests really ordered, and learn his pattern as you go,
because the final order is yours to give.

Type a dish, such as "jelly beans", or several on a line. Or else type:
  hint     to follow one sound's journey
  notes    to compare the sounds of the rounds that you've restored
  look     to see the order again
  menu     to see every dish that the kitchen makes
  menu s   to see those that open with s (or give both sounds: menu s t)
  skip     to leave out round 3, and go on to the final order
  give up  to see the answers
  quit     to leave

Round 1 of 3. The waiter reads back the order:
  Ada  1 nicy    2 spoodles  = ?
  Eli  3 soodle  4 noup      = ?

> notes
Restore a round, and its sounds will be noted here.

> spicy spoodles
Ada frowns at "spicy spoodles". Only "spicy" is right.

> nicy noodles
Ada frowns at "nicy noodles". Only "noodles" is right.

> 
Round 1 of 3. The waiter reads back the order:
  Ada  1 nicy    2 spoodles  = ?
  Eli  3 soodle  4 noup      = ?

> hint
Follow the sp. It set out from word 1, where he now says "nicy",
and it landed on word 2, "spoodles".

> notes
Restore a round, and its sounds will be noted here.
From hints: 1 > 2

> ?
Type a dish, such as "jelly beans", or several on a line. Or else type:
  hint     to follow one sound's journey
  notes    to compare the sounds of the rounds that you've restored
  look     to see the order again
  menu     to see every dish that the kitchen makes
  menu s   to see those that open with s (or give both sounds: menu s t)
  skip     to leave out round 3, and go on to the final order
  give up  to see the answers
  quit     to leave

> exit
The waiter waves you out. "Nood gight!"
> hint
