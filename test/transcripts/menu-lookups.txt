$ --night busy --seed 1
THE WAITER'S MIXED WORDS  (--night busy --seed 1)

The waiter trades the opening sounds of words, so "jelly beans" come out as
"belly jeans". Endings stay put, but sounds can jump from guest to guest.
He keeps to one pattern all night: if word 1's sound lands on word 4 once,
it always does.
Tonight is busy, so some sounds chase each other in a loop.

Work out what the guests really ordered, and learn his pattern as you go,
because the final order is yours to give.

Type a dish, such as "jelly beans", or several on a line. Or else type:
  hint     to follow one sound's journey
  notes    to compare the sounds of the rounds that you've restored
  look     to see the order again
  menu     to see every dish that the kitchen makes
  menu s   to see those that open with s (or give both sounds: menu s t)
  skip     to leave out round 3, and go on to the final order
  give up  to see the answers
  quit     to leave

Round 1 of 3. The waiter reads back the order:
  Ada  1 sacon   2 tandwich  = ?
  Eli  3 beacle  4 bart      = ?
  Ivy  5 trelly  6 jeans     = ?

> menu s
First word s, second word any:
  celery soup
  cinnamon toast
  sausage rolls
  seared scallops

> MENU k ch
First word k, second word ch:
  cauliflower cheese

> menu p p
First word p, second word p:
  pecan pie
  pesto pasta
  poached pears

> menu th
First word th, second word any:
No dish on the menu opens like that.

> menu c
First word k, second word any:
  carrot cake
  cauliflower cheese

> menu s t p
Look up one or two of the menu's sounds, as in "menu k ch" or "menu ? ch".
Nothing on that line was counted.

> menu soup
Look up one or two of the menu's sounds, as in "menu k ch" or "menu ? ch".
Nothing on that line was counted.

> help
Type a dish, such as "jelly beans", or several on a line. Or else type:
  hint     to follow one sound's journey
  notes    to compare the sounds of the rounds that you've restored
  look     to see the order again
  menu     to see every dish that the kitchen makes
  menu s   to see those that open with s (or give both sounds: menu s t)
  skip     to leave out round 3, and go on to the final order
  give up  to see the answers
  quit     to leave

The waiter waves you out. "Nood gight!"
