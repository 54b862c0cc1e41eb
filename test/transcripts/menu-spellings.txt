$ --night busy --seed 1
THE WAITER'S MIXED WORDS  (--night busy --seed 1)

The waiter trades the opening sounds of words, so "jelly beans" come out as
"belly jeans". Endings stay put, but sounds can jump from guest to guest.
He keeps to one pattern all night: if word 1's sound lands on word 4 once,
it always does.
Tonight is busy, so some sounds chase each other in a loop.

Work out what the guests really ordered, and learn his pattern as you go,
because the final order is yours to give.

Type a dish, such as "jelly beans", or several on a line. Or else type:
  hint     to follow one sound's journey
  notes    to compare the sounds of the rounds that you've restored
  look     to see the order again
  menu     to see every dish that the kitchen makes
  menu s   to see those that open with s (or give both sounds: menu s t)
  skip     to leave out round 3, and go on to the final order
  give up  to see the answers
  quit     to leave

Round 1 of 3. The waiter reads back the order:
  Ada  1 sacon   2 tandwich  = ?
  Eli  3 beacle  4 bart      = ?
  Ivy  5 trelly  6 jeans     = ?

> menu cr
First word kr, second word any:
  crab cakes
  cream puffs

> menu w squ
First word w, second word skw:
  winter squash

> menu c
First word k, second word any:
  carrot cake
  cauliflower cheese

> menu sc
First word sk, second word any:
  scotch broth

> menu scr
First word skr, second word any:
  scrambled tofu

> menu cl ch
First word kl, second word ch:
  clam chowder

> menu wh cr
First word w, second word kr:
  walnut crumble
  wheat croutons

> menu p gh
First word p, second word g:
  pickled gherkins

> menu kn
First word n, second word any:
  noodle soup

> menu ph
First word f, second word any:
  fennel broth

> menu wr
First word r, second word any:
  roast beef

> menu squ
First word skw, second word any:
No dish on the menu opens like that.

> menu w x
Look up one or two of the menu's sounds, as in "menu k ch" or "menu ? ch".
Nothing on that line was counted.

> menu jelly beans
Look up one or two of the menu's sounds, as in "menu k ch" or "menu ? ch".
Nothing on that line was counted.

The waiter waves you out. "Nood gight!"
