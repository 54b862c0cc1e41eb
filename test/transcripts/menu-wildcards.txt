$ --night busy --seed 1 --noisy
THE WAITER'S MIXED WORDS  (--night busy --seed 1 --noisy)

The waiter trades the opening sounds of words, so "jelly beans" come out as
"belly jeans". Endings stay put, but sounds can jump from guest to guest.
He keeps to one pattern all night: if word 1's sound lands on word 4 once,
it always does.
Tonight is busy, so some sounds chase each other in a loop.
The room is noisy, so after round 1 some endings are drowned out, as in "br~".
Send those sounds home by his pattern, and find the dish on the menu.

Work out what the guests really ordered, and learn his pattern as you go,
because the final order is yours to give.

Type a dish, such as "jelly beans", or several on a line. Or else type:
  hint     to follow one sound's journey
  notes    to compare the sounds of the rounds that you've restored
  look     to see the order again
  menu     to see every dish that the kitchen makes
  menu s   to see those that open with s (or give both sounds: menu s t)
  skip     to leave out round 3, and go on to the final order
  give up  to see the answers
  quit     to leave

Round 1 of 3. The waiter reads back the order:
  Ada  1 sacon   2 tandwich  = ?
  Eli  3 beacle  4 bart      = ?
  Ivy  5 trelly  6 jeans     = ?

> bacon sandwich, treacle tart, jelly beans
Yes! Ada ordered bacon sandwich.
Yes! Eli ordered treacle tart.
Yes! Ivy ordered jelly beans.

Your notes. Each column that was ordered turns up again in what he said:
  word       1  2  3   4  5   6
  ordered 1  b  s  tr  t  j   b

  he said 1  s  t  b   b  tr  j

Round 2 of 3. The waiter reads back the order:
  Ada  1 br~  2 p~   = ?
  Eli  3 m~   4 hie  = ?
  Ivy  5 p~   6 dr~  = ?

> menu ? br
First word any, second word br:
  banana bread
  fennel broth
  garlic bread
  hash browns
  scotch broth

> MENU *br~
First word any, second word br:
  banana bread
  fennel broth
  garlic bread
  hash browns
  scotch broth

> menu br ?
First word br, second word any:
  braised cabbage
  bread pudding

> menu 2 br
First word br, second word any:
  braised cabbage
  bread pudding

> menu ? squ
First word any, second word skw:
  winter squash

> menu ? th
First word any, second word th:
No dish on the menu opens like that.

> menu ? h br
First word h, second word br:
  hash browns

> menu ?
  bacon sandwich      baked beans        banana bread
  beef tacos          belgian waffles    blueberry muffins
  braised cabbage     bread pudding      carrot cake
  cauliflower cheese  celery soup        cheese nachos
  cherry pie          chicken wontons    chocolate mousse
  cinnamon toast      clam chowder       crab cakes
  cream puffs         dried mango        fennel broth
  french fries        fried rice         fruit salad
  garlic bread        gloucester ham     greek salad
  green beans         grilled cheese     hash browns
  honey cake          jam doughnuts      jelly beans
  lemon tart          lentil curry       lime sorbet
  lobster bisque      mashed potatoes    melon balls
  mushroom risotto    noodle soup        peach cobbler
  peanut butter       pecan pie          pesto pasta
  pickled gherkins    poached pears      pork belly
  roast beef          sausage rolls      scotch broth
  scrambled tofu      seared scallops    smoked salmon
  snow peas           spicy noodles      sponge cake
  sprouted rice       steamed dumplings  strawberry shortcake
  stuffed peppers     sweet potatoes     toffee pudding
  treacle tart        tuna melt          turkey sandwich
  vanilla custard     veggie burger      walnut crumble
  wheat croutons      wild rice          winter squash

> hash browns
Yes! Ada ordered hash browns.

Round 2 of 3. The waiter reads back the order:
  Ada  1 brash  2 powns  = hash browns
  Eli  3 m~     4 hie    = ?
  Ivy  5 p~     6 dr~    = ?

The waiter waves you out. "Nood gight!"
