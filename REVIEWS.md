# Reviews

## 2027-01-08, of 82281d3

One minor bug, in the words that the waiter says. None found in the rules of play.

### What I tried
- 6,000 games (seeds -100 to 899, every night, noisy or not; 244,000 lines) beside a new model of
  the rules, with wrong, repeated and mixed dishes, refused lines, hints, notes and skips at every
  stage. The boards, drowned endings, verdicts, hints, charts and final counts all matched.
- 15,000 deals (seeds 0 to 4999 of each night). Each ended, had one pattern that fits, and had an
  answer that comes out right. I read the 4,300 or so different garbled words that they make.
- The README's examples, wrong options, a real terminal with Ctrl-D in mid-line, closed input, full
  output, the game piped into itself, 20 MB of random bytes, a word of 100 MB (1 s) and a line of a
  million dishes (9 s). Nothing crashed.

### Bugs
1. **The waiter still says a slur, and some obscenities.**
   - Input: `tmp/main --night bad --seed 3376`, with nothing typed.
   - Right answer: a board with no such word. NOTES.md says "No garbled word is a slur or an
     obscenity."
   - What it did: round 1 has `Ivy  5 squawberry  6 portcake`. That's a slur for Native American
     women, spelled and sounded in full, plus "berry". It's in 11 of the 15,000 deals.
   - Nearer the line that NOTES.md draws at "only cheeky", and also in round 1: "shart" with
     `--night bad --seed 1355` (24 deals), "spicken" with `--night bad --seed 423` (26) and
     "cumplings" with `--night quiet --seed 40` (152).

### For the owner to decide
These follow NOTES.md or the given cases, but could hurt a player.

1. **`skip` is refused to players who do have the pattern.** The ticket asks for it on every night,
   and NOTES.md has the refusal as its open question. With `--night quiet --seed 1`, type `hint` four
   times, `hash browns, scotch broth`, `sweet potatoes, snow peas` and `skip`. The notes show the
   whole pattern, yet the reply is "Not yet", since "Rounds 1 and 2 fit more than one pattern".
   Even with no hints, only one of those swaps in pairs, as the welcome says he does. That's so on
   nearly every night that refuses:

   | Of 5,000 seeds                                         | quiet | busy | bad |
   |--------------------------------------------------------|------:|-----:|----:|
   | `skip` is refused                                      | 1,156 |  697 | 537 |
   | more than one pattern with the night's loops still fits |     1 |    4 |   8 |

   The welcome gives a quiet or bad night's loops exactly, and a busy night's only loosely.
2. **A lookup by the menu's own spelling seems to say that there's no such dish.** `menu cr` gets
   `No dish opens like "cr".`, though the menu has crab cakes and cream puffs. `menu w squ` blames
   the "w". Neither reply points to `kr` or `skw`, so on a noisy night a player could rule out the
   right dish.
3. **Hints can teach the same thing four times.** With `--night quiet --seed 1`, take one hint at the
   start of each round and of the final order. All four go from word 1 to word 4, and all four count.
4. **"and" voids a line.** With `--seed 1`, `treacle tart and jelly beans` restores neither, though
   both are right. The reply does say that nothing was counted.

## 2027-01-08, second look, of 5dc2f05

The code is the same as above. The bug above is worse than it looked, and there's one more of its
kind. Again none found in the rules of play.

### What I tried
- All 3,000,000 deals that a game without `--seed` can get, through a scratch caller of the dealer.
  Each ended, no two seeds of a night had the same garbled orders, and every noisy night drowns
  something. I searched the garbled dishes for a few bad two-word phrases, and the winning orders
  for the words above. I didn't read all 92,000 dishes.
- That a night without a skip is unchanged: 3,000 games with mistakes, hints and notes, beside builds
  from before `skip` (noisy or not) and before `--noisy`. Only the lines that the tickets changed
  differ. The 12 cases in ticket.jsonl and turns.jsonl match too.
- A terminal that's resized, stopped and resumed, interrupted, hung up or non-blocking, a slow reader
  of the output, CRLF, a byte order mark, the up arrow, and odd spellings of `--seed`. Nothing hung,
  and no output was lost.
- What a player might type without reading the help: wildcards, a command with a name or a number,
  dishes that aren't on the menu, the same line twice, and mending the final order a dish at a time.

### Bugs
1. **The player can have to type the slur in order to win.** This adds to the bug above.
   - Input: `tmp/main --night busy --seed 9`, then `give up`, or play to the final order.
   - Right answer: a winning order with no such word, by the same rule of NOTES.md.
   - What it did: the only order that wins is `brennel foth, squawberry wortcake, strinter shash`,
     and the game prints it back. 1,603 of the 3,000,000 deals need that word. Likewise
     `--night busy --seed 1026` needs `reamed cumplings`.
2. **Two harmless words can make an obscene dish.**
   - Input: `tmp/main --night busy --seed 26635`, with nothing typed.
   - Right answer: a board with no such dish. NOTES.md's rule speaks only of single words, but it
     allows no more than what's cheeky, and no owner would want this one.
   - What it did: round 1 has `Ivy  5 naked   6 teans`, for baked beans. Said aloud, as the game's
     words are meant to be, that's "naked teens". It's in 364 of the 3,000,000 deals.

### For the owner to decide
These follow NOTES.md, but could hurt a player.

1. **A lookup with a wildcard answers another question, and doesn't say so.** With `--seed 1 --noisy`,
   README.md's example has you learn first that Ada's second word opens with br. `menu ? br`,
   `menu * br` and `menu 2 br` are all read as `menu br`, so they list braised cabbage and bread
   pudding, and leave out her hash browns. Guessing either of those is a slip.
2. **Mending the final order a dish at a time can cost a slip for a right dish.** With
   `--night quiet --seed 0`, restore the rounds and miss with `peach cobbler, clam chowder`. Typing
   `keach pobbler, cham clowder` then wins with 1 slip. Typing those same dishes on two lines wins
   with 2, since the first line sends the half-mended order.
3. **`hint Ivy` and `hint 5` count as hints, but ignore the name or number.** With `--seed 1`,
   `hint Ivy` follows a sound from Ada's dish to Eli's.
4. **A guess is quoted back misspelled.** While a dish is drowned, `white rice` gets
   `"wite rice" isn't on the menu.`, and `ginger cake` is quoted as "ghinger cake". A player could
   think that a typo was the trouble.
