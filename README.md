# The Waiter's Mixed Words

This is a word puzzle for one player, in the terminal. The waiter trades the opening sounds of a
table's orders, so that jelly beans become belly jeans. He keeps to one pattern all night, and it
goes by places: whatever opens word 1 of the order always lands on, say, word 3. You restore three
rounds of dishes, and learn his pattern from them. Then you give the final order garbled on purpose,
so that it comes out right.

## A short night

Build the program, and start a quiet night:

```sh
stet build
tmp/main --night quiet --seed 2
```

Here is that night from start to win. A line that begins with `>` is one that you type, without the
`>`.

```text
THE WAITER'S MIXED WORDS  (--night quiet --seed 2)

The waiter trades the opening sounds of words, so "jelly beans" come out as
"belly jeans". Endings stay put, but sounds can jump from guest to guest.
He keeps to one pattern all night: if word 1's sound lands on word 4 once,
it always does.
Tonight is quiet, so his sounds only swap in pairs.

Work out what the guests really ordered, and learn his pattern as you go,
because the final order is yours to give.

Type a dish, such as "jelly beans", or several on a line. Or else type:
  hint     to follow one sound's journey
  notes    to compare the sounds of the rounds that you've restored
  look     to see the order again
  menu     to see every dish that the kitchen makes
  menu s   to see those that open with s (or give both sounds: menu s t)
  skip     to leave out round 3, and go on to the final order
  give up  to see the answers
  quit     to leave

Round 1 of 3. The waiter reads back the order:
  Ada  1 soked     2 ralmon  = ?
  Eli  3 smausage  4 solls   = ?

> smoked salmon, sausage rolls
Yes! Ada ordered smoked salmon.
Yes! Eli ordered sausage rolls.

Your notes. Each column that was ordered turns up again in what he said:
  word       1   2  3   4
  ordered 1  sm  s  s   r

  he said 1  s   r  sm  s

Round 2 of 3. The waiter reads back the order:
  Ada  1 pab       2 pakes  = ?
  Eli  3 croached  4 kears  = ?

> crab cakes, poached pears
Yes! Ada ordered crab cakes.
Yes! Eli ordered poached pears.

Your notes. Each column that was ordered turns up again in what he said:
  word       1   2  3   4
  ordered 1  sm  s  s   r
  ordered 2  kr  k  p   p

  he said 1  s   r  sm  s
  he said 2  p   p  kr  k

Round 3 of 3. The waiter reads back the order:
  Ada  1 chashed   2 motatoes  = ?
  Eli  3 mocolate  4 pousse    = ?

> mashed potatoes, chocolate mousse
Yes! Ada ordered mashed potatoes.
Yes! Eli ordered chocolate mousse.

Your notes. Each column that was ordered turns up again in what he said:
  word       1   2  3   4
  ordered 1  sm  s  s   r
  ordered 2  kr  k  p   p
  ordered 3  m   p  ch  m

  he said 1  s   r  sm  s
  he said 2  p   p  kr  k
  he said 3  ch  m  m   p

The final order is yours to give. The table wants:
  Ada  1 chicken  2 wontons  you say: ?
  Eli  3 hash     4 browns   you say: ?
Type or retype each dish garbled, so that the waiter's pattern puts it right.

> hicken brontons, chash wowns
You say:  hicken brontons, chash wowns
He says:  chicken wontons, hash browns

Dinner is served, just as the table wanted! "Mave a harvelous meal!"
His sounds went 1 > 3 > 1  and  2 > 4 > 2.
You made 0 slips and took 0 hints.
For sounds that chase each other, try --night busy.
```

The notes show that words 1 and 3 trade their sounds, and so do words 2 and 4. So to have him say
"chicken" as word 1, you put its ch on word 3, and say "chash". The other three sounds go likewise.

## Playing

These options choose the night:

| Option | What it does |
|-|-|
| `--night quiet` | It seats two guests, and sounds only swap in pairs. |
| `--night busy` | It seats three guests, and sounds run in two loops. This is the default. |
| `--night bad` | It seats four guests, and sounds run in one loop around the whole table. |
| `--seed N` | It deals the same puzzle every time. Without it you get a new one, whose seed is in the title. |
| `--noisy` | It drowns out some endings, and keeps the seed's pattern and dishes. |

Type one dish on a line, or several in any order. A line that has half a dish or a word that can't
be read counts for nothing, and the reply says so. You can try as often as you like, and a win tells
you how many slips you made and how many hints you took.

The final order goes to the waiter once every guest has a dish. If it comes out wrong, it's kept, so
you only retype the dishes that change. Each such line sends it again.

The welcome lists the commands, and `help` lists them again. Two of them need more explaining:

- `menu` can look dishes up, which is free. `menu k` lists the dishes whose first word opens with the
  sound k, `menu ? ch` those whose second word opens with ch, and `menu k ch` those that do both. A
  sound's spelling will do, as in `menu cr`, though a c is always taken as k.
- `skip` takes you from round 3 straight to the final order, and isn't a slip or a hint. On some
  nights, such as `--night quiet --seed 1`, rounds 1 and 2 fit more than one pattern. The waiter then
  says so, and you have to restore round 3.

## Noisy nights

On a noisy night, the room drowns out endings in rounds 2 and 3, wherever you can do without them. A
drowned word is shown as its sound's name and a tilde, until you restore its dish. You then have to
send sounds home by what you've learned of the pattern. With `--night busy --seed 1 --noisy`,
restoring round 1 gives you these notes, and then round 2:

```text
  word       1  2  3   4  5   6
  ordered 1  b  s  tr  t  j   b

  he said 1  s  t  b   b  tr  j

Round 2 of 3. The waiter reads back the order:
  Ada  1 br~  2 p~   = ?
  Eli  3 m~   4 hie  = ?
  Ivy  5 p~   6 dr~  = ?
```

To work out Ada's dish, find where the sounds of words 1 and 2 land:

1. In round 1, word 2's s landed on word 1. He now says `br~` there, so her second word opens with br.
2. Word 1's b landed on word 3 or word 4, since he said a b on both. He now says `m~` and `hie`
   there, so her first word opens with m or h.
3. `menu m br` finds nothing, and `menu h br` finds only hash browns. So type `hash browns`.

Look a dish up before you guess it, since a wrong dish from the menu is a slip while one is drowned.

## Foul words

The game bars a few slurs and obscenities, which are listed in src/barred.stet. Not every pair of
garbled words has been read, so the waiter may still say something offensive that isn't on the list.
He may also quote what you type.

## What's proved

The proofs cover the rules of play. Reading what you type, and choosing and printing the words of a
reply, are only tested. So "a line" below is one that could be read. The proofs don't rule out a
crash or a hang. `stet prove` checks them.

A pattern is any way to rearrange the table's opening sounds, even one that the welcome or your
hints rule out. It *fits* a round if it garbles that round as the waiter did.

### The puzzle

- Garbling adds and loses no opening sound, and moves no ending.
- No line that you type changes the night's pattern or its orders.
- Only one pattern fits all three rounds. The dealer checks this on every deal, and draws again if
  it fails.
- Every dish is from the menu, and none is served twice in a night.
- No two dishes on the menu have the same pair of endings. The build works this out, and the proof
  uses its answer.
- No word or dish on the barred list is in a garbled round, in the winning order, or in what the
  waiter makes of any final order that you give. The dealer checks every deal for this too, and draws
  again if it fails.
- Looking up the first word's sound, the second's or both finds just the menu's dishes that open so.
- The routes at the end, such as `1 > 4 > 2 > 1`, are where the sounds really go, and leave out no
  word.

### The rounds and the final order

These hold on every night, so noise doesn't change what restores a round or what wins.

- A night starts with no dish restored, and the rounds come in turn.
- A line restores just those of its dishes that were ordered in the current round. A restored dish
  stays restored.
- The final order isn't asked for, or judged, until every round is restored, apart from a skipped
  round 3. By then only one pattern fits the rounds that you've restored in full.
- The final order starts empty, and then holds the last dish that you typed for each guest. If a
  dish on a line has nobody's endings, that whole line changes nothing.
- You win just when the pattern turns your final order into what the table wants, and exactly one
  order does that. A line with just its dishes, in any order, wins whatever you tried before.
- No line ends the night unless it wins, quits or gives up.

### Slips and hints

- In a round, a wrong guess is a slip in just two cases: it has the endings of a dish that's still
  garbled and heard in full, or it's on the menu while a dish of the round is drowned.
- A final order is a slip just when it has the right sounds in the wrong places.
- You can always get a hint. It's about a dish that's still garbled, or a word of the final order
  that isn't right yet.
- A hint's sound does start and land where the hint says. Each hint is kept, once, for the notes.
- A hint is repeated only when each word that you still need has had one. That starts afresh in each
  round and in the final order, so a later hint may be about the same two places.

The totals of slips and hints that a win reports are only tested.

### Skipping

- Round 3 is skipped just when you type `skip` in it and only one pattern fits rounds 1 and 2. The
  night is then at its final order, with the same pattern, answer, slips and hints. Any other `skip`
  changes nothing.
- After a skip, round 3's board is never shown again. That the chart and the final order's board
  have none of its dishes is only tested.

### Noise

- Endings are drowned only on a noisy night, in rounds 2 and 3, and until their dish is restored.
  What you do hear is what the waiter said.
- A dish loses both endings if the earlier rounds, the opening sounds and the menu leave just one
  dish that it could be. Otherwise it loses its first ending, if hearing the second leaves just one.
  Otherwise it's heard in full.
- A drowned dish can be worked out. Send its sounds home by any pattern that fits the earlier rounds,
  and keep any ending that you hear. You'll find the right dish on the menu or none, and the waiter's
  own pattern finds the right one.
- A wrong guess is judged the same whether or not it has a drowned dish's endings. That the printed
  boards, hints and replies keep those endings back is only tested.

## What's only tested

`stet test --scripts` runs the tests in src/ and the scripts in test/. They check these things:

- Every sound on every ending of the menu reads back as it was printed, alone and in a typed dish.
- Every ending is on a list of those that were read with every sound, in search of foul words.
- The barred list's sounds and endings spell the words that it's meant to bar.
- Of each night's first 400 seeds, those that could make nothing barred keep their pattern and dishes.
- Each night has its kind of loops, and every word gets garbled.
- Each round repeats a sound, so that it alone fits more than one pattern. The final order repeats
  none.
- Typed lines and options are read rightly, and the exit codes are right.
- What's printed is right, including that each round is shown garbled by the puzzle's pattern.
  - test/player.py wins 516 games from the printed text alone, and tries every possible pattern
    against the rounds. Half are noisy, and in half it tries to skip. It checks the welcome, what's
    drowned, the words of each hint, whether it may skip, the chart in the notes and the routes
    against what it has worked out.
  - src/lookups.tests types every lookup, and checks its first line and the dishes below it.
  - test/transcripts.py replays the short night above and those in test/transcripts/, and compares
    every line.
  - src/play.tests plays generated nights, noisy or not, with mistakes and skips, beside a plain
    model of the rules. It checks the boards, the verdicts, the hints and the final count of slips
    and hints, and that a right dish is never dropped without a word.
