# The Waiter's Mixed Words

A word puzzle for the terminal. The waiter trades the opening sounds of a table's orders, so that
jelly beans become belly jeans. Restore three rounds of dishes, learn the one pattern behind them,
and then give the final order garbled on purpose, so that it comes out right.

## Playing

    stet build
    tmp/main                        # a busy night: 3 guests, with sounds in two loops
    tmp/main --night quiet          # 2 guests, and sounds only swap in pairs
    tmp/main --night bad            # 4 guests, and one loop around the whole table
    tmp/main --night busy --seed 1  # the same puzzle every time, which begins:

    Round 1 of 3. The waiter reads back the order:
      Ada  1 sacon   2 tandwich  = ?
      Eli  3 beacle  4 bart      = ?
      Ivy  5 trelly  6 jeans     = ?

Type a dish, such as `jelly beans`, or several on a line. You can also type `hint` to follow one
sound's journey, `notes` to compare the rounds, `look`, `menu`, `help`, `give up` or `quit`.
`menu k` lists the dishes whose first word opens with the sound k, `menu ? ch` those whose second
word opens with ch, and `menu k ch` those that do both. A sound's spelling will do, as in `menu cr`,
though a c is always taken as k. The reply's first line says what was looked up.

If you have the pattern by round 3, type `skip` there to go straight to the final order. It isn't a
slip or a hint. On some nights, such as `--night quiet --seed 1`, rounds 1 and 2 fit more than one
pattern. The waiter then says so, and you have to restore round 3.

## Noisy nights

Add `--noisy` to any night and seed, and the room drowns out endings in rounds 2 and 3, wherever you
can do without them. You then have to send sounds home by what you've learned of the pattern. With
`--night busy --seed 1 --noisy`, restoring round 1 gives you these notes, and then round 2:

      word       1  2  3   4  5   6
      ordered 1  b  s  tr  t  j   b

      he said 1  s  t  b   b  tr  j

    Round 2 of 3. The waiter reads back the order:
      Ada  1 br~  2 p~   = ?
      Eli  3 m~   4 hie  = ?
      Ivy  5 p~   6 dr~  = ?

To work out Ada's dish, find where the sounds of words 1 and 2 land:

1. In round 1, word 2's s landed on word 1. He now says `br~` there, so her second word opens with br.
2. Word 1's b landed on word 3 or word 4, since he said a b on both. He now says `m~` and `hie`
   there, so her first word opens with m or h.
3. `menu m br` finds nothing, and `menu h br` finds only hash browns. So type `hash browns`.

While a dish is drowned, a dish of the menu that nobody ordered in that round is a slip. Looking one
up is free.

## Foul words

The waiter never garbles anything into one of a few slurs and obscenities, and you never need one to
win. A seed that could make one gets other dishes, which are the same each time. This goes by a list
of five words and one dish, in src/barred.stet. Not every pair of garbled words has been read, so he
may still say something offensive that isn't on the list. He may also quote what you type.

## What's proved

The proofs cover the rules of play. Reading what you type, and choosing and printing the words of a
reply, are only tested. So "a line" below is one that could be read: one with half a dish or an
unreadable word counts for nothing. The proofs don't rule out a crash or a hang.

A pattern is any way to rearrange the table's opening sounds, even one that the welcome or your
hints rule out. It *fits* a round if it garbles that round as the waiter did.

### The puzzle

- Garbling adds and loses no opening sound, and moves no ending.
- No line that you type changes the night's pattern or its orders.
- Only one pattern fits all three rounds. The dealer checks this on every deal, and draws again if
  it fails.
- Every dish is from the menu, and none is served twice in a night.
- No two dishes on the menu have the same pair of endings. This is checked when the program is built.
- No word or dish on the barred list is in a garbled round, in the winning order, or in what the
  waiter makes of any final order that you give. The dealer checks every deal for this too, and draws
  again if it fails.
- Looking up the first word's sound, the second's or both finds just the menu's dishes that open so.
- The routes at the end, such as `1 > 4 > 2 > 1`, are where the sounds really go, and leave out no
  word.

### The rounds and the final order

These hold on every night, so noise doesn't change what restores a round or what wins.

- A night starts with no dish restored, and the rounds come in turn.
- A line restores just those of its dishes that were ordered in the current round. A restored dish
  stays restored.
- The final order isn't asked for, or judged, until every round is restored, apart from a skipped
  round 3. By then only one pattern fits the rounds that you've restored in full.
- The final order starts empty, and then holds the last dish that you typed for each guest. If a
  dish on a line has nobody's endings, that whole line changes nothing.
- You win just when the pattern turns your final order into what the table wants, and exactly one
  order does that. A line with just its dishes, in any order, wins whatever you tried before.
- No line ends the night unless it wins, quits or gives up.

### Slips and hints

- In a round, a wrong guess is a slip in just two cases: it has the endings of a dish that's still
  garbled and heard in full, or it's on the menu while a dish of the round is drowned.
- A final order is a slip just when it has the right sounds in the wrong places.
- You can always get a hint. It's about a dish that's still garbled, or a word of the final order
  that isn't right yet.
- A hint's sound does start and land where the hint says. Each hint is kept, once, for the notes.
- A hint is repeated only when each word that you still need has had one. That starts afresh in each
  round and in the final order, so a later hint may be about the same two places.

The totals of slips and hints that a win reports are only tested.

### Skipping

- Round 3 is skipped just when you type `skip` in it and only one pattern fits rounds 1 and 2. The
  night is then at its final order, with the same pattern, answer, slips and hints. Any other `skip`
  changes nothing.
- After a skip, round 3's board is never shown again. That the chart and the final order's board
  have none of its dishes is only tested.

### Noise

- Endings are drowned only on a noisy night, in rounds 2 and 3, and until their dish is restored.
  What you do hear is what the waiter said.
- A dish loses both endings if the earlier rounds, the opening sounds and the menu leave just one
  dish that it could be. Otherwise it loses its first ending, if hearing the second leaves just one.
  Otherwise it's heard in full.
- A drowned dish can be worked out. Send its sounds home by any pattern that fits the earlier rounds,
  and keep any ending that you hear. You'll find the right dish on the menu or none, and the waiter's
  own pattern finds the right one.
- A wrong guess is judged the same whether or not it has a drowned dish's endings. That the printed
  boards, hints and replies keep those endings back is only tested.

## What's only tested

- Splitting and spelling: every sound on every ending of the menu reads back as it was printed,
  alone and in a typed dish.
- Every ending is on a list of those that were read with every sound, in search of foul words.
- The barred list's sounds and endings spell the words that it's meant to bar.
- A seed is dealt again only if it could make something barred. Of each night's first 400 seeds,
  test/seeds.py checks that the others keep their pattern and dishes.
- Each night has its kind of loops, every word gets garbled, each round alone fits more than one
  rearrangement of its sounds, and the final order repeats no sound.
- Reading typed lines, the options and the exit codes.
- All that's printed, including that each round is shown garbled by the puzzle's pattern.
  - test/player.py wins 516 games from the printed text alone, and tries every possible pattern
    against the rounds. Half are noisy, and in half it tries to skip. It checks the welcome, what's
    drowned, the words of each hint, whether it may skip, the chart in the notes and the routes
    against what it has worked out.
  - src/lookups.tests types every lookup, and checks its first line and the dishes below it.
  - test/transcripts.py replays the nights in test/transcripts/, and compares every line.
  - src/play.tests plays generated nights, noisy or not, with mistakes and skips, beside a plain
    model of the rules. It checks the boards, the verdicts, the hints and the final count of slips
    and hints, and that a right dish is never dropped without a word.
