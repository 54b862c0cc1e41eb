# The Waiter's Mixed Words

A word puzzle for the terminal. The waiter trades the opening sounds of a table's orders, so that
jelly beans become belly jeans. Restore three rounds of dishes, learn the one pattern behind them,
and then give the final order garbled on purpose, so that it comes out right.

## Playing

    stet build
    tmp/main                        # a busy night: 3 guests, with sounds in two loops
    tmp/main --night quiet          # 2 guests, and sounds only swap in pairs
    tmp/main --night bad            # 4 guests, and one loop around the whole table
    tmp/main --night busy --seed 1  # the same puzzle every time, which begins:

    Round 1 of 3. The waiter reads back the order:
      Ada  1 sacon   2 tandwich  = ?
      Eli  3 beacle  4 bart      = ?
      Ivy  5 trelly  6 jeans     = ?

Type a dish, such as `jelly beans`, or several on a line. You can also type `hint` to follow one
sound's journey, `notes` to compare the rounds, `look`, `menu`, `help`, `give up` or `quit`.
`menu k` lists the dishes whose first word opens with the sound k, and `menu k ch` those whose two
words open with those sounds.

If you have the pattern by round 3, type `skip` there to go straight to the final order. It isn't a
slip or a hint. On some nights, such as `--night quiet --seed 1`, rounds 1 and 2 fit more than one
pattern. The waiter then says so, and you have to restore round 3.

## Noisy nights

Add `--noisy` to any night and seed, and the room drowns out endings in rounds 2 and 3, wherever you
can do without them. You then have to send sounds home by what you've learned of the pattern. With
`--night busy --seed 1 --noisy`, restoring round 1 gives you these notes, and then round 2:

      word       1  2  3   4  5   6
      ordered 1  b  s  tr  t  j   b

      he said 1  s  t  b   b  tr  j

    Round 2 of 3. The waiter reads back the order:
      Ada  1 br~  2 p~   = ?
      Eli  3 m~   4 hie  = ?
      Ivy  5 p~   6 dr~  = ?

To work out Ada's dish, find where the sounds of words 1 and 2 land:

1. In round 1, word 2's s landed on word 1. He now says `br~` there, so her second word opens with br.
2. Word 1's b landed on word 3 or word 4, since he said a b on both. He now says `m~` and `hie`
   there, so her first word opens with m or h.
3. `menu m br` finds nothing, and `menu h br` finds only hash browns. So type `hash browns`.

While a dish is drowned, a dish of the menu that nobody ordered in that round is a slip. Looking one
up is free.

## What's proved

The proofs are about words that have been split into a sound and an ending. They start after a
typed line has been read, and stop before a reply is put into words. They cover calls that return,
so they don't rule out a crash.

- Garbling adds and loses no opening sound, and moves no ending.
- No line that you type changes the night's pattern or its orders.
- Only one pattern fits a puzzle's three rounds. The dealer checks this on every deal and draws
  again if it fails. That the drawing ends is only tested.
- Every dish is from the menu, and none is served twice in a night. Only one dish on the menu has
  a garbled dish's endings. That rests on a check of the whole menu when the program is built.
- A line restores just those of its dishes that were ordered in the open round, and each restores
  only its own guest's dish. A night starts with none restored, a restored dish stays restored, and
  the rounds open in turn.
- The final order isn't shown as a question, or judged, until every dish is restored, apart from
  those of a skipped round 3. By then only one pattern fits the rounds that you've restored in full.
- Round 3 is skipped just when you type `skip` in it and only one pattern fits rounds 1 and 2. The
  night is then at its final order, with the same pattern, answer, slips and hints. Any other `skip`
  changes nothing.
- After a skip, round 3's board is never shown again. That the chart and the final order's board
  have none of its dishes is only tested.
- The final order has exactly one answer, and an order is accepted just when the puzzle's pattern
  turns it into what the table wants. A line that has just the answer's dishes, in any order, wins
  whatever was tried before.
- The final order starts empty, and then holds the last dish that you typed for each guest. A line
  that has a dish with nobody's endings leaves it as it was.
- No line ends the night unless it completes that answer, quits or gives up.
- A guess is a slip just when it's wrong, and either has the endings of a garbled dish that's heard in
  full, or is on the menu while a dish of the round is drowned. A final order is a slip just when
  it's wrong and has no sound to spare. The night's total is only tested.
- Until the night ends, a hint always has a word to be about: one of a dish that's still garbled, or
  one of the final order that isn't right yet. Its sound does start and land at its two places, and
  so does that of each hint that's kept for the notes. A hint is repeated only when there's no new
  one, and isn't kept twice.
- The loops behind the routes at the end follow the pattern step by step, and have every word once.
- Endings are drowned only on a noisy night, in rounds 2 and 3, and until their dish is restored. A
  dish loses both if just one dish on the menu could then be it, under any pattern that fits the
  earlier rounds. Otherwise it loses its first if that leaves just one, and otherwise neither. What
  you do hear is what the waiter said.
- A drowned dish can be worked out. Any pattern that fits the earlier rounds leads from what you
  hear to the guest's dish or to no dish on the menu, and the waiter's own leads to that dish.
- The verdict on a wrong guess doesn't depend on whether it has a drowned dish's endings. That the
  printed boards, hints and replies keep those endings back is only tested.
- Noise doesn't change which dishes restore a round or which final order wins, since the rules above
  for those hold on every night.
- Looking up one or two sounds finds just the menu's dishes that open with them.

## What's only tested

- Splitting and spelling: every sound on every ending of the menu reads back as it was printed,
  alone and in a typed dish.
- Every ending is on a list of those that were read with every sound and judged inoffensive.
- Each night has its kind of loops, every word gets garbled, each round alone fits more than one
  rearrangement of its sounds, and the final order repeats no sound.
- Reading typed lines, the options and the exit codes.
- All that's printed, including that each round is shown garbled by the puzzle's pattern.
  - test/player.py wins 480 games from the printed text alone, and tries every possible pattern
    against the rounds. Half are noisy, and in half it tries to skip. It checks the welcome, what's
    drowned, the words of each hint, whether it may skip, the chart in the notes and the routes
    against what it has worked out.
  - test/transcripts.py replays the nights in test/transcripts/, and compares every line.
  - src/play.tests plays generated nights, noisy or not, with mistakes and skips, beside a plain
    model of the rules. It checks the boards, the verdicts, the hints and the final count of slips
    and hints, and that a right dish is never dropped without a word.
