# The Waiter's Mixed Words

A word puzzle for the terminal. The waiter trades the opening sounds of a table's orders, so that
jelly beans become belly jeans. Restore three rounds of dishes, learn the one pattern behind them,
and then give the final order garbled on purpose, so that it comes out right.

## Playing

    stet build
    tmp/main                        # a busy night: 3 guests, with sounds in two loops
    tmp/main --night quiet          # 2 guests, and sounds only swap in pairs
    tmp/main --night bad            # 4 guests, and one loop around the whole table
    tmp/main --night busy --seed 1  # the same puzzle every time, which begins:

    Round 1 of 3. The waiter reads back the order:
      Ada  1 sacon   2 tandwich  = ?
      Eli  3 beacle  4 bart      = ?
      Ivy  5 trelly  6 jeans     = ?

Type a dish, such as `jelly beans`, or several on a line. You can also type `hint` to follow one
sound's journey, `notes` to compare the rounds, `look`, `menu`, `help`, `give up` or `quit`.

## What's proved

The proofs are about words that have been split into a sound and an ending. They start after a
typed line has been read, and stop before a reply is put into words. They cover calls that return,
so they don't rule out a crash.

- Garbling adds and loses no opening sound, and moves no ending.
- No line that you type changes the night's pattern or its orders.
- Only one pattern fits a puzzle's three rounds. The dealer checks this on every deal and draws
  again if it fails. That the drawing ends is only tested.
- Every dish is from the menu, and none is served twice in a night. Only one dish on the menu has
  a garbled dish's endings. That rests on a check of the whole menu when the program is built.
- A line restores just those of its dishes that were ordered in the open round, and each restores
  only its own guest's dish. A night starts with none restored, a restored dish stays restored, and
  no round is skipped.
- The final order isn't shown as a question, or judged, until every dish is restored.
- The final order has exactly one answer, and an order is accepted just when the puzzle's pattern
  turns it into what the table wants. A line that has just the answer's dishes, in any order, wins
  whatever was tried before.
- The final order starts empty, and then holds the last dish that you typed for each guest. A line
  that has a dish with nobody's endings leaves it as it was.
- No line ends the night unless it completes that answer, quits or gives up.
- A guess is a slip just when it's wrong and has the endings of a dish that's still garbled. A final
  order is a slip just when it's wrong and has no sound to spare. The night's total is only tested.
- Until the night ends, a hint always has a word to be about: one of a dish that's still garbled, or
  one of the final order that isn't right yet. Its sound does start and land at its two places, and
  so does that of each hint that's kept for the notes. A hint is repeated only when there's no new
  one, and isn't kept twice.
- The loops behind the routes at the end follow the pattern step by step, and have every word once.

## What's only tested

- Splitting and spelling: every sound on every ending of the menu reads back as it was printed,
  alone and in a typed dish.
- Every ending is on a list of those that were read with every sound and judged inoffensive.
- Each night has its kind of loops, every word gets garbled, each round alone fits more than one
  rearrangement of its sounds, and the final order repeats no sound.
- Reading typed lines, the options and the exit codes.
- All that's printed, including that each round is shown garbled by the puzzle's pattern.
  - test/player.py wins 120 games from the printed text alone, and tries every possible pattern
    against the rounds. It checks the welcome, the words of each hint, the chart in the notes and
    the routes against what it has worked out.
  - src/play.tests plays generated nights, with mistakes, beside a plain model of the rules. It
    checks the boards, the verdicts, the hints and the final count of slips and hints, and that a
    right dish is never dropped without a word.
