# The Waiter's Mixed Words

A word puzzle for the terminal. The waiter trades the opening sounds of a table's orders, so that
jelly beans become belly jeans. Restore three rounds of dishes, learn the one pattern behind them,
and then give the final order garbled on purpose, so that it comes out right.

## Playing

    stet build
    tmp/main                        # a busy night: 3 guests, with sounds in two loops
    tmp/main --night quiet          # 2 guests, and sounds only swap in pairs
    tmp/main --night bad            # 4 guests, and one loop around the whole table
    tmp/main --night busy --seed 1  # the same puzzle every time, which begins:

    Round 1 of 3. The waiter reads back the order:
      Ada  1 sacon   2 tandwich  = ?
      Eli  3 beacle  4 bart      = ?
      Ivy  5 trelly  6 jeans     = ?

Type a dish, such as `jelly beans`, or several on a line. You can also type `hint` to follow one
sound's journey, `notes` to compare the rounds, `look`, `menu`, `help`, `give up` or `quit`.

## What's proved

These hold for words that have been split into a sound and an ending.

- Garbling adds and loses no opening sound, and moves no ending.
- Only one pattern fits a puzzle's three rounds. The dealer checks this on every deal and draws
  again if it fails. That the drawing ends is only tested.
- A guess restores a dish just when that dish was ordered in the round and isn't restored yet.
- The final order isn't shown as a question, or judged, until every dish is restored.
- The final order has an answer, and an order is accepted just when the puzzle's pattern turns it
  into what the table wants.
- The sound in a hint does start and land at the hint's two places.

## What's only tested

- Splitting and spelling: every sound on every ending of the menu reads back as it was printed.
- No two dishes have the same endings, and no ending is on a list of those that turn offensive.
- Each night has its kind of loops, every word gets garbled, and no round alone gives the pattern.
- Reading typed lines, and all that's printed, including that each round is shown garbled by the
  puzzle's pattern and that hints are worded rightly. test/player.py wins 120 games from the
  printed text alone, and tries every possible pattern against the rounds.
