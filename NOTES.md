# Notes

## Open questions about the spec
- **What is a pattern?** We took it to be about places, and not about particular sounds: whatever opens word 1 of the table's order always lands on, say, word 4.
- **What is "enough rounds"?** We took the strict reading. Only one of all the ways to rearrange the table's sounds fits the rounds, so the player needs no knowledge of how patterns are drawn.
- **What does a hint follow?** We took a journey to be one sound's trip from the word it opened to the word it lands on.

## Rules that must always hold
1. The waiter never adds or loses an opening sound, and every ending stays where it was.
2. One pattern garbles every round, and my final order too.
3. I'm never asked for the final order until I've restored rounds that only one pattern fits.
4. A dish counts as restored just when I name what was ordered, and only one dish on the menu could be it.
5. The final order can always be won, and I win just when what I say comes out right.
6. A hint never lies.
7. Whatever the waiter says, I can type back, and it's heard as the same sounds.

## Other rules
