# Notes

## Open questions about the spec
- **What is a pattern?** We took it to be about places, and not about particular sounds: whatever opens word 1 of the table's order always lands on, say, word 4.
- **What is "enough rounds"?** We took the strict reading. Only one of all the ways to rearrange the table's sounds fits the rounds, so the player needs no knowledge of how patterns are drawn. A player who uses what the welcome says of the night's loops can usually settle it from round 1. Should the dealer make the later rounds necessary?
- **What does a hint follow?** We took a journey to be one sound's trip from the word it opened to the word it lands on.
- **Should one mistake void a whole line?** A line with half a dish, an unreadable word or, in the final order, a dish with nobody's endings is refused whole. The other way is to keep its good dishes, which in the final order could send a half-corrected order and cost a slip.
- **How clean must the garbled words be?** We keep out slurs and obscenities, and allow what's only cheeky, such as "fart", "crotch" and "wench".

## Rules that must always hold
1. The waiter never adds or loses an opening sound, and every ending stays where it was.
2. One pattern garbles every round, and my final order too.
3. I'm never asked for the final order until I've restored rounds that only one pattern fits.
4. A dish counts as restored just when I name what was ordered, and only one dish on the menu could be it.
5. The final order can always be won, and I win just when what I say comes out right.
6. A hint never lies.
7. Whatever the waiter says, I can type back, and it's heard as the same sounds.

## Other rules
- Words go by sound. A c is heard as s before e, i or y, and otherwise as k, and a g is always hard. So a moved sound may be respelled, as in "kelly" and "ghips". A sound's name, as in "kurry", is accepted too, and so are kn, ph, wh and wr.
- A cluster such as "str" or "squ" is one sound, and every word on the menu opens with a consonant.
- No dish is served twice in a night. Each round repeats a sound, and the final order repeats none.
- A typed dish is matched to its guest by its endings, so dishes can come in any order. Case and guests' names are ignored, and anything but the letters a to z separates words.
- A line counts for nothing if it has half a dish, a word that can't be read, or in the final order a dish with nobody's endings. The reply says so.
- A line answers only the round in which it was typed. A blank line shows the order again.
- The final order goes to the waiter once every guest has a dish. After a miss it's kept, and each line that retypes a dish sends it again.
- Tries aren't limited. A slip is a wrong guess that has a garbled dish's endings, or a final order that has the right sounds in the wrong places. Other mistakes are free.
- A hint is about a dish that's still garbled, or a word of the final order that isn't right yet. One is repeated only when there's no new one, and isn't counted again.
- The end of the input quits. The exit code is 0 however the night ends, 1 if the input can't be read, 2 for a wrong option, 101 if the output can't be written, and 141 if its pipe is closed.
