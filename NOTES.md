# Notes

## Open questions about the spec
None.

## Rules that must always hold
1. The waiter never adds or loses an opening sound, and every ending stays where it was.
2. One pattern garbles every round, and my final order too.
3. I'm never asked for the final order until I've restored rounds that only one pattern fits.
4. A dish counts as restored just when I name what was ordered, and only one dish on the menu could be it.
5. The final order can always be won, and I win just when what I say comes out right.
6. A hint never lies.
7. Whatever the waiter says, I can type back, and it's heard as the same sounds. (A drowned word, such as "br~", is only a part of what he said, and isn't read as a word.)
8. I can always work out a drowned dish from the earlier rounds, the order as it's shown and the menu, without guessing or hints.
9. No board, hint or reply to a wrong guess gives away a drowned ending before I restore its dish or give up.
10. Noise changes only what I hear: the same dishes restore the same rounds, and the same final order wins.
11. Skipping changes neither the pattern nor which final order wins.
12. After I skip, no board or chart shows a dish of round 3 unless I give up.
13. Whatever the seed, and whatever I type, the waiter never garbles anything into a barred word or dish, and I never need one to win.
14. A lookup lists all the dishes that fit its first line, and no others.

## Other rules
- A pattern is about places, and not about particular sounds: whatever opens word 1 of the table's order always lands on, say, word 4.
- Only one of all the ways to rearrange the table's sounds fits the three rounds, so the player needs no knowledge of how patterns are drawn. One who uses what the welcome says of the night's loops can usually settle it from round 1, and the dealer allows that.
- Words go by sound. A c is heard as s before e, i or y, and otherwise as k, and a g is always hard. So a moved sound may be respelled, as in "kelly" and "ghips". A sound's name, as in "kurry", is accepted too, and so are kn, ph, wh and wr.
- A cluster such as "str" or "squ" is one sound, and every word on the menu opens with a consonant.
- The barred words are "squawberry", "spicken", "spickled", "shart" and "cumplings", and the barred dish is "naked teans". What I type myself may be quoted back. Words that are only cheeky, such as "fart", "crotch" and "wench", are allowed.
- A seed is dealt again just when something barred is in a garbled round, drowned or not, or in any arrangement of the final order's sounds. It keeps its pattern, and its new dishes are the same each time.
- No dish is served twice in a night. Each round repeats a sound, and the final order repeats none.
- A typed dish is matched to its guest by its endings, so dishes can come in any order. Case, guests' names and the word "and" are ignored on every line, and anything but the letters a to z separates words.
- A line counts for nothing, good dishes and all, if it has half a dish, a word that can't be read, or in the final order a dish with nobody's endings. The reply says so.
- A line answers only the round in which it was typed. A blank line shows the order again.
- The final order goes to the waiter once every guest has a dish. After a miss it's kept, and each line that retypes a dish sends it again.
- Tries aren't limited. A slip is a wrong guess that has the endings of a garbled dish that's shown whole, a dish of the menu that nobody ordered in a round while one of its dishes is drowned, or a final order that has the right sounds in the wrong places. Other mistakes are free.
- A hint follows one sound from the word that it opened to the word that it lands on. It's about a dish that's still garbled, or a word of the final order that isn't right yet. One is repeated only when there's no new one, and isn't counted again.
- `menu k` lists the dishes whose first word opens with that whole sound, and `menu k ch` those whose two words open with those. It's free and searches the whole menu. It takes sounds' names, as the notes print them, and the spellings c (always k), cl, cr, sc (always sk), scr, squ, gh, kn, ph, wh and wr. Any other line that starts with "menu" and has more words is free, counts for nothing and is told how to look up a dish.
- A lone sound is the second word's if a `?` or `*` comes between "menu" and it. Other marks and numbers are ignored, so `menu br ?` and `menu 2 br` mean `menu br`, and `menu ?` shows the whole menu. Every lookup, even one that finds nothing, begins by naming its sounds, as in `First word any, second word br:`.
- `skip` goes from round 3, even if some of it is restored, straight to the final order. It's no slip or hint, and those that I've had still count. The chart then has only rounds 1 and 2, the notes keep every hint, giving up shows all three rounds, and a win says that I skipped.
- `skip` is refused in rounds 1 and 2, at the final order, and in round 3 if more than one rearrangement of places fits rounds 1 and 2. Hints, the night's loops and a partly restored round 3 don't count toward settling the pattern. A refusal says why, is free and changes nothing. A line that has other words with "skip" is read as dishes.
- `--noisy` keeps a seed's pattern and dishes. Winning a bad night without it suggests it.
- On a noisy night, round 1 and the final order are heard in full. In rounds 2 and 3, a dish loses both endings if just one dish could then be it, or else its first word's ending if just one could then be it, or else nothing.
- A dish could be it if it's on the menu, has any ending that's still heard, and has the two openings that one pattern would send back to that guest. Every rearrangement of places that fits all the earlier rounds counts, whatever its loops. Hints, the other guests' dishes and the dishes already served don't count.
- Boards and hints show a drowned word as the name of the sound that he said and a tilde, as in "k~". A restored dish is shown whole, and is no longer drowned.
- A line's dishes are judged one at a time, in order. While a dish of the round is drowned, a wrong guess is matched only to the dishes that are shown whole. If it has the endings of none of those, it's told that nobody ordered it or that it isn't on the menu, even if it has a drowned dish's endings.
- The end of the input quits. The exit code is 0 however the night ends, 1 if the input can't be read, 2 for a wrong option, 101 if the output can't be written, and 141 if its pipe is closed.
