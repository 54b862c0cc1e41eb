# Notes

## Open questions about the spec
None.

## Rules that must always hold
1. The waiter never adds or loses an opening sound, and every ending stays where it was.
2. One pattern garbles every round, and my final order too.
3. I'm never asked for the final order until I've restored rounds that only one pattern fits.
4. A dish counts as restored just when I name what was ordered, and only one dish on the menu could be it.
5. The final order can always be won, and I win just when what I say comes out right.
6. A hint never lies.
7. Whatever the waiter says, I can type back, and it's heard as the same sounds. (A drowned word, such as "br~", is only a part of what he said, and isn't read as a word.)
8. I can always work out a drowned dish from the earlier rounds, the order as it's shown and the menu, without guessing or hints.
9. No board, hint or reply to a wrong guess gives away a drowned ending before I restore its dish or give up.
10. Noise changes only what I hear: the same dishes restore the same rounds, and the same final order wins.
11. Skipping changes neither the pattern nor which final order wins.
12. After I skip, no board or chart shows a dish of round 3 unless I give up.
13. Whatever the seed, and whatever I type, the waiter never garbles anything into a barred word or dish, and I never need one to win.
14. A lookup lists all the dishes that fit its first line, and no others.

## Other rules
README.md gives most of the rules of play. These are the rest.

- Words go by sound, a cluster such as "str" or "squ" is one sound, and every word on the menu opens with a consonant. A c is heard as s before e, i or y, and otherwise as k, and a g is always hard. So a moved sound may be respelled, as in "kelly" and "ghips". A sound's name, as in "kurry", is accepted too, and so are kn, ph, wh and wr.
- Case, guests' names and the word "and" are ignored on every line, and anything but the letters a to z separates words. A blank line shows the order again. A line that has other words with "skip" is read as dishes.
- A line's dishes are judged one at a time, in order, and all in the round in which the line was typed. Each is matched to its guest by its endings. While a dish of the round is drowned, a wrong guess that matches no dish that's shown whole is told that nobody ordered it, or that it isn't on the menu.
- When a final order's line has a dish with nobody's endings, the reply says that nothing on it was counted.
- A hint that's repeated isn't counted again.
- A lookup goes by whole sounds, and searches the whole menu. It takes sounds' names, as the notes print them, and the spellings c, cl, cr, sc (always sk), scr, squ, gh, kn, ph, wh and wr. A lone sound is the second word's just when a `?` or `*` comes between "menu" and it, so `menu br ?` and `menu 2 br` mean `menu br`, and `menu ?` shows the whole menu. Every lookup, even one that finds nothing, begins by naming its sounds, as in `First word any, second word br:`. Any other line that starts with "menu" is free, counts for nothing and is told how to look up a dish.
- For the final order, `skip` and the noise, only whole rounds settle the pattern. Hints, the night's loops and a partly restored round don't count. A player who uses what the welcome says of the loops can usually settle it from round 1, and the dealer allows that.
- `skip` works even if some of round 3 is restored, and a refusal says why. After a skip, the chart has only rounds 1 and 2, the notes keep every hint, giving up shows all three rounds, and a win says that I skipped.
- When the noise chooses what to drown, a dish could be a guest's if it's on the menu, has any ending that's still heard, and has the two openings that one pattern which fits all the earlier rounds would send back to that guest. The other guests' dishes and the dishes already served don't count.
- Winning a bad night without `--noisy` suggests it.
- The barred words are "squawberry", "spicken", "spickled", "shart" and "cumplings", and the barred dish is "naked teans". Words that are only cheeky, such as "fart", "crotch" and "wench", are allowed. A seed is dealt again just when something barred is in a garbled round, drowned or not, or in any arrangement of the final order's sounds. It keeps its pattern, and its new dishes are the same each time.
- The end of the input quits. The exit code is 0 however the night ends, 1 if the input can't be read, 2 for a wrong option, 101 if the output can't be written, and 141 if its pipe is closed.
