#!/usr/bin/env python3
"""Plays the built program through pipes, knowing only what it prints.

It has its own idea of spelling and of patterns, so it checks the whole game from a player's side.
"""
import itertools
import os
import re
import signal
import subprocess

SAME_SOUND = {"c": "k", "cl": "kl", "cr": "kr", "sc": "sk", "scr": "skr", "squ": "skw",
              "gh": "g", "wh": "w"}
BARRED = re.compile(r"\b(squawberry|spicken|spickled|shart|cumplings|naked[ \d]+teans)\b")


def split(word):
    """Returns a word's sound, and its ending or None if that's drowned."""
    if word.endswith("~"):
        return word[:-1], None
    letters, ending = re.fullmatch("(squ|[^aeiou]+)(.+)", word).groups()
    if letters == "c" and ending[0] in "ei":
        return "s", ending
    return SAME_SOUND.get(letters, letters), ending


def sounds(words):
    return [split(word)[0] for word in words]


def endings(words):
    return [split(word)[1] for word in words]


def loops(to):
    """Returns the loops of a pattern that sends the sound at place p to place to[p]."""
    found = []
    for start in range(len(to)):
        loop = [start]
        while to[loop[-1]] != start:
            loop.append(to[loop[-1]])
        if start == min(loop):
            found.append(loop)
    return found


def habit(to):
    """Returns what a truthful welcome says of this pattern."""
    sizes = [len(loop) for loop in loops(to)]
    if set(sizes) == {2}:
        return "his sounds only swap in pairs"
    if len(sizes) == 1:
        return "his sounds run in one loop around the whole table"
    assert max(sizes) > 2
    return "some sounds chase each other in a loop"


def routes(to):
    return "  and  ".join(" > ".join(str(p + 1) for p in loop + loop[:1]) for loop in loops(to))


def could_be(dishes, patterns, said, at, heard):
    """Returns the dishes that could be at this place, if these two endings are heard or None."""
    after = sounds(said)
    openings = {(after[to[at]], after[to[at + 1]]) for to in patterns}
    return [dish for dish in dishes
            if tuple(sounds(dish)) in openings
            and all(ending in (None, own) for ending, own in zip(heard, endings(dish)))]


class Table:
    def __init__(self, night, seed, options):
        self.process = subprocess.Popen(
            [os.environ["PROGRAM"], "--night", night, "--seed", str(seed), *options],
            stdin=subprocess.PIPE, stdout=subprocess.PIPE, text=True)
        # A reply that never comes would otherwise leave both sides waiting.
        signal.alarm(60)
        self.welcome = self.read_through("Tonight is")
        self.read_through("Round 1 of")

    def read_through(self, marker):
        """Reads to the end of the paragraph that has the marker, and keeps that paragraph."""
        lines = []
        while True:
            line = self.process.stdout.readline()
            assert line, f"the game ended before it said {marker!r}"
            assert len(line) <= 81 or line.startswith(("You say:", "He says:")), line
            assert not BARRED.search(line), line
            if line.strip():
                lines.append(line)
            elif marker in "".join(lines):
                self.paragraph = "".join(lines)
                return self.paragraph
            else:
                lines = []

    def say(self, line, marker):
        print(line, file=self.process.stdin, flush=True)
        return self.read_through(marker)

    def words(self):
        numbered = re.findall(r"  (\d) ([a-z]+~?)", self.paragraph)
        assert [int(number) for number, _ in numbered] == list(range(1, len(numbered) + 1))
        return [word for _, word in numbered]

    def hint(self):
        """Returns the hint's text, its sound and its two places, in the order that it names them."""
        text = self.say("hint", "Follow the")
        first, second = (int(n) - 1 for n in re.findall(r"word (\d)", text))
        return text, re.match(r"Follow the (\w+)", text)[1], first, second

    def check_notes(self, rounds, trips):
        """Expects the notes to hold just these rounds' sounds and these hints' trips."""
        text = self.say("notes", "Your notes") + self.read_through("he said 1")
        rows = [["word"] + [str(p + 1) for p in range(len(rounds[0][0]))]]
        rows += [["ordered", str(n + 1)] + before for n, (before, _) in enumerate(rounds)]
        rows += [["he", "said", str(n + 1)] + after for n, (_, after) in enumerate(rounds)]
        _, *chart, from_hints = text.splitlines()
        assert [line.split() for line in chart] == rows, text
        known = ", ".join(f"{start + 1} > {end + 1}" for start, end in sorted(trips))
        assert from_hints == f"From hints: {known}", text


def play(night, seed, options, tries_to_skip):
    """Wins a night, and returns whether round 3 was skipped."""
    is_noisy = "--noisy" in options
    table = Table(night, seed, options)
    said = table.words()
    places = range(len(said))
    menu = table.say("menu", "jelly beans").split()
    dishes = [menu[at:at + 2] for at in range(0, len(menu), 2)]
    patterns = list(itertools.permutations(places))
    rounds, trips, has_skipped = [], set(), False

    for next_question in ["Round 2 of", "Round 3 of", "The final order"]:
        ordered = []
        for at in places[::2]:
            heard = endings(said[at:at + 2])
            [dish] = could_be(dishes, patterns, said, at, heard)
            ordered += dish

            # A noisy room leaves as little as will do.
            first, second = endings(dish)
            choices = [[None, None], [None, second]] if is_noisy and rounds else []
            enough = [c for c in choices if len(could_be(dishes, patterns, said, at, c)) == 1]
            assert heard == (enough + [[first, second]])[0], said
        before, after = sounds(ordered), sounds(said)
        assert sorted(before) == sorted(after)

        starts = []
        for _ in places:
            text, sound, start, end = table.hint()
            assert before[start] == sound == after[end]
            assert text == (
                f'Follow the {sound}. It set out from word {start + 1}, where he now says '
                f'"{said[start]}",\nand it landed on word {end + 1}, "{said[end]}".\n'), text
            starts.append(start)
            trips.add((start, end))
        assert sorted(starts) == list(places)

        # Round 3 can be skipped just when the rounds before it leave one pattern.
        if tries_to_skip and len(rounds) == 2:
            has_skipped = len(patterns) == 1
            reply = table.say("skip", "")
            assert ("tears up" if has_skipped else "more than one pattern") in reply, reply

        if has_skipped:
            table.read_through(next_question)
        else:
            patterns = [to for to in patterns if all(after[to[p]] == before[p] for p in places)]
            rounds.append((before, after))
            table.say(" ".join(ordered), next_question)
        said = table.words()
        table.check_notes(rounds, trips)

    [to] = patterns  # The rounds alone leave one pattern, without the hints.
    assert trips == set(enumerate(to))
    tonight, noise, _ = table.welcome.partition("The room is noisy")
    assert tonight.endswith(f"Tonight is {night}, so {habit(to)}.\n"), table.welcome
    assert bool(noise) == is_noisy

    wanted = said
    for _ in places:
        text, sound, end, start = table.hint()
        assert to[start] == end and sounds(wanted)[end] == sound
        assert text == (
            f'Follow the {sound}. It has to land on word {end + 1}, "{wanted[end]}",\n'
            f'so start it on word {start + 1}, in place of the {sounds(wanted)[start]} '
            f'of "{wanted[start]}".\n'), text

    answer = [sounds(wanted)[to[p]] + endings(wanted)[p] for p in places]
    ending = table.say(" ".join(answer), "Dinner is served")
    assert f"His sounds went {routes(to)}.\n" in ending, ending
    assert f"0 slips and took {4 * len(places)} hints" in ending
    assert ("You skipped round 3." in ending) == has_skipped
    assert table.process.wait(timeout=10) == 0
    return has_skipped


def play_every_way(night, seeds):
    """Returns how many of the games skipped round 3."""
    skips = 0
    for seed, options, tries_to_skip in itertools.product(seeds, [[], ["--noisy"]], [False, True]):
        try:
            skips += play(night, seed, options, tries_to_skip)
        except Exception:
            print(f"failed with --night {night} --seed {seed}", *options, f"({tries_to_skip=})")
            raise
    return skips


for night in ["quiet", "busy", "bad"]:
    assert 0 < play_every_way(night, range(40)) < 80, "some skips are allowed, and some are refused"

# These seeds' first draws could make something barred.
play_every_way("quiet", [40])
play_every_way("busy", [9, 277, 1026, 1351, 26635])
play_every_way("bad", [423, 1355, 3376])
