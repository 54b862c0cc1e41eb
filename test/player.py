#!/usr/bin/env python3
"""Plays the built program through pipes, knowing only what it prints.

It has its own idea of spelling and of patterns, so it checks the whole game from a player's side.
"""
import itertools
import os
import re
import subprocess

SAME_SOUND = {"c": "k", "cl": "kl", "cr": "kr", "sc": "sk", "scr": "skr", "squ": "skw",
              "gh": "g", "wh": "w"}


def split(word):
    letters, ending = re.fullmatch("(squ|[^aeiou]+)(.+)", word).groups()
    if letters == "c" and ending[0] in "ei":
        return "s", ending
    return SAME_SOUND.get(letters, letters), ending


def sounds(words):
    return [split(word)[0] for word in words]


def endings(words):
    return [split(word)[1] for word in words]


class Table:
    def __init__(self, night, seed):
        self.process = subprocess.Popen(
            [os.environ["PROGRAM"], "--night", night, "--seed", str(seed)],
            stdin=subprocess.PIPE, stdout=subprocess.PIPE, text=True)
        self.read_through("Round 1 of")

    def read_through(self, marker):
        """Reads to the end of the paragraph that has the marker, and keeps that paragraph."""
        lines = []
        while True:
            line = self.process.stdout.readline()
            assert line, f"the game ended before it said {marker!r}"
            assert len(line) <= 81 or line.startswith(("You say:", "He says:")), line
            if line.strip():
                lines.append(line)
            elif marker in "".join(lines):
                self.paragraph = "".join(lines)
                return self.paragraph
            else:
                lines = []

    def say(self, line, marker):
        print(line, file=self.process.stdin, flush=True)
        return self.read_through(marker)

    def words(self):
        return re.findall(r"  \d ([a-z]+)", self.paragraph)

    def hint(self):
        text = self.say("hint", "Follow the")
        first, second = (int(n) - 1 for n in re.findall(r"word (\d)", text))
        return re.match(r"Follow the (\w+)", text)[1], first, second


def play(night, seed):
    table = Table(night, seed)
    said = table.words()
    places = range(len(said))
    menu = table.say("menu", "jelly beans").split()
    dishes = [menu[at:at + 2] for at in range(0, len(menu), 2)]
    patterns = list(itertools.permutations(places))

    for next_question in ["Round 2 of", "Round 3 of", "The final order"]:
        ordered = []
        for at in places[::2]:
            [dish] = [dish for dish in dishes if endings(dish) == endings(said[at:at + 2])]
            ordered += dish
        before, after = sounds(ordered), sounds(said)
        assert sorted(before) == sorted(after)
        patterns = [to for to in patterns if all(after[to[p]] == before[p] for p in places)]

        sound, start, end = table.hint()
        assert before[start] == sound == after[end]
        assert any(to[start] == end for to in patterns)
        table.say(" ".join(ordered), next_question)
        said = table.words()

    [to] = patterns  # The rounds alone leave one pattern, without the hints.
    wanted = said
    for _ in places:
        sound, end, start = table.hint()
        assert to[start] == end and sounds(wanted)[end] == sound

    answer = [sounds(wanted)[to[p]] + endings(wanted)[p] for p in places]
    ending = table.say(" ".join(answer), "Dinner is served")
    assert f"0 slips and took {3 + len(places)} hints" in ending
    assert table.process.wait(timeout=10) == 0


for night in ["quiet", "busy", "bad"]:
    for seed in range(40):
        try:
            play(night, seed)
        except Exception:
            print(f"failed with --night {night} --seed {seed}")
            raise
