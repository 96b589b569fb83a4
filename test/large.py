#!/usr/bin/env python3
"""Runs the built program on a full-size grid and made-up word lists, and checks what it prints."""
import os
import random
import subprocess
import time

GRID = """\
....#.....#....
....#.....#....
....#.....#....
.......#.......
###...#....#...
.....#....#....
....#.....#....
...#.......#...
....#.....#....
....#....#.....
...#....#...###
.......#.......
....#.....#....
....#.....#....
....#.....#....
"""
THEME = {("across", 1, 6): "הקדוש"}
ALPHABET = "אבגדהוזחטיכלמנסעפצקרשת"
ORDINARY = str.maketrans("ךםןףץ", "כמנפצ", " ")
FINAL = str.maketrans("כמנפצ", "ךםןףץ")


def made_up_words(count):
    """Puts random roots into Hebrew's patterns, so that the letters fall roughly as they do there."""
    rng = random.Random(1)
    weights = [4, 5, 2, 3, 3, 2, 2, 4, 2, 2, 3, 6, 5, 4, 3, 4, 4, 2, 4, 8, 5, 3]
    roots = [rng.choices(ALPHABET, weights, k=3) for _ in range(3000)]
    patterns = "123 12ו3 12י3 1ו23 1י23 מ123 ה12י3 ת12ו3 הת123 נ123 מ1ו23 י12ו3 12 1ו3".split()
    prefixes = [""] * 8 + "ו ה ב ל מ ש כ וה שה וב".split()
    suffixes = [""] * 5 + "ה ת י ו ימ ות נו תי יה ית יהמ ותי כמ".split()
    words = set()
    while len(words) < count:
        stem = rng.choice(patterns).translate(dict(zip(b"123", rng.choice(roots))))
        word = rng.choice(prefixes) + stem + rng.choice(suffixes)
        words.add(word[:-1] + word[-1].translate(FINAL))
    return sorted(words)


def fill(grid, words, *options):
    for name, text in [("grid", grid), ("words", "\n".join(words))]:
        with open(name, "w", encoding="utf-8") as file:
            file.write(text)
    command = [os.environ["PROGRAM"], "fill", "grid", "words", *options]
    return subprocess.run(command, stdout=subprocess.PIPE, encoding="utf-8")


def entries_of(printed):
    """Reads the entries off the picture of a fill, and not from the list below it."""
    rows = [line.strip("\u200f").replace(" ", "") for line in printed.split("\n") if "\u200f" in line]
    assert [[mark == "#" for mark in row] for row in rows] == [
        [mark == "#" for mark in row] for row in GRID.split()
    ]
    entries = {}
    for direction, lines in [("across", rows), ("down", map("".join, zip(*rows)))]:
        for number, line in enumerate(lines, 1):
            start = 1
            for run in line.split("#"):
                place = (number, start) if direction == "across" else (start, number)
                if len(run) >= 2:
                    entries[(direction, *place)] = run
                start += len(run) + 1
    return entries


def checked_fills(output, differ):
    fills = [entries_of(printed) for printed in output.split("Fill ")[1:]]
    for number, entries in enumerate(fills):
        for place, word in entries.items():
            assert word == THEME[place].translate(ORDINARY) if place in THEME else word in listed
        assert len(set(entries.values())) == len(entries)
        for other in fills[:number]:
            changes = len(set(entries.values()) - set(other.values()))
            assert changes * 100 >= differ * (len(entries) - len(THEME))
    return fills


words = made_up_words(500_000)
listed = {word.translate(ORDINARY) for word in words}
themed = GRID + "".join(f"{way} {row} {column} {text}\n" for (way, row, column), text in THEME.items())

result = fill(themed, words, "--fills", "5", "--differ", "80", "--time", "50s")
assert result.returncode == 0 and result.stdout.endswith("Found 5 fills.\n"), result.stdout
assert len(checked_fills(result.stdout, 80)) == 5
unscored_output = result.stdout

# With scores, every fill is at least as good as the ones from a list that's cut by hand. The next
# cut up is impossible, so this is the highest lowest score that there is.
rng = random.Random(3)
scores = {word.translate(ORDINARY): rng.randint(10, 100) for word in words}
by_hand = 65
for lowest, code in [(by_hand, 0), (by_hand + 1, 1)]:
    assert fill(themed, [word for word in scores if scores[word] >= lowest]).returncode == code
scored_words = [f"{word};{score}" for word, score in scores.items()]
result = fill(themed, scored_words, "--time", "20s")
fills = checked_fills(result.stdout, 30)
ranks = [sorted(scores[word] for place, word in entries.items() if place not in THEME) for entries in fills]
assert [rank[0] for rank in ranks] == [by_hand] * 3 and ranks == sorted(ranks, reverse=True), result.stdout
for number, rank in enumerate(ranks, 1):
    assert f"Fill {number} (lowest {rank[0]}, average {sum(rank) // len(rank)})\n" in result.stdout

# A run with no time at all gives those fills back, though a thousand weaker ones come before them.
with open("saved", "w", encoding="utf-8") as file:
    file.write(unscored_output * 200 + result.stdout)
resumed = fill(themed, scored_words, "--from", "saved", "--time", "1ms")
assert resumed.returncode == 0 and checked_fills(resumed.stdout, 30) == fills, resumed.stdout

# With a hundredth of the words, the long entries that lie side by side can't be filled.
result = fill(themed, words[::100])
assert result.returncode == 1 and "This corner can't be filled" in result.stdout, result.stdout

# With 22^4 random words, an open block of eight by eight is expected to have about one fill. That's
# far too hard to find or to rule out, so the pieces time out and are split.
rng = random.Random(2)
words = ["".join(rng.choices(ALPHABET, k=8)) for _ in range(22**4)]
started = time.monotonic()
result = fill("........\n" * 8, words, "--time", "5s", "--piece-time", "300ms", "--jobs", "2")
assert result.returncode == 3 and "Time ran out" in result.stdout, result.stdout
assert time.monotonic() - started < 15
