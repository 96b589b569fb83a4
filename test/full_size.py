"""What large.py and favorites.py share: a full-size grid, made-up words and the checks of a fill."""
import os
import random
import subprocess

GRID = """\
....#.....#....
....#.....#....
....#.....#....
.......#.......
###...#....#...
.....#....#....
....#.....#....
...#.......#...
....#.....#....
....#....#.....
...#....#...###
.......#.......
....#.....#....
....#.....#....
....#.....#....
"""
ALPHABET = "אבגדהוזחטיכלמנסעפצקרשת"
ORDINARY = str.maketrans("ךםןףץ", "כמנפצ", " ")
FINAL = str.maketrans("כמנפצ", "ךםןףץ")


def made_up_words(count):
    """Puts random roots into Hebrew's patterns, so that the letters fall roughly as they do there."""
    rng = random.Random(1)
    weights = [4, 5, 2, 3, 3, 2, 2, 4, 2, 2, 3, 6, 5, 4, 3, 4, 4, 2, 4, 8, 5, 3]
    roots = [rng.choices(ALPHABET, weights, k=3) for _ in range(3000)]
    patterns = "123 12ו3 12י3 1ו23 1י23 מ123 ה12י3 ת12ו3 הת123 נ123 מ1ו23 י12ו3 12 1ו3".split()
    prefixes = [""] * 8 + "ו ה ב ל מ ש כ וה שה וב".split()
    suffixes = [""] * 5 + "ה ת י ו ימ ות נו תי יה ית יהמ ותי כמ".split()
    words = set()
    while len(words) < count:
        stem = rng.choice(patterns).translate(dict(zip(b"123", rng.choice(roots))))
        word = rng.choice(prefixes) + stem + rng.choice(suffixes)
        words.add(word[:-1] + word[-1].translate(FINAL))
    return sorted(words)


def ordinary_forms(words):
    return {word.translate(ORDINARY) for word in words}


def fill(grid, words, *options):
    for name, text in [("grid", grid), ("words", "\n".join(words))]:
        with open(name, "w", encoding="utf-8") as file:
            file.write(text)
    command = [os.environ["PROGRAM"], "fill", "grid", "words", *options]
    return subprocess.run(command, stdout=subprocess.PIPE, encoding="utf-8")


def entries_of(printed):
    """Reads the entries off the picture of a fill, and not from the list below it."""
    rows = [line.strip("\u200f").replace(" ", "") for line in printed.split("\n") if "\u200f" in line]
    assert [[mark == "#" for mark in row] for row in rows] == [
        [mark == "#" for mark in row] for row in GRID.split()
    ]
    entries = {}
    for direction, lines in [("across", rows), ("down", map("".join, zip(*rows)))]:
        for number, line in enumerate(lines, 1):
            start = 1
            for run in line.split("#"):
                place = (number, start) if direction == "across" else (start, number)
                if len(run) >= 2:
                    entries[(direction, *place)] = run
                start += len(run) + 1
    return entries


def checked_fills(output, listed, theme, differ):
    """Returns the entries of each fill of GRID, and checks that the fills are valid and varied."""
    fills = [entries_of(printed) for printed in output.split("Fill ")[1:]]
    for number, entries in enumerate(fills):
        for place, word in entries.items():
            assert word == theme[place].translate(ORDINARY) if place in theme else word in listed
        assert len(set(entries.values())) == len(entries)
        for other in fills[:number]:
            changes = len(set(entries.values()) - set(other.values()))
            assert changes * 100 >= differ * (len(entries) - len(theme))
    return fills
