#!/usr/bin/env python3
"""Runs the built program on plain lists that have a few favorite words appended."""
import random

from full_size import ALPHABET, GRID, checked_fills, fill, made_up_words, ordinary_forms


def favorites_in(output):
    return [printed.count(";90\n") for printed in output.split("Fill ")[1:]]


# No word may repeat, so nothing beats a fill that has each favorite. These take about a second.
rng = random.Random(1)
words = ["".join(rng.choices(ALPHABET, k=5)) for _ in range(40_000)]
for liked in [["תמונה;90"], ["תמונה;90", "משפחה;90"]]:
    result = fill(".....\n.#.#.\n.....\n.#.#.\n.....\n", words + liked, "--time", "30s")
    assert favorites_in(result.stdout) == [len(liked)] * 3, result.stdout
    assert result.stdout.endswith("Found 3 fills.\nEach is the best possible.\n"), result.stdout

# Five of these are known to fit together, from pinning them. This takes about half a minute.
words = made_up_words(500_000)
liked = "כמיאא השהה שההאא תהסוא פירן יהדוי ונירע נלרנו והאתי נמגחי".split()
result = fill(GRID, words + [f"{word};90" for word in liked], "--time", "2m", "--jobs", "4")
assert len(checked_fills(result.stdout, ordinary_forms(words), theme={}, differ=30)) == 3, result.stdout
assert min(favorites_in(result.stdout)) >= 5, favorites_in(result.stdout)
