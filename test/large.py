#!/usr/bin/env python3
"""Runs the built program on a full-size grid and made-up word lists, and checks what it prints."""
import random
import time

from full_size import ALPHABET, GRID, ORDINARY, checked_fills, fill, made_up_words, ordinary_forms

THEME = {("across", 1, 6): "הקדוש"}

words = made_up_words(500_000)
listed = ordinary_forms(words)
themed = GRID + "".join(f"{way} {row} {column} {text}\n" for (way, row, column), text in THEME.items())

result = fill(themed, words, "--fills", "5", "--differ", "80", "--time", "50s")
assert result.returncode == 0 and result.stdout.endswith("Found 5 fills.\n"), result.stdout
assert len(checked_fills(result.stdout, listed, THEME, differ=80)) == 5
unscored_output = result.stdout

# With scores, every fill is at least as good as the ones from a list that's cut by hand. The next
# cut up is impossible, so this is the highest lowest score that there is.
rng = random.Random(3)
scores = {word.translate(ORDINARY): rng.randint(10, 100) for word in words}
by_hand = 65
for lowest, code in [(by_hand, 0), (by_hand + 1, 1)]:
    assert fill(themed, [word for word in scores if scores[word] >= lowest]).returncode == code
scored_words = [f"{word};{score}" for word, score in scores.items()]
result = fill(themed, scored_words, "--time", "20s")
fills = checked_fills(result.stdout, listed, THEME, differ=30)
ranks = [sorted(scores[word] for place, word in entries.items() if place not in THEME) for entries in fills]
assert [rank[0] for rank in ranks] == [by_hand] * 3 and ranks == sorted(ranks, reverse=True), result.stdout
for number, rank in enumerate(ranks, 1):
    assert f"Fill {number} (lowest {rank[0]}, average {sum(rank) // len(rank)})\n" in result.stdout

# A run with no time at all gives those fills back, though a thousand weaker ones come before them.
with open("saved", "w", encoding="utf-8") as file:
    file.write(unscored_output * 200 + result.stdout)
resumed = fill(themed, scored_words, "--from", "saved", "--time", "1ms")
assert resumed.returncode == 0 and checked_fills(resumed.stdout, listed, THEME, differ=30) == fills, resumed.stdout

# With a hundredth of the words, the long entries that lie side by side can't be filled.
result = fill(themed, words[::100])
assert result.returncode == 1 and "This corner can't be filled" in result.stdout, result.stdout

# With 22^4 random words, an open block of eight by eight is expected to have about one fill. That's
# far too hard to find or to rule out, so the pieces time out and are split.
rng = random.Random(2)
words = ["".join(rng.choices(ALPHABET, k=8)) for _ in range(22**4)]
started = time.monotonic()
result = fill("........\n" * 8, words, "--time", "5s", "--piece-time", "300ms", "--jobs", "2")
assert result.returncode == 3 and "Time ran out" in result.stdout, result.stdout
assert time.monotonic() - started < 15
