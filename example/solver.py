#!/usr/bin/env python3
"""The smallest kind of outside solver: plain backtracking, with no dead ends. See SOLVERS.md."""
import random
import sys


def read_job():
    job = {"square": [], "slot": [], "word": [], "unlike": []}
    for line in sys.stdin.buffer:
        kind, *fields = line.decode().split()
        if kind == "end":
            return job
        job.setdefault(kind, []).append(fields)
    sys.exit("the job was cut short")


def search(letters, slots, used):
    """Returns each square's letters, narrowed to a fill, or None if there's none."""
    if any(len(used & earlier) > most_shared for earlier in earlier_fills):
        return None
    if not slots:
        return letters

    def candidates(slot):
        return [
            word
            for word in words
            if len(word) == len(slot)
            and word not in used
            and all(letter in letters[square] for square, letter in zip(slot, word))
        ]

    slot = min(slots, key=lambda slot: len(candidates(slot)))
    for word in candidates(slot):
        placed = {**letters, **{square: {letter} for square, letter in zip(slot, word)}}
        fill = search(placed, [other for other in slots if other is not slot], used | {word})
        if fill:
            return fill
    return None


job = read_job()
letters = {square: set(fields[0]) for square, fields in enumerate(job["square"])}
for limit in job["piece"][0]:
    square, allowed = limit.split("=")
    letters[int(square)] &= set(allowed)

slots = [[int(square) for square in fields] for fields in job["slot"]]
words = [fields[0] for fields in job["word"]]
random.Random(int(job["seed"][0][0])).shuffle(words)
earlier_fills = [set(fields) for fields in job["unlike"]]
most_shared = len(slots) - int(job["differ"][0][0])

fill = search(letters, slots, set()) if all(letters.values()) else None
reply = "fill " + "".join(min(fill[square]) for square in sorted(fill)) if fill else "none"
sys.stdout.buffer.write(f"{reply}\n".encode())
