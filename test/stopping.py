#!/usr/bin/env python3
"""Stops the built program while it holds very many fills, and checks that they all come out."""
import os
import random
import select
import signal
import subprocess
import time

ALPHABET = "אבגדהוזחטיכלמנסעפצקרשת"
CORNERS = [(row, column) for row in range(1, 14, 4) for column in range(1, 14, 4)]
STOPPED = " The search was stopped, so there may be better ones."
SIGNALS = [signal.SIGINT, signal.SIGTERM, signal.SIGHUP]
rng = random.Random(1)

# Under nohup, or in the background, the program would inherit some of these as ignored.
for number in SIGNALS:
    signal.signal(number, signal.SIG_DFL)


def write(name, lines):
    with open(name, "w", encoding="utf-8") as file:
        file.writelines(lines)


def words_in(block):
    return block + ["".join(column) for column in zip(*block)]


def draw_blocks(count):
    """Returns blocks of three by three that have no word in common."""
    blocks, used = [], set()
    while len(blocks) < count:
        block = ["".join(rng.choices(ALPHABET, k=3)) for _ in range(3)]
        if len(set(words_in(block)) - used) == 6:
            blocks.append(block)
            used.update(words_in(block))
    return blocks


def saved_fill(blocks):
    lines = ["Fill 1\n"]
    for (row, column), block in zip(CORNERS, blocks):
        for at, word in enumerate(words_in(block)):
            place = f"across {row + at} {column}" if at < 3 else f"down {row} {column + at - 3}"
            lines.append(f"{place} {word}\n")
    return "".join(lines)


def start(words, *options):
    command = [os.environ["PROGRAM"], "fill", "grid", words, "--from", "saved", "--jobs", "1", *options]
    return subprocess.Popen(command, stdout=subprocess.PIPE, stderr=subprocess.PIPE, encoding="utf-8")


def check_output(run, count, ending):
    output = run.communicate(timeout=300)[0]
    assert output.count("Fill ") == count and output.endswith(ending), (output.count("Fill "), output[-200:])


# The grid has sixteen blocks. The saved fills share many of them, as the best fills of a list do.
write("grid", "###############\n".join(["...#...#...#...\n" * 3] * 4))
blocks = draw_blocks(100)
words = [word for block in blocks for word in words_in(block)]
write("scored", (f"{word};{rng.randint(10, 100)}\n" for word in words))
write("plain", (f"{word}\n" for word in words))
write("tied", (f"{word};50\n" for word in words))
write("saved", (saved_fill(rng.sample(blocks, 16)) for _ in range(2500)))
write("silent", "#!/bin/sh\nexec sleep 60\n")
os.chmod("silent", 0o755)

# A thousand fills are far more than a pipe holds, and the reader pauses as a pager does. Each run
# has written something by the time of its signal.
runs = []
for name in ["scored", "plain"]:
    for number in SIGNALS:
        run = start(name, "--fills", "1000", "--solver", "./silent")
        assert select.select([run.stdout, run.stderr], [], [], 300)[0]
        run.send_signal(number)
        runs.append((run, number, f"Found 1,000 fills.{STOPPED if name == 'scored' else ''}\n"))
time.sleep(12)
for run, number, ending in runs:
    check_output(run, 1000, ending)
    assert run.returncode == -number

# The list comes from a pipe, and is still on its way at the time of the signal.
os.mkfifo("pipe")
run = start("pipe", "--solver", "./silent")
with open("pipe", "w", encoding="utf-8") as pipe:
    run.send_signal(signal.SIGINT)
    time.sleep(0.5)
    pipe.writelines(f"{word};50\n" for word in words)
check_output(run, 3, f"Found 3 fills.{STOPPED}\n")

# If the list never comes, a second Ctrl-C ends the run. So does the first, if no fill could be lost.
for options, presses in [(["--from", "saved"], 2), ([], 1)]:
    run = subprocess.Popen([os.environ["PROGRAM"], "fill", "grid", "pipe", *options])
    with open("pipe", "w", encoding="utf-8"):
        for _ in range(presses):
            time.sleep(1)
            assert run.poll() is None
            run.send_signal(signal.SIGINT)
        assert run.wait(timeout=30) == -signal.SIGINT

# Each of these takes about a second. The limit leaves room for a slow and busy machine.
for name in ["scored", "tied", "plain"]:
    started = time.monotonic()
    ending = "\n" if name == "plain" else " Time ran out, so there may be better ones.\n"
    check_output(start(name, "--fills", "2500", "--time", "1ms"), 2500, f"Found 2,500 fills.{ending}")
    assert time.monotonic() - started < 15, (name, time.monotonic() - started)
