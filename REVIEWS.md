# Reviews

## 2027-01-09, a second review, at dd6834c
The code is as it was at 709a8c9, so the review below this one still stands. Both bugs here take a
plain list with a few favorites appended as `word;90`, which README.md invites. Neither gives a wrong
fill or verdict. The times are on four cores.

### Bug: with a few favorites, the improving stalls far short of fills that are easy to get
This is test/large.py's grid and list, with ten favorites. Run it from the project's top:

```sh
python3 -c '
exec(open("test/large.py").read().split("\nwords = ")[0])
liked = "כמיאא השהה שההאא תהסוא פירן יהדוי ונירע נלרנו והאתי נמגחי".split()
open("grid", "w").write(GRID)
open("words", "w").write("\n".join(made_up_words(500_000) + [w + ";90" for w in liked]))
pins = ["down 11 10", "down 1 7", "across 7 6", "down 1 6", "down 1 3"]
open("pinned", "w").write(GRID + "".join(f"{at} {w}\n" for at, w in zip(pins, liked)))'
tmp/main fill grid words --time 9m > out
tmp/main fill pinned words --time 3s > five
tmp/main fill grid words --from five --time 1ms
```

**The right answer** has at least five favorites in each fill. README.md says that the command "keeps
improving them", and each favorite makes a fill better. The last two commands give three such fills
in 3 s. A script found those five places in 23 s, by trying each word as a theme entry in random slots.

**What it did:** it had two favorites after 8 s, and the best fill never improved in the rest of the
nine minutes. All three fills had just two. Four more runs, of three to seven minutes, also ended with
two. With other favorites and a minute, Fill 1 had 3 of 10, 2 of 30 and 4 of 100.

### Bug: one favorite keeps a 5 by 5 grid busy for many minutes after it has the best fills
```sh
printf '.....\n.#.#.\n.....\n.#.#.\n.....\n' > grid
python3 -c '
import random; r = random.Random(1)
for _ in range(40_000): print("".join(r.choices("אבגדהוזחטיכלמנסעפצקרשת", k=5)))
print("תמונה;90")' > words
tmp/main fill grid words --time 9m
```

**The right answer** is three fills with תמונה and "Each is the best possible.", in seconds. Every other
word has 50 and none may repeat, so nothing beats a fill that has the favorite. `--time 1s` already
gives three of those, and without the list's last line the whole run takes 0.06 s. README.md warns of
full-size grids and of eight slots that cross nothing, but this has six slots, which all cross.

**What it did:** it kept four cores busy and printed no fill for nine minutes, and then said "Time ran
out, so there may be better ones." With 20,000 words it settled after about four minutes.

### For the owner to decide
I saw each of these. They may be as intended, but could hurt.
- **Should Ctrl-C on `crossfill … | less` lose fills?** With scores, `--fills 30` on the 15 by 15 and a
  reader that paused for 14 s, only 16 fills came out before the ten seconds of grace ended. Three
  fills were safe. README.md names this gap, but speaks of thousands of fills.
- **Should more `--jobs` hold up the first solver?** On that grid and 500,000 words, it started after
  0.9 s with 4 jobs, 5 s with 32 and 18 s with 128. With 300 and `--time 30s`, none ever started. The
  default is a job for each core, so a larger machine waits longer.
- **Should a solver that never answers keep getting turns?** With scores and `--jobs 1`, racing one
  against the built-in solver made the example take four minutes in place of 0.1 s, and nothing named
  it. With four jobs it cost nothing.
- **Should Ctrl-Z pause the solvers?** They run on, past `--piece-time` and `--time`, while the command
  is suspended. The pause also counts toward `--time`.
- **Should an empty word list be bad input?** The grid is called impossible, with exit code 1. So it is
  if the words are all on one line, with spaces between them.

### What else I tried, and found right
- 552 random puzzles of up to 5 by 5 against an exhaustive search of my own, with long lists: 483 had
  over 64 words of one length, and up to 1,500. They had themes, tied and top scores, `--min-score`,
  `--differ`, and piece times down to 1 ms. No fill, order or verdict was wrong, and none timed out.
- A saved file cut off at each of its 726 bytes. CRLF, UTF-16 and Windows-1255 files, a link, the files
  in each other's places, and a whole fill pasted in as the theme.
- With scores, solvers that close their output, stop themselves, crash at random or after answering,
  write a byte at a time, or are slow to start. Also the environment and signals that a solver gets.
- Grids of up to 63 by 63, and times of 200 years and more.

## 2027-01-09, at 709a8c9

### Bug: with scores and very many fills, one Ctrl-C loses them all
It takes a `--fills` in the thousands. With 3 or 100, I never saw it. On four cores:

```sh
python3 -c '
import random; r = random.Random(1); A = "אבגדהוזחטיכלמנסעפצקרשת"
open("grid", "w").write("###############\n".join(["...#...#...#...\n" * 3] * 4))
open("words", "w").write("".join("".join(r.choices(A, k=3)) + f";{r.randint(10, 100)}\n" for _ in range(5000)))'
timeout -s INT 360 tmp/main fill grid words --fills 3000 > out
```

**The right answer** is the fills so far, and "The search was stopped, so there may be better ones."
README.md says that they're printed "after Ctrl-C", and NOTES.md that it "prints how far it got".

**What it did:** standard error had reached "best fill so far: lowest 96, average 97". Ten seconds
after the signal, it said "stopped: the grace period after a signal ran out", and no fill was printed.

The same grid, with another list of 5,193 words, showed more of it:
- `--fills 2000` lost everything when it was stopped after four minutes.
- With `--from` a file of 2,500 fills, `--fills 2500` and Ctrl-C after five seconds, it reported a best
  fill and then printed none. That breaks rule 12, and the ticket's "however soon it ends".
- With that file and `--time 1ms`, just giving the fills back took 3 s for `--fills 500`, 13 s for
  1,000 and 56 s for 2,500. Without scores, 2,500 took 52 s.

On test/large.py's grid and 500,000 scored words, `--fills 3000` was stopped after 25 minutes. Its
1,045 fills were printed, but that took 7 of the 10 seconds.

### For the owner to decide
I saw each of these. They may be as intended, but could hurt.
- **Should Ctrl-C on `crossfill … | tee out` lose a scored run?** It ends `tee` too, so `out` is empty,
  and the command says "output was lost". Piping into a second run's `--from /dev/stdin` does the same.
  `> out` is safe, even if the terminal closes.
- **Should a second Ctrl-C lose a scored run?** It ends the command with nothing printed. The first
  gets no reply until the fills come, which took up to 6 s with five million words.
- **Should `--from` twice be refused, or read both?** `--from best --from weak` ignores `best` without a
  word. Fill 1 had lowest 31, where `best` had 55.
- **Should a summary end a saved fill?** This is NOTES.md's open question. Three fills with a later
  run's corner appended came back as two, and the third was reported as skipped.
- **Should a run print fewer fills than it was handed?** Two saved fills came back as one, when a better
  fill was too like both and time then ran out. NOTES.md allows it.
- **Should an unconfirmed "impossible" exit with 1?** A solver that always says `none`, with
  `--piece-time 20ms`, condemned a 15 by 15 that fills in a second. The warning was printed.
- **Should too few words of one length be noticed at once?** A grid with 15 two-letter slots and a list
  with 14 such words was still undecided after 30 s. So was the best fill for 12 slots that cross
  nothing and 12 scored words, a gap that README.md names.

### What else I tried, and found right
- About 2,600 random puzzles of up to 6 by 6, against an exhaustive search of my own. They had themes,
  final letters, tied scores, `--min-score`, `--differ`, saved fills and a solver that makes up dead
  ends. No fill, order, tie, verdict or corner was wrong. Fifteen ran out of their 15 s, all with scores
  and example/solver.py alone.
- SIGINT, SIGTERM and SIGHUP from 20 ms into a full-size run with `--from`, `nohup`, a closed terminal,
  and SIGKILL, which left no solver running. Also full and closed output streams.
- Solvers that flood, never read, leave a process behind, or have a space in their name.
- The edges of each option, five million words, and theme entries that clash or repeat in a 15 by 15.
