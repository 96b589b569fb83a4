# Reviews

## 2027-01-09, at 709a8c9

### Bug: with scores and very many fills, one Ctrl-C loses them all
It takes a `--fills` in the thousands. With 3 or 100, I never saw it. On four cores:

```sh
python3 -c '
import random; r = random.Random(1); A = "אבגדהוזחטיכלמנסעפצקרשת"
open("grid", "w").write("###############\n".join(["...#...#...#...\n" * 3] * 4))
open("words", "w").write("".join("".join(r.choices(A, k=3)) + f";{r.randint(10, 100)}\n" for _ in range(5000)))'
timeout -s INT 360 tmp/main fill grid words --fills 3000 > out
```

**The right answer** is the fills so far, and "The search was stopped, so there may be better ones."
README.md says that they're printed "after Ctrl-C", and NOTES.md that it "prints how far it got".

**What it did:** standard error had reached "best fill so far: lowest 96, average 97". Ten seconds
after the signal, it said "stopped: the grace period after a signal ran out", and no fill was printed.

The same grid, with another list of 5,193 words, showed more of it:
- `--fills 2000` lost everything when it was stopped after four minutes.
- With `--from` a file of 2,500 fills, `--fills 2500` and Ctrl-C after five seconds, it reported a best
  fill and then printed none. That breaks rule 12, and the ticket's "however soon it ends".
- With that file and `--time 1ms`, just giving the fills back took 3 s for `--fills 500`, 13 s for
  1,000 and 56 s for 2,500. Without scores, 2,500 took 52 s.

On test/large.py's grid and 500,000 scored words, `--fills 3000` was stopped after 25 minutes. Its
1,045 fills were printed, but that took 7 of the 10 seconds.

### For the owner to decide
I saw each of these. They may be as intended, but could hurt.
- **Should Ctrl-C on `crossfill … | tee out` lose a scored run?** It ends `tee` too, so `out` is empty,
  and the command says "output was lost". Piping into a second run's `--from /dev/stdin` does the same.
  `> out` is safe, even if the terminal closes.
- **Should a second Ctrl-C lose a scored run?** It ends the command with nothing printed. The first
  gets no reply until the fills come, which took up to 6 s with five million words.
- **Should `--from` twice be refused, or read both?** `--from best --from weak` ignores `best` without a
  word. Fill 1 had lowest 31, where `best` had 55.
- **Should a summary end a saved fill?** This is NOTES.md's open question. Three fills with a later
  run's corner appended came back as two, and the third was reported as skipped.
- **Should a run print fewer fills than it was handed?** Two saved fills came back as one, when a better
  fill was too like both and time then ran out. NOTES.md allows it.
- **Should an unconfirmed "impossible" exit with 1?** A solver that always says `none`, with
  `--piece-time 20ms`, condemned a 15 by 15 that fills in a second. The warning was printed.
- **Should too few words of one length be noticed at once?** A grid with 15 two-letter slots and a list
  with 14 such words was still undecided after 30 s. So was the best fill for 12 slots that cross
  nothing and 12 scored words, a gap that README.md names.

### What else I tried, and found right
- About 2,600 random puzzles of up to 6 by 6, against an exhaustive search of my own. They had themes,
  final letters, tied scores, `--min-score`, `--differ`, saved fills and a solver that makes up dead
  ends. No fill, order, tie, verdict or corner was wrong. Fifteen ran out of their 15 s, all with scores
  and example/solver.py alone.
- SIGINT, SIGTERM and SIGHUP from 20 ms into a full-size run with `--from`, `nohup`, a closed terminal,
  and SIGKILL, which left no solver running. Also full and closed output streams.
- Solvers that flood, never read, leave a process behind, or have a space in their name.
- The edges of each option, five million words, and theme entries that clash or repeat in a 15 by 15.
