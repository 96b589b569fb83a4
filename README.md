# crossfill
Crossfill fills in a Hebrew crossword for you. You give it a grid, a few theme entries and a word
list. It gives you several fills that differ enough to be worth comparing, or else shows you the
corner that defeated it. It divides the search into pieces, and has several programs, called solvers,
work on them at once. One solver is built in, so you need nothing else. It runs on Linux.

## Filling a grid
You need two files, both saved as UTF-8 text.

**The grid** has `.` for a white square and `#` for a black one. The first mark in a row is the
square on the right, as an editor that's set to Hebrew shows it. Each theme entry gets a line with
`across` or `down` (or `מאוזן` or `מאונך`), its row, its column counting from the right, and its
words. This is example/grid.txt:

    .....
    .#.#.
    ...#.
    .##..
    ...#.

    across 1 1 משפחה

**The word list** has a word or a phrase on each line. This is example/few-words.txt:

    בית ספר
    הגדרה
    זר
    ים
    ירח
    מעיין
    נהר
    פרח
    שלום

In both files, final letters count as their ordinary forms. Vowel points, spaces, hyphens, en and em
dashes, geresh, gershayim and the quotes `‘ ’ “ ” „` take no square. The ligatures װ, ױ and ײ are two
letters each.

From this project's folder, build the program once, and then run it on the two files:

    stet build -o tmp/crossfill
    tmp/crossfill fill example/grid.txt example/few-words.txt

These few words allow only one fill, so it prints this:

    Fill 1
    ‏מ ש פ ח ה‏
    ‏ע # ר # ג‏
    ‏י ר ח # ד‏
    ‏י # # ז ר‏
    ‏נ ה ר # ה‏
    across 1 1 משפחה
    across 3 1 ירח
    across 4 4 זר
    across 5 1 נהר
    down 1 1 מעיין
    down 1 3 פרח
    down 1 5 הגדרה

    Found 1 fill. No other fill differs enough.

With the longer example/words.txt you get three fills, which vary from run to run. Each is printed as
soon as it's found. To keep an entry that you like, paste its line into the grid's file.

If the grid can't be filled, the program says so, and marks the corner at fault with `?`. If time
runs out before it finds a fill, it shows the corner that was hardest. You can stop it sooner with
Ctrl-C, and it still prints the fills so far, however long a pager takes to read them. A second
Ctrl-C ends it at once.

| Option | Default | What it sets |
|-|-|-|
| `--fills N` | 3 | How many fills to look for |
| `--differ PERCENT` | 30 | How many of a fill's entries, outside the theme, have to be missing from each other fill |
| `--time TIME` | 1h | When to give up |
| `--min-score N` | 1 | The lowest score that a word may have. Words under it count as unlisted |
| `--from FILE` | | An earlier run's output to carry on from. Repeat it to read several |
| `--jobs N` | one for each core | How many solvers run at once |
| `--solver PROGRAM` | `built-in` | A solver to run. Repeat it to race several |
| `--piece-time TIME` | 10s | How long a piece may take before it's split again. Its halves get twice as long |

The program exits with 0 if it found a fill, 1 if the grid is impossible, 2 for bad input, 3 if the
search was undecided, and 4 if the output couldn't be written.

## Getting better fills with scores
You can end a line of the list with `;` and a score from 0 to 100, as in `שלום;70`. A word that's
never scored has 50. A word's last score counts, so you can append corrections, and by default `;0`
bans a word. A theme entry has no score and is never left out.

If any word has a score, the program finds fills and then keeps improving them. The weakest entry
decides which of two fills is better, and if those tie, the next weakest does. So a fill that scores
45 and 50 beats one that scores 20 and 95. Fill 1 is the best, and each later one is the best that
differs enough from those before it. You get a line on standard error whenever the best fill
improves, and the fills themselves come at the end, or after Ctrl-C.

The output ends with "Each is the best possible." once every better choice has been ruled out. A
full-size grid seldom gets that far, so it runs until `--time`, and then says that there may be better
ones. Most of the gain comes in the first minute.

To get favorite words in, append them to a plain list with a high score, as in `תמונה;90`. The
built-in solver looks for places for as many as fit together. On a 15 by 15 grid with 500,000 words,
ten favorites take up to about half a minute on four cores.

## Carrying on from an earlier run
Save the output, and hand it back with `--from`. Write the new output to another file, since the
shell empties that one before the program can read it.

    tmp/crossfill fill example/grid.txt example/words.txt > first.txt
    tmp/crossfill fill example/grid.txt example/words.txt --from first.txt --fills 5 > second.txt

The saved fills count as found, even if time then runs out or every solver fails. Without scores
they're printed first, up to `--fills`, and the program looks for any that are missing. With scores
the improving starts from them. Nothing else carries over, so what the earlier run ruled out is
searched again.

You may change the grid, the theme or the list between runs. A saved fill that no longer fits is
skipped, and standard error tells you where it is and why. You can also append one run's output to
another's.

## Using other solvers
This run races the built-in solver against an outside one. SOLVERS.md says how to write your own.

    tmp/crossfill fill example/grid.txt example/words.txt --solver built-in --solver example/solver.py

Every fill that a solver sends is checked, but during the search a solver is believed when it rules
something out. So before you're told on an outside solver's word that a grid or a corner is
impossible, that no other fill differs enough or that a fill is the best possible, the built-in solver
takes a second look. If that finds a fill, the solver at fault is dropped and the search starts over.

**If the second look doesn't finish, a faulty solver can still cause a false verdict.** The verdict
and the exit code then stand, and the output ends with "That rests on the word of an outside solver."
The second look gets `--piece-time`, within `--time`, so raising those gives it more of a chance.

## Limits
- Ctrl-C on `crossfill … | tee out` ends `tee` too, and the scored fills are lost. Writing to a file
  with `>` is safe.
- A run that's killed, as it is by a second Ctrl-C, prints nothing more, so its scored fills are lost.
- Ctrl-Z doesn't pause the solvers.
- An empty word list makes the grid impossible, and isn't reported as bad input.
- Having too few words of one length may go unnoticed. A grid with 11 two-letter slots and a list of
  10 such words was still undecided after 10 seconds.
- With scores, eight or more slots of one length that cross nothing can keep even a small grid from
  reaching "Each is the best possible."
- More jobs than cores slow the start. On four cores, the 15 by 15 grid took 1.5 seconds with 4 jobs,
  and 7 seconds with 32.
- With scores and `--jobs 1`, a solver that never answers holds up the others.
- Outside solvers aren't told the scores. On their own they raise the lowest scores well, but they're
  slower at the rest, and seldom place a favorite.

## What's proved
These promises are proved for every grid and list, once the files have been read, and whatever the
solvers do.

- Every fill that's printed keeps your theme entries, has a listed word in every other slot, and
  repeats none. Outside the theme, the search uses all the words that `--min-score` allows, and no
  others.
- Each final letter counts as its ordinary form, and no other two letters are confused. When a word
  is refused, the character that's blamed is one that you typed in it.
- Any two of the chosen fills differ by at least `--differ`, rounded up to whole entries, and solvers
  aren't asked for more than that.
- With scores, the fills come best first. One that was ranked is passed over only if it's too like a
  chosen one that's as good, or if enough chosen ones are as good.
- If a saved fill is accepted, you get a Fill 1, unless the run is killed or its output is lost. With
  scores, Fill 1 is no worse than any saved fill that was accepted.
- Dividing the search loses no fill, and puts none in two pieces. A possible fill is ruled out only
  when a solver says so, and never by a timeout or a crash. In a search for better fills, that's
  promised of the ones that are good enough.
- When a solver sends an invalid fill, the search that's under way forgets all that was ruled out.
- You're told that the grid or its corner is impossible, that no other fill differs enough, or that
  each is the best possible, only when every fill that would show otherwise has been ruled out. That
  rests on no outside solver's word, unless the output says so.
- The run counts as a success just when it found a fill, and as impossible just when the grid is
  called so. That leaves aside bad input, lost output and signals.

## What's only tested
**The built-in solver is believed when it rules something out,** so those verdicts are only as
reliable as it is. It's compared with trying every fill on grids of up to 5 by 5, or 4 by 4 with
scores, and with placing up to four favorites in every way. It also has to fill 11 by 11 grids that
are known to have a fill.

The rest is tested too, much of it by comparing the whole program with trying every fill on small
grids, while solvers lie, fail or run late.

- Reading isn't proved. That covers the files, the slots, whole words with their points and
  ligatures, and the options' defaults. It also covers accepting each saved fill that fits, in order,
  and letting it win ties.
- Printing isn't proved. That covers the wording, the lines on standard error and the exit codes'
  numbers, that each chosen fill comes out just once, and that one Ctrl-C costs you no fill.
- Dealing with solvers isn't proved. That covers the lines to and from them, that they're sent the
  right scores and a puzzle with no extra fills, their time limits, and starting, stopping and
  dropping them.
- With scores, it isn't proved that every valid fill from a solver is ranked, or that a wrong fill
  also undoes what was ruled out earlier in the run.
- The conduct of the second look isn't proved. That covers telling outside solvers from the built-in
  one, how long it gets, whom it drops, that its fill is printed, and that no warning is needless.
- Speed and quality aren't proved. That covers where the search is divided, how time and dead ends are
  shared, that ruled-out pieces get no more work, how good the fills get, how small a corner is, and
  which one is called the hardest.
- It isn't proved that the search ends, that it finds a fill when there is one, or that the program
  never stops on an internal error.

The largest tests fill a 15 by 15 grid from 500,000 made-up words. They check that each fill's lowest
score is as high as cutting the list by hand can get it, and that each fill has at least five of ten
favorites. The program hasn't been tried on a full Hebrew dictionary.
