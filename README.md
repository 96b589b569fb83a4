# crossfill
Fills a Hebrew crossword from a grid, a few theme entries and a word list. It narrows each slot's
candidates, splits the puzzle on a tight crossing, and races solver programs on the pieces. A piece
that takes too long is split again, and dead ends are shared between pieces. You get several checked
fills that differ from each other, or the corner that defeated the search. It runs on Linux.

    stet build -o tmp/crossfill
    tmp/crossfill fill example/grid.txt example/words.txt

Without scores, each fill is printed as it's found. Ctrl-C stops the search, and the fills so far and
the summary still come out, however long a pager takes to read them. A second Ctrl-C ends it at once.

This run races the built-in solver against an outside one. SOLVERS.md says how to write your own.

    tmp/crossfill fill example/grid.txt example/words.txt --solver built-in --solver example/solver.py

| Option | Default | |
|-|-|-|
| `--fills N` | 3 | How many fills to look for |
| `--differ PERCENT` | 30 | How many of a fill's entries, outside the theme, have to be missing from each other fill |
| `--min-score N` | 1 | Leave out the words that score under this, as if they weren't listed |
| `--time TIME` | 1h | When to give up |
| `--piece-time TIME` | 10s | When to split a piece again. Its halves get twice as long |
| `--jobs N` | one for each core | How many solvers run at once |
| `--solver PROGRAM` | `built-in` | A solver to run. Repeat it to race several |
| `--from FILE` | | An earlier run's output, whose fills to carry on from. Repeat it to read several |

It exits with 0 if it found a fill, 1 if the grid is impossible, 2 for bad input, 3 if the search
was undecided, and 4 if the output couldn't be written.

## Scores and better fills
If any word in the list has a score, the command gets fills first and then keeps improving them. To
compare two fills, sort each one's scores from the lowest up: at the first difference, the higher is
better. So 45, 50 beats 20, 95. Fill 1 is the best, and each later one is the best that differs
enough from those before it. Standard error gets a line each time that the best fill improves, and
the fills are printed at the end, or after Ctrl-C.

    Fill 1 (lowest 45, average 47)
    ...
    across 1 1 מכתב;50

The output ends with "Each is the best possible." once every better choice has been ruled out. A
full-size grid seldom gets that far, and runs until `--time`. It then ends with "Found 3 fills. Time
ran out, so there may be better ones." Most of the gain comes in the first minute.

The solvers work on one fill at a time, in turns that start at about a second and double. Most of
the time goes to raising the weakest fill's lowest score. Outside solvers aren't told the scores, so
alone they raise the lowest scores well, and are slower at the rest.

To get favorite words in, append them to a plain list with a high score, as in `תמונה;90`. The
built-in solver finds places for as many as fit together. On a 15 by 15 grid with 500,000 words, ten
favorites take about half a minute on four cores. Outside solvers alone seldom place one.

## Carrying on from an earlier run
Save the output, and hand it back with `--from`. Write the new output to another file, since the
shell empties that one before the command can read it.

    tmp/crossfill fill example/grid.txt example/words.txt > first.txt
    tmp/crossfill fill example/grid.txt example/words.txt --from first.txt --fills 5 > second.txt

A line that begins with `Fill` and a number starts a saved fill, and one that begins with `Found ` or
`The grid is impossible` ends it, so you can append one run's output to another's. The `across` and
`down` lines in between are its entries, which are read as theme lines are, and every other line is
ignored. Today's scores and spellings count, and not the saved ones.

With several `--from` files, each one's fills count as earlier than the next one's, and a saved fill
never runs on into the next file.

The saved fills count as found before any solver starts, even if time then runs out or every solver
fails. Nothing else carries over, so what the earlier run ruled out is searched again.

- Without scores, they're printed first, in order, up to `--fills`, and the search looks
  for any that are missing. One that's too like an earlier one for today's `--differ` is skipped.
- With scores, they're ranked with whatever else is found, and the improving starts from them. A
  saved fill wins a tie with a new one, and with a later saved one.

A saved fill that doesn't fit today's grid, theme, list and `--min-score` is skipped. Standard error
gives its file, the line of its heading and the reason, and the run goes on. It also goes on if a file
has no fills, but any file that can't be read is bad input.

    crossfill: first.txt:19: skipped this fill: it lacks down 1 1

## The second look
Solvers are believed during the search. But before the command says on an outside solver's word that
the grid is impossible, that a corner can't be filled, that no other fill differs enough or that a
fill is the best possible, the built-in solver takes a second look at that question. It's given no
dead ends, and gets `--piece-time`, within `--time`, even if `--solver` doesn't name it. If it finds a
fill, the solver that first ruled that fill out is dropped, and everything is reopened. A fill of the
whole grid is kept like any other.

**A faulty solver can still cause a false verdict, if the second look doesn't finish.** The verdict
and the exit code then stand, and the output ends with "That rests on the word of an outside solver."
A longer `--piece-time`, or `--time`, gives the second look more of a chance.

## The files
The grid has `.` for a white square and `#` for a black one. **The first mark in a row is the
square on the right,** as an editor that's set to Hebrew shows it. A theme line has `across` or
`down` (or `מאוזן` or `מאונך`), the row, the column counting from the right, and the entry. A fill's
entries are printed in that form too, so paste one into the grid's file to keep it.

    .....
    .#.#.
    ...#.
    .##..
    ...#.

    across 1 1 משפחה

The word list has a word or a phrase on each line. Final letters count as their ordinary forms, and
vowel points, spaces, hyphens, en and em dashes, geresh, gershayim and the quotes `‘ ’ “ ” „` take no
square. The ligatures װ, ױ and ײ are two letters each. The same goes for a theme entry. Both files
are UTF-8.

A line of the list may end with `;` and a score from 0 to 100, as in `שלום;70`. A word's last score
counts, so you can append corrections, and a word that's never scored has 50. By default, `;0` bans a
word. A theme entry has no score and is never left out, so a score on its line is checked and ignored.

## What's proved
The proofs start from the slots and the words as they were read, and hold whatever a solver does.
Two gaps run through them:

- **A run that's killed prints nothing more, so with scores its fills are lost.** A second Ctrl-C
  kills it. That the first signal costs no fill is only tested.
- The rules say what a printed fill is like. That every chosen fill is printed, and just once, is
  only tested.

### The fills
- Every fill that's printed keeps the theme entries, has a listed word in every other slot, and
  repeats none. The check on a solver's fill or a saved one passes just the fills that do.
- The search uses all the listed words that `--min-score` allows, and no others outside the theme.
- Any two fills that are chosen differ by at least the `--differ` share, rounded up, whichever is
  compared with the other. Solvers are asked for just that much difference from the fills so far.
- With scores, the fills are printed best first. A fill that was ranked is passed over only if it's
  too like a chosen one that's as good, or if enough chosen ones are as good. That every valid fill
  from a solver gets ranked is only tested.
- If the run takes up a saved fill, it prints a Fill 1 and counts as a success, unless it's killed or
  the output is lost. With scores, Fill 1 is no worse than any that it took up, even if time runs out
  at once.

### The search
A piece is a share of the possible fills, and is open until it's ruled out. A dead end is a set of
letter choices that a solver says leads to no fill. In a search for better fills, these rules are
about the fills that are good enough.

- The two halves of a split cover their parent exactly, and no two open pieces ever overlap.
- No fill is lost by narrowing the candidates, by leaving out weak words and hopeless pieces, or in
  the puzzle that solvers are sent. That their puzzle has no extra fills is only tested.
- Each possible fill is always in an open piece or in a recorded dead end.
- Each recorded dead end is one that a solver sent, or a piece that it answered `none` for, and is
  recorded as that solver's. Solvers are sent no other dead ends.
- When a solver sends an invalid fill, the search that's under way forgets every dead end. With
  scores, that earlier turns' results are forgotten too isn't proved.
- A solver's timeout or crash rules out nothing by itself. Nothing is read from a solver once the
  command has begun to kill it.

### The verdicts
- A grid is called impossible, or out of fills, only when no piece is open.
- The fills are called the best possible only when every better choice for each of them is in a
  recorded dead end. If there are too few, so is every fill that could have been added.
- An impossible grid's corner was searched on its own, and every piece of it was ruled out. So a part
  that only ran out of time is never shown as one that can't be filled.
- None of those verdicts rests on an outside solver's dead ends, unless the output ends with "That
  rests on the word of an outside solver." A search with no such dead end gets no second look.
- The verdict and the corner that are reported are the ones that the search came to.
- Unless the input is bad, the output is lost or a signal comes, the command exits with 0 just when
  it found a fill, and with 1 just when the grid is called impossible. The proof covers which
  outcome is chosen, and the numbers themselves are tested.

### The letters
- Each final letter reads as its ordinary form, and no other two of the 27 letters read alike.
  Reading whole words, ligatures and letters with points is only tested.
- When a word is refused, the character that's blamed is in the word as it was typed.

## What's only tested, or believed
- **The built-in solver is believed when it reports a dead end or a piece with no fill.** So without
  the warning, "impossible", its corner, "No other fill differs enough" and "Each is the best
  possible" are as reliable as it is. It's tested against exhaustive search on grids of up to 5 by 5,
  or 4 by 4 with scores, and on 11 by 11 grids with a known fill. With up to four favorites in a long
  list, it's tested against pinning them in every way. That it's sent the right scores is only tested.
- The rest of the second look: telling outside solvers from the built-in one, how long it gets, which
  solver it drops, that its fill is printed, and that there's no needless warning. The command is
  compared with exhaustive search while outside solvers make up dead ends.
- The lines to and from solvers. The proofs stop before a job is written, and start again once a
  reply has been read. Full-size ones are tested to read back the same, and a line that's cut short
  is tested to count for nothing.
- Reading the saved files, that each fill in them that fits is taken up, their order, and that they
  win ties. The command is compared with exhaustive search, from saved fills that do and don't fit,
  in up to three files.
- What's printed after a signal, which is compared with a run that's out of time. test/stopping.py
  tries a reader that pauses, and times giving back 2,500 fills.
- Reading the files, finding the slots, the options' defaults, and the text that's printed.
- How small the corner is, the hardest corner of an undecided search, choosing the crossing, which
  dead ends are kept and shared, that a ruled-out piece gets no more jobs, the time limits, and
  starting, stopping and dropping solvers. The whole command is compared with exhaustive search, and
  run under simulated failures.
- How good the fills get in a given time, how the time is shared, and the lines on standard error.
  Favorites aside, each order of the same words may have to be ruled out separately, so eight or more
  slots of one length that cross nothing can keep even a small grid from being settled.
- That the search ends, or finds a fill when there is one. Nor is it proved never to panic: indexes
  and sums are checked at run time.
- test/large.py fills a 15 by 15 grid from 500,000 made-up words, and checks that with scores each
  fill's lowest is as high as cutting the list by hand can get it. test/favorites.py checks that
  each fill has at least five of ten favorites. It hasn't been tried on a full Hebrew dictionary.
