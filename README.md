# crossfill
Fills a Hebrew crossword from a grid, a few theme entries and a word list. It narrows each slot's
candidates, splits the puzzle on a tight crossing, and races solver programs on the pieces. A piece
that takes too long is split again, and dead ends are shared between pieces. You get several checked
fills that differ from each other, or the corner that defeated the search. It runs on Linux.

    stet build -o tmp/crossfill
    tmp/crossfill fill example/grid.txt example/words.txt

Each fill is printed as it's found, and Ctrl-C stops the search. This run races the built-in solver
against an outside one. SOLVERS.md says how to write your own.

    tmp/crossfill fill example/grid.txt example/words.txt --solver built-in --solver example/solver.py

| Option | Default | |
|-|-|-|
| `--fills N` | 3 | How many fills to look for |
| `--differ PERCENT` | 30 | How many of a fill's entries, outside the theme, have to be missing from each other fill |
| `--time TIME` | 1h | When to give up |
| `--piece-time TIME` | 10s | When to split a piece again. Its halves get twice as long |
| `--jobs N` | one for each core | How many solvers run at once |
| `--solver PROGRAM` | `built-in` | A solver to run. Repeat it to race several |

It exits with 0 if it found a fill, 1 if the grid is impossible, 2 for bad input, 3 if the search
was undecided, and 4 if the output couldn't be written.

## The files
The grid has `.` for a white square and `#` for a black one. **The first mark in a row is the
square on the right,** as an editor that's set to Hebrew shows it. A theme line has `across` or
`down` (or `מאוזן` or `מאונך`), the row, the column counting from the right, and the entry. A fill's
entries are printed in that form too, so paste one into the grid's file to keep it.

    .....
    .#.#.
    ...#.
    .##..
    ...#.

    across 1 1 משפחה

The word list has a word or a phrase on each line. Final letters count as their ordinary forms, and
vowel points, spaces, hyphens, geresh and gershayim take no square. Both files are UTF-8.

## What's proved
- Every fill that the search returns keeps the theme entries, has a listed word in every other slot,
  and repeats none. Each has the required number of entries that aren't in any one fill before it.
  Solvers aren't relied on for this: each fill is checked, and the check is proved to be exact.
- The two halves of a split cover their parent exactly, and no two open pieces ever overlap.
- Narrowing loses no fill.
- Each possible fill is always in an open piece or in a recorded dead end, and a grid is called
  impossible only when no piece is open.
- Handling a solver's timeout or crash records no dead end, and leaves every open fill open.
- Each final letter reads as its ordinary form, and no other two letters read alike.

## What's only tested, or believed
- **A solver is believed when it reports a dead end or a piece with no fill.** So "impossible" is as
  reliable as the solvers. The built-in one is tested against exhaustive search on small grids.
- Reading the files and finding the slots, the lines to and from solvers, and what's printed.
- Finding the corner, choosing the crossing, sharing dead ends, and starting and stopping solvers.
  The whole command is compared with exhaustive search, and run under simulated failures.
- test/large.py fills a 15 by 15 grid from 500,000 made-up words. It hasn't been tried on a full
  Hebrew dictionary.
