# Writing a solver
A solver is a program that's started with no arguments, once for each job. It reads the job from
standard input, and writes its replies to standard output. Both are lines of UTF-8, with spaces
between the fields, and with letters in their ordinary forms. Its standard error is the user's.
example/solver.py is a small one.

## The job
| Line | Meaning |
|-|-|
| `square אבג` | A white square, and the letters that it may hold. Squares are numbered from 0 |
| `slot 0 1 2` | The squares of one entry, in order. Slots are numbered from 0 |
| `word אבג` | A word that any slot may hold |
| `seed 7` | A number that's different for each job, to vary the search by |
| `differ 4` | How many of a fill's entries have to be missing from each `unlike` line |
| `unlike אבג דה` | The entries of a fill that has been found already |
| `piece 0=אב 5=ת` | The piece to search. Here square 0 holds alef or bet, and square 5 holds tav |
| `dead 3=ל 9=מנ` | A dead end: no fill meets all of these limits. A solver may ignore these |
| `end` | The end of the job. If the input stops before this line, don't answer |

A fill gives each square one of its letters, so that each slot holds a word, no word is used twice,
and it differs enough from every `unlike` line. The theme needs no care: its squares have one letter
each. A `piece` or `dead` line may limit a square more than once, or have no limits at all. When
the command is looking for the corner at fault, it leaves slots out, so a square may be in none.

## When the list has scores
An outside solver gets the same lines, and needn't know of scores. To get better fills, the command
leaves the weakest words out of the job. If a fill is valid but no better, that's no fault: the
command splits the piece, and leaves out any half that it can see has no better fill. A `dead` line
in such a job may cover fills that are no better. It's still safe to rely on, as it's only shared
among jobs that ask for the same scores.

The built-in solver is also sent these lines. Outside solvers never are, since one may refuse a line
that it doesn't know.

| Line | Meaning |
|-|-|
| `scores 70 45 100` | A score for each `word` line, in order. A theme entry has 100 |
| `goal 45 51` | A fill's scores, from the lowest up, have to match these or be higher at the first difference |
| `near אבגד` | A good fill, whose letters are worth trying first |

## The replies
| Line | Meaning |
|-|-|
| `fill אבגד` | A fill in this piece, as one letter for each square. This ends the job |
| `none` | This piece has no fill. This ends the job |
| `dead 3=ל 9=מנ` | No fill meets all of these limits, **in this piece or outside it** |
| `stuck 2 150` | Slot 2 has run out of words 150 more times. This helps to find the corner at fault |

Only `fill` and `none` are needed. A fill is checked, but `none` and `dead` are believed during the
search, so never send one because time ran out. If the search ends on them, the built-in solver takes
a second look, and a solver that has ruled out a fill is dropped.

If a dead end relies on some of the piece's limits, it has to include them. The fewer limits it has,
the more pieces it helps. Dead ends go to each job that starts later and that they could help. After
the first MiB of a job's replies, one is kept only if it rules out a whole piece, so send those that
sum up the most work.

A line counts only once its newline has arrived, and one that's over a MiB isn't a reply. A solver is
killed without warning when its time is up or its piece is settled, so flush each line. Nothing that
it writes while it's being killed is read.
