# Notes

## Open questions about the spec
None.

## Rules that must always hold
1. Every fill that I get keeps my theme entries, uses only listed words that `--min-score` allows,
   and repeats none, whoever found it, and even if it was saved.
2. A final letter is the same letter as its ordinary form, in crossings and in repeats.
3. Any two fills that I get differ enough to be worth comparing.
4. No possible fill is lost. Splitting a piece puts each of its fills in exactly one half, and
   narrowing never throws away a word that some fill could use. Hunting for better fills hides none
   either: "impossible" and "No other fill differs enough" are about all the words that
   `--min-score` allows.
5. My grid is called impossible only when every piece has been ruled out, and I'm told "Each is the
   best possible" only when every better choice has been. A solver that runs out of time, or
   crashes, rules out nothing by that.
6. I'm never told that a grid or corner is impossible, that no other fill differs enough, or that
   each is the best possible, on an outside solver's word alone, unless the output says so.
7. A job is stopped for lateness when its own time is up, and neither sooner nor later.
8. With scores, Fill 1 is never worse than a saved fill that fits, in any of the files that I gave,
   however soon the run ends.
9. One Ctrl-C, SIGTERM or SIGHUP never costs me a fill that would have been printed had time run out
   just then, so long as the output stays open.

## Other rules

### The grid and the word list
- A slot is a run of two or more white squares. A white square that's in no slot is an error.
- A theme entry needn't be in the word list. Two that clash or repeat make the grid impossible, and
  are shown as its corner.
- A line of the word list that isn't Hebrew is an error, and isn't skipped. The error shows the
  character as it is in the file, with its code. A control character, or a line or paragraph
  separator, gets its code alone.
- U+FB1F (ײ with a vowel point) is two letters. The small and vertical dashes (U+FE58, U+FE31 and
  U+FE32) are refused.
- A line that has only marks which take no square, such as `---`, counts as blank. A score on such a
  line is checked, and doesn't make the list a scored one.
- A score is ASCII digits with no sign. If a line has a bad word and a bad score, the score is named.
  A score on a theme line is checked, and then ignored.
- A list is a scored one even if every word that has a score is left out. "Left out" counts words and
  not lines, including one that's also a theme entry.
- Spellings with the same letters are one word, which is printed as the list first spells it. The
  picture of a fill has only ordinary forms, and each row has a right-to-left mark at both ends.

### The search
- The share in `--differ` is rounded up, to at least one entry.
- "No other fill differs enough" is about the fills that were printed. Another run may find more,
  since each run has new seeds.
- If there are more jobs than pieces, several solvers work on one piece, and the first answer counts.
  When one of them is late and the piece is split, the others are stopped as no longer needed.
- The dead ends that a solver reported before its time ran out still count.
- A solver is dropped if it's missing, or if three times in a row it ends without an answer or
  sends a line that isn't a reply. Its piece stays open. Jobs that fail together each count, and one
  that runs out of time or is no longer needed ends the row.
- A solver that sends a wrong fill is dropped at once, and all that any solver ruled out is reopened.
  A word that was left out of its job for being weak doesn't make a fill wrong.
- An impossible grid's corner has no fill even on its own. Making it small gets as long as the search
  took or `--piece-time`, whichever is longer, within `--time`. So it may not be the smallest.
- If the search is undecided and has no fill, the corner is the slot that ran out of words most
  often, with those that cross it. If every solver failed, no corner is shown.

### The second look
- A verdict or a corner rests on an outside solver's word if its search holds any dead end or `none`
  from one, since the built-in solver may have built on it.
- Each question has a second look of its own, which settles no other: the grid, its corner unless
  that's the whole grid, each fill's being the best, and "No other fill differs enough". A look is
  taken as soon as its question is ruled out, so the grid's comes before the corner is searched for.
- A look is one job, with no dead ends, and isn't tried again. It's taken even if `--solver` doesn't
  name the built-in solver. One that crashes, or that a signal stops, hasn't finished, and the warning
  is printed if any look that the verdict needs didn't finish.
- If any look finds a fill, even one of just the corner, it's the solver that first ruled that fill
  out that's dropped. A fill of the whole grid is kept like any other.

### Scores
- Every valid fill counts among those that were found, even if it's no better or is too like
  another. Of two that tie, the one that was found first comes first, and saved fills count as found
  before any other.
- A fill's heading has its lowest and average score, and each entry outside the theme has its own.
- The first fill counts as an improvement, and gets its line on standard error. Of the saved fills,
  only the best gets that line.
- A better fill may cost me a later one. The fills are always chosen best first, so a new best one
  that's too like two others replaces both, and a run that's cut short just then has fewer fills than
  it once had, or than were saved.
- The first fill gets all the time that it needs. The other missing ones get `--piece-time`, and then
  at least half of the time.
- The solvers work on one fill at a time, in turns that double. Most of the time goes to raising the
  weakest fill's lowest score.
- A first turn lasts a second longer than the first fill took, and what a turn didn't settle is
  searched afresh in a longer one. If the first fill was saved, a first turn lasts a second, and until
  a solver has sent a fill, a dead end or `none`, that doubles with each turn that runs out, up to a
  second more than `--piece-time`.
- A job is stopped when its turn ends, even if it has time left. That isn't lateness or a failure,
  and doesn't end a row of failures.
- The built-in solver seeks out a job's favorites: the words above the lowest score that at least ten
  times as many words have as beat. If there's no such score, it seeks out none.

### Saved fills
- A line that begins with `Fill` and a number starts a saved fill. One that begins with `Found ` or
  `The grid is impossible` ends it, and so does the end of its file. In between, an entry is a line
  whose first word is `across`, `down`, `מאוזן` or `מאונך`, and every other line is ignored. Space and
  direction marks around a line don't count, and a heading's number is ASCII digits.
- Entries are read as theme lines are, so a bad score makes one unreadable. Today's scores and
  spellings count, and not the saved ones.
- A saved fill fits if it keeps rule 1 today, and has exactly one line for each slot, even a theme
  entry or one that its crossings spell out. Each that doesn't fit is reported with its file, the line
  of its heading and the reason, even past `--fills`.
- Saved fills are taken in the order of the files and then of their lines. A file that's named twice
  is read twice.
- Without scores, one that's too like a printed one for today's `--differ` is skipped, and doesn't
  count toward `--fills`. With scores it's ranked, since a better fill may push the other one out.
- A file with no heading is reported as having no fills, and the run goes on. One that can't be read
  is bad input. So is one that isn't UTF-8, unless it was only cut off inside its last character.

### Signals
- SIGTERM and SIGHUP stop the search as Ctrl-C does, and once it has printed, the command ends by
  that signal. A Ctrl-C that comes 200 ms or more after the first signal ends it at once, and a
  further SIGTERM or SIGHUP doesn't.
- With `--from`, the files are read to their ends even after a signal, since the saved fills can't be
  printed without them. Without it, a signal ends the reading, and there's no summary.
