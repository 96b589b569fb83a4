# Notes

## Open questions about the spec
None.

## Rules that must always hold
1. Every fill that I get keeps my theme entries, uses only listed words that `--min-score` allows,
   and repeats none, whoever found it, and even if it was saved.
2. A final letter is the same letter as its ordinary form, in crossings and in repeats.
3. Any two fills that I get differ enough to be worth comparing.
4. Splitting a piece loses no possible fill, and puts none in two pieces.
5. Narrowing never throws away a word that some fill could use.
6. My grid is called impossible only when every piece has been ruled out.
7. A solver that runs out of time, or crashes, rules out nothing by that.
8. A job is stopped for lateness when its own time is up, and neither sooner nor later.
9. I'm never told that a grid or corner is impossible, that no other fill differs enough, or that
   each is the best possible, on an outside solver's word alone, unless the output says so.
10. I'm told "Each is the best possible" only when every better choice has been ruled out.
11. Hunting for better fills never hides one: "impossible" and "No other fill differs enough" are
    about all the words that `--min-score` allows.
12. With scores, Fill 1 is never worse than a saved fill that fits, in any of the files that I gave,
    however soon the run ends.
13. One Ctrl-C, SIGTERM or SIGHUP never costs me a fill that would have been printed had time run out
    just then, so long as the output stays open.

## Other rules
- A theme entry needn't be in the word list.
- A slot is a run of two or more white squares. A white square that's in no slot is an error.
- A line of the word list that isn't Hebrew is an error, and isn't skipped. One that has only marks
  which take no square, such as `---`, counts as blank. A score on such a line is checked, and
  doesn't make the list a scored one.
- A score is ASCII digits with no sign. If a line has a bad word and a bad score, the score is named.
- A list is a scored one even if every word that has a score is left out. "Left out" counts words and
  not lines, including one that's also a theme entry.
- U+FB1F (ײ with a vowel point) is two letters. The small and vertical dashes (U+FE58, U+FE31 and
  U+FE32) are refused.
- That error shows the character as it is in the file, with its code. A control character, or a line
  or paragraph separator, gets its code alone.
- Spellings with the same letters are one word, which is printed as the list first spells it. The
  picture of a fill has only ordinary forms, and each row has a right-to-left mark at both ends.
- Two theme entries that clash or repeat make the grid impossible, and are shown as its corner.
- The share in `--differ` is rounded up, to at least one entry.
- "No other fill differs enough" is about the fills that were printed. Another run may find more,
  since each run has new seeds.
- If there are more jobs than pieces, several solvers work on one piece, and the first answer counts.
  When one of them is late and the piece is split, the others are stopped as no longer needed.
- The dead ends that a solver reported before its time ran out still count.
- A solver is dropped if it's missing, or if three times in a row it ends without an answer or
  sends a line that isn't a reply. Its piece stays open. Jobs that fail together each count, and one
  that runs out of time or is no longer needed ends the row.
- A solver that sends a wrong fill is dropped at once, and all that any solver ruled out is reopened.
- A verdict or a corner rests on an outside solver's word if its search holds any dead end or `none`
  from one, since the built-in solver may have built on it.
- The grid gets its second look before the corner is searched for. The corner then gets one of its
  own, unless it's the whole grid. A second look is one job, so one that crashes, or that a signal
  stops, hasn't finished.
- Neither of those looks settles the other's question. If the one at the grid doesn't finish, the
  warning is printed. If the one at the corner finds a fill, everything is reopened.
- An impossible grid's corner has no fill even on its own. Making it small gets as long as the search
  took or `--piece-time`, whichever is longer, within `--time`. So it may not be the smallest.
- If the search is undecided and has no fill, the corner is the slot that ran out of words most
  often, with those that cross it. If every solver failed, no corner is shown.
- The first fill of a scored list counts as an improvement, and gets its line on standard error. Of
  two fills that tie, the one that was found first comes first. Saved fills count as found before
  any other, in the order of the files and then of their lines, and only the best of them gets that
  line.
- With scores, the first fill gets all the time that it needs. The other missing ones get
  `--piece-time`, and then at least half of the time.
- A better fill may cost me a later one. The fills are always chosen best first, so a new best one
  that's too like two others replaces both, and a run that's cut short just then has fewer fills than
  it once had, or than were saved.
- With scores, a job is also stopped when its turn ends, even if it has time left. That isn't
  lateness or a failure, and doesn't end a row of failures. A first turn lasts a second longer than
  the first fill took, and what a turn didn't settle is searched afresh in a longer one.
- If the first fill was saved, a first turn lasts a second. Until a solver has sent a fill, a dead end
  or `none`, that doubles with each turn that runs out, up to a second more than `--piece-time`.
- The built-in solver seeks out a job's favorites: the words above the lowest score that at least ten
  times as many words have as beat. If there's no such score, it seeks out none.
- Each fill's being the best is a question with a second look of its own, and so is "No other fill
  differs enough". A look is taken as soon as its question is ruled out, and isn't tried again.
- A valid fill that's no better, or that's too like another, still counts among those that were
  found. A word that's left out of a job for being weak doesn't make a fill wrong.
- A saved fill is skipped if it breaks rule 1 today. It needs exactly one line for each slot, even a
  theme entry or one that its crossings spell out. A bad score makes an entry unreadable.
- Without scores, a saved fill that's too like one that was printed is skipped too, and doesn't count
  toward `--fills`. With scores it's ranked, since a better fill may push the other one out.
- Every saved fill that doesn't fit is reported, even past `--fills`. "No fills" is only for a file
  with no heading. A file that's named twice is read twice.
- In a saved file, space and direction marks around a line don't count, a heading's number is ASCII
  digits, and an entry is a line whose first word is `across`, `down`, `מאוזן` or `מאונך`.
- A saved file that isn't UTF-8 is bad input, unless it was only cut off inside its last character.
- After Ctrl-C, SIGTERM or SIGHUP, the command prints how far it got, and ends by that signal. It
  waits for the reader however long that takes. A Ctrl-C that comes 200 ms or more after the first
  signal ends it at once, and a further SIGTERM or SIGHUP doesn't.
- With `--from`, the files are read to their ends even after a signal, since the saved fills can't be
  printed without them. Without it, a signal ends the reading, and there's no summary.
