# Notes

## Open questions about the spec
- **Does a theme entry have to be in the word list?** Theme entries are often names or phrases that
  no list has, so here they don't. Every other entry does.
- **Which outside solvers?** The spec names none. Here a solver is any program that reads a piece
  and answers in a few lines of text, and one comes with the command. A SAT solver would need an
  adapter.
- **Is a solver believed when it says that a piece has no fill?** Yes, since checking that is as
  much work as finding it. A fill is always checked.
- **How different is "enough"?** Here, 30% of the entries other than the theme have to be words that
  the other fill doesn't have anywhere. The columnist can choose another share.

## Rules that must always hold
1. Every fill that I get keeps my theme entries, uses only listed words, and repeats none.
2. A final letter is the same letter as its ordinary form, in crossings and in repeats.
3. Any two fills that I get differ enough to be worth comparing.
4. Splitting a piece loses no possible fill, and puts none in two pieces.
5. Narrowing never throws away a word that some fill could use.
6. My grid is called impossible only when every piece has been ruled out.
7. A solver that runs out of time, or crashes, rules out nothing by that.
