import ./samples { Sample, letters, puzzle_of, sequences }

test "a fill keeps the theme, uses listed words and repeats none" {
  themed = puzzle_of("..\n..\nacross 1 1 גד", "גן דם נם גג דג בד בן")
  expect themed.accepts(letters("גד נמ"))      // The theme isn't listed, and the finals cross.
  expect not themed.accepts(letters("בד נמ"))  // The theme is lost.
  expect not themed.accepts(letters("גד גמ"))  // גם isn't listed.
  expect not themed.accepts(letters("גד נ")) and not themed.accepts(letters("גד נמ א"))
  expect not puzzle_of("..\n..", "אב בא").accepts(letters("אב בא"))
}

test "the first entry that spoils a fill is named, with its flaw" {
  themed = puzzle_of("..#..#..\nacross 1 4 גד", "אב בא גד")
  expect themed.first_flaw(letters("אב גד בא")) is none
  expect themed.first_flaw(letters("אא בא בא")) == (0, :not_listed)
  expect themed.first_flaw(letters("אב בא אא")) == (1, :not_theme)
  expect themed.first_flaw(letters("אב גד גד")) == (2, :repeated)
}

test "a word with a final letter repeats the same word without one" {
  pair = puzzle_of("..#..", "גן גנ אב")
  expect not pair.accepts(letters("גן גנ")) and pair.accepts(letters("גן אב"))
}

test "the check accepts what the model does" (sample: Sample) {
  small = sample.puzzle()
  expect sequences(small.square_count).filter(fill => small.accepts(fill)) == sample.all_fills()
}

test "the share is of the entries outside the theme, rounded up" {
  expect puzzle_of("...\n...", "").changes_for(30) == 2
  expect puzzle_of("...\n...\nacross 1 1 אבג", "").changes_for(100) == 4
  expect puzzle_of("..\nacross 1 1 אב", "").changes_for(30) == 1
}
