import ./samples { Sample, letters, model_entries, puzzle_of }

test "a fill's entries, pasted into the empty grid, are that fill" (sample: Sample) {
  small = sample.puzzle()
  grid = Grid.parse(sample.shape.text)
  rows = sample.shape.text.lines()[..grid.rows]
  for fill in sample.all_fills() {
    entries = fill_text(grid, small.words, 1, fill).lines()[1 + grid.rows..]
    pasted = Grid.parse((rows + entries).join("\n"))
    expect pasted.slots.filter_map(slot => slot.theme?.word) == model_entries(small, fill)
  }
}

test "each row of a picture has a right-to-left mark at both ends" {
  rows = "#..\n..#"
  words = puzzle_of(rows, "גן דם גם").words
  expect fill_text(Grid.parse(rows), words, 2, letters("גנ דמ")).replace("\u{200f}", "|") == """
    Fill 2
    |# ג נ|
    |ד מ #|
    across 1 2 גן
    across 2 1 דם
    down 1 2 גם


    """
}
