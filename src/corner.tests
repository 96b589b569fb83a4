import ./samples { Sample, puzzle_of, sequences }

fn names(slots: [Slot]) -> List<Text> { slots.map(slot => slot.name()) }

fn has_no_fill(small: Puzzle) -> Bool {
  not sequences(small.square_count).any(fill => small.accepts(fill))
}

fn corner_of(small: Puzzle, is_impossible: fn(Puzzle) -> Bool) -> List<Slot> {
  corner = smallest_impossible(Search.new(small, 1, 1s), part => {
    if is_impossible(part) { Search.new(part, 1, 1s) } else { none }
  })

  corner.puzzle.slots
}

test "an impossible corner has no fill, and would have one without any of its slots" (
  sample: Sample,
) {
  small = sample.puzzle()
  if not sample.all_fills().is_empty() { return }
  slots = corner_of(small, has_no_fill)
  expect has_no_fill(Puzzle { ..small, slots })
  for left_out in slots {
    expect not has_no_fill(Puzzle { ..small, slots: slots.filter(slot => slot != left_out) })
  }
}

test "a slot stays in the corner unless the others are known to be impossible" {
  small = puzzle_of("..#...", "אב")
  expect names(corner_of(small, has_no_fill)) == ["across 1 4"]
  expect corner_of(small, _ => false) == small.slots
}

test "the hardest corner is around the slot that was stuck most, or else the tightest" {
  var search = Search.new(puzzle_of("..#...\n.####.", "אב אג בא גב אאא"), 1, 1s)
  expect names(hardest(search)) == ["across 1 4", "down 1 6"]
  search.add_stuck(2, 5)
  expect names(hardest(search)) == ["across 1 1", "down 1 1"]
}

test "a theme entry isn't the hardest just because it has one candidate" {
  search = Search.new(puzzle_of("..#...\nacross 1 1 אב", "אאא בבב"), 1, 1s)
  expect names(hardest(search)) == ["across 1 4"]
}
