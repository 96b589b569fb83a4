import random
import ./samples { Sample, letters, model_changes, puzzle_of }

test "moving words around changes nothing" {
  index = FillIndex.new(puzzle_of("..\n..", ""), [letters("אב גה"), letters("אג בד")])
  expect index.first_too_like(letters("אב גד"), each(1, 2)) == 1
  expect index.first_too_like(letters("אב גד"), 3) == 0
}

test "the index finds the fill that comparing each one does" (sample: Sample, seed: u32) {
  small = sample.puzzle()
  var rng = random.new(seed), fills = sample.all_fills()
  rng.shuffle(edit fills)
  indexed = fills.first_items(rng.below(8))
  index = FillIndex.new(small, indexed)
  for fill in fills {
    min_changes = rng.between(1, small.slots.size)
    expect index.first_too_like(fill, min_changes)
      == indexed.find_where(other => model_changes(small, fill, other) < min_changes)
  }
}
