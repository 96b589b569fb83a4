import ./samples { Sample, limit, puzzle_of }

fn candidates(puzzle: Puzzle, slot: Slot, bounds: [LetterSet]) -> List<Word> {
  var words = List<Word>()
  each_candidate(puzzle, slot, bounds, word => words.push(word))
  words
}

test "a theme entry narrows the slots that it doesn't cross, through those that it does" {
  hook = puzzle_of("...\n.##\n..#\nacross 1 1 שיר", "שמש שלג בית גן תה שם אב")
  :open(bounds) = narrow(hook, Region {}) else panic("it has a fill")
  expect hook.slots.map(slot => candidates(hook, slot, bounds).map(word => hebrew.write(word)))
    == [["שיר"], ["גנ", "שמ"], ["שמש", "שלג"]]
}

test "a slot with no candidate is named" {
  expect narrow(puzzle_of("..#...", "אב"), Region {}) == :stuck(1)
  piece = Region { limits: [limit(0, "ב")] }
  expect narrow(puzzle_of("..", "אב"), piece) == :stuck(0)
}

test "every fill's words stay, and every letter that stays is in a candidate" (sample: Sample) {
  small = sample.puzzle()
  fills = sample.all_fills()
  :open(bounds) = narrow(small, Region {}) else {
    expect fills.is_empty()
    return
  }

  for slot in small.slots {
    words = candidates(small, slot, bounds)
    expect fills.all(fill => words.has(puzzle.entry(slot, fill)))
    for at, square in slot.squares {
      expect bounds[square] == LetterSet.of(words.map(word => word[at]))
    }
  }
}
