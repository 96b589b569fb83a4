import ./region { Region }
import ./samples { Sample, limit, puzzle_of }

fn cut_of(grid: Str, words: Str) -> Limit? {
  small = puzzle_of(grid, words)
  :open(bounds) = narrowing.narrow(small, Region {}) else panic("it isn't stuck")
  choose_cut(small, bounds)
}

test "the cut is on the crossing that the fewest pairs fit, and evens out the halves" {
  // Five pairs cross at the start of the top row, and three at its end.
  expect cut_of("...\n.#.\n.#.\n.##", "אבג גבד דבא אאאא גאאא דאאא דבבב דגגג") == limit(2, "אד")

  // Alef has four pairs, and bet and gimel have one each.
  expect cut_of("..\n.#", "אב אג בא גא") == limit(0, "א")
}

test "a square outside the crossings is cut last, and a single fill isn't cut" {
  expect cut_of("..\n.#\nacross 1 1 אב", "אג אד") == limit(2, "ג")
  expect cut_of("..\n.#\nacross 1 1 אב", "אג") is none
}

test "each half of a cut has some of the square's letters" (sample: Sample) {
  small = sample.puzzle()
  :open(bounds) = narrowing.narrow(small, Region {}) else return
  if choose_cut(small, bounds) is some(cut) {
    expect bounds[cut.square].overlaps(cut.letters)
    expect bounds[cut.square].overlaps(cut.letters.complement())
  } else {
    expect bounds.all(it => it.count() == 1)
  }
}
