// The facts about counting and sorting scores that reach.stet's proofs rest on. None of this runs.
part of reach

// A fill repeats no word, so each of its scores is that of a different one.
proof fn draws_on_words(puzzle: Puzzle, fill: [Letter], words: [Word]) {
  require is_fill(puzzle, fill)
  require every slot in puzzle.slots { slot.theme is not none or words.has(entry_in(slot, fill)) }

  spec supply = words.map(word => Int(puzzle.words.score(word) else 0))
  claim is_drawn_from(slot_scores(puzzle.slots, puzzle.words, fill), supply)

  open = puzzle.slots.filter(slot => slot.theme is none)
  pigeonhole(open, slot => entry_in(slot, fill), words)
  prove every level: Int {
    slot_scores(puzzle.slots, puzzle.words, fill).count(it => it > level)
      <= supply.count(it => it > level)
  } by {
    pigeonhole(
      open.filter(slot => Int(puzzle.words.score(entry_in(slot, fill)) else 0) > level),
      slot => entry_in(slot, fill),
      words.filter(word => Int(puzzle.words.score(word) else 0) > level),
    )
  }
}

proof fn top_of_supply_is_best(scores: [Int], supply: [Int]) {
  require is_drawn_from(scores, supply)

  spec unused = supply.size - scores.size
  claim every at in 0..scores.size { scores.sorted()[at] <= supply.sorted()[unused + at] } by {
    level = supply.sorted()[unused + at]
    low_and_high(scores, level)
    low_and_high(supply, level)
    place_by_count(scores.sorted(), at, level)
    place_by_count(supply.sorted(), unused + at, level)
  }
}

proof fn low_and_high(scores: [Int], level: Int) {
  claim scores.count(it => it <= level) + scores.count(it => it > level) == scores.size
}

// Sorting keeps each place at least as high, since no more of `high` are under any given score.
proof fn sorting_keeps_order(low: [Int], high: [Int]) {
  require low.size == high.size, every at in 0..low.size { low[at] <= high[at] }

  claim every at in 0..low.size { low.sorted()[at] <= high.sorted()[at] } by {
    fewer_are_low(low, high, high.sorted()[at])
    place_by_count(low.sorted(), at, high.sorted()[at])
    place_by_count(high.sorted(), at, high.sorted()[at])
  }
}

proof fn fewer_are_low(low: [Int], high: [Int], score: Int) {
  require low.size == high.size, every at in 0..low.size { low[at] <= high[at] }

  claim high.count(it => it <= score) <= low.count(it => it <= score)
}

proof fn place_by_count(scores: [Int], at: Int, score: Int) {
  require scores.is_sorted(), 0 <= at < scores.size

  claim (scores[at] <= score) == (scores.count(it => it <= score) > at)
}
