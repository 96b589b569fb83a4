// What makes one fill better than another. Their scores are sorted from the lowest up, and compared
// as lists are: at the first difference.
import ./grid { Slot }
import ./hebrew { Letter, Word }
import ./letter_set { LetterSet }
import ./narrowing
import ./puzzle { Puzzle, entry_in, is_fill }
import ./region { is_within }
import ./word_list { Score, WordList, top_score }

// The least that a fill's sorted scores may be. So `[]` takes any fill, `[90]` takes one with
// nothing under 90, and `[45, 51]` takes one that's better than 45, 50.
pub type Goal = List<Int>

// The scores of the entries outside the theme, from the lowest up.
pub spec fn scores_in(puzzle: Puzzle, fill: [Letter]) -> [Int] {
  slot_scores(puzzle.slots, puzzle.words, fill).sorted()
}

spec fn slot_scores(slots: [Slot], words: WordList, fill: [Letter]) -> [Int] {
  slots
    .filter(slot => slot.theme is none)
    .map(slot => Int(words.score(entry_in(slot, fill)) else 0))
}

pub spec fn is_better(puzzle: Puzzle, fill: [Letter], other: [Letter]) -> Bool {
  scores_in(puzzle, fill) > scores_in(puzzle, other)
}

pub spec fn is_wanted(puzzle: Puzzle, goal: [Int], fill: [Letter]) -> Bool {
  is_fill(puzzle, fill) and scores_in(puzzle, fill) >= goal
}

pub fn scores(puzzle: Puzzle, fill: [Letter]) -> List<Int> {
  claim result == scores_in(puzzle, fill)

  scores_of(puzzle.slots, puzzle.words, fill)
}

pub fn scores_of(slots: [Slot], words: WordList, fill: [Letter]) -> List<Int> {
  claim result == slot_scores(slots, words, fill).sorted()

  open_slots(slots).map(slot => Int(score_in(words, slot, fill))).sorted()
}

fn open_slots(slots: [Slot]) -> List<Slot> { slots.filter(slot => slot.theme is none) }

fn score_in(words: WordList, slot: Slot, fill: [Letter]) -> Score {
  words.score(puzzle.entry(slot, fill)) else panic("a checked fill has only listed words")
}

// A word's score as a solver is told it. It can't tell the theme from the rest, but an entry with
// the top score never decides whether a goal is met.
pub fn score_for_solver(puzzle: Puzzle, word: Word) -> Score {
  if puzzle.slots.any(slot => slot.theme is some(theme) and theme.word == word) { return top_score }
  puzzle.words.score(word) else panic("a board has only theme entries and listed words")
}

// The goal that just the better fills meet.
pub fn beating(scores: [Int]) -> Goal {
  claim every others: [Int] {
    if others.size == scores.size { (others >= result) == (others > scores) }
  }

  highest = scores.last() else return [top_score + 1]
  scores[..scores.size - 1] + [highest + 1]
}

// The puzzle without the words that are too weak for any fill that meets the goal.
pub fn without_weak_words(puzzle: Puzzle, goal: Goal) -> Puzzle {
  claim every fill: [Letter] {
    if is_wanted(puzzle, goal, fill) { is_wanted(result, goal, fill) }
  }

  lowest = goal.first() else return puzzle
  strong = Puzzle { ..puzzle, words: word_list.at_least(puzzle.words, lowest) }
  prove every fill: [Letter] {
    if is_wanted(puzzle, goal, fill) { is_wanted(strong, goal, fill) }
  } by {
    keeps_wanted_fill(puzzle, strong, goal, fill)
  }

  strong
}

proof fn keeps_wanted_fill(puzzle: Puzzle, strong: Puzzle, goal: [Int], fill: [Letter]) {
  require goal.size > 0, is_wanted(puzzle, goal, fill)
  require strong.slots == puzzle.slots, strong.square_count == puzzle.square_count
  require word_list.is_cut_at(strong.words, puzzle.words, goal[0])

  claim is_wanted(strong, goal, fill)

  // The fill's lowest score is at least the goal's, so the cut takes none of its words.
  unsorted = slot_scores(puzzle.slots, puzzle.words, fill)
  prove slot_scores(strong.slots, strong.words, fill) == unsorted
}

// Whether the goal would be met if each slot could have its best candidate. No word may repeat, so
// the scores also can't pass those of the best words that there are.
pub fn is_in_reach(puzzle: Puzzle, goal: Goal, bounds: [LetterSet]) -> Bool {
  claim every fill: [Letter] {
    if is_wanted(puzzle, goal, fill) and is_within(fill, bounds) { result }
  }

  if goal.is_empty() { return true }
  slots = open_slots(puzzle.slots)
  words = narrowing.spare_words(puzzle, bounds)
  supply = words.map(word => Int(puzzle.words.score(word) else 0))
  best = slots.map(slot => narrowing.best_score(words, supply, slot, bounds))
  prove every fill: [Letter] {
    if is_fill(puzzle, fill) and is_within(fill, bounds) {
      is_bounded_by(slot_scores(puzzle.slots, puzzle.words, fill), best, supply)
    }
  } by {
    draws_on_words(puzzle, fill, words)
  }

  could_meet(goal, best, supply)
}

// Each score is at most its slot's best, and the supply has as many that reach any level.
spec fn is_bounded_by(scores: [Int], best: [Int], supply: [Int]) -> Bool {
  scores.size == best.size
    and (every at in 0..scores.size { scores[at] <= best[at] })
    and is_drawn_from(scores, supply)
}

spec fn is_drawn_from(scores: [Int], supply: [Int]) -> Bool {
  scores.size <= supply.size and every level: Int {
    scores.count(it => it > level) <= supply.count(it => it > level)
  }
}

fn could_meet(goal: Goal, best: [Int], supply: [Int]) -> Bool {
  claim every scores: [Int] {
    if is_bounded_by(scores, best, supply) and scores.sorted() >= goal { result }
  }

  if supply.size < best.size { return false }
  (by_slot, by_word) = (best.sorted(), supply.sorted())
  unused = supply.size - best.size
  ceiling = List.filled_by(best.size, at => min(by_slot[at], by_word[unused + at]))
  prove every scores: [Int] {
    if is_bounded_by(scores, best, supply) and scores.sorted() >= goal { ceiling >= goal }
  } by {
    sorting_keeps_order(scores, best)
    top_of_supply_is_best(scores, supply)
  }

  ceiling >= goal
}

// A fill repeats no word, so each of its scores is that of a different one.
proof fn draws_on_words(puzzle: Puzzle, fill: [Letter], words: [Word]) {
  require is_fill(puzzle, fill)
  require every slot in puzzle.slots { slot.theme is not none or words.has(entry_in(slot, fill)) }

  spec supply = words.map(word => Int(puzzle.words.score(word) else 0))
  claim is_drawn_from(slot_scores(puzzle.slots, puzzle.words, fill), supply)

  open = puzzle.slots.filter(slot => slot.theme is none)
  pigeonhole(open, slot => entry_in(slot, fill), words)
  prove every level: Int {
    slot_scores(puzzle.slots, puzzle.words, fill).count(it => it > level)
      <= supply.count(it => it > level)
  } by {
    pigeonhole(
      open.filter(slot => Int(puzzle.words.score(entry_in(slot, fill)) else 0) > level),
      slot => entry_in(slot, fill),
      words.filter(word => Int(puzzle.words.score(word) else 0) > level),
    )
  }
}

proof fn top_of_supply_is_best(scores: [Int], supply: [Int]) {
  require is_drawn_from(scores, supply)

  spec unused = supply.size - scores.size
  claim every at in 0..scores.size { scores.sorted()[at] <= supply.sorted()[unused + at] } by {
    level = supply.sorted()[unused + at]
    low_and_high(scores, level)
    low_and_high(supply, level)
    place_by_count(scores.sorted(), at, level)
    place_by_count(supply.sorted(), unused + at, level)
  }
}

proof fn low_and_high(scores: [Int], level: Int) {
  claim scores.count(it => it <= level) + scores.count(it => it > level) == scores.size
}

// Sorting keeps each place at least as high, since no more of `high` are under any given score.
proof fn sorting_keeps_order(low: [Int], high: [Int]) {
  require low.size == high.size, every at in 0..low.size { low[at] <= high[at] }

  claim every at in 0..low.size { low.sorted()[at] <= high.sorted()[at] } by {
    fewer_are_low(low, high, high.sorted()[at])
    place_by_count(low.sorted(), at, high.sorted()[at])
    place_by_count(high.sorted(), at, high.sorted()[at])
  }
}

proof fn fewer_are_low(low: [Int], high: [Int], score: Int) {
  require low.size == high.size, every at in 0..low.size { low[at] <= high[at] }

  claim high.count(it => it <= score) <= low.count(it => it <= score)
}

proof fn place_by_count(scores: [Int], at: Int, score: Int) {
  require scores.is_sorted(), 0 <= at < scores.size

  claim (scores[at] <= score) == (scores.count(it => it <= score) > at)
}
