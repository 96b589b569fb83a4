// What makes one fill better than another. Their scores are sorted from the lowest up, and compared
// as lists are: at the first difference.
import ./grid { Slot }
import ./hebrew { Letter, Word }
import ./puzzle { Puzzle, entry_in, is_fill }
import ./word_list { Score, WordList, top_score }

// The least that a fill's sorted scores may be. So `[]` takes any fill, `[90]` takes one with
// nothing under 90, and `[45, 51]` takes one that's better than 45, 50.
pub type Goal = List<Int>

// The scores of the entries outside the theme, from the lowest up.
pub spec fn scores_in(puzzle: Puzzle, fill: [Letter]) -> [Int] {
  slot_scores(puzzle.slots, puzzle.words, fill).sorted()
}

pub spec fn slot_scores(slots: [Slot], words: WordList, fill: [Letter]) -> [Int] {
  slots
    .filter(slot => slot.theme is none)
    .map(slot => Int(words.score(entry_in(slot, fill)) else 0))
}

pub spec fn is_better(puzzle: Puzzle, fill: [Letter], other: [Letter]) -> Bool {
  scores_in(puzzle, fill) > scores_in(puzzle, other)
}

pub spec fn is_wanted(puzzle: Puzzle, goal: [Int], fill: [Letter]) -> Bool {
  is_fill(puzzle, fill) and scores_in(puzzle, fill) >= goal
}

pub fn scores(puzzle: Puzzle, fill: [Letter]) -> List<Int> {
  claim result == scores_in(puzzle, fill)

  scores_of(puzzle.slots, puzzle.words, fill)
}

pub fn scores_of(slots: [Slot], words: WordList, fill: [Letter]) -> List<Int> {
  claim result == slot_scores(slots, words, fill).sorted()

  open_slots(slots).map(slot => Int(score_in(words, slot, fill))).sorted()
}

pub fn open_slots(slots: [Slot]) -> List<Slot> { slots.filter(slot => slot.theme is none) }

fn score_in(words: WordList, slot: Slot, fill: [Letter]) -> Score {
  words.score(puzzle.entry(slot, fill)) else panic("a checked fill has only listed words")
}

// A word's score as a solver is told it. It can't tell the theme from the rest, but an entry with
// the top score never decides whether a goal is met.
pub fn score_for_solver(puzzle: Puzzle, word: Word) -> Score {
  if puzzle.slots.any(slot => slot.theme is some(theme) and theme.word == word) { return top_score }
  puzzle.words.score(word) else panic("a board has only theme entries and listed words")
}

// The goal that just the better fills meet.
pub fn beating(scores: [Int]) -> Goal {
  claim every others: [Int] {
    if others.size == scores.size { (others >= result) == (others > scores) }
  }

  highest = scores.last() else return [top_score + 1]
  scores[..scores.size - 1] + [highest + 1]
}

// The puzzle without the words that are too weak for any fill that meets the goal.
pub fn without_weak_words(puzzle: Puzzle, goal: Goal) -> Puzzle {
  claim every fill: [Letter] {
    if is_wanted(puzzle, goal, fill) { is_wanted(result, goal, fill) }
  }

  lowest = goal.first() else return puzzle
  strong = Puzzle { ..puzzle, words: word_list.at_least(puzzle.words, lowest) }
  prove every fill: [Letter] {
    if is_wanted(puzzle, goal, fill) { is_wanted(strong, goal, fill) }
  } by {
    keeps_wanted_fill(puzzle, strong, goal, fill)
  }

  strong
}

// Whether a solver has to know the scores to meet the goal. If the goal has only a lowest score,
// any fill without the weak words meets it.
pub fn needs_scores(goal: Goal) -> Bool { goal.size > 1 }

proof fn keeps_wanted_fill(puzzle: Puzzle, strong: Puzzle, goal: [Int], fill: [Letter]) {
  require goal.size > 0, is_wanted(puzzle, goal, fill)
  require strong.slots == puzzle.slots, strong.square_count == puzzle.square_count
  require word_list.is_cut_at(strong.words, puzzle.words, goal[0])

  claim is_wanted(strong, goal, fill)

  // The fill's lowest score is at least the goal's, so the cut takes none of its words.
  unsorted = slot_scores(puzzle.slots, puzzle.words, fill)
  prove slot_scores(strong.slots, strong.words, fill) == unsorted
}
