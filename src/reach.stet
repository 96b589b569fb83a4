// Whether a piece could have a fill that meets a goal, judging by its candidates' scores alone.
part reach_lemmas

import ./goal { Goal, is_wanted, open_slots, slot_scores }
import ./hebrew { Letter, Word }
import ./letter_set { LetterSet }
import ./narrowing { ScoredWord }
import ./puzzle { Puzzle, entry_in, is_fill }
import ./region { is_within }

// Whether the goal would be met if each slot could have its best candidate. No word may repeat, so
// the scores also can't pass those of the best words that there are.
pub fn is_in_reach(puzzle: Puzzle, goal: Goal, bounds: [LetterSet]) -> Bool {
  claim every fill: [Letter] {
    if is_wanted(puzzle, goal, fill) and is_within(fill, bounds) { result }
  }

  if goal.is_empty() { return true }
  slots = open_slots(puzzle.slots)
  words = narrowing.usable_words(puzzle, bounds)
  scored = words.map(word => ScoredWord { word, score: puzzle.words.score(word) else 0 })
  supply = scored.map(it => it.score)
  best = slots.map(slot => narrowing.best_score(scored, slot, bounds))
  prove every fill: [Letter] {
    if is_fill(puzzle, fill) and is_within(fill, bounds) {
      is_bounded_by(slot_scores(puzzle.slots, puzzle.words, fill), best, supply)
    }
  } by {
    draws_on_words(puzzle, fill, words)
  }

  could_meet(goal, best, supply)
}

// Each score is at most its slot's best, and the supply has as many that reach any level.
spec fn is_bounded_by(scores: [Int], best: [Int], supply: [Int]) -> Bool {
  scores.size == best.size
    and (every at in 0..scores.size { scores[at] <= best[at] })
    and is_drawn_from(scores, supply)
}

spec fn is_drawn_from(scores: [Int], supply: [Int]) -> Bool {
  scores.size <= supply.size and every level: Int {
    scores.count(it => it > level) <= supply.count(it => it > level)
  }
}

fn could_meet(goal: Goal, best: [Int], supply: [Int]) -> Bool {
  claim every scores: [Int] {
    if is_bounded_by(scores, best, supply) and scores.sorted() >= goal { result }
  }

  if supply.size < best.size { return false }
  (by_slot, by_word) = (best.sorted(), supply.sorted())
  unused = supply.size - best.size
  ceiling = List.filled_by(best.size, at => min(by_slot[at], by_word[unused + at]))
  prove every scores: [Int] {
    if is_bounded_by(scores, best, supply) and scores.sorted() >= goal { ceiling >= goal }
  } by {
    sorting_keeps_order(scores, best)
    top_of_supply_is_best(scores, supply)
  }

  ceiling >= goal
}
