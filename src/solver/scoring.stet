// What a job's goal implies, judging by the scores that each slot has left. These are only sums,
// and it's State that acts on them.
import /src/goal { Goal }
import /src/letter_set { LetterSet }
import /src/word_list { Score }
import ./favorites { Favorites }

// The scores of one slot's candidates. Each function here takes a span for each slot.
pub data Span { worst: Score, best: Score }

// The slot can't hold a word that scores under `score`, because the `weaker` slots have to.
pub data Floor { slot: Int, score: Int, weaker: List<Int> }

// The goal can't be met, and these slots' weak candidates are to blame.
pub data OutOfReach { slots: List<Int> }

// The goal allows only so many weak entries. Once that many slots have nothing better left, the
// others have to do without words that are as weak. Returns the floors that would take a word away.
pub fn floors(goal: Goal, spans: [Span]) -> List<Floor> {
  require not goal.is_empty()

  weakest_first = List.filled_by(spans.size, slot => slot).sorted_by(slot => spans[slot].best)
  var matched = 0, raised = List<Floor>()
  while matched < goal.size - 1 and spans[weakest_first[matched]].best == goal[matched] {
    matched += 1
  }

  if spans[weakest_first[matched]].best < goal[matched] {
    fail OutOfReach { slots: weakest_first[..matched + 1] }
  }

  for at, slot in weakest_first {
    score = goal[min(at, matched)]
    if spans[slot].worst >= score { continue }
    weaker = weakest_first[..goal.partition_point(it => it < score)]
    raised.push(Floor { slot, score, weaker })
  }

  raised
}

// A favorite may be the best candidate of many slots, and only one of them can have it. This fails
// if the goal is out of reach once that's counted, and then the tags are to blame as well.
pub fn count_favorites(goal: Goal, spans: [Span], favorites: Favorites, letters: [LetterSet]) {
  plain_score = favorites.plain_score
  weak = List.filled_by(spans.size, slot => slot).filter(slot => spans[slot].best < plain_score)
  strong = favorites.in_reach(letters)
  plain = List.filled(spans.size - weak.size - strong.size, Int(plain_score))
  if weak.map(slot => Int(spans[slot].best)).sorted() + plain + strong < goal {
    fail OutOfReach { slots: weak }
  }
}

// Whether the goal can't be met unless another favorite is placed.
pub fn needs_favorite(goal: Goal, spans: [Span], plain_score: Score) -> Bool {
  spans.map(span => Int(max(min(span.best, plain_score), span.worst))).sorted() < goal
}
