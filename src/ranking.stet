// Every fill that has been found for a scored list, and the ones that would be printed.
import ./goal { scores_in }
import ./puzzle { Fill, Puzzle, changes, changes_are_mutual, is_fill }
import ./search { are_varied }

type Found { fill: Fill, scores: List<Int> }

pub type Ranking {
  pub readonly puzzle: Puzzle,
  pub readonly min_changes: Size,
  found: List<Found> = [],  // Best first, and oldest first among those that tie.
  seen: Set<Fill> = Set(),
}
  claim every it in @found { is_fill(@puzzle, it.fill) }

pub fn Ranking.new(take puzzle: Puzzle, min_changes: Size) -> Ranking {
  Ranking { puzzle, min_changes }
}

// Returns true if the fill is better than any before it.
pub fn Ranking.add(edit self, fill: Fill) -> Bool {
  proved require is_fill(@puzzle, fill)

  if not @seen.add(fill) { return false }
  scores = goal.scores(@puzzle, fill)
  at = @found.partition_point(it => it.scores >= scores)
  @found.insert(at, Found { fill, scores })
  at == 0
}

// The best fill, and then each time the best that differs enough from those before it.
pub fn Ranking.best(self, count: Int) -> List<Fill> {
  claim every fill in result { is_fill(@puzzle, fill) }
  claim are_varied(@puzzle, result, @min_changes)

  var chosen = List<Fill>()
  for Found { fill, .. } in @found {
    if chosen.size >= count { break }
    if chosen.all(other => @puzzle.count_changes(fill, other) >= @min_changes) { chosen.push(fill) }
  }

  chosen
}
