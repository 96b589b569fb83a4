// Every fill that has been found for a scored list, and the ones that would be printed.
import ./fill_index { FillIndex }
import ./goal { is_better, scores_in }
import ./puzzle { Fill, Puzzle, changes, changes_are_mutual, is_fill }
import ./search { are_varied }

type Found { fill: Fill, scores: List<Int> }

pub type Ranking {
  pub readonly puzzle: Puzzle,
  pub readonly min_changes: Size,
  // Best first, and oldest first among those that tie. An outside solver can find 100,000 in an
  // hour, so each is behind a pointer, which is quick to move.
  found: List<Frozen<Found>> = [],
  seen: Set<Fill> = Set(),
  pub readonly given: ProofOnly<List<Fill>> = proof_only([]),  // The fills that it began with.
}
  claim every it in @found {
    is_fill(@puzzle, it.fill) and it.scores == scores_in(@puzzle, it.fill)
  }
  claim every later in 0..@found.size {
    every earlier in 0..later { @found[earlier].scores >= @found[later].scores }
  }
  claim every fill in @seen {
    any it in @found { it.fill == fill }
  }
  claim every fill in @given { @seen.has(fill) }

// The given fills count as found first, so they win ties.
pub fn Ranking.new(take puzzle: Puzzle, min_changes: Size, given: [Fill] = []) -> Ranking {
  claim identical(result.puzzle, old puzzle) and result.min_changes == min_changes
  claim result.given == given

  var ranking = Ranking { puzzle, min_changes }
  for fill in given { _ = ranking.add(fill) }
  ranking.given = proof_only(given)
  ranking
}

// Returns true if the fill is better than any before it.
// allow(slow-guard): The check reads just this fill's entries, as scoring it does anyway. It can't
// be a `proved require`, since the prover can't carry one into the closure that `race.run` calls.
pub fn Ranking.add(edit self, fill: Fill) -> Bool {
  require @puzzle.accepts(fill)

  claim every other: Fill {
    @seen.has(other) == (other == fill or (old @seen).has(other))
  }

  if not @seen.add(fill) { return false }
  scores = goal.scores(@puzzle, fill)
  at = @found.partition_point(it => it.scores >= scores)
  @found.insert(at, Frozen.of(Found { fill, scores }))
  at == 0
}

spec fn Ranking.displaces(self, chosen: Fill, fill: Fill) -> Bool {
  not is_better(@puzzle, fill, chosen)
    and (chosen == fill or changes(@puzzle, fill, chosen) < @min_changes)
}

// There's a first fill if there are any others, and none of them is better.
pub spec fn is_first_as_good(puzzle: Puzzle, fills: [Fill], others: [Fill]) -> Bool {
  every other in others { fills.size >= 1 and not is_better(puzzle, other, fills[0]) }
}

// The best fill, and then each time the best that differs enough from those before it.
pub fn Ranking.best(self, count: Int) -> List<Fill> {
  claim every fill in result { is_fill(@puzzle, fill) }
  claim are_varied(@puzzle, result, @min_changes)
  claim result.size <= max(count, 0)
  claim if count >= 1 { is_first_as_good(@puzzle, result, @given) }

  // A fill that was found is passed over only for one that's as good and too like it, or because
  // there are enough that are as good.
  claim every it in @found {
    (any other in result { @displaces(other, it.fill) })
      or (result.size >= count and every other in result { not is_better(@puzzle, it.fill, other) })
  }

  claim every later in 0..result.size {
    every earlier in 0..later { not is_better(@puzzle, result[later], result[earlier]) }
  }

  var chosen = List<Fill>(), index = FillIndex.new(@puzzle)
  for at, Found { fill, .. } in @found {
    invariant identical(index.puzzle, @puzzle) and index.fills == chosen
    invariant chosen.size <= max(count, 0)
    invariant if at == 0 { chosen.is_empty() } else { chosen.first() == @found[0].fill }
    invariant every other in chosen {
      every later in at..@found.size { scores_in(@puzzle, other) >= @found[later].scores }
    }

    invariant every it in @found[..at] {
      any other in chosen { @displaces(other, it.fill) }
    }

    invariant every later in 0..chosen.size {
      every earlier in 0..later { not is_better(@puzzle, chosen[later], chosen[earlier]) }
    }

    invariant every other in chosen { is_fill(@puzzle, other) }
    invariant are_varied(@puzzle, chosen, @min_changes)

    if chosen.size >= count { break }
    if index.first_too_like(fill, @min_changes) is not none { continue }
    prove every other in chosen { changes(@puzzle, other, fill) >= @min_changes } by {
      changes_are_mutual(@puzzle, fill, other)
    }

    index.add(fill)
    chosen.push(fill)
  }

  prove every it in @found { not is_better(@puzzle, it.fill, @found[0].fill) }
  chosen
}
