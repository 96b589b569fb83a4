// Finds the corner that defeated a search, as some of the puzzle's slots in their order.
import ./grid { Slot }
import ./narrowing
import ./puzzle { Puzzle }
import ./search { Search }

// For an impossible grid, returns the search of some slots that can't be filled even without the
// rest. It tries leaving out ever smaller groups, and keeps any group unless `rule_out` returns a
// search that has ruled out the others.
pub fn smallest_impossible(search: Search, rule_out: fn(Puzzle) -> Search?) -> Search {
  var corner = copy search, kept = most_suspect_first(search), group_size = kept.size
  while group_size > 1 {
    group_size = min(group_size, kept.size).ceil_div(2)
    var end = kept.size
    while end > 0 {
      start = max(end - group_size, 0)
      rest = kept[..start] + kept[end..]
      if not rest.is_empty() and rule_out(part_of(search.puzzle, rest)) is some(smaller) {
        (corner, kept) = (smaller, rest)
      }

      end = start
    }
  }

  corner
}

fn part_of(puzzle: Puzzle, kept: [Int]) -> Puzzle {
  Puzzle { ..puzzle, slots: kept.sorted().map(at => puzzle.slots[at]) }
}

// Orders the slots by how often they were stuck, and then by how near they are to the worst one.
fn most_suspect_first(search: Search) -> List<Int> {
  slots = search.puzzle.slots
  var order: List<Int> = [worst_slot(search)], reached = 0
  while reached < order.size {
    for at, slot in slots {
      if shares_a_square(slot, slots[order[reached]]) { order.push_unique(at) }
    }

    reached += 1
  }

  for at in 0..slots.size { order.push_unique(at) }
  order.sorted_by(at => -search.stuck_counts[at])
}

// For an undecided search, returns the slot that was stuck most often and those that cross it.
pub fn hardest(search: Search) -> List<Slot> {
  worst = search.puzzle.slots[worst_slot(search)]
  search.puzzle.slots.filter(slot => shares_a_square(slot, worst))
}

// A solver needn't say where it was stuck, so a tie goes to the open slot with the fewest
// candidates.
fn worst_slot(search: Search) -> Int {
  slots = search.puzzle.slots
  List
      .filled_by(slots.size, at => at)
      .min_by(
        at => (
          -search.stuck_counts[at],
          slots[at].theme is not none,
          candidate_count(search, slots[at]),
        )
      )
    else panic("a grid has a slot")
}

fn candidate_count(search: Search, slot: Slot) -> Int {
  var count = 0
  if search.pieces.first() is some(piece) {
    narrowing.each_candidate(search.puzzle, slot, piece.bounds, _ => count += 1)
  }

  count
}

fn shares_a_square(slot: Slot, other: Slot) -> Bool {
  slot.squares.any(square => other.squares.has(square))
}
