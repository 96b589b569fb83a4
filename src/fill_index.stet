// Finds the fill that a new one is too like. Comparing each pair of thousands of fills takes
// minutes, so this looks up which fills have each word.
import ./hebrew { Letter, Word }
import ./puzzle { Fill, Puzzle, changes, entry_in }

pub type FillIndex {
  pub readonly puzzle: Puzzle,
  pub readonly fills: ProofOnly<List<Fill>> = proof_only([]),
  count: Size = 0,
  holders: Map<Word, Set<Size>> = Map(),  // The places in `fills` of those that have each word.
}
  claim @count == @fills.size
  claim every word: [Letter] {
    every at: Size {
      is_listed(@holders, word, at) == (at < @count and has_entry(@puzzle, @fills[at], word))
    }
  }

spec fn is_listed(holders: Map<Word, Set<Size>>, word: [Letter], at: Size) -> Bool {
  holders.get(word) is some(places) and places.has(at)
}

spec fn has_entry(puzzle: Puzzle, fill: [Letter], word: [Letter]) -> Bool {
  puzzle.slots.any(place => entry_in(place, fill) == word)
}

pub fn FillIndex.new(take puzzle: Puzzle, fills: [Fill] = []) -> FillIndex {
  claim identical(result.puzzle, old puzzle) and result.fills == fills

  var index = FillIndex { puzzle }
  for fill in fills { index.add(fill) }
  index
}

pub fn FillIndex.add(edit self, fill: Fill) {
  claim @fills == old @fills + [fill]

  list_under(edit @holders, @puzzle.entries(fill), @count)
  @count += 1
  @fills = proof_only(@fills + [fill])
}

fn list_under(edit holders: Map<Word, Set<Size>>, words: [Word], place: Size) {
  claim every word: [Letter] {
    every at: Size {
      is_listed(holders, word, at)
        == (is_listed(old holders, word, at) or (at == place and words.has(word)))
    }
  }

  for done, entry in words {
    invariant every word: [Letter] {
      every at: Size {
        is_listed(holders, word, at)
          == (is_listed(old holders, word, at) or (at == place and words[..done].has(word)))
      }
    }

    holders.get_or_insert(entry, Set()).add(place)
  }
}

// The place of the first fill that this one has too few changes from.
pub fn FillIndex.first_too_like(self, fill: Fill, min_changes: Size) -> Size? {
  claim if result is some(at) {
    at < @fills.size and changes(@puzzle, fill, @fills[at]) < min_changes
  }

  claim every at in 0..(result else @fills.size) {
    changes(@puzzle, fill, @fills[at]) >= min_changes
  }

  var changed = List.filled(@count, Int(@puzzle.slots.size))
  for done, slot in @puzzle.slots {
    invariant changed.size == @count
    invariant every at in 0..@count {
      changed[at]
        == @puzzle.slots.size
          - done
          + @puzzle.slots[..done].count(
            it => not has_entry(@puzzle, @fills[at], entry_in(it, fill))
          )
    }

    if @holders.get(puzzle.entry(slot, fill)) is some(places) { count_down(edit changed, places) }
  }

  changed.find_where(count => count < min_changes)
}

fn count_down(edit counts: [Int], places: Set<Size>) {
  claim every at in 0..counts.size { counts[at] == (old counts)[at] - Int(places.has(at)) }

  for place in places {
    invariant every at in 0..counts.size {
      counts[at] == (old counts)[at] - Int(places.has(at) and not _rest.has(at))
    }

    counts[place] -= 1
  }
}
