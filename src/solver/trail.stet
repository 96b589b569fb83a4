// The letters that each square has left, and why it lost the others. Tracing a contradiction back
// through those reasons gives a dead end that names only the assumptions at fault.
import /src/grid { Square }
import /src/letter_set { LetterSet, all_letters, no_letters }
import /src/region { Limit, Region }

pub type Cause =
  | assumed                  // It's a limit of the piece, or a guess.
  | narrowed(slot: Int)      // No candidate of this slot had the other letters.
  | avoided(Frozen<Region>)  // The other letters would have completed this dead end.
  // Only words that are too weak had the other letters, given the weak entries that this implies.
  | outscored(slot: Int, reason: Frozen<Region>)

// Limits that all hold now, and that no fill meets.
pub data Contradiction { state: Region }

pub data Change { limit: Limit, before: LetterSet, cause: Cause }

pub type Trail { pub readonly letters: List<LetterSet>, pub readonly changes: List<Change> = [] }

pub fn Trail.new(take letters: List<LetterSet>) -> Trail { Trail { letters } }

pub fn Trail.holds(self, limit: Limit) -> Bool { @letters[limit.square].is_within(limit.letters) }

pub fn Trail.allows(self, limit: Limit) -> Bool { @letters[limit.square].overlaps(limit.letters) }

pub fn Trail.impose(edit self, limit: Limit, take cause: Cause) {
  if @holds(limit) { return }
  before = @letters[limit.square]
  @changes.push(Change { limit, before, cause })
  @letters[limit.square] = before.intersection(limit.letters)
}

// Rules out `last`, which is the only limit of the dead end that doesn't hold yet.
pub fn Trail.avoid(edit self, last: Limit, take dead_end: Frozen<Region>) {
  @impose(Limit { square: last.square, letters: last.letters.complement() }, :avoided(dead_end))
}

pub fn Trail.undo_to(edit self, change_count: Int) {
  while @changes.size > change_count and @changes.pop() is some(change) {
    @letters[change.limit.square] = change.before
  }
}

// What these squares hold now.
pub fn Trail.state_of(self, squares: [Square]) -> Region {
  Region { limits: squares.map(square => Limit { square, letters: @letters[square] }) }
}

// Returns the assumptions that make every limit of `state` hold, oldest first.
pub fn Trail.explain(self, state: Region, slots: [List<Square>]) -> Region {
  // For each square, the letters whose loss has yet to be explained.
  var unexplained = List.filled(@letters.size, no_letters), assumptions = List<Limit>()
  for limit in state.limits { ask_why(edit unexplained, limit) }
  for Change { limit, before, cause } in reverse @changes {
    if not before.without(limit.letters).overlaps(unexplained[limit.square]) { continue }
    match cause {
      :assumed => {
        // An assumption also accounts for letters that were gone before it. Narrowing doesn't.
        unexplained[limit.square] = unexplained[limit.square].intersection(limit.letters)
        assumptions.push(limit)
      }
      :narrowed(slot) => ask_about_others(edit unexplained, slots[slot], limit.square)
      :outscored(slot, reason) => {
        ask_about_others(edit unexplained, slots[slot], limit.square)
        for other in reason.limits { ask_why(edit unexplained, other) }
      }
      :avoided(dead_end) => for other in dead_end.limits {
        if other.square != limit.square or before.is_within(other.letters) {
          ask_why(edit unexplained, other)
        }
      }
    }
  }

  assumptions.reverse()
  Region { limits: assumptions }
}

fn ask_about_others(edit unexplained: [LetterSet], slot: [Square], narrowed: Square) {
  for square in slot {
    if square != narrowed { unexplained[square] = all_letters }
  }
}

fn ask_why(edit unexplained: [LetterSet], limit: Limit) {
  unexplained[limit.square] = unexplained[limit.square].union(limit.letters.complement())
}
