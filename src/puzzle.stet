// What counts as a fill, and when two fills differ enough. Solvers only propose: these checks
// decide.
import ./grid { Slot }
import ./hebrew { Letter, Word }
import ./word_list { WordList }

pub data Puzzle { square_count: Size, slots: List<Slot>, words: Frozen<WordList> }

// A letter for each white square, so entries can't disagree where they cross.
pub type Fill = List<Letter>

pub spec fn entry_in(slot: Slot, fill: [Letter]) -> [Letter] {
  slot.squares.map(square => fill.get(square) else 0)
}

pub spec fn are_entries(words: [Word], puzzle: Puzzle, fill: [Letter]) -> Bool {
  words.size == puzzle.slots.size
    and every at in 0..puzzle.slots.size { words[at] == entry_in(puzzle.slots[at], fill) }
}

// A slot holds its theme entry if it has one, and otherwise a listed word.
pub spec fn may_hold(words: WordList, slot: Slot, word: [Letter]) -> Bool {
  if slot.theme is some(theme) { word == theme.word } else { words.has(word) }
}

pub spec fn is_fill(puzzle: Puzzle, fill: [Letter]) -> Bool {
  fill.size == puzzle.square_count
    and (every slot in puzzle.slots { may_hold(puzzle.words, slot, entry_in(slot, fill)) })
    and every later in 0..puzzle.slots.size {
      every earlier in 0..later {
        entry_in(puzzle.slots[earlier], fill) != entry_in(puzzle.slots[later], fill)
      }
    }
}

// How many entries of `fill` are nowhere in `other`. Moving a word to another slot isn't a change.
pub spec fn changes(puzzle: Puzzle, fill: [Letter], other: [Letter]) -> Int {
  puzzle.slots.count(slot => {
    not puzzle.slots.any(place => entry_in(place, other) == entry_in(slot, fill))
  })
}

// Neither fill repeats a word, so each has as many entries of its own as the other has.
pub proof fn changes_are_mutual(puzzle: Puzzle, fill: [Letter], other: [Letter]) {
  require is_fill(puzzle, fill), is_fill(puzzle, other)

  claim changes(puzzle, fill, other) == changes(puzzle, other, fill)

  ours = puzzle.slots.map(slot => entry_in(slot, fill))
  theirs = puzzle.slots.map(slot => entry_in(slot, other))
  shared_at_most(ours, theirs)
  shared_at_most(theirs, ours)

  // So they share the same number of entries, and each one's changes are the rest of its entries.
  changes_by_entries(puzzle, fill, other)
  changes_by_entries(puzzle, other, fill)  // The same, the other way round.
}

proof fn changes_by_entries(puzzle: Puzzle, fill: [Letter], other: [Letter]) {
  spec ours = puzzle.slots.map(slot => entry_in(slot, fill))
  spec theirs = puzzle.slots.map(slot => entry_in(slot, other))
  claim changes(puzzle, fill, other) == ours.size - ours.count(word => theirs.has(word))
}

proof fn shared_at_most(ours: [[Letter]], theirs: [[Letter]]) {
  require ours.all_distinct(word => word)

  claim ours.count(word => theirs.has(word)) <= theirs.count(word => ours.has(word))

  pigeonhole(
    ours.filter(word => theirs.has(word)),
    word => word,
    theirs.filter(word => ours.has(word)),
  )
}

pub fn entry(slot: Slot, fill: [Letter]) -> Word {
  claim result == entry_in(slot, fill)

  slot.squares.map(square => fill[square])
}

pub fn Puzzle.entries(self, fill: [Letter]) -> List<Word> {
  claim are_entries(result, self, fill)

  @slots.map(slot => entry(slot, fill))
}

pub fn Puzzle.accepts(self, fill: [Letter]) -> Bool {
  claim result == is_fill(self, fill)

  fill.size == @square_count and @first_flaw(fill) is none
}

pub table Flaw | text: Str {
  not_theme    | "isn't the theme entry"
  not_listed   | "isn't a listed word that --min-score allows"
  repeated     | "repeats another entry"
}

// The place in `slots` of the first entry that keeps these letters from being a fill, and its flaw.
pub fn Puzzle.first_flaw(self, fill: [Letter]) -> (Size, Flaw)? {
  require fill.size == @square_count

  claim (result is none) == is_fill(self, fill)

  entries = @entries(fill)
  for at, slot in @slots {
    word = entries[at]
    if slot.theme is some(theme) and word != theme.word { return (at, :not_theme) }
    if slot.theme is none and not @words.has(word) { return (at, :not_listed) }
    if entries[..at].has(word) { return (at, :repeated) }
  }

  none
}

pub type Percent = Int where 1 <= it <= 100

// How many changes it takes to replace that share of the entries outside the theme.
pub fn Puzzle.changes_for(self, share: Percent) -> Size {
  spec open_slots = @slots.count(slot => slot.theme is none)
  claim result >= 1 and result * 100 >= open_slots * share
  claim result == 1 or (result - 1) * 100 < open_slots * share

  max((@slots.count(slot => slot.theme is none) * share).ceil_div(100), 1)
}
