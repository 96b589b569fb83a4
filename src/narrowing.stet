// Narrows each slot's candidates to the words that agree with some candidate of each crossing slot.
import ./grid { Slot }
import ./hebrew { Letter, Word }
import ./letter_set { LetterSet, all_letters, no_letters }
import ./puzzle { Puzzle, entry_in, is_fill, may_hold }
import ./region { Region, is_in, is_within }
import ./word_list { WordList }

pub type Narrowed =
  | open(List<LetterSet>)  // The letters that each square may still hold.
  | stuck(Size)            // This slot has no candidate left.

pub fn narrow(puzzle: Puzzle, piece: Region) -> Narrowed {
  // No fill of the piece is lost, so a stuck piece has none.
  claim every fill: [Letter] {
    if is_fill(puzzle, fill) and is_in(fill, piece) {
      result is :open(bounds) and is_within(fill, bounds)
    }
  }

  var bounds = List.filled(puzzle.square_count, all_letters)
  piece.tighten(edit bounds)

  // Each slot's pattern after it was last narrowed. It has nothing to add until that changes.
  var settled = List.filled(puzzle.slots.size, List<LetterSet>()), is_changing = true
  while is_changing {
    is_changing = false
    for at, slot in puzzle.slots {
      if pattern_of(slot, bounds) == settled[at] { continue }
      if not narrow_slot(puzzle, slot, edit bounds) { return :stuck(at) }
      settled[at] = pattern_of(slot, bounds)
      is_changing = true
    }
  }

  :open(bounds)
}

// Keeps only the letters that some candidate of the slot has. Returns false if it has no candidate.
fn narrow_slot(puzzle: Puzzle, slot: Slot, edit bounds: [LetterSet]) -> Bool {
  claim every fill: [Letter] {
    if may_hold(puzzle.words, slot, entry_in(slot, fill)) and is_within(fill, old bounds) {
      result and is_within(fill, bounds)
    }
  }

  pattern = pattern_of(slot, bounds)
  used = with_words_for(puzzle, slot, words => letters_used(words, pattern))
  if used.any(letters => letters.is_empty()) { return false }
  for at, square in slot.squares { bounds[square] = used[at] }
  true
}

// Lends `use` the words that the slot may hold, whatever crosses it: its theme entry if it has one,
// and otherwise the listed words of its size. Its candidates are those that fit its pattern.
fn with_words_for<T: Owned>(puzzle: Puzzle, slot: Slot, use: fn([Word]) -> T) -> T {
  theme = slot.theme else return use(puzzle.words.of_size(slot.squares.size))
  use([theme.word])
}

// The letters that the words which fit the pattern have, at each position.
fn letters_used(words: [Word], pattern: [LetterSet]) -> List<LetterSet> {
  claim result.size == pattern.size
  claim every word in words {
    if is_within(word, pattern) { is_within(word, result) }
  }

  var used = List.filled(pattern.size, no_letters)
  for word in words {
    if fits(word, pattern) { add_letters(word, edit used) }
  }

  used
}

fn add_letters(word: [Letter], edit used: [LetterSet]) {
  require word.size == used.size
  claim every at in 0..used.size { used[at] == (old used)[at].union(LetterSet.only(word[at])) }

  for at, letter in word { used[at] = used[at].union(LetterSet.only(letter)) }
}

fn pattern_of(slot: Slot, bounds: [LetterSet]) -> List<LetterSet> {
  slot.squares.map(square => bounds[square])
}

fn fits(word: [Letter], pattern: [LetterSet]) -> Bool {
  claim result == is_within(word, pattern)

  word.size == pattern.size and every at in 0..word.size { pattern[at].has(word[at]) }
}

// Visits each of the slot's candidates within the bounds.
pub fn each_candidate(puzzle: Puzzle, slot: Slot, bounds: [LetterSet], visit: fn(Word)) {
  pattern = pattern_of(slot, bounds)
  with_words_for(puzzle, slot, words => {
    for word in words {
      if fits(word, pattern) { visit(word) }
    }
  })
}

// Adds each of the slot's candidates within the bounds.
pub fn add_candidates(puzzle: Puzzle, slot: Slot, bounds: [LetterSet], edit words: Set<Word>) {
  claim every word in old words { words.has(word) }
  claim every fill: [Letter] {
    if may_hold(puzzle.words, slot, entry_in(slot, fill)) and is_within(fill, bounds) {
      words.has(entry_in(slot, fill))
    }
  }

  pattern = pattern_of(slot, bounds)
  with_words_for(puzzle, slot, allowed => add_fitting(allowed, pattern, edit words))
}

fn add_fitting(words: [Word], pattern: [LetterSet], edit added: Set<Word>) {
  claim every word in old added { added.has(word) }
  claim every word in words {
    if is_within(word, pattern) { added.has(word) }
  }

  for word in words {
    if fits(word, pattern) and not added.has(word) { added.add(word) }
  }
}

// The listed words that some slot may hold within the bounds, each of them once. A theme entry
// isn't among them, since it would be a repeat.
pub fn usable_words(puzzle: Puzzle, bounds: [LetterSet]) -> List<Word> {
  claim every fill: [Letter] {
    every slot in puzzle.slots {
      if is_fill(puzzle, fill) and is_within(fill, bounds) and slot.theme is none {
        result.has(entry_in(slot, fill))
      }
    }
  }

  patterns = puzzle.slots.filter(slot => slot.theme is none).map(slot => pattern_of(slot, bounds))
  themes = puzzle.slots.filter_map(slot => slot.theme?.word)
  prove every fill: [Letter] {
    every slot in puzzle.slots {
      if is_fill(puzzle, fill) and is_within(fill, bounds) and slot.theme is none {
        not themes.has(entry_in(slot, fill))
          and any pattern in patterns { is_within(entry_in(slot, fill), pattern) }
      }
    }
  }

  fitting_any(puzzle.words, patterns, themes)
}

fn fitting_any(list: WordList, patterns: [List<LetterSet>], taken: [Word]) -> List<Word> {
  claim every word: [Letter] {
    every pattern in patterns {
      if list.has(word) and is_within(word, pattern) and not taken.has(word) { result.has(word) }
    }
  }

  Set.of(patterns.map(pattern => pattern.size)).keys().flat_map(size => {
    list.of_size(size).filter(word => patterns.any(it => fits(word, it)) and not taken.has(word))
  })
}

pub data ScoredWord { word: [Letter], score: Int }

// The highest score of one of these words that fits the slot within the bounds, or 0 if none does.
pub fn best_score(words: [ScoredWord], slot: Slot, bounds: [LetterSet]) -> Int {
  claim every fill: [Letter] {
    every it in words {
      if is_within(fill, bounds) and it.word == entry_in(slot, fill) { it.score <= result }
    }
  }

  pattern = pattern_of(slot, bounds)
  var best = 0
  for ScoredWord { word, score } in words {
    if score > best and fits(word, pattern) { best = score }
  }

  best
}
