// The letters that a square may still hold.
import ./hebrew { Letter, Word, letter_count }

const all_bits: u32 = (1 << letter_count) - 1

pub type LetterSet { bits: u32 } where bits <= all_bits

pub const no_letters = LetterSet { bits: 0 }
pub const all_letters = LetterSet { bits: all_bits }

pub fn LetterSet.has(self, letter: Letter) -> Bool { ((@bits >> letter) & 1) == 1 }

pub fn LetterSet.only(letter: Letter) -> LetterSet {
  claim every other: Letter { result.has(other) == (other == letter) }

  LetterSet { bits: u32(1) << letter }
}

pub fn LetterSet.union(self, other: LetterSet) -> LetterSet {
  claim every letter: Letter { result.has(letter) == (@has(letter) or other.has(letter)) }

  LetterSet { bits: @bits | other.bits }
}

pub fn LetterSet.intersection(self, other: LetterSet) -> LetterSet {
  claim every letter: Letter { result.has(letter) == (@has(letter) and other.has(letter)) }

  LetterSet { bits: @bits & other.bits }
}

pub fn LetterSet.complement(self) -> LetterSet {
  claim every letter: Letter { result.has(letter) == not @has(letter) }

  LetterSet { bits: @bits ^ all_bits }
}

pub fn LetterSet.without(self, other: LetterSet) -> LetterSet { @intersection(other.complement()) }

pub fn LetterSet.is_empty(self) -> Bool {
  claim if result {
    every letter: Letter { not @has(letter) }
  }

  @bits == 0
}

pub fn LetterSet.is_within(self, other: LetterSet) -> Bool {
  claim if result {
    every letter: Letter {
      if @has(letter) { other.has(letter) }
    }
  }

  (@bits & other.bits) == @bits
}

pub fn LetterSet.overlaps(self, other: LetterSet) -> Bool { (@bits & other.bits) != 0 }

pub fn LetterSet.count(self) -> Int { @bits.count_ones() }

pub fn LetterSet.of(letters: [Letter]) -> LetterSet {
  var set = no_letters
  for letter in letters { set = set.union(LetterSet.only(letter)) }
  set
}

// Yields the letters in alphabetical order.
pub type Letters { bits: u32 }

pub Letters is Iterator {
  fn next(edit self) -> Letter? {
    if @bits == 0 { return none }
    letter = Letter(@bits.trailing_zeros())
    @bits &= @bits - 1
    letter
  }
}

pub fn LetterSet.iter(self) -> Letters { Letters { bits: @bits } }

test "a set has the letters that it was made of" (word: Word) {
  var expected = word.sorted()
  expected.dedup()
  set = LetterSet.of(word)
  expect set.iter().list() == expected and set.count() == expected.size
  expect not set.overlaps(set.complement()) and set.overlaps(all_letters) == not word.is_empty()
}
