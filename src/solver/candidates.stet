// A slot's candidates as bits, so that the solver narrows 64 words at a time.
import /src/hebrew { Letter, Word, letter_count }
import /src/letter_set { LetterSet, all_letters, no_letters }

// The words of one size. For each block of 64 words, each position and each letter, `masks` says
// which of those words have that letter there.
pub type Shelf { size: Size, pub readonly words: List<Word>, masks: List<u64> }

pub fn Shelf.new(size: Size, all_words: [Word]) -> Shelf {
  // In order, the words that begin alike share a few blocks.
  var words = all_words.filter(word => word.size == size).sorted()
  words.dedup()

  var masks = List.filled(words.size.ceil_div(64) * size * letter_count, u64(0))
  for index, word in words {
    for at, letter in word {
      masks[(index / 64 * size + at) * letter_count + letter] |= u64(1) << (index % 64)
    }
  }

  Shelf { size, words, masks }
}

inline fn Shelf.masks_at(self, block: Block, at: Int) -> [u64] {
  start = (block.index * @size + at) * letter_count
  @masks[start..start + letter_count]
}

// Some of a block's words, and never none of them.
data Block { index: Int, bits: u64 }

pub type Candidates {
  blocks: List<Block>,
  pub readonly count: Int,
  // No candidate has any other letter, at each position. After narrowing, each of these is used.
  pub readonly letters: List<LetterSet>,
}

pub fn Shelf.every_word(self) -> Candidates {
  blocks = List.filled_by(@words.size.ceil_div(64), index => {
    Block { index, bits: u64.max_value() >> (64 - min(@words.size - index * 64, 64)) }
  })

  Candidates { blocks, count: @words.size, letters: List.filled(@size, all_letters) }
}

// Returns the candidates that fit the pattern.
pub fn Candidates.narrowed(self, shelf: Shelf, take pattern: List<LetterSet>) -> Candidates {
  var blocks = copy @blocks
  for at, had in @letters {
    if not had.is_within(pattern[at]) { keep_fitting(shelf, edit blocks, at, had, pattern[at]) }
  }

  for at, edit letters in pattern { letters = letters_used(shelf, blocks, at, letters) }
  Candidates { count: blocks.sum(block => block.bits.count_ones()), blocks, letters: pattern }
}

fn keep_fitting(shelf: Shelf, edit blocks: List<Block>, at: Int, had: LetterSet, has: LetterSet) {
  // It takes fewer masks to go by whichever is smaller: the letters that were lost, or the rest.
  lost = had.without(has)
  goes_by_lost = lost.count() < has.count()
  letters = if goes_by_lost { lost } else { has }
  var kept = 0
  for index in 0..blocks.size {
    block = blocks[index]
    masks = shelf.masks_at(block, at)
    var mask: u64 = 0
    for letter in letters.iter() { mask |= masks[letter] }
    bits = block.bits & (if goes_by_lost { ~mask } else { mask })
    blocks[kept] = Block { index: block.index, bits }
    kept += Int(bits != 0)
  }

  blocks.truncate(kept)
}

fn letters_used(shelf: Shelf, blocks: [Block], at: Int, allowed: LetterSet) -> LetterSet {
  var used = no_letters
  for block in blocks {
    masks = shelf.masks_at(block, at)
    for letter in allowed.without(used).iter() {
      if (masks[letter] & block.bits) != 0 { used = used.union(LetterSet.only(letter)) }
    }

    if used == allowed { break }
  }

  used
}

// How many candidates have each letter at this position.
pub fn Candidates.letter_counts(self, shelf: Shelf, at: Int) -> [Int; letter_count] {
  var counts = [0; letter_count]
  for block in @blocks {
    masks = shelf.masks_at(block, at)
    for letter in @letters[at].iter() {
      counts[letter] += (masks[letter] & block.bits).count_ones()
    }
  }

  counts
}

// The place of the only candidate on its shelf, or none if there isn't exactly one.
pub fn Candidates.only(self) -> Int? {
  if @count == 1 { @blocks[0].index * 64 + @blocks[0].bits.trailing_zeros() } else { none }
}
