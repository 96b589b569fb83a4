// A slot's candidates as bits, so that the solver narrows 64 words at a time.
import /src/hebrew { Letter, Word, letter_count }
import /src/letter_set { LetterSet, all_letters, no_letters }
import /src/word_list { Score, top_score }

// The words of one size, best first. For each block of 64 words, each position and each letter,
// `masks` says which of those words have that letter there.
pub type Shelf { size: Size, pub readonly words: List<Word>, scores: List<Score>, masks: List<u64> }

// A word that has no score counts as one of the best.
pub fn Shelf.new(size: Size, all_words: [Word], all_scores: [Score] = []) -> Shelf {
  // In order, the words that begin alike share a few blocks.
  var order = List.filled_by(all_words.size, at => at).filter(at => all_words[at].size == size)
  order.sort_by(at => all_words[at][..])
  order.dedup_by(at => all_words[at][..])
  order.sort_by_int(at => -(all_scores.get(at) else top_score))
  words = order.map(at => copy all_words[at])
  scores = order.map(at => Score(all_scores.get(at) else top_score))

  var masks = List.filled(words.size.ceil_div(64) * size * letter_count, u64(0))
  for index, word in words {
    for at, letter in word {
      masks[(index / 64 * size + at) * letter_count + letter] |= u64(1) << (index % 64)
    }
  }

  Shelf { size, words, scores, masks }
}

inline fn Shelf.masks_at(self, block: Block, at: Int) -> [u64] {
  start = (block.index * @size + at) * letter_count
  @masks[start..start + letter_count]
}

// Some of a block's words, and never none of them.
data Block { index: Int, bits: u64 }

pub type Candidates {
  blocks: List<Block>,
  pub readonly count: Int,
  // No candidate has any other letter, at each position. After narrowing, each of these is used.
  pub readonly letters: List<LetterSet>,
}

pub fn Shelf.every_word(self) -> Candidates {
  blocks = List.filled_by(@words.size.ceil_div(64), index => {
    Block { index, bits: u64.max_value() >> (64 - min(@words.size - index * 64, 64)) }
  })

  Candidates { blocks, count: @words.size, letters: List.filled(@size, all_letters) }
}

// Returns the candidates that fit the pattern.
pub fn Candidates.narrowed(self, shelf: Shelf, take pattern: List<LetterSet>) -> Candidates {
  var blocks = copy @blocks
  for at, had in @letters {
    if not had.is_within(pattern[at]) { keep_fitting(shelf, edit blocks, at, had, pattern[at]) }
  }

  for at, edit letters in pattern { letters = letters_used(shelf, blocks, at, letters) }
  Candidates { count: blocks.sum(block => block.bits.count_ones()), blocks, letters: pattern }
}

// Leaves out the candidates that score under `floor`. Their letters stay until the next narrowing.
pub fn Candidates.at_least(self, shelf: Shelf, floor: Int) -> Candidates {
  end = shelf.scores.partition_point(score => score >= floor)
  var blocks = @blocks.filter(block => block.index * 64 + block.bits.trailing_zeros() < end)
  if edit blocks.last() is some(last) and last.index == end / 64 {
    last.bits &= (u64(1) << (end % 64)) - 1
  }

  Candidates { count: blocks.sum(block => block.bits.count_ones()), blocks, letters: @letters }
}

// This and the next need a candidate.
pub fn Candidates.best_score(self, shelf: Shelf) -> Score {
  shelf.scores[@blocks[0].index * 64 + @blocks[0].bits.trailing_zeros()]
}

pub fn Candidates.worst_score(self, shelf: Shelf) -> Score {
  last = @blocks[@blocks.size - 1]
  shelf.scores[last.index * 64 + 63 - last.bits.leading_zeros()]
}

fn keep_fitting(shelf: Shelf, edit blocks: List<Block>, at: Int, had: LetterSet, has: LetterSet) {
  // It takes fewer masks to go by whichever is smaller: the letters that were lost, or the rest.
  lost = had.without(has)
  goes_by_lost = lost.count() < has.count()
  letters = if goes_by_lost { lost } else { has }
  var kept = 0
  for index in 0..blocks.size {
    block = blocks[index]
    masks = shelf.masks_at(block, at)
    var mask: u64 = 0
    for letter in letters.iter() { mask |= masks[letter] }
    bits = block.bits & (if goes_by_lost { ~mask } else { mask })
    blocks[kept] = Block { index: block.index, bits }
    kept += Int(bits != 0)
  }

  blocks.truncate(kept)
}

fn letters_used(shelf: Shelf, blocks: [Block], at: Int, allowed: LetterSet) -> LetterSet {
  var used = no_letters
  for block in blocks {
    masks = shelf.masks_at(block, at)
    for letter in allowed.without(used).iter() {
      if (masks[letter] & block.bits) != 0 { used = used.union(LetterSet.only(letter)) }
    }

    if used == allowed { break }
  }

  used
}

// How many candidates have each letter at this position.
pub fn Candidates.letter_counts(self, shelf: Shelf, at: Int) -> [Int; letter_count] {
  var counts = [0; letter_count]
  for block in @blocks {
    masks = shelf.masks_at(block, at)
    for letter in @letters[at].iter() {
      counts[letter] += (masks[letter] & block.bits).count_ones()
    }
  }

  counts
}

// The place of the only candidate on its shelf, or none if there isn't exactly one.
pub fn Candidates.only(self) -> Int? {
  if @count == 1 { @blocks[0].index * 64 + @blocks[0].bits.trailing_zeros() } else { none }
}
