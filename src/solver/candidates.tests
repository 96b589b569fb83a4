import random

fn random_word(edit rng: random.Rng, size: Size) -> Word {
  var word = Word()
  for _ in 0..size { word.push(Letter(rng.below(6) * 4)) }
  word
}

test "a floor leaves just the words that score as much" (scores: List<Score>, floor: Score) {
  words = List.filled_by(scores.size * 5, n => List.filled_by(4, at => Letter(n / 22.pow(at) % 22)))
  all_scores = scores.flat_map(score => List.filled(5, score))
  shelf = Shelf.new(4, words, all_scores)
  strong = shelf.every_word().at_least(shelf, floor)
  plain = all_scores.filter(score => score >= floor)
  expect strong.count == plain.size
  if not plain.is_empty() {
    expect strong.best_score(shelf) == plain.max() and strong.worst_score(shelf) == plain.min()
  }
}

test "narrowing agrees with filtering a plain list" (seed: u32, word_count: u8) {
  var rng = random.new(seed), words = List<Word>()
  for _ in 0..Int(word_count) * 2 { words.push(random_word(edit rng, 4)) }
  shelf = Shelf.new(4, words + [[0, 4]])
  var plain = Set.of(words).keys(), fast = shelf.every_word()
  var pattern = List.filled(4, all_letters)
  while not plain.is_empty() {
    at = rng.below(4)
    drawn = LetterSet.of(random_word(edit rng, 2))
    pattern[at] = if rng.chance(0.8) {
      pattern[at].without(drawn)
    } else {
      pattern[at].intersection(drawn)
    }

    plain.retain(word => pattern[at].has(word[at]))
    fast = fast.narrowed(shelf, pattern)

    expect fast.count == plain.size
    expect fast.letters == List.filled_by(4, i => LetterSet.of(plain.map(word => word[i])))
    expect fast.letter_counts(shelf, at)[8] == plain.count(word => word[at] == 8)
    expect fast.only().map(index => shelf.words[index])
      == if plain.size == 1 { plain[0] } else { none }
  }
}
