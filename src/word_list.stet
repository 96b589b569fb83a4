// The words that a fill may use.
import unicode
import ./hebrew { Letter, Word }

pub const top_score = 100
const default_score = 50

pub type Score = Int where 0 <= it <= top_score

type Listing { spelling: Text, score: Score = default_score }

// Spellings that put the same letters in the grid are one word, which keeps the first of them and
// the last score.
pub type WordList {
  listings: Map<Word, Listing> = Map(),
  by_size: Map<Size, List<Word>> = Map(),
  pub readonly has_scores: Bool = false,  // Whether the file gave any word a score.
}
  claim every word, _ in @listings { @by_size.get(word.size) is some(words) and words.has(word) }

// A mistake in one of the columnist's files.
pub data BadLine { number: Int, problem: Text }

// Reads a word or a phrase from each line that isn't blank.
pub fn WordList.parse(text: Str) -> WordList {
  var list = WordList {}
  for index, line in hebrew.without_invisibles(text).lines() {
    (spelling, score) = split_score(index + 1, line)
    word = hebrew.read(spelling) catch e { fail BadLine { number: index + 1, problem: "{e}" } }
    if word.is_empty() { continue }
    if not list.has(word) { list.add(word, Listing { spelling }) }
    if score is some(given) {
      list.listings[word].score = given
      list.has_scores = true
    }
  }

  list
}

// Returns the spelling in a text such as `שלום ; 70`, and the score if it has one.
pub fn split_score(line_number: Int, text: Str) -> (Str, Score?) {
  (spelling, rest) = text.cut(';')
  digits = rest else return (unicode.trim(spelling), none)
  score = read_score(unicode.trim(digits)) else fail BadLine {
    number: line_number,
    problem: "expected a score after the semicolon, as a whole number from 0 to 100",
  }

  (unicode.trim(spelling), score)
}

pub fn read_score(digits: Str) -> Score? { Score.of(try digits.parse_digits(10)) }

fn WordList.add(edit self, word: Word, take listing: Listing) {
  @by_size.get_or_insert(word.size, []).push(word)
  @listings[word] = listing
}

// `cut` has just the words of `whole` that score at least `lowest`, and with the same scores.
pub spec fn is_cut_at(cut: WordList, whole: WordList, lowest: Int) -> Bool {
  every word: [Letter] { cut.score(word) == score_from(whole, word, lowest) }
}

spec fn score_from(words: WordList, word: [Letter], lowest: Int) -> Score? {
  if words.score(word) is some(score) and score >= lowest { score } else { none }
}

// Leaves out the words that score under `lowest`. If there are none, the list is shared.
pub fn at_least(words: Frozen<WordList>, lowest: Int) -> Frozen<WordList> {
  claim is_cut_at(result, words, lowest)

  if words.listings.all((_, listing) => listing.score >= lowest) { return words }
  var kept = WordList { has_scores: words.has_scores }
  for word, listing in words.listings {
    invariant every other: [Letter] {
      kept.score(other) == if _rest.has(other) { none } else { score_from(words, other, lowest) }
    }

    if listing.score >= lowest { kept.add(word, listing) }
  }

  Frozen.of(kept)
}

pub fn WordList.count(self) -> Size { @listings.size }

// The scores that any word has, from the lowest up.
pub fn WordList.levels(self) -> List<Score> {
  Set.of(@listings.map((_, listing) => listing.score)).keys().sorted()
}

pub fn WordList.score(self, word: [Letter]) -> Score? { @listings.get(word)?.score }

pub fn WordList.has(self, word: [Letter]) -> Bool { @listings.has(word) }

pub fn WordList.of_size(self, size: Size) -> [Word] {
  claim every word: [Letter] {
    if @has(word) and word.size == size { result.has(word) }
  }

  @by_size.get(size) else []
}

// Returns the word as the list spells it, with its final letters and spaces.
pub fn WordList.spelling(self, word: [Letter]) -> Text? { @listings.get(word)?.spelling }

test "spellings of the same letters are one word" {
  list = WordList.parse("\u{feff}שלום\r\n\n  בית ספר \nשָׁלוֹם\nשלומ")
  expect list.of_size(4) == [hebrew.read("שלומ")] and list.of_size(5).is_empty()
  expect list.of_size(6) == [hebrew.read("ביתספר")]
  expect list.spelling(hebrew.read("שלומ")) == "שלום"
  expect list.spelling(hebrew.read("ביתספר")) == "בית ספר"
  expect list.spelling(hebrew.read("בית")) is none
}

test "a list has the words of its file, and no others" (words: List<Word>, other: Word) {
  list = WordList.parse(words.map(word => "\u{00a0}{hebrew.write(word)}\t").join("\n"))
  for word in words + [other] {
    is_listed = words.has(word) and not word.is_empty()
    expect list.has(word) == is_listed
    expect list.of_size(word.size).count(it => it == word) == Int(is_listed)
    if is_listed { expect list.spelling(word) == hebrew.write(word) }
  }
}

expect WordList.parse("אב\n\nאב,50") fails BadLine {
  number: 3,
  problem: `"," (U+002C) isn't a Hebrew letter`,
}

test "a word has its last score, or 50, and its first spelling" {
  list = WordList.parse("שלום;10\nאי־שם ; 70 \nשלומ;\u{200f}080\r\nאישם\nתפוח\nאב\nאב\t;\u{a0}0")
  words = ["שלומ", "אישמ", "תפוח", "אב"].map(it => hebrew.read(it))
  expect words.filter_map(word => list.score(word)) == [80, 70, 50, 0]
  expect words.filter_map(word => list.spelling(word)) == ["שלום", "אי־שם", "תפוח", "אב"]
}

test "anything but a whole number from 0 to 100 after a semicolon is refused" {
  score =
    each("", " ", "101", "-1", "-0", "+5", "5.0", "5 0", "5;6", "1_0", "א", "٥", "9".repeat(30))
  expect WordList.parse("אב\n{each("אג", "", "ab")};{score}") fails BadLine {
    number: 2,
    problem: "expected a score after the semicolon, as a whole number from 0 to 100",
  }
}

test "a list has scores if any word was given one, even a word that's left out" {
  expect not WordList.parse("אב\n---;70").has_scores
  expect WordList.parse("אב\nאג;50").has_scores
  expect at_least(Frozen.of(WordList.parse("אב\nאג;0")), 1).has_scores
}

test "just the words under the lowest score are left out" (
  lines: List<(Word, Score)>,
  lowest: Score,
) {
  text = lines.map(((word, score)) => "{hebrew.write(word)};{score}").join("\n")
  list = at_least(Frozen.of(WordList.parse(text)), lowest)
  for word, score in Map.of_pairs(lines) {
    is_kept = score >= lowest and not word.is_empty()
    expect list.score(word) == if is_kept { score } else { none }
    expect list.of_size(word.size).count(it => it == word) == Int(is_kept)
  }
}
