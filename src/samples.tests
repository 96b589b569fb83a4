// Small puzzles for the tests, and a slow model of the spec to compare the real code with.
import ./grid { Grid }
import ./hebrew { Letter, Word }
import ./letter_set { LetterSet }
import ./puzzle { Fill, Puzzle }
import ./region { Limit }
import ./word_list { WordList }

// `words` has spaces between them.
pub fn puzzle_of(grid_text: Str, words: Str) -> Puzzle {
  layout = Grid.parse(grid_text) catch e { panic("bad grid: {e.problem}") }
  list = WordList.parse(words.replace(" ", "\n")) catch e { panic("bad word: {e.problem}") }
  Puzzle { square_count: layout.squares.size, slots: layout.slots, words: Frozen.of(list) }
}

pub fn letters(text: Str) -> Word {
  hebrew.read(text) catch e { panic("{e}") }
}

pub fn limit(square: Size, allowed: Str) -> Limit {
  Limit { square, letters: LetterSet.of(letters(allowed)) }
}

pub table Shape | text: Str {
  block         | "..\n.."
  themed_block  | "...\n...\nacross 1 1 אבג"
  wide_block    | "...\n..."
  hook          | "...\n.##\n..#"
  two_slots     | "..#.\n.##."
  two_themes    | "..\n..\nacross 1 1 אב\ndown 1 2 בב"
}

// A puzzle over only three letters, so that words often cross and often clash. The flags say which
// of the words of two and three letters are listed.
pub data Sample { shape: Shape, short_words: [Bool; 9], long_words: [Bool; 27] }

// Every sequence of `size` letters from alef, bet and gimel.
pub fn sequences(size: Size) -> List<Word> {
  List.filled_by(3.pow(size), n => List.filled_by(size, at => Letter(n / 3.pow(at) % 3)))
}

pub fn Sample.words(self) -> List<Text> {
  var words = List<Text>()
  for at, word in sequences(2) {
    if not @short_words[at] { words.push(hebrew.write(word)) }
  }

  for at, word in sequences(3) {
    if @long_words[at] { words.push(hebrew.write(word)) }
  }

  words
}

pub fn Sample.puzzle(self) -> Puzzle { puzzle_of(@shape.text, @words().join(" ")) }

pub fn model_entries(puzzle: Puzzle, fill: Fill) -> List<Word> {
  puzzle.slots.map(slot => slot.squares.map(square => fill[square]))
}

// Tries every way to letter the grid.
pub fn Sample.all_fills(self) -> List<Fill> {
  sample = @puzzle()
  listed = Set.of(@words().map(word => letters(word)))
  sequences(sample.square_count).filter(fill => {
    entries = model_entries(sample, fill)
    for at, slot in sample.slots {
      if slot.theme is some(theme) and entries[at] != theme.word { return false }
      if slot.theme is none and not listed.has(entries[at]) { return false }
    }

    Set.of(entries).size == entries.size
  })
}

pub fn model_changes(puzzle: Puzzle, fill: Fill, other: Fill) -> Int {
  Set.of(model_entries(puzzle, fill)).difference(Set.of(model_entries(puzzle, other))).size
}

// Leaves the fills that differ enough from the printed one, for this --differ.
pub fn drop_too_alike(edit fills: List<Fill>, puzzle: Puzzle, printed: Fill, differ: Int) {
  open_slots = puzzle.slots.count(slot => slot.theme is none)
  fills.retain(other => model_changes(puzzle, other, printed) * 100 >= open_slots * differ)
}

// A sample with scores, which are drawn from a few values so that they often tie.
pub data ScoredSample { plain: Sample, grades: [u8; 36] }

fn ScoredSample.score_at(self, at: Int) -> Int { [1, 20, 21, 50, 99, 100][Int(@grades[at]) % 6] }

pub fn ScoredSample.lines(self) -> Text {
  words = @plain.words()
  List.filled_by(words.size, at => "{words[at]};{@score_at(at)}").join(" ")
}

pub fn ScoredSample.puzzle(self) -> Puzzle { puzzle_of(@plain.shape.text, @lines()) }

// The scores of the entries outside the theme, in the order of their slots.
pub fn ScoredSample.scores_of(self, fill: Fill) -> List<Int> {
  words = @plain.words()
  layout = Grid.parse(@plain.shape.text) catch e { panic("bad grid: {e.problem}") }
  layout.slots.filter(slot => slot.theme is none).map(slot => {
    word = hebrew.write(slot.squares.map(square => fill[square]))
    @score_at(words.find(word) else panic("it's a fill"))
  })
}

// Of two fills, the better has fewer entries with the lowest score that they don't have equally.
pub fn model_is_better(scores: [Int], others: [Int]) -> Bool {
  for score in 0..=100 {
    (ours, theirs) = (scores.count(it => it == score), others.count(it => it == score))
    if ours != theirs { return ours < theirs }
  }

  false
}
