// The lines that a solver is sent and the lines that it answers with. SOLVERS.md describes them.
import ./goal { Goal }
import ./grid { Square }
import ./hebrew { Letter, Word }
import ./letter_set { LetterSet }
import ./narrowing
import ./puzzle { Fill, Puzzle, is_fill }
import ./region { Limit, Region, is_within }
import ./word_list { BadLine, Score, read_score }

// The whole puzzle, which is the same in every job. So a dead end from one job holds in the others.
pub data Board {
  squares: List<LetterSet> = [],
  slots: List<List<Square>> = [],
  words: List<Word> = [],
}

// What one solver is to do with the board.
pub data Job {
  seed: Int = 0,
  min_changes: Size = 1,
  earlier_fills: List<List<Word>> = [],  // The entries of each.
  piece: Region = Region {},
  dead_ends: List<Region> = [],
  // Only the built-in solver is sent the rest, since an outside one may refuse a line that's new.
  scores: List<Score> = [],  // One for each of the board's words, if there's a goal.
  goal: Goal = [],
  near: Fill = [],  // A good fill to start from, if there is one.
}

pub type Reply = fill(Fill) | no_fill | dead_end(Region) | stuck(slot: Size, count: u32)

// A fill as SOLVERS.md defines it. A solver knows nothing of the theme or the columnist's list.
pub spec fn is_board_fill(board: Board, fill: [Letter]) -> Bool {
  is_within(fill, board.squares)
    and (every slot in board.slots {
      any word in board.words { word == word_at(slot, fill) }
    })
    and every later in 0..board.slots.size {
      every earlier in 0..later {
        word_at(board.slots[earlier], fill) != word_at(board.slots[later], fill)
      }
    }
}

spec fn word_at(squares: [Square], fill: [Letter]) -> [Letter] {
  squares.map(square => fill.get(square) else 0)
}

// The board has only the words that some slot may hold within the bounds. A theme entry is among
// them, and no other slot can take it, since that would be a repeat.
pub fn Board.of(puzzle: Puzzle, bounds: [LetterSet]) -> Board {
  claim every fill: [Letter] {
    if is_fill(puzzle, fill) and is_within(fill, bounds) { is_board_fill(result, fill) }
  }

  var words = Set<Word>()
  for slot in puzzle.slots { narrowing.add_candidates(puzzle, slot, bounds, edit words) }
  Board { squares: bounds, slots: puzzle.slots.map(slot => slot.squares), words: words.keys() }
}

pub fn Board.write(self) -> Text {
  var text = ""
  for letters in @squares { text.add("square {write_letters(letters)}\n") }
  for squares in @slots { text.add("slot {squares.map(it => "{it}").join(" ")}\n") }
  for word in @words { text.add("word {hebrew.write(word)}\n") }
  text
}

pub fn Job.write(self) -> Text {
  var text = "seed {@seed}\ndiffer {@min_changes}\n"
  for entries in @earlier_fills {
    text.add("unlike {entries.map(word => hebrew.write(word)).join(" ")}\n")
  }

  text.add("piece{write_limits(@piece)}\n")
  for dead_end in @dead_ends { text.add("dead{write_limits(dead_end)}\n") }
  if not @goal.is_empty() {
    text.add("scores{write_numbers(@scores)}\ngoal{write_numbers(@goal)}\n")
  }

  if not @near.is_empty() { text.add("near {hebrew.write(@near)}\n") }
  text + "end\n"
}

pub fn Reply.write(self) -> Text {
  match self {
    :fill(fill) => "fill {hebrew.write(fill)}\n"
    :no_fill => "none\n"
    :dead_end(dead_end) => "dead{write_limits(dead_end)}\n"
    :stuck(slot, count) => "stuck {slot} {count}\n"
  }
}

fn write_letters(letters: LetterSet) -> Text { hebrew.write(letters.iter().list()) }

fn write_numbers<T: Shown>(numbers: [T]) -> Text {
  var text = ""
  for number in numbers { text.add(" {number}") }
  text
}

fn write_limits(region: Region) -> Text {
  region.limits.map(limit => " {limit.square}={write_letters(limit.letters)}").join("")
}

// Input that was cut short is refused, since a board with words missing could seem to have no fill.
pub fn read_job(text: Str) -> (Board, Job) {
  var board = Board {}, job = Job {}
  lines = text.lines()
  for index, line in lines {
    if line == "end" { return (board, job) }
    if read_job_line(line, edit board, edit job) is none {
      fail BadLine { number: index + 1, problem: "this isn't a line of a job" }
    }
  }

  fail BadLine { number: lines.size + 1, problem: "the job stops before its `end` line" }
}

type Understood {}

fn read_job_line(line: Str, edit board: Board, edit job: Job) -> Understood? {
  fields = line.words().list()
  square_count = board.squares.size
  match fields {
    ["square", letters] => board.squares.push(LetterSet.of(try read_word(letters)))
    ["slot", _, ..] => {
      squares = try read_all(fields[1..], field => read_index(field, square_count))
      if Set.of(squares).size != squares.size { return none }
      board.slots.push(squares)
    }
    ["word", word] => board.words.push(try read_word(word))
    ["seed", number] => job.seed = try number.to_int()
    ["differ", number] => job.min_changes = try read_index(number, board.slots.size + 1)
    ["unlike", ..] => job.earlier_fills.push(try read_all(fields[1..], read_word))
    ["piece", ..] => job.piece = try read_region(fields[1..], square_count)
    ["dead", ..] => job.dead_ends.push(try read_region(fields[1..], square_count))
    ["near", letters] if letters.char_count() == square_count => job.near = try read_word(letters)
    ["scores", ..] => job.scores = try read_all(fields[1..], read_score)
    ["goal", ..] if fields.size - 1 <= board.slots.size =>
      job.goal = try read_all(fields[1..], field => field.to_int())
    else => return none
  }

  Understood {}
}

// Returns none if the line isn't a reply, or names a square or a slot that the board doesn't have.
pub fn read_reply(line: Str, square_count: Size, slot_count: Size) -> Reply? {
  fields = line.words().list()
  match fields {
    ["fill", letters] => :fill(try read_word(letters))
    ["none"] => :no_fill
    ["dead", ..] => :dead_end(try read_region(fields[1..], square_count))
    ["stuck", slot, count] =>
      :stuck(try read_index(slot, slot_count), try u32.of(try count.to_int()))
    else => none
  }
}

fn read_region(fields: [Str], square_count: Size) -> Region? {
  Region { limits: try read_all(fields, field => read_limit(field, square_count)) }
}

fn read_limit(field: Str, square_count: Size) -> Limit? {
  (square, letters) = field.cut('=')
  Limit {
    square: try read_index(square, square_count),
    letters: LetterSet.of(try read_word(try letters)),
  }
}

fn read_index(field: Str, count: Size) -> Size? {
  index = try field.to_int()
  if 0 <= index < count { Size(index) } else { none }
}

fn read_word(field: Str) -> Word? {
  var word = Word()
  for char in field.chars { word.push(try hebrew.letter_of(char)) }
  word
}

fn read_all<T: Owned>(fields: [Str], read_one: fn(Str) -> T?) -> List<T>? {
  var values = List<T>()
  for field in fields { values.push(try read_one(field)) }
  values
}
