// The columnist's grid: its white squares, the slots that run through them, and the theme entries.
import unicode
import ./hebrew { Word }
import ./word_list { BadLine, split_score }

// Both count from 0. Hebrew runs from right to left, so column 0 is the one on the right.
pub data Position { row: Size, column: Size }

pub table Direction | in_hebrew: Str | row_step: Size | column_step: Size {
  across            | "מאוזן"        | 0              | 1
  down              | "מאונך"        | 1              | 0
}

// The place of a white square in `Grid.squares`.
pub type Square = Size

pub data Theme { word: Word, spelling: Text }

// A run of two or more white squares, which one entry fills.
pub data Slot { direction: Direction, start: Position, squares: List<Square>, theme: Theme? = none }

pub data Grid { rows: Size, columns: Size, squares: List<Position>, slots: List<Slot> }

// A row of the grid, and the line of the file that it came from.
type Row { line_number: Int, is_white: List<Bool> }

// Reads rows of `.` for white and `#` for black, and lines such as `across 1 3 שלום` for the theme.
pub fn Grid.parse(text: Str) -> Grid {
  var rows = List<Row>(), theme_lines = List<(Int, Text)>()
  for index, untrimmed in hebrew.without_invisibles(text).lines() {
    line = unicode.trim(untrimmed)
    if line.starts_with(".") or line.starts_with("#") {
      rows.push(parse_row(index + 1, line))
    } else if not line.is_empty() {
      theme_lines.push((index + 1, line))
    }
  }

  var grid = lay_out(rows)
  for (number, line) in theme_lines { grid.add_theme(number, line) }
  grid
}

fn parse_row(line_number: Int, line: Str) -> Row {
  marks = line.replace(" ", "")
  if not marks.bytes.all(mark => mark is '.' | '#') {
    fail BadLine { number: line_number, problem: "a row has only . for white and # for black" }
  }

  Row { line_number, is_white: marks.bytes.map(mark => mark == '.') }
}

fn lay_out(rows: [Row]) -> Grid {
  if not rows.any(row => row.is_white.has(true)) {
    fail BadLine { number: 1, problem: "the grid has no white square" }
  }

  columns = rows[0].is_white.size
  var squares = Map<Position, Square>()
  for row, Row { line_number, is_white } in rows {
    if is_white.size != columns {
      problem = "this row has {is_white.size} squares, and the first has {columns}"
      fail BadLine { number: line_number, problem }
    }

    for column in 0..columns {
      if is_white[column] { squares.put(Position { row, column }, squares.size) }
    }
  }

  slots = find_slots(squares, :across) + find_slots(squares, :down)
  in_a_slot = Set.of(slots.flat_map(slot => slot.squares))
  for position, square in squares {
    if not in_a_slot.has(square) {
      problem = "the white square in column {position.column + 1} is in no entry"
      fail BadLine { number: rows[position.row].line_number, problem }
    }
  }

  Grid { rows: rows.size, columns, squares: squares.keys(), slots }
}

// The squares are in reading order, so each run is first met at its start.
fn find_slots(squares: Map<Position, Square>, direction: Direction) -> List<Slot> {
  var slots = List<Slot>(), seen = Set<Square>()
  for start, _ in squares {
    var run = List<Square>(), at = start
    while squares.get(at) is some(square) and seen.add(square) {
      run.push(square)
      at = Position { row: at.row + direction.row_step, column: at.column + direction.column_step }
    }

    if run.size >= 2 { slots.push(Slot { direction, start, squares: run }) }
  }

  slots
}

// Returns none unless the line's first word is a direction.
pub fn direction_of(line: Str) -> Direction? {
  name = try line.words().first()
  Direction.all.first_where(it => name == it.name or name == it.in_hebrew)
}

type ThemeLine { direction: Direction, start: Position, spelling: Text }

fn parse_theme_line(line: Str) -> ThemeLine? {
  words = line.words().list()
  [_, row, column, _, ..] = words else return none
  start = Position { row: try from_one(row), column: try from_one(column) }
  ThemeLine { direction: try direction_of(line), start, spelling: words[3..].join(" ") }
}

// Reads a number that counts from 1, as people do.
fn from_one(digits: Str) -> Size? {
  number = try digits.to_int()
  if number >= 1 { Size.of(number - 1) } else { none }
}

// Returns the place in `slots` that a theme line names, and its entry, whose size isn't checked
// yet. Returns none if the line doesn't have that form.
pub fn read_entry(slots: [Slot], number: Int, line: Str) -> (Size, Theme)? {
  // A theme entry has no score, but one that's pasted from a fill comes with one.
  (unscored, _) = split_score(number, line)
  ThemeLine { direction, start, spelling } = try parse_theme_line(unscored)
  word = hebrew.read(spelling) catch e { fail BadLine { number, problem: "{e}" } }
  at = slots.find_where(it => it.direction == direction and it.start == start)
    else fail BadLine { number, problem: "no {direction.name} entry starts there" }
  (at, Theme { word, spelling })
}

pub fn Slot.check_size(self, number: Int, word: Word) {
  if word.size != @squares.size {
    problem = "the entry has {word.size} letters, and its slot has {@squares.size} squares"
    fail BadLine { number, problem }
  }
}

fn Grid.add_theme(edit self, number: Int, line: Str) {
  (at, theme) = read_entry(@slots, number, line) else fail BadLine {
    number,
    problem: "expected a row of . and #, or a theme entry such as: across ROW COLUMN WORDS",
  }

  edit slot = @slots[at]
  if slot.theme is not none {
    fail BadLine { number, problem: "that slot already has a theme entry" }
  }

  slot.check_size(number, theme.word)
  slot.theme = theme
}

// Names the slot as a theme line does.
pub fn Slot.name(self) -> Text { "{@direction.name} {@start.row + 1} {@start.column + 1}" }
