// What the columnist reads: each fill, and how the search ended.
import ./grid { Grid, Slot, Square }
import ./hebrew { Letter }
import ./puzzle
import ./search { Search }
import ./word_list { WordList }

// Makes a row run from right to left, even if it begins or ends with black squares.
const right_to_left_mark = "\u{200f}"

// The entries are written as theme lines, so one can be pasted into the grid's file to keep it.
pub fn fill_text(grid: Grid, words: WordList, number: Int, fill: [Letter]) -> Text {
  var text = "Fill {number}\n" + picture(grid, square => hebrew.write([fill[square]]))
  for slot in grid.slots { text.add("{slot.name()} {spelling_in(slot, words, fill)}\n") }
  text + "\n"
}

fn spelling_in(slot: Slot, words: WordList, fill: [Letter]) -> Text {
  if slot.theme is some(theme) { return theme.spelling }
  words.spelling(puzzle.entry(slot, fill)) else panic("a checked fill has only listed words")
}

fn picture(grid: Grid, mark: fn(Square) -> Text) -> Text {
  var rows: List<List<Text>> = List.filled(grid.rows, List.filled(grid.columns, Text("#")))
  for square, position in grid.squares { rows[position.row][position.column] = mark(square) }
  rows.map(row => "{right_to_left_mark}{row.join(" ")}{right_to_left_mark}\n").join("")
}

// Why a search stopped while it was still undecided.
pub table Interruption | text: Str {
  out_of_time          | "Time ran out"
  signal               | "The search was stopped"
  no_solvers           | "Every solver failed"
}

pub type Verdict = enough_fills | no_more_fills | impossible | undecided(Interruption)

pub fn verdict_on(search: Search, fills_wanted: Int, interruption: Interruption) -> Verdict {
  claim (result is :impossible) == (search.pieces.is_empty() and search.fills.is_empty())
  claim if result is :no_more_fills { search.pieces.is_empty() }
  claim if result is :enough_fills { search.fills.size >= fills_wanted }

  if search.is_impossible() { return :impossible }
  if search.fills.size >= fills_wanted { return :enough_fills }
  if search.pieces.is_empty() { :no_more_fills } else { :undecided(interruption) }
}

pub fn summary(search: Search, verdict: Verdict) -> Text {
  found = "Found {search.fills.size.with_noun("fill", "fills")}."
  match verdict {
    :enough_fills => "{found}\n"
    :no_more_fills => "{found} No other fill differs enough.\n"
    :impossible => "The grid is impossible: every piece has been ruled out.\n"
    :undecided(interruption) => {
      pieces = search.pieces.size.with_noun("piece", "pieces")
      outlook = if search.fills.is_empty() {
        "the grid may have a fill"
      } else {
        "there may be more"
      }

      "{found} {interruption.text} with {pieces} still open, so {outlook}.\n"
    }
  }
}
