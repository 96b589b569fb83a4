// What the columnist reads: each fill, and how the search ended.
import ./grid { Grid, Slot, Square }
import ./goal
import ./hebrew { Letter }
import ./improve
import ./puzzle
import ./search { Search }
import ./session { Verdict }
import ./word_list { Score, WordList }

// Makes a row run from right to left, even if it begins or ends with black squares.
const right_to_left_mark = "\u{200f}"

pub const unconfirmed = "That rests on the word of an outside solver.\n"

pub fn left_out(count: Int, min_score: Score) -> Text {
  "Left out {count.with_noun("word", "words")} scoring under {min_score}.\n"
}

// The entries are written as theme lines, so one can be pasted into the grid's file to keep it.
pub fn fill_text(grid: Grid, words: WordList, number: Int, fill: [Letter]) -> Text {
  var text = "Fill {number}"
  if words.has_scores and quality(grid.slots, words, fill) is some(note) { text.add(" ({note})") }
  text.add("\n" + picture(grid, square => hebrew.write([fill[square]])))
  for slot in grid.slots { text.add("{slot.name()} {spelling_in(slot, words, fill)}\n") }
  text + "\n"
}

fn spelling_in(slot: Slot, words: WordList, fill: [Letter]) -> Text {
  if slot.theme is some(theme) { return theme.spelling }
  word = puzzle.entry(slot, fill)
  spelling = words.spelling(word) else panic("a checked fill has only listed words")
  if words.has_scores and words.score(word) is some(score) {
    "{spelling};{score}"
  } else {
    spelling
  }
}

// Returns none if every entry is theme.
pub fn quality(slots: [Slot], words: WordList, fill: [Letter]) -> Text? {
  scores = goal.scores_of(slots, words, fill)
  "lowest {try scores.first()}, average {scores.sum() / scores.size}"
}

// Marks the corner's squares with `?`, or with their letters if they're in a theme entry.
pub fn corner_text(grid: Grid, words: WordList, verdict: Verdict, corner: [Slot]) -> Text {
  var marks = List.filled(grid.squares.size, Text(".")), entries = ""
  for slot in corner {
    for at, square in slot.squares {
      if slot.theme is some(theme) {
        marks[square] = hebrew.write([theme.word[at]])
      } else if marks[square] == "." {
        marks[square] = "?"
      }
    }

    size = slot.squares.size
    listed = words.of_size(size).size.with_noun("listed word", "listed words")
    entries.add("{slot.name()} {slot.theme?.spelling else "({listed} of {size} letters)"}\n")
  }

  heading = if verdict is :impossible {
    "This corner can't be filled, whatever the rest of the grid holds:"
  } else {
    "This corner was the hardest, though it hasn't been ruled out:"
  }

  "{heading}\n{picture(grid, square => marks[square])}{entries}"
}

fn picture(grid: Grid, mark: fn(Square) -> Text) -> Text {
  var rows: List<List<Text>> = List.filled(grid.rows, List.filled(grid.columns, Text("#")))
  for square, position in grid.squares { rows[position.row][position.column] = mark(square) }
  rows.map(row => "{right_to_left_mark}{row.join(" ")}{right_to_left_mark}\n").join("")
}

const no_other_fill = "No other fill differs enough."

fn found_text(count: Int) -> Text { "Found {count.with_noun("fill", "fills")}." }

pub fn scored_summary(outcome: improve.Outcome, fills_wanted: Int) -> Text {
  found = found_text(outcome.fills.size)
  if outcome.cut_short is some(interruption) {
    return "{found} {interruption.text}, so there may be better ones.\n"
  }

  line = if outcome.fills.size < fills_wanted { "{found} {no_other_fill}" } else { found }
  "{line}\nEach is the best possible.\n"
}

pub fn summary(search: Search, verdict: Verdict) -> Text {
  found = found_text(search.fills.size)
  match verdict {
    :enough_fills => "{found}\n"
    :no_more_fills => "{found} {no_other_fill}\n"
    :impossible => "The grid is impossible: every piece has been ruled out.\n"
    :undecided(interruption) => {
      pieces = search.pieces.size.with_noun("piece", "pieces")
      outlook = if search.fills.is_empty() {
        "the grid may have a fill"
      } else {
        "there may be more"
      }

      "{found} {interruption.text} with {pieces} still open, so {outlook}.\n"
    }
  }
}
