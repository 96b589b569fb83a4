// The fills in an earlier run's output. The grid and the list may have changed since, so each is
// checked as a solver's would be.
import system
import unicode
import ./grid
import ./hebrew { Letter }
import ./puzzle { Fill, Puzzle, changes, is_fill }
import ./search { Search }
import ./word_list { BadLine }

// A heading's place, such as `out.txt:12`, and its fill's entry lines, with their numbers.
pub data Section { place: Text, entries: List<(Int, Text)> = [] }

pub data SavedFill { place: Text, fill: Fill }

type Misfit { why: Text }

pub fn sections(file_name: Str, text: Str) -> List<Section> {
  var found = List<Section>(), is_in_fill = false
  for index, untrimmed in hebrew.without_invisibles(text).lines() {
    line = unicode.trim(untrimmed)
    if is_heading(line) {
      found.push(Section { place: "{file_name}:{index + 1}" })
      is_in_fill = true
    } else if is_summary(untrimmed) {
      is_in_fill = false
    } else if is_in_fill and grid.direction_of(line) is not none {
      found[found.size - 1].entries.push((index + 1, line))
    }
  }

  found
}

fn is_heading(line: Str) -> Bool {
  rest = line.strip_prefix("Fill") else return false
  unicode.trim(rest).get(0) is some('0'..='9')
}

// The entry lines after a summary are those of a corner.
fn is_summary(line: Str) -> Bool {
  (_, rest) = unicode.split_prefix_where(line, char => char.is_space())
  rest.starts_with("Found ") or rest.starts_with("The grid is impossible")
}

// Returns the ones that are fills of this puzzle, in order, and reports the others.
pub fn that_fit(puzzle: Puzzle, sections: [Section]) -> List<SavedFill> {
  claim every it in result { is_fill(puzzle, it.fill) }

  var fitting = List<SavedFill>()
  for section in sections {
    fill = fill_in(puzzle, section) catch misfit {
      report_skipped(section.place, misfit.why)
      continue
    }

    fitting.push(SavedFill { place: section.place, fill })
  }

  fitting
}

// Offers the fills in order, until the search has `count`. One that's too like an earlier one is
// skipped, as a solver's would be.
pub fn offer(edit search: Search, fills: [SavedFill], count: Int) {
  claim search.fills.size <= max(count, (old search).fills.size)

  // A fill that the search wants is passed over only for one that's too like it, or for enough.
  claim every it in fills {
    if search.wants(it.fill) and search.fills.size < count {
      any kept in search.fills {
        kept == it.fill or changes(search.puzzle, it.fill, kept) < search.min_changes
      }
    }
  }

  for SavedFill { place, fill } in fills {
    if search.fills.size >= count { return }
    if search.offer(fill) is :too_close(other) {
      report_skipped(place, "it's too like the one that's printed as Fill {other + 1}")
    }
  }
}

fn report_skipped(place: Str, why: Str) {
  Log.line(
    "crossfill: {system.unquoted_line(place)}: skipped this fill: {system.unquoted_line(why)}"
  )
}

fn fill_in(puzzle: Puzzle, section: Section) -> Fill {
  claim if succeeds { is_fill(puzzle, result) }

  fill = letters_in(puzzle, section) catch BadLine(bad) {
    fail Misfit { why: "line {bad.number}: {bad.problem}" }
  }

  (at, flaw) = puzzle.first_flaw(fill) else return fill
  fail Misfit { why: "{puzzle.slots[at].name()} {flaw.text}" }
}

fn letters_in(puzzle: Puzzle, section: Section) -> List<Letter> {
  var squares = List<Letter?>.filled(puzzle.square_count, none)
  var has_entry = List.filled(puzzle.slots.size, false)
  for (number, line) in section.entries {
    (at, entry) = grid.read_entry(puzzle.slots, number, line)
      else fail BadLine { number, problem: "expected an entry such as: across ROW COLUMN WORDS" }
    if has_entry[at] {
      fail BadLine { number, problem: "that slot already has an entry" }
    }

    has_entry[at] = true

    slot = puzzle.slots[at]
    slot.check_size(number, entry.word)
    for offset, square in slot.squares {
      if squares[square] is some(other) and other != entry.word[offset] {
        fail BadLine { number, problem: "the entry puts a second letter in a square" }
      }

      squares[square] = entry.word[offset]
    }
  }

  if has_entry.find(false) is some(at) { fail Misfit { why: "it lacks {puzzle.slots[at].name()}" } }
  squares.map(letter => letter else panic("each white square is in a slot"))
}
