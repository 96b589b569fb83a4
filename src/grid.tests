fn slots_of(text: Str) -> List<Text> {
  Grid.parse(text).slots.map(slot => "{slot.name()} {slot.squares}")
}

fn rows_of(cells: [[Bool; 4]; 4]) -> Text {
  cells.map(row => row.map(is_white => if is_white { "." } else { "#" }).join("")).join("\n")
}

fn problem_in(text: Str) -> Text {
  _ = Grid.parse(text) catch e { return "{e.number}: {e.problem}" }
  ""
}

test "a slot is a run of two or more white squares" {
  expect slots_of("...\n.#.\n#..")
    == ["across 1 1 [0, 1, 2]", "across 3 2 [5, 6]", "down 1 1 [0, 3]", "down 1 3 [2, 4, 6]"]
  expect slots_of("\u{200f}. . # . .\r\n\r\n") == ["across 1 1 [0, 1]", "across 1 4 [2, 3]"]
}

test "a theme line fills the slot that starts there" {
  grid = Grid.parse("....\n.##.\n\nacross 1 1 יד רם\nמאונך 1 4 מן")
  expect grid.slots.map(slot => slot.theme?.spelling else "") == ["יד רם", "", "מן"]
  expect grid.slots[2].theme?.word == hebrew.read("מנ")
}

test "a score on a theme line is checked, and then ignored" {
  expect Grid.parse("....\nacross 1 1 יד רם{each(";0", " ; 100")}")
    == Grid.parse("....\nacross 1 1 יד רם")
  expect problem_in("..\nacross 1 1 אב;{each("", "101", "א")}").starts_with("2: expected a score")
}

test "a theme line fills no other slot, wherever it starts" (cells: [[Bool; 4]; 4]) {
  rows = rows_of(cells)
  empty = Grid.parse(rows) catch _ { return }
  for at, slot in empty.slots {
    spelling = ["א", "ב", "ג", "ד"][..slot.squares.size].join(" ")
    start = empty.squares[slot.squares[0]]
    is_across = empty.squares[slot.squares[1]].row == start.row
    for direction in if is_across { ["across", "מאוזן"] } else { ["down", "מאונך"] } {
      var expected = copy empty
      expected.slots[at].theme = Theme { word: hebrew.read(spelling), spelling }
      line = "{direction} {start.row + 1} {start.column + 1} {spelling}"
      expect Grid.parse("{rows}\n{line}") == expected
    }
  }
}

test problem_in {
  ""                                 => "1: the grid has no white square"
  "##"                               => "1: the grid has no white square"
  "..\n\n..."                        => "3: this row has 3 squares, and the first has 2"
  ".x"                               => "1: a row has only . for white and # for black"
  "..#\n##."                         => "2: the white square in column 3 is in no entry"
  "..\nacross 1 2 אב"                => "2: no across entry starts there"
  "..\nacross 2 1 אב"                => "2: no across entry starts there"
  "..\ndown 1 1 אב"                  => "2: no down entry starts there"
  "..\nacross 1 1 אבא"               => "2: the entry has 3 letters, and its slot has 2 squares"
  "..\nacross 1 1 ab"                => `2: "a" (U+0061) isn't a Hebrew letter`
  "..\nacross 1 1 אב\nacross 1 1 אם" => "3: that slot already has a theme entry"
}

test "a theme line needs a direction, a place and words" {
  line = each("up 1 1 אב", "across 0 1 אב", "across 1 -9223372036854775808 אב", "across 1 1")
  expect problem_in("..\n{line}").starts_with("2: expected a row")
}

test "two white squares side by side are next to each other in one slot" (cells: [[Bool; 4]; 4]) {
  text = rows_of(cells)
  grid = Grid.parse(text) catch _ { return }
  var expected = Set<(Position, Position)>(), found = List<(Position, Position)>()
  for a in grid.squares {
    for b in grid.squares {
      if (b.row - a.row, b.column - a.column) is (0, 1) | (1, 0) { expected.add((a, b)) }
    }
  }

  for slot in grid.slots {
    places = slot.squares.map(square => grid.squares[square])
    for at in 1..places.size { found.push((places[at - 1], places[at])) }
  }

  expect grid.squares.size == text.count(".")
  expect found.size == expected.size and Set.of(found) == expected
}
