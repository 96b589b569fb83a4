import ./grid { Grid }
import ./report
import ./samples { ScoredSample, letters, puzzle_of }
import ./session { Verdict }

test "a fill runs from its heading to the next or to a summary, and has just the entry lines" {
  text = """
    across 1 1 אב
    Fill 7 (lowest 1, average 2)
    \u{200f}א ב\u{200f}
    across 1 1 אב;70

    Foundations
    downloaded
     \u{200f}מאונך 1 1 אג\r
    Found 1 fill.
    down 1 2 בד
    \u{feff}Fill 0
    """
  expect sections("out", text) == [
    Section { place: "out:2", entries: [(4, "across 1 1 אב;70"), (8, "מאונך 1 1 אג")] },
    Section { place: "out:11" },
  ]
}

test is_heading {
  "Fill 1"                        => true
  "Fill 99999999999999999999999:" => true
  "Fill"                          => false
  "Fill in 2"                     => false
  "Filled 3"                      => false
  "fill 1"                        => false
  "Found 1 fill."                 => false
}

test is_summary {
  "Found 1 fill."           => true
  "\u{a0} Found "           => true
  "The grid is impossible:" => true
  "Found"                   => false
  "found 1 fill."           => false
  "I Found 1 fill."         => false
}

// The lines are those after the heading, with slashes between them.
fn reading_of(lines: Str) -> Text {
  block = puzzle_of("..\n..\nacross 1 1 גד", "גן דם נם דד בד בן")
  section = sections("out", "Fill 1\n{lines.replace(" / ", "\n")}")[0]
  hebrew.write(fill_in(block, section) catch misfit { return misfit.why })
}

test "entries are read as theme lines are, in any order" {
  expect reading_of("down 1 2 ד–מ ; 0 / מאוזן 2 1 נָם / across 1 1 גד;100 / מאונך  1 1 גנ") == "גדנמ"
}

test "a fill needs one readable entry for each slot, and one letter in each square" {
  (last, why) = each(
    ("", "it lacks down 1 2"),
    ("down 1 2", "line 5: expected an entry such as: across ROW COLUMN WORDS"),
    ("down 0 2 דם", "line 5: expected an entry such as: across ROW COLUMN WORDS"),
    ("down 2 2 דם", "line 5: no down entry starts there"),
    ("down 1 2 דm", `line 5: "m" (U+006D) isn't a Hebrew letter`),
    ("down 1 2 דמה", "line 5: the entry has 3 letters, and its slot has 2 squares"),
    ("down 1 2 דד", "line 5: the entry puts a second letter in a square"),
    ("down 1 2 דם / down 1 2 דם", "line 6: that slot already has an entry"),
    (
      "down 1 2 דם;101",
      "line 5: expected a score after the semicolon, as a whole number from 0 to 100",
    ),
  )

  expect reading_of("across 1 1 גד / across 2 1 נם / down 1 1 גן / {last}") == why
}

test reading_of {
  "across 2 1 נם / down 1 1 גן / down 1 2 דם"                 => "it lacks across 1 1"
  "across 1 1 בד / across 2 1 נם / down 1 1 בן / down 1 2 דם" => "across 1 1 isn't the theme entry"
  "across 1 1 גד / across 2 1 דם / down 1 1 גד / down 1 2 דם" =>
    "down 1 1 isn't a listed word that --min-score allows"
}

test "a fill that repeats a word is skipped, and the next is still read" {
  text = "Fill 1\nacross 1 1 גן\nacross 1 4 גנ\nFill 2\nacross 1 1 גן\nacross 1 4 אב"
  expect that_fit(puzzle_of("..#..", "גן אב"), sections("out", text))
    == [SavedFill { place: "out:4", fill: letters("גן אב") }]
}

test "of the fills that were printed, just those that are still fills read back" (
  before: ScoredSample,
  short_words: [Bool; 9],
) {
  layout = Grid.parse(before.plain.shape.text)
  words = before.puzzle().words
  printed = before.plain.all_fills()
  output = printed.map(fill => report.fill_text(layout, words, 1, fill)).join("")

  today = samples.Sample { ..before.plain, short_words }
  allowed = today.all_fills()
  expect that_fit(before.puzzle(), sections("out", output)).map(it => it.fill) == printed
  expect that_fit(today.puzzle(), sections("out", output)).map(it => it.fill)
    == printed.filter(fill => allowed.has(fill))
}

// How many fills a run printed, and how it ended.
type Run { fill_count: u8, verdict: Verdict, has_corner: Bool, is_unconfirmed: Bool }

test "whichever runs' outputs are appended, just their fills read back" (
  sample: ScoredSample,
  runs: List<Run>,
) {
  layout = Grid.parse(sample.plain.shape.text)
  small = sample.puzzle()
  fills = sample.plain.all_fills()
  var output = "", printed = List<Fill>()
  for run in runs {
    for fill in fills.first_items(run.fill_count % 3) {
      output.add(report.fill_text(layout, small.words, 1, fill))
      printed.push(fill)
    }

    output.add(report.summary(Search.new(small, 1, 1s), run.verdict))
    if run.has_corner {
      output.add(report.corner_text(layout, small.words, run.verdict, small.slots))
    }

    if run.is_unconfirmed { output.add(report.unconfirmed) }
  }

  expect that_fit(small, sections("out", output)).map(it => it.fill) == printed
}
