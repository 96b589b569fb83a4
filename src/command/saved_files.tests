// How the --from files are read, and which of their fills are skipped as not fitting.
import exec { Script }
import server/scenarios { CommandResult, run_command, write_file }
import ./helpers {
  elbow_grid, fill_from, fill_with, headings, only_fill, two_slots_output, with_puzzle,
  with_two_slots,
}

with scenarios

const appended_corner = """
  \u{200f}? . . .\u{200f}
  \u{200f}? # # #\u{200f}
  \u{200f}? # # #\u{200f}
  down 1 1 (3 listed words of 3 letters)

  """

const appended_impossible = """
  The grid is impossible: every piece has been ruled out.
  This corner can't be filled, whatever the rest of the grid holds:
  {appended_corner}
  """

test "a saved fill that doesn't fit is skipped, with its line and the reason" {
  with_puzzle(elbow_grid, "שלום שור שיר מכתב מים מלך", () => {
    output = """
      Fill 1
      across 1 1 שלום

      Fill 2
      across 1 1 שלום
      down 1 1 מים

      Fill 3
      down 1 1 מלך
      across 1 1 מכתב

      """
    expect fill_from(output, "--fills 1") == CommandResult {
      stdout: "Fill 1\nמ כ ת ב\nל # # #\nכ # # #\nacross 1 1 מכתב\ndown 1 1 מלך\n\nFound 1 fill.\n",
      stderr: """
        crossfill: saved:1: skipped this fill: it lacks down 1 1
        crossfill: saved:4: skipped this fill: line 6: the entry puts a second letter in a square

        """,
    }
  })
}

test "a saved fill with a word that's now left out is skipped, and can't save the grid" {
  with_puzzle("..#...", "אב;20 אאא;80", () => {
    result = fill_from(two_slots_output(["אב אאא"]), "--min-score 21")
    expect result.exit_code == 1 and headings(result.stdout).is_empty()
    expect result.stderr
      == "crossfill: saved:1: skipped this fill: across 1 1 isn't a listed word that --min-score allows\n"
  })
}

test "a saved fill with a word that's now banned is skipped, and the search finds another" {
  with_puzzle("..#...", "אב;60 גן;90 שור;70 גן;0", () => {
    expect fill_from("Fill 1\nacross 1 1 גן;90\nacross 1 4 שור;70\n\n") == CommandResult {
      stdout: """
        Left out 1 word scoring under 1.
        Fill 1 (lowest 60, average 65)
        א ב # ש ו ר
        across 1 1 אב;60
        across 1 4 שור;70

        Found 1 fill. No other fill differs enough.
        Each is the best possible.

        """,
      stderr: """
        crossfill: saved:1: skipped this fill: across 1 1 isn't a listed word that --min-score allows
        crossfill: best fill so far: lowest 60, average 65

        """,
    }
  })
}

test "a file with no fills is mentioned, and the run goes on" {
  with_puzzle(elbow_grid, "שלום שור", () => {
    impossible = """
      The grid is impossible: every piece has been ruled out.
      This corner can't be filled, whatever the rest of the grid holds:
      \u{200f}? . . .\u{200f}
      \u{200f}? # # #\u{200f}
      \u{200f}? # # #\u{200f}
      down 1 1 (0 listed words of 3 letters)

      """
    expect fill_from(each(impossible, "")) == CommandResult {
      ..only_fill("ש ל ו מ\nו # # #\nר # # #\nacross 1 1 שלום\ndown 1 1 שור"),
      stderr: "crossfill: saved: no fills to carry on from\n",
    }
  })
}

test "a saved file that can't be read is bad input" {
  with_puzzle("....", "שלום מכתב;0", () => {
    expect fill_with("--from saved")
      == CommandResult { exit_code: 2, stderr: "crossfill: saved: no such file or folder\n" }

    write_file("saved", [0xff, 0xfe, 'F', 0])
    write_file("latin", [0xff, 0xfe, 'F', 0])
    expect fill_with("--from saved") == CommandResult {
      exit_code: 2,
      stderr: run_command("fill grid latin").stderr.replace("latin", "saved"),
    }
  })
}

test "any saved file that can't be read is bad input" {
  with_puzzle("....", "שלום מכתב", () => {
    write_file("two", "Fill 1\nacross 1 1 מכתב\n\n")
    expect fill_with(each("--from lost --from two", "--from two --from lost"))
      == CommandResult { exit_code: 2, stderr: "crossfill: lost: no such file or folder\n" }
  })
}

test "an output that's cut off at any byte keeps its whole fills" {
  with_two_slots(() => {
    Exec.register("broken", Script { runnable: false })
    output = two_slots_output(["אב אאא", "בא בבב"])
    for size in output.size / 2..=output.size {
      write_file("saved", output.bytes[..size])
      result = fill_with("--from saved --solver broken")
      expect result.exit_code == 0
      expect headings(result.stdout).size == if size >= output.size - 1 { 2 } else { 1 }
    }
  })
}

test "each --from is read, in the order given" {
  with_puzzle("....", "שלום מכתב תפוח ענבר אריה", () => {
    first = "Fill 1\nת פ ו ח\nacross 1 1 תפוח\n\nFill 2\nא ר י ה\nacross 1 1 אריה\n\n"
    write_file("one", "{first}Found 2 fills.\n")
    write_file("two", "Fill 1\nacross 1 1 מכתב\n\nFill 2\nacross 1 1 שלום\n\nFound 2 fills.\n")
    expect fill_with("--from one --from two")
      == CommandResult { stdout: "{first}Fill 3\nמ כ ת ב\nacross 1 1 מכתב\n\nFound 3 fills.\n" }
  })
}

test "a saved fill doesn't run on into the next file, and each message names its own file" {
  with_puzzle(elbow_grid, "שלום שור שיר מכתב מים מלך", () => {
    write_file("one", "Fill 1\nacross 1 1 שלום\n")
    write_file("two", "down 1 1 שור\nFill 1\nacross 1 1 מכתב\ndown 1 1 מלך\nFill 2\ndown 1 1\n")
    for name in ["blank", "empty"] { write_file(name, "") }
    expect fill_with("--from blank --from one --from two --from empty --fills 1") == CommandResult {
      stdout: "Fill 1\nמ כ ת ב\nל # # #\nכ # # #\nacross 1 1 מכתב\ndown 1 1 מלך\n\nFound 1 fill.\n",
      stderr: """
        crossfill: blank: no fills to carry on from
        crossfill: empty: no fills to carry on from
        crossfill: one:1: skipped this fill: it lacks down 1 1
        crossfill: two:5: skipped this fill: line 6: expected an entry such as: across ROW COLUMN WORDS

        """,
    }
  })
}

test "the corner of a run that's appended doesn't spoil the fill before it" {
  with_puzzle(elbow_grid, "שלום;95 שור;20 שיר;70 מכתב;50 מים;45", () => {
    Exec.register("broken", Script { runnable: false })
    weaker =
      "(lowest 45, average 47)\nמ כ ת ב\nי # # #\nמ # # #\nacross 1 1 מכתב;50\ndown 1 1 מים;45\n"
    better =
      "(lowest 70, average 82)\nש ל ו מ\nי # # #\nר # # #\nacross 1 1 שלום;95\ndown 1 1 שיר;70\n"
    output = """
      Fill 1 {weaker}
      Found 1 fill.
      Found 0 fills. Time ran out with 2 pieces still open, so the grid may have a fill.
      This corner was the hardest, though it hasn't been ruled out:
      {appended_corner}Fill 1 {better}
      Found 1 fill.
      {appended_impossible}
      """
    result = fill_from(output, "--solver broken")
    expect result.exit_code == 0 and not result.stderr.contains("skipped")
    expect result.stdout
      == "Fill 1 {better}\nFill 2 {weaker}\nFound 2 fills. Every solver failed, so there may be better ones.\n"
  })
}

test "an entry after a summary neither spoils a saved fill nor completes one" {
  with_puzzle(elbow_grid, "שלום;95 שור;20 שיר;70 מכתב;50 מים;45", () => {
    Exec.register("broken", Script { runnable: false })
    whole = "Fill 1 (lowest 45, average 47)\nמ כ ת ב\nי # # #\nמ # # #\nacross 1 1 מכתב;50\ndown 1 1 מים;45\n"
    output = "{whole}\n{appended_impossible}Fill 1\nacross 1 1 שלום\nFound 1 fill.\ndown 1 1 שיר\n"
    result = fill_from(output, "--solver broken")
    expect result.exit_code == 0
    expect result.stderr.starts_with("crossfill: saved:14: skipped this fill: it lacks down 1 1\n")
    expect result.stdout
      == "{whole}\nFound 1 fill. Every solver failed, so there may be better ones.\n"
  })
}
