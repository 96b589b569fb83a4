// These tests run the real main on a simulated machine, where it starts itself as its solver.
import exec { Script }
import server/scenarios { CommandResult, run_command, write_file }
import ./hebrew
import ./samples { Sample, ScoredSample, drop_too_alike, letters, model_is_better }
import ./command/helpers {
  Jobs, answer, better_choices, built_in, caught_lying, draw_saved, each_is_best, elbow_grid,
  fill_from, fill_with, headings, only_fill, printed_fills, save, silence, two_slots_output,
  with_puzzle, with_three_scores, with_two_slots,
}

with scenarios

// Spaces in a line of the list are written as underscores.
fn scored_output(grid_text: Str, words: Str, options: Str = "") -> Text {
  var output = ""
  with_puzzle(grid_text, "", () => {
    write_file("words", words.replace(" ", "\n").replace("_", " "))
    result = fill_with(options)
    expect result.exit_code == 0
    output = result.stdout
  })

  output
}

test "the fill with the better lowest score comes first, whatever its average" {
  expect scored_output("....\n.###\n.###", "שלום;95 שור;20 מכתב;50 מים;45") == """
    Fill 1 (lowest 45, average 47)
    מ כ ת ב
    י # # #
    מ # # #
    across 1 1 מכתב;50
    down 1 1 מים;45

    Fill 2 (lowest 20, average 57)
    ש ל ו מ
    ו # # #
    ר # # #
    across 1 1 שלום;95
    down 1 1 שור;20

    Found 2 fills. No other fill differs enough.
    Each is the best possible.

    """
}

test "one unavoidable weak word doesn't excuse others" {
  words = "משפחה;20 מים;100 הר;30 שולחן;20 שיר;25 שור;50 נס;20 נר;40"
  expect scored_output(".....\n.###.\n.####", words, "--fills 1") == """
    Fill 1 (lowest 20, average 36)
    ש ו ל ח נ
    ו # # # ר
    ר # # # #
    across 1 1 שולחן;20
    down 1 1 שור;50
    down 1 5 נר;40

    Found 1 fill.
    Each is the best possible.

    """
}

test "a later fill is the best of those that differ enough" {
  words = "משפחה;80 מלך;60 מים;70 הד;40 הר;90"
  expect scored_output(".....\n.###.\n.####", words, "--differ 60") == """
    Fill 1 (lowest 70, average 80)
    מ ש פ ח ה
    י # # # ר
    מ # # # #
    across 1 1 משפחה;80
    down 1 1 מים;70
    down 1 5 הר;90

    Fill 2 (lowest 40, average 60)
    מ ש פ ח ה
    ל # # # ד
    כ # # # #
    across 1 1 משפחה;80
    down 1 1 מלך;60
    down 1 5 הד;40

    Found 2 fills. No other fill differs enough.
    Each is the best possible.

    """
}

test "a later line corrects a word's score, or bans it" {
  words = "שלום;10 מכתב;99 תפוח אי־שם_;_70_ שלומ;80 אישם מכתב;0 ענבר;49"
  expect scored_output("....", words) == """
    Left out 1 word scoring under 1.
    Fill 1 (lowest 80, average 80)
    ש ל ו מ
    across 1 1 שלום;80

    Fill 2 (lowest 70, average 70)
    א י ש מ
    across 1 1 אי־שם;70

    Fill 3 (lowest 50, average 50)
    ת פ ו ח
    across 1 1 תפוח;50

    Found 3 fills.
    Each is the best possible.

    """
}

test "a theme entry has no score, and is never left out" {
  themed = "....\n.###\n.###\nacross 1 1 שלום;95"
  expect scored_output(themed, "שלום;0 שור;29 שיר;30 שמש;60", "--min-score 30") == """
    Left out 2 words scoring under 30.
    Fill 1 (lowest 60, average 60)
    ש ל ו מ
    מ # # #
    ש # # #
    across 1 1 שלום
    down 1 1 שמש;60

    Fill 2 (lowest 30, average 30)
    ש ל ו מ
    י # # #
    ר # # #
    across 1 1 שלום
    down 1 1 שיר;30

    Found 2 fills. No other fill differs enough.
    Each is the best possible.

    """
}

test "--min-score 0 allows a banned word" {
  expect scored_output("...\n###\n...\nacross 1 1 מים", "מים;100 שור;0", "--min-score 0 --fills 1")
    == """
      Fill 1 (lowest 0, average 0)
      מ י מ
      # # #
      ש ו ר
      across 1 1 מים
      across 3 1 שור;0

      Found 1 fill.
      Each is the best possible.

      """
}

test "a fill that's all theme has a plain heading" {
  expect scored_output("..\nacross 1 1 אב", "אב;70")
    == only_fill("א ב\nacross 1 1 אב").stdout + each_is_best
}

test "the best fills are those that trying every fill finds" (
  sample: ScoredSample,
  differ: Percent,
  jobs: Jobs,
) {
  with_puzzle(sample.plain.shape.text, sample.lines(), () => {
    result = run_command("fill grid words --differ {differ} --jobs {jobs}")
    count = printed_fills(result.stdout).size
    expect better_choices(sample, differ, result.stdout).is_empty()
    expect result.exit_code == if count == 0 { 1 } else { 0 }
    expect result.stdout.ends_with(each_is_best) == (count > 0)
    expect result.stdout.contains("No other fill") == (0 < count < 3)
    expect not result.stderr.contains("solver")
  })
}

test "a search that's cut short prints the best that it found, and calls none the best possible" {
  with_three_scores(() => {
    (afterward, reason) = each(
      (silence(), "Time ran out"),
      (Script { code: 1 }, "Every solver failed"),
      (Script { runnable: false }, "Every solver failed"),
    )

    for fill in ["אב", "אג"] { Exec.register_once("mine", answer("fill {fill}")) }
    Exec.register("mine", afterward)
    result = fill_with("--solver mine --jobs 1 --fills {each(2, 3)} --time 5m")
    expect result.exit_code == 0
    expect headings(result.stdout)
      == ["Fill 1 (lowest 60, average 60)", "Fill 2 (lowest 20, average 20)"]
    expect result.stdout.ends_with("\nFound 2 fills. {reason}, so there may be better ones.\n")
  })
}

test "with scores and no fill, the ending is the usual one" {
  with_three_scores(() => {
    Exec.register("silent", silence())
    result = fill_with("--solver silent --jobs 1 --time 5s")
    expect result.exit_code == 3
    expect result.stdout.starts_with("Found 0 fills. Time ran out with 1 piece still open")
  })
}

test "solvers that know nothing of scores find the best fills too" (
  sample: ScoredSample,
  differ: Percent,
  jobs: Jobs,
) {
  with_puzzle(sample.plain.shape.text, sample.lines(), () => {
    others = ["", "--solver built-in"][differ % 2]
    result =
      run_command("fill grid words --differ {differ} --jobs {jobs} --solver score-blind {others}")
    expect better_choices(sample, differ, result.stdout).is_empty()
    expect result.exit_code == 1 or result.stdout.ends_with(each_is_best)
    expect not result.stderr.contains("solver")
  })
}

test "once a solver is caught out, what it had ruled out of the best fills is found" {
  with_puzzle("..#...", "אב;20 בא;60 גא;70 אאא;30 בבב;80 גגג;90", () => {
    Exec.register_once("liar", answer("fill {each("אבאאא", "גאגגג")}"))
    for _ in 0..each(0..6) { Exec.register_once("liar", answer("none")) }
    Exec.register("liar", answer("fill תתתתת"))
    Exec.register(built_in, silence())
    result = run_command("fill grid words --solver liar --solver score-blind --jobs 1 --fills 9")
    expect result.stderr.contains("liar sent a wrong fill")
    in_order = "גאגגג גאבבב באגגג באבבב גאאאא באאאא אבגגג אבבבב אבאאא"
    expect printed_fills(result.stdout) == in_order.words().map(it => letters(it))
  })
}

test "whatever fails or is late, no fill is called the best unless it is" {
  with_puzzle("..#...", "אב;20 בא;60 גא;70 אאא;30 בבב;80", () => {
    result = simulate(() => {
      run_command("fill grid words --jobs 3 --differ 100 --piece-time 20ms --time 1m")
    })

    expect not result.stdout.contains("impossible") and result.exit_code != 1
    if result.stdout.contains("No other fill") or result.stdout.contains(each_is_best) {
      expect printed_fills(result.stdout) == [letters("גא בבב"), letters("בא אאא")]
    }
  })
}

test "saved fills come first, in the file's order, renumbered and as they're spelled today" {
  with_puzzle("....", "שלום מכתב תפוח אי־שם ענבר", () => {
    output = """
      Fill 4
      \u{200f}ע נ ב ר\u{200f}
      across 1 1 ענבר

      Fill 2
      across 1 1 אישמ

      Fill 3
      across 1 1 שלום

      Found 3 fills.

      """
    expect fill_from(output, "--fills 2") == CommandResult {
      stdout: """
        Fill 1
        ע נ ב ר
        across 1 1 ענבר

        Fill 2
        א י ש מ
        across 1 1 אי־שם

        Found 2 fills.

        """,
    }

    expect Exec.calls.is_empty()
  })
}

test "the search looks for the fills that weren't saved" {
  with_puzzle("{elbow_grid}\nacross 1 1 שלום", "שור שיר מים", () => {
    first = "Fill 1\nש ל ו מ\nי # # #\nר # # #\nacross 1 1 שלום\ndown 1 1 שיר\n\n"
    second = "Fill 2\nש ל ו מ\nו # # #\nר # # #\nacross 1 1 שלום\ndown 1 1 שור\n\n"
    expect fill_from("{first}Found 1 fill.\n")
      == CommandResult { stdout: "{first}{second}Found 2 fills. No other fill differs enough.\n" }
  })
}

test "a saved fill that doesn't fit is skipped, with its line and the reason" {
  with_puzzle(elbow_grid, "שלום שור שיר מכתב מים מלך", () => {
    output = """
      Fill 1
      across 1 1 שלום

      Fill 2
      across 1 1 שלום
      down 1 1 מים

      Fill 3
      down 1 1 מלך
      across 1 1 מכתב

      """
    expect fill_from(output, "--fills 1") == CommandResult {
      stdout: "Fill 1\nמ כ ת ב\nל # # #\nכ # # #\nacross 1 1 מכתב\ndown 1 1 מלך\n\nFound 1 fill.\n",
      stderr: """
        crossfill: saved:1: skipped this fill: it lacks down 1 1
        crossfill: saved:4: skipped this fill: line 6: the entry puts a second letter in a square

        """,
    }
  })
}

test "a saved fill that's too like a printed one is skipped, and doesn't use up --fills" {
  with_two_slots(() => {
    output = two_slots_output(["אב אאא", each("אב אאא", "בא אאא"), "בא בבב", "גא בבב"])
    expect fill_from(output, "--differ 100 --fills 2") == CommandResult {
      stdout: fill_from(two_slots_output(["אב אאא", "בא בבב"]), "--fills 2").stdout,
      stderr: "crossfill: saved:4: skipped this fill: it's too like the one that's printed as Fill 1\n",
    }
  })
}

test "a saved fill counts even if time runs out or every solver fails" {
  with_two_slots(() => {
    (script, time, reason) = each(
      (silence(), "1ms", "Time ran out"),
      (Script { runnable: false }, "1h", "Every solver failed"),
    )

    Exec.register("mine", script)
    result = fill_from(two_slots_output(["גא בבב"]), "--solver mine --jobs 1 --time {time}")
    expect result.exit_code == 0
    expect result.stdout == """
      Fill 1
      ג א # ב ב ב
      across 1 1 גא
      across 1 4 בבב

      Found 1 fill. {reason} with 1 piece still open, so there may be more.

      """
  })
}

test "solvers are told of the saved fills, and can't hide the others" {
  with_two_slots(() => {
    Exec.register("liar", answer("none"))
    result = fill_from(two_slots_output(["גא בבב"]), "--solver liar --jobs 1 --fills 2")
    expect Exec.stdin_of(0).contains("\nunlike גא בבב\n")
    expect result.stderr == caught_lying and result.stdout.ends_with("Found 2 fills.\n")
  })
}

test "a file with no fills is mentioned, and the run goes on" {
  with_puzzle(elbow_grid, "שלום שור", () => {
    impossible = """
      The grid is impossible: every piece has been ruled out.
      This corner can't be filled, whatever the rest of the grid holds:
      \u{200f}? . . .\u{200f}
      \u{200f}? # # #\u{200f}
      \u{200f}? # # #\u{200f}
      down 1 1 (0 listed words of 3 letters)

      """
    expect fill_from(each(impossible, "")) == CommandResult {
      ..only_fill("ש ל ו מ\nו # # #\nר # # #\nacross 1 1 שלום\ndown 1 1 שור"),
      stderr: "crossfill: saved: no fills to carry on from\n",
    }
  })
}

test "a saved file that can't be read is bad input" {
  with_puzzle("....", "שלום מכתב;0", () => {
    expect fill_with("--from saved")
      == CommandResult { exit_code: 2, stderr: "crossfill: saved: no such file or folder\n" }

    write_file("saved", [0xff, 0xfe, 'F', 0])
    write_file("latin", [0xff, 0xfe, 'F', 0])
    expect fill_with("--from saved") == CommandResult {
      exit_code: 2,
      stderr: run_command("fill grid latin").stderr.replace("latin", "saved"),
    }
  })
}

test "an output that's cut off at any byte keeps its whole fills" {
  with_two_slots(() => {
    Exec.register("broken", Script { runnable: false })
    output = two_slots_output(["אב אאא", "בא בבב"])
    for size in output.size / 2..=output.size {
      write_file("saved", output.bytes[..size])
      result = fill_with("--from saved --solver broken")
      expect result.exit_code == 0
      expect headings(result.stdout).size == if size >= output.size - 1 { 2 } else { 1 }
    }
  })
}

test "after the saved fills that fit, the command agrees with trying every fill" (
  sample: Sample,
  differ: Percent,
  jobs: Jobs,
  seed: u32,
) {
  small = sample.puzzle()
  drawn = draw_saved(sample, seed)
  with_puzzle(sample.shape.text, sample.words().join(" "), () => {
    files = save(small, drawn, seed)
    result = run_command("fill grid words {files} --differ {differ} --jobs {jobs}")
    var left = sample.all_fills()
    expect result.exit_code == if left.is_empty() { 1 } else { 0 }
    expect result.stderr.count("skipped") - result.stderr.count("too like")
      == drawn.count(fill => not left.has(fill))

    found = printed_fills(result.stdout)
    for printed in found {
      expect left.has(printed)
      if drawn.first_where(fill => left.has(fill)) is some(next) { expect printed == next }
      drop_too_alike(edit left, small, printed, differ)
    }

    expect found.size == 3 or (found.size < 3 and left.is_empty())
  })
}

const two_scored_fills = """
  Fill 1 (lowest 45, average 47)
  מ כ ת ב
  י # # #
  מ # # #
  across 1 1 מכתב;50
  down 1 1 מים;45

  Fill 2 (lowest 20, average 57)
  ש ל ו מ
  ו # # #
  ר # # #
  across 1 1 שלום;95
  down 1 1 שור;20


  """

test "a saved fill has today's scores, and is ranked with the new ones" {
  with_puzzle(elbow_grid, "שלום;95 שור;20 מכתב;50 מים;45", () => {
    output = """
      Fill 1 (lowest 90, average 92)
      across 1 1 שלום;95
      down 1 1 שור;90

      Found 1 fill. The search was stopped, so there may be better ones.

      """
    expect fill_from(output).stdout
      == "{two_scored_fills}Found 2 fills. No other fill differs enough.\n{each_is_best}"
  })
}

test "saved fills are ranked even if time runs out or every solver fails" {
  with_puzzle(elbow_grid, "שלום;95 שור;20 שיר;70 מכתב;50 מים;45", () => {
    (script, time, reason) = each(
      (silence(), "1ms", "Time ran out"),
      (Script { runnable: false }, "1h", "Every solver failed"),
    )

    Exec.register("mine", script)
    output = "Fill 1\nacross 1 1 שלום\ndown 1 1 שור\n\nFill 2\nacross 1 1 מכתב\ndown 1 1 מים\n\n"
    result = fill_from("{output}Found 2 fills.\n", "--solver mine --time {time}")
    expect result.exit_code == 0
    expect result.stdout
      == "{two_scored_fills}Found 2 fills. {reason}, so there may be better ones.\n"
  })
}

test "a saved fill wins a tie with a new one, and with a later one" {
  with_puzzle("....", "שלום;60 מכתב;60 תפוח;60 ענבר;60 אריה;60 גשום;60 ספינה;90 כלוב;80", () => {
    heading = "(lowest 60, average 60)"
    output = "Fill 1 {heading}\nacross 1 1 אריה;60\n\nFill 2 {heading}\nacross 1 1 מכתב;60\n\n"
    expect fill_from(output).stdout == """
      Fill 1 (lowest 80, average 80)
      כ ל ו ב
      across 1 1 כלוב;80

      Fill 2 (lowest 60, average 60)
      א ר י ה
      across 1 1 אריה;60

      Fill 3 (lowest 60, average 60)
      מ כ ת ב
      across 1 1 מכתב;60

      Found 3 fills.
      Each is the best possible.

      """
  })
}

test "a saved fill with a word that's now left out is skipped, and can't save the grid" {
  with_puzzle("..#...", "אב;20 אאא;80", () => {
    result = fill_from(two_slots_output(["אב אאא"]), "--min-score 21")
    expect result.exit_code == 1 and headings(result.stdout).is_empty()
    expect result.stderr
      == "crossfill: saved:1: skipped this fill: across 1 1 isn't a listed word that --min-score allows\n"
  })
}

test "the first jobs try to improve on the saved fill, and start from it" {
  with_puzzle("..#...", "אב;20 בא;60 גא;70 אאא;80 בבב;90", () => {
    Exec.register(built_in, silence())
    _ = fill_from(two_slots_output(["בא אאא"]), "--fills 1 --jobs 4 --time 30s")
    jobs = List.filled_by(Exec.calls.size, at => Text(Exec.stdin_of(at)))
    expect jobs.any(job => job.contains("\nnear באאאא\n"))
    expect not jobs.any(job => job.contains("\nword אב\n"))
  })
}

test "with saved fills, each one printed is the best, and is a saved one if that's as good" (
  sample: ScoredSample,
  differ: Percent,
  jobs: Jobs,
  seed: u32,
  has_solver: Bool,
) {
  small = sample.puzzle()
  drawn = draw_saved(sample.plain, seed)
  with_puzzle(sample.plain.shape.text, sample.lines(), () => {
    if not has_solver { Exec.register(built_in, Script { runnable: false }) }
    files = save(small, drawn, seed)
    result = run_command("fill grid words {files} --differ {differ} --jobs {jobs}")
    missed = better_choices(sample, differ, result.stdout)
    if has_solver { expect missed.is_empty() }

    fills = sample.plain.all_fills()
    var left = drawn.filter(fill => fills.has(fill))
    expect result.stderr.count("skipped") == drawn.size - left.size
    expect not missed.any(fill => left.has(fill))
    for printed in printed_fills(result.stdout) {
      scores = sample.scores_of(printed)
      if left.first_where(it => not model_is_better(scores, sample.scores_of(it))) is some(tied) {
        expect printed == tied
      }

      drop_too_alike(edit left, small, printed, differ)
    }
  })
}

test "a solver that's slow to start lifts a saved fill as far as it would a new one" {
  // The 81 words score from 1 to 81, and a fill needs four of them.
  words = samples.sequences(4).map(word => hebrew.write(word))
  lines = List.filled_by(words.size, at => "{words[at]};{at + 1}").join(" ")
  with_puzzle("....\n####\n".repeat(4), lines, () => {
    entries = List.filled_by(4, at => "across {2 * at + 1} 1 {words[at]}\n")
    write_file("saved", "Fill 1\n{entries.join("")}")
    saved_option = each("", "--from saved")
    result = fill_with("--solver slow-score-blind --jobs 1 --fills 1 --time 1m {saved_option}")
    expect result.stdout.starts_with("Fill 1 (lowest 78,")
  })
}

test "each --from is read, in the order given" {
  with_puzzle("....", "שלום מכתב תפוח ענבר אריה", () => {
    first = "Fill 1\nת פ ו ח\nacross 1 1 תפוח\n\nFill 2\nא ר י ה\nacross 1 1 אריה\n\n"
    write_file("one", "{first}Found 2 fills.\n")
    write_file("two", "Fill 1\nacross 1 1 מכתב\n\nFill 2\nacross 1 1 שלום\n\nFound 2 fills.\n")
    expect fill_with("--from one --from two")
      == CommandResult { stdout: "{first}Fill 3\nמ כ ת ב\nacross 1 1 מכתב\n\nFound 3 fills.\n" }
  })
}

test "an earlier file wins a tie, and a file with no fills loses none" {
  with_puzzle("....", "שלום;60 מכתב;60 תפוח;80 ענבר;20", () => {
    Exec.register("broken", Script { runnable: false })
    write_file("one", "Fill 1\nacross 1 1 ענבר\n\nFill 2\nacross 1 1 מכתב\n\n")
    write_file("two", "Fill 1\nacross 1 1 שלום\n\nFill 2\nacross 1 1 תפוח\n\n")
    write_file("blank", "")
    result = fill_with("--from one --from two --from blank --solver broken")
    expect result.exit_code == 0
    expect result.stderr.starts_with("crossfill: blank: no fills to carry on from\n")
    expect result.stdout == """
      Fill 1 (lowest 80, average 80)
      ת פ ו ח
      across 1 1 תפוח;80

      Fill 2 (lowest 60, average 60)
      מ כ ת ב
      across 1 1 מכתב;60

      Fill 3 (lowest 60, average 60)
      ש ל ו מ
      across 1 1 שלום;60

      Found 3 fills. Every solver failed, so there may be better ones.

      """
  })
}

test "any saved file that can't be read is bad input" {
  with_puzzle("....", "שלום מכתב", () => {
    write_file("two", "Fill 1\nacross 1 1 מכתב\n\n")
    expect fill_with(each("--from lost --from two", "--from two --from lost"))
      == CommandResult { exit_code: 2, stderr: "crossfill: lost: no such file or folder\n" }
  })
}

test "a saved fill doesn't run on into the next file, and each message names its own file" {
  with_puzzle(elbow_grid, "שלום שור שיר מכתב מים מלך", () => {
    write_file("one", "Fill 1\nacross 1 1 שלום\n")
    write_file("two", "down 1 1 שור\nFill 1\nacross 1 1 מכתב\ndown 1 1 מלך\nFill 2\ndown 1 1\n")
    for name in ["blank", "empty"] { write_file(name, "") }
    expect fill_with("--from blank --from one --from two --from empty --fills 1") == CommandResult {
      stdout: "Fill 1\nמ כ ת ב\nל # # #\nכ # # #\nacross 1 1 מכתב\ndown 1 1 מלך\n\nFound 1 fill.\n",
      stderr: """
        crossfill: blank: no fills to carry on from
        crossfill: empty: no fills to carry on from
        crossfill: one:1: skipped this fill: it lacks down 1 1
        crossfill: two:5: skipped this fill: line 6: expected an entry such as: across ROW COLUMN WORDS

        """,
    }
  })
}

const appended_corner = """
  \u{200f}? . . .\u{200f}
  \u{200f}? # # #\u{200f}
  \u{200f}? # # #\u{200f}
  down 1 1 (3 listed words of 3 letters)

  """

const appended_impossible = """
  The grid is impossible: every piece has been ruled out.
  This corner can't be filled, whatever the rest of the grid holds:
  {appended_corner}
  """

test "the corner of a run that's appended doesn't spoil the fill before it" {
  with_puzzle(elbow_grid, "שלום;95 שור;20 שיר;70 מכתב;50 מים;45", () => {
    Exec.register("broken", Script { runnable: false })
    weaker =
      "(lowest 45, average 47)\nמ כ ת ב\nי # # #\nמ # # #\nacross 1 1 מכתב;50\ndown 1 1 מים;45\n"
    better =
      "(lowest 70, average 82)\nש ל ו מ\nי # # #\nר # # #\nacross 1 1 שלום;95\ndown 1 1 שיר;70\n"
    output = """
      Fill 1 {weaker}
      Found 1 fill.
      Found 0 fills. Time ran out with 2 pieces still open, so the grid may have a fill.
      This corner was the hardest, though it hasn't been ruled out:
      {appended_corner}Fill 1 {better}
      Found 1 fill.
      {appended_impossible}
      """
    result = fill_from(output, "--solver broken")
    expect result.exit_code == 0 and not result.stderr.contains("skipped")
    expect result.stdout
      == "Fill 1 {better}\nFill 2 {weaker}\nFound 2 fills. Every solver failed, so there may be better ones.\n"
  })
}

test "an entry after a summary neither spoils a saved fill nor completes one" {
  with_puzzle(elbow_grid, "שלום;95 שור;20 שיר;70 מכתב;50 מים;45", () => {
    Exec.register("broken", Script { runnable: false })
    whole = "Fill 1 (lowest 45, average 47)\nמ כ ת ב\nי # # #\nמ # # #\nacross 1 1 מכתב;50\ndown 1 1 מים;45\n"
    output = "{whole}\n{appended_impossible}Fill 1\nacross 1 1 שלום\nFound 1 fill.\ndown 1 1 שיר\n"
    result = fill_from(output, "--solver broken")
    expect result.exit_code == 0
    expect result.stderr.starts_with("crossfill: saved:14: skipped this fill: it lacks down 1 1\n")
    expect result.stdout
      == "{whole}\nFound 1 fill. Every solver failed, so there may be better ones.\n"
  })
}

// Every word of this size over the first letters of the alphabet.
fn every_word(size: Size, letter_count: Size) -> Text {
  List
    .filled_by(letter_count.pow(size), n => {
      hebrew.write(
        List.filled_by(size, at => hebrew.Letter(n / letter_count.pow(at) % letter_count))
      )
    })
    .join(" ")
}

test "nothing beats a fill that has the only favorite" {
  with_puzzle(".....\n.#.#.\n.....\n.#.#.\n.....", "{every_word(5, 4)} בגדאב;90", () => {
    best = """
      Fill 1 (lowest 50, average 56)
      ב ג ד א ב
      א # א # א
      א א א א א
      א # א # א
      א א א א ב
      across 1 1 בגדאב;90
      across 3 1 אאאאא;50
      across 5 1 אאאאב;50
      down 1 1 באאאא;50
      down 1 3 דאאאא;50
      down 1 5 באאאב;50

      """
    expect fill_from(best, "--fills 1").stdout == "{best}\nFound 1 fill.\n{each_is_best}"
  })
}

test "nor does a favorite that fits nowhere leave anything to look for" {
  with_puzzle("...#...\n.#.#.#.\n...#...", "{every_word(3, 5)} בגד;90 שיר;90", () => {
    best = """
      Fill 1 (lowest 50, average 55)
      ב ג ד # א א א
      א # א # ב # ב
      א א ב # א א ג
      across 1 1 בגד;90
      across 1 5 אאא;50
      across 3 1 אאב;50
      across 3 5 אאג;50
      down 1 1 באא;50
      down 1 3 דאב;50
      down 1 5 אבא;50
      down 1 7 אבג;50

      """
    expect fill_from(best, "--fills 1").stdout == "{best}\nFound 1 fill.\n{each_is_best}"
  })
}
