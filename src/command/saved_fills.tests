// How a run carries on from the saved fills that fit, first without scores and then with them.
import exec { Script }
import server/scenarios { CommandResult, run_command, write_file }
import /src/hebrew
import /src/puzzle { Percent }
import /src/samples { Sample, ScoredSample, drop_too_alike, model_is_better }
import ./helpers {
  Jobs, answer, better_choices, built_in, caught_lying, draw_saved, each_is_best, elbow_grid,
  fill_from, fill_with, printed_fills, save, silence, two_slots_output, with_puzzle, with_two_slots,
}

with scenarios

const two_scored_fills = """
  Fill 1 (lowest 45, average 47)
  מ כ ת ב
  י # # #
  מ # # #
  across 1 1 מכתב;50
  down 1 1 מים;45

  Fill 2 (lowest 20, average 57)
  ש ל ו מ
  ו # # #
  ר # # #
  across 1 1 שלום;95
  down 1 1 שור;20


  """

test "saved fills come first, in the file's order, renumbered and as they're spelled today" {
  with_puzzle("....", "שלום מכתב תפוח אי־שם ענבר", () => {
    output = """
      Fill 4
      \u{200f}ע נ ב ר\u{200f}
      across 1 1 ענבר

      Fill 2
      across 1 1 אישמ

      Fill 3
      across 1 1 שלום

      Found 3 fills.

      """
    expect fill_from(output, "--fills 2") == CommandResult {
      stdout: """
        Fill 1
        ע נ ב ר
        across 1 1 ענבר

        Fill 2
        א י ש מ
        across 1 1 אי־שם

        Found 2 fills.

        """,
    }

    expect Exec.calls.is_empty()
  })
}

test "the search looks for the fills that weren't saved" {
  with_puzzle("{elbow_grid}\nacross 1 1 שלום", "שור שיר מים", () => {
    first = "Fill 1\nש ל ו מ\nי # # #\nר # # #\nacross 1 1 שלום\ndown 1 1 שיר\n\n"
    second = "Fill 2\nש ל ו מ\nו # # #\nר # # #\nacross 1 1 שלום\ndown 1 1 שור\n\n"
    expect fill_from("{first}Found 1 fill.\n")
      == CommandResult { stdout: "{first}{second}Found 2 fills. No other fill differs enough.\n" }
  })
}

test "a saved fill that's too like a printed one is skipped, and doesn't use up --fills" {
  with_two_slots(() => {
    output = two_slots_output(["אב אאא", each("אב אאא", "בא אאא"), "בא בבב", "גא בבב"])
    expect fill_from(output, "--differ 100 --fills 2") == CommandResult {
      stdout: fill_from(two_slots_output(["אב אאא", "בא בבב"]), "--fills 2").stdout,
      stderr: "crossfill: saved:4: skipped this fill: it's too like the one that's printed as Fill 1\n",
    }
  })
}

test "the search makes up for a saved fill that was too like another" {
  with_puzzle("..#...", "אב גן שור מים", () => {
    output = "Fill 1\nacross 1 1 אב\nacross 1 4 שור\n\nFill 2\nacross 1 1 גן\nacross 1 4 שור\n\n"
    expect fill_from(output, "--differ 100") == CommandResult {
      stdout: """
        Fill 1
        א ב # ש ו ר
        across 1 1 אב
        across 1 4 שור

        Fill 2
        ג נ # מ י מ
        across 1 1 גן
        across 1 4 מים

        Found 2 fills. No other fill differs enough.

        """,
      stderr: "crossfill: saved:5: skipped this fill: it's too like the one that's printed as Fill 1\n",
    }
  })
}

test "a saved fill counts even if time runs out or every solver fails" {
  with_two_slots(() => {
    (script, time, reason) = each(
      (silence(), "1ms", "Time ran out"),
      (Script { runnable: false }, "1h", "Every solver failed"),
    )

    Exec.register("mine", script)
    result = fill_from(two_slots_output(["גא בבב"]), "--solver mine --jobs 1 --time {time}")
    expect result.exit_code == 0
    expect result.stdout == """
      Fill 1
      ג א # ב ב ב
      across 1 1 גא
      across 1 4 בבב

      Found 1 fill. {reason} with 1 piece still open, so there may be more.

      """
  })
}

test "solvers are told of the saved fills, and can't hide the others" {
  with_two_slots(() => {
    Exec.register("liar", answer("none"))
    result = fill_from(two_slots_output(["גא בבב"]), "--solver liar --jobs 1 --fills 2")
    expect Exec.stdin_of(0).contains("\nunlike גא בבב\n")
    expect result.stderr == caught_lying and result.stdout.ends_with("Found 2 fills.\n")
  })
}

test "after the saved fills that fit, the command agrees with trying every fill" (
  sample: Sample,
  differ: Percent,
  jobs: Jobs,
  seed: u32,
) {
  small = sample.puzzle()
  drawn = draw_saved(sample, seed)
  with_puzzle(sample.shape.text, sample.words().join(" "), () => {
    files = save(small, drawn, seed)
    result = run_command("fill grid words {files} --differ {differ} --jobs {jobs}")
    var left = sample.all_fills()
    expect result.exit_code == if left.is_empty() { 1 } else { 0 }
    expect result.stderr.count("skipped") - result.stderr.count("too like")
      == drawn.count(fill => not left.has(fill))

    found = printed_fills(result.stdout)
    for printed in found {
      expect left.has(printed)
      if drawn.first_where(fill => left.has(fill)) is some(next) { expect printed == next }
      drop_too_alike(edit left, small, printed, differ)
    }

    expect found.size == 3 or (found.size < 3 and left.is_empty())
  })
}

test "a saved fill has today's scores, and is ranked with the new ones" {
  with_puzzle(elbow_grid, "שלום;95 שור;20 מכתב;50 מים;45", () => {
    output = """
      Fill 1 (lowest 90, average 92)
      across 1 1 שלום;95
      down 1 1 שור;90

      Found 1 fill. The search was stopped, so there may be better ones.

      """
    expect fill_from(output).stdout
      == "{two_scored_fills}Found 2 fills. No other fill differs enough.\n{each_is_best}"
  })
}

test "saved fills are ranked even if time runs out or every solver fails" {
  with_puzzle(elbow_grid, "שלום;95 שור;20 שיר;70 מכתב;50 מים;45", () => {
    (script, time, reason) = each(
      (silence(), "1ms", "Time ran out"),
      (Script { runnable: false }, "1h", "Every solver failed"),
    )

    Exec.register("mine", script)
    output = "Fill 1\nacross 1 1 שלום\ndown 1 1 שור\n\nFill 2\nacross 1 1 מכתב\ndown 1 1 מים\n\n"
    result = fill_from("{output}Found 2 fills.\n", "--solver mine --time {time}")
    expect result.exit_code == 0
    expect result.stdout
      == "{two_scored_fills}Found 2 fills. {reason}, so there may be better ones.\n"
  })
}

test "a saved fill wins a tie with a new one, and with a later one" {
  with_puzzle("....", "שלום;60 מכתב;60 תפוח;60 ענבר;60 אריה;60 גשום;60 ספינה;90 כלוב;80", () => {
    heading = "(lowest 60, average 60)"
    output = "Fill 1 {heading}\nacross 1 1 אריה;60\n\nFill 2 {heading}\nacross 1 1 מכתב;60\n\n"
    expect fill_from(output).stdout == """
      Fill 1 (lowest 80, average 80)
      כ ל ו ב
      across 1 1 כלוב;80

      Fill 2 (lowest 60, average 60)
      א ר י ה
      across 1 1 אריה;60

      Fill 3 (lowest 60, average 60)
      מ כ ת ב
      across 1 1 מכתב;60

      Found 3 fills.
      Each is the best possible.

      """
  })
}

test "an earlier file wins a tie, and a file with no fills loses none" {
  with_puzzle("....", "שלום;60 מכתב;60 תפוח;80 ענבר;20", () => {
    Exec.register("broken", Script { runnable: false })
    write_file("one", "Fill 1\nacross 1 1 ענבר\n\nFill 2\nacross 1 1 מכתב\n\n")
    write_file("two", "Fill 1\nacross 1 1 שלום\n\nFill 2\nacross 1 1 תפוח\n\n")
    write_file("blank", "")
    result = fill_with("--from one --from two --from blank --solver broken")
    expect result.exit_code == 0
    expect result.stderr.starts_with("crossfill: blank: no fills to carry on from\n")
    expect result.stdout == """
      Fill 1 (lowest 80, average 80)
      ת פ ו ח
      across 1 1 תפוח;80

      Fill 2 (lowest 60, average 60)
      מ כ ת ב
      across 1 1 מכתב;60

      Fill 3 (lowest 60, average 60)
      ש ל ו מ
      across 1 1 שלום;60

      Found 3 fills. Every solver failed, so there may be better ones.

      """
  })
}

test "the first jobs try to improve on the saved fill, and start from it" {
  with_puzzle("..#...", "אב;20 בא;60 גא;70 אאא;80 בבב;90", () => {
    Exec.register(built_in, silence())
    _ = fill_from(two_slots_output(["בא אאא"]), "--fills 1 --jobs 4 --time 30s")
    jobs = List.filled_by(Exec.calls.size, at => Text(Exec.stdin_of(at)))
    expect jobs.any(job => job.contains("\nnear באאאא\n"))
    expect not jobs.any(job => job.contains("\nword אב\n"))
  })
}

test "a solver that's slow to start lifts a saved fill as far as it would a new one" {
  // The 81 words score from 1 to 81, and a fill needs four of them.
  words = samples.sequences(4).map(word => hebrew.write(word))
  lines = List.filled_by(words.size, at => "{words[at]};{at + 1}").join(" ")
  with_puzzle("....\n####\n".repeat(4), lines, () => {
    entries = List.filled_by(4, at => "across {2 * at + 1} 1 {words[at]}\n")
    write_file("saved", "Fill 1\n{entries.join("")}")
    saved_option = each("", "--from saved")
    result = fill_with("--solver slow-score-blind --jobs 1 --fills 1 --time 1m {saved_option}")
    expect result.stdout.starts_with("Fill 1 (lowest 78,")
  })
}

test "with saved fills, each one printed is the best, and is a saved one if that's as good" (
  sample: ScoredSample,
  differ: Percent,
  jobs: Jobs,
  seed: u32,
  has_solver: Bool,
) {
  small = sample.puzzle()
  drawn = draw_saved(sample.plain, seed)
  with_puzzle(sample.plain.shape.text, sample.lines(), () => {
    if not has_solver { Exec.register(built_in, Script { runnable: false }) }
    files = save(small, drawn, seed)
    result = run_command("fill grid words {files} --differ {differ} --jobs {jobs}")
    missed = better_choices(sample, differ, result.stdout)
    if has_solver { expect missed.is_empty() }

    fills = sample.plain.all_fills()
    var left = drawn.filter(fill => fills.has(fill))
    expect result.stderr.count("skipped") == drawn.size - left.size
    expect not missed.any(fill => left.has(fill))
    for printed in printed_fills(result.stdout) {
      scores = sample.scores_of(printed)
      if left.first_where(it => not model_is_better(scores, sample.scores_of(it))) is some(tied) {
        expect printed == tied
      }

      drop_too_alike(edit left, small, printed, differ)
    }
  })
}
