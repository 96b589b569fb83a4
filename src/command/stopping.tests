// What's printed when a signal stops the run, or its output is closed.
import exec { Script }
import random
import unix
import server/scenarios { run_command, start_command, write_file }
import /src/samples { ScoredSample, letters }
import ./helpers {
  answer, built_in, draw_saved, printed_fills, save, silence, two_slots_output, warning,
  with_puzzle, with_three_scores, with_two_slots,
}

with scenarios

fn before_summary(output: Str) -> Text {
  end = (output.find_bytes("Found ") else output.find_bytes("The grid is impossible"))
    else panic("there's no summary in: {output}")
  output[..end]
}

test "a signal keeps the fills so far, and says that the search is undecided" {
  with_two_slots(() => {
    (signal, exit_code) = each((unix.SignalKind.int, 130), (:term, 143), (:hup, 129))
    Exec.register("silent", silence())
    Exec.register_once("silent", Script { steps: [:read_to_end, :stdout("fill אבאאא\n")] })
    process = start_command("fill grid words --solver silent --jobs 2")
    scenarios.wait(5s)
    expect process.stdout().contains("across 1 4 אאא")
    process.signal(signal)
    expect process.wait_for_exit(5s) == exit_code
    expect process.stdout().ends_with(
      "Found 1 fill. The search was stopped with 2 pieces still open, so there may be more.\n"
    )
  })
}

test "each improvement is told at once, and a signal prints the fills" {
  with_three_scores(() => {
    for fill in ["אב", "אב", "אג"] { Exec.register_once("mine", answer("fill {fill}")) }
    Exec.register("mine", silence())
    process = start_command("fill grid words --solver mine --jobs 1 --fills 1")
    scenarios.wait(5s)
    expect process.stdout() == ""
    expect process.stderr() == """
      crossfill: best fill so far: lowest 20, average 20
      crossfill: best fill so far: lowest 60, average 60

      """

    process.signal(:int)
    expect process.wait_for_exit(1s) == 130
    expect process.stdout()
      .ends_with("אג;60\n\nFound 1 fill. The search was stopped, so there may be better ones.\n")
  })
}

test "the best saved fill comes first after a signal, wherever it was in the file" {
  with_puzzle("..#...", "אב;20 בא;60 גא;70 אאא;80 בבב;90", () => {
    Exec.register("silent", silence())

    // The last is past --fills, and too like each of the others.
    write_file("saved", two_slots_output(["אב אאא", "בא אאא", "גא אאא"]))
    process = start_command("fill grid words --from saved --solver silent --fills 1 --differ 100")
    scenarios.wait(each(100ms, 1m))
    process.signal(:int)
    expect process.wait_for_exit(1s) == 130
    expect printed_fills(process.stdout()) == [letters("גא אאא")]
    expect process.stderr() == "crossfill: best fill so far: lowest 70, average 75\n"
  })
}

test "a signal costs no fill that running out of time would print, however long the run then waits" (
  sample: ScoredSample,
  has_scores: Bool,
  seed: u32,
) {
  var rng = random.new(seed)
  words = if has_scores { sample.lines() } else { sample.plain.words().join(" ") }
  with_puzzle(sample.plain.shape.text, words, () => {
    Exec.register(built_in, silence())
    files = save(sample.puzzle(), draw_saved(sample.plain, seed), seed)
    timed_out = run_command("fill grid words {files} --jobs 1 --time 1ms")

    // The signal comes while one of the files is being read, or else during the search.
    if ["grid", "saved", "words"].get(rng.below(4)) is some(slow_file) {
      scenarios.set_disk_fault(:stalled(slow_file))
    }

    process = start_command("fill grid words {files} --jobs 1 --time 48h")
    scenarios.wait(500ms)
    process.signal([unix.SignalKind.int, :term, :hup][rng.below(3)])
    scenarios.wait([0s, 1m, 24h][rng.below(3)])
    scenarios.set_disk_fault(:ok)
    expect process.wait_for_exit(5s) is not none

    // Narrowing alone may have settled the search by then, so the summaries can differ.
    expect before_summary(process.stdout()) == before_summary(timed_out.stdout)
  })
}

test "a signal during the second look leaves the verdict with a warning" {
  with_two_slots(() => {
    Exec.register("liar", answer("none"))
    Exec.register(built_in, silence())
    process = start_command("fill grid words --solver liar")
    scenarios.wait(5s)
    process.signal(:int)
    expect process.wait_for_exit(1s) == 130
    expect process.stdout().starts_with("The grid is impossible")
    expect process.stdout().ends_with("across 1 4 (2 listed words of 3 letters)\n{warning}")
  })
}

test "a fill that couldn't be printed isn't a success" {
  with_two_slots(() => {
    process = start_command("fill grid words", has_piped_output: true)
    process.close_output()
    expect process.wait_for_exit(5s) == 4
    expect process.stderr().starts_with("crossfill: output was lost: ")
  })
}
