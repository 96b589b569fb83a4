// Time limits, and solvers that are silent, fail or send a wrong fill.
import exec { Script }
import unix
import server/scenarios { start_command }
import ./helpers {
  answer, example_grid, example_words, fill_with, silence, with_puzzle, with_two_slots,
}

with scenarios

test "by default, there's a job for each core" {
  with_two_slots(() => {
    Exec.register("silent", silence())
    expect fill_with("--solver silent --time 5s").exit_code == 3
    expect Exec.calls.size == Process.cpu_count() > 1
  })
}

test "by default, a piece gets ten seconds and the search gets an hour" {
  with_two_slots(() => {
    Exec.register("silent", silence())
    process = start_command("fill grid words --solver silent --jobs 1")
    scenarios.wait(9.5s)
    expect Exec.calls.size == 1
    scenarios.wait(1s)
    expect Exec.calls.size == 2
    expect process.wait_for_exit(1h - 11s) is none
    expect process.wait_for_exit(1s) == 3
  })
}

test "a job that replaces a crashed one has a deadline of its own" {
  with_puzzle(example_grid, example_words, () => {
    Exec.register_once("silent", Script { steps: [:read_to_end, :sleep(1s)], code: 1 })
    Exec.register("silent", silence())
    _ = start_command("fill grid words --solver silent --jobs 2 --piece-time 2s --time 4s")

    // How many jobs have been stopped, just before and just after 2s and 3s.
    for (pause, stopped) in [(1.9s, 0), (200ms, 1), (800ms, 1), (200ms, 2)] {
      scenarios.wait(pause)
      expect Exec.signals.size == stopped
      expect Exec.calls.size == 3 + stopped
    }
  })
}

test "when time runs out, the grid isn't called impossible" {
  with_two_slots(() => {
    Exec.register("silent", silence())
    result = fill_with("--solver silent --jobs 2")
    expect result.exit_code == 3
    expect result.stdout == """
      Found 0 fills. Time ran out with 6 pieces still open, so the grid may have a fill.
      This corner was the hardest, though it hasn't been ruled out:
      ? ? # . . .
      across 1 1 (3 listed words of 2 letters)

      """
  })
}

test "a run that found a fill succeeds, however it then ends" {
  with_two_slots(() => {
    (afterward, reason) =
      each((silence(), "Time ran out"), (Script { runnable: false }, "Every solver failed"))
    Exec.register("once", afterward)
    Exec.register_once("once", answer("fill אבאאא"))
    result = fill_with("--solver once --jobs 1 --time 5s")
    expect result.exit_code == 0 and result.stdout.starts_with("Fill 1\n")
    expect result.stdout.ends_with(
      "Found 1 fill. {reason} with 1 piece still open, so there may be more.\n"
    )
  })
}

test "a solver that never answers doesn't hold up one that does" {
  with_two_slots(() => {
    Exec.register("silent", silence())
    result = fill_with("--solver silent --solver built-in --jobs {each(1, 2, 5)} --differ 100")
    expect result.exit_code == 0
    expect result.stdout.ends_with("Found 2 fills. No other fill differs enough.\n")
  })
}

test "a solver that can't be run is dropped" {
  with_two_slots(() => {
    Exec.register("broken", Script { runnable: false })
    result = fill_with("--solver broken --jobs 2")
    expect result.exit_code == 3
    expect result.stdout
      == "Found 0 fills. Every solver failed with 2 pieces still open, so the grid may have a fill.\n"
    expect result.stderr == "crossfill: solver broken isn't a program, so it won't be used again\n"
  })
}

test "the other solvers search what a wrong one had ruled out" {
  with_two_slots(() => {
    Exec.register("wrong", Script { steps: [:read_to_end, :stdout("dead 2=א\nfill אאאאא\n")] })
    result = fill_with("--solver wrong --solver built-in --jobs 1 --differ 100")
    expect result.stderr == "crossfill: solver wrong sent a wrong fill, so it won't be used again\n"
    expect result.stdout.contains("across 1 4 אאא") and result.stdout.contains("across 1 4 בבב")
  })
}

test "a job that may have built on a wrong solver's dead ends isn't believed" {
  // This piece can't be split, so the two jobs share it, and it's the same piece when it's
  // reopened.
  with_puzzle("..", "אב", () => {
    Exec.register("wrong", Script { steps: [:read_to_end, :sleep(1s), :stdout("fill בב\n")] })
    Exec.register_once("misled", Script { steps: [:read_to_end, :sleep(2s), :stdout("none\n")] })
    Exec.register("misled", Script { steps: [:read_to_end, :sleep(3s), :stdout("fill אב\n")] })
    result = fill_with("--solver wrong --solver misled --jobs 2 --fills 1")
    expect result.exit_code == 0 and result.stdout.ends_with("Found 1 fill.\n")
  })
}
