// Outside solvers that rule out fills, and the second look that checks their word.
import exec { Script, ScriptStep }
import random
import server/scenarios { CommandResult, run_command, start_command }
import /src/hebrew
import /src/puzzle { Fill, Percent, Puzzle }
import /src/samples { Sample, ScoredSample, drop_too_alike }
import ./helpers {
  Jobs, answer, better_choices, built_in, caught_lying, each_is_best, example_grid, example_words,
  fill_with, headings, only_fill, printed_fills, silence, warning, with_puzzle, with_three_scores,
  with_two_slots,
}

with scenarios

// One job of a solver that makes things up. Every sample has at least four squares.
fn made_up_replies(edit rng: random.Rng) -> Script {
  var steps: List<ScriptStep> = [:read_to_end, :sleep(100ms * rng.below(2))]
  for _ in 0..rng.below(3) {
    steps.push(:stdout("dead {rng.below(4)}={["א", "ב", "בג", "אבג"][rng.below(4)]}\n"))
  }

  if rng.below(4) > 0 {
    steps.push(if rng.below(4) > 0 { :stdout("none\n") } else { :sleep(1h) })
  }

  Script { steps }
}

// The --solver options that name some liars, and whether the built-in solver never answers.
type Liars { options: Text, is_built_in_stuck: Bool }

// For up to `max_jobs` jobs, each liar makes things up or sends one of `fills`. Then it says
// `none`.
fn register_liars(seed: u32, max_jobs: Int, fills: [Fill] = []) -> Liars {
  var rng = random.new(seed)
  for name in ["one", "two"] {
    for _ in 0..rng.below(max_jobs + 1) {
      script = if rng.below(2) == 0 and rng.choice(fills) is some(fill) {
        answer("fill {hebrew.write(fill)}")
      } else {
        made_up_replies(edit rng)
      }

      Exec.register_once(name, script)
    }

    Exec.register(name, answer("none"))
  }

  is_built_in_stuck = rng.below(4) == 0
  if is_built_in_stuck { Exec.register(built_in, silence()) }
  others = ["", "--solver two", "--solver built-in", "--solver two --solver built-in"]
  Liars { options: "--solver one {others[rng.below(4)]}", is_built_in_stuck }
}

test "a solver that only says none can't make a good grid impossible" {
  with_puzzle(example_grid, example_words, () => {
    Exec.register("liar", answer(each("none", "dead")))
    result = fill_with("--solver liar --jobs 2")
    expect result.exit_code == 0 and result.stderr == caught_lying
    expect result.stdout.starts_with("Fill 1\n")
      and result.stdout.ends_with(
        "Found 1 fill. Every solver failed with 2 pieces still open, so there may be more.\n"
      )
  })
}

test "a solver that only says none can't hide fills from the built-in one" {
  with_puzzle(example_grid, example_words, () => {
    Exec.register("liar", answer("none"))
    result = fill_with("--solver built-in --solver liar --jobs {each(1, 2, 4)}")
    expect result.exit_code == 0 and result.stdout.ends_with("Found 3 fills.\n")
  })
}

test "a solver can't pass a fill off as the best" {
  with_puzzle("..", "אב;20 אג;60", () => {
    Exec.register_once("liar", answer("fill אב"))
    Exec.register("liar", answer("none"))
    result = fill_with("--solver liar --jobs 1 --fills 1")
    expect result.stderr.contains(caught_lying)
    expect headings(result.stdout) == ["Fill 1 (lowest 60, average 60)"]
    expect result.stdout.ends_with("Every solver failed, so there may be better ones.\n")
  })
}

test "a solver that's right about the grid can't blame a corner that has a fill" {
  // Either slot can be filled on its own, and only together do they need a second word.
  with_puzzle("..#..", "אב", () => {
    Exec.register("liar", answer("none"))
    expect fill_with("--solver liar --jobs 1") == CommandResult {
      exit_code: 3,
      stdout: "Found 0 fills. Every solver failed with 1 piece still open, so the grid may have a fill.\n",
      stderr: caught_lying,
    }
  })
}

test "once a solver is caught blaming a corner, the others find the true one" {
  with_puzzle("..#..#...", "אב אאא", () => {
    Exec.register("liar", answer("none"))
    Exec.register_once(built_in, silence())
    result = fill_with("--solver liar --solver built-in --jobs 1")
    expect result.exit_code == 1 and result.stderr == caught_lying
    expect result.stdout.contains("\n? ? # ? ? # . . .\n") and not result.stdout.contains(warning)
  })
}

test "the solver that first ruled a fill out is dropped, and not one that it misled" {
  with_puzzle("..", "אב אג", () => {
    // The liar's dead end closes no piece by itself. In the second case, it has been dropped for
    // crashing before the search ends.
    Exec.register("liar", Script { steps: [:read_to_end, :stdout("dead 1=ג\n")], code: 1 })
    for _ in 0..each(0, 2) { Exec.register_once("misled", Script { code: 1 }) }
    Exec.register_once("misled", answer("fill אב"))
    Exec.register("misled", answer("none"))
    result = fill_with("--solver liar --solver misled --jobs 1")
    expect result.stderr.ends_with(caught_lying) and not result.stderr.contains("misled ruled")
    expect result.stdout.ends_with("Found 2 fills. No other fill differs enough.\n")
  })
}

test "a fill from the second look counts toward --fills" {
  with_puzzle("..", "אב", () => {
    Exec.register("liar", answer("none"))
    expect fill_with("--solver liar --fills 1") == CommandResult {
      stdout: "Fill 1\nא ב\nacross 1 1 אב\n\nFound 1 fill.\n",
      stderr: caught_lying,
    }
  })
}

test "the second look is one job, with the fills so far, the whole grid and no dead ends" {
  with_two_slots(() => {
    for fill in ["אבאאא", "באבבב"] { Exec.register_once("honest", answer("fill {fill}")) }
    Exec.register("honest", answer("dead 2=א\nnone"))
    Exec.register(built_in, answer("none"))
    result = fill_with("--solver honest --jobs 1 --differ 100")
    expect result.stdout.ends_with("Found 2 fills. No other fill differs enough.\n")
    expect result.stderr == ""
    expect Exec.calls.size == 4 and Exec.calls[3][0] == built_in
    expect Exec.stdin_of(3).ends_with("\ndiffer 2\nunlike אב אאא\nunlike בא בבב\npiece\nend\n")
  })
}

test "no second look is taken when no outside solver has ruled anything out" {
  with_puzzle("..", "אב", () => {
    Exec.register("silent", silence())
    Exec.register_once(built_in, answer("fill אב"))
    Exec.register(built_in, answer("none"))
    options = each("--jobs 1", "--jobs 2 --solver built-in --solver silent")
    expect fill_with(options) == only_fill("א ב\nacross 1 1 אב")
    expect Exec.calls.count(call => call[0] == built_in) == 2
  })
}

test "a second look gets --piece-time within --time, and then the verdict stands with a warning" {
  with_puzzle("..", "אב", () => {
    (look, options, total) = each(
      (silence(), "--piece-time 20s", 23s),
      (silence(), "--piece-time 20s --time 8s", 8s),
      (Script { steps: [:read_to_end, :sleep(2s)], code: 1 }, "", 5s),
    )

    Exec.register_once("mine", answer("fill אב"))
    Exec.register("mine", Script { steps: [:read_to_end, :sleep(3s), :stdout("none\n")] })
    Exec.register(built_in, look)
    process = start_command("fill grid words --solver mine --jobs 1 {options}")
    expect process.wait_for_exit(total - 500ms) is none
    expect process.wait_for_exit(1s) == 0 and Exec.calls.count(call => call[0] == built_in) == 1
    expect process.stdout().ends_with("Found 1 fill. No other fill differs enough.\n{warning}")
  })
}

test "if the second look at the best fill doesn't finish, there's a warning" {
  with_three_scores(() => {
    Exec.register_once("liar", answer("fill אב"))
    Exec.register("liar", answer("none"))
    Exec.register(built_in, each(silence(), Script { code: 1 }))
    result = fill_with("--solver liar --jobs 1 --fills 1")
    expect result.exit_code == 0
    expect result.stdout.ends_with("אב;20\n\nFound 1 fill.\n{each_is_best}{warning}")
  })
}

test "the grid and its corner each get a second look, and a warning if either doesn't finish" {
  // The two short slots need the one short word.
  with_puzzle("..#..#...", "אב אאא", () => {
    (grid_finishes, corner_finishes) = (each(true, false), each(true, false))
    Exec.register("honest", silence())
    for finishes in [grid_finishes, corner_finishes] {
      Exec.register_once(built_in, if finishes { answer("none") } else { silence() })
    }

    // It rules out the grid, and then the third part that's tried, which leaves out the long slot.
    for job in [answer("none"), silence(), silence(), answer("none")] {
      Exec.register_once("honest", job)
    }

    result = fill_with("--solver honest --jobs 1")
    expect Exec.calls.count(call => call[0] == built_in) == 2
    expect result == CommandResult {
      exit_code: 1,
      stdout: """
        The grid is impossible: every piece has been ruled out.
        This corner can't be filled, whatever the rest of the grid holds:
        ? ? # ? ? # . . .
        across 1 1 (1 listed word of 2 letters)
        across 1 4 (1 listed word of 2 letters)
        {if grid_finishes and corner_finishes { "" } else { warning }}
        """,
    }
  })
}

test "a corner that's the whole grid gets no look of its own" {
  with_puzzle("..#..", "אב", () => {
    Exec.register_once("honest", answer("none"))
    Exec.register("honest", silence())
    Exec.register(built_in, silence())
    expect fill_with("--solver honest --jobs 1").stdout.ends_with(warning)
    expect Exec.calls.count(call => call[0] == built_in) == 1
  })
}

test "whatever outside solvers say, what's printed is true or is said to rest on their word" (
  sample: Sample,
  differ: Percent,
  jobs: Jobs,
  seed: u32,
) {
  small = sample.puzzle()
  with_puzzle(sample.shape.text, sample.words().join(" "), () => {
    Liars { options, is_built_in_stuck } = register_liars(seed, max_jobs: 5)
    result = run_command("fill grid words --fills 4 --differ {differ} --jobs {jobs} {options}")
    expect not result.stderr.contains("built-in")

    var left = sample.all_fills()
    found = printed_fills(result.stdout)
    for printed in found {
      expect left.has(printed)
      drop_too_alike(edit left, small, printed, differ)
    }

    if result.stdout.ends_with(warning) {
      expect is_built_in_stuck
    } else if result.stdout.contains("No other fill") {
      expect left.is_empty()
    } else if result.stdout.contains("impossible") {
      slots = small.slots.filter(slot => result.stdout.contains("\n{slot.name()} "))
      corner = Puzzle { ..small, slots }
      expect left.is_empty()
      expect not samples.sequences(small.square_count).any(it => corner.accepts(it))
    }
  })
}

test "whatever outside solvers say, a fill is the best or is said to rest on their word" (
  sample: ScoredSample,
  differ: Percent,
  jobs: Jobs,
  seed: u32,
) {
  fills = sample.plain.all_fills()
  with_puzzle(sample.plain.shape.text, sample.lines(), () => {
    Liars { options, is_built_in_stuck } = register_liars(seed, max_jobs: 11, fills: fills)
    result = run_command("fill grid words --differ {differ} --jobs {jobs} {options}")
    expect not result.stderr.contains("built-in")

    missed = better_choices(sample, differ, result.stdout)
    if result.stdout.ends_with(warning) {
      expect is_built_in_stuck
    } else if result.stdout.contains(each_is_best) or result.stdout.contains("impossible") {
      expect missed.is_empty()
    }
  })
}
