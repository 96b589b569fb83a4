// What the tests in this folder share. They run the real main on a simulated machine, where it
// starts itself as its solver.
import exec { Script }
import io
import random
import tasks
import server/scenarios { CommandResult, run_command, write_file }
import /src/hebrew
import /src/main
import /src/protocol
import /src/puzzle { Fill, Percent, Puzzle }
import /src/samples { Sample, ScoredSample, drop_too_alike, letters, model_is_better }
import /src/solver/solver

with scenarios

pub const built_in = "/proc/self/exe"
pub const example_grid: Str = embed "../../example/grid.txt"
pub const example_words: Str = embed "../../example/words.txt"

// Two slots that share their first square.
pub const elbow_grid = "....\n.###\n.###"

pub const caught_lying = "crossfill: solver liar ruled out a fill, so it won't be used again\n"
pub const warning = "That rests on the word of an outside solver.\n"
pub const each_is_best = "Each is the best possible.\n"

pub type Jobs = Int where 1 <= it <= 4

pub fn with_puzzle(grid_text: Str, words: Str, scene: fn()) {
  lines = words.replace(" ", "\n")
  files: [(Str, [u8])] = [("grid", grid_text), ("words", lines)]
  scenarios.run(
    main.main,
    autostart: false,
    files: files,
    other_programs: it => installed(it),
    scene,
  )
}

// The slots don't cross, so any of three short words goes with either of two long ones.
pub fn with_two_slots(scene: fn()) { with_puzzle("..#...", "אב בא גא אאא בבב", scene) }

// One slot, so each word is a fill.
pub fn with_three_scores(scene: fn()) { with_puzzle("..", "אב;20 אג;60 אד;70", scene) }

// The programs on the simulated machine, unless a test registers a script in their place.
fn installed(program: Str) -> u8 {
  match program {
    "score-blind" => score_blind_solver()
    "slow-score-blind" => {
      _ = tasks.sleep(3s)
      score_blind_solver()
    }
    else => main.main()
  }
}

// An honest outside solver, which refuses the lines that are meant for the built-in one.
fn score_blind_solver() -> u8 {
  known = ["square", "slot", "word", "seed", "differ", "unlike", "piece", "dead", "end"]
  {
    input = io.read_stdin().utf8_lossy()
    if not input.lines().all(line => known.has(line.cut(' ').0)) { return 2 }
    (board, job) = protocol.read_job(input)
    solver.solve(board, protocol.Job { ..job, dead_ends: [] }, reply => {
      if reply is :fill(_) | :no_fill { io.write_stdout(reply.write()) }
    })
  } catch _ {
    return 1
  }

  0
}

pub fn silence() -> Script { Script { steps: [:read_to_end, :sleep(24h)] } }

pub fn answer(line: Str) -> Script { Script { steps: [:read_to_end, :stdout("{line}\n")] } }

// Leaves out the direction marks.
pub fn fill_with(options: Str) -> CommandResult {
  result = run_command("fill grid words {options}")
  CommandResult { ..result, stdout: result.stdout.replace("\u{200f}", "") }
}

pub fn fill_from(output: Str, options: Str = "") -> CommandResult {
  write_file("saved", output)
  fill_with("--from saved {options}")
}

pub fn only_fill(lines: Str) -> CommandResult {
  CommandResult { stdout: "Fill 1\n{lines}\n\nFound 1 fill. No other fill differs enough.\n" }
}

// An output for `with_two_slots`, with three lines for each fill.
pub fn two_slots_output(fills: [Str]) -> Text {
  fills.map(it => "Fill 1\nacross 1 1 {it.replace(" ", "\nacross 1 4 ")}\n").join("")
}

// Letterings of a sample's grid in any order. Most are fills, and some of those come twice.
pub fn draw_saved(sample: Sample, seed: u32) -> List<Fill> {
  var rng = random.new(seed)
  fills = sample.all_fills()
  letterings = samples.sequences(sample.puzzle().square_count)
  List.filled_by(rng.below(8), _ => {
    if rng.below(4) > 0 and rng.choice(fills) is some(fill) { return fill }
    letterings[rng.below(letterings.size)]
  })
}

// Spreads the fills over up to three files, in order, and returns the options that name those.
pub fn save(small: Puzzle, fills: [Fill], seed: u32) -> Text {
  var rng = random.new(Int(seed) + 1)
  names = ["saved", "more", "last"][..rng.between(1, 3)]
  homes = fills.map(_ => rng.below(names.size)).sorted()
  var outputs = List.filled(names.size, Text(""))
  for index, fill in fills {
    edit output = outputs[homes[index]]
    output.add("Fill 1\n")
    for at, word in samples.model_entries(small, fill) {
      output.add("{small.slots[at].name()} {hebrew.write(word)}\n")
    }
  }

  for at, name in names { write_file(name, outputs[at]) }
  names.map(name => "--from {name}").join(" ")
}

pub fn printed_fills(output: Str) -> List<Fill> {
  output.split_text("Fill ").list()[1..].map(text => {
    letters(
      text.lines()
        .filter(line => line.starts_with("\u{200f}"))
        .join("")
        .replace("\u{200f}", "")
        .replace("#", "")
    )
  })
}

pub fn headings(output: Str) -> List<Text> {
  output.lines().filter(line => line.starts_with("Fill ")).map(line => Text(line))
}

// Checks that the printed fills are valid, varied and in order, and returns the ones that could
// have been chosen in place of one of them, or after them.
pub fn better_choices(sample: ScoredSample, differ: Percent, output: Str) -> List<Fill> {
  small = sample.puzzle()
  found = printed_fills(output)
  var left = sample.plain.all_fills(), missed = List<Fill>()
  for at, printed in found {
    scores = sample.scores_of(printed)
    expect left.has(printed)
    expect not found[at..].any(later => model_is_better(sample.scores_of(later), scores))
    missed.append(left.filter(other => model_is_better(sample.scores_of(other), scores)))
    drop_too_alike(edit left, small, printed, differ)
  }

  expect found.size <= 3
  if found.size < 3 { missed + left } else { missed }
}
