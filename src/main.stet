// crossfill fill GRID WORDS [options]
// crossfill solve
import cli
import io
import sockets
import system
import tasks
import unix
import ./goal { is_better }
import ./grid { Grid }
import ./improve
import ./pool { Pool, Program }
import ./protocol
import ./puzzle { Fill, Percent, Puzzle, is_fill }
import ./race { Plan }
import ./report
import ./saved { Section }
import ./schedule { Schedule }
import ./search { Search }
import ./session
import ./solver/solver
import ./word_list { BadLine, Score, WordList, is_cut_at }

// Fills a Hebrew crossword, with several solvers at once.
type Crossfill =
  | fill(grid: cli.File, words: cli.File, Options)  // find fills for a grid, from a word list
  | solve                                           // be the built-in solver, for one job

data Options {
  fills: Count = 3,           // how many fills to look for
  differ: Percent = 30,       // how much of two fills has to differ, outside the theme
  min_score: Score = 1,       // leave out the words that score under this
  time: Limit = 1h,           // when to give up
  piece_time: Limit = 10s,    // when to split a piece again; its halves get twice as long
  jobs: Count?,               // how many solvers run at once, if not one for each core
  solver: List<cli.Setting>,  // a solver to run, or built-in
  from: List<cli.File>,       // an earlier run's output, whose fills to carry on from
}

Crossfill is cli.Cli
Options is cli.Cli { differ as "--differ PERCENT", solver as "--solver PROGRAM" }

type Count = Int where 1 <= it
type Limit = Duration where it >= 1ms, "has to be at least 1ms"

table Exit    | code: u8 {
  filled      | 0
  impossible  | 1
  bad_input   | 2
  undecided   | 3
  lost_output | 4
}

type BadInput { message: Text }

fn read<T: Owned>(file: cli.File, parse: fn(Str) -> T fails BadLine) -> T {
  text = io.read_text(file.path()) catch e { fail BadInput { message: "{e.unquoted()}" } }
  parse(text) catch e {
    fail BadInput { message: "{file.text()}:{e.number}: {e.problem}" }
  }
}

// An output that was cut off in the middle of a character still has its earlier fills.
fn read_saved(file: cli.File) -> List<Section> {
  bytes = io.read(file.path()) catch e { fail BadInput { message: "{e.unquoted()}" } }
  text = bytes.trim_partial_char().utf8()
    else fail BadInput { message: "{io.error(file.path(), :not_utf8).unquoted()}" }
  sections = saved.sections(file.text(), text)
  if sections.is_empty() {
    Log.line("crossfill: {system.unquoted_line(file.text())}: no fills to carry on from")
  }

  sections
}

fn read_files(
  grid_file: cli.File,
  words_file: cli.File,
  options: Options,
) -> (Grid, List<Section>, Frozen<WordList>) {
  grid = read(grid_file, text => Grid.parse(text))
  sections = options.from.flat_map(file => read_saved(file))
  (grid, sections, Frozen.of(read(words_file, text => WordList.parse(text))))
}

fn programs(names: [cli.Setting]) -> List<Program> {
  if names.is_empty() { return [:built_in] }
  names.map(name => if name.text() == "built-in" { Program.built_in } else { :outside(name) })
}

// Prints the fills, and then how the search ended. Without scores, each is printed as it's found.
fn fill(grid_file: cli.File, words_file: cli.File, options: Options) -> Exit {
  // A fill counts as a success however the search ended, and an open piece is never "impossible".
  claim if succeeds {
    last session.run returned outcome
      and (result is :filled) == (not outcome.search.fills.is_empty())
      and (result is :impossible) == (outcome.verdict is :impossible)
      and result is :filled | :impossible | :undecided
  }

  // Only a fill of this grid, from this list, is ever printed.
  claim before report.fill_text(grid, words, _, printed) {
    is_fill(
      Puzzle { square_count: grid.squares.size, slots: grid.slots, words: Frozen.of(words) },
      printed,
    )
  }

  // Fills are made from all the words that --min-score allows, and from no others.
  claim before session.run(start, _, _, _, _) {
    last WordList.parse returned listed and is_cut_at(start.puzzle.words, listed, options.min_score)
  }

  claim before report.fill_text(_, words, _, _) {
    last WordList.parse returned listed and is_cut_at(words, listed, options.min_score)
  }

  // Better fills are looked for in that same puzzle, and are printed as they were chosen.
  claim before improve.run(first, _, plan, _, _, _, _) {
    plan.fills == options.fills
      and last session.run(start, _, _, _, _) returned _
      and identical(first.puzzle, start.puzzle)
      and first.min_changes == start.min_changes
  }

  claim before report.fill_text(_, words, number, printed) {
    not words.has_scores
      or (last improve.run returned best and best.fills.get(number - 1) == printed)
  }

  claim before report.scored_summary(outcome, wanted) {
    wanted == options.fills and last improve.run returned best and best == outcome
  }

  // A saved fill that fits makes the run a success, with a Fill 1.
  claim if succeeds {
    last saved.that_fit returned taken
      and (taken.is_empty() or (result is :filled and report.fill_text(number: 1) called))
  }

  // With scores, that's never worse than any of them.
  claim before report.fill_text(_, words, number, printed) {
    not words.has_scores
      or number != 1
      or (saved.that_fit called and every saved.that_fit(today, _) returned taken {
        identical(today.words, Frozen.of(words))
          and every it in taken { not is_better(today, it.fill, printed) }
      })
  }

  // The search is asked for at least the share that the columnist chose.
  claim before session.run(start, _, _, _, _) {
    start.min_changes * 100 >= start.puzzle.slots.count(slot => slot.theme is none) * options.differ
  }

  // Nor for more, or "No other fill differs enough" could be false.
  claim before session.run(start, _, _, _, _) {
    start.min_changes == 1
      or (start.min_changes - 1) * 100
        < start.puzzle.slots.count(slot => slot.theme is none) * options.differ
  }

  // The verdict and the corner that are printed are the ones that the search came to.
  claim before report.summary(_, verdict) {
    last session.run returned outcome and outcome.verdict == verdict
  }

  claim before report.corner_text(_, _, verdict, corner) {
    last session.run returned outcome and outcome.verdict == verdict and outcome.corner == corner
  }

  // The output ends with the warning if the outcome calls for it.
  claim if succeeds {
    last session.run returned outcome
      and (not outcome.is_unconfirmed
        or (last print(text) returned _ and text == report.unconfirmed))
  }

  claim if succeeds {
    (every improve.run returned best { not best.is_unconfirmed })
      or (last print(text) returned _ and text == report.unconfirmed)
  }

  deadline = Clock.monotonic() + options.time

  // Saved fills are printed even after a signal, and that takes all of the files.
  (grid, sections, listed) = if options.from.is_empty() {
    read_files(grid_file, words_file, options)
  } else {
    tasks.uncanceled(forever, () => read_files(grid_file, words_file, options))
  }

  words = word_list.at_least(listed, options.min_score)
  left_out = listed.count() - words.count()
  if left_out > 0 { print(report.left_out(left_out, options.min_score)) }

  puzzle = Puzzle { square_count: grid.squares.size, slots: grid.slots, words }
  saved_fills = saved.that_fit(puzzle, sections)
  var search = Search.new(puzzle, puzzle.changes_for(options.differ), options.piece_time)
  plan = Plan {
    fills: options.fills,
    jobs: options.jobs else Process.cpu_count(),
    piece_time: options.piece_time,
  }

  first_plan = Plan { ..plan, fills: if words.has_scores { 1 } else { plan.fills } }
  saved.offer(edit search, saved_fills, first_plan.fills)
  prove saved_fills.is_empty() or not search.fills.is_empty()
  if not words.has_scores { print_fills(grid, words, search.fills) }

  var solvers = Pool.new(programs(options.solver))
  started = Clock.monotonic()
  outcome = session.run(search, first_plan, deadline, edit solvers, fills => {
    prove is_fill(puzzle, fills[fills.size - 1])
    if not words.has_scores {
      print(report.fill_text(grid, words, fills.size, fills[fills.size - 1]))
    }
  })

  if words.has_scores and not outcome.search.fills.is_empty() {
    first_fill_time = if saved_fills.is_empty() { Clock.monotonic() - started } else { none }
    schedule = Schedule.new(words.levels(), first_fill_time, plan.piece_time)
    earlier = saved_fills.map(it => it.fill)
    best = improve.run(outcome.search, earlier, plan, schedule, deadline, edit solvers, better => {
      if report.quality(grid.slots, words, better) is some(note) {
        Log.line("crossfill: best fill so far: {system.unquoted_line(note)}")
      }
    })

    prove saved_fills.is_empty() or not best.fills.is_empty()
    print_fills(grid, words, best.fills)
    print(report.scored_summary(best, plan.fills))
    if best.is_unconfirmed { print(report.unconfirmed) }
    return :filled
  }

  print(report.summary(outcome.search, outcome.verdict))
  if not outcome.corner.is_empty() {
    print(report.corner_text(grid, words, outcome.verdict, outcome.corner))
  }

  if outcome.is_unconfirmed { print(report.unconfirmed) }

  if outcome.verdict is :impossible { return :impossible }
  if outcome.search.fills.is_empty() { :undecided } else { :filled }
}

fn print_fills(grid: Grid, words: WordList, fills: [Fill]) {
  claim if succeeds and not fills.is_empty() { report.fill_text(number: 1) called }

  for at, found in fills { print(report.fill_text(grid, words, at + 1, found)) }
}

// What has been found is printed even after the deadline or a signal.
fn print(text: Str) { tasks.uncanceled(forever, () => io.write_stdout(text)) }

fn solve() {
  input = io.read_stdin() catch e { fail BadInput { message: "{e.unquoted()}" } }
  (board, job) = protocol.read_job(input.utf8_lossy()) catch e {
    fail BadInput { message: "line {e.number}: {e.problem}" }
  }

  solver.solve(board, job, reply => io.write_stdout(reply.write()))
}

fn run(command: Crossfill) -> u8 {
  match command {
    :fill(grid, words, options) => {
      // The reader may pause for any time, so only a further Ctrl-C cuts the printing short.
      (exit, signal) =
        sockets.until_signal([:int, :term, :hup], forever, () => fill(grid, words, options))
      if signal is some(received) { Signals.exit_with_signal(received) }
      exit.code
    }
    :solve => {
      solve()
      0
    }
  }
}

fn main() -> u8 {
  command = cli.read<Crossfill>("crossfill") catch e { return cli.report(e) }
  run(command) catch e {
    match e {
      BadInput(bad) =>
        io.report(Exit.bad_input.code, "crossfill: {system.unquoted_line(bad.message)}")
      io.Error(reason) => io.report(Exit.lost_output.code, "crossfill: output was lost: {reason}")
    }
  }
}
