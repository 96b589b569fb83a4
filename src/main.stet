// crossfill fill GRID WORDS [options]
// crossfill solve
import cli
import io
import sockets
import system
import tasks
import unix
import ./goal { is_better }
import ./grid { Grid }
import ./improve
import ./pool { Pool, Program }
import ./protocol
import ./puzzle { Fill, Percent, Puzzle, is_fill }
import ./race { Plan }
import ./ranking { Ranking }
import ./report
import ./saved { SavedFill, Section }
import ./schedule { Schedule }
import ./search { Search }
import ./session
import ./solver/solver
import ./word_list { BadLine, Score, WordList, is_cut_at }

// Fills a Hebrew crossword, with several solvers at once.
type Crossfill =
  | fill(grid: cli.File, words: cli.File, Options)  // find fills for a grid, from a word list
  | solve                                           // be the built-in solver, for one job

data Options {
  fills: Count = 3,           // how many fills to look for
  differ: Percent = 30,       // how much of two fills has to differ, outside the theme
  min_score: Score = 1,       // leave out the words that score under this
  time: Limit = 1h,           // when to give up
  piece_time: Limit = 10s,    // when to split a piece again; its halves get twice as long
  jobs: Count?,               // how many solvers run at once, if not one for each core
  solver: List<cli.Setting>,  // a solver to run, or built-in
  from: List<cli.File>,       // an earlier run's output, whose fills to carry on from
}

Crossfill is cli.Cli
Options is cli.Cli { differ as "--differ PERCENT", solver as "--solver PROGRAM" }

type Count = Int where 1 <= it
type Limit = Duration where it >= 1ms, "has to be at least 1ms"

table Exit    | code: u8 {
  filled      | 0
  impossible  | 1
  bad_input   | 2
  undecided   | 3
  lost_output | 4
}

type BadInput { message: Text }

// What's to be filled, as the files and the options give it.
type Input { grid: Grid, puzzle: Puzzle, min_changes: Size, saved_fills: List<SavedFill> }
  claim @puzzle.slots == @grid.slots and @puzzle.square_count == @grid.squares.size
  claim every it in @saved_fills { is_fill(@puzzle, it.fill) }

fn read<T: Owned>(file: cli.File, parse: fn(Str) -> T fails BadLine) -> T {
  text = io.read_text(file.path()) catch e { fail BadInput { message: "{e.unquoted()}" } }
  parse(text) catch e {
    fail BadInput { message: "{file.text()}:{e.number}: {e.problem}" }
  }
}

// An output that was cut off in the middle of a character still has its earlier fills.
fn read_saved(file: cli.File) -> List<Section> {
  bytes = io.read(file.path()) catch e { fail BadInput { message: "{e.unquoted()}" } }
  text = bytes.trim_partial_char().utf8()
    else fail BadInput { message: "{io.error(file.path(), :not_utf8).unquoted()}" }
  sections = saved.sections(file.text(), text)
  if sections.is_empty() {
    Log.line("crossfill: {system.unquoted_line(file.text())}: no fills to carry on from")
  }

  sections
}

// Says which words are left out, and which saved fills don't fit.
fn read_input(grid_file: cli.File, words_file: cli.File, options: Options) -> Input {
  grid = read(grid_file, text => Grid.parse(text))
  sections = options.from.flat_map(file => read_saved(file))
  listed = Frozen.of(read(words_file, text => WordList.parse(text)))
  words = word_list.at_least(listed, options.min_score)
  left_out = listed.count() - words.count()
  if left_out > 0 { print(report.left_out(left_out, options.min_score)) }

  puzzle = Puzzle { square_count: grid.squares.size, slots: grid.slots, words }
  saved_fills = saved.that_fit(puzzle, sections)
  Input { grid, min_changes: puzzle.changes_for(options.differ), puzzle, saved_fills }
}

fn programs(names: [cli.Setting]) -> List<Program> {
  if names.is_empty() { return [:built_in] }
  names.map(name => if name.text() == "built-in" { Program.built_in } else { :outside(name) })
}

// Prints the fills, and then how the search ended.
fn fill(grid_file: cli.File, words_file: cli.File, options: Options) -> Exit {
  claim if succeeds {
    last saved.that_fit returned taken and has_ended_rightly(taken, result)
  }

  // The options are obeyed.
  claim before session.run(start) { is_as_asked(start.puzzle, start.min_changes, options) }
  claim before improve.run(start, plan) {
    is_as_asked(start.puzzle, start.min_changes, options) and plan.fills == options.fills
  }

  claim before report.fill_text(_, words) { has_allowed_words(words, options) }
  claim before report.scored_summary(outcome, wanted) {
    wanted == options.fills and last improve.run returned best and best == outcome
  }

  deadline = Clock.monotonic() + options.time

  // Saved fills are printed even after a signal, and that takes all of the files.
  input = if options.from.is_empty() {
    read_input(grid_file, words_file, options)
  } else {
    tasks.uncanceled(forever, () => read_input(grid_file, words_file, options))
  }

  jobs = options.jobs else Process.cpu_count()
  plan = Plan { fills: options.fills, jobs, piece_time: options.piece_time }
  var solvers = Pool.new(programs(options.solver))
  if input.puzzle.words.has_scores {
    fill_scored(input, plan, deadline, edit solvers)
  } else {
    fill_plain(input, plan, deadline, edit solvers)
  }
}

// Prints the saved fills, and then each new one as it's found.
fn fill_plain(input: Input, plan: Plan, deadline: MonotonicTime, edit solvers: Pool) -> Exit {
  proved require plan.fills >= 1

  claim if succeeds { has_ended_rightly(input.saved_fills, result) }

  Input { grid, puzzle, min_changes, saved_fills } = input
  var search = Search.new(puzzle, min_changes, plan.piece_time)
  saved.offer(edit search, saved_fills, plan.fills)
  prove saved_fills.is_empty() or not search.fills.is_empty()
  print_fills(grid, puzzle.words, search.fills)
  outcome = session.run(search, plan, deadline, edit solvers, fills => {
    prove is_fill(puzzle, fills[fills.size - 1])
    print(report.fill_text(grid, puzzle.words, fills.size, fills[fills.size - 1]))
  })

  print_verdict(input, outcome)
}

// Improves on the saved fills, or else on the first that it finds, and prints the best at the end.
fn fill_scored(input: Input, plan: Plan, deadline: MonotonicTime, edit solvers: Pool) -> Exit {
  proved require plan.fills >= 1

  claim if succeeds { has_ended_rightly(input.saved_fills, result) }

  // Better fills are looked for in the same puzzle as the first, and only once there is a fill.
  claim before session.run(start) { identical(start.puzzle, input.puzzle) }
  claim before improve.run(start) {
    identical(start.puzzle, input.puzzle) and not start.given.is_empty()
  }

  Input { grid, puzzle, min_changes, saved_fills } = input
  var first_fills = saved_fills.map(it => it.fill), first_fill_time: Duration? = none
  if first_fills.is_empty() {
    search = Search.new(puzzle, min_changes, plan.piece_time)
    started = Clock.monotonic()
    outcome = session.run(search, Plan { ..plan, fills: 1 }, deadline, edit solvers, _ => {})
    if outcome.search.fills.is_empty() { return print_verdict(input, outcome) }
    prove not outcome.is_unconfirmed
    (first_fills, first_fill_time) = (outcome.search.fills, Clock.monotonic() - started)
  }

  start = Ranking.new(puzzle, min_changes, first_fills)
  schedule = Schedule.new(puzzle.words.levels(), first_fill_time, plan.piece_time)
  best = improve.run(start, plan, schedule, deadline, edit solvers, better => {
    if report.quality(grid.slots, puzzle.words, better) is some(note) {
      Log.line("crossfill: best fill so far: {system.unquoted_line(note)}")
    }
  })

  prove every it in best.fills { is_fill(puzzle, it) }
  prove not best.fills.is_empty()
  print_fills(grid, puzzle.words, best.fills)
  print_ending(report.scored_summary(best, plan.fills), best.is_unconfirmed)
  :filled
}

// Prints how the search ended, with any corner, and returns the exit code that goes with that.
fn print_verdict(input: Input, outcome: session.Outcome) -> Exit {
  var ending = report.summary(outcome.search, outcome.verdict)
  if not outcome.corner.is_empty() {
    ending.add(report.corner_text(input.grid, input.puzzle.words, outcome.verdict, outcome.corner))
  }

  print_ending(ending, outcome.is_unconfirmed)
  if outcome.verdict is :impossible { return :impossible }
  if outcome.search.fills.is_empty() { :undecided } else { :filled }
}

fn print_ending(text: Str, is_unconfirmed: Bool) {
  print(text)
  if is_unconfirmed { print(report.unconfirmed) }
}

fn print_fills(grid: Grid, words: WordList, fills: [Fill]) {
  claim if succeeds and not fills.is_empty() { report.fill_text(number: 1) called }

  for at, found in fills { print(report.fill_text(grid, words, at + 1, found)) }
}

// What has been found is printed even after the deadline or a signal.
fn print(text: Str) { tasks.uncanceled(forever, () => io.write_stdout(text)) }

fn solve() {
  input = io.read_stdin() catch e { fail BadInput { message: "{e.unquoted()}" } }
  (board, job) = protocol.read_job(input.utf8_lossy()) catch e {
    fail BadInput { message: "line {e.number}: {e.problem}" }
  }

  solver.solve(board, job, reply => io.write_stdout(reply.write()))
}

fn run(command: Crossfill) -> u8 {
  match command {
    :fill(grid, words, options) => {
      // The reader may pause for any time, so only a further Ctrl-C cuts the printing short.
      (exit, signal) =
        sockets.until_signal([:int, :term, :hup], forever, () => fill(grid, words, options))
      if signal is some(received) { Signals.exit_with_signal(received) }
      exit.code
    }
    :solve => {
      solve()
      0
    }
  }
}

fn main() -> u8 {
  command = cli.read<Crossfill>("crossfill") catch e { return cli.report(e) }
  run(command) catch e {
    match e {
      BadInput(bad) =>
        io.report(Exit.bad_input.code, "crossfill: {system.unquoted_line(bad.message)}")
      io.Error(reason) => io.report(Exit.lost_output.code, "crossfill: output was lost: {reason}")
    }
  }
}

// The rest of this file never runs. It has the rules on what a run prints, and the terms that
// `fill`'s claims use.

// Only a fill of this grid, from this list, is ever printed.
claim before report.fill_text(grid, words, _, printed) inside fill {
  is_fill(
    Puzzle { square_count: grid.squares.size, slots: grid.slots, words: Frozen.of(words) },
    printed,
  )
}

// With scores, the fills are printed as they were chosen.
claim before report.fill_text(_, words, number, printed) inside fill {
  not words.has_scores or (last improve.run returned best and best.fills.get(number - 1) == printed)
}

// And Fill 1 is never worse than a saved fill that fits.
claim before report.fill_text(_, words, number, printed) inside fill {
  not words.has_scores
    or number != 1
    or (saved.that_fit called and every saved.that_fit(today, _) returned taken {
      identical(today.words, Frozen.of(words))
        and every it in taken { not is_better(today, it.fill, printed) }
    })
}

// The verdict and the corner that are printed are the ones that the search came to.
claim before report.summary(_, verdict) inside fill {
  last session.run returned outcome and outcome.verdict == verdict
}

claim before report.corner_text(_, _, verdict, corner) inside fill {
  last session.run returned outcome and outcome.verdict == verdict and outcome.corner == corner
}

// Fills are made from all the words that --min-score allows, and from no others.
spec fn has_allowed_words(words: WordList, options: Options) -> Bool {
  last WordList.parse returned listed and is_cut_at(words, listed, options.min_score)
}

// A search has those words, and is asked for at least the share that the columnist chose. Nor is it
// asked for more, or "No other fill differs enough" could be false.
spec fn is_as_asked(puzzle: Puzzle, min_changes: Int, options: Options) -> Bool {
  share = puzzle.slots.count(slot => slot.theme is none) * options.differ
  has_allowed_words(puzzle.words, options)
    and min_changes * 100 >= share
    and (min_changes == 1 or (min_changes - 1) * 100 < share)
}

// A fill counts as a success however the search ended, and an open piece is never "impossible".
spec fn is_exit_earned(exit: Exit) -> Bool {
  (improve.run called and exit is :filled)
    or (improve.run never called
      and last session.run returned outcome
      and (exit is :filled) == (not outcome.search.fills.is_empty())
      and (exit is :impossible) == (outcome.verdict is :impossible)
      and exit is :filled | :impossible | :undecided)
}

// A saved fill that fits makes the run a success, with a Fill 1.
spec fn has_carried_on(saved_fills: [SavedFill], exit: Exit) -> Bool {
  saved_fills.is_empty() or (exit is :filled and report.fill_text(number: 1) called)
}

// The output ends with the warning if an outcome calls for it.
spec fn has_warned_if_needed() -> Bool {
  (last print(text) returned _ and text == report.unconfirmed)
    or ((every session.run returned outcome { not outcome.is_unconfirmed })
      and every improve.run returned best { not best.is_unconfirmed })
}

spec fn has_ended_rightly(saved_fills: [SavedFill], exit: Exit) -> Bool {
  is_exit_earned(exit) and has_carried_on(saved_fills, exit) and has_warned_if_needed()
}
