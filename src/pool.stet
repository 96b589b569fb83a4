// The solver programs that the columnist chose, and which of them can still be relied on.
import cli
import exec
import system

pub type Program = built_in | outside(cli.Setting)

const max_failures_in_a_row = 3

type Member { failures_in_a_row: Int = 0, is_dropped: Bool = false, turns: Int = 0 }

pub type SolverId = Size

pub type Pool {
  pub readonly programs: List<Program>,
  members: List<Member>,
  pub readonly times_caught: Int = 0,
}

pub fn Pool.new(programs: [Program]) -> Pool {
  Pool { programs, members: programs.map(_ => Member {}) }
}

pub fn Pool.has(self, solver: SolverId) -> Bool { not @members[solver].is_dropped }

pub fn Pool.is_outside(self, solver: SolverId) -> Bool {
  @programs.get(solver) is some(:outside(_))
}

pub fn Pool.is_empty(self) -> Bool { @members.all(member => member.is_dropped) }

// Picks the solver that has the fewest jobs running, and of those the one that has had the fewest.
pub fn Pool.choose(self, running: [SolverId]) -> SolverId? {
  List
    .filled_by(@members.size, solver => SolverId(solver))
    .filter(solver => @has(solver))
    .min_by(solver => (running.count(it => it == solver), @members[solver].turns))
}

pub fn Pool.start(edit self, solver: SolverId) -> exec.StartResult {
  @members[solver].turns += 1

  // A solver may be a script, so whatever it starts has to end with it.
  options = exec.Start {
    input: :pipe,
    output: :pipe,
    error: :inherit,
    group: :tree(0s),
    input_permit: exec.any_input(),
  }

  match @programs[solver] {
    :built_in => exec.start("/proc/self/exe solve", options)
    :outside(program) => exec.start("{program.setting()}", options)
  }
}

// For a job that answered, ran out of time or was no longer needed, none of which is a failure.
pub fn Pool.end_row_of_failures(edit self, solver: SolverId) {
  @members[solver].failures_in_a_row = 0
}

// `what` completes a sentence about the solver, such as "exited with code 1".
pub fn Pool.note_failure(edit self, solver: SolverId, what: Str) {
  @members[solver].failures_in_a_row += 1
  if @members[solver].failures_in_a_row < max_failures_in_a_row {
    @warn(solver, what)
  } else {
    @drop(solver, "{what}, which makes {max_failures_in_a_row} failures in a row")
  }
}

// For a solver whose answer has been shown to be wrong.
pub fn Pool.note_caught(edit self, solver: SolverId, what: Str) {
  @times_caught += 1
  @drop(solver, what)
}

pub fn Pool.drop(edit self, solver: SolverId, what: Str) {
  @members[solver].is_dropped = true
  @warn(solver, "{what}, so it won't be used again")
}

fn Pool.warn(self, solver: SolverId, what: Str) {
  name = match @programs[solver] {
    :built_in => "built-in"
    :outside(program) => program.text()
  }

  Log.line("crossfill: solver {name} {system.unquoted_line(what)}")
}
