// Outside solvers are believed during a search. If it ends on their word, the built-in solver is
// asked the same question before the columnist is told.
import tasks
import ./pool { Pool }
import ./puzzle { Fill, Puzzle }
import ./race { Plan }
import ./search { Search }

pub type Finding =
  | stands  // The built-in solver agreed, or there was no outside solver's word to doubt.
  | unfinished
  | refuted(Fill)

// Whether no dead end of this search is an outside solver's.
pub spec fn is_built_in_work(search: Search, pool: Pool) -> Bool {
  every dead_end in search.dead_ends { not pool.is_outside(dead_end.solver) }
}

// Whether some race has ruled out every fill that meets the goal and differs enough from these, on
// the word of no outside solver.
pub spec fn was_confirmed(puzzle: Puzzle, goal: [Int], fills: [Fill], min_changes: Size) -> Bool {
  any race.run(_, _, pool, _) returned search {
    identical(search.puzzle, puzzle)
      and search.goal == goal
      and search.fills == fills
      and (fills.is_empty() or search.min_changes == min_changes)
      and search.pieces.is_empty()
      and is_built_in_work(search, pool)
  }
}

// Takes a search that has no open piece. If it missed a fill, the solver at fault is dropped.
pub fn run(
  search: Search,
  piece_time: Duration,
  deadline: MonotonicTime,
  edit pool: Pool,
) -> Finding {
  require search.pieces.is_empty()

  claim if result is :stands {
    is_built_in_work(search, pool)
      or was_confirmed(search.puzzle, search.goal, search.fills, search.min_changes)
  }

  // Only an outside solver's word calls for a second look.
  claim if is_built_in_work(search, old pool) { result is :stands and race.run never called }

  // The built-in solver is sent the others' dead ends, so any one of them may have misled it.
  if not search.dead_ends.any(dead_end => pool.is_outside(dead_end.solver)) { return :stands }

  var question = copy search, built_in = Pool.new([:built_in])
  question.reopen(piece_time)
  plan = Plan { fills: search.fills.size + 1, jobs: 1, piece_time, is_single_job: true }
  answer = tasks.limit_waits(
    deadline - Clock.monotonic(),
    () => race.run(question, plan, edit built_in, _ => {}),
  )
  fill = answer.fills.get(search.fills.size) else {
    return if answer.pieces.is_empty() { :stands } else { :unfinished }
  }

  culprit = search.first_to_rule_out(fill) else panic("a fill that's in no piece is in a dead end")
  pool.note_caught(culprit, "ruled out a fill")
  :refuted(fill)
}
