// One whole run: the search, the verdict on it, any second look, and if there's no fill, the corner
// to blame.
import tasks
import ./corner
import ./grid { Slot }
import ./hebrew { Letter }
import ./pool { Pool }
import ./puzzle { Fill, Puzzle, is_fill }
import ./race { Plan, keeps_fills, was_reported }
import ./search { Search, are_varied, is_dead }
import ./second_look { was_confirmed }

// Why a search stopped while it was still undecided.
pub table Interruption | text: Str {
  out_of_time          | "Time ran out"
  signal               | "The search was stopped"
  no_solvers           | "Every solver failed"
}

pub type Verdict = enough_fills | no_more_fills | impossible | undecided(Interruption)

pub data Outcome {
  search: Search,
  verdict: Verdict,
  corner: List<Slot> = [],
  is_unconfirmed: Bool = false,  // Whether a second look was needed, and didn't finish.
}

pub fn run<E>(
  take start: Search,
  plan: Plan,
  deadline: MonotonicTime,
  edit pool: Pool,
  on_fill: fn([Fill]) fails E,
) -> Outcome {
  proved require start.is_unsearched() and start.goal.is_empty()

  spec puzzle = (old start).puzzle
  claim if succeeds {
    identical(result.search.puzzle, puzzle) and result.search.min_changes == (old start).min_changes
  }

  claim if succeeds {
    every fill in result.search.fills { is_fill(puzzle, fill) }
  }

  claim if succeeds {
    are_varied(puzzle, result.search.fills, (old start).min_changes)
  }

  // The fills that it was given stay first.
  claim if succeeds { keeps_fills(result.search, old start) }

  claim if succeeds and result.verdict is :impossible | :no_more_fills {
    result.search.pieces.is_empty()
  }

  // A grid is called impossible, or out of fills, only if solvers ruled out each fill that it has.
  claim if succeeds and result.verdict is :impossible | :no_more_fills {
    every fill: [Letter] {
      if is_fill(puzzle, fill) { is_dead(fill, result.search.dead_ends) }
    }
  }

  claim if succeeds {
    every dead_end in result.search.dead_ends { was_reported(dead_end) }
  }

  // An impossible grid's corner has been ruled out on its own.
  claim if succeeds and result.verdict is :impossible {
    was_ruled_out(Puzzle { ..puzzle, slots: result.corner })
  }

  // No verdict or corner rests on an outside solver's word, unless the outcome says so.
  claim if succeeds
      and result.verdict is :impossible | :no_more_fills
      and not result.is_unconfirmed {
    was_confirmed(puzzle, [], result.search.fills, (old start).min_changes)
  }

  claim if succeeds and result.verdict is :impossible and not result.is_unconfirmed {
    was_confirmed(Puzzle { ..puzzle, slots: result.corner }, [], [], 1)
  }

  var search = start
  loop {
    invariant identical(search.puzzle, puzzle) and search.min_changes == (old start).min_changes
    invariant search.goal.is_empty() and keeps_fills(search, old start)

    started = Clock.monotonic()
    search = tasks.limit_waits(deadline - started, () => race.run(search, plan, edit pool, on_fill))
    search_time = Clock.monotonic() - started
    verdict = verdict_on(search, plan.fills, interruption(pool))
    if verdict is :enough_fills | :undecided(_) {
      if not search.fills.is_empty() or verdict is :undecided(:no_solvers) {
        return Outcome { search, verdict }
      }

      return Outcome { corner: corner.hardest(search), search, verdict }
    }

    finding = second_look.run(search, plan.piece_time, deadline, edit pool)
    if finding is :refuted(fill) {
      if search.offer(fill) is not :kept { panic("the second look kept it, beside the same fills") }
      on_fill(search.fills)
    } else if verdict is :no_more_fills {
      return Outcome { search, verdict, is_unconfirmed: finding is :unfinished }
    } else if checked_corner(search, plan, search_time, deadline, edit pool) is some(checked) {
      is_unconfirmed = finding is :unfinished or checked.is_unconfirmed
      return Outcome { search, verdict, corner: checked.slots, is_unconfirmed }
    }

    // A solver has just been caught out, so nothing that was ruled out can stand.
    search.reopen(plan.piece_time)
  }
}

// Whether a search of just this puzzle has ended with no fill and no open piece.
spec fn was_ruled_out(puzzle: Puzzle) -> Bool {
  any race.run returned search {
    identical(search.puzzle, puzzle)
      and search.goal.is_empty()
      and search.pieces.is_empty()
      and search.fills.is_empty()
  }
}

type Corner { slots: List<Slot>, is_unconfirmed: Bool }

// Returns none if a solver is caught out while the corner is found or checked.
fn checked_corner(
  search: Search,
  plan: Plan,
  search_time: Duration,
  deadline: MonotonicTime,
  edit pool: Pool,
) -> Corner? {
  claim if result is some(found) and found.slots != search.puzzle.slots {
    smaller = Puzzle { ..search.puzzle, slots: found.slots }
    was_ruled_out(smaller) and (found.is_unconfirmed or was_confirmed(smaller, [], [], 1))
  }

  times_caught = pool.times_caught
  budget = min(max(search_time, plan.piece_time), deadline - Clock.monotonic())
  part = impossible_corner(search, plan, budget, edit pool)
  if pool.times_caught > times_caught { return none }

  // The whole grid has had its second look.
  slots = part.puzzle.slots
  if slots == search.puzzle.slots { return Corner { slots, is_unconfirmed: false } }
  match second_look.run(part, plan.piece_time, deadline, edit pool) {
    :stands => Corner { slots, is_unconfirmed: false }
    :unfinished => Corner { slots, is_unconfirmed: true }
    :refuted(_) => none
  }
}

// Races the solvers on parts of the grid. No part may take up much of the time.
fn impossible_corner(search: Search, plan: Plan, budget: Duration, edit pool: Pool) -> Search {
  // A part that only ran out of time is never shown as the corner.
  claim identical(result, search)
    or (result.is_impossible()
      and result.goal.is_empty()
      and any race.run(_, _, raced, _) returned trial {
        identical(trial, result) and identical(raced.programs, pool.programs)
      })

  claim identical(result.puzzle, Puzzle { ..search.puzzle, slots: result.puzzle.slots })

  one_fill = Plan { ..plan, fills: 1 }
  tasks.limit_waits(budget, () => corner.smallest_impossible(search, part => {
    if not tasks.yield_now() { return none }
    trial = tasks.limit_waits(
      budget / 4,
      () => race.run(Search.new(part, 1, plan.piece_time), one_fill, edit pool, _ => {}),
    )
    if trial.is_impossible() { trial } else { none }
  }))
}

pub fn interruption(pool: Pool) -> Interruption {
  if pool.is_empty() { return :no_solvers }
  if tasks.is_canceled() { :signal } else { :out_of_time }
}

fn verdict_on(search: Search, fills_wanted: Int, interruption: Interruption) -> Verdict {
  claim (result is :impossible) == (search.pieces.is_empty() and search.fills.is_empty())
  claim if result is :no_more_fills { search.pieces.is_empty() }
  claim if result is :enough_fills { search.fills.size >= fills_wanted }

  if search.is_impossible() { return :impossible }
  if search.fills.size >= fills_wanted { return :enough_fills }
  if search.pieces.is_empty() { :no_more_fills } else { :undecided(interruption) }
}
