// The rest of a run for a scored list, once it has a fill. Each turn races the solvers on one
// question: is there a fill that's better than this one, and differs enough from those before it?
import tasks
import ./goal { Goal, beating, is_better, is_wanted }
import ./hebrew { Letter }
import ./pool { Pool }
import ./puzzle { Fill, Puzzle, is_fill }
import ./race { Plan }
import ./ranking { Ranking, is_first_as_good }
import ./schedule { Ending, Schedule, Task, Turn }
import ./search { Search, are_varied, is_dead }
import ./second_look { is_built_in_work, was_confirmed }
import ./session { Interruption }

pub data Outcome {
  fills: List<Fill>,
  cut_short: Interruption? = none,  // If it wasn't, each fill is the best possible.
  is_unconfirmed: Bool = false,     // Whether a second look was needed, and didn't finish.
}

// Says that no fill meets the goal and differs enough from these fills.
type Answer { goal: Goal, fills: List<Fill>, is_unconfirmed: Bool }

// What's kept from one turn to the next.
type Progress { ranking: Ranking, schedule: Schedule, answers: List<Answer> = [] }

// Whether the fill, if it differs enough from those before this rank, would deserve it. The rank
// after the last is for a fill that's missing.
spec fn deserves(puzzle: Puzzle, fill: [Letter], fills: [Fill], rank: Int) -> Bool {
  opaque
  is_fill(puzzle, fill) and (fills.get(rank) is not some(holder) or is_better(puzzle, fill, holder))
}

// Whether this search wanted the fill if it differs enough from the earlier ones, and ruled it out.
spec fn rules_out(search: Search, first: Ranking, fill: [Letter], earlier: [Fill]) -> Bool {
  identical(search.puzzle, first.puzzle)
    and (search.fills.is_empty() or search.min_changes == first.min_changes)
    and are_among(search.fills, earlier)
    and search.wants(fill)
    and is_dead(fill, search.dead_ends)
}

spec fn was_ruled_out_by_built_in(first: Ranking, fill: [Letter], earlier: [Fill]) -> Bool {
  any race.run(_, _, pool, _) returned search {
    rules_out(search, first, fill, earlier) and is_built_in_work(search, pool)
  }
}

spec fn covers(puzzle: Puzzle, answer: Answer, fill: [Letter], earlier: [Fill]) -> Bool {
  opaque
  is_wanted(puzzle, answer.goal, fill) and are_among(answer.fills, earlier)
}

spec fn are_all_answered(puzzle: Puzzle, answers: [Answer], fills: [Fill], wanted: Int) -> Bool {
  every rank in 0..min(fills.size + 1, wanted) {
    every fill: [Letter] {
      if deserves(puzzle, fill, fills, rank) {
        any answer in answers { covers(puzzle, answer, fill, fills[..rank]) }
      }
    }
  }
}

spec fn are_among(fills: [Fill], others: [Fill]) -> Bool {
  every fill in fills { others.has(fill) }
}

spec fn is_sound(answer: Answer, first: Ranking) -> Bool {
  (any race.run returned search {
    identical(search.puzzle, first.puzzle)
      and search.min_changes == first.min_changes
      and search.goal == answer.goal
      and search.fills == answer.fills
      and search.pieces.is_empty()
  })
    and (answer.is_unconfirmed
      or was_confirmed(first.puzzle, answer.goal, answer.fills, first.min_changes))
}

// Calls `on_best` with the best fill to start from, and then with each that's better than any
// before it.
pub fn run(
  take start: Ranking,
  plan: Plan,
  take schedule: Schedule,
  deadline: MonotonicTime,
  edit pool: Pool,
  on_best: fn(Fill),
) -> Outcome {
  spec first = old start
  claim every fill in result.fills { is_fill(first.puzzle, fill) }
  claim are_varied(first.puzzle, result.fills, first.min_changes)
  claim last Ranking.best(_, count) returned chosen
    and count == plan.fills
    and result.fills == chosen

  // However soon it ends, the first fill is as good as each that it began with.
  claim if plan.fills >= 1 { is_first_as_good(first.puzzle, result.fills, first.given) }

  // The fills are called the best possible only if solvers ruled out every better choice.
  claim if result.cut_short is none {
    every rank in 0..min(result.fills.size + 1, plan.fills) {
      every fill: [Letter] {
        if deserves(first.puzzle, fill, result.fills, rank) {
          any race.run returned search { rules_out(search, first, fill, result.fills[..rank]) }
        }
      }
    }
  }

  // That rests on no outside solver's word, unless the outcome says so.
  claim if result.cut_short is none and not result.is_unconfirmed {
    every rank in 0..min(result.fills.size + 1, plan.fills) {
      every fill: [Letter] {
        if deserves(first.puzzle, fill, result.fills, rank) {
          was_ruled_out_by_built_in(first, fill, result.fills[..rank])
        }
      }
    }
  }

  var progress = Progress { ranking: start, schedule }
  if progress.ranking.best(1) is [best] { on_best(best) }
  loop {
    invariant every answer in progress.answers { is_sound(answer, first) }

    fills = progress.ranking.best(plan.fills)
    open = open_ranks(progress.ranking.puzzle, progress.answers, fills, plan.fills)
    if open.is_empty() {
      // A confirmed answer has a search with no open piece, and with only the built-in solver's
      // dead ends. So each fill that it wanted is in one of those.
      prove every answer in progress.answers {
        every rank in 0..=fills.size {
          every fill: [Letter] {
            if not answer.is_unconfirmed and covers(first.puzzle, answer, fill, fills[..rank]) {
              was_ruled_out_by_built_in(first, fill, fills[..rank])
            }
          }
        }
      }

      return Outcome { fills, is_unconfirmed: not progress.is_confirmed(fills, plan.fills) }
    }

    if pool.is_empty() or not tasks.yield_now() or Clock.monotonic() >= deadline {
      return Outcome { fills, cut_short: session.interruption(pool) }
    }

    times_caught = pool.times_caught
    if progress.take_turn(open, fills, plan, deadline, edit pool, on_best) is some(ruled_out) {
      progress.take_second_look(ruled_out, plan, deadline, edit pool, on_best)
    }

    if pool.times_caught > times_caught { progress.forget_answers() }
  }
}

// Races the solvers on the task that's next, and ranks what they find. Returns the search if it
// ruled out every fill that would deserve one of the open ranks.
fn Progress.take_turn(
  edit self,
  open: [Size],
  fills: [Fill],
  plan: Plan,
  deadline: MonotonicTime,
  edit pool: Pool,
  on_best: fn(Fill),
) -> Search? {
  proved require every fill in fills { is_fill(@ranking.puzzle, fill) }
  proved require are_varied(@ranking.puzzle, fills, @ranking.min_changes)

  started = Clock.monotonic()
  scores = fills.map(fill => goal.scores(@ranking.puzzle, fill))
  Turn { task, time } = @schedule.next(open, scores)
  (rank, aim): (Size, Goal) = match task {
    :find => (fills.size, [])
    :beat(rank) => (rank, beating(scores[rank]))
    :lift(rank, lowest) => (rank, [lowest])
  }

  turn_plan = plan_for(task, fills, plan)
  question =
    Search.new(copy @ranking.puzzle, @ranking.min_changes, plan.piece_time, aim, fills[..rank])
  search = tasks.limit_waits(min(time, deadline - Clock.monotonic()), () => {
    race.run(question, turn_plan, edit pool, found => {
      record(edit @ranking, found[found.size - 1], on_best)
    })
  })

  for fill in search.spares { record(edit @ranking, fill, on_best) }
  ending = ending_of(search, turn_plan.fills)
  @schedule.measure(ending, has_reply(search, rank))
  @schedule.note(task, Clock.monotonic() - started, ending)

  // A lift that's ruled out only steers the schedule, so no verdict rests on it.
  if search.pieces.is_empty() and task is not :lift(_, _) { search } else { none }
}

// The search becomes an answer, unless the second look finds a fill that it missed.
fn Progress.take_second_look(
  edit self,
  search: Search,
  plan: Plan,
  deadline: MonotonicTime,
  edit pool: Pool,
  on_best: fn(Fill),
) {
  finding = second_look.run(search, plan.piece_time, deadline, edit pool)
  if finding is :refuted(fill) {
    record(edit @ranking, fill, on_best)
  } else {
    is_unconfirmed = finding is :unfinished
    @answers.push(Answer { goal: search.goal, fills: search.fills, is_unconfirmed })
  }
}

// Once a solver has been caught out, nothing that was ruled out can stand.
fn Progress.forget_answers(edit self) {
  @answers.clear()
  @schedule.reopen()
}

// Whether the fills are settled even without the answers whose second look didn't finish.
fn Progress.is_confirmed(self, fills: [Fill], wanted: Int) -> Bool {
  confirmed = @answers.filter(answer => not answer.is_unconfirmed)
  open_ranks(@ranking.puzzle, confirmed, fills, wanted).is_empty()
}

// Solvers start from the fill that's to be improved, or from the one before it. Only one piece of a
// split has that fill, so a lift, which is after a fill and not a verdict, begins with no split.
fn plan_for(task: Task, fills: [Fill], plan: Plan) -> Plan {
  match task {
    :find => plan
    :beat(rank) | :lift(rank, _) => Plan {
      ..plan,
      fills: rank + 1,
      is_split_first: task is :beat(_),
      near: fills[max(rank - 1, 0)..rank + 1],
    }
  }
}

fn ending_of(search: Search, fills_wanted: Int) -> Ending {
  if search.fills.size >= fills_wanted { return :found }
  if search.pieces.is_empty() { :ruled_out } else { :undecided }
}

fn has_reply(search: Search, fills_given: Size) -> Bool {
  search.fills.size > fills_given or not search.spares.is_empty() or not search.dead_ends.is_empty()
}

fn record(edit ranking: Ranking, fill: Fill, on_best: fn(Fill)) {
  if ranking.add(fill) { on_best(fill) }
}

// The ranks that some fill might still deserve. Once there are none, all is settled.
fn open_ranks(puzzle: Puzzle, answers: [Answer], fills: [Fill], wanted: Int) -> List<Size> {
  claim if result.is_empty() { are_all_answered(puzzle, answers, fills, wanted) }

  ranks_without(answers, goals_for(puzzle, fills, wanted), fills)
}

// What it takes to earn each rank. If there are too few fills, any at all would earn the next one.
fn goals_for(puzzle: Puzzle, fills: [Fill], wanted: Int) -> List<Goal> {
  claim result.size == fills.size + Int(fills.size < wanted)
  claim every rank in 0..result.size {
    every fill: [Letter] {
      is_wanted(puzzle, result[rank], fill) == deserves(puzzle, fill, fills, rank)
    }
  }

  var goals = fills.map(fill => beating(goal.scores(puzzle, fill)))
  if fills.size < wanted { goals.push([]) }
  goals
}

// The ranks that these answers leave open. An answer holds for more fills than it names.
fn ranks_without(answers: [Answer], goals: [Goal], fills: [Fill]) -> List<Size> {
  require goals.size <= fills.size + 1

  claim if result.is_empty() {
    every rank in 0..goals.size {
      any answer in answers {
        answer.goal == goals[rank] and are_among(answer.fills, fills[..rank])
      }
    }
  }

  var earlier = Set<Fill>(), open = List<Size>()
  for rank, goal in goals {
    invariant are_among(earlier.keys(), fills[..min(rank, fills.size)])

    if not answers.any(it => it.goal == goal and it.fills.all(fill => earlier.has(fill))) {
      open.push(rank)
    }

    if fills.get(rank) is some(fill) { earlier.add(fill) }
  }

  open
}
