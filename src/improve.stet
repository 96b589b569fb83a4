// The rest of a run for a scored list, once it has a fill. Each turn races the solvers on one
// question: is there a fill that's better than this one, and differs enough from those before it?
import tasks
import ./goal { Goal, beating }
import ./pool { Pool }
import ./puzzle { Fill }
import ./race { Plan }
import ./ranking { Ranking }
import ./schedule { Ending, Schedule, Task }
import ./search { Search }
import ./second_look
import ./session { Interruption }

pub data Outcome {
  fills: List<Fill>,
  cut_short: Interruption? = none,  // If it wasn't, each fill is the best possible.
  is_unconfirmed: Bool = false,     // Whether a second look was needed, and didn't finish.
}

// Says that no fill meets the goal and differs enough from these fills.
type Answer { goal: Goal, fills: List<Fill>, is_unconfirmed: Bool }

// Calls `on_best` with each fill that's better than any before it.
pub fn run(
  first: Search,
  plan: Plan,
  take schedule: Schedule,
  deadline: MonotonicTime,
  edit pool: Pool,
  on_best: fn(Fill),
) -> Outcome {
  var ranking = Ranking.new(first.puzzle, first.min_changes), answers = List<Answer>()
  var turns = schedule
  for fill in first.fills + first.spares { record(edit ranking, fill, on_best) }
  loop {
    fills = ranking.best(plan.fills)
    scores = fills.map(fill => goal.scores(first.puzzle, fill))
    goals = goals_for(scores, plan.fills)
    open = ranks_without(answers, goals, fills)
    if open.is_empty() {
      confirmed = answers.filter(answer => not answer.is_unconfirmed)
      return Outcome {
        is_unconfirmed: not ranks_without(confirmed, goals, fills).is_empty(),
        fills,
      }
    }

    started = Clock.monotonic()
    if pool.is_empty() or not tasks.yield_now() or started >= deadline {
      return Outcome { fills, cut_short: session.interruption(pool) }
    }

    turn = turns.next(open, scores)
    (rank, aim): (Size, Goal) = match turn.task {
      :find => (fills.size, [])
      :beat(rank) => (rank, goals[rank])
      :lift(rank, lowest) => (rank, [lowest])
    }

    times_caught = pool.times_caught
    turn_plan = plan_for(turn.task, fills, plan)
    question = Search.new(copy first.puzzle, first.min_changes, plan.piece_time, aim, fills[..rank])
    search = tasks.limit_waits(min(turn.time, deadline - Clock.monotonic()), () => {
      race.run(question, turn_plan, edit pool, found => {
        record(edit ranking, found[found.size - 1], on_best)
      })
    })

    for fill in search.spares { record(edit ranking, fill, on_best) }
    turns.note(turn.task, Clock.monotonic() - started, ending_of(search, turn_plan.fills))

    // A lift that's ruled out only steers the schedule, so no verdict rests on it.
    if search.pieces.is_empty() and turn.task is not :lift(_, _) {
      finding = second_look.run(search, plan.piece_time, deadline, edit pool)
      if finding is :refuted(fill) {
        record(edit ranking, fill, on_best)
      } else {
        is_unconfirmed = finding is :unfinished
        answers.push(Answer { goal: search.goal, fills: search.fills, is_unconfirmed })
      }
    }

    // Once a solver has been caught out, nothing that was ruled out can stand.
    if pool.times_caught > times_caught {
      answers.clear()
      turns.reopen()
    }
  }
}

// Solvers start from the fill that's to be improved, or from the one before it. Only one piece of a
// split has that fill, so a lift, which is after a fill and not a verdict, begins with no split.
fn plan_for(task: Task, fills: [Fill], plan: Plan) -> Plan {
  match task {
    :find => plan
    :beat(rank) | :lift(rank, _) => Plan {
      ..plan,
      fills: rank + 1,
      is_split_first: task is :beat(_),
      near: fills[max(rank - 1, 0)..rank + 1],
    }
  }
}

fn ending_of(search: Search, fills_wanted: Int) -> Ending {
  if search.fills.size >= fills_wanted { return :found }
  if search.pieces.is_empty() { :ruled_out } else { :undecided }
}

fn record(edit ranking: Ranking, fill: Fill, on_best: fn(Fill)) {
  if ranking.add(fill) { on_best(fill) }
}

// What it takes to earn each rank. If there are too few fills, any at all would earn the next one.
fn goals_for(scores: [List<Int>], wanted: Int) -> List<Goal> {
  var goals = scores.map(it => beating(it))
  if scores.size < wanted { goals.push([]) }
  goals
}

// The ranks that these answers leave open. An answer holds for more fills than it names.
fn ranks_without(answers: [Answer], goals: [Goal], fills: [Fill]) -> List<Size> {
  List.filled_by(goals.size, rank => Size(rank)).filter(rank => {
    not answers.any(it => it.goal == goals[rank] and it.fills.all(fill => fills[..rank].has(fill)))
  })
}
