// Shares out the time among the fills that may still be improved or found. Any choice is safe, and
// a good one leaves every fill good whenever the search is cut short.
import ./word_list { Score }

// A rank counts the fills that come before one.
pub type Task =
  | find                             // Find the fills that are missing.
  | beat(rank: Size)                 // Find any fill that's better than the one of this rank.
  | lift(rank: Size, lowest: Score)  // Find one with nothing under this, as cutting the list does.

pub data Turn { task: Task, time: Duration }

pub type Ending = found | ruled_out | undecided

// A fill's lowest score matters most, so lifting the weakest fill gets as long as this many tasks.
const weakest_lift_shares = 8

pub type Schedule {
  levels: List<Score>,  // The scores that the list has, from the lowest up.
  shortest_turn: Duration,
  is_measured: Bool,  // Whether a solver is known to get going within the shortest turn.
  piece_time: Duration,
  spent: Map<Task, Duration> = Map(),
  failed_lifts: Map<Task, Ending> = Map(),
}

// A turn has to be long enough for a solver to get going, which the first fill is a measure of. It
// has no time if it was saved.
pub fn Schedule.new(
  take levels: List<Score>,
  first_fill_time: Duration?,
  piece_time: Duration,
) -> Schedule {
  shortest_turn = 1s + (first_fill_time else 0s)
  Schedule { levels, shortest_turn, is_measured: first_fill_time is not none, piece_time }
}

// With no first fill to go by, the turns grow until a solver says something. The lifts that ran out
// of time before then may have had no chance.
pub fn Schedule.measure(edit self, ending: Ending, has_reply: Bool) {
  if @is_measured { return }
  if has_reply {
    @is_measured = true
    @failed_lifts.retain((_, failure) => failure is :ruled_out)
  } else if ending is :undecided {
    @shortest_turn = min(@shortest_turn * 2, 1s + @piece_time)
  }
}

// Takes the ranks that are open, and each fill's sorted scores. Missing fills get half of the time.
// Of the rest, a lift that hasn't been tried comes first, and the other tasks get their shares.
// Each turn starts afresh, so it's longer than all of the task's earlier ones together.
pub fn Schedule.next(self, open: [Size], scores: [List<Int>]) -> Turn {
  var tasks = List<Task>()
  for rank in open {
    if rank == scores.size { continue }
    if @next_lift(rank, scores) is some(lift) { tasks.push(lift) }
    tasks.push(:beat(rank))
  }

  if tasks.is_empty() { return Turn { task: :find, time: forever } }
  if open.has(scores.size) and @spent_on(:find) <= @spent_improving() {
    return Turn { task: :find, time: @piece_time + @shortest_turn + @spent_on(:find) }
  }

  if tasks.first_where(it => it is :lift(_, _) and not @failed_lifts.has(it)) is some(task) {
    return Turn { task, time: @shortest_turn }
  }

  weakest = tasks.last_where(it => it is :lift(_, _))
  task = tasks.min_by(it => @spent_on(it) / if it == weakest { weakest_lift_shares } else { 1 })
    else panic("there's a task")
  is_last = tasks.size == 1 and open.size == 1
  Turn { task, time: if is_last { forever } else { @shortest_turn + @spent_on(task) } }
}

// Aims first at the lowest score of the fill before, and after a failure halves the gap. Once
// there's no gap, it keeps trying the next level until that's ruled out.
fn Schedule.next_lift(self, rank: Size, scores: [List<Int>]) -> Task? {
  lowest = try scores[rank].first()
  lifts = @levels
    .filter(level => level > lowest and (rank == 0 or level <= scores[rank - 1][0]))
    .map(level => Task.lift(rank, level))
  failed = lifts.find_where(lift => @failed_lifts.has(lift)) else return lifts.last()
  if @failed_lifts.get(lifts[0]) == :ruled_out { none } else { lifts[failed / 2] }
}

fn Schedule.spent_on(self, task: Task) -> Duration { @spent.get(task) else 0s }

fn Schedule.spent_improving(self) -> Duration {
  var total = 0s
  for task, time in @spent {
    if task is not :find { total += time }
  }

  total
}

pub fn Schedule.note(edit self, task: Task, time: Duration, ending: Ending) {
  // A better fill may push out others at any time, and their replacements mustn't have to wait.
  if task is not :beat(_) and ending is :found {
    _ = @failed_lifts.swap_remove(task)
    return
  }

  @spent[task] = @spent_on(task) + time
  if task is :lift(_, _) { @failed_lifts[task] = ending }
}

// For when a solver has been caught out.
pub fn Schedule.reopen(edit self) { @failed_lifts.clear() }
