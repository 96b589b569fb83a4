// Shares out the time among the fills that may still be improved or found. Any choice is safe, and
// a good one leaves every fill good whenever the search is cut short.

// A rank counts the fills that come before one.
pub type Task =
  | find        // Find the fills that are missing.
  | beat(Size)  // Find any fill that's better than the one of this rank.

pub data Turn { task: Task, time: Duration }

pub type Schedule {
  shortest_turn: Duration,
  piece_time: Duration,
  spent: Map<Task, Duration> = Map(),
}

// A turn has to be long enough for a solver to get going, which the first fill is a measure of.
pub fn Schedule.new(first_fill_time: Duration, piece_time: Duration) -> Schedule {
  Schedule { shortest_turn: 1s + first_fill_time, piece_time }
}

// Missing fills get half of the time, and the other tasks share the rest evenly. Each turn starts
// afresh, so it's longer than all of the task's earlier ones together.
pub fn Schedule.next(self, tasks: [Task]) -> Turn {
  if tasks.size == 1 { return Turn { task: tasks[0], time: forever } }
  var improving = 0s
  for task, time in @spent {
    if task is not :find { improving += time }
  }

  if tasks.has(:find) and @spent_on(:find) <= improving {
    return Turn { task: :find, time: @piece_time + @shortest_turn + @spent_on(:find) }
  }

  task =
    tasks.filter(it => it is not :find).min_by(it => @spent_on(it)) else panic("there's a task")
  Turn { task, time: @shortest_turn + @spent_on(task) }
}

fn Schedule.spent_on(self, task: Task) -> Duration { @spent.get(task) else 0s }

pub fn Schedule.note(edit self, task: Task, time: Duration, has_succeeded: Bool) {
  // A better fill may push out others at any time, and their replacements mustn't have to wait.
  if task is :find and has_succeeded { return }
  @spent[task] = @spent_on(task) + time
}
