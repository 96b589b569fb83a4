// Takes turns that all come to nothing.
fn turns_in_vain(tasks: [Task], count: Int) -> List<(Task, Duration)> {
  var schedule = Schedule.new(1s, 10s), turns = List<(Task, Duration)>()
  for _ in 0..count {
    Turn { task, time } = schedule.next(tasks)
    schedule.note(task, time, false)
    turns.push((task, time))
  }

  turns
}

test "the fills take turns, which double" {
  expect turns_in_vain([:beat(0), :beat(1)], 5)
    == [(:beat(0), 2s), (:beat(1), 2s), (:beat(0), 4s), (:beat(1), 4s), (:beat(0), 8s)]
}

test "missing fills come first and get half of the time, but don't stop the improving" {
  expect turns_in_vain([:beat(0), :find], 5)
    == [(:find, 12s), (:beat(0), 2s), (:beat(0), 4s), (:beat(0), 8s), (:find, 24s)]
}

test "a fill that goes missing again is looked for at once" {
  var schedule = Schedule.new(1s, 10s)
  schedule.note(:find, 5s, true)
  expect schedule.next([:beat(0), :find]).task == :find
}

test "the last task isn't interrupted" {
  expect Schedule.new(1s, 10s).next([:beat(2)]) == Turn { task: :beat(2), time: forever }
}
