fn with_levels(take levels: List<Score>) -> Schedule { Schedule.new(levels, 1s, 10s) }

// Takes turns that all come to nothing.
fn turns_in_vain(
  levels: [Score],
  open: [Size],
  scores: [List<Int>],
  count: Int,
) -> List<(Task, Duration)> {
  var schedule = with_levels(levels), turns = List<(Task, Duration)>()
  for _ in 0..count {
    Turn { task, time } = schedule.next(open, scores)
    schedule.note(task, time, :undecided)
    turns.push((task, time))
  }

  turns
}

test "the fills take turns, which double" {
  expect turns_in_vain([50], [0, 1], [[50], [50]], 5)
    == [(:beat(0), 2s), (:beat(1), 2s), (:beat(0), 4s), (:beat(1), 4s), (:beat(0), 8s)]
}

test "missing fills come first and get half of the time, but don't stop the improving" {
  expect turns_in_vain([50], [0, 1], [[50]], 5)
    == [(:find, 12s), (:beat(0), 2s), (:beat(0), 4s), (:beat(0), 8s), (:find, 24s)]
}

test "a fill that goes missing again is looked for at once" {
  var schedule = with_levels([50, 60])
  schedule.note(:find, 5s, :found)
  expect schedule.next([0, 1], [[50]]).task == :find
}

test "the last task isn't interrupted" {
  expect with_levels([50]).next([1], [[50], [50]]) == Turn { task: :beat(1), time: forever }
  expect with_levels([50]).next([1], [[50]]) == Turn { task: :find, time: forever }
}

test "a lift aims at the top, then halves the gap, and then gets most of the time" {
  expect turns_in_vain([10, 20, 30, 40, 50, 60], [0], [[10, 60]], 9) == [
    (:lift(0, 60), 2s),
    (:lift(0, 40), 2s),
    (:lift(0, 30), 2s),
    (:lift(0, 20), 2s),
    (:beat(0), 2s),
    (:lift(0, 20), 4s),
    (:lift(0, 20), 8s),
    (:lift(0, 20), 16s),
    (:beat(0), 4s),
  ]
}

test "a later fill is lifted to the one before it, unless that has been ruled out" {
  var schedule = with_levels([10, 20, 30])
  expect schedule.next([1], [[20], [10]]).task == :lift(1, 20)
  schedule.note(:lift(1, 20), 0s, :ruled_out)
  expect schedule.next([1], [[20], [10]]).task == :beat(1)
  schedule.reopen()
  expect schedule.next([1], [[20], [10]]).task == :lift(1, 20)
}

test "with no first fill to go by, turns grow until a solver replies, and the lifts start over" {
  var schedule = Schedule.new([10, 20, 30, 40, 50, 60], none, 4s)
  for (lowest, time, ending, has_reply) in [
    (60, 1s, Ending.ruled_out, false),  // Narrowing needs no solver.
    (40, 1s, Ending.undecided, false),
    (30, 2s, Ending.undecided, false),
    (20, 4s, Ending.found, true),
    (40, 4s, Ending.undecided, false),
    (30, 4s, Ending.undecided, false),
  ] {
    turn = schedule.next([0], [[10]])
    expect turn == Turn { task: :lift(0, Score(lowest)), time }
    schedule.measure(ending, has_reply)
    schedule.note(turn.task, time, ending)
  }
}

test "silence lengthens turns only to a second over the piece time, and not after a first fill" {
  (first_fill_time, longest) = each<(Duration?, Duration)>((none, 11s), (1s, 2s))
  var schedule = Schedule.new([50], first_fill_time, 10s)
  for _ in 0..100 { schedule.measure(:undecided, false) }
  expect schedule.next([0, 1], [[50], [50]]).time == longest
}
