import exec { FakeExec, FakeStreams, Script, ScriptStep, Scripts }
import random
import sim
import system { FakeLog }
import ./narrowing
import ./samples { letters, limit, puzzle_of }

with Exec, Scripts = FakeExec.new(), Net = FakeStreams.new(), Log = FakeLog.new()

// The next solver to start reads its job, takes these steps and exits.
fn next_solver(steps: [ScriptStep], code: Int = 0) {
  Exec.register_once("/proc/self/exe", Script { steps: [ScriptStep.read_to_end] + steps, code })
}

// The others never answer.
fn race_for(time: Duration, jobs: Size = 2, fills: Size = 1, print_time: Duration = 0s) -> Search {
  Exec.register("/proc/self/exe", Script { steps: [:read_to_end, :sleep(24h)] })
  small = puzzle_of("..#...", "אב בא גא אאא בבב")
  plan = Plan { fills, jobs, piece_time: 10s }
  var solvers = Pool.new([:built_in])
  tasks.limit_waits(
    time,
    () => run(Search.new(small, 2, plan.piece_time), plan, edit solvers, _ => {
      _ = tasks.sleep(print_time)
    }),
  )
}

fn open_count(search: Search) -> Int {
  ["אבאאא", "באאאא", "גאאאא", "אבבבב", "באבבב", "גאבבב"].count(
    fill => search.pieces.any(piece => piece.region.has(letters(fill)))
  )
}

test "solvers work on different pieces at once, and the first fill ends the race" {
  next_solver([:sleep(5s), :stdout("fill אבאאא\n")])
  next_solver([:sleep(1s), :stdout("fill גא"), :sleep(1s), :stdout("בבב\n")])
  expect race_for(1m).fills == [letters("גאבבב")]
  expect Exec.calls.size == 2
  expect Exec.stdin_of(0).contains("\npiece 2=א\n") and Exec.stdin_of(1).contains("\npiece 2=בג")
}

test "a grid is impossible once every piece is ruled out, and not before" {
  answers = each(1, 2)
  for _ in 0..answers { next_solver([:sleep(1s), :stdout("none\n")]) }
  search = race_for(5s)
  expect search.is_impossible() == (answers == 2)
  expect open_count(search) == if answers == 2 { 0 } else { 3 }
}

test "a piece that takes too long is split again, and nothing is ruled out" {
  search = race_for(15s)
  expect search.pieces.map(piece => piece.time_limit) == [20s, 20s, 20s, 20s]
  expect open_count(search) == 6 and search.dead_ends.is_empty()
}

test "a solver gets twice as long for a half as it had for the whole" {
  (time, jobs_started) = each((9s, 1), (11s, 2), (29s, 2), (31s, 3))
  _ = race_for(time, jobs: 1)
  expect Exec.calls.size == jobs_started
}

type Tenths = Int where 0 <= it < 100

test "a job is heard until its own time is up and no longer, whenever it started" (
  crashes: [Tenths; 2],
) {
  // Slot 0 counts the lines that come just in time, and slot 1 those that come just too late.
  timed: List<ScriptStep> = [
    :sleep(9.95s),
    :stdout("stuck 0 1\n"),
    :sleep(100ms),
    :stdout("stuck 1 1\n"),
    :sleep(1h),
  ]
  next_solver(timed)
  for tenths in crashes { next_solver([:sleep(100ms * tenths)], code: 1) }
  for _ in crashes { next_solver(timed) }
  expect race_for(25s, jobs: 3).stuck_counts == [3, 0]
}

test "each job has a seed of its own" {
  _ = race_for(1s, jobs: 8)
  seeds = List.filled_by(8, at => protocol.read_job(Exec.stdin_of(at)).1.seed)
  expect Set.of(seeds).size == 8
}

test "an hour of timeouts rules out nothing" {
  search = race_for(1h)
  expect search.pieces.size == 6 and open_count(search) == 6 and not search.is_impossible()
}

test "a line that a timeout or a crash cuts short rules out nothing" {
  next_solver([:stdout(each("dead", "dead 2=א", "none")), :sleep(each(0s, 1h))], code: 1)
  search = race_for(15s)
  expect open_count(search) == 6 and search.dead_ends.is_empty()
}

test "an answer that came in time counts, though a slow print kept it from being read" {
  // A wait whose time is up still polls, which on a real pipe takes no time.
  sim.set_max_delay(0ms)
  next_solver([:sleep(1s), :stdout("fill אבאאא\n")])
  next_solver([:sleep(2s), :stdout("fill גאבבב\n"), :sleep(1h)])
  expect race_for(1m, fills: 2, print_time: 20s).fills.size == 2
}

test "a dead end outlasts a timeout, and goes to the halves that it touches" {
  next_solver([:stdout("dead 0=ג 2=א\nstuck 1 7\n"), :sleep(1h)])
  search = race_for(1m, jobs: 1)
  expect search.stuck_counts == [0, 7]
  expect Exec.stdin_of(1).contains("\ndead 0=ג 2=א\n") and not Exec.stdin_of(2).contains("dead")
}

test "a half that was ruled out before the timeout isn't searched again" {
  next_solver([:stdout("dead 2=א\n"), :sleep(1h)])
  next_solver([:stdout("none\n")])
  search = race_for(1m, jobs: 1)
  expect Exec.stdin_of(1).contains("\npiece 2=בג")
  expect search.is_impossible() and Exec.calls.size == 2
}

test "no piece inside a dead end gets a job or stays open, whichever came first" (seed: u32) {
  var rng = random.new(seed)
  for _ in 0..4 {
    limits = List.filled_by(rng.between(1, 2), _ => limit(rng.below(5), ["א", "ב"][rng.below(2)]))
    delay = Duration.from_seconds(rng.below(12))
    next_solver([:sleep(delay), :stdout(Reply.dead_end(Region { limits }).write()), :sleep(1h)])
  }

  search = race_for(2m, jobs: rng.between(1, 3))
  for piece in search.pieces {
    expect not search.dead_ends.any(it => it.region.covers(piece.bounds))
  }

  for at in 0..Exec.calls.size {
    if not Exec.stdin_of(at).ends_with("end\n") { continue }  // It was stopped as it started.
    job = protocol.read_job(Exec.stdin_of(at)).1
    expect narrowing.narrow(search.puzzle, job.piece) is :open(bounds)
      and not job.dead_ends.any(it => it.covers(bounds))
  }
}

test "one solver's dead end stops another whose piece it covers" {
  next_solver([:sleep(1s), :stdout("dead 4=ב\n"), :sleep(1h)])
  next_solver([:sleep(2s), :stdout("fill אבבבב\n")])
  search = race_for(5s)
  expect search.fills.is_empty() and open_count(search) == 3

  // The idle job joins the race on the piece that's left.
  expect Exec.calls.size == 3 and Exec.stdin_of(2).contains("\npiece 2=א\n")
}

test "past a job's first MiB, a dead end is kept only if it rules out a piece" {
  chatter = "dead 0=ג 1=ב".pad_end(1023) + "\n"
  next_solver([:stdout(chatter.repeat(2000) + "dead 4=ב\n"), :sleep(1h)])
  search = race_for(5s)
  expect search.dead_ends.size == (1 << 20) / chatter.size + 1
  expect open_count(search) == 3
}

test "whatever a solver pours out, the next job gets at most a MiB of it, and is itself heard" {
  line =
    each("dead 0=ג 1=ב\n", "dead{" 0=ג 1=ב".repeat(40_000)}\n", "stuck 0 1\ndead 0=\n", "dead ")
  next_solver([:stdout(line.repeat(3_000_000 / line.size))])
  next_solver([:stdout("dead 0=ב 1=ב\n"), :sleep(1h)])
  search = race_for(5s, jobs: 1)
  expect Exec.stdin_of(1).size <= Exec.stdin_of(0).size + (1 << 20) + 10  // Seeds vary in length.
  expect search.dead_ends.last()?.region == Region { limits: [limit(0, "ב"), limit(1, "ב")] }
}

test "of two alike fills that are found at once, one is kept, and later jobs are told of it" {
  next_solver([:sleep(1s), :stdout("fill אבאאא\n")])
  next_solver([:sleep(1s), :stdout("fill אבבבב\n")])
  search = race_for(5s, fills: 2)
  expect search.fills.size == 1 and open_count(search) == 6
  expect Exec.stdin_of(3).contains("\nunlike אב ")
}

test "a solver that keeps failing is dropped, and rules out nothing" {
  output = each("", "segfault\n", "dead 9=א\n")
  for _ in 0..3 { next_solver([:stdout(output)]) }
  search = race_for(1h, jobs: 1)
  expect Exec.calls.size == 3 and open_count(search) == 6
}

test "a line that's over a MiB isn't a reply, even if it never ends" {
  for _ in 0..3 { next_solver([:stdout(".".repeat(1_100_000)), :sleep(1h)]) }
  search = race_for(5s, jobs: 1)
  expect Exec.calls.size == 3 and open_count(search) == 6
}

test "a line of a MiB is read" {
  next_solver([:stdout("none".pad_start(1 << 20) + "\n")])
  expect race_for(5s, jobs: 1).is_impossible()
}

test "a fill, a piece with none or a timeout ends a row of failures" {
  next_solver([:sleep(1h)])  // This splits the puzzle, so there's a piece left after a `none`.
  for _ in 0..2 { next_solver([], code: 1) }
  next_solver([each(ScriptStep.stdout("fill אבאאא\n"), :stdout("none\n"), :sleep(1h))])
  for _ in 0..2 { next_solver([], code: 1) }
  _ = race_for(1m, jobs: 1, fills: 2)
  expect Exec.calls.size >= 7
}

test "a wrong fill reopens what its solver had ruled out" {
  next_solver([:sleep(1s), :stdout("none\n")])
  next_solver([:sleep(2s), :stdout("fill {each("אאבבב", "אב", "אבבבבב")}\n")])
  search = race_for(1h)
  expect search.fills.is_empty() and search.dead_ends.is_empty() and open_count(search) == 6
  expect Exec.calls.size == 3
}

test "a fill is wrong if it's too like one that the job listed" {
  for _ in 0..2 { next_solver([:stdout("fill אבאאא\n")]) }
  expect race_for(1h, jobs: 1, fills: 2).fills.size == 1
  expect Exec.calls.size == 2
}

test "a fill that's no better isn't a fault, and its piece is split" {
  scored = puzzle_of("..", "אב;20 אג;60 אד;70")
  for _ in 0..4 { next_solver([:stdout("fill אב\n")]) }
  next_solver([:stdout("fill אד\n")])
  var solvers = Pool.new([:built_in])
  plan = Plan { fills: 1, jobs: 1, piece_time: 10s }
  search = run(Search.new(scored, 1, 10s, goal: [60]), plan, edit solvers, _ => {})
  expect search.fills == [letters("אד")] and search.spares.size == 4 and solvers.has(0)
  expect search.pieces.map(piece => piece.time_limit) == [10s, 10s]
  expect Exec.stdin_of(0).contains("\nword אג\n") and not Exec.stdin_of(0).contains("\nword אב\n")
}

test "unless the plan splits first, every job begins on the whole puzzle" {
  Exec.register("/proc/self/exe", Script { steps: [:read_to_end, :sleep(24h)] })
  var solvers = Pool.new([:built_in])
  plan = Plan { fills: 1, jobs: 3, piece_time: 10s, is_split_first: false }
  search = Search.new(puzzle_of("..", "אב אג אד"), 1, 10s)
  _ = tasks.limit_waits(5s, () => run(search, plan, edit solvers, _ => {}))
  for at in 0..3 { expect Exec.stdin_of(at).ends_with("\npiece\nend\n") }
}
