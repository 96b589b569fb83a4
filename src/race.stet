// Runs solvers on the pieces of a search, several at once. One loop owns all the state and hears
// from every solver, so their answers are handled one at a time.
import children { Children, Event }
import exec
import streams
import system
import tasks
import ./goal
import ./hebrew { Letter }
import ./pool { Pool, SolverId }
import ./protocol { Board, Job, Reply, is_board_fill }
import ./puzzle { Fill, Puzzle, are_entries, is_fill }
import ./region { Region }
import ./search { DeadEnd, Piece, Search, is_open }
import ./word_list { Score }

pub data Plan {
  fills: Int,                   // How many to look for.
  jobs: Int,                    // How many solvers run at once.
  piece_time: Duration,         // The time limit of the first pieces.
  is_single_job: Bool = false,  // Whether to give up once the first job has ended.
  is_split_first: Bool = true,  // Whether to begin with a piece for each job, or with one for all.
  near: List<Fill> = [],        // Good fills for the built-in solver to start from.
}

// That's room for a dead end that lists every letter in each square of a 100 by 100 grid.
const max_line_bytes = 1 << 20

// Dead ends are shared from this much of each job's output, so that a flood can't fill memory. The
// built-in solver writes about 40 KB in its first minute, and ever less after that.
const max_shared_bytes = 1 << 20

type JobId = Int

type Running {
  solver: SolverId,
  piece: Piece,
  fills_known: Size,  // How many fills had been found when it started.
  deadline: MonotonicTime,
  lines: streams.LineReader,
}

type Race {
  plan: Plan,
  search: Search,
  board: Text,
  scores: List<Score>,  // Those of the board's words, unless every fill of it meets the goal.
  processes: Children<JobId>,
  running: Map<JobId, Running> = Map(),  // Nothing is heard from a job that has left this.
  jobs_started: Int = 0,
}

// Whether its solver sent this as a dead end, or was sent it as a piece and answered `none`.
pub spec fn was_reported(dead_end: DeadEnd) -> Bool {
  any reply_from(id, _, _) returned reply {
    any start_job(_, _, solver, started, _, job) returned _ {
      started == id
        and solver == dead_end.solver
        and declares_dead(reply, job.piece, dead_end.region)
    }
  }
}

spec fn declares_dead(reply: Reply?, piece: Region, region: Region) -> Bool {
  (reply is some(:dead_end(sent)) and sent == region)
    or (reply is some(:no_fill) and piece == region)
}

spec fn was_started(id: JobId, running: Running) -> Bool {
  any start_job(_, _, solver, started, _, job) returned _ {
    started == id and solver == running.solver and job.piece == running.piece.region
  }
}

spec fn was_stopped(id: JobId) -> Bool { Children<JobId>.stop(key: id) called }

// Each job that has been stopped has left `running`.
spec fn have_stopped_jobs_left(running: Map<JobId, Running>, earlier: Map<JobId, Running>) -> Bool {
  every id: JobId {
    if was_stopped(id) { earlier.has(id) and not running.has(id) }
  }
}

spec fn is_job_of(id: JobId, job: Running, earlier: Map<JobId, Running>) -> Bool {
  earlier.get(id) is some(same)
    and same.solver == job.solver
    and same.piece.region == job.piece.region
}

// No job has been added, or has had its solver or its piece changed.
spec fn has_only_jobs_of(running: Map<JobId, Running>, earlier: Map<JobId, Running>) -> Bool {
  every id, job in running { is_job_of(id, job, earlier) }
}

// Whether this reply, from this one of the running jobs, reports the dead end.
spec fn reports(running: Map<JobId, Running>, id: JobId, reply: Reply?, dead_end: DeadEnd) -> Bool {
  running.get(id) is some(job)
    and job.solver == dead_end.solver
    and declares_dead(reply, job.piece.region, dead_end.region)
}

pub spec fn keeps_fills(search: Search, earlier: Search) -> Bool {
  earlier.fills.size <= search.fills.size
    and every at in 0..earlier.fills.size { search.fills[at] == earlier.fills[at] }
}

// Searches until there are enough fills, no piece is open, no solver is left, or the task is
// canceled. Calls `on_fill` with all the fills so far, each time that one is added.
pub fn run<E>(
  take search: Search,
  plan: Plan,
  edit pool: Pool,
  on_fill: fn([Fill]) fails E,
) -> Search {
  proved require search.is_unsearched()

  spec puzzle = (old search).puzzle
  claim if succeeds {
    identical(result.puzzle, puzzle)
      and result.min_changes == (old search).min_changes
      and result.goal == (old search).goal
  }

  // The fills that it was given are kept.
  claim if succeeds { keeps_fills(result, old search) }

  // Nothing but a solver's own word is recorded as a dead end.
  claim if succeeds {
    every dead_end in result.dead_ends { was_reported(dead_end) }
  }

  // A solver that's being killed may say anything. So only this loop ever kills one, with no timer
  // that could do it sooner, and from then on none of its lines is read. That's because only
  // `handle` reads lines, and it claims to read them only from jobs that are still running.
  claim before Children.add(timeout: timeout) { timeout == forever }
  claim never uses reply_from except [Race.handle]
  claim before Race.handle(state, _, _) {
    every id, _ in state.running { not was_stopped(id) }
  }

  // An id names one job, so an answer can't be taken for another piece's.
  claim before start_job(id: id) { start_job(id: id) never called }

  // Solvers are sent a board that has every fill that's wanted, so an honest one hides none.
  claim before start_job(board: board) { Board.write returned board }
  claim before Board.write(board) {
    every fill: [Letter] {
      if (old search).wants(fill) { is_board_fill(board, fill) }
    }
  }

  whole = search.pieces.first() else return search
  board = Board.of(search.strong, whole.bounds)
  scores = scores_on(board, search)
  var race = Race {
    plan,
    search,
    board: board.write(),
    scores,
    processes: Children<JobId>.new(system.no_limit),
  }

  race.make_first_pieces()
  while race.is_undecided() and race.can_go_on(pool) and not tasks.is_canceled() {
    invariant every dead_end in race.search.dead_ends { was_reported(dead_end) }
    invariant keeps_fills(race.search, old search)
    invariant every id, job in race.running { was_started(id, job) }
    invariant every id, _ in race.running { id < race.jobs_started and not was_stopped(id) }
    invariant every id: JobId { id < race.jobs_started or not was_stopped(id) }

    race.start_jobs(edit pool)
    tasks.limit_waits(race.time_to_next_deadline(), () => race.processes.wait())

    // Printing a fill may take long, and nothing is read meanwhile.
    heard_until = Clock.monotonic()
    while race.is_undecided() and race.processes.next() is some(event) {
      invariant every dead_end in race.search.dead_ends { was_reported(dead_end) }
      invariant keeps_fills(race.search, old search)
      invariant every id, job in race.running { was_started(id, job) }
      invariant every id, _ in race.running { id < race.jobs_started and not was_stopped(id) }
      invariant every id: JobId { id < race.jobs_started or not was_stopped(id) }

      fills_before = race.search.fills.size
      race.handle(event, edit pool)
      if race.search.fills.size > fills_before { on_fill(race.search.fills) }
    }

    if race.running.any((_, job) => job.deadline <= heard_until) {
      race.stop_late_jobs(heard_until, edit pool)
      race.search.rule_out_dead_halves()
    }
  }

  race.processes.stop_all()
  race.search
}

fn scores_on(board: Board, search: Search) -> List<Score> {
  if not goal.needs_scores(search.goal) { return [] }
  board.words.map(word => goal.score_for_solver(search.puzzle, word))
}

fn Race.is_undecided(self) -> Bool {
  @search.fills.size < @plan.fills and not @search.pieces.is_empty()
}

fn Race.can_go_on(self, pool: Pool) -> Bool {
  not pool.is_empty() and not (@plan.is_single_job and @jobs_started > 0 and @running.is_empty())
}

fn Race.time_to_next_deadline(self) -> Duration {
  deadline = @running.map((_, job) => job.deadline).min() else return forever
  deadline - Clock.monotonic()
}

// Aims at a piece for each job.
fn Race.make_first_pieces(edit self) {
  claim @search.dead_ends == (old @search).dead_ends and @search.fills == (old @search).fills

  if not @plan.is_split_first { return }
  for _ in 1..@plan.jobs {
    if not tasks.yield_now() { return }
    oldest = @search.pieces.first()?.id else return
    @search.split(oldest, @plan.piece_time)
  }
}

// When there are more jobs than pieces, several solvers race on one piece, with different seeds.
fn Race.start_jobs(edit self, edit pool: Pool) {
  // A job that asked for more than the search does would make an honest solver miss fills.
  spec search = old @search
  claim before start_job(job: job) {
    job.min_changes == search.min_changes
      and (job.goal.is_empty() or job.goal == search.goal)
      and job.earlier_fills.size == search.fills.size
      and (every at, fill in search.fills {
        are_entries(job.earlier_fills[at], search.puzzle, fill)
      })
      and every region in job.dead_ends { search.dead_ends.any(it => it.region == region) }
  }

  claim every id, job in @running { is_job_of(id, job, old @running) or was_started(id, job) }
  claim @jobs_started >= old @jobs_started
  claim every id, _ in @running {
    (old @running).has(id) or old @jobs_started <= id < @jobs_started
  }

  while @running.size < @plan.jobs and not tasks.is_canceled() {
    solver = pool.choose(@running.map((_, job) => job.solver)) else return
    piece = @piece_for(pool.is_outside(solver)) else return
    var job = Job {
      seed: Random.below(1 << 31),
      min_changes: @search.min_changes,
      earlier_fills: @search.fills.map(fill => @search.puzzle.entries(fill)),
      piece: piece.region,
      dead_ends: @search.dead_ends_in(piece),
    }

    if not pool.is_outside(solver) { @advise(edit job) }

    id = @jobs_started
    @jobs_started += 1
    start_job(edit @processes, edit pool, solver, id, @board, job)
    @running[id] = Running {
      solver,
      piece,
      fills_known: job.earlier_fills.size,
      deadline: Clock.monotonic() + piece.time_limit,
      lines: streams.LineReader.new_fail_fast(max_line_bytes + 1),  // It counts the newline.
    }
  }
}

// Picks the oldest of the pieces that have the fewest jobs. But a solver that isn't told the scores
// gets on by having its pieces split, so it takes the newest, and leaves the large ones to others.
fn Race.piece_for(self, is_outside: Bool) -> Piece? {
  takes_newest = is_outside and not @scores.is_empty()
  @search.pieces.min_by(it => {
    (@running.count((_, job) => job.piece.id == it.id), if takes_newest { -Int(it.id) } else { 0 })
  })
}

// One job in four starts from no fill, in case they're all bad places to look.
fn Race.advise(self, edit job: Job) {
  if not @scores.is_empty() { (job.scores, job.goal) = (@scores, @search.goal) }
  if not @plan.near.is_empty() and Random.below(4) > 0 {
    job.near = @plan.near[Random.below(@plan.near.size)]
  }
}

// If the solver didn't start or won't read this, its exit says so.
fn start_job(
  edit processes: Children<JobId>,
  edit pool: Pool,
  solver: SolverId,
  id: JobId,
  board: Str,
  job: Job,
) {
  if not processes.add(id, pool.start(solver)) { panic("each job has a new id") }
  _ = processes.send(id, board + job.write())
  processes.close(id)
}

fn Race.handle(edit self, take event: Event<JobId>, edit pool: Pool) {
  claim before reply_from(from, _, _) { (old @running).has(from) and not was_stopped(from) }
  claim keeps_fills(@search, old @search)
  claim has_only_jobs_of(@running, old @running) and have_stopped_jobs_left(@running, old @running)
  claim every dead_end in @search.dead_ends {
    (old @search).dead_ends.has(dead_end)
      or any reply_from(from, _, _) returned reply { reports(old @running, from, reply, dead_end) }
  }

  match event {
    :output(id, bytes) => @read_output(id, bytes, edit pool)
    :exited(id, result) => @handle_exit(id, result.status, edit pool)
    :error(_, _) | :writable(_) => {}
  }
}

// An unfinished last line is never read. Half of a dead end would rule out more than the whole.
fn Race.read_output(edit self, id: JobId, take output: List<u8>, edit pool: Pool) {
  claim keeps_fills(@search, old @search)
  claim has_only_jobs_of(@running, old @running) and have_stopped_jobs_left(@running, old @running)
  claim every dead_end in @search.dead_ends {
    (old @search).dead_ends.has(dead_end)
      or any reply_from(from, _, _) returned reply { reports(old @running, from, reply, dead_end) }
  }

  var unread = output
  while edit @running.get(id) is some(job) {
    invariant has_only_jobs_of(@running, old @running)
    invariant keeps_fills(@search, old @search)

    solver = job.solver
    has_line = job.lines.next_from_buffer(edit unread, false) catch _ {
      @stop(id)
      pool.note_failure(solver, "sent a line that's too long to be a reply")
      @stop_needless_jobs(edit pool)
      return
    }

    if not has_line { return }
    line = job.lines.line().utf8_lossy()
    if reply_from(id, line, @search.puzzle) is some(reply) {
      @handle_reply(id, reply, edit pool)
    } else {
      @stop(id)
      pool.note_failure(solver, "sent a line that isn't a reply: {line.first_bytes(60)}")
    }

    @stop_needless_jobs(edit pool)
  }
}

// The id is for `was_reported`, which needs to know which job said what.
fn reply_from(_id: JobId, line: Str, puzzle: Puzzle) -> Reply? {
  protocol.read_reply(line, puzzle.square_count, puzzle.slots.size)
}

fn Race.handle_reply(edit self, id: JobId, reply: Reply, edit pool: Pool) {
  claim keeps_fills(@search, old @search)
  claim has_only_jobs_of(@running, old @running)
  claim every dead_end in @search.dead_ends {
    (old @search).dead_ends.has(dead_end) or reports(old @running, id, reply, dead_end)
  }

  solver = @running[id].solver
  match reply {
    :stuck(slot, count) => @search.add_stuck(slot, count)
    :dead_end(region) => {
      has_room = @running[id].lines.at <= max_shared_bytes
      if has_room or @search.pieces.any(piece => region.covers(piece.bounds)) {
        @search.add_dead_end(DeadEnd { region, solver })
      }
    }
    :no_fill => @search.add_dead_end(DeadEnd { region: @running[id].piece.region, solver })
    :fill(fill) => @handle_fill(id, fill, edit pool)
  }
}

// The piece stays open, since it may have more fills.
fn Race.handle_fill(edit self, id: JobId, fill: Fill, edit pool: Pool) {
  // Once a solver has sent what isn't a fill, nothing stays ruled out.
  claim if not is_fill((old @search).puzzle, fill) { @search.dead_ends.is_empty() }

  (solver, fills_known) = (@running[id].solver, @running[id].fills_known)
  (piece_id, time_limit) = (@running[id].piece.id, @running[id].piece.time_limit)
  @stop(id)
  is_wrong = match @search.offer(fill) {
    :kept => false
    :no_better => {
      // A solver that knows no scores may send this fill for ever. Splitting ends that, since
      // narrowing leaves out a half that can't meet the goal.
      @search.split(piece_id, time_limit)
      @search.rule_out_dead_halves()
      false
    }
    :invalid => true
    :too_close(other) => other < fills_known  // It couldn't know of one that was found meanwhile.
  }

  if not is_wrong {
    pool.end_row_of_failures(solver)
    return
  }

  // Its dead ends may be wrong too, and so may those that other solvers built on them.
  pool.note_caught(solver, "sent a wrong fill")
  @search.reopen(@plan.piece_time)
  @make_first_pieces()
}

// Handles a solver that ended without an answer.
fn Race.handle_exit(edit self, id: JobId, status: exec.ExitStatus, edit pool: Pool) {
  // A crash rules out nothing.
  claim @search.dead_ends == (old @search).dead_ends
  claim every fill: [Letter] {
    if @search.wants(fill) and is_open(fill, (old @search).pieces) { is_open(fill, @search.pieces) }
  }

  Running { solver, .. } = @running.swap_remove(id) else return
  if tasks.is_canceled() { return }
  match status {
    :exited(code) => pool.note_failure(solver, "exited with code {code} and no answer")
    :killed(signal) => pool.note_failure(solver, "was killed by signal {signal}")
    :not_runnable => pool.drop(solver, "isn't a program")
    :failed(:missing) => pool.drop(solver, "wasn't found")
    :failed(cause) => pool.note_failure(solver, "couldn't be run ({cause})")
    :needs_terminal | :too_large | :timed_out | :canceled =>
      pool.note_failure(solver, "had to be stopped")
  }

  @stop_needless_jobs(edit pool)
}

// Stops each job whose time was up by `time`, and splits its piece.
fn Race.stop_late_jobs(edit self, time: MonotonicTime, edit pool: Pool) {
  // A timeout rules out nothing.
  claim @search.dead_ends == (old @search).dead_ends and @search.fills == (old @search).fills
  claim every fill: [Letter] {
    if @search.wants(fill) and is_open(fill, (old @search).pieces) { is_open(fill, @search.pieces) }
  }

  claim has_only_jobs_of(@running, old @running) and have_stopped_jobs_left(@running, old @running)

  for id in @running.keys() {
    if @running[id].deadline > time or tasks.is_canceled() { continue }
    (solver, piece) = (@running[id].solver, @running[id].piece)
    @stop(id)
    pool.end_row_of_failures(solver)

    // With twice the time, the search gets on even if a solver is slow just to start.
    @search.split(piece.id, piece.time_limit * 2)
  }

  @stop_needless_jobs(edit pool)
}

// Stops each job whose piece has been split or ruled out, or whose solver has been dropped.
fn Race.stop_needless_jobs(edit self, edit pool: Pool) {
  claim has_only_jobs_of(@running, old @running) and have_stopped_jobs_left(@running, old @running)

  for id in @running.keys() {
    solver = @running[id].solver
    piece_id = @running[id].piece.id
    if not pool.has(solver) or not @search.pieces.any(piece => piece.id == piece_id) {
      @stop(id)
      pool.end_row_of_failures(solver)
    }
  }
}

fn Race.stop(edit self, id: JobId) {
  @processes.stop(id)
  _ = @running.swap_remove(id)
}
