// The built-in solver. It guesses a letter at a time, and after a contradiction goes straight back
// to the latest guess that had a part in it. It restarts at growing intervals, and then reports
// the dead ends that sum up its work, so that little is lost if it's stopped.
//
// If the job has a goal, a fill's scores have to meet it too. Each guess then also takes away the
// words that have become too weak (scoring.stet). If the list has favorites, the solver works on a
// board with their tags, and guesses where they go before it guesses letters (favorites.stet).
import random
import /src/grid { Square }
import /src/hebrew { Letter, letter_count }
import /src/letter_set { LetterSet }
import /src/protocol { Board, Job, Reply }
import /src/region { Limit, Region }
import /src/word_list { Score }
import ./favorites { Favorites, plain_score_of }
import ./guide { Guide }
import ./state { Mark, State }
import ./trail { Contradiction }

type Guess { limit: Limit, before: Mark }

type Solver {
  state: State,
  rng: random.Rng,
  guide: Guide?,
  guesses: List<Guess> = [],
  // The dead ends that rule out letters now, each with the number of guesses that it comes after.
  learned: List<(Int, Region)> = [],
  reported_stuck: List<Int>,  // How much of each slot's stuck count has been sent.
}

const first_restart_after = 4  // Contradictions.

// A job takes seconds to start on a long list. So if its goal needs a favorite, it places all that
// it can, and only after this many contradictions makes do with those that are needed.
const eager_contradictions = 1000

// Sends replies until one of them is a fill or `no_fill`.
pub fn solve<E>(board: Board, job: Job, send: fn(Reply) fails E) {
  if job.scores.size == board.words.size and plain_score_of(job.scores) is some(plain_score) {
    solve_with_tags(board, job, plain_score, send)
  } else {
    answer(board, job, none, send)
  }
}

fn solve_with_tags<E>(board: Board, job: Job, plain_score: Score, send: fn(Reply) fails E) {
  favorites = Frozen.of(Favorites.new(board, job.scores, plain_score))
  (tagged_board, tagged_job) = favorites.tagged(board, job)
  answer(tagged_board, tagged_job, favorites, tagged => {
    if favorites.untagged(tagged) is some(reply) { send(reply) }
  })
}

fn answer<E>(board: Board, job: Job, take favorites: Frozen<Favorites>?, send: fn(Reply) fails E) {
  var solver = Solver {
    state: State.new(board, job, favorites),
    rng: random.new(job.seed),
    guide: if job.near.is_empty() { none } else { Guide.new(job.near) },
    reported_stuck: List.filled(board.slots.size, 0),
  }

  solver.search(job, send) catch Contradiction(contradiction) {
    solver.report_stuck(send)

    // This may rely on only some of the piece's limits, and then it rules out other pieces too.
    send(:dead_end(solver.explain(contradiction)))
    send(:no_fill)
    return
  }

  // A square that's in no slot may have several letters left, and any of them will do.
  fill = solver.state.trail.letters.map(it => it.iter().first() else panic("no square is empty"))
  send(:fill(fill))
}

// Returns when every slot has one word. Fails with a Contradiction that no guess is to blame for.
fn Solver.search<E>(edit self, job: Job, send: fn(Reply) fails E) {
  @state.narrow_all()
  for limit in job.piece.limits { @state.assume(limit) }
  for dead_end in job.dead_ends { @state.add_dead_end(dead_end) }

  var restart_after = first_restart_after, contradictions = 0
  var eagerness = if @state.needs_favorite() { eager_contradictions } else { 0 }
  while @choose_guess(eagerness > 0) is some(limit) {
    @guesses.push(Guess { limit, before: @state.mark() })
    @state.assume(limit) catch contradiction {
      @back_out(contradiction)
      contradictions += 1
      eagerness -= 1
    }

    if contradictions == restart_after {
      @restart(send)
      (restart_after, contradictions) = (@next_interval(restart_after), 0)
    }
  }
}

// With a guide a restart loses little, so they can come much more often.
fn Solver.next_interval(self, last: Int) -> Int {
  if @guide is none { last * 3 / 2 } else { last + last / 50 + 10 }
}

fn Solver.restart<E>(edit self, send: fn(Reply) fails E) {
  if @guesses.first() is some(guess) { @state.undo_to(guess.before) }
  @guesses.clear()
  if edit @guide is some(guide) { guide.loosen() }
  @report_stuck(send)
  for (_, dead_end) in replace(edit @learned, []) {
    send(:dead_end(dead_end))
    @state.add_dead_end(dead_end)
  }
}

fn Solver.report_stuck<E>(edit self, send: fn(Reply) fails E) {
  for slot, count in @state.stuck_counts {
    while @reported_stuck[slot] < count {
      news = min(count - @reported_stuck[slot], u32.max_value())
      send(:stuck(slot, u32(news)))
      @reported_stuck[slot] += news
    }
  }
}

fn Solver.explain(self, contradiction: Contradiction) -> Region {
  @state.trail.explain(contradiction.state, @state.slots)
}

// Takes back guesses and rules out their letters, until that leads to no contradiction.
fn Solver.back_out(edit self, take first: Contradiction) {
  var contradiction = first
  loop {
    dead_end = @explain(contradiction)
    depth =
      @guesses.find_last_where(it => it.limit == dead_end.limits.last()) else fail contradiction
    Guess { limit, before } = @guesses[depth]
    @guesses.truncate(depth)
    @state.undo_to(before)
    @learned.retain(((guess_count, _)) => guess_count <= depth)
    @learned.push((depth, dead_end))
    @state.avoid(limit, dead_end) catch next {
      contradiction = next
      continue
    }

    return
  }
}

// Favorites come first, while there's room for them.
fn Solver.choose_guess(edit self, is_eager: Bool) -> Limit? {
  if (is_eager or @state.needs_favorite()) and @choose_placement() is some(guess) { return guess }
  square = try @choose_square()
  Limit { square, letters: LetterSet.only(@choose_letter(square)) }
}

// A favorite stays where the guide has it, if it can.
fn Solver.choose_placement(edit self) -> Limit? {
  guesses = (try @state.favorites).placements(@state.trail.letters)
  kept =
    guesses.filter(it => @guide is some(guide) and guide.letter(it.square, it.letters) is not none)
  @rng.choice(if kept.is_empty() { guesses } else { kept })
}

// Picks an undecided square in the slot that has the fewest candidates for how often it was stuck.
fn Solver.choose_square(self) -> Square? {
  var best: Int? = none, lowest = F64.infinity()
  for slot, candidates in @state.candidates {
    score = F64(candidates.count) / F64(1 + @state.stuck_counts[slot])
    if candidates.count >= 2 and score < lowest { (best, lowest) = (slot, score) }
  }

  slot = try best
  undecided = @state.slots[slot].filter(square => {
    is_tag = @state.favorites is some(favorites) and favorites.is_tag(square)
    @state.trail.letters[square].count() >= 2 and not is_tag
  })

  undecided.min_by(square => F64(@state.trail.letters[square].count()) / @trouble_at(square))
}

fn Solver.trouble_at(self, square: Square) -> F64 {
  F64(@state.places[square].sum(place => 1 + @state.stuck_counts[place.slot]))
}

// Favors the letters that leave the most words, with enough chance that seeds give different fills.
fn Solver.choose_letter(edit self, square: Square) -> Letter {
  if edit @guide is some(guide) {
    guide.follow(@state.trail.letters)
    if guide.letter(square, @state.trail.letters[square]) is some(letter) { return letter }
  }

  var ways = [1.0; letter_count]
  for place in @state.places[square] {
    for letter, count in @state.letter_counts(place) { ways[letter] *= F64(count) }
  }

  for edit score in ways { score *= 0.25 + @rng.float() }
  Letter(ways.find_max_by(score => score) else panic("the alphabet isn't empty"))
}
