import /src/goal
import /src/hebrew { Word }
import /src/narrowing
import /src/puzzle { Fill, Puzzle }
import /src/samples {
  Sample, ScoredSample, letters, limit, model_changes, model_is_better, puzzle_of,
}

fn board_of(small: Puzzle) -> Board? {
  :open(bounds) = narrowing.narrow(small, Region {}) else return none
  Board.of(small, bounds)
}

fn replies_to(board: Board, job: Job) -> List<Reply> {
  var replies = List<Reply>()
  solve(board, job, reply => replies.push(reply))
  replies
}

// Runs the solver, and checks all that it says against the fills that it should be looking for.
fn checked_replies(board: Board, job: Job, wanted: [Fill]) -> List<Reply> {
  replies = replies_to(board, job)
  check_replies(replies, job, wanted)

  // These lists are too short to have favorites, but the solver has to be right whichever words it
  // takes for them.
  if random.new(job.seed).choice(job.scores) is some(plain_score) {
    var tagged = List<Reply>()
    solve_with_tags(board, job, plain_score, reply => tagged.push(reply))
    check_replies(tagged, job, wanted)
  }

  replies
}

fn check_replies(replies: [Reply], job: Job, wanted: [Fill]) {
  for reply in replies {
    if reply is :dead_end(dead_end) { expect not wanted.any(fill => dead_end.has(fill)) }
  }

  if replies.last() is some(:fill(found)) {
    expect wanted.has(found) and job.piece.has(found)
  } else {
    expect replies.last() == :no_fill and not wanted.any(fill => job.piece.has(fill))
  }
}

fn random_region(edit rng: random.Rng, square_count: Size, alphabet_size: u8) -> Region {
  var limits = List<Limit>()
  for _ in 0..rng.below(4) {
    drawn = rng.bytes(alphabet_size).map(byte => Letter(byte % alphabet_size))
    limits.push(Limit { square: rng.below(square_count), letters: LetterSet.of(drawn) })
  }

  Region { limits }
}

test "the solver agrees with trying every fill" (sample: Sample, seed: u32) {
  small = sample.puzzle()
  board = board_of(small) else return
  var rng = random.new(seed), wanted = sample.all_fills()
  var job = Job { seed, min_changes: rng.between(1, small.slots.size) }

  // Each round asks for a fill that differs from all those before it.
  for _ in 0..6 {
    job.piece = random_region(edit rng, small.square_count, 3)
    if checked_replies(board, job, wanted).last() is some(:fill(found)) {
      job.earlier_fills.push(small.entries(found))
      wanted.retain(fill => model_changes(small, fill, found) >= job.min_changes)
    }
  }
}

// The limits overlap and often share a square, as those of a piece that was split many times do.
fn loose_region(edit rng: random.Rng, square_count: Size) -> Region {
  Region {
    limits: List.filled_by(rng.between(1, 6), _ => {
      limit(rng.below(square_count), ["אב", "אג", "בג", "א", "ב", "ג"][rng.below(6)])
    }),
  }
}

test "whatever dead ends it's given, the solver rules out no fill but theirs" (
  sample: Sample,
  seed: u32,
) {
  small = sample.puzzle()
  board = board_of(small) else return
  var rng = random.new(seed)
  fills = sample.all_fills()
  for round in 0..30 {
    dead_ends = List.filled_by(round, _ => loose_region(edit rng, small.square_count))
    job = Job { seed, piece: loose_region(edit rng, small.square_count), dead_ends }
    _ = checked_replies(board, job, fills.filter(fill => not dead_ends.any(it => it.has(fill))))
  }
}

test "a dead end leaves out the limits that had no part in it" {
  board = board_of(puzzle_of("..#...", "אב בא אאא בבב")) else panic("it has fills")
  piece = Region { limits: [limit(2, "א"), limit(0, "א"), limit(1, "א")] }
  expect replies_to(board, Job { piece })
    .map(reply => reply.write())
    .join("")
    .contains("dead 0=א 1=א\nnone\n")
}

fn random_words(edit rng: random.Rng, count: Size, size: Size, alphabet_size: u8) -> List<Word> {
  var words = Set<Word>()
  while words.size < count {
    words.add(rng.bytes(size).map(byte => Letter(byte % alphabet_size)))
  }

  words.keys()
}

// A lettering of the grid that repeats no entry, to hide among other words.
fn random_fill(edit rng: random.Rng, empty: Puzzle, alphabet_size: u8) -> Fill {
  loop {
    fill = rng.bytes(empty.square_count).map(byte => Letter(byte % alphabet_size))
    if Set.of(empty.entries(fill)).size == empty.slots.size { return fill }
  }
}

// Returns a square block that's as wide as the words, and all of its fills.
fn block_of(words: [Word]) -> (Puzzle, List<Fill>) {
  size = words[0].size
  beginnings = Set.of(words.flat_map(word => List.filled_by(size + 1, end => copy word[..end])))
  rows = "{".".repeat(size)}\n".repeat(size)
  block = puzzle_of(rows, words.map(word => hebrew.write(word)).join(" "))
  (block, word_squares(words, beginnings, []))
}

// Tries each word in each row, as long as the columns begin some word.
fn word_squares(words: [Word], beginnings: Set<Word>, rows: [Word]) -> List<Fill> {
  size = words[0].size
  columns = List.filled_by(size, at => rows.map(row => row[at]))
  if not columns.all(column => beginnings.has(column)) { return [] }
  if rows.size < size {
    return words.flat_map(word => word_squares(words, beginnings, rows + [word]))
  }

  if Set.of(rows + columns).size == 2 * size { [rows.flat_map(row => row)] } else { [] }
}

test "on a grid that takes restarts, shared dead ends hide no fill" (seed: u32) {
  var rng = random.new(seed)

  // Some of these lists can fill the block, and some can't.
  (block, fills) = block_of(random_words(edit rng, 62, 4, 7))
  board = board_of(block) else return

  var dead_ends = List<Region>()
  for round in 0..6 {
    piece = if round == 5 { Region {} } else { random_region(edit rng, 16, 7) }
    for reply in checked_replies(board, Job { seed: round, piece, dead_ends }, fills) {
      if reply is :dead_end(dead_end) { dead_ends.push(dead_end) }
    }
  }
}

// Asks for ever better fills in drawn pieces, and then in the whole, until there are none.
fn climb(scored: Puzzle, fills: [Fill], scores_of: fn(Fill) -> List<Int>, edit rng: random.Rng) {
  board = board_of(scored) else return
  var job = Job { scores: board.words.map(word => goal.score_for_solver(scored, word)) }
  var wanted = copy fills
  while not wanted.is_empty() or job.seed < 8 {
    job.seed += 1
    job.piece = if job.seed % 4 == 0 {
      Region {}
    } else {
      random_region(edit rng, scored.square_count, 4)
    }

    for reply in checked_replies(board, job, wanted) {
      if reply is :dead_end(dead_end) { job.dead_ends.push(dead_end) }
      if reply is :fill(found) {
        job.goal = goal.beating(goal.scores(scored, found))
        job.near = if rng.below(2) == 0 { found } else { [] }
        wanted.retain(fill => model_is_better(scores_of(fill), scores_of(found)))
      }
    }
  }
}

test "given a goal, the solver agrees with trying every fill" (sample: ScoredSample, seed: u32) {
  var rng = random.new(seed)
  climb(sample.puzzle(), sample.plain.all_fills(), fill => sample.scores_of(fill), edit rng)
}

test "given a goal and fills to differ from, the solver agrees with trying every fill" (
  sample: ScoredSample,
  seed: u32,
) {
  scored = sample.puzzle()
  board = board_of(scored) else return
  var rng = random.new(seed), wanted = sample.plain.all_fills()
  rival = rng.choice(wanted) else return
  var job = Job {
    scores: board.words.map(word => goal.score_for_solver(scored, word)),
    goal: goal.scores(scored, rival),
    min_changes: rng.between(1, scored.slots.size),
  }

  wanted.retain(fill => not model_is_better(sample.scores_of(rival), sample.scores_of(fill)))
  while checked_replies(board, job, wanted).last() is some(:fill(found)) {
    job.seed += 1
    job.near = found
    job.earlier_fills.push(scored.entries(found))
    wanted.retain(fill => model_changes(scored, fill, found) >= job.min_changes)
  }
}

test "on a grid that takes restarts, no dead end hides a better fill" {
  var rng = random.new(each(0..8))
  words = random_words(edit rng, 44, 4, 4)
  (block, fills) = block_of(words)
  expect fills.size > 50
  for levels in [2, 3, 5, 8, 30, 100] {
    scores = Map.of(words, word => (copy word, 100 - rng.below(levels)))
    lines = scores.map((word, score) => "{hebrew.write(word)};{score}")
    scored = puzzle_of("....\n".repeat(4), lines.join(" "))
    climb(scored, fills, fill => block.entries(fill).map(word => scores[word]), edit rng)
  }
}

test "a dead end names the limits that made other entries weak" {
  var rng = random.new(each(0..40))
  words = samples.sequences(2) + random_words(edit rng, 14, 3, 3)
  lines = words.map(word => "{hebrew.write(word)};{rng.between(1, 4)}")
  scored = puzzle_of("...#..\n.##.##\n###.##", lines.join(" "))
  board = board_of(scored) else panic("it has fills")
  fills = samples.sequences(8).filter(fill => scored.accepts(fill))
  scores = Map.of(fills, fill => (copy fill, goal.scores(scored, fill)))
  var job = Job { scores: board.words.map(word => goal.score_for_solver(scored, word)) }
  for _ in 0..10 {
    job.goal = goal.beating(scores[fills[rng.below(fills.size)]])
    wanted = fills.filter(fill => scores[fill] >= job.goal)
    for _ in 0..30 {
      (job.seed, job.piece) = (rng.below(1000), loose_region(edit rng, 8))
      _ = checked_replies(board, job, wanted)
    }
  }
}

fn only(fill: Fill) -> Region {
  Region {
    limits: List.filled_by(fill.size, at => Limit {
      square: at,
      letters: LetterSet.only(fill[at]),
    }),
  }
}

test "told to avoid each fill that it has found, the solver finds them all" {
  var rng = random.new(each(0..6))
  (block, fills) = block_of(random_words(edit rng, 48, 5, 4))
  board = board_of(block) else panic("these lists have fills")
  var left = copy fills, dead_ends = List<Region>(), restart_reports = 0
  for seed in 0..=fills.size {
    replies = checked_replies(board, Job { seed, dead_ends }, left)
    for reply in replies {
      if reply is :dead_end(dead_end) { dead_ends.push(dead_end) }
    }

    if replies.last() is some(:fill(found)) {
      restart_reports += replies.count(reply => reply is :dead_end(_))
      left.retain(fill => fill != found)
      dead_ends.push(only(found))
    }
  }

  expect left.is_empty() and restart_reports > 0
}

const newspaper_grid = """
  ....#......
  ....#......
  ...........
  ###...#....
  .....#...##
  ....###....
  ##...#.....
  ....#...###
  ...........
  ......#....
  ......#....
  """

// This takes many more guesses than a grid whose fills can all be listed.
test "a fill that's hidden among other words is never ruled out" {
  var rng = random.new(each(0..12))
  empty = puzzle_of(newspaper_grid, "")
  hidden = random_fill(edit rng, empty, 6)
  var words = empty.entries(hidden)
  for (count, size) in [(30, 3), (100, 4), (200, 5), (500, 6), (1500, 11)] {
    words.append(random_words(edit rng, count, size, 6))
  }

  large = puzzle_of(newspaper_grid, words.map(word => hebrew.write(word)).join(" "))
  replies = replies_to(board_of(large) else panic("it has a fill"), Job {})
  expect replies.last() is some(:fill(found)) and large.accepts(found)
  expect not replies.any(reply => reply is :dead_end(dead_end) and dead_end.has(hidden))
}

// The fill that the solver answers with, if any. It has to answer without much trial and error.
fn prompt_answer(scored: Puzzle, take job: Job) -> Fill? {
  board = try board_of(scored)
  job.scores = board.words.map(word => goal.score_for_solver(scored, word))
  var found: Fill? = none, times_stuck = 0
  solve(board, job, reply => {
    if reply is :fill(fill) { found = fill }
    if reply is :stuck(_, count) { times_stuck += count }
    expect times_stuck <= 20_000
  })

  found
}

fn with_favorites(
  grid_text: Str,
  words: [Word],
  favorites: [Word],
  edit rng: random.Rng,
) -> Puzzle {
  liked = favorites.map(word => "{hebrew.write(word)};{[60, 90, 90, 100][rng.below(4)]}")
  puzzle_of(grid_text, (words.map(word => hebrew.write(word)) + liked).join(" "))
}

// Pins the favorites in every way that leaves a fill, and returns the best scores that this gives.
fn best_by_pinning(scored: Puzzle, board: Board, favorites: [Word], piece: Region) -> List<Int> {
  some(:fill(found)) = replies_to(board, Job { piece }).last() else return []
  var best = goal.scores(scored, found)
  for index, word in favorites {
    for squares in board.slots.filter(it => it.size == word.size) {
      pins = List.filled_by(word.size, at => Limit {
        square: squares[at],
        letters: LetterSet.only(word[at]),
      })

      pinned = Region { limits: piece.limits + pins }
      scores = best_by_pinning(scored, board, favorites[index + 1..], pinned)
      if model_is_better(scores, best) and not scores.is_empty() { best = scores }
    }
  }

  best
}

test "with a few favorites in a long list, a small grid's best fill is soon settled" (seed: u32) {
  var rng = random.new(seed)
  lattice = ".....\n.#.#.\n.....\n.#.#.\n....."
  grid_text = [
    lattice,
    "{lattice}\nacross 3 1 אבגדה",
    ".....\n.#.#.\n.....",
    "...#...\n.#.#.#.\n...#...",
  ][rng.below(4)]
  words = random_words(edit rng, 150, 3, 7) + random_words(edit rng, 600, 5, 7)

  // They may be too many for the slots, clash, fit nowhere or be the theme entry.
  favorites = List.filled_by(rng.between(1, 4), _ => {
    if rng.below(8) == 0 { return letters("אבגדה") }
    random_words(edit rng, 1, [3, 5, 5][rng.below(3)], 8)[0]
  })

  scored = with_favorites(grid_text, words, favorites, edit rng)
  var best = List<Int>(), job = Job { seed }
  while prompt_answer(scored, job) is some(found) {
    expect scored.accepts(found) and goal.scores(scored, found) > best
    best = goal.scores(scored, found)
    job.goal = goal.beating(best)
    job.near = if rng.below(2) == 0 { found } else { [] }
  }

  board = board_of(scored) else panic("the list is long enough")
  expect best == best_by_pinning(scored, board, favorites, Region {})
}

test "favorites that fit a grid together are soon placed, however long the list" (seed: u32) {
  var rng = random.new(seed)
  grid_text = "...#.....#...\n...#.#.#.#...\n.......#.....\n#.###.###.#.#\n.....#.......\n"
  empty = puzzle_of(grid_text, "")
  hidden = random_fill(edit rng, empty, 12)
  var entries = empty.entries(hidden)
  rng.shuffle(edit entries)
  words = [3, 5, 7].flat_map(size => random_words(edit rng, 300 * Size(size), Size(size), 12))
  scored = with_favorites(grid_text, entries + words, entries[..rng.between(1, 10)], edit rng)

  // The fill to start from, if there is one, was found with no thought of them.
  near = if rng.below(2) == 0 { prompt_answer(scored, Job { seed }) else [] } else { [] }
  wanted = goal.scores(scored, hidden)
  found = prompt_answer(scored, Job { seed, goal: wanted, near }) else panic("one was hidden")
  expect scored.accepts(found) and goal.scores(scored, found) >= wanted
}

test "asked for one favorite, the solver places the others that it easily can" (seed: u32) {
  var rng = random.new(seed)
  words = random_words(edit rng, 200, 4, 6)
  scored = with_favorites("....\n####\n".repeat(5), words, words[..3], edit rng)
  found = prompt_answer(scored, Job { seed, goal: [50, 50, 50, 50, 51] }) else panic("it has fills")
  expect goal.scores(scored, found).count(score => score > 50) == 3
}

test "different seeds give different fills" {
  board = board_of(puzzle_of("..", "אב אג בא גא")) else panic("it has fills")
  expect Set.of(List.filled_by(20, seed => replies_to(board, Job { seed })[0].write())).size > 1
}

test "the solver keeps what it can of the fill that it starts from" {
  board = board_of(puzzle_of("..#...", "אב אג בא גא אאא בבב גגג")) else panic("it has fills")
  job = Job { seed: each(0..8), near: letters("גא בבב"), piece: Region { limits: [limit(2, "ג")] } }
  expect replies_to(board, job) == [:fill(letters("גא גגג"))]
}

test "a dead end that the job lists is steered clear of" {
  board = board_of(puzzle_of("..", "אב אג בא")) else panic("it has fills")
  dead_ends: List<Region> = [
    Region { limits: [limit(0, "א"), limit(1, "ב")] },
    Region { limits: [limit(0, "ב")] },
  ]

  expect replies_to(board, Job { seed: each(0..8), dead_ends }) == [:fill(letters("אג"))]
}
