import /src/hebrew { Word }
import /src/narrowing
import /src/puzzle { Fill, Puzzle }
import /src/samples { Sample, letters, limit, model_changes, puzzle_of }

fn board_of(small: Puzzle) -> Board? {
  :open(bounds) = narrowing.narrow(small, Region {}) else return none
  Board.of(small, bounds)
}

fn replies_to(board: Board, job: Job) -> List<Reply> {
  var replies = List<Reply>()
  solve(board, job, reply => replies.push(reply))
  replies
}

fn random_region(edit rng: random.Rng, square_count: Size, alphabet_size: u8) -> Region {
  var limits = List<Limit>()
  for _ in 0..rng.below(4) {
    drawn = rng.bytes(alphabet_size).map(byte => Letter(byte % alphabet_size))
    limits.push(Limit { square: rng.below(square_count), letters: LetterSet.of(drawn) })
  }

  Region { limits }
}

test "the solver agrees with trying every fill" (sample: Sample, seed: u32) {
  small = sample.puzzle()
  board = board_of(small) else return
  var rng = random.new(seed), wanted = sample.all_fills()
  var job = Job { seed, min_changes: rng.between(1, small.slots.size) }

  // Each round asks for a fill that differs from all those before it.
  for _ in 0..6 {
    job.piece = random_region(edit rng, small.square_count, 3)
    replies = replies_to(board, job)
    for reply in replies {
      if reply is :dead_end(dead_end) { expect not wanted.any(fill => dead_end.has(fill)) }
    }

    if replies.last() is some(:fill(found)) {
      expect wanted.has(found) and job.piece.has(found)
      job.earlier_fills.push(small.entries(found))
      wanted.retain(fill => model_changes(small, fill, found) >= job.min_changes)
    } else {
      expect replies.last() == :no_fill and not wanted.any(fill => job.piece.has(fill))
    }
  }
}

test "a dead end leaves out the limits that had no part in it" {
  board = board_of(puzzle_of("..#...", "אב בא אאא בבב")) else panic("it has fills")
  piece = Region { limits: [limit(2, "א"), limit(0, "א"), limit(1, "א")] }
  expect replies_to(board, Job { piece })
    .map(reply => reply.write())
    .join("")
    .contains("dead 0=א 1=א\nnone\n")
}

// Words of four letters out of seven. Some of these lists can fill a block of four by four.
fn square_words(edit rng: random.Rng) -> List<Word> {
  var words = Set<Word>()
  while words.size < 62 { words.add(rng.bytes(4).map(byte => Letter(byte % 7))) }
  words.keys()
}

// Tries each word in each row, as long as the columns begin some word.
fn word_squares(words: [Word], beginnings: Set<Word>, rows: [Word]) -> List<Fill> {
  columns = List.filled_by(4, at => rows.map(row => row[at]))
  if not columns.all(column => beginnings.has(column)) { return [] }
  if rows.size < 4 {
    return words.flat_map(word => word_squares(words, beginnings, rows + [word]))
  }

  if Set.of(rows + columns).size == 8 { [rows.flat_map(row => row)] } else { [] }
}

test "on a grid that takes restarts, shared dead ends hide no fill" (seed: u32) {
  var rng = random.new(seed)
  words = square_words(edit rng)
  beginnings = Set.of(words.flat_map(word => List.filled_by(5, size => copy word[..size])))
  fills = word_squares(words, beginnings, [])
  block = puzzle_of("....\n".repeat(4), words.map(word => hebrew.write(word)).join(" "))
  board = board_of(block) else return

  var dead_ends = List<Region>()
  for round in 0..6 {
    piece = if round == 5 { Region {} } else { random_region(edit rng, 16, 7) }
    replies = replies_to(board, Job { seed: round, piece, dead_ends })
    for reply in replies {
      if reply is :dead_end(dead_end) { dead_ends.push(dead_end) }
    }

    expect not dead_ends.any(dead_end => fills.any(fill => dead_end.has(fill)))
    if replies.last() is some(:fill(found)) {
      expect fills.has(found) and piece.has(found)
    } else {
      expect replies.last() == :no_fill and not fills.any(fill => piece.has(fill))
    }
  }
}

test "a dead end that the job lists is steered clear of" {
  board = board_of(puzzle_of("..", "אב אג בא")) else panic("it has fills")
  dead_ends: List<Region> = [
    Region { limits: [limit(0, "א"), limit(1, "ב")] },
    Region { limits: [limit(0, "ב")] },
  ]

  expect replies_to(board, Job { seed: each(0..8), dead_ends }) == [:fill(letters("אג"))]
}
