import /src/narrowing
import /src/puzzle { Fill, Puzzle }
import /src/samples { Sample, letters, limit, model_changes, puzzle_of }

fn board_of(small: Puzzle) -> Board? {
  :open(bounds) = narrowing.narrow(small, Region {}) else return none
  Board.of(small, bounds)
}

fn replies_to(board: Board, job: Job) -> List<Reply> {
  var replies = List<Reply>()
  solve(board, job, reply => replies.push(reply))
  replies
}

fn random_region(edit rng: random.Rng, square_count: Size) -> Region {
  var limits = List<Limit>()
  for _ in 0..rng.below(4) {
    limits.push(limit(rng.below(square_count), ["א", "ב", "ג", "אב", "אג", "בג"][rng.below(6)]))
  }

  Region { limits }
}

test "the solver agrees with trying every fill" (sample: Sample, seed: u32) {
  small = sample.puzzle()
  board = board_of(small) else return
  var rng = random.new(seed), wanted = sample.all_fills()
  var job = Job { seed, min_changes: rng.between(1, small.slots.size) }

  // Each round asks for a fill that differs from all those before it.
  for _ in 0..6 {
    job.piece = random_region(edit rng, small.square_count)
    replies = replies_to(board, job)
    for reply in replies {
      if reply is :dead_end(dead_end) { expect not wanted.any(fill => dead_end.has(fill)) }
    }

    if replies.last() is some(:fill(found)) {
      expect wanted.has(found) and job.piece.has(found)
      job.earlier_fills.push(small.entries(found))
      wanted.retain(fill => model_changes(small, fill, found) >= job.min_changes)
    } else {
      expect replies.last() == :no_fill and not wanted.any(fill => job.piece.has(fill))
    }
  }
}

test "a dead end leaves out the limits that had no part in it" {
  board = board_of(puzzle_of("..#...", "אב בא אאא בבב")) else panic("it has fills")
  piece = Region { limits: [limit(2, "א"), limit(0, "א"), limit(1, "א")] }
  expect replies_to(board, Job { piece })
    .map(reply => reply.write())
    .join("")
    .contains("dead 0=א 1=א\nnone\n")
}
