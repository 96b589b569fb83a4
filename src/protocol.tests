import random
import ./hebrew { Letter }
import ./letter_set
import ./samples { Sample, puzzle_of, sequences }

const sample_job = """
  square אב
  square ג
  slot 0 1
  word אג
  word בג
  seed 7
  differ 1
  unlike אג
  piece 0=אב
  dead 0=א 1=ג
  scores 0 100
  goal 101
  near בג
  end

  """

test "a job reads back as it was written" {
  (board, job) = read_job(sample_job)
  expect board.slots == [[0, 1]] and board.words == [[0, 2], [1, 2]]
  expect job.seed == 7 and job.dead_ends[0].limits.size == 2
  expect board.write() + job.write() == sample_job
}

// These draw values as large as a full-size grid's, since a limit that's lost from a long dead end
// makes it rule out too much.
const many_squares = 400

fn random_word(edit rng: random.Rng) -> Word {
  rng.bytes(rng.between(1, 25)).map(byte => Letter(byte % 22))
}

fn random_region(edit rng: random.Rng) -> Region {
  Region {
    limits: List.filled_by(rng.below(100), _ => {
      Limit { square: rng.below(many_squares), letters: LetterSet.of(random_word(edit rng)[1..]) }
    }),
  }
}

test "any board and job read back the same" (seed: u32) {
  var rng = random.new(seed)
  board = Board {
    squares: List.filled_by(many_squares, _ => LetterSet.of(random_word(edit rng))),
    slots: List.filled_by(150, at => List.filled_by(2 + at % 24, step => Square(at + step * 10))),
    words: List.filled_by(rng.below(2000), _ => random_word(edit rng)),
  }

  job = Job {
    seed,
    min_changes: rng.between(1, 150),
    earlier_fills: List.filled_by(
      rng.below(12),
      _ => List.filled_by(150, _ => random_word(edit rng)),
    ),
    piece: random_region(edit rng),
    dead_ends: List.filled_by(rng.below(20), _ => random_region(edit rng)),
  }

  expect read_job(board.write() + job.write()) == (board, job)
}

test "any reply reads back the same" (seed: u32, slot: u8, count: u32) {
  var rng = random.new(seed)
  fill = List.filled_by(many_squares, _ => Letter(rng.below(22)))
  for reply in [Reply.fill(fill), :dead_end(random_region(edit rng)), :stuck(slot, count)] {
    expect read_reply(reply.write().trim_suffix("\n"), many_squares, 256) == reply
  }
}

// What a solver reads, when it's sent this puzzle.
fn board_as_read(puzzle: Puzzle) -> Board? {
  :open(bounds) = narrowing.narrow(puzzle, Region {}) else return none
  (board, _) = read_job(Board.of(puzzle, bounds).write() + Job {}.write())
  board
}

test "the board that a solver reads has the puzzle's fills, and no others" (sample: Sample) {
  board = board_as_read(sample.puzzle()) else return
  board_fills = sequences(board.squares.size).filter(fill => {
    entries = board.slots.map(slot => slot.map(square => fill[square]))
    (every square in 0..fill.size { board.squares[square].has(fill[square]) })
      and entries.all(entry => board.words.has(entry))
      and Set.of(entries).size == entries.size
  })

  expect board_fills == sample.all_fills()
}

test "a board keeps words of every length, with every letter" {
  size = each(2..=25)
  words = List.filled_by(22, first => List.filled_by(size, at => Letter((first + at) % 22)))
  row = puzzle_of(".".repeat(size), words.map(word => hebrew.write(word)).join(" "))
  expect board_as_read(row) == Board {
    squares: List.filled(size, letter_set.all_letters),
    slots: [List.filled_by(size, square => Square(square))],
    words,
  }
}

test "a job that was cut short is refused" {
  lines = sample_job.lines()
  expect read_job(lines[..each(0..lines.size)].join("\n")) fails BadLine { .. }
}

test "a job can't name a square that it doesn't have, or have one twice in a slot" {
  line = each(
    "slot 0 2",
    "slot 0 0",
    "slot",
    "piece 2=א",
    "dead -1=א",
    "differ -1",
    "word ab",
    "",
    "scores 101",
    "goal 1",
    "near א",
  )
  expect read_job("square א\nsquare ב\n{line}\nend\n") fails BadLine { number: 3, .. }
}

test "a reply reads back as it was written" {
  line = each("fill אבג", "none", "dead", "dead 0=אב 2=ת", "stuck 1 40")
  expect read_reply(line, 3, 2)?.write() == "{line}\n"
}

test "anything else isn't a reply" {
  line = each("", "fill", "fill abc", "none yet", "dead 3=א", "dead 0", "stuck 2 1", "stuck 0 -1")
  expect read_reply(line, 3, 2) is none
}
