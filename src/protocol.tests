const sample_job = """
  square אב
  square ג
  slot 0 1
  word אג
  word בג
  seed 7
  differ 1
  unlike אג
  piece 0=אב
  dead 0=א 1=ג
  end

  """

test "a job reads back as it was written" {
  (board, job) = read_job(sample_job)
  expect board.slots == [[0, 1]] and board.words == [[0, 2], [1, 2]]
  expect job.seed == 7 and job.dead_ends[0].limits.size == 2
  expect board.write() + job.write() == sample_job
}

test "a job that was cut short is refused" {
  lines = sample_job.lines()
  expect read_job(lines[..each(0..lines.size)].join("\n")) fails BadLine { .. }
}

test "a job can't name a square that it doesn't have, or have one twice in a slot" {
  line = each("slot 0 2", "slot 0 0", "slot", "piece 2=א", "dead -1=א", "differ -1", "word ab", "")
  expect read_job("square א\nsquare ב\n{line}\nend\n") fails BadLine { number: 3, .. }
}

test "a reply reads back as it was written" {
  line = each("fill אבג", "none", "dead", "dead 0=אב 2=ת", "stuck 1 40")
  expect read_reply(line, 3, 2)?.write() == "{line}\n"
}

test "anything else isn't a reply" {
  line = each("", "fill", "fill abc", "none yet", "dead 3=א", "dead 0", "stuck 2 1", "stuck 0 -1")
  expect read_reply(line, 3, 2) is none
}
