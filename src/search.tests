import ./samples { Sample, ScoredSample, letters, limit, model_changes, puzzle_of, sequences }

fn two_slots() -> Search { Search.new(puzzle_of("..#...", "אב בא גא אאא בבב"), 2, 1s) }

fn Search.rule_out(edit self, region: Region, solver: SolverId = 0) {
  @add_dead_end(DeadEnd { region, solver })
}

test "a dead end from one piece rules out another, and is shared with those that it touches" {
  var search = two_slots()
  search.split(search.pieces[0].id, 2s)
  expect search.pieces.map(piece => piece.region.limits)
    == [[limit(2, "א")], [limit(2, "בגדהוזחטיכלמנסעפצקרשת")]]

  near = Region { limits: [limit(3, "א"), limit(0, "ג")] }
  search.rule_out(near)
  expect search.pieces.map(piece => search.dead_ends_in(piece)) == [[near], []]

  search.rule_out(Region { limits: [limit(4, "ב")] })
  expect search.pieces.size == 1 and not search.is_impossible()
  search.rule_out(search.pieces[0].region)
  expect search.is_impossible()
}

test "a fill is blamed on the first solver whose dead end has it" {
  var search = two_slots()
  search.rule_out(Region { limits: [limit(0, "ג")] }, solver: 2)
  search.rule_out(Region { limits: [limit(2, "א")] }, solver: 1)
  expect search.first_to_rule_out(letters("אב בבב")) is none
  search.rule_out(Region {}, solver: 0)
  expect ["גא אאא", "אב אאא", "אב בבב"].map(it => search.first_to_rule_out(letters(it)))
    == [2, 1, 0]
}

test "a slot counts as stuck when narrowing empties it, until the search is reopened" {
  expect Search.new(puzzle_of("..#...", "אב"), 1, 1s).stuck_counts == [0, 1]

  // Every corner has words for both letters, but no choice works all the way round the ring.
  ring = puzzle_of("...#\n.#.#\n.#..\n.##.\n....", "אב בא אגב בגא אגגב בגגא אגגגא בגגגב")
  var search = Search.new(ring, 1, 1s)
  search.split(search.pieces[0].id, 1s)
  expect search.pieces.is_empty() and search.stuck_counts.sum() == 2
  search.reopen(1s)
  expect search.stuck_counts.sum() == 0
}

test "a fill is kept only if it's valid and differs enough" {
  var search = two_slots()
  expect search.offer(letters("אא אאא")) == :invalid
  expect search.offer(letters("אב אאא")) == :kept
  expect search.offer(letters("בא אאא")) == :too_close(0)
  expect search.offer(letters("בא בבב")) == :kept
  expect search.offer(letters("גא בבב")) == :too_close(1)
}

test "a valid fill that isn't kept is set aside, even if it has a word that's too weak" {
  scored = puzzle_of("..#...", "אב;20 בא;60 גא;70 אאא;60 בבב;80 גגג;90")
  var search = Search.new(scored, 2, 1s, goal: [60, 81], fills: [letters("גא אאא")])
  expect search.offer(letters("אא גגג")) == :invalid
  expect search.offer(letters("אב גגג")) == :no_better
  expect search.offer(letters("בא בבב")) == :no_better
  expect search.offer(letters("גא גגג")) == :too_close(0)
  expect search.offer(letters("בא גגג")) == :kept
  expect search.spares == [letters("אב גגג"), letters("בא בבב"), letters("גא גגג")]
}

test "splitting to the end leaves open just the fills that meet the goal" (
  sample: ScoredSample,
  pick: u8,
) {
  small = sample.puzzle()
  fills = sample.plain.all_fills()
  if fills.is_empty() { return }
  rival = fills[Int(pick) % fills.size]
  var search = Search.new(small, 1, 1s, goal.beating(goal.scores(small, rival)))
  while search.pieces.first_where(it => it.bounds.any(set => set.count() > 1))?.id is some(id) {
    search.split(id, 1s)
  }

  for fill in fills {
    is_better = samples.model_is_better(sample.scores_of(fill), sample.scores_of(rival))
    alone = fill.map(letter => LetterSet.only(letter))
    expect search.pieces.count(piece => piece.bounds == alone) == Int(is_better)
  }
}

test "a piece with one fill left only gets more time" {
  var search = Search.new(puzzle_of("..", "אב"), 1, 1s)
  search.split(search.pieces[0].id, 2s)
  expect search.pieces.map(piece => piece.time_limit) == [2s]
}

test "after any splits, each fill is in exactly one piece" (sample: Sample, picks: [u8; 8]) {
  var search = Search.new(sample.puzzle(), 1, 1s)
  for pick in picks {
    if search.pieces.is_empty() { break }
    search.split(search.pieces[Int(pick) % search.pieces.size].id, 1s)
  }

  for fill in sample.all_fills() {
    expect search.pieces.count(piece => piece.region.has(fill)) == 1
  }

  // A solver that says that each piece has no fill leaves none open.
  for piece in copy search.pieces { search.rule_out(piece.region) }
  expect search.is_impossible()
}

test "the fills that are kept differ both ways" (sample: Sample) {
  var search = Search.new(sample.puzzle(), 2, 1s)
  for fill in sequences(search.puzzle.square_count) { _ = search.offer(fill) }
  expect search.fills.is_empty() == sample.all_fills().is_empty()
  for at, fill in search.fills {
    for other in search.fills[..at] {
      expect model_changes(search.puzzle, fill, other) >= 2
      expect model_changes(search.puzzle, other, fill) >= 2
    }
  }
}
