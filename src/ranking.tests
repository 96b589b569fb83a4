import random
import ./samples { ScoredSample, letters, model_changes, model_is_better, puzzle_of }

test "a better fill replaces those that are too like it, and a tie replaces none" {
  var ranking = Ranking.new(puzzle_of("..#...", "אב;20 בא;90 גא;90 אאא;90 בבב;30"), 2)
  expect ranking.add(letters("אב אאא")) and ranking.add(letters("בא בבב"))
  expect ranking.best(3) == [letters("בא בבב"), letters("אב אאא")]
  expect ranking.add(letters("בא אאא")) and not ranking.add(letters("גא אאא"))
  expect ranking.best(3) == [letters("בא אאא")]
  expect not ranking.add(letters("גא בבב")) and not ranking.add(letters("בא אאא"))
  expect ranking.best(3) == [letters("בא אאא"), letters("גא בבב")]
  expect ranking.best(1) == [letters("בא אאא")]
}

test "in whatever order fills are found, each one chosen is the best that differs enough" (
  sample: ScoredSample,
  seed: u32,
) {
  small = sample.puzzle()
  var rng = random.new(seed), left = sample.plain.all_fills()
  var ranking = Ranking.new(small, rng.between(1, 3))
  rng.shuffle(edit left)
  for fill in left { _ = ranking.add(fill) }

  chosen = ranking.best(4)
  for fill in chosen {
    scores = sample.scores_of(fill)
    expect left.has(fill) and not left.any(it => model_is_better(sample.scores_of(it), scores))
    left.retain(other => model_changes(small, other, fill) >= ranking.min_changes)
  }

  expect chosen.size == 4 or (chosen.size < 4 and left.is_empty())
}
