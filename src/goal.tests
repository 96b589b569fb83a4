import ./letter_set { LetterSet }
import ./narrowing
import ./reach { is_in_reach }
import ./region { Region }
import ./samples { ScoredSample, letters, model_is_better, puzzle_of }

test "a fill's scores leave out the theme, and run from the lowest up" {
  themed = puzzle_of("..\n..\nacross 1 1 אב", "אב;5 גד;90 אג;20 בד")
  expect scores(themed, letters("אב גד")) == [20, 50, 90]
}

test "the weakest entry decides, and then the next weakest" {
  (better, worse) = each(([45, 50], [20, 95]), ([20, 30], [20, 25]), ([1, 1], [0, 100]))
  expect better[..] >= beating(worse)[..] and worse[..] < beating(better)[..]
}

test "just the better fills meet the goal of beating one" (sample: ScoredSample, pick: u8) {
  small = sample.puzzle()
  fills = sample.plain.all_fills()
  if fills.is_empty() { return }
  rival = fills[Int(pick) % fills.size]
  goal = beating(scores(small, rival))
  :open(bounds) = narrowing.narrow(small, Region {}) else panic("it has a fill")
  for fill in fills {
    is_better = model_is_better(sample.scores_of(fill), sample.scores_of(rival))
    expect (scores(small, fill) >= goal) == is_better
    expect is_in_reach(small, goal, fill.map(letter => LetterSet.only(letter))) == is_better
    if is_better {
      expect without_weak_words(small, goal).accepts(fill) and is_in_reach(small, goal, bounds)
    }
  }
}

test "nothing beats a fill that's all theme" {
  themed = puzzle_of("..\nacross 1 1 אב", "אג;70")
  expect scores(themed, letters("אב")) < beating([])
}
