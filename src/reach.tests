import ./goal { beating }
import ./region { Region }
import ./samples { ScoredSample }

test "nothing better is in reach of a fill that has the best words that the list has" (
  sample: ScoredSample,
) {
  small = sample.puzzle()
  :open(bounds) = narrowing.narrow(small, Region {}) else return
  themes = small.slots.filter_map(slot => slot.theme?.word)
  listed = (small.words.of_size(2) + small.words.of_size(3)).filter(word => not themes.has(word))
  best_words = listed.filter_map(word => small.words.score(word)).map(it => Int(it)).sorted()
  expect not is_in_reach(
    small,
    beating(best_words.last_items(small.slots.size - themes.size)),
    bounds,
  )
}
