const any_score = Span { worst: 10, best: 90 }
const only_weak = Span { worst: 10, best: 10 }

test "once the goal's one weak entry is taken, the other slots have to do better" {
  expect floors([10, 50], [any_score, any_score]).is_empty()
  expect floors([10, 50], [any_score, only_weak]) == [Floor { slot: 0, score: 50, weaker: [1] }]
  expect floors([10, 50], [only_weak, any_score, only_weak]) fails OutOfReach { slots: [0, 2] }
}

test "a favorite counts as placed only once its slot has no plain word left" {
  plain = Span { worst: 50, best: 50 }
  expect needs_favorite([50, 90], [plain, Span { worst: 50, best: 90 }], 50)
  expect not needs_favorite([50, 90], [plain, Span { worst: 90, best: 90 }], 50)
}
