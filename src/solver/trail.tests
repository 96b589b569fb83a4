import /src/samples { limit }

test "a contradiction is traced to the assumptions behind it, and to no others" {
  var trail = Trail.new(List.filled(5, all_letters))
  trail.impose(limit(0, "אב"), :assumed)
  trail.impose(limit(4, "ת"), :assumed)
  trail.impose(limit(1, "ג"), :narrowed(0))
  trail.impose(limit(2, "דה"), :assumed)
  trail.avoid(limit(2, "ד"), Frozen.of(Region { limits: [limit(1, "גש"), limit(2, "ד")] }))

  slots: List<List<Square>> = [[0, 1]]
  expect trail.explain(trail.state_of([2]), slots).limits == [limit(0, "אב"), limit(2, "דה")]
  expect trail.explain(Region { limits: [limit(2, "דהו")] }, slots).limits == [limit(2, "דה")]
  expect trail.explain(trail.state_of([3]), slots).limits == []

  trail.undo_to(1)
  expect trail.letters == [limit(0, "אב").letters] + List.filled(4, all_letters)
}

test "narrowing doesn't explain the letters that an assumption had taken" {
  var trail = Trail.new(List.filled(2, all_letters))
  trail.impose(limit(0, "אב"), :assumed)
  trail.impose(limit(0, "א"), :narrowed(0))
  slots: List<List<Square>> = [[0, 1]]
  expect trail.explain(trail.state_of([0]), slots).limits == [limit(0, "אב")]
}
