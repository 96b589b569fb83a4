import /src/letter_set { all_letters }
import /src/samples { limit }

fn assume(edit dead_ends: DeadEnds, edit trail: Trail, assumed: Limit) {
  trail.impose(assumed, :assumed)
  dead_ends.follow(assumed.square, edit trail)
}

test "the last limit of a dead end is ruled out, in any order and after undoing" {
  limits: List<Limit> = [limit(0, "א"), limit(1, "בג"), limit(2, "ד")]
  var trail = Trail.new(List.filled(3, all_letters)), dead_ends = DeadEnds.new(3)
  dead_ends.add(Region { limits }, edit trail)
  for (first, second, last) in [(0, 1, 2), (2, 1, 0), (0, 2, 1), (1, 0, 2)] {
    assume(edit dead_ends, edit trail, limits[first])
    expect trail.allows(limits[last])
    assume(edit dead_ends, edit trail, limits[second])
    expect not trail.allows(limits[last])
    trail.undo_to(0)
  }
}

test "a dead end whose limits all hold is a contradiction" {
  var trail = Trail.new(List.filled(1, all_letters)), dead_ends = DeadEnds.new(1)
  dead_end = Region { limits: [limit(0, "אב"), limit(0, "אג")] }
  dead_ends.add(dead_end, edit trail)
  expect assume(edit dead_ends, edit trail, limit(0, "א")) fails Contradiction { .. }
  expect dead_ends.add(dead_end, edit trail) fails Contradiction { .. }
}
