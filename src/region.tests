import ./letter_set { all_letters }
import ./samples { limit, sequences }

test "the halves of a split share out their parent's fills" {
  parent = Region { limits: [limit(0, "אב")] }
  (first, second) = parent.split(limit(each(0, 1), each("", "א", "בג")))
  for fill in sequences(2) {
    expect Int(first.has(fill)) + Int(second.has(fill)) == Int(parent.has(fill))
  }
}

test "a region covers the bounds that it tightened, and its other half doesn't touch them" {
  (first, second) = Region {}.split(limit(1, "אב"))
  var bounds = [all_letters, all_letters]
  expect first.touches(bounds) and not first.covers(bounds) and Region {}.covers(bounds)
  first.tighten(edit bounds)
  expect first.covers(bounds) and not second.touches(bounds)
}
