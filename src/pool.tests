import system { FakeLog }

with Log = FakeLog.new()

test "the next job goes to the solver that has the fewest running, unless it's dropped" {
  var pool = Pool.new([:built_in, :built_in, :built_in])
  expect pool.choose([0, 1, 0, 2, 2]) == 1
  pool.drop(1, "wasn't found")
  expect pool.choose([0, 0, 2]) == 2
}
