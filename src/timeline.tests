fn timeline_with(steps: [(Minute, Action)]) -> Timeline {
  var state = Timeline {}
  for (at, action) in steps { _ = state.add_step("ann", at, action) }
  state
}

fn Timeline.levels(self) -> List<(Int, Int)> {
  @rows().map(row => (row.levels.battery, row.levels.free_memory))
}

test "steps drain the levels in order of time, and waiting refills them only to capacity" {
  state = timeline_with([(70, :photo(10)), (60, :sample), (600, :turn(-4))])
  expect state.levels() == [(750, 1600), (750, 1450), (998, 2000)]
}

test "a step may take the battery down to its reserve, and no further" {
  var state = timeline_with([(60, :sample), (61, :sample)])
  expect state.add_step("ann", 84, :sample) fails :battery(84, 2)
  _ = state.add_step("ann", 85, :sample)
  expect state.levels().last() == (300, 925)
}

test "a step may fill the memory, and no further" {
  var state = timeline_with([(60, :photo(100))])
  expect state.add_step("ann", 63, :photo(1)) fails :memory(63, 5)
  _ = state.add_step("ann", 64, :photo(1))
  expect state.levels().last() == (806, 0)
}

test "a step that's safe itself is refused if it would starve a later one" {
  var state = timeline_with([(60, :sample), (61, :sample), (85, :sample), (900, :photo(100))])
  expect state.add_step("ann", 59, :turn(7)) fails :battery(85, 1)
  expect state.add_step("ann", 897, :photo(1)) fails :memory(900, 5)
  expect state.add_step("ann", 58, :turn(7)) == 5
}

test "the timeline holds a limited number of steps" {
  var state = Timeline {}
  for id in 1..=max_steps {
    state.steps.insert(100 + id, Step { id, author: "ann", action: :turn(1) })
  }

  expect state.add_step("ann", 60, :turn(1)) fails :full
}
