test "a report can be corrected until it arrives, and has to match the plan" {
  var state = timeline_with([(30, :sample)])
  state.skip_to(49)
  expect state.file_report(50, reading(:idle, 1, 1)) fails :future(49)
  expect state.file_report(30, reading(:idle, 1, 1)) fails :outcome(30, true)
  expect state.file_report(31, reading(:done, 1, 1)) fails :outcome(31, false)

  _ = state.file_report(30, reading(:done, 1, 1))
  _ = state.file_report(30, reading(:done, 2, 2))
  state.skip_to(50)
  expect state.levels() == [(2, 2)]
  expect state.file_report(30, reading(:done, 3, 3)) fails :confirmed(30)
}

test "when the reports are full, one that's on its way can still be corrected" {
  var state = Timeline {}
  state.skip_to(idle_cutoff)
  for at in 1..=idle_cutoff { _ = state.file_report(at, reading(:idle, 1, 1)) }
  expect state.file_report(0, reading(:idle, 1, 1)) fails :full
  _ = state.file_report(idle_cutoff, reading(:idle, 2, 2))
}

test "a step's report counts toward the limit on idle ones, and isn't held to it" {
  var state = timeline_with([(5_000, :sample), (5_001, :turn(3))])
  state.skip_to(5_001)
  _ = state.file_report(5_000, reading(:done, 1, 1))
  for at in 1..idle_cutoff { _ = state.file_report(at, reading(:idle, 1, 1)) }
  expect state.file_report(0, reading(:idle, 1, 1)) fails :full
  _ = state.file_report(5_001, reading(each(:done, :failed), 1, 1))
  expect state.file_report(0, reading(:idle, 1, 1)) fails :full
  expect state.file_report(0, reading(:done, 1, 1)) fails :outcome(0, false)
}
