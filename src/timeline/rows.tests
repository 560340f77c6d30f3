test "steps drain the levels in order of time, and waiting refills them only to capacity" {
  state = timeline_with([(70, :photo(10)), (60, :sample), (600, :turn(-4))])
  expect state.levels() == [(750, 1600), (750, 1450), (998, 2000)]
}

test "a report confirms only its own minute, and predictions go on from the latest one" {
  var state = timeline_with([(30, :sample), (40, :turn(3)), (100, :turn(3))])
  state.skip_to(60)
  _ = state.file_report(40, reading(:done, 500, 100))
  expect state.rows().map(row => row.status is :confirmed(_)) == [false, true, false]
  expect state.levels() == [(750, 1600), (500, 100), (619, 400)]

  _ = state.file_report(30, reading(:failed, 900, 2000))
  expect state.levels() == [(900, 2000), (500, 100), (619, 400)]
}

test "a step is sent at the last minute that its command could leave" {
  var state = timeline_with([(60, :sample), (61, :sample)])
  state.skip_to(40)
  expect state.rows().map(row => row.status is :editable(_)) == [false, true]
  expect state.add_step("ann", 59, :turn(1)) fails :too_late(60)
  expect state.skip_to(39) fails :past(40)
}

test "a sequence is sent all at once, and sent-through waits at its end for the clock" {
  var state = timeline_with_sequence()
  _ = state.add_sequence("bo", 66, turns([0, 4]))
  (now, sent_through, editable) =
    each((39, 59, 5), (40, 65, 2), (41, 65, 2), (43, 65, 2), (45, 65, 2), (46, 70, 0), (51, 71, 0))
  state.skip_to(now)
  expect state.sent_through() == sent_through
  expect state.rows().count(row => row.status is :editable(_)) == editable
}

test "a sequence that ends at the last minute is sent, and sent-through goes on past it" {
  var state = Timeline {}
  _ = state.add_sequence("ann", minutes.last_minute - 5, turns([0, 5]))
  state.skip_to(minutes.last_minute - 25)
  expect state.sent_through() == minutes.last_minute
  state.skip_to(minutes.last_minute)
  expect state.sent_through() == minutes.last_minute + 20
}
