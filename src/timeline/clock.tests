test "a tick that was counted before the speed changed doesn't move the clock" {
  var state = Timeline {}
  state.set_speed(each(0, 1))
  expect state.pass(60, MissionClock { now: 0, speed: 3_600 }) is none
  expect state.now == 0
}

test "a tick that was counted before a skip doesn't move the clock" {
  var state = Timeline {}
  state.set_speed(3_600)
  before = state.clock()
  state.skip_to(30)
  expect state.pass(60, before) is none
  expect state.now == 30
}

test "the clock is held at the last minute" {
  var state = Timeline {}
  state.set_speed(3_600)
  state.skip_to(minutes.last_minute - 1)
  _ = state.pass(60, state.clock())
  expect state.now == minutes.last_minute and state.speed() == 0
}
