test "edits go by the delay in force, whether it's longer or shorter than before" {
  var state = Timeline {}, planned = timeline_with([(60, :sample)])
  state.set_delay(90)
  expect state.add_step("ann", 90, :sample) fails :too_late(90)
  state.skip_to(1)
  state.set_delay(5)
  expect state.add_step("ann", 6, :sample) fails :too_late(6)
  expect state.add_step("ann", 7, :sample) == 1

  planned.set_delay(60)
  expect planned.drop_step(1) fails :too_late(60)
}

test "a shorter delay is refused for as long as it would make a sent step editable" {
  var state = timeline_with([(50, :sample), (55, :sample), (70, :turn(1))])
  state.skip_to(40)
  expect state.set_delay(each(1, 14)) fails :would_recall(55, 15)
  expect state.delay == 20
  state.set_delay(15)
  state.skip_to(54)
  state.set_delay(1)
  expect state.rows().map(row => row.status is :editable(_)) == [false, false, true]
}

test "a longer delay is refused for as long as it would unconfirm a report" {
  var state = Timeline {}
  state.skip_to(35)
  for at in [0, 10, 16] { _ = state.file_report(at, reading(:idle, at, 0)) }
  expect state.set_delay(each(26, 36, minutes.last_minute)) fails :would_unconfirm(10, 25)
  expect state.delay == 20
  state.set_delay(25)
  state.skip_to(36)
  state.set_delay(26)
  expect state.levels() == [(0, 0), (10, 0)]
}

test "a report on its way is held back by a longer delay, and brought in by a shorter one" {
  var state = Timeline {}
  state.skip_to(19)
  _ = state.file_report(0, reading(:idle, 1, 1))
  state.set_delay(40)
  state.skip_to(30)
  _ = state.file_report(0, reading(:idle, 2, 2))
  state.set_delay(31)
  expect state.rows().is_empty()

  state.set_delay(each(1, 30))
  expect state.levels() == [(2, 2)]
  expect state.set_delay(31) fails :would_unconfirm(0, 30)
}

test "the longest delay sends even a step at the last minute, for good" {
  var state = timeline_with([(minutes.last_minute, :sample)])
  state.skip_to(each(0, 1, minutes.last_minute - 21))
  state.set_delay(minutes.last_minute)
  expect state.sent_through() == state.now + minutes.last_minute
  expect refusal_of(() => state.set_delay(20))
    == Refusal.would_recall(minutes.last_minute, minutes.last_minute - state.now)
}

test "the delay can shorten under a sent sequence, as far as its first step" {
  var state = timeline_with_sequence()
  state.skip_to(50)
  state.set_delay(each(10, 11, 13, 15))
  expect state.sent_through() == 65
  expect state.drop_step(4) fails :too_late(65)
  expect state.set_delay(9) fails :would_recall(60, 10)

  state.skip_to(62)
  state.set_delay(1)
  expect state.add_step("bo", 64, :turn(3)) fails :too_late(65)
}

// ## README.md's advice for a refused delay

// Follows README.md's advice for a refused delay, as each step is reported at its minute. Returns
// whether the delay is accepted before the clock has been moved on more than `patience` minutes.
fn Timeline.work_toward(edit self, wanted: Delay, patience: Int) -> Bool {
  for _ in 0..=patience {
    refusal = refusal_of(() => @set_delay(wanted)) else return true
    match refusal {
      :would_recall(_, named) | :would_unconfirm(_, named) => @set_delay(named)
      else => panic("it names no delay")
    }

    @report_next_minute()
  }

  false
}

fn Timeline.report_next_minute(edit self) {
  @skip_to(@now + 1)
  if @steps.has(@now) { _ = @file_report(@now, reading(:done, 900, 900)) }
}

// It has a step every `gap` minutes from 0:25 to 5:00, and each has been reported up to `now`.
fn busy_timeline(gap: Int, now: Minute) -> Timeline {
  var state = Timeline {}
  for at in 25..=300 {
    if (at - 25) % gap == 0 { _ = state.add_step("ann", at, :turn(3)) }
  }

  while state.now < now { state.report_next_minute() }
  state
}

type Gap = Int where 2 <= it <= 10
type EarlyMinute = Int where 0 <= it <= 90
type NearbyDelay = Int where 1 <= it <= 60

test "accepting each refusal's delay reaches the wanted one, if some minutes are empty" (
  gap: Gap,
  now: EarlyMinute,
  wanted: NearbyDelay,
) {
  var state = busy_timeline(gap, now)
  expect state.work_toward(wanted, patience: 2 * (wanted - 20).abs())
}

test "accepting each refusal's delay gains nothing while every minute has a step and a report" {
  var state = busy_timeline(1, 60)
  expect not state.work_toward(each(15, 25), patience: 60)
  expect state.delay == 20
}
