// Returns whether the store's rules allow this edit, which bypasses the methods' own checks.
fn is_allowed(make_edit: fn(edit Timeline)) -> Bool {
  var before = timeline_with([(60, :sample), (61, :sample)])
  before.skip_to(40)
  for at in 20..=21 { _ = before.file_report(at, reading(:idle, 900, 900)) }

  var after = copy before
  make_edit(edit after)
  finish_change(before, edit after)
}

test "the store refuses any change to what has been sent" {
  step = Step { id: 9, author: "ann", action: :sample }
  expect is_allowed(state => state.steps.remove(61))
  expect not is_allowed(state => state.steps.remove(60))
  expect not is_allowed(state => state.steps.put(59, step))
  expect not is_allowed(state => { state.now = 39 })
  expect not is_allowed(state => { state.delay = 19 })
}

test "the store refuses any change to the minutes of a sequence that has been sent" {
  var before = timeline_with_sequence()
  before.skip_to(40)
  at: Minute = each(61, 63, 65, 66)
  var after = copy before
  after.steps.put(at, Step { id: 9, author: "ann", action: :sample })
  expect finish_change(before, edit after) == (at == 66)
}

test "the store refuses a report from the future, or a change to one that has arrived" {
  expect is_allowed(state => state.reports.put(21, reading(:idle, 1, 1)))
  expect not is_allowed(state => state.reports.put(20, reading(:idle, 1, 1)))
  expect not is_allowed(state => state.reports.remove(20))
  expect not is_allowed(state => state.reports.put(41, reading(:idle, 1, 1)))
}

test "the store refuses to lose a report that's on its way" {
  expect not is_allowed(state => state.reports.remove(21))
}

test "the store refuses a delay that puts a report back on its way" {
  expect not is_allowed(state => { state.delay = 21 })
  expect not is_allowed(state => {
    state.delay = 21
    state.reports.put(20, reading(:idle, 1, 1))
  })
}
