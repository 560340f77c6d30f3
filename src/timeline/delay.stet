// Changing the delay. What's sent and what's confirmed are both worked out from it, so a shorter
// one could make a sent step editable, and a longer one could unconfirm a report. Either is
// refused.
//
// Each of those two rules is here twice: as a spec function, which says what it means of every
// minute, and as code, which only has to look at the latest step or report.
part of timeline

pub spec fn Timeline.can_set_delay(self, delay: Delay) -> Bool {
  after = Timeline { ..self, delay }
  recalls_no_step(self, after) and unconfirms_no_report(self, after)
}

pub fn Timeline.set_delay(edit self, delay: Delay) {
  claim if (old self).is_valid() { succeeds == (old self).can_set_delay(delay) }
  claim identical(self, if succeeds { Timeline { ..old self, delay } } else { old self })

  var draft = copy self
  draft.delay = delay
  if recalled_step(self, draft) is some(at) {
    first = sequences.minutes_with(@steps, at)[0]  // A sequence is sent by its first step.
    fail Refusal.would_recall(first, first - @now)
  }

  if unconfirmed_report(self, draft) is some(at) { fail Refusal.would_unconfirm(at, @now - at) }
  @delay = delay
}

// The store asks this of every change of delay, as it saves it.
fn takes_something_back(before: Timeline, after: Timeline) -> Bool {
  recalled_step(before, after) is not none or unconfirmed_report(before, after) is not none
}

// ## A sent step stays sent

// A step that has been sent is still there, and still out of reach.
spec fn recalls_no_step(before: Timeline, after: Timeline) -> Bool {
  every at: Minute {
    if before.steps.row(at) is some(step) and not before.can_reach(at) {
      after.steps.row(at) == step and not after.can_reach(at)
    }
  }
}

// The minute of the last step that has been sent, if a command could reach it in `after`.
fn recalled_step(before: Timeline, after: Timeline) -> Minute? {
  at = try sequences.latest_by(before.steps, min(before.sent_through(), minutes.last_minute))
  if at > after.sent_through() { at } else { none }
}

// ## A confirmed report stays confirmed

// A report that has arrived has still arrived, and says the same.
spec fn unconfirms_no_report(before: Timeline, after: Timeline) -> Bool {
  every at: Minute {
    if before.has_heard_of(at) {
      after.has_heard_of(at) and after.reports.row(at) == before.reports.row(at)
    }
  }
}

// The minute of the last report that has arrived, if it would still be on its way in `after`.
fn unconfirmed_report(before: Timeline, after: Timeline) -> Minute? {
  heard_through = try Minute.of(before.now - before.delay)
  at = try before.reports.all().through(heard_through).reversed().first()?.key()
  if after.arrival_of(at) > after.now { at } else { none }
}
