// The rules that the store holds every change to, whichever command or tick makes it.
part of timeline

pub Timeline is saved_state.Stored {
  fn add_to_change(before: Timeline, edit after: Timeline, edit _tx: saved_state.Tx) {
    // The rules are proved of the state that this leaves.
    claim if makes_no_trouble(before, old after) { makes_no_trouble(before, after) }

    after.revision += 1
  }

  // These hold for every change, including those of commands that are added later.
  fn rules(before: Timeline, after: Timeline, edit tx: saved_state.Tx) {
    kept_clock = tx.keeps_rule("the clock never goes back", after.now >= before.now)
    proved require kept_clock

    delay_undoes_nothing = after.delay == before.delay or not takes_something_back(before, after)
    kept_delay = tx.keeps_rule("a new delay takes back no step or report", delay_undoes_nothing)
    proved require kept_delay

    edits_are_in_time = after.steps.all_changes(
      before.steps,
      (at, _, _) => at - after.now > after.delay and at > before.sent_through(),
    )
    kept_steps = tx.keeps_rule("a step changes only where a command can reach", edits_are_in_time)
    proved require kept_steps

    reports_are_sound = after.reports.all_changes(
      before.reports,
      (at, replaced, _) => at <= after.now and (replaced is none or after.now - at < after.delay),
    )
    kept_reports = tx.keeps_rule("no report is early, or changes once it's in", reports_are_sound)
    proved require kept_reports

    reports_remain = after.reports.all_changes(before.reports, (_, _, filed) => filed is not none)
    kept_filed = tx.keeps_rule("no report is removed, even on its way", reports_remain)
    proved require kept_filed

    // These read the whole plan, so they're proved of every change but aren't tested as it runs.
    if not tx.skips_proof {
      proved require is_orderly(before, after)
      proved require identical(after.steps, before.steps) or makes_no_trouble(before, after)
      proved require if before.is_valid() { recalls_no_step(before, after) }
      proved require unconfirms_no_report(before, after)
    }
  }
}

// ## Numbers and sequences

// No two steps have the same number, and none has a number that's yet to be given out.
pub spec fn Timeline.has_unique_ids(self) -> Bool {
  every at: Minute {
    if @steps.row(at) is some(step) {
      step.id < @next_id and every other: Minute {
        if @steps.row(other)?.id == step.id { other == at }
      }
    }
  }
}

// Nor is any sequence split, or numbered with a number that's yet to be given out.
pub spec fn Timeline.is_valid(self) -> Bool {
  @has_unique_ids() and sequences.splits_none(@steps) and every at: Minute {
    if @steps.row(at)?.sequence is some(sequence) { sequence < @next_id }
  }
}

pub proof fn new_timeline_is_valid() { claim Timeline {}.is_valid() }

// This covers a rehearsal that was saved before there were sequences.
pub proof fn single_steps_are_valid(state: Timeline) {
  require state.has_unique_ids(), every at: Minute { state.steps.row(at)?.sequence is none }

  claim state.is_valid()
}

// The change keeps the rules on numbers and sequences.
pub spec fn is_orderly(before: Timeline, after: Timeline) -> Bool {
  (if before.has_unique_ids() { after.has_unique_ids() })
    and reuses_no_id(before, after)
    and if before.is_valid() { after.is_valid() and keeps_sequences(before, after) }
}

// Each step has a new number, or else was on the plan with the same number, author and action.
spec fn reuses_no_id(before: Timeline, after: Timeline) -> Bool {
  after.next_id >= before.next_id and every at: Minute {
    if after.steps.row(at) is some(step) {
      step.id >= before.next_id or any from: Minute { before.steps.row(from) == step }
    }
  }
}

// No sequence loses a step, gains one or changes its spacing.
spec fn keeps_sequences(before: Timeline, after: Timeline) -> Bool {
  sequences.keeps_each_whole(before.steps, after.steps) and every at: Minute {
    if after.steps.row(at) is some(step) and step.sequence is some(sequence) {
      step.id < before.next_id or sequence >= before.next_id
    }
  }
}
