// The helpers that the tests in timeline/ share. The public ones are for commands.tests too.

pub fn empty() -> Timeline { Timeline {} }

// Does what the store does after each change, and returns whether its rules allow the change.
pub fn finish_change(before: Timeline, edit after: Timeline) -> Bool {
  var tx = saved_state.fake_tx("", Moment.epoch())
  after.revision += 1
  saved_state.run_rules(before, after, edit tx)
  tx.broken_rule is none
}

fn timeline_with(steps: [(Minute, Action)]) -> Timeline {
  var state = Timeline {}
  for (at, action) in steps { _ = state.add_step("ann", at, action) }
  state
}

fn reading(outcome: records.Outcome, battery: Int, free_memory: Int) -> Report {
  Report { outcome, levels: craft.Levels { battery, free_memory } }
}

fn Timeline.levels(self) -> List<(Int, Int)> {
  @rows().map(row => (row.levels().battery, row.levels().free_memory))
}

// A sequence of small turns.
fn turns(offsets: [Size]) -> Sequence {
  offsets.map(offset => sequences.Cue { offset, action: :turn(3) })
}

fn refusal_of(command: fn() fails Refusal) -> Refusal? {
  command() catch reason { return reason }
  none
}

// Step 1 is at 50. Sequence 2 has steps at 60, 61 and 65.
fn timeline_with_sequence() -> Timeline {
  var state = timeline_with([(50, :turn(3))])
  _ = state.add_sequence("ann", 60, turns([0, 1, 5]))
  state
}
