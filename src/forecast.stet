// Predicts the spacecraft's levels along the timeline, and finds the steps that are in trouble.
import ./craft { Action, Levels }
import ./minutes { Minute }
import ./refusal { Refusal }
import ./team { Name }

pub type StepId = Int where it >= 1

pub data Step { id: StepId, author: Name, action: Action }

pub type Phase = editable | sent

// A minute at which something happens, with the levels once it has.
pub data Row { at: Minute, step: Step, phase: Phase, levels: Levels }

// The steps are in order of time.
pub fn predict(steps: [(Minute, Step)], sent_through: Int) -> List<Row> {
  var rows = List<Row>()
  for (at, step) in steps {
    phase: Phase = if at > sent_through { :editable } else { :sent }
    levels = levels_at(at, rows.last()).after_doing(step.action)
    rows.push(Row { at, step, phase, levels })
  }

  rows
}

// The levels that the spacecraft is predicted to have at this minute.
pub fn levels_now(rows: [Row], now: Minute) -> Levels {
  levels_at(now, rows.last_where(row => row.at <= now))
}

// The levels at a minute, if nothing has happened since `previous`.
fn levels_at(at: Minute, previous: Row?) -> Levels {
  row = previous else return craft.starting_levels
  row.levels.after_waiting(at - row.at)
}

// How far a step is predicted to go below the battery's reserve, and beyond the memory.
pub data Shortfall { battery: Int = 0, memory: Int = 0 }

pub fn Row.shortfall(self) -> Shortfall {
  // A step that stores nothing can't overflow the memory, however full that is.
  stores_data = @step.action.data_size() > 0
  Shortfall {
    battery: max(craft.battery_reserve - @levels.battery, 0),
    memory: if stores_data { max(-@levels.free_memory, 0) } else { 0 },
  }
}

// Refuses an edit that leaves any step shorter than it was. A new step may not be short at all.
pub fn check_no_new_trouble(before: [Row], after: [Row]) {
  for row in after {
    shortfall = row.shortfall()
    if shortfall == (Shortfall {}) { continue }

    allowed = before.first_where(earlier => earlier.step.id == row.step.id)?.shortfall()
      else Shortfall {}
    if shortfall.battery > allowed.battery { fail Refusal.battery(row.at, shortfall.battery) }
    if shortfall.memory > allowed.memory { fail Refusal.memory(row.at, shortfall.memory) }
  }
}
