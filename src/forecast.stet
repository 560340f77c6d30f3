// Predicts the spacecraft's levels along the timeline, and finds the steps that are in trouble.
import ./craft { Levels }
import ./minutes { Minute }
import ./records { Report, Step }
import ./refusal { Refusal }

// What the ground knows of one minute. `report` is none until it has arrived.
pub data Entry { at: Minute, step: Step?, report: Report? }

// A confirmed row has no place for a prediction.
pub type Status = editable(predicted: Levels) | sent(predicted: Levels) | confirmed(Report)

// One line of the timeline, as consoles see it.
pub data Row { at: Minute, step: Step?, status: Status }

pub fn Row.levels(self) -> Levels {
  match @status {
    :editable(predicted) | :sent(predicted) => predicted
    :confirmed(report) => report.levels
  }
}

// The entries are in order of time. Each report replaces the prediction for its minute, and the
// later ones go on from there.
pub fn predict(entries: [Entry], sent_through: Int) -> List<Row> {
  claim result.size == entries.size
  claim every i, row in result { is_row_for(row, entries[i], sent_through) }
  claim follows_budget(result)

  var rows = List<Row>()
  for entry in entries {
    status = status_of(entry, rows.last(), sent_through)
    rows.push(Row { at: entry.at, step: entry.step, status })
  }

  rows
}

pub spec fn is_row_for(row: Row, entry: Entry, sent_through: Int) -> Bool {
  is_labeled_right = match row.status {
    :confirmed(report) => entry.report == report
    :sent(_) => entry.report is none and entry.at <= sent_through
    :editable(_) => entry.report is none and entry.at > sent_through
  }

  row.at == entry.at and row.step == entry.step and is_labeled_right
}

// Each prediction is the row above, plus what has been recovered since, less what the step uses.
pub spec fn follows_budget(rows: [Row]) -> Bool {
  every i, row in rows {
    if i == 0 {
      follows(row, craft.starting_levels, 0)
    } else {
      follows(row, rows[i - 1].levels(), row.at - rows[i - 1].at)
    }
  }
}

spec fn follows(row: Row, previous: Levels, waited: Int) -> Bool {
  charged = min(previous.battery + waited * craft.charge_per_minute, craft.battery_capacity)
  freed = min(previous.free_memory + waited * craft.downlink_per_minute, craft.memory_capacity)
  row.status is :confirmed(_)
    or (row.levels().battery == charged - (row.step?.action.energy() else 0)
      and row.levels().free_memory == freed - (row.step?.action.data_size() else 0))
}

fn status_of(entry: Entry, previous: Row?, sent_through: Int) -> Status {
  if entry.report is some(report) { return :confirmed(report) }

  var levels = levels_at(entry.at, previous)
  if entry.step is some(step) { levels = levels.after_doing(step.action) }
  if entry.at > sent_through { :editable(levels) } else { :sent(levels) }
}

// The levels that the spacecraft is predicted to have at this minute.
pub fn levels_now(rows: [Row], now: Minute) -> Levels {
  levels_at(now, rows.last_where(row => row.at <= now))
}

// The levels at a minute, if nothing has happened since `previous`.
fn levels_at(at: Minute, previous: Row?) -> Levels {
  row = previous else return craft.starting_levels
  row.levels().after_waiting(at - row.at)
}

// How far a prediction goes below the battery's reserve, and beyond the memory.
pub data Shortfall { battery: Int = 0, memory: Int = 0 }

pub fn shortfall_of(levels: Levels) -> Shortfall {
  Shortfall {
    battery: max(craft.battery_reserve - levels.battery, 0),
    memory: max(-levels.free_memory, 0),
  }
}

pub spec fn Row.is_below_reserve(self) -> Bool {
  @step is not none and @status is not :confirmed(_) and @levels().battery < craft.battery_reserve
}

pub spec fn Row.overflows(self) -> Bool {
  @step is some(step)
    and step.action is not :turn(_)
    and @status is not :confirmed(_)
    and @levels().free_memory < 0
}

pub spec fn is_safe(rows: [Row]) -> Bool {
  every row in rows { not row.is_below_reserve() and not row.overflows() }
}

// Each step that's in trouble was in that trouble before, and at least as deeply.
pub spec fn is_no_worse(before: [Row], after: [Row]) -> Bool {
  every row in after {
    (not row.is_below_reserve() and not row.overflows()) or any was in before {
      was.step == row.step
        and (not row.is_below_reserve()
          or (was.is_below_reserve() and was.levels().battery <= row.levels().battery))
        and (not row.overflows()
          or (was.overflows() and was.levels().free_memory <= row.levels().free_memory))
    }
  }
}

pub fn Row.shortfall(self) -> Shortfall {
  claim result.battery
    == if @is_below_reserve() { craft.battery_reserve - @levels().battery } else { 0 }
  claim result.memory == if @overflows() { -@levels().free_memory } else { 0 }

  step = @step else return Shortfall {}
  if @status is :confirmed(_) { return Shortfall {} }

  // A step that stores nothing can't overflow the memory, however full that is.
  shortfall = shortfall_of(@levels())
  if step.action.data_size() > 0 { shortfall } else { Shortfall { ..shortfall, memory: 0 } }
}

pub spec fn repeats_no_step(rows: [Row]) -> Bool {
  every i, row in rows {
    every j, other in rows {
      if row.step is not none and row.step == other.step { i == j }
    }
  }
}

// Refuses an edit that leaves any step shorter than it was. A new step may not be short at all.
pub fn check_no_new_trouble(before: [Row], after: [Row]) {
  claim if succeeds { is_no_worse(before, after) }
  claim if is_safe(before) or is_safe(after) { succeeds == is_safe(after) }
  claim if repeats_no_step(before) and is_no_worse(before, after) { succeeds }

  for row in after {
    shortfall = row.shortfall()
    if shortfall == (Shortfall {}) { continue }

    allowed = before.first_where(earlier => earlier.step == row.step)?.shortfall() else Shortfall {}
    if shortfall.battery > allowed.battery { fail Refusal.battery(row.at, shortfall.battery) }
    if shortfall.memory > allowed.memory { fail Refusal.memory(row.at, shortfall.memory) }
  }
}
