// Keeps one console's copy of the timeline up to date, by sending it the lines that have changed.
// A slow console skips ahead to the latest state, so nothing queues up for it.
import ./craft { Action, Levels }
import ./forecast { Row, Shortfall, Step }
import ./minutes { Minute }
import ./timeline { Timeline }

// What a console has been told so far.
pub type Mirror { revision: Int? = none, rows: Map<Minute, Row> = Map(), summary: Text = "" }

pub fn Mirror.new() -> Mirror { Mirror {} }

pub fn Mirror.is_behind(self, state: Timeline) -> Bool { @revision != state.revision }

// Returns the update to send, which ends with a NOW line, or "" if nothing visible has changed.
pub fn Mirror.catch_up(edit self, state: Timeline) -> Text {
  if not @is_behind(state) { return "" }

  in_order = state.rows()
  rows = Map.of(in_order, row => (row.at, row))
  var update = ""
  for at, _ in @rows {
    if not rows.has(at) { update.add("GONE {minutes.format(at)}\n") }
  }

  for at, row in rows {
    if @rows.get(at) != row { update.add("{row_line(row)}\n") }
  }

  summary = summary_line(state, in_order)
  if not update.is_empty() or summary != @summary { update.add("{summary}\n") }
  self = Mirror { revision: state.revision, rows, summary }
  update
}

fn row_line(row: Row) -> Text {
  step = if row.step is some(planned) { " {step_fields(planned)}" } else { "" }
  details = match row.status {
    :editable(levels) => "editable{step} {prediction_fields(levels, row.shortfall())}"
    :sent(levels) => "sent{step} {prediction_fields(levels, row.shortfall())}"
    :confirmed(report) =>
      "confirmed{step} outcome={report.outcome.name} reported {level_fields(report.levels)}"
  }

  "AT {minutes.format(row.at)} {details}"
}

fn prediction_fields(levels: Levels, shortfall: Shortfall) -> Text {
  trouble = match (shortfall.battery > 0, shortfall.memory > 0) {
    (false, false) => ""
    (true, false) => " trouble=battery"
    (false, true) => " trouble=memory"
    (true, true) => " trouble=battery,memory"
  }

  "predicted {level_fields(levels)}{trouble}"
}

fn summary_line(state: Timeline, rows: [Row]) -> Text {
  in_trouble = rows.filter(row => row.at > state.now and row.shortfall() != (Shortfall {}))
  editable = in_trouble.count(row => row.status is :editable(_))
  trouble = if in_trouble.is_empty() {
    ""
  } else {
    " trouble-sent={in_trouble.size - editable} trouble-editable={editable}"
  }

  "NOW {minutes.format(state.now)} speed={state.speed} delay={minutes.format(state.delay)}"
    + " sent-through={minutes.format(state.sent_through())}"
    + " predicted {level_fields(forecast.levels_now(rows, state.now))}{trouble}"
}

fn step_fields(step: Step) -> Text {
  "step={step.id} by={step.author} action={action_word(step.action)}"
}

fn action_word(action: Action) -> Text {
  match action {
    :turn(degrees) => "turn:{degrees}"
    :photo(frames) => "photo:{frames}"
    :sample => "sample"
  }
}

fn level_fields(levels: Levels) -> Text { "battery={levels.battery} free={levels.free_memory}" }
