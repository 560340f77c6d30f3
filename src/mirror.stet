// Keeps one console's copy of the timeline up to date, by sending it the lines that have changed.
// A slow console skips ahead to the latest state, so nothing queues up for it.
import ./craft { Action, Levels }
import ./forecast { Row, Shortfall }
import ./minutes { Minute }
import ./records { Step }
import ./timeline { Timeline }

// All that a console is shown of a timeline.
data View { rows: Map<Minute, Row> = Map(), summary: Text = "" }

// What a console has been told so far.
pub type Mirror { revision: Int? = none, view: View = View {} }

pub fn Mirror.new() -> Mirror { Mirror {} }

pub spec fn Mirror.shows_the_same_as(self, other: Mirror) -> Bool { identical(@view, other.view) }

pub fn Mirror.is_behind(self, state: Timeline) -> Bool { @revision != state.revision }

// Returns the update to send, which ends with a NOW line, or "" if nothing visible has changed.
pub fn Mirror.catch_up(edit self, state: Timeline) -> Text {
  if not @is_behind(state) { return "" }

  view = view_of(state)
  update = update_between(@view, view)
  self = Mirror { revision: state.revision, view }
  update
}

fn view_of(state: Timeline) -> View {
  rows = state.rows()
  View { rows: by_minute(rows), summary: summary_line(state, rows) }
}

fn by_minute(rows: [Row]) -> Map<Minute, Row> { Map.of(rows, row => (row.at, row)) }

fn update_between(shown: View, latest: View) -> Text {
  claim if identical(shown, latest) { result.is_empty() }

  var update = ""
  for at, _ in shown.rows {
    if not latest.rows.has(at) { update.add("GONE {minutes.format(at)}\n") }
  }

  for at, row in latest.rows {
    if shown.rows.get(at) != row { update.add("{row_line(row)}\n") }
  }

  if not update.is_empty() or latest.summary != shown.summary { update.add("{latest.summary}\n") }
  update
}

fn row_line(row: Row) -> Text {
  step = if row.step is some(planned) { " {step_fields(planned)}" } else { "" }
  details = match row.status {
    :editable(levels) => "editable{step} {prediction_fields(levels, row.shortfall())}"
    :sent(levels) => "sent{step} {prediction_fields(levels, row.shortfall())}"
    :confirmed(report) =>
      "confirmed{step} outcome={report.outcome.name} reported {level_fields(report.levels)}"
  }

  "AT {minutes.format(row.at)} {details}"
}

fn prediction_fields(levels: Levels, shortfall: Shortfall) -> Text {
  trouble = match (shortfall.battery > 0, shortfall.memory > 0) {
    (false, false) => ""
    (true, false) => " trouble=battery"
    (false, true) => " trouble=memory"
    (true, true) => " trouble=battery,memory"
  }

  "predicted {level_fields(levels)}{trouble}"
}

fn summary_line(state: Timeline, rows: [Row]) -> Text {
  in_trouble = rows.filter(row => row.at > state.now and row.shortfall() != (Shortfall {}))
  editable = in_trouble.count(row => row.status is :editable(_))
  counts = if in_trouble.is_empty() {
    ""
  } else {
    " trouble-sent={in_trouble.size - editable} trouble-editable={editable}"
  }

  levels = forecast.levels_now(rows, state.now)
  "NOW {minutes.format(state.now)} speed={state.speed()} delay={minutes.format(state.delay)}"
    + " sent-through={minutes.format(state.sent_through())}"
    + " {prediction_fields(levels, forecast.shortfall_of(levels))}{counts}"
}

fn step_fields(step: Step) -> Text {
  sequence = if step.sequence is some(id) { " sequence={id}" } else { "" }
  "step={step.id}{sequence} by={step.author} action={action_word(step.action)}"
}

fn action_word(action: Action) -> Text {
  match action {
    :turn(degrees) => "turn:{degrees}"
    :photo(frames) => "photo:{frames}"
    :sample => "sample"
  }
}

fn level_fields(levels: Levels) -> Text { "battery={levels.battery} free={levels.free_memory}" }
