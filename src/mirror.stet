// Keeps one console's copy of the timeline up to date, by sending it the lines that have changed.
// A slow console skips ahead to the latest state, so nothing queues up for it.
import ./craft { Action, Levels }
import ./forecast { Row, Step }
import ./minutes { Minute }
import ./timeline { Timeline }

// What a console has been told so far.
pub type Mirror { revision: Int? = none, rows: Map<Minute, Row> = Map(), summary: Text = "" }

pub fn Mirror.new() -> Mirror { Mirror {} }

pub fn Mirror.is_behind(self, state: Timeline) -> Bool { @revision != state.revision }

// Returns the update to send, which ends with a NOW line, or "" if nothing visible has changed.
pub fn Mirror.catch_up(edit self, state: Timeline) -> Text {
  if not @is_behind(state) { return "" }

  in_order = state.rows()
  rows = Map.of(in_order, row => (row.at, row))
  var update = ""
  for at, _ in @rows {
    if not rows.has(at) { update.add("GONE {minutes.format(at)}\n") }
  }

  for at, row in rows {
    if @rows.get(at) != row { update.add("{row_line(row)}\n") }
  }

  summary = summary_line(state, in_order)
  if not update.is_empty() or summary != @summary { update.add("{summary}\n") }
  self = Mirror { revision: state.revision, rows, summary }
  update
}

fn row_line(row: Row) -> Text {
  "AT {minutes.format(row.at)} {row.phase.name} {step_fields(row.step)} predicted {level_fields(row.levels)}"
}

fn summary_line(state: Timeline, rows: [Row]) -> Text {
  "NOW {minutes.format(state.now)} speed={state.speed} delay={minutes.format(state.delay)}"
    + " sent-through={minutes.format(state.sent_through())}"
    + " predicted {level_fields(forecast.levels_now(rows, state.now))}"
}

fn step_fields(step: Step) -> Text {
  "step={step.id} by={step.author} action={action_word(step.action)}"
}

fn action_word(action: Action) -> Text {
  match action {
    :turn(degrees) => "turn:{degrees}"
    :photo(frames) => "photo:{frames}"
    :sample => "sample"
  }
}

fn level_fields(levels: Levels) -> Text { "battery={levels.battery} free={levels.free_memory}" }
