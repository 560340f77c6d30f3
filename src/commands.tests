// Compares whole rehearsals with a slow model that steps through every minute. The model is written
// from README.md, and has to stay independent of the code: it shares no constant or helper with it.
import random
import ./mirror { Mirror }
import ./team

const delay = 7

data Planned { id: Int, at: Int, action: Text, energy: Int, data_size: Int }
data Reading { outcome: Text, battery: Int, free: Int }

data Model {
  now: Int = 0,
  count: Int = 0,
  steps: List<Planned> = [],
  reports: Map<Int, Reading> = Map(),
}

// What the model shows: a line for each minute, and how short each step is of battery and memory.
data View { lines: Map<Text, Text> = Map(), shortfalls: Map<Int, (Int, Int)> = Map() }

fn clock(minute: Int) -> Text { "{minute / 60}:{minute % 60 / 10}{minute % 10}" }

fn Model.view(self) -> View {
  var view = View {}, battery = 1000, free = 2000, levels_now = "", stuck = 0, fixable = 0
  for minute in 0..=max(@now, @steps.map(step => step.at).max() else 0) {
    battery = min(battery + 2, 1000)
    free = min(free + 5, 2000)
    planned = @steps.first_where(step => step.at == minute)
    label = planned.map(step => " step={step.id} by=ann action={step.action}") else ""
    if minute + delay <= @now and @reports.get(minute) is some(report) {
      battery = report.battery
      free = report.free
      view.lines[clock(minute)] =
        "confirmed{label} outcome={report.outcome} reported battery={battery} free={free}"
    } else if planned is some(step) {
      battery -= step.energy
      free -= step.data_size
      short = (max(300 - battery, 0), if step.data_size > 0 { max(-free, 0) } else { 0 })
      view.shortfalls[step.id] = short

      var troubles = List<Str>()
      if short.0 > 0 { troubles.push("battery") }
      if short.1 > 0 { troubles.push("memory") }
      is_sent = minute <= @now + delay
      if minute > @now and not troubles.is_empty() {
        if is_sent { stuck += 1 } else { fixable += 1 }
      }

      view.lines[clock(minute)] = "{if is_sent { "sent" } else { "editable" }}{label}"
        + " predicted battery={battery} free={free}"
        + (if troubles.is_empty() { "" } else { " trouble={troubles.join(",")}" })
    }

    if minute == @now { levels_now = "battery={battery} free={free}" }
  }

  view.lines["NOW"] =
    "{clock(@now)} speed=0 delay={clock(delay)} sent-through={clock(@now + delay)}"
      + " predicted {levels_now}"
      + (if stuck + fixable == 0 { "" } else { " trouble-sent={stuck} trouble-editable={fixable}" })
  view
}

// Puts a step on the plan, in place of any that has its id. This and the methods below return "OK"
// or the first word of the refusal.
fn Model.place(edit self, step: Planned) -> Text {
  others = @steps.filter(other => other.id != step.id)
  if step.at <= @now + delay { return "too-late" }
  if others.any(other => other.at == step.at) { return "taken" }

  edited = Model { ..self, steps: others + [step] }
  before = @view()
  for id, (battery, memory) in edited.view().shortfalls {
    allowed = before.shortfalls.get(id) else (0, 0)
    if battery > allowed.0 { return "battery" }
    if memory > allowed.1 { return "memory" }
  }

  self = edited
  "OK"
}

// With no destination, the step is dropped.
fn Model.move(edit self, id: Int, to: Int?) -> Text {
  step = @steps.first_where(other => other.id == id) else return "missing"
  if step.at <= @now + delay { return "too-late" }
  if to is some(at) { return @place(Planned { ..step, at }) }

  // The server doesn't check a drop for new trouble, so there mustn't be any.
  before = @view().shortfalls
  @steps.retain(other => other.id != id)
  for other, (battery, memory) in @view().shortfalls {
    expect battery <= before[other].0 and memory <= before[other].1
  }

  "OK"
}

fn Model.report(edit self, at: Int, reading: Reading) -> Text {
  if at > @now { return "future" }
  if @reports.has(at) and at + delay <= @now { return "confirmed" }
  if @steps.any(step => step.at == at) != (reading.outcome != "idle") { return "outcome" }
  @reports[at] = reading
  "OK"
}

// Gives the model a random command, and returns its line and the model's answer.
fn Model.try_something(edit self, edit rng: random.Rng) -> (Text, Text) {
  soon = @now + rng.below(40)
  recent_id = max(@count + 1 - rng.below(6), 1)
  match rng.below(10) {
    0..=3 => {
      size = 1 + rng.below(60)
      id = @count + 1
      step = match rng.below(3) {
        0 => Planned { id, at: soon, action: "turn:{-size}", energy: (size + 2) / 3, data_size: 0 }
        1 => Planned {
          id,
          at: soon,
          action: "photo:{size}",
          energy: 2 * size,
          data_size: 20 * size,
        }
        else => Planned { id, at: soon, action: "sample", energy: 250, data_size: 400 }
      }

      answer = @place(step)
      if answer == "OK" { @count = id }
      ("ADD {clock(soon)} {step.action.replace(":", " ")}", answer)
    }
    4 => ("MOVE {recent_id} {clock(soon)}", @move(recent_id, soon))
    5 => ("DROP {recent_id}", @move(recent_id, none))
    6 | 7 => {
      at = max(@now + 1 - rng.below(12), 0)
      outcome = ["done", "failed", "idle"][rng.below(3)]
      reading = Reading { outcome, battery: rng.below(1001), free: rng.below(2001) }
      ("REPORT {clock(at)} {outcome} {reading.battery} {reading.free}", @report(at, reading))
    }
    else => {
      @now += rng.below(6)
      ("SKIP {clock(@now)}", "OK")
    }
  }
}

fn answer_to(edit state: Timeline, line: Str) -> Text {
  role: Role = if line.starts_with("REPORT") or line.starts_with("SKIP") {
    :instructor
  } else {
    :planner
  }

  command = protocol.parse_command(line) else panic("{line} isn't a command")
  reply = run(edit state, team.signed_in_as("ann", role), command) catch e { e.explain() }
  "{reply.cut(' ').0}"
}

// A console, which knows only the updates that it has been sent.
data Screen { mirror: Mirror = Mirror.new(), lines: Map<Text, Text> = Map() }

fn Screen.refresh(edit self, state: Timeline) {
  update = @mirror.catch_up(state)
  for line in update.lines() {
    words = line.words().list()
    match words {
      ["AT", at, ..] => @lines[at] = words[2..].join(" ")
      ["GONE", at] => _ = @lines.swap_remove(at) else panic("{at} wasn't there")
      ["NOW", ..] => @lines["NOW"] = words[1..].join(" ")
      else => panic("{line} isn't an update")
    }
  }
}

// Returns the answers that came up.
fn rehearse(seed: u64, length: Int) -> Set<Text> {
  var rng = random.new(seed), model = Model {}, state = timeline.empty(), answers = Set<Text>()
  var quick = Screen {}, slow = Screen {}
  state.set_delay(delay)
  for turn in 0..length {
    (line, expected) = model.try_something(edit rng)
    expect (line, answer_to(edit state, line)) == (line, expected)
    answers.add(expected)
    timeline.count_change(edit state)

    quick.refresh(state)
    expect quick.lines == model.view().lines
    if turn % 13 == 0 {
      slow.refresh(state)
      expect slow.lines == quick.lines
    }
  }

  answers
}

test "any rehearsal gets the model's answers, and consoles show what it does" (seed: u64) {
  _ = rehearse(seed, 60)
}

test "a long rehearsal agrees with the model on every kind of answer" {
  expect rehearse(each(1, 2, 3), 500).keys().sorted()
    == ["OK", "battery", "confirmed", "future", "memory", "missing", "outcome", "taken", "too-late"]
}
