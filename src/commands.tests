// Compares whole rehearsals with a slow model that steps through every minute. The model is written
// from README.md, and has to stay independent of the code: it shares no constant or helper with it.
import random
import ./mirror { Mirror }
import ./team

// ## The model

data Planned {
  id: Int,
  author: Text,
  at: Int,
  action: Text,
  energy: Int,
  data_size: Int,
  sequence: Int? = none,
}

data Reading { outcome: Text, battery: Int, free: Int }

data Model {
  now: Int = 0,
  speed: Int = 0,
  delay: Int = 20,
  count: Int = 0,
  steps: List<Planned> = [],
  reports: Map<Int, Reading> = Map(),
  draws_sequences: Bool,
}

// What the model shows: a line for each minute, and how short each step is of battery and memory.
data View { lines: Map<Text, Text> = Map(), shortfalls: Map<Int, (Int, Int)> = Map() }

fn clock(minute: Int) -> Text { "{minute / 60}:{minute % 60 / 10}{minute % 10}" }

// The step, and the rest of its sequence.
fn Model.whole(self, step: Planned) -> List<Planned> {
  if step.sequence is none {
    [step]
  } else {
    @steps.filter(other => other.sequence == step.sequence)
  }
}

fn Model.sent_through(self) -> Int {
  sent = @steps.filter(step => step.at <= @now + @delay).flat_map(step => @whole(step))
  max(@now + @delay, sent.map(step => step.at).max() else 0)
}

fn label_of(step: Planned) -> Text {
  sequence = step.sequence.map(number => " sequence={number}") else ""
  " step={step.id}{sequence} by={step.author} action={step.action}"
}

fn warning(lacks_battery: Bool, lacks_memory: Bool) -> Text {
  var troubles = List<Str>()
  if lacks_battery { troubles.push("battery") }
  if lacks_memory { troubles.push("memory") }
  if troubles.is_empty() { "" } else { " trouble={troubles.join(",")}" }
}

fn Model.view(self) -> View {
  var view = View {}, battery = 1000, free = 2000, levels_now = "", stuck = 0, fixable = 0
  sent_through = @sent_through()
  for minute in 0..=max(@now, @steps.map(step => step.at).max() else 0) {
    battery = min(battery + 2, 1000)
    free = min(free + 5, 2000)
    planned = @steps.first_where(step => step.at == minute)
    label = planned.map(step => label_of(step)) else ""
    if minute + @delay <= @now and @reports.get(minute) is some(report) {
      battery = report.battery
      free = report.free
      view.lines[clock(minute)] =
        "confirmed{label} outcome={report.outcome} reported battery={battery} free={free}"
    } else if planned is some(step) {
      battery -= step.energy
      free -= step.data_size
      short = (max(300 - battery, 0), if step.data_size > 0 { max(-free, 0) } else { 0 })
      view.shortfalls[step.id] = short

      is_sent = minute <= sent_through
      if minute > @now and short != (0, 0) {
        if is_sent { stuck += 1 } else { fixable += 1 }
      }

      view.lines[clock(minute)] = "{if is_sent { "sent" } else { "editable" }}{label}"
        + " predicted battery={battery} free={free}{warning(short.0 > 0, short.1 > 0)}"
    }

    if minute == @now {
      levels_now = "battery={battery} free={free}{warning(battery < 300, free < 0)}"
    }
  }

  view.lines["NOW"] =
    "{clock(@now)} speed={@speed} delay={clock(@delay)} sent-through={clock(sent_through)}"
      + " predicted {levels_now}"
      + (if stuck + fixable == 0 { "" } else { " trouble-sent={stuck} trouble-editable={fixable}" })
  view
}

// Puts a step or a sequence on the plan, in place of any steps that have its ids. This and the
// methods below return "OK" or the first word of the refusal, and then any sequence that it names.
fn Model.place(edit self, steps: [Planned]) -> Text {
  others = @steps.filter(other => steps.all(step => step.id != other.id))
  if steps[0].at <= @sent_through() { return "too-late" }
  for minute in steps[0].at..=steps[steps.size - 1].at {
    if others.any(other => other.at == minute) { return "taken" }
    for earlier in others.filter(other => other.at < minute) {
      if @whole(earlier).any(later => later.at > minute) { return "taken {@whole(earlier)[0].id}" }
    }
  }

  edited = Model { ..self, steps: others + steps }
  before = @view()
  for id, (battery, memory) in edited.view().shortfalls {
    allowed = before.shortfalls.get(id) else (0, 0)
    if battery > allowed.0 { return "battery" }
    if memory > allowed.1 { return "memory" }
  }

  self = edited
  "OK"
}

// With no destination, the step is dropped.
fn Model.move(edit self, id: Int, to: Int?) -> Text {
  step = @steps.first_where(other => other.id == id) else return "missing"
  whole = @whole(step)
  if whole.any(part => part.at <= @now + @delay) { return "too-late" }
  if to is some(at) {
    return @place(whole.map(part => Planned { ..part, at: part.at + at - step.at }))
  }

  // The server doesn't check a drop for new trouble, so there mustn't be any.
  before = @view().shortfalls
  @steps.retain(other => not whole.has(other))
  for other, (battery, memory) in @view().shortfalls {
    expect battery <= before[other].0 and memory <= before[other].1
  }

  "OK"
}

fn Model.report(edit self, at: Int, reading: Reading) -> Text {
  if at > @now { return "future" }
  if @reports.has(at) and at + @delay <= @now { return "confirmed" }
  if @steps.any(step => step.at == at) != (reading.outcome != "idle") { return "outcome" }
  replaced = @reports.get(at).map(was => " replaced {was.outcome} {was.battery} {was.free}") else ""
  @reports[at] = reading
  "OK{replaced}"
}

fn Model.set_delay(edit self, delay: Int) -> Text {
  after = Model { ..self, delay }.view().lines
  for at, line in @view().lines {
    if line.starts_with("sent") and after[at].starts_with("editable") { return "sent" }
    if line.starts_with("confirmed") and after.get(at) != line { return "confirmed" }
  }

  @delay = delay
  "OK"
}

fn Model.skip(edit self, to: Int) -> Text {
  if to < @now { return "past" }
  @now = to
  "OK"
}

// ## Drawing commands

// A choice that's listed twice is twice as likely.
fn draw<T: Copy>(choices: [T], edit rng: random.Rng) -> T { choices[rng.below(choices.size)] }

fn draw_by_odds<T: Copy>(choices: [T], odds: fn(T) -> Size, edit rng: random.Rng) -> T {
  draw(choices.flat_map(choice => List.filled(odds(choice), choice)), edit rng)
}

type StepKind = turn | photo | sample

fn draw_step(id: Int, author: Str, at: Int, edit rng: random.Rng) -> Planned {
  match draw(StepKind.all, edit rng) {
    :turn => {
      angle = 1 + rng.below(180)
      action = "turn:{draw([angle, -angle], edit rng)}"
      Planned { id, author, at, action, energy: (angle + 2) / 3, data_size: 0 }
    }
    :photo => {
      frames = 1 + rng.below(100)
      action = "photo:{frames}"
      Planned { id, author, at, action, energy: 2 * frames, data_size: 20 * frames }
    }
    :sample => Planned { id, author, at, action: "sample", energy: 250, data_size: 400 }
  }
}

type DelayKind = near_sent_step | near_confirmed_report | unrelated

// Most are close to one that only just keeps the last step sent, or the last report confirmed.
fn Model.draw_delay(self, edit rng: random.Rng) -> Int {
  margin = match draw(DelayKind.all, edit rng) {
    :near_sent_step => @steps.map(step => step.at - @now).filter(lead => 0 < lead <= @delay).max()
    :near_confirmed_report =>
      @reports.keys().map(at => @now - at).filter(age => @delay <= age <= 90).min()
    :unrelated => none
  }

  edge = margin else return 1 + rng.below(30)
  max(edge - 1 + rng.below(3), 1)
}

// Most of its steps are small turns, or few sequences would fit the battery.
fn Model.try_sequence(edit self, author: Str, first: Int, edit rng: random.Rng) -> (Text, Text) {
  number = @count + 1
  var steps = List<Planned>(), items = List<Text>(), at = first
  for id in number..number + 2 + rng.below(draw([1, 4, 19], edit rng)) {
    if id > number and rng.below(3) == 0 {
      wait = 1 + rng.below(draw([3, 3, 10, 60], edit rng))
      items.push("wait {wait}")
      at += wait
    }

    step = if rng.below(3) == 0 {
      draw_step(id, author, at, edit rng)
    } else {
      Planned { id, author, at, action: "turn:3", energy: 1, data_size: 0 }
    }

    steps.push(Planned { ..step, sequence: number })
    items.push(step.action.replace(":", " "))
    at += 1
  }

  answer = @place(steps)
  if answer == "OK" { @count += steps.size }
  line = "SEQUENCE {clock(first)} {items.join(", ")}"
  (line, if answer == "OK" { "OK {number}" } else { answer })
}

// A nudge is a short move, which lands a sequence on its own minutes.
table PlanningKind | odds_without_sequences: Size | odds: Size {
  move             | 1                            | 1
  drop             | 1                            | 1
  add              | 4                            | 4
  sequence         | 0                            | 2
  nudge            | 0                            | 2
}

// Gives the model a random command of a planner's, and returns its line and the model's answer.
fn Model.try_planning(edit self, author: Str, edit rng: random.Rng) -> (Text, Text) {
  soon = max(@now + @delay - 5 + rng.below(40), 0)
  recent_id = max(@count + 1 - rng.below(6), 1)
  drawn = draw_by_odds(
    PlanningKind.all,
    kind => if @draws_sequences { kind.odds } else { kind.odds_without_sequences },
    edit rng,
  )
  match drawn {
    :move => ("MOVE {recent_id} {clock(soon)}", @move(recent_id, soon))
    :drop => ("DROP {recent_id}", @move(recent_id, none))
    :sequence => @try_sequence(author, soon, edit rng)
    :nudge => {
      at = @steps.first_where(step => step.id == recent_id)?.at else soon
      to = max(at - 3 + rng.below(7), 0)
      ("MOVE {recent_id} {clock(to)}", @move(recent_id, to))
    }
    :add => {
      step = draw_step(@count + 1, author, soon, edit rng)
      answer = @place([step])
      if answer == "OK" { @count = step.id }
      line = "ADD {clock(soon)} {step.action.replace(":", " ")}"
      (line, if answer == "OK" { "OK {step.id}" } else { answer })
    }
  }
}

table InstructingKind | odds: Size {
  delay               | 2
  speed               | 1
  skip                | 3
  report              | 5
}

// Does as `try_planning` does, with a command of an instructor's.
fn Model.try_instructing(edit self, edit rng: random.Rng) -> (Text, Text) {
  match draw_by_odds(InstructingKind.all, kind => kind.odds, edit rng) {
    :delay => {
      delay = @draw_delay(edit rng)
      ("DELAY {clock(delay)}", @set_delay(delay))
    }
    :speed => {
      @speed = draw([0, 0, 60, 120], edit rng)
      ("SPEED {@speed}", "OK")
    }
    :skip => {
      to = max(@now - 1 + rng.below(7), 0)
      ("SKIP {clock(to)}", @skip(to))
    }
    :report => {
      // A report is drawn near one of its two deadlines: its own minute, or its arrival. Few of
      // those would replace one, so a third are for the latest minute that has been reported.
      near_deadline = max(@now - draw([0, @delay], edit rng) + 2 - rng.below(6), 0)
      at = if rng.below(3) == 0 { @reports.keys().max() else near_deadline } else { near_deadline }
      outcome = draw(["done", "failed", "idle"], edit rng)
      reading = Reading { outcome, battery: rng.below(1001), free: rng.below(2001) }
      ("REPORT {clock(at)} {outcome} {reading.battery} {reading.free}", @report(at, reading))
    }
  }
}

// One command in ten is from the wrong role, and has to change nothing.
fn Model.try_something(edit self, member: Member, edit rng: random.Rng) -> (Text, Text) {
  is_allowed = rng.below(10) > 0
  var edited = copy self
  (line, answer) = if (member.role is :planner) == is_allowed {
    edited.try_planning(member.name, edit rng)
  } else {
    edited.try_instructing(edit rng)
  }

  if not is_allowed { return (line, "forbidden") }
  self = edited
  (line, answer)
}

fn draw_member(edit rng: random.Rng) -> Member {
  name = draw(["ann", "ann", "bo", "ivy", "jo"], edit rng)
  team.signed_in_as(name, if name is "ivy" | "jo" { :instructor } else { :planner })
}

// ## Comparing the code with the model

fn answer_to(edit state: Timeline, member: Member, line: Str) -> Text {
  command = protocol.parse_command(line) else panic("{line} isn't a command")
  run(edit state, member, command) catch e {
    words = e.explain().words().map(word => "{word}")
    if words[1] == "sequence" { "{words[0]} {words[2]}" } else { words[0] }
  }
}

// A console, which knows only the updates that it has been sent.
data Screen { mirror: Mirror = Mirror.new(), lines: Map<Text, Text> = Map() }

fn Screen.refresh(edit self, state: Timeline) {
  update = @mirror.catch_up(state)
  if update.lines().last() is some(last) { expect last.starts_with("NOW") }
  for line in update.lines() {
    words = line.words().list()

    // Whatever the model says, a console is never told to take back what was sent or confirmed.
    if words[0] != "NOW" and @lines.get(words[1]) is some(shown) {
      expect not shown.starts_with("confirmed")
      if shown.starts_with("sent") { expect words[0] == "AT" and words[2] != "editable" }
    }

    match words {
      ["AT", at, ..] => @lines[at] = words[2..].join(" ")
      ["GONE", at] => _ = @lines.swap_remove(at) else panic("{at} wasn't there")
      ["NOW", ..] => @lines["NOW"] = words[1..].join(" ")
      else => panic("{line} isn't an update")
    }
  }
}

data Exchange { line: Text, answer: Text }

// Returns each command that was drawn, with the answer that the code and the model agreed on.
fn rehearse(
  seed: u64,
  delay: timeline.Delay,
  length: Int,
  draws_sequences: Bool,
) -> List<Exchange> {
  var rng = random.new(seed), model = Model { delay, draws_sequences }, state = timeline.empty()
  var quick = Screen {}, slow = Screen {}, exchanges = List<Exchange>()
  state.set_delay(delay)
  for turn in 0..length {
    before = copy state
    if rng.below(5) == 0 {  // A second goes by.
      model.now += model.speed / 60
      _ = state.pass(state.speed() / 60, state.clock())
    } else {
      member = draw_member(edit rng)
      (line, expected) = model.try_something(member, edit rng)
      expect (line, answer_to(edit state, member, line)) == (line, expected)
      exchanges.push(Exchange { line, answer: expected })
    }

    expect timeline.finish_change(before, edit state)

    quick.refresh(state)
    expect quick.lines == model.view().lines
    if turn % 13 == 0 {
      slow.refresh(state)
      expect slow.lines == quick.lines
    }
  }

  exchanges
}

// The model steps through every minute, so a longer delay would only make it slow.
type ShortDelay = Int where 1 <= it <= 90

test "any rehearsal gets the model's answers, and consoles show what it does" (
  seed: u64,
  delay: ShortDelay,
) {
  _ = rehearse(seed, delay, 80, draws_sequences: false)
}

test "so does any rehearsal with sequences" (seed: u64, delay: ShortDelay) {
  _ = rehearse(seed, delay, 80, draws_sequences: true)
}

// The different words that the answers begin with, in order.
fn first_words(exchanges: [Exchange]) -> List<Text> {
  Set.of(exchanges.map(exchange => "{exchange.answer.cut(' ').0}")).keys().sorted()
}

test "a long rehearsal agrees with the model on every kind of answer" {
  (seed, delay) = each((u64(1), 1), (u64(2), 7), (u64(3), 45))
  exchanges = rehearse(seed, delay, 700, each(false, true))
  expect exchanges.any(exchange => exchange.answer.starts_with("OK replaced "))

  // A DELAY shares words with a REPORT, so each has to come up by itself.
  expect first_words(exchanges.filter(exchange => exchange.line.starts_with("DELAY")))
    == ["OK", "confirmed", "forbidden", "sent"]
  expect first_words(exchanges.filter(exchange => not exchange.line.starts_with("DELAY"))) == [
    "OK", "battery", "confirmed", "forbidden", "future", "memory", "missing", "outcome", "past",
    "taken", "too-late",
  ]
}
