// A scene is a test that runs the real main on a simulated network, disk and clock. Each file in
// this folder has the scenes for one subject, and this one has the helpers that they share.
import tasks
import server/scenarios {
  close, kill, power_loss, send_sigterm, start, wait, write_bytes, write_bytes_until,
}
import ../main

// ## Running the server

const tokens = "TOKENS=ann:ann-0123456789abcdef,bo:bo-0123456789abcdef,ivy:ivy-0123456789abcdef,"
  + "jo:jo-0123456789abcdef"

// Ann and Bo are planners, and Ivy is an instructor. Jo is a second instructor, who only signs in
// when a test needs her.
pub const everyone: List<Text> = ["ann", "bo", "ivy"]

// Begins a new rehearsal, in which everyone has signed in on a connection of their own name.
pub fn with_server(scenario: fn()) {
  settings: List<Str> = [
    tokens,
    "--listen",
    "127.0.0.1:8090",
    "--instructor",
    "ivy",
    "--instructor",
    "jo",
  ]
  scenarios.run(main.main, settings: settings, () => {
    for name in everyone { sign_in(name) }
    scenario()
  })
}

// Begins a new rehearsal in which Ann has planned a sample at 0:30, and a second attempt as
// sequence 2. That has a turn at 1:28, a photo at 1:29, a sample at 1:32 and a turn at 1:33.
pub fn with_attempt(scenario: fn()) {
  with_server(() => {
    expect ask("ann", "ADD 0:30 sample") == "OK 1"
    expect ask("ann", "SEQUENCE 1:28 turn 90, photo 20, wait 2, sample, turn -90") == "OK 2"
    scenario()
  })
}

// Begins a new rehearsal in which Ann has planned a sample at each of these times, as steps 1, 2
// and so on.
pub fn with_samples(times: [Str], scenario: fn()) {
  with_server(() => {
    for index, at in times { expect ask("ann", "ADD {at} sample") == "OK {index + 1}" }
    scenario()
  })
}

pub fn sign_in(name: Str) {
  role = if name is "ivy" | "jo" { "instructor" } else { "planner" }
  expect ask(name, "LOGIN {name}-0123456789abcdef") == "OK {name} {role}"
}

pub fn reconnect() {
  for name in everyone { close(name) }
  for name in everyone { sign_in(name) }
}

pub type Stop = killed | terminated | unplugged

pub fn stop_server(stop: Stop) {
  match stop {
    :killed => kill()
    :terminated => send_sigterm()
    :unplugged => power_loss()
  }
}

// Stops the server, starts it on the same disk, and signs everyone in again.
pub fn restart(stop: Stop, down_for: Duration = 0s) {
  stop_server(stop)
  wait(down_for)
  start([])
  reconnect()
}

// ## Sending commands

// Sends text on the named connection, which stays open, and returns the lines that have arrived.
// If none have, it waits as long as `patience` for some.
pub fn exchange(console: Str, text: Str, patience: Duration = 2s) -> List<Text> {
  lines_of(write_bytes(console, text, patience).bytes())
}

pub fn lines_of(received: [u8]) -> List<Text> {
  received.utf8_lossy().lines().map(line => "{line}")
}

// Returns the reply to a line without the updates around it, or "" if there was none.
pub fn ask(console: Str, line: Str) -> Text {
  received =
    write_bytes_until(console, "{line}\n", 10s, so_far => find_reply(so_far.bytes()) is not none)
  find_reply(received.bytes()) else ""
}

fn find_reply(received: [u8]) -> Text? {
  lines_of(received).first_where(line => line.starts_with("OK") or line.starts_with("ERR"))
}

// Ivy sends each line, and gets a plain OK.
pub fn instruct(lines: [Str]) {
  for line in lines { expect ask("ivy", line) == "OK" }
}

// Signs Jo in, sends both lines at once, and returns Ivy's reply and Jo's.
pub fn race_instructors(ivys_line: Str, jos_line: Str) -> (Text, Text) {
  sign_in("jo")
  simulate(only: [], () => tasks.all(() => ask("ivy", ivys_line), () => ask("jo", jos_line)))
}

// Sends a command that has to get this reply, and returns the one update that every console gets.
pub fn shared_update(console: Str, line: Str, reply: Str) -> List<Text> {
  for name in everyone { _ = updates(name) }
  received = exchange(console, "{line}\n")
  expect received.first() == reply
  update = copy received[1..]
  expect update.find_where(each => each.starts_with("NOW")) == update.size - 1
  for name in everyone {
    if name != console { expect updates(name) == update }
  }

  update
}

// ## Reading what consoles are shown

// The lines that have arrived since this console was last read.
pub fn updates(console: Str, patience: Duration = 2s) -> List<Text> {
  exchange(console, "", patience)
}

// The first update that a console which signs in now is sent.
pub fn whole_timeline() -> List<Text> {
  lines = exchange("newcomer", "LOGIN bo-0123456789abcdef\n")
  close("newcomer")
  expect lines.first() == "OK bo planner"
  end = lines.find_where(line => line.starts_with("NOW")) else panic("there's no NOW line")
  copy lines[1..end + 1]
}

// Just the AT lines.
pub fn rows_of(lines: [Text]) -> List<Text> { lines.filter(line => line.starts_with("AT")) }

pub fn planned_rows() -> List<Text> { rows_of(whole_timeline()) }

// The time, status and battery on each AT line.
pub fn batteries(lines: [Text]) -> List<Text> {
  rows_of(lines).map(line => {
    words = line.words().list()
    battery = words.first_where(word => word.starts_with("battery=")) else panic("it has none")
    "{words[1]} {words[2]} {battery.trim_prefix("battery=")}"
  })
}

// The time and the speed on the NOW line, as in "0:30 speed=60".
pub fn shown_clock() -> Text {
  summary = whole_timeline().last() else panic("there's no NOW line")
  summary.words().list()[1..3].join(" ")
}

// The NOW line of a new rehearsal, which no edit changes.
pub const opening_summary =
  "NOW 0:00 speed=0 delay=0:20 sent-through=0:20 predicted battery=1000 free=2000"

// ## Faults

// A command, the whole timeline before and after it, and the update that it makes.
pub data Change {
  console: Text,
  line: Text,
  before: List<Text>,
  update: List<Text>,
  after: List<Text>,
}

// Sends the command while Bo watches and anything may fail. The change has to be made whole or not
// at all, and has to be kept if it was acknowledged or shown.
pub fn check_under_faults(change: Change, replay: Str = "") {
  _ = updates("bo")
  (reply, shown) = simulate(
    replay: replay,
    () => tasks.all(() => ask(change.console, change.line), () => updates("bo")),
  )

  // A NOW line ends an update. A connection that's cut off may be sent less.
  if shown.find_where(line => line.starts_with("NOW")) is some(end) {
    expect shown[..end + 1] == change.update
  }

  kept = whole_timeline()
  if kept == change.after {
    expect not reply.starts_with("ERR unsaved")
  } else {
    expect kept == change.before
    expect not reply.starts_with("OK") and not shown.any(line => change.update.has(line))
  }
}
