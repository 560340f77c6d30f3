// These tests run the real main on a simulated network, disk and clock.
import tasks
import server/scenarios { power_loss, start, write_bytes }

with scenarios

fn with_server(scenario: fn()) {
  scenarios.run(main, settings: ["--listen", "127.0.0.1:8090"], scenario)
}

// Sends a line on the named connection, which stays open, and returns the reply.
fn ask(console: Str, line: Str) -> Text {
  write_bytes(console, "{line}\n", 10s).bytes().utf8_lossy().trim_end()
}

test "a step is accepted only for a minute that a command can still reach" {
  with_server(() => {
    expect ask("ann", "ADD 0:20 sample")
      == "ERR too-late commands have already left for every minute through 0:20"
    expect ask("ann", "ADD 0:21 sample") == "OK 1"
  })
}

test "when two planners want the same minute at once, one of them gets it" {
  with_server(() => {
    replies =
      simulate(only: [], () => tasks.map(["ann", "bo"], name => ask(name, "ADD 1:00 sample")))
    expect replies.sorted() == ["ERR taken there is already a step at 1:00", "OK 1"]
  })
}

test "an acknowledged step survives a power failure" {
  with_server(() => {
    expect ask("ann", "ADD 1:00 sample") == "OK 1"
    power_loss()
    start([])
    expect ask("bo", "ADD 1:00 turn 5").starts_with("ERR taken")
    expect ask("bo", "ADD 1:01 turn 5") == "OK 2"
  })
}

test "a line that's too long ends the connection" {
  with_server(() => {
    reply = write_bytes("ann", "x".repeat(600), 1s)
    expect reply.bytes() == "BYE that line is too long\n"
    expect reply.is_closed()
  })
}
