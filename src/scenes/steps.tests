// Adding, moving and dropping single steps.
import tasks
import server/scenarios
import ./helpers {
  Change, ask, check_under_faults, everyone, exchange, opening_summary, updates, whole_timeline,
  with_samples, with_server,
}

with scenarios

test "a step is accepted only for a minute that a command can still reach" {
  with_server(() => {
    expect ask("ann", "ADD 0:20 sample")
      == "ERR too-late commands have already left for every minute through 0:20"
    expect ask("ann", "ADD 0:21 sample") == "OK 1"
  })
}

test "every console is sent the lines that an edit changed, and a newcomer all of them" {
  with_server(() => {
    for line in ["ADD 0:30 turn -90", "ADD 1:10 photo 5"] { _ = ask("ann", line) }
    for name in ["bo", "ivy"] { _ = updates(name) }

    changed: List<Text> = [
      "AT 1:00 editable step=3 by=ann action=sample predicted battery=750 free=1600",
      "AT 1:10 editable step=2 by=ann action=photo:5 predicted battery=760 free=1550",
      opening_summary,
    ]
    expect exchange("ann", "ADD 1:00 sample\n") == ["OK 3"] + changed
    for name in ["bo", "ivy"] { expect updates(name) == changed }
    expect whole_timeline()
      == ["AT 0:30 editable step=1 by=ann action=turn:-90 predicted battery=970 free=2000"]
        + changed

    expect ask("ann", "ADD 1:00 sample").starts_with("ERR")
    expect updates("bo").is_empty()
  })
}

test "consoles are told which minute a moved or dropped step has left" {
  with_server(() => {
    expect ask("ann", "ADD 1:00 sample") == "OK 1"
    _ = updates("bo")
    expect exchange("bo", "MOVE 1 2:00\n") == [
      "OK",
      "GONE 1:00",
      "AT 2:00 editable step=1 by=ann action=sample predicted battery=750 free=1600",
      opening_summary,
    ]
    expect exchange("bo", "DROP 1\n") == ["OK", "GONE 2:00", opening_summary]
  })
}

test "a command that leaves everything as it was gets OK, and makes no update" {
  with_samples(["1:00"], () => {
    for name in everyone { _ = updates(name) }
    for (console, line) in [("ann", "MOVE 1 1:00"), ("ivy", "SKIP 0:00"), ("ivy", "SPEED 0")] {
      expect exchange(console, "{line}\n") == ["OK"]
      for name in everyone { expect updates(name).is_empty() }
    }
  })
}

// ## Races

test "when two planners want the same minute at once, one of them gets it" {
  with_server(() => {
    replies =
      simulate(only: [], () => tasks.map(["ann", "bo"], name => ask(name, "ADD 1:00 sample")))
    expect replies.sorted() == ["ERR taken there is already a step at 1:00", "OK 1"]
  })
}

test "when two planners want the last of the battery at once, one of them gets it" {
  with_samples(["1:00", "1:01"], () => {
    replies = simulate(
      only: [],
      () => tasks.map(
        [("ann", "1:30"), ("bo", "1:31")],
        ((name, at)) => ask(name, "ADD {at} sample"),
      ),
    )
    expect replies.sorted()
      == ["ERR battery the step at 1:31 would end 238 Wh below the reserve", "OK 3"]
  })
}

test "an edit that races the clock is either in time or refused" {
  with_server(() => {
    (reply, _) = simulate(
      only: [],
      () => tasks.all(() => ask("ann", "ADD 1:00 sample"), () => ask("ivy", "SKIP 0:40")),
    )
    is_planned = whole_timeline().any(line => line.starts_with("AT 1:00 sent"))
    expect if is_planned { reply == "OK 1" } else { reply.starts_with("ERR too-late") }
  })
}

// ## Faults

fn check_move_under_faults(replay: Str = "") {
  with_server(() => {
    expect ask("ann", "ADD 1:00 sample") == "OK 1"
    step = "editable step=1 by=ann action=sample predicted battery=750 free=1600"
    move = Change {
      console: "ann",
      line: "MOVE 1 2:00",
      before: ["AT 1:00 {step}", opening_summary],
      update: ["GONE 1:00", "AT 2:00 {step}", opening_summary],
      after: ["AT 2:00 {step}", opening_summary],
    }

    check_under_faults(move, replay)
  })
}

test "whatever fails, a move is whole or not at all, and is kept if it was acknowledged or shown" {
  check_move_under_faults()
}

test "a move is whole for a console that signs in while it's being saved" {
  // The disk is slow, and every connection is reset during the save.
  check_move_under_faults(
    "random_fault(step, 1), random_fault(step, 2), random_fault(step, 7), order(3459917472),"
      + " dice(59673)"
  )
}
