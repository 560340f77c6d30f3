// Planning, sending and reporting on steps that go as one sequence.
import tasks
import server/scenarios { wait }
import ./helpers {
  Change, ask, batteries, check_under_faults, instruct, opening_summary, planned_rows, restart,
  rows_of, shared_update, updates, whole_timeline, with_attempt, with_server,
}

with scenarios

// ## Planning

test "a sequence is added in one update" {
  with_server(() => {
    expect ask("ann", "ADD 0:30 sample") == "OK 1"
    expect shared_update("ann", "SEQUENCE 1:28 turn 90, photo 20, wait 2, sample, turn -90", "OK 2")
      == [
        "AT 1:28 editable step=2 sequence=2 by=ann action=turn:90 predicted battery=836 free=1890",
        "AT 1:29 editable step=3 sequence=2 by=ann action=photo:20 predicted battery=798 free=1495",
        "AT 1:32 editable step=4 sequence=2 by=ann action=sample predicted battery=554 free=1110",
        "AT 1:33 editable step=5 sequence=2 by=ann action=turn:-90 predicted battery=526 free=1115",
        opening_summary,
      ]
  })
}

test "the longest sequence fits on a line" {
  with_server(() => {
    items = List.filled_by(20, _ => "turn -180").join(" , wait 60 , ")
    expect shared_update("ann", "SEQUENCE 9980:40 {items}", "OK 1")[19]
      .starts_with("AT 9999:59 editable step=20 sequence=1 ")
  })
}

test "an edit that's refused around a sequence changes nothing" {
  with_attempt(() => {
    _ = updates("ann")
    before = whole_timeline()
    for (line, reply) in [
      ("ADD 1:30 turn 3", "ERR taken sequence 2 is waiting at 1:30"),
      ("MOVE 1 1:31", "ERR taken sequence 2 is waiting at 1:31"),
      ("SEQUENCE 1:26 turn 3, wait 7, turn 3", "ERR taken there is already a step at 1:28"),
      ("SEQUENCE 0:20 turn 3, turn 3", "ERR too-late "),
      ("MOVE 5 0:25", "ERR too-late "),
      ("SEQUENCE 9999:59 turn 3, turn 3", "ERR range the sequence would end after 9999:59"),
      ("MOVE 2 9999:55", "ERR range "),
      ("SEQUENCE 2:00 turn 3, sample, sample", "ERR battery "),
      ("SEQUENCE 12:00 photo 60,photo 60", "ERR memory "),
      ("SEQUENCE 12:00 sample", "ERR syntax "),
      ("SEQUENCE 12:00 sample, sample, wait 1", "ERR syntax "),
      ("SEQUENCE 12:00 sample, wait 1, wait 1, sample", "ERR syntax "),
    ] {
      expect ask("bo", line).starts_with(reply)
    }

    expect ask("ivy", "SEQUENCE 12:00 turn 3, turn 3").starts_with("ERR forbidden ")
    expect updates("ann").is_empty()
    expect whole_timeline() == before
  })
}

test "a sequence in trouble can be put off by any of its steps, but not brought forward" {
  with_attempt(() => {
    expect ask("ivy", "SKIP 0:50") == "OK"
    reported = shared_update("ivy", "REPORT 0:30 failed 320 1900", "OK")
    expect batteries(reported[1..])
      == ["1:28 editable 406", "1:29 editable 368", "1:32 editable 124", "1:33 editable 96"]
    expect reported[5].ends_with(" trouble-sent=0 trouble-editable=2")

    expect batteries(shared_update("bo", "MOVE 4 1:33", "OK"))
      == ["1:29 editable 408", "1:30 editable 370", "1:33 editable 126", "1:34 editable 98"]
    expect ask("bo", "MOVE 4 1:32").starts_with("ERR battery ")

    moved = shared_update("bo", "MOVE 2 3:10", "OK")
    expect moved[..4] == ["GONE 1:29", "GONE 1:30", "GONE 1:33", "GONE 1:34"]
    expect batteries(moved)
      == ["3:10 editable 610", "3:11 editable 572", "3:14 editable 328", "3:15 editable 300"]
    expect moved[4..8].all(line => line.contains(" sequence=2 by=ann "))
    expect not moved.any(line => line.contains("trouble"))
  })
}

test "a move that helps every step's battery is refused if it overflows the memory" {
  with_server(() => {
    expect ask("ann", "ADD 3:00 photo 100") == "OK 1"
    expect ask("ann", "SEQUENCE 1:00 turn 90, turn 90, turn 90, sample") == "OK 2"
    expect ask("ivy", "SKIP 0:20") == "OK"
    reported = shared_update("ivy", "REPORT 0:00 idle 100 2000", "OK")
    expect reported.first() == "AT 0:00 confirmed outcome=idle reported battery=100 free=2000"
    expect reported.last()
      == "NOW 0:20 speed=0 delay=0:20 sent-through=0:40 predicted battery=140 free=2000"
        + " trouble=battery trouble-sent=0 trouble-editable=5"

    expect ask("ann", "MOVE 2 4:16")
      == "ERR memory the step at 4:19 would overflow the memory by 5 MB"
    expect rows_of(shared_update("ann", "MOVE 2 4:17", "OK")).last()
      == "AT 4:20 editable step=5 sequence=2 by=ann action=sample predicted battery=80 free=0"
        + " trouble=battery"
  })
}

// ## Sending

// The same start as `with_attempt`, after which the first sample has failed, and sequence 2 has
// been put off to run from 3:10 to 3:15. The clock is at 0:50.
fn with_attempt_put_off(scenario: fn()) {
  with_attempt(() => {
    instruct(["SKIP 0:50", "REPORT 0:30 failed 320 1900"])
    expect ask("bo", "MOVE 2 3:10") == "OK"
    scenario()
  })
}

test "a sequence is sent with its first step, and then none of its minutes can be edited" {
  with_attempt_put_off(() => {
    expect shared_update("ivy", "SKIP 2:49", "OK")
      == ["NOW 2:49 speed=0 delay=0:20 sent-through=3:09 predicted battery=598 free=2000"]
    sent = shared_update("ivy", "SKIP 2:50", "OK")
    expect batteries(sent) == ["3:10 sent 610", "3:11 sent 572", "3:14 sent 328", "3:15 sent 300"]
    expect sent[4]
      == "NOW 2:50 speed=0 delay=0:20 sent-through=3:15 predicted battery=600 free=2000"

    for line in ["DROP 5", "MOVE 5 4:00", "ADD 3:12 turn 3"] {
      expect ask("ann", line)
        == "ERR too-late commands have already left for every minute through 3:15"
    }

    expect shared_update("ann", "ADD 3:16 turn 3", "OK 6")[0]
      == "AT 3:16 editable step=6 by=ann action=turn:3 predicted battery=301 free=1225"
  })
}

test "a sequence is sent whole when one tick of the clock passes its first step" {
  with_server(() => {
    expect ask("ann", "SEQUENCE 1:00 turn 3, wait 60, turn 3") == "OK 1"
    _ = updates("bo")
    expect ask("ivy", "SPEED 3600") == "OK"
    wait(1.5s)
    expect updates("bo")[1..4] == [
      "AT 1:00 sent step=1 sequence=1 by=ann action=turn:3 predicted battery=999 free=2000",
      "AT 2:01 sent step=2 sequence=1 by=ann action=turn:3 predicted battery=999 free=2000",
      "NOW 1:00 speed=3600 delay=0:20 sent-through=2:01 predicted battery=999 free=2000",
    ]
  })
}

test "a sent sequence gets into trouble, survives a crash, and is confirmed a minute at a time" {
  with_attempt_put_off(() => {
    expect ask("ivy", "SKIP 2:50") == "OK"
    expect ask("ann", "ADD 3:16 turn 3") == "OK 6"
    expect ask("ivy", "SKIP 2:51") == "OK"
    reported = shared_update("ivy", "REPORT 2:31 idle 480 2000", "OK")
    expect batteries(reported[1..])
      == ["3:10 sent 528", "3:11 sent 490", "3:14 sent 246", "3:15 sent 218", "3:16 editable 219"]
    expect reported[6]
      == "NOW 2:51 speed=0 delay=0:20 sent-through=3:15 predicted battery=520"
        + " free=2000 trouble-sent=2 trouble-editable=1"

    before = whole_timeline()
    restart(:killed)
    expect whole_timeline() == before

    instruct(["SKIP 3:32", "REPORT 3:11 failed 500 2000", "REPORT 3:12 idle 500 2000"])

    lines = whole_timeline()
    expect lines[2].starts_with("AT 3:10 sent step=2 sequence=2 ")
    expect lines[3..6] == [
      "AT 3:11 confirmed step=3 sequence=2 by=ann action=photo:20 outcome=failed"
        + " reported battery=500 free=2000",
      "AT 3:12 confirmed outcome=idle reported battery=500 free=2000",
      "AT 3:14 sent step=4 sequence=2 by=ann action=sample predicted battery=254 free=1600"
        + " trouble=battery",
    ]
  })
}

test "numbers go on after a crash, and dropping a sequence's last step frees all its minutes" {
  with_attempt_put_off(() => {
    expect ask("ivy", "SKIP 2:50") == "OK"
    expect ask("ann", "ADD 3:16 turn 3") == "OK 6"
    restart(:killed)

    added = shared_update("bo", "SEQUENCE 6:00 turn 3,wait 60,photo 1", "OK 7")
    expect added[0].starts_with("AT 6:00 editable step=7 sequence=7 by=bo ")
    expect added[1].starts_with("AT 7:01 editable step=8 sequence=7 by=bo ")
    expect shared_update("ann", "DROP 8", "OK")[..2] == ["GONE 6:00", "GONE 7:01"]
    expect shared_update("ann", "ADD 6:30 turn 3", "OK 9")[0]
      .starts_with("AT 6:30 editable step=9 by=ann ")
  })
}

// ## Races

test "when a step races a sequence for one of its waiting minutes, only one of them is planned" {
  with_server(() => {
    (anns, bos) = simulate(
      only: [],
      () => tasks.all(
        () => ask("ann", "SEQUENCE 1:00 turn 3, wait 3, turn 3"),
        () => ask("bo", "ADD 1:02 sample"),
      ),
    )
    if anns == "OK 1" {
      expect bos == "ERR taken sequence 1 is waiting at 1:02"
      expect batteries(planned_rows()) == ["1:00 editable 999", "1:04 editable 999"]
    } else {
      expect (anns, bos) == ("ERR taken there is already a step at 1:02", "OK 1")
      expect batteries(planned_rows()) == ["1:02 editable 750"]
    }
  })
}

test "a sequence that two planners move as it's being sent stays whole" {
  with_server(() => {
    expect ask("ann", "SEQUENCE 1:00 turn 3, wait 3, turn 3") == "OK 1"
    (anns, bos, _) = simulate(
      only: [],
      () => tasks.all(
        () => ask("ann", "MOVE 1 2:00"),
        () => ask("bo", "MOVE 2 3:04"),
        () => ask("ivy", "SKIP 0:40"),
      ),
    )
    rows = batteries(planned_rows())
    if anns == "OK" {
      expect bos == "OK"
      expect ["2", "3"].any(hour => rows == ["{hour}:00 editable 999", "{hour}:04 editable 999"])
    } else {
      expect anns.starts_with("ERR too-late") and bos == anns
      expect rows == ["1:00 sent 999", "1:04 sent 999"]
    }
  })
}

// ## Faults

// The lines of a sequence of three turns, which begins on the hour.
fn three_turns(id: Int, hour: Int) -> List<Text> {
  [(id, "00"), (id + 1, "01"), (id + 2, "05")].map(((step, minute)) => {
    "AT {hour}:{minute} editable step={step} sequence={id} by=ann action=turn:3"
      + " predicted battery=999 free=2000"
  })
}

const first_sequence_gone: List<Text> = ["GONE 1:00", "GONE 1:01", "GONE 1:05"]

// Sequence 1 begins at 1:00. If Ann's command is carried out, consoles are sent `changed` and left
// with `rows`.
fn check_sequence_under_faults(line: Str, changed: List<Text>, rows: List<Text>) {
  with_server(() => {
    expect ask("ann", "SEQUENCE 1:00 turn 3, turn 3, wait 3, turn 3") == "OK 1"
    check_under_faults(Change {
      console: "ann",
      line,
      before: three_turns(1, 1) + [opening_summary],
      update: changed + [opening_summary],
      after: rows + [opening_summary],
    })
  })
}

test "whatever fails, a sequence is added whole or not at all" {
  line = "SEQUENCE 2:00 turn 3, turn 3, wait 3, turn 3"
  check_sequence_under_faults(line, three_turns(4, 2), three_turns(1, 1) + three_turns(4, 2))
}

test "whatever fails, a sequence is moved whole or not at all" {
  moved = three_turns(1, 2)
  check_sequence_under_faults("MOVE 2 2:01", first_sequence_gone + moved, moved)
}

test "whatever fails, a sequence is dropped whole or not at all" {
  check_sequence_under_faults("DROP 3", first_sequence_gone, [])
}
