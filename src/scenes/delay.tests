// Changing the light delay during a rehearsal.
import tasks
import server/scenarios { wait }
import ../minutes
import ./helpers {
  Change, ask, batteries, check_under_faults, exchange, instruct, planned_rows, race_instructors,
  restart, shared_update, shown_clock, updates, whole_timeline, with_attempt, with_server,
}

with scenarios

// The same start as `with_attempt`, with a delay of 0:18 and a turn at 0:19, which is step 6. The
// clock is at 0:40, and a report that the first sample failed is on its way.
fn with_report_on_its_way(scenario: fn()) {
  with_attempt(() => {
    expect ask("ivy", "DELAY 0:18") == "OK"
    expect ask("ann", "ADD 0:19 turn 3") == "OK 6"
    instruct(["SKIP 0:40", "REPORT 0:30 failed 320 1900"])
    scenario()
  })
}

// ## Accepted

test "a shorter delay reopens the empty minutes that it brings within reach" {
  with_attempt(() => {
    expect shared_update("ivy", "DELAY 0:18", "OK")
      == ["NOW 0:00 speed=0 delay=0:18 sent-through=0:18 predicted battery=1000 free=2000"]
    expect ask("ann", "ADD 0:18 turn 3").starts_with("ERR too-late ")
    expect ask("ann", "ADD 0:19 turn 3") == "OK 6"
  })
}

test "a longer delay holds back a report that's on its way" {
  with_report_on_its_way(() => {
    expect shared_update("ivy", "DELAY 0:25", "OK")
      == ["NOW 0:40 speed=0 delay=0:25 sent-through=1:05 predicted battery=770 free=1650"]
    expect ask("ivy", "SKIP 0:54") == "OK"
    expect whole_timeline()[1].starts_with("AT 0:30 sent step=1 ")
    expect batteries(shared_update("ivy", "SKIP 0:55", "OK")) == [
      "0:30 confirmed 320", "1:28 editable 406", "1:29 editable 368", "1:32 editable 124",
      "1:33 editable 96",
    ]
  })
}

test "a longer delay sends the sequence that it puts out of reach, and survives a crash" {
  with_report_on_its_way(() => {
    instruct(["SKIP 1:00", "DELAY 0:27"])
    expect batteries(whole_timeline())[2..]
      == ["1:28 editable 406", "1:29 editable 368", "1:32 editable 124", "1:33 editable 96"]

    sent = shared_update("ivy", "DELAY 0:28", "OK")
    expect batteries(sent) == ["1:28 sent 406", "1:29 sent 368", "1:32 sent 124", "1:33 sent 96"]
    expect sent[4]
      == "NOW 1:00 speed=0 delay=0:28 sent-through=1:33 predicted battery=380 free=2000"
        + " trouble-sent=2 trouble-editable=0"
    expect ask("ann", "MOVE 2 3:10").starts_with("ERR too-late ")

    before = whole_timeline()
    restart(:killed)
    expect whole_timeline() == before
  })
}

test "once the sent steps are past, the delay can shorten, and edits and reports go by it" {
  with_report_on_its_way(() => {
    instruct(["SKIP 1:00", "DELAY 0:28"])
    restart(:killed)

    expect ask("ivy", "SKIP 4:00") == "OK"
    expect shared_update("ivy", "DELAY 0:10", "OK")
      == ["NOW 4:00 speed=0 delay=0:10 sent-through=4:10 predicted battery=390 free=1955"]
    expect shared_update("ann", "ADD 4:11 photo 1", "OK 7")[0]
      == "AT 4:11 editable step=7 by=ann action=photo:1 predicted battery=410 free=1980"

    instruct(["REPORT 4:00 idle 500 1800", "SKIP 4:09"])
    expect not whole_timeline().any(line => line.starts_with("AT 4:00 "))
    expect shared_update("ivy", "SKIP 4:10", "OK")[0]
      == "AT 4:00 confirmed outcome=idle reported battery=500 free=1800"
  })
}

test "the clock runs on through a change of delay" {
  with_report_on_its_way(() => {
    instruct(["SKIP 4:00", "DELAY 0:10", "REPORT 4:00 idle 500 1800"])
    instruct(["SKIP 9:00", "SPEED 60", "DELAY 0:12"])
    wait(5.5s)
    lines = updates("bo", patience: 1ms)
    changed = lines.find_where(line => line.contains(" delay=0:12 ")) else panic("it wasn't shown")
    expect lines[changed..] == List.filled_by(6, minute => {
      "NOW 9:0{minute} speed=60 delay=0:12 sent-through=9:{minute + 12}"
        + " predicted battery=1000 free=2000"
    })
  })
}

test "changing the delay several times a second doesn't slow the clock" {
  with_server(() => {
    expect ask("ivy", "SPEED 90") == "OK"
    end = Clock.monotonic() + 10.5s
    for delay in 10..40 {
      expect ask("ivy", "DELAY 0:{delay}") == "OK"
      wait(250ms)
    }

    wait(end - Clock.monotonic())
    expect shown_clock() == "0:15 speed=90"
  })
}

// ## Refused

test "a DELAY that's forbidden, malformed or already in force makes no update" {
  with_attempt(() => {
    expect shared_update("ivy", "DELAY 0:18", "OK").size == 1
    expect ask("ann", "DELAY 0:25") == "ERR forbidden that command is for instructors"
    expect ask("ivy", "DELAY 0:00").starts_with("ERR syntax ")
    expect exchange("ivy", "DELAY 0:18\n") == ["OK"]
    for name in ["ann", "bo"] { expect updates(name).is_empty() }
  })
}

test "a DELAY that would take something back changes nothing, and gives the nearest that wouldn't" {
  with_server(() => {
    expect ask("ann", "SEQUENCE 0:55 turn 3, wait 9, turn 3") == "OK 1"
    instruct(["SKIP 0:40", "REPORT 0:15 idle 400 700"])
    _ = updates("bo")
    before = whole_timeline()
    expect ask("ivy", "DELAY 0:14")
      == "ERR sent the step at 0:55 has already left, so for now the delay has to be at least 0:15"
    expect ask("ivy", "DELAY 0:26")
      == "ERR confirmed the report for 0:15 has already arrived,"
        + " so for now the delay can be at most 0:25"
    expect updates("bo").is_empty()
    expect whole_timeline() == before

    for delay in ["0:15", "0:25"] {
      expect shared_update("ivy", "DELAY {delay}", "OK")
        == ["NOW 0:40 speed=0 delay={delay} sent-through=1:05 predicted battery=450 free=825"]
    }
  })
}

test "on a busy plan, the delay that a refusal names leads to the one that was wanted" {
  with_server(() => {
    for at in 25..=600 by 5 {
      expect ask("ann", "ADD {minutes.format(at)} photo 1") == "OK {at / 5 - 4}"
    }

    expect ask("ivy", "SKIP 0:09") == "OK"
    expect ask("ivy", "DELAY 0:15")
      == "ERR sent the step at 0:25 has already left, so for now the delay has to be at least 0:16"
    instruct(["DELAY 0:16", "SKIP 0:10", "DELAY 0:15"])
  })
}

// ## Races

test "an edit that races a longer delay is either in time or refused" {
  with_server(() => {
    expect ask("ann", "ADD 0:30 sample") == "OK 1"
    (moved, lengthened) = simulate(
      only: [],
      () => tasks.all(() => ask("ann", "MOVE 1 2:00"), () => ask("ivy", "DELAY 0:30")),
    )
    expect lengthened == "OK"
    if moved == "OK" {
      expect batteries(planned_rows()) == ["2:00 editable 750"]
    } else {
      expect moved.starts_with("ERR too-late ")
      expect batteries(planned_rows()) == ["0:30 sent 750"]
    }
  })
}

test "a shorter delay that races a step's sending is either in time or refused" {
  with_server(() => {
    expect ask("ann", "ADD 0:30 sample") == "OK 1"
    (shortened, skipped) = race_instructors("DELAY 0:10", "SKIP 0:10")
    expect skipped == "OK"
    if shortened == "OK" {
      expect batteries(updates("bo")) == ["0:30 editable 750"]
    } else {
      expect shortened.starts_with("ERR sent ")
      expect batteries(updates("bo")) == ["0:30 editable 750", "0:30 sent 750"]
    }
  })
}

test "a longer delay that races a report's arrival is either in time or refused" {
  with_server(() => {
    instruct(["SKIP 0:24", "REPORT 0:05 idle 400 700"])
    (lengthened, skipped) = race_instructors("DELAY 0:30", "SKIP 0:25")
    expect skipped == "OK"
    shown = updates("bo").filter(line => not line.starts_with("NOW"))
    if lengthened == "OK" {
      expect shown.is_empty()
    } else {
      expect lengthened.starts_with("ERR confirmed ")
      expect shown == ["AT 0:05 confirmed outcome=idle reported battery=400 free=700"]
    }
  })
}

// ## Faults

test "whatever fails, a new delay is kept if it was acknowledged or shown" {
  with_server(() => {
    expect ask("ann", "ADD 0:30 sample") == "OK 1"
    before = whole_timeline()
    after: List<Text> = [
      "AT 0:30 sent step=1 by=ann action=sample predicted battery=750 free=1600",
      "NOW 0:00 speed=0 delay=0:30 sent-through=0:30 predicted battery=1000 free=2000",
    ]
    check_under_faults(Change { console: "ivy", line: "DELAY 0:30", before, update: after, after })
  })
}
