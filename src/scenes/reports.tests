// Filing and replacing reports, and the trouble that they reveal.
import server/scenarios
import ./helpers {
  Change, ask, check_under_faults, everyone, exchange, instruct, race_instructors, rows_of,
  shared_update, sign_in, updates, whole_timeline, with_samples, with_server,
}

with scenarios

// ## On its way

test "a report is hidden until it arrives, and then every console sees what's in trouble" {
  with_server(() => {
    for line in ["ADD 0:30 sample", "ADD 1:00 photo 50", "ADD 1:30 sample"] { _ = ask("ann", line) }
    expect ask("ivy", "SKIP 0:49") == "OK"
    _ = updates("bo")
    before = whole_timeline()
    expect ask("ann", "REPORT 0:30 done 750 1600")
      == "ERR forbidden that command is for instructors"
    expect ask("ivy", "REPORT 0:30 failed 320 900") == "OK"
    expect updates("bo").is_empty()
    expect whole_timeline() == before

    for name in ["ann", "ivy"] { _ = updates(name) }
    arrival: List<Text> = [
      "AT 0:30 confirmed step=1 by=ann action=sample outcome=failed reported battery=320 free=900",
      "AT 1:00 sent step=2 by=ann action=photo:50 predicted battery=280 free=50 trouble=battery",
      "AT 1:30 editable step=3 by=ann action=sample predicted battery=90 free=-200"
        + " trouble=battery,memory",
      "NOW 0:50 speed=0 delay=0:20 sent-through=1:10 predicted battery=360 free=1000"
        + " trouble-sent=1 trouble-editable=1",
    ]
    expect exchange("ivy", "SKIP 0:50\n") == ["OK"] + arrival
    for name in ["ann", "bo"] { expect updates(name) == arrival }
  })
}

test "a planner is sent the same bytes, whatever report is on its way" {
  with_server(() => {
    for line in ["ADD 0:30 sample", "ADD 1:20 sample"] { _ = ask("ann", line) }
    expect ask("ivy", "SKIP 0:49") == "OK"
    _ = updates("bo")
    report = each("", "0:30 failed 0 0", "0:30 done 1000 2000", "0:49 idle 300 0")
    if not report.is_empty() { expect ask("ivy", "REPORT {report}") == "OK" }

    lines = "ADD 1:21 photo 100\nADD 1:21 sample\nADD 1:22 sample\nMOVE 3 1:20\nDROP 1\nDROP 3\n"
      + "REPORT 0:30 done 1 1\n"
    summary = "NOW 0:49 speed=0 delay=0:20 sent-through=1:09 predicted battery=788 free=1695"
    expect exchange("bo", lines) == [
      "ERR memory the step at 1:21 would overflow the memory by 545 MB",
      "OK 3",
      "AT 1:21 editable step=3 by=bo action=sample predicted battery=352 free=1055",
      summary,
      "ERR battery the step at 1:22 would end 196 Wh below the reserve",
      "ERR taken there is already a step at 1:20",
      "ERR too-late commands have already left for every minute through 1:09",
      "OK",
      "GONE 1:21",
      summary,
      "ERR forbidden that command is for instructors",
    ]
  })
}

test "an instructor who overwrites another's report is told what it said" {
  with_server(() => {
    expect ask("ann", "ADD 0:30 sample") == "OK 1"
    instruct(["SKIP 0:30", "REPORT 0:30 failed 320 1900"])
    sign_in("jo")
    expect ask("jo", "REPORT 0:30 done 750 1600") == "OK replaced failed 320 1900"
  })
}

test "only the instructor who replaces a report is told, even if the two are the same" {
  with_samples(["0:30", "0:45", "3:00"], () => {
    expect ask("ivy", "SKIP 0:30") == "OK"
    sign_in("jo")
    for name in everyone + ["jo"] { _ = updates(name) }

    expect exchange("ivy", "REPORT 0:30 failed 320 1900\n") == ["OK"]
    correction = "REPORT 0:30 done 100 100\n"
    expect exchange("jo", correction) == ["OK replaced failed 320 1900"]
    expect exchange("ivy", correction) == ["OK replaced done 100 100"]
    expect exchange("ann", correction) == ["ERR forbidden that command is for instructors"]
    for name in everyone + ["jo"] { expect updates(name).is_empty() }
  })
}

// ## Trouble

test "the NOW line warns of a flat battery, though the step that drained it is past" {
  with_samples(["0:30", "0:45"], () => {
    expect ask("ivy", "SKIP 0:50") == "OK"
    expect shared_update("ivy", "REPORT 0:30 done 100 1600", "OK").last()
      == "NOW 0:50 speed=0 delay=0:20 sent-through=1:10 predicted battery=-110 free=1300"
        + " trouble=battery"
  })
}

test "the NOW line warns of each level for as long as it's short" {
  with_samples(["0:30", "0:45", "3:00"], () => {
    instruct(["SKIP 0:30", "REPORT 0:30 failed 320 1900"])
    expect ask("ivy", "REPORT 0:30 done 100 100") == "OK replaced failed 320 1900"

    summary = "NOW 0:50 speed=0 delay=0:20 sent-through=1:10 predicted battery=-110 free=-200"
      + " trouble=battery,memory"
    expect shared_update("ivy", "SKIP 0:50", "OK").last()
      == "{summary} trouble-sent=0 trouble-editable=1"
    expect shared_update("ann", "MOVE 3 7:00", "OK").last() == summary

    for (now, rest) in [
      ("1:29", "1:49 predicted battery=-32 free=-5 trouble=battery,memory"),
      ("1:30", "1:50 predicted battery=-30 free=0 trouble=battery"),
      ("4:14", "4:34 predicted battery=298 free=820 trouble=battery"),
      ("4:15", "4:35 predicted battery=300 free=825"),
    ] {
      expect shared_update("ivy", "SKIP {now}", "OK")
        == ["NOW {now} speed=0 delay=0:20 sent-through={rest}"]
    }
  })
}

test "a turn can be added while the memory is overflowing, but a photo can't" {
  with_server(() => {
    expect ask("ann", "ADD 0:30 photo 10") == "OK 1"
    expect ask("ann", "ADD 0:45 photo 50") == "OK 2"
    instruct(["SKIP 0:50", "REPORT 0:30 done 900 0"])
    expect shared_update("ann", "ADD 1:11 turn 3", "OK 3") == [
      "AT 1:11 editable step=3 by=ann action=turn:3 predicted battery=881 free=-795",
      "NOW 0:50 speed=0 delay=0:20 sent-through=1:10 predicted battery=840 free=-900"
        + " trouble=memory",
    ]
    expect ask("ann", "ADD 1:12 photo 1")
      == "ERR memory the step at 1:12 would overflow the memory by 810 MB"
  })
}

// ## Races

test "when two instructors confirm a minute at once, only the one who is told OK is ever shown" {
  with_server(() => {
    expect ask("ivy", "SKIP 0:30") == "OK"
    (ivys, jos) = race_instructors("REPORT 0:05 idle 400 700", "REPORT 0:05 idle 500 800")
    expect [ivys, jos].sorted() == ["ERR confirmed the report for 0:05 has already arrived", "OK"]

    levels = if ivys == "OK" { "battery=400 free=700" } else { "battery=500 free=800" }
    expect rows_of(updates("bo")) == ["AT 0:05 confirmed outcome=idle reported {levels}"]
  })
}

test "when two instructors report a minute at once, the later is told what the earlier said" {
  with_server(() => {
    expect ask("ivy", "SKIP 0:05") == "OK"
    _ = updates("bo")
    (ivys, jos) = race_instructors("REPORT 0:05 idle 400 700", "REPORT 0:05 idle 500 800")
    expect (ivys, jos) == ("OK", "OK replaced idle 400 700")
      or (ivys, jos) == ("OK replaced idle 500 800", "OK")
    expect updates("bo").is_empty()

    levels = if ivys == "OK" { "battery=500 free=800" } else { "battery=400 free=700" }
    expect shared_update("ivy", "SKIP 0:25", "OK")[0]
      == "AT 0:05 confirmed outcome=idle reported {levels}"
  })
}

test "a correction that races its report's arrival is either in time or refused" {
  with_server(() => {
    instruct(["SKIP 0:24", "REPORT 0:05 idle 400 700"])
    (corrected, skipped) = race_instructors("REPORT 0:05 idle 500 800", "SKIP 0:25")
    expect skipped == "OK"
    is_in_time = corrected == "OK replaced idle 400 700"
    expect is_in_time or corrected.starts_with("ERR confirmed")

    levels = if is_in_time { "battery=500 free=800" } else { "battery=400 free=700" }
    expect rows_of(updates("bo")) == ["AT 0:05 confirmed outcome=idle reported {levels}"]
  })
}

// ## Faults

test "whatever fails, a report is kept if it was acknowledged or shown" {
  with_server(() => {
    expect ask("ivy", "SKIP 0:25") == "OK"
    clock = "NOW 0:25 speed=0 delay=0:20 sent-through=0:45"
    before: List<Text> = ["{clock} predicted battery=1000 free=2000"]
    after: List<Text> = [
      "AT 0:05 confirmed outcome=idle reported battery=400 free=700",
      "{clock} predicted battery=440 free=800",
    ]
    line = "REPORT 0:05 idle 400 700"
    check_under_faults(Change { console: "ivy", line, before, update: after, after })
  })
}
