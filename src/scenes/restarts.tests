// What a restart keeps, and how it holds the clock.
import server/scenarios { kill, move_clock, set_disk_fault, start, wait }
import ../minutes
import ../timeline
import ./helpers {
  Stop, ask, instruct, opening_summary, reconnect, restart, shown_clock, stop_server,
  whole_timeline, with_samples, with_server,
}

with scenarios

// ## What's kept

test "an acknowledged step survives a power failure" {
  with_server(() => {
    expect ask("ann", "ADD 1:00 sample") == "OK 1"
    restart(:unplugged)
    expect ask("bo", "ADD 1:00 turn 5").starts_with("ERR taken")
    expect ask("bo", "ADD 1:01 turn 5") == "OK 2"
  })
}

test "a report that's on its way survives a power failure, and is still hidden" {
  with_server(() => {
    instruct(["SKIP 0:10", "REPORT 0:05 idle 400 700"])
    restart(:unplugged)
    expect whole_timeline().size == 1
    expect ask("ivy", "SKIP 0:25") == "OK"
    expect whole_timeline()[0] == "AT 0:05 confirmed outcome=idle reported battery=400 free=700"
  })
}

test "a restart at full speed keeps a replaced report and a moved step, and holds the clock" {
  with_samples(["0:30", "0:45", "3:00"], () => {
    instruct(["SKIP 0:30", "REPORT 0:30 failed 320 1900"])
    expect ask("ivy", "REPORT 0:30 done 100 100") == "OK replaced failed 320 1900"
    expect ask("ann", "MOVE 3 7:00") == "OK"
    instruct(["SKIP 4:15", "SPEED 3600"])
    stop_server(each(Stop.all))
    start([])
    wait(3s)
    lines = whole_timeline()
    expect lines[2].starts_with("AT 7:00 editable step=3 ")
    expect lines[3]
      == "NOW 4:15 speed=0 delay=0:20 sent-through=4:35 predicted battery=300 free=825"

    reconnect()
    expect ask("ivy", "SPEED 60") == "OK"
    wait(5.5s)
    expect shown_clock() == "4:20 speed=60"
  })
}

// ## The clock

test "after a restart, a step isn't sent before anyone is back" {
  with_server(() => {
    expect ask("ann", "ADD 3:00 sample") == "OK 1"
    expect ask("ivy", "SPEED 3600") == "OK"
    kill()
    start([])
    wait(3s)
    expect whole_timeline() == [
      "AT 3:00 editable step=1 by=ann action=sample predicted battery=750 free=1600",
      opening_summary,
    ]
  })
}

test "mission time ignores the machine's date, and stands still while held or down" {
  with_server(() => {
    expect ask("ivy", "SPEED 6") == "OK"
    wait(25s)
    move_clock(each(-3h, 3h))
    wait(10s)
    expect shown_clock() == "0:03 speed=6"

    restart(:killed, down_for: 1h)
    expect ask("ivy", "SPEED 6") == "OK"
    wait(12s)
    expect ask("ivy", "SPEED 0") == "OK"
    wait(1m)
    expect shown_clock() == "0:04 speed=0"
  })
}

type FewTicks = Int where 0 <= it <= 5

test "however the server restarts, the clock stays as it was saved until an instructor moves it" (
  speed: timeline.Speed,
  ticks: FewTicks,
  stop: Stop,
  starts_on_full_disk: Bool,
) {
  with_server(() => {
    expect ask("ivy", "SPEED {speed}") == "OK"
    wait(1s * ticks + 500ms)
    stop_server(stop)
    if starts_on_full_disk { set_disk_fault(:full, optional: true) }
    start([])
    held = "{minutes.format(speed * ticks / 60)} speed=0"
    expect shown_clock() == held

    set_disk_fault(:ok)
    wait(15s)  // A store that opened on a full disk takes about 8 s to try writing again.
    reconnect()
    expect ask("ann", "ADD 20:00 sample") == "OK 1"
    expect ask("ann", "SPEED 60").starts_with("ERR forbidden ")
    instruct(["DELAY 0:30", "REPORT 0:00 idle 900 900"])
    expect shown_clock() == held

    expect ask("ivy", "SKIP 6:00") == "OK"
    wait(3s)
    expect shown_clock() == "6:00 speed=0"
    expect ask("ivy", "SPEED {speed}") == "OK"
    wait(3.5s)
    expect shown_clock() == "{minutes.format(6 * 60 + speed * 3 / 60)} speed={speed}"
  })
}
