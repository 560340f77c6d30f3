// Running, holding and skipping the mission clock. restarts.tests has what a restart does to it.
import random
import sim
import server/scenarios { set_disk_fault, wait }
import ../minutes
import ./helpers {
  ask, everyone, instruct, race_instructors, shown_clock, updates, whole_timeline, with_server,
}

with scenarios

test "as the clock runs, consoles see a step become sent" {
  with_server(() => {
    expect ask("ann", "ADD 0:21 sample") == "OK 1"
    expect ask("ann", "SPEED 1") == "ERR forbidden that command is for instructors"
    expect ask("ivy", "SPEED 1") == "OK"
    wait(55s)
    expect shown_clock() == "0:00 speed=1"
    _ = updates("bo")

    wait(10s)
    expect updates("bo") == [
      "AT 0:21 sent step=1 by=ann action=sample predicted battery=750 free=1600",
      "NOW 0:01 speed=1 delay=0:20 sent-through=0:21 predicted battery=1000 free=2000",
    ]
  })
}

test "a new speed doesn't apply to the time before it was set" {
  with_server(() => {
    expect ask("ann", "ADD 1:00 sample") == "OK 1"
    wait(100ms * each(0..10))

    // The clock runs for a fifth of a second, which is worth 12 minutes.
    expect ask("ivy", "SPEED 3600") == "OK"
    wait(100ms)
    expect ask("ivy", "SPEED 0") == "OK"
    expect ask("ann", "DROP 1") == "OK"
  })
}

test "the minute that the clock is skipped to lasts a whole minute" {
  with_server(() => {
    expect ask("ann", "ADD 1:21 sample") == "OK 1"
    expect ask("ivy", "SPEED 1") == "OK"
    wait(57s)
    instruct(["SPEED {each(0, 1)}", "SKIP 1:00", "SPEED 1"])
    wait(59s)
    expect ask("ann", "MOVE 1 1:21") == "OK"
    wait(2s)
    expect ask("ann", "DROP 1").starts_with("ERR too-late")
  })
}

test "the clock stops at the last minute, and then it's too late for any step" {
  with_server(() => {
    instruct(["SKIP 9999:58", "SPEED 3600"])
    wait(1.5s)
    for name in everyone {
      expect updates(name, patience: 1ms).last()
        == "NOW 9999:59 speed=0 delay=0:20 sent-through=10000:19 predicted battery=1000 free=2000"
    }

    expect ask("ann", "ADD 9999:59 turn 3")
      == "ERR too-late commands have already left for every minute through 10000:19"
  })
}

// ## Against a perfect clock

// The simulated network and disk take about half of this to carry out a command.
const latency = 20ms

// A perfect clock, which is given the same settings as the server's.
data Stopwatch {
  read_at: MonotonicTime,
  time: Duration = 0s,
  speed: Int = 0,
  allowed_loss: Duration = 0s,  // The server may lose a real second at each change of speed.
  allowed_gain: Duration = 0s,  // It keeps its old speed until the command has landed.
}

fn Stopwatch.catch_up(edit self) {
  @time += (Clock.monotonic() - @read_at) * @speed
  @read_at = Clock.monotonic()
}

type Turn = set_speed | skip | long_wait | short_wait

const turn_odds: List<Turn> = [:set_speed, :set_speed, :skip, :long_wait, :short_wait, :short_wait]

fn Stopwatch.try_something(edit self, edit rng: random.Rng) {
  @catch_up()
  match turn_odds[rng.below(turn_odds.size)] {
    :set_speed => {
      @allowed_loss += 1s * @speed
      @allowed_gain += latency * @speed
      @speed = [0, 1, 1 + rng.below(120), 1 + rng.below(3_600)][rng.below(4)]
      @allowed_loss += latency * @speed
      expect ask("ivy", "SPEED {@speed}") == "OK"
    }
    :skip => {
      to = (@time + @allowed_gain + latency * @speed).seconds() / 60 + 1 + rng.below(90)
      @time = 1m * to
      @allowed_loss = latency * @speed
      @allowed_gain = 0s
      expect ask("ivy", "SKIP {to / 60}:{(to % 60).zero_pad(2)}") == "OK"
    }
    :long_wait => wait(1ms * rng.below(70_000))
    :short_wait => wait(1ms * rng.below(2_000))
  }
}

test "however the clock is set, it's never ahead of a perfect one, and keeps up" (seed: u64) {
  with_server(() => {
    var rng = random.new(seed), perfect = Stopwatch { read_at: Clock.monotonic() }
    for _ in 0..20 {
      perfect.try_something(edit rng)
      perfect.catch_up()
      shown = 1m * (minutes.parse(shown_clock().cut(' ').0) else panic("that isn't a time"))

      // It shows whole minutes, and moves once a second.
      expect shown + 1m + 1s * perfect.speed > perfect.time - perfect.allowed_loss

      perfect.catch_up()  // Reading the server's clock took a moment.
      expect shown <= perfect.time + perfect.allowed_gain
    }
  })
}

// ## Races

test "however SPEED 0 races a tick, the clock stays where consoles first see it held" {
  with_server(() => {
    expect ask("ivy", "SPEED 3600") == "OK"
    _ = updates("bo")

    // Each save takes long enough that the next tick is due when it ends.
    set_disk_fault(:slow(1s))
    simulate(only: [], () => {
      wait(Duration.from_ms(Sim.below(3_000)))
      expect ask("ivy", "SPEED 0") == "OK"
    })

    set_disk_fault(:ok)
    wait(10s)
    expect updates("bo").filter(line => line.contains("speed=0")) == whole_timeline()
  })
}

test "however a SKIP races a tick, the clock goes on from there a second later" {
  with_server(() => {
    expect ask("ivy", "SPEED 3600") == "OK"
    set_disk_fault(:slow(1s))
    simulate(only: [], () => {
      wait(Duration.from_ms(Sim.below(3_000)))
      expect ask("ivy", "SKIP 100:00") == "OK"
    })

    // The tick takes a second to save, so one that was counted too soon would show by then.
    wait(1.5s)
    expect shown_clock() == "100:00 speed=3600"
    set_disk_fault(:ok)
    wait(5s)
    expect not shown_clock().starts_with("100:00 ")
  })
}

test "when two instructors skip at once, the clock ends at the later time" {
  with_server(() => {
    (nearer, further) = race_instructors("SKIP 0:10", "SKIP 0:30")
    expect nearer == "OK" or nearer == "ERR past the clock is already at 0:30"
    expect further == "OK" and shown_clock() == "0:30 speed=0"
  })
}

// ## A slow or failing disk

test "the clock keeps its speed, though each save takes part of a second" {
  with_server(() => {
    (speed, expected) = each((7, "0:14"), (90, "3:00"), (3600, "120:00"))
    expect ask("ivy", "SPEED {speed}") == "OK"
    set_disk_fault(:slow(100ms))  // This delays each sync, and the store may make several in a row.
    wait(110s)
    set_disk_fault(:ok)
    wait(10s)
    expect shown_clock() == "{expected} speed={speed}"
  })
}

test "the ticks that a slow disk held up aren't made up later, at another speed" {
  with_server(() => {
    expect ask("ann", "ADD 12:00 sample") == "OK 1"
    expect ask("ivy", "SPEED 60") == "OK"
    set_disk_fault(:slow(each(2s, 5s)))
    wait(60s)
    set_disk_fault(:ok)

    // Less than an hour has passed, and each second is now worth another.
    expect ask("ivy", "SPEED 3600") == "OK"
    wait(8s)
    expect ask("ann", "MOVE 1 12:01") == "OK"
    wait(10s)
    expect ask("ann", "DROP 1").starts_with("ERR too-late")
  })
}

test "while the disk is full, nothing unsaved is shown and the clock stands still" {
  with_server(() => {
    expect ask("ivy", "SPEED 6") == "OK"
    before = whole_timeline()
    set_disk_fault(:full)
    expect ask("ann", "ADD 1:00 sample").starts_with("ERR unsaved")
    wait(25s)
    expect whole_timeline() == before

    set_disk_fault(:ok)
    expect ask("ann", "ADD 1:00 sample") == "OK 1"
    wait(10s)
    expect shown_clock() == "0:01 speed=6"
  })
}

test "a disk that fails and recovers, with no restart, leaves the speed alone" {
  with_server(() => {
    expect ask("ivy", "SPEED 60") == "OK"
    set_disk_fault(each(:full, :error))
    wait(5s)
    expect ask("ivy", "SPEED {each(0, 3600)}").starts_with("ERR unsaved ")
    expect shown_clock() == "0:00 speed=60"

    set_disk_fault(:ok)
    wait(10.5s)
    expect shown_clock() == "0:10 speed=60"
  })
}
