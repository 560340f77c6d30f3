// Runs the mission clock at the speed that the instructor has set. Mission time is whatever has
// been saved, so the machine's date doesn't affect it, and it stands still while the server is down
// or can't save.
import tasks
import server/rules
import ./timeline { database, MissionClock }

pub fn run() {
  var clock = database.state().clock(), next_tick = Clock.monotonic() + 1s, spare_seconds = 0
  while not tasks.is_canceled() {
    latest = database.state().clock()
    if latest != clock {
      // An instructor has set it, so a new second begins, and after a skip a new minute too.
      if latest.now != clock.now { spare_seconds = 0 }
      clock = latest
      next_tick = Clock.monotonic() + 1s
    } else if Clock.monotonic() < next_tick {
      wait_for_setting(clock, next_tick)
    } else {
      seconds = spare_seconds + clock.speed
      if seconds >= 60 { clock = pass(seconds / 60, clock) else continue }
      spare_seconds = seconds % 60

      // Ticks keep to their schedule, so that the time spent saving doesn't slow the clock. But
      // those that were missed aren't made up, since planners would get no warning of the jump.
      next_tick = max(next_tick + 1s, Clock.monotonic())
    }
  }
}

// Returns by the deadline, or as soon as the clock may have been set.
fn wait_for_setting(clock: MissionClock, deadline: MonotonicTime) {
  time_left = max(deadline - Clock.monotonic(), 0s)
  news = database.watch(state => state.clock() != clock) catch e {
    Log.line("can't watch the mission clock: {e}")
    _ = tasks.sleep(time_left)
    return
  }

  _ = news.key.wait_until(time_left, () => news.is_due())
}

// Returns the clock as this tick leaves it, or none if an instructor set it first.
fn pass(minutes: Size, from: MissionClock) -> MissionClock? {
  database.change(rules.no_caller(), (state, _) => state.pass(minutes, from)) catch e {
    Log.line("can't advance the mission clock: {e}")
    from
  }
}
