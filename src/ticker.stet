// Runs the mission clock at the speed that the instructor has set. Mission time is whatever has
// been saved, so the machine's date doesn't affect it, and it stands still while the server is down
// or can't save.
import tasks
import server/rules
import ./timeline { database, Speed }

pub fn run() {
  var next_tick = Clock.monotonic(), spare_seconds = 0
  loop {
    // Ticks are scheduled from the first one, so that the time spent saving doesn't slow the clock.
    // But those that were missed aren't made up, since they would count at whatever speed came
    // next.
    next_tick = max(next_tick + 1s, Clock.monotonic())
    if tasks.sleep(max(next_tick - Clock.monotonic(), 0s)) is not :woke { return }

    speed = database.state().speed
    seconds = spare_seconds + speed
    spare_seconds = seconds % 60
    if seconds >= 60 { pass(seconds / 60, speed) }
  }
}

fn pass(minutes: Size, speed: Speed) {
  database.change(rules.no_caller(), (state, _) => state.pass(minutes, speed)) catch e {
    Log.line("can't advance the mission clock: {e}")
  }
}
