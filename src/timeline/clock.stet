// Setting the mission clock, and moving it on. ticker.stet decides when a tick is due.
part of timeline

// The key of the only row in `speed_setting`.
const speed_key = 0

pub data MissionClock { now: Minute, speed: Speed }

pub fn Timeline.speed(self) -> Speed { @speed_setting.get(speed_key) else 0 }

pub fn Timeline.clock(self) -> MissionClock { MissionClock { now: @now, speed: @speed() } }

pub fn Timeline.set_speed(edit self, speed: Speed) {
  claim @speed() == speed
  claim identical(self, Timeline { ..old self, speed_setting: @speed_setting })

  @speed_setting.put(speed_key, speed)
}

pub fn Timeline.skip_to(edit self, minute: Minute) {
  claim succeeds == (minute >= old @now)
  claim identical(self, if succeeds { Timeline { ..old self, now: minute } } else { old self })

  if minute < @now { fail Refusal.past(@now) }
  @now = minute
}

// Adds minutes that were counted from `from`, and returns the new clock. They don't count if an
// instructor has set the clock since. It's held when it reaches the last minute.
pub fn Timeline.pass(edit self, elapsed: Size, from: MissionClock) -> MissionClock? {
  claim if from.speed > 0 and old @now == from.now and (old self).speed() == from.speed {
    now = min(from.now + elapsed, minutes.last_minute)
    speed = if now == minutes.last_minute { 0 } else { from.speed }
    identical(self, Timeline { ..old self, now, speed_setting: @speed_setting })
      and @speed() == speed
      and result == MissionClock { now, speed }
  } else {
    identical(self, old self) and result is none
  }

  if @speed() == 0 or @clock() != from { return none }
  @now = min(@now + elapsed, minutes.last_minute)
  if @now == minutes.last_minute { @set_speed(0) }
  @clock()
}
