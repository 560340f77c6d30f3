// The state of a rehearsal, and how far its commands and reports have traveled. All of it is saved
// except the speed. Every change to it is a method in one of the parts in timeline/. None of them
// does any input or output, so each is one change for the store to save.
part timeline/clock
part timeline/delay
part timeline/edits
part timeline/planning
part timeline/reports
part timeline/rows
part timeline/rules
part budget, proofs/timeline

import server/saved_state
import server/store
import ./craft { Action }
import ./forecast { Entry, Row }
import ./minutes { Minute }
import ./records { Report, Step, StepId }
import ./refusal { Refusal }
import ./sequences { Sequence }
import ./team { Name }

const max_steps = 2_000

// Once there are this many reports, only a step's can be added, and each step has at most one.
const idle_cutoff = 4_000
const max_reports = idle_cutoff + max_steps

pub type Delay = Minute where it >= 1

// How many mission seconds pass in a real one. At 0, the clock is held.
pub type Speed = Int where 0 <= it <= 3_600

pub type Timeline {
  pub readonly now: Minute = 0,
  pub readonly delay: Delay = 20,  // How long light takes, one way.
  pub readonly steps: store.Table<Minute, Step> = store.Table(max_rows: max_steps),
  // These are private, since they include the reports that are still on their way.
  reports: store.Table<Minute, Report> = store.Table(max_rows: max_reports),
  next_id: StepId = 1,
  pub readonly revision: Size = 0,  // This counts the saved changes, so consoles can wait for one.
  // The speed isn't saved, so the server always starts with the clock held, even if it can't write.
  // Only a table can be unsaved, and this one has at most one row.
  speed_setting: store.Table<Int, Speed, store.Unsaved> = store.Table(),
}

pub Timeline is store.Tables {
  may edit

  // Earlier builds saved the speed in a field of this name. Without this line, the rehearsals that
  // they saved wouldn't open.
  removed = ["speed"]
}

pub const database = saved_state.Database<Timeline>.new()

// ## What has been sent

// A command could still get there in time, and no sequence that has left holds it.
pub spec fn Timeline.can_reach(self, at: Int) -> Bool {
  at - @now > @delay and sequences.none_spans(@steps, @now + @delay, at)
}

// The last minute that a command can no longer reach. Part of the current minute has gone, so a
// command that left now would arrive just after this one had begun. A sequence leaves as one
// message, so its first step takes the rest with it.
pub fn Timeline.sent_through(self) -> Int {
  claim result >= @now + @delay
  claim if sequences.splits_none(@steps) {
    every minute: Minute { @can_reach(minute) == (minute > result) }
  }

  at = Minute.of(@now + @delay) else return @now + @delay
  sequences.extend_to_end(@steps, at)
}

// ## What has been confirmed

// When a report that the spacecraft sent at this minute reaches the ground.
fn Timeline.arrival_of(self, at: Minute) -> Int { at + @delay }

spec fn Timeline.has_heard_of(self, at: Minute) -> Bool {
  @reports.row(at) is not none and @now - at >= @delay
}

fn Timeline.arrived_report(self, at: Minute) -> Report? {
  if @arrival_of(at) <= @now { @reports.get(at) } else { none }
}
