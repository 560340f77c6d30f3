// What a rehearsal keeps a record of: the steps that planners add, and the reports that instructors
// file. Both are saved, so a change here has to leave old rehearsals readable.
import ./craft { Action, Levels }
import ./team { Name }

pub type StepId = Int where it >= 1

// A sequence has the number of its first step.
pub data Step { id: StepId, author: Name, action: Action, sequence: StepId? = none }

// A report for a minute that has no step says `idle`.
pub type Outcome = done | failed | idle

// What really happened in one minute, and the levels at its end.
pub data Report { outcome: Outcome, levels: Levels } where levels.are_possible()
