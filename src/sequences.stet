// Steps that are planned, moved, dropped and sent as one. A sequence holds every minute from its
// first step to its last. Nothing is stored for a wait, which is just the gap between two steps.
import server/store
import ./craft { Action }
import ./forecast { Step, StepId }
import ./minutes { Minute }
import ./refusal { Refusal }
import ./team { Name }

// What a sequence does, and how many minutes after its first step.
pub data Cue { offset: Size, action: Action }

// A sequence as a planner asks for it, before it has a time or any numbers.
pub type Sequence = List<Cue> where is_sequence(it)

fn is_sequence(cues: [Cue]) -> Bool {
  2 <= cues.size <= 20
    and cues[0].offset == 0
    and every i in 1..cues.size { cues[i - 1].offset < cues[i].offset }
}

pub type Plan = store.Table<Minute, Step>

// A sequence that has a step at or before some minute, and goes on at the later minute `next`.
data Unfinished { sequence: StepId, next: Minute }

// No other step is among a sequence's, so only the nearest step on each side has to be looked at.
fn unfinished_at(plan: Plan, at: Minute) -> Unfinished? {
  earlier = try plan.all().through(at).reversed().first()
  sequence = try earlier.value().sequence
  later = try plan.all().after(at).first()
  if later.value().sequence == sequence { Unfinished { sequence, next: later.key() } } else { none }
}

// Returns `at`, or the last minute of a sequence that has begun by then and goes on after it.
pub fn extend_to_end(plan: Plan, at: Minute) -> Minute {
  var end = at
  while unfinished_at(plan, end) is some(unfinished) { end = unfinished.next }
  end
}

// Fails with the earliest of these minutes that has a step, or that a sequence waits in.
pub fn check_free(plan: Plan, first: Minute, last: Minute) {
  if not plan.has(first) and unfinished_at(plan, first) is some(waiting) {
    fail Refusal.held(first, waiting.sequence)
  }

  if plan.all().from(first).first()?.key() is some(at) and at <= last { fail Refusal.taken(at) }
}

pub spec fn is_insertion(
  before: Plan,
  after: Plan,
  first: Minute,
  cues: [Cue],
  id: StepId,
  author: Name,
) -> Bool {
  has_each = every i, cue in cues {
    Minute.of(first + cue.offset) is some(at)
      and before.row(at) is none
      and after.row(at) is some(step)
      and step.id == id + i
      and step.author == author
      and step.action == cue.action
      and step.sequence == id
  }

  has_each and every at: Minute {
    after.row(at) == before.row(at) or any cue in cues { first + cue.offset == at }
  }
}

// Its steps are numbered from `id`, which is also the sequence's number.
pub fn insert(edit plan: Plan, first: Minute, cues: Sequence, id: StepId, author: Name) {
  for i, cue in cues {
    plan.insert(first + cue.offset, Step { id: id + i, author, action: cue.action, sequence: id })
  }
}

// The minutes of the steps that move or are dropped with the one at `at`, itself included, in
// order.
pub fn minutes_with(plan: Plan, at: Minute) -> List<Minute> {
  sequence = plan.get(at)?.sequence else return [at]
  plan.all().keys().filter(minute => plan.get(minute)?.sequence == sequence)
}

pub fn without(plan: Plan, group: [Minute]) -> Plan {
  var rest = copy plan
  for at in group { rest.remove(at) }
  rest
}

// Moves the steps at these minutes by `shift`. They may land on the minutes that they leave.
pub fn shifted(plan: Plan, group: [Minute], shift: Int) -> Plan {
  last = Minute.of(group[group.size - 1] + shift) else fail Refusal.range
  var moved = without(plan, group)
  check_free(moved, group[0] + shift, last)
  for at in group {
    moved.insert(at + shift, plan.get(at) else panic("there's no step to move"))
  }

  moved
}
