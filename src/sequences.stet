// Steps that are planned, moved, dropped and sent as one. A sequence holds every minute from its
// first step to its last. Nothing is stored for a wait, which is just the gap between two steps.
part proofs/sequences

import server/store
import ./craft { Action }
import ./minutes { Minute }
import ./records { Step, StepId }
import ./refusal { Refusal }
import ./team { Name }

// What a sequence does, and how many minutes after its first step.
pub data Cue { offset: Size, action: Action }

// A sequence as a planner asks for it, before it has a time or any numbers.
pub type Sequence = List<Cue> where is_sequence(it)

fn is_sequence(cues: [Cue]) -> Bool {
  2 <= cues.size <= 20
    and cues[0].offset == 0
    and every i in 1..cues.size { cues[i - 1].offset < cues[i].offset }
}

// The steps of a timeline, by their minutes.
pub type Plan = store.Table<Minute, Step>

// Both minutes have a step of the same sequence.
pub spec fn are_linked(plan: Plan, a: Minute, b: Minute) -> Bool {
  plan.row(a)?.sequence is some(sequence) and plan.row(b)?.sequence == sequence
}

// No sequence has another step among its own.
pub spec fn splits_none(plan: Plan) -> Bool {
  opaque
  every a: Minute {
    every b: Minute {
      every at: Minute {
        if are_linked(plan, a, b) and a < at < b and plan.row(at) is not none {
          are_linked(plan, a, at)
        }
      }
    }
  }
}

// No sequence has one step at or before `reach`, and another at or after `at`.
pub spec fn none_spans(plan: Plan, reach: Int, at: Int) -> Bool {
  every a: Minute {
    every b: Minute {
      if are_linked(plan, a, b) { a > reach or b < at }
    }
  }
}

// A step that's still planned has the rest of its sequence with it, in the same order and spacing.
pub spec fn keeps_each_whole(before: Plan, after: Plan) -> Bool {
  opaque
  every a: Minute {
    every b: Minute {
      every to: Minute {
        if are_linked(before, a, b) and after.row(to) == before.row(a) {
          Minute.of(to + b - a) is some(at) and after.row(at) == before.row(b)
        }
      }
    }
  }
}

// ## The minutes that a sequence holds

// A sequence that has a step at or before some minute, and goes on at the later minute `next`.
data Unfinished { sequence: StepId, next: Minute }

// No other step is among a sequence's, so only the nearest step on each side has to be looked at.
fn unfinished_at(plan: Plan, at: Minute) -> Unfinished? {
  claim if result is some(found) {
    found.next > at
      and plan.row(found.next)?.sequence == found.sequence
      and any earlier: Minute { earlier <= at and are_linked(plan, earlier, found.next) }
  }

  claim if result is none and splits_none(plan) { none_spans(plan, at, at + 1) }

  earlier = try latest_by(plan, at)
  sequence = try plan.get(earlier)?.sequence
  next = try first_after(plan, at)
  if plan.get(next)?.sequence == sequence { Unfinished { sequence, next } } else { none }
}

pub fn latest_by(plan: Plan, at: Minute) -> Minute? {
  claim if result is some(found) { found <= at and plan.row(found) is not none }
  claim every other: Minute {
    if other <= at and plan.row(other) is not none { result is some(found) and found >= other }
  }

  plan.all().through(at).reversed().first()?.key()
}

fn first_after(plan: Plan, at: Minute) -> Minute? {
  claim if result is some(found) { found > at and plan.row(found) is not none }
  claim every other: Minute {
    if other > at and plan.row(other) is not none { result is some(found) and found <= other }
  }

  plan.all().after(at).first()?.key()
}

// Returns `at`, or the last minute of a sequence that has begun by then and goes on after it.
pub fn extend_to_end(plan: Plan, at: Minute) -> Minute {
  claim result >= at
  claim if splits_none(plan) { none_spans(plan, result, result + 1) }
  claim if splits_none(plan) { result == at or not none_spans(plan, at, result) }

  var end = at
  while unfinished_at(plan, end) is some(unfinished) { end = unfinished.next }
  end
}

pub spec fn has_no_step(plan: Plan, first: Int, last: Int) -> Bool {
  every at: Minute {
    if first <= at <= last { plan.row(at) is none }
  }
}

pub spec fn is_free(plan: Plan, first: Int, last: Int) -> Bool {
  has_no_step(plan, first, last) and none_spans(plan, first, last)
}

// Fails with the earliest of these minutes that has a step, or that a sequence waits in.
pub fn check_free(plan: Plan, first: Minute, last: Minute) {
  require first <= last

  claim if succeeds { has_no_step(plan, first, last) }
  claim if splits_none(plan) { succeeds == is_free(plan, first, last) }

  if plan.has(first) { fail Refusal.taken(first) }
  if unfinished_at(plan, first) is some(around) { fail Refusal.waiting(first, around.sequence) }
  if first_after(plan, first) is some(at) and at <= last { fail Refusal.taken(at) }
}

// ## Adding

// `after` has these steps at minutes that were free, and the other steps as they were.
pub spec fn is_insertion(
  before: Plan,
  after: Plan,
  first: Minute,
  cues: [Cue],
  id: StepId,
  author: Name,
) -> Bool {
  opaque
  has_each = every i, cue in cues {
    Minute.of(first + cue.offset) is some(at)
      and before.row(at) is none
      and after.row(at) is some(step)
      and step.id == id + i
      and step.author == author
      and step.action == cue.action
      and step.sequence == id
  }

  has_each and every at: Minute {
    after.row(at) == before.row(at) or any cue in cues { first + cue.offset == at }
  }
}

// Its steps are numbered from `id`, which is also the sequence's number.
pub fn insert(edit plan: Plan, first: Minute, cues: Sequence, id: StepId, author: Name) {
  claim is_insertion(old plan, plan, first, cues, id, author)

  for i, cue in cues {
    plan.insert(first + cue.offset, Step { id: id + i, author, action: cue.action, sequence: id })
  }
}

// ## Moving and dropping

// The step at `other` is the one at `at`, or in its sequence.
pub spec fn goes_with(plan: Plan, at: Minute, other: Minute) -> Bool {
  other == at or are_linked(plan, at, other)
}

pub spec fn lists_group(plan: Plan, at: Minute, group: [Minute]) -> Bool {
  plan.row(at) is not none
    and group.size > 0
    and (every i in 1..group.size { group[i - 1] < group[i] })
    and every other: Minute { group.has(other) == goes_with(plan, at, other) }
}

// The step at `at` is gone with its whole sequence, and the rest are as they were.
pub spec fn is_removal(before: Plan, after: Plan, at: Minute) -> Bool {
  every minute: Minute {
    after.row(minute) == if goes_with(before, at, minute) { none } else { before.row(minute) }
  }
}

// The step at `at` and its whole sequence have each moved by `shift`, to a minute that no other
// step had. The rest are as they were.
pub spec fn is_shift(before: Plan, after: Plan, at: Minute, shift: Int) -> Bool {
  opaque
  has_each = every from: Minute {
    if goes_with(before, at, from) {
      Minute.of(from + shift) is some(to)
        and after.row(to) == before.row(from)
        and (before.row(to) is none or goes_with(before, at, to))
    }
  }

  has_each and every minute: Minute {
    (Minute.of(minute - shift) is some(from) and goes_with(before, at, from))
      or after.row(minute) == if goes_with(before, at, minute) { none } else { before.row(minute) }
  }
}

// The minutes of the steps that move or are dropped with the one at `at`, itself included, in
// order.
pub fn minutes_with(plan: Plan, at: Minute) -> List<Minute> {
  claim if plan.row(at) is not none { lists_group(plan, at, result) }

  sequence = plan.get(at)?.sequence else return [at]
  plan.all().keys().filter(minute => plan.get(minute)?.sequence == sequence)
}

pub fn without(plan: Plan, group: [Minute]) -> Plan {
  claim every at: Minute {
    result.row(at) == if group.has(at) { none } else { plan.row(at) }
  }

  var rest = copy plan
  for at in group { rest.remove(at) }
  rest
}

// Moves the step at `from` and its group by `shift`. They may land on the minutes that they leave.
pub fn shifted(plan: Plan, from: Minute, group: [Minute], shift: Int) -> Plan {
  proved require lists_group(plan, from, group), group[0] + shift >= 0

  claim if succeeds { is_shift(plan, result, from, shift) }
  claim if succeeds and splits_none(plan) { splits_none(result) }

  // It only refuses a move that would split a sequence, or that no plan has room for.
  claim every other: Plan {
    if fails and splits_none(plan) and is_shift(plan, other, from, shift) { not splits_none(other) }
  }

  last = Minute.of(group[group.size - 1] + shift) else fail Refusal.range
  var moved = without(plan, group)
  spec rest = moved
  prove every other: Plan {
    if splits_none(plan) and is_shift(plan, other, from, shift) {
      splits_none(rest) and splits_none(other) == is_free(rest, group[0] + shift, last)
    }
  } by {
    shift_splits_unless_free(plan, rest, other, from, group, shift)
  }

  check_free(moved, group[0] + shift, last)
  for i, at in group {
    invariant every j in 0..i {
      Minute.of(group[j] + shift) is some(to) and moved.row(to) == plan.row(group[j])
    }

    invariant every minute: Minute {
      moved.row(minute) == rest.row(minute) or any j in 0..i { group[j] + shift == minute }
    }

    moved.insert(at + shift, plan.get(at) else panic("there's no step to move"))
  }

  prove is_shift(plan, moved, from, shift)
  moved
}
