// The four edits: adding a step, adding a sequence, moving and dropping.
part of timeline

pub spec fn differs_only_in_plan(a: Timeline, b: Timeline) -> Bool {
  identical(a, Timeline { ..b, steps: a.steps, next_id: a.next_id })
}

// `after` has this step at a minute that was free, and the other steps as they were.
pub spec fn is_addition(
  before: Timeline,
  after: Timeline,
  author: Name,
  at: Minute,
  action: Action,
) -> Bool {
  step = Step { id: before.next_id, author, action }
  before.steps.row(at) is none and every minute: Minute {
    after.steps.row(minute) == if minute == at { some(step) } else { before.steps.row(minute) }
  }
}

// `after` has this sequence, with the next numbers, and the other steps as they were.
pub spec fn is_sequence_addition(
  before: Timeline,
  after: Timeline,
  author: Name,
  at: Minute,
  cues: Sequence,
) -> Bool {
  sequences.is_insertion(before.steps, after.steps, at, cues, before.next_id, author)
}

// The step with this number has gone to `to` and taken its sequence along, and the rest are as they
// were.
pub spec fn is_move(before: Timeline, after: Timeline, id: StepId, to: Minute) -> Bool {
  any from: Minute {
    before.steps.row(from)?.id == id
      and sequences.is_shift(before.steps, after.steps, from, to - from)
  }
}

// The step with this number is gone with its sequence, and the rest are as they were.
pub spec fn is_drop(before: Timeline, after: Timeline, id: StepId) -> Bool {
  any at: Minute {
    before.steps.row(at)?.id == id and sequences.is_removal(before.steps, after.steps, at)
  }
}

pub spec fn changes_only_after(before: Timeline, after: Timeline, sent_through: Int) -> Bool {
  every at: Minute {
    at > sent_through or after.steps.row(at) == before.steps.row(at)
  }
}

// The plan differs only at minutes that a command can reach, splits no sequence, and makes no
// trouble.
spec fn Timeline.allows(self, edited: Timeline) -> Bool {
  is_in_time = every at: Minute { @can_reach(at) or edited.steps.row(at) == @steps.row(at) }
  differs_only_in_plan(edited, self)
    and is_in_time
    and sequences.splits_none(edited.steps)
    and makes_no_trouble(self, edited)
}

// The limit here and in `can_add_sequence` is README.md's. It's written out so that a slip in
// `max_steps` can't change the claims.
pub spec fn Timeline.can_add(self, author: Name, at: Minute, action: Action) -> Bool {
  opaque
  @steps.size() < 2_000 and any edited: Timeline {
    is_addition(self, edited, author, at, action) and @allows(edited)
  }
}

pub spec fn Timeline.can_add_sequence(self, author: Name, at: Minute, cues: Sequence) -> Bool {
  opaque
  @steps.size() + cues.size <= 2_000 and any edited: Timeline {
    is_sequence_addition(self, edited, author, at, cues) and @allows(edited)
  }
}

pub spec fn Timeline.can_move(self, id: StepId, to: Minute) -> Bool {
  opaque
  @can_reach(to) and any edited: Timeline { is_move(self, edited, id, to) and @allows(edited) }
}

pub spec fn Timeline.can_drop(self, id: StepId) -> Bool {
  any at: Minute { @steps.row(at)?.id == id and @can_reach(at) }
}

fn Timeline.check_reachable(self, at: Int) {
  if at <= @sent_through() { fail Refusal.too_late(@sent_through()) }
}

pub fn Timeline.add_step(edit self, author: Name, at: Minute, action: Action) -> StepId {
  claim if (old self).is_valid() { succeeds == (old self).can_add(author, at, action) }
  claim if succeeds {
    at > @now + @delay and @steps.row(at) == Step { id: result, author, action }
  }

  claim if succeeds {
    is_addition(old self, self, author, at, action) and @next_id == result + 1
  }

  claim forecast.is_no_worse((old self).rows(), @rows())
  claim if forecast.is_safe((old self).rows()) { forecast.is_safe(@rows()) }
  claim if succeeds {
    is_orderly(old self, self) and changes_only_after(old self, self, (old self).sent_through())
  }

  claim if fails { identical(self, old self) }

  // The new step is never in trouble itself, however bad the rest of the plan is.
  claim if succeeds and (old self).has_unique_ids() {
    every row in @rows() {
      if row.at == at { not row.is_below_reserve() and not row.overflows() }
    }
  }

  proof addition_needs_room(self, author, at, action)
  @check_reachable(at)
  sequences.check_free(@steps, at, at)
  if @steps.size() >= max_steps { fail Refusal.full }

  step = Step { id: @next_id, author, action }
  var draft = copy self
  draft.steps.insert(at, step)
  draft.next_id += 1
  @adopt(draft)
  step.id
}

// Returns the sequence's number.
pub fn Timeline.add_sequence(edit self, author: Name, at: Minute, cues: Sequence) -> StepId {
  claim if (old self).is_valid() { succeeds == (old self).can_add_sequence(author, at, cues) }
  claim if succeeds {
    is_sequence_addition(old self, self, author, at, cues)
      and result == old @next_id
      and @next_id == result + cues.size
  }

  claim forecast.is_no_worse((old self).rows(), @rows())
  claim if forecast.is_safe((old self).rows()) { forecast.is_safe(@rows()) }
  claim if succeeds {
    is_orderly(old self, self) and changes_only_after(old self, self, (old self).sent_through())
  }

  claim if fails { identical(self, old self) }

  // None of the new steps is in trouble itself, however bad the rest of the plan is.
  claim if succeeds and (old self).has_unique_ids() {
    every minute: Minute {
      if @steps.row(minute) is some(step) and step.id >= result { @is_safe_at(minute) }
    }
  }

  proof sequence_needs_room(self, author, at, cues)
  @check_reachable(at)
  last = Minute.of(at + cues[cues.size - 1].offset) else fail Refusal.range
  sequences.check_free(@steps, at, last)
  if @steps.size() + cues.size > max_steps { fail Refusal.full }

  id = @next_id
  var draft = copy self
  sequences.insert(edit draft.steps, at, cues, id, author)
  draft.next_id += cues.size
  proof sequence_is_orderly(self, draft, author, at, cues)
  proof sequence_has_one_outcome(self, draft, author, at, cues)
  @adopt(draft)
  id
}

// The rest of the step's sequence moves with it.
pub fn Timeline.move_step(edit self, id: StepId, to: Minute) {
  claim if (old self).is_valid() { succeeds == (old self).can_move(id, to) }
  claim if succeeds { is_move(old self, self, id, to) }
  claim forecast.is_no_worse((old self).rows(), @rows())
  claim if forecast.is_safe((old self).rows()) { forecast.is_safe(@rows()) }
  claim if succeeds {
    is_orderly(old self, self) and changes_only_after(old self, self, (old self).sent_through())
  }

  claim if fails { identical(self, old self) }

  from = @find_step(id)
  group = sequences.minutes_with(@steps, from)
  @check_reachable(group[0])
  @check_reachable(group[0] + to - from)

  var draft = copy self
  draft.steps = sequences.shifted(@steps, from, group, to - from)
  proof move_is_orderly(self, draft, from, to - from)
  prove changes_only_after(self, draft, min(group[0], group[0] + to - from) - 1)
  proof move_has_one_outcome(self, draft, from, to - from)
  @adopt(draft)
}

// Its whole sequence goes too. Steps only use battery and memory up, so this can't make trouble.
pub fn Timeline.drop_step(edit self, id: StepId) {
  claim if (old self).is_valid() { succeeds == (old self).can_drop(id) }
  claim if succeeds { is_drop(old self, self, id) }
  claim makes_no_trouble(old self, self) by {
    fewer_steps_make_no_trouble(old self, old self, self)
  }

  claim if succeeds {
    is_orderly(old self, self) and changes_only_after(old self, self, (old self).sent_through())
  }

  claim if fails { identical(self, old self) }

  at = @find_step(id)
  group = sequences.minutes_with(@steps, at)
  @check_reachable(group[0])
  @steps = sequences.without(@steps, group)
  proof drop_is_orderly(old self, self, at)
}

// Returns its minute.
fn Timeline.find_step(self, id: StepId) -> Minute {
  claim if succeeds { @steps.row(result)?.id == id }
  claim if fails {
    every at: Minute { @steps.row(at)?.id != id }
  }

  @steps.all().to_list().first_where(((_, step)) => step.id == id)?.0 else fail Refusal.missing(id)
}

// Takes on an edited plan, unless it makes new trouble.
fn Timeline.adopt(edit self, take draft: Timeline) {
  claim identical(self, if succeeds { old draft } else { old self })
  claim if succeeds { makes_no_trouble(old self, self) }
  claim forecast.is_no_worse((old self).rows(), @rows())
  claim if forecast.is_safe((old self).rows()) { forecast.is_safe(@rows()) }

  // It only refuses if no plan with the draft's steps would do.
  claim every edited: Timeline {
    if fails and (old self).has_unique_ids() and has_no_more_steps(draft, edited) {
      not makes_no_trouble(old self, edited)
    }
  } by {
    fewer_steps_make_no_trouble(old self, edited, draft)
  }

  proof forecasts_decide_trouble(self, draft)
  proof rows_repeat_no_step(self)
  forecast.check_no_new_trouble(@rows(), draft.rows())
  self = draft
}
