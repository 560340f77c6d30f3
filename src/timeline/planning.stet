// The four edits. Each first claims what they all promise, which is in edits.stet. Then it claims
// when it's accepted, and what it does.
part of timeline

// ## Adding a step

// `after` has this step at a minute that was free, and the other steps as they were.
pub spec fn is_addition(
  before: Timeline,
  after: Timeline,
  author: Name,
  at: Minute,
  action: Action,
) -> Bool {
  step = Step { id: before.next_id, author, action }
  before.steps.row(at) is none and every minute: Minute {
    after.steps.row(minute) == if minute == at { some(step) } else { before.steps.row(minute) }
  }
}

// The limit here and in `can_add_sequence` is README.md's. It's written out so that a slip in
// `max_steps` can't change the claims.
pub spec fn Timeline.can_add(self, author: Name, at: Minute, action: Action) -> Bool {
  opaque
  @steps.size() < 2_000 and any edited: Timeline {
    is_addition(self, edited, author, at, action) and @allows(edited)
  }
}

pub fn Timeline.add_step(edit self, author: Name, at: Minute, action: Action) -> StepId {
  claim if succeeds { is_sound_edit(old self, self) } else { identical(self, old self) }
  claim if (old self).is_valid() { succeeds == (old self).can_add(author, at, action) }
  claim if succeeds {
    at > @now + @delay and @steps.row(at) == Step { id: result, author, action }
  }

  claim if succeeds {
    is_addition(old self, self, author, at, action) and @next_id == result + 1
  }

  claim if succeeds { adds_only_safe_steps(old self, self) }

  proof addition_needs_room(self, author, at, action)
  @check_reachable(at)
  sequences.check_free(@steps, at, at)
  if @steps.size() >= max_steps { fail Refusal.full }

  step = Step { id: @next_id, author, action }
  var draft = copy self
  draft.steps.insert(at, step)
  draft.next_id += 1
  @adopt(draft)
  step.id
}

// ## Adding a sequence

// `after` has this sequence, with the next numbers, and the other steps as they were.
pub spec fn is_sequence_addition(
  before: Timeline,
  after: Timeline,
  author: Name,
  at: Minute,
  cues: Sequence,
) -> Bool {
  sequences.is_insertion(before.steps, after.steps, at, cues, before.next_id, author)
}

pub spec fn Timeline.can_add_sequence(self, author: Name, at: Minute, cues: Sequence) -> Bool {
  opaque
  @steps.size() + cues.size <= 2_000 and any edited: Timeline {
    is_sequence_addition(self, edited, author, at, cues) and @allows(edited)
  }
}

// Returns the sequence's number.
pub fn Timeline.add_sequence(edit self, author: Name, at: Minute, cues: Sequence) -> StepId {
  claim if succeeds { is_sound_edit(old self, self) } else { identical(self, old self) }
  claim if (old self).is_valid() { succeeds == (old self).can_add_sequence(author, at, cues) }
  claim if succeeds {
    is_sequence_addition(old self, self, author, at, cues)
      and result == old @next_id
      and @next_id == result + cues.size
  }

  claim if succeeds { adds_only_safe_steps(old self, self) }

  proof sequence_needs_room(self, author, at, cues)
  @check_reachable(at)
  last = Minute.of(at + cues[cues.size - 1].offset) else fail Refusal.range
  sequences.check_free(@steps, at, last)
  if @steps.size() + cues.size > max_steps { fail Refusal.full }

  id = @next_id
  var draft = copy self
  sequences.insert(edit draft.steps, at, cues, id, author)
  draft.next_id += cues.size
  proof sequence_is_orderly(self, draft, author, at, cues)
  proof sequence_has_one_outcome(self, draft, author, at, cues)
  @adopt(draft)
  id
}

// ## What both additions promise

// No new step is in trouble itself, however bad the rest of the plan is.
spec fn adds_only_safe_steps(before: Timeline, after: Timeline) -> Bool {
  if before.has_unique_ids() {
    every at: Minute {
      if after.steps.row(at) is some(step) and step.id >= before.next_id { after.is_safe_at(at) }
    }
  }
}

// So no new step's row shows any trouble.
pub proof fn new_rows_are_safe(before: Timeline, after: Timeline) {
  require before.has_unique_ids(), adds_only_safe_steps(before, after)

  claim every row in after.rows() {
    if row.step is some(step) and step.id >= before.next_id {
      not row.is_below_reserve() and not row.overflows()
    }
  }

  rows_show_trouble(after)
}

// ## Moving

// The step with this number has gone to `to` and taken its sequence along, and the rest are as they
// were.
pub spec fn is_move(before: Timeline, after: Timeline, id: StepId, to: Minute) -> Bool {
  any from: Minute {
    before.steps.row(from)?.id == id
      and sequences.is_shift(before.steps, after.steps, from, to - from)
  }
}

pub spec fn Timeline.can_move(self, id: StepId, to: Minute) -> Bool {
  opaque
  @can_reach(to) and any edited: Timeline { is_move(self, edited, id, to) and @allows(edited) }
}

// The rest of the step's sequence moves with it.
pub fn Timeline.move_step(edit self, id: StepId, to: Minute) {
  claim if succeeds { is_sound_edit(old self, self) } else { identical(self, old self) }
  claim if (old self).is_valid() { succeeds == (old self).can_move(id, to) }
  claim if succeeds { is_move(old self, self, id, to) }

  from = @find_step(id)
  group = sequences.minutes_with(@steps, from)
  @check_reachable(group[0])
  @check_reachable(group[0] + to - from)

  var draft = copy self
  draft.steps = sequences.shifted(@steps, from, group, to - from)
  proof move_is_orderly(self, draft, from, to - from)
  prove changes_only_after(self, draft, min(group[0], group[0] + to - from) - 1)
  proof move_has_one_outcome(self, draft, from, to - from)
  @adopt(draft)
}

// Returns its minute.
fn Timeline.find_step(self, id: StepId) -> Minute {
  claim if succeeds { @steps.row(result)?.id == id }
  claim if fails {
    every at: Minute { @steps.row(at)?.id != id }
  }

  @steps.all().to_list().first_where(((_, step)) => step.id == id)?.0 else fail Refusal.missing(id)
}

// ## Dropping

// The step with this number is gone with its sequence, and the rest are as they were.
pub spec fn is_drop(before: Timeline, after: Timeline, id: StepId) -> Bool {
  any at: Minute {
    before.steps.row(at)?.id == id and sequences.is_removal(before.steps, after.steps, at)
  }
}

pub spec fn Timeline.can_drop(self, id: StepId) -> Bool {
  any at: Minute { @steps.row(at)?.id == id and @can_reach(at) }
}

// Its whole sequence goes too. Steps only use battery and memory up, so this can't make trouble.
pub fn Timeline.drop_step(edit self, id: StepId) {
  claim if succeeds { is_sound_edit(old self, self) } else { identical(self, old self) }
  claim if (old self).is_valid() { succeeds == (old self).can_drop(id) }
  claim if succeeds { is_drop(old self, self, id) }

  at = @find_step(id)
  group = sequences.minutes_with(@steps, at)
  @check_reachable(group[0])
  @steps = sequences.without(@steps, group)
  proof drop_is_orderly(old self, self, at)
  proof fewer_steps_make_no_trouble(old self, old self, self)
}
