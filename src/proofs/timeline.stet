// The lemmas that the timeline's claims rest on.
part of timeline

// A forecast jumps over the quiet minutes between two rows, and gets the same levels.
proof fn quiet_minutes_add_up(state: Timeline, from: Minute, to: Minute) {
  require from <= to
  require every at: Minute {
    if from < at <= to { not state.is_busy(at) }
  }

  decreases to - from

  claim state.budget(to).battery == min(
    state.budget(from).battery + (to - from) * craft.charge_per_minute,
    craft.battery_capacity,
  )
  claim state.budget(to).free_memory == min(
    state.budget(from).free_memory + (to - from) * craft.downlink_per_minute,
    craft.memory_capacity,
  )

  if from < to { quiet_minutes_add_up(state, from, to - 1) }
}

proof fn starts_full(state: Timeline, to: Minute) {
  require every at: Minute {
    if at <= to { not state.is_busy(at) }
  }

  claim state.budget(to).matches(craft.starting_levels)

  if to > 0 { starts_full(state, to - 1) }
}

// What `Timeline.rows` claims of its result, apart from the minute-by-minute levels.
spec fn Timeline.is_listed_by(self, rows: [Row]) -> Bool {
  (every i in 0..rows.size {
    every j in i + 1..rows.size { rows[i].at < rows[j].at }
  })
    and (every at: Minute {
      if @is_busy(at) {
        any row in rows { row.at == at }
      }
    })
    and (every row in rows {
      row.step == @steps.row(row.at) and match row.status {
        :confirmed(report) => @has_heard_of(row.at) and @reports.row(row.at) == report
        :sent(_) | :editable(_) => not @has_heard_of(row.at)
      }
    })
    and forecast.follows_budget(rows)
}

proof fn row_matches_budget(state: Timeline, rows: [Row], i: Int) {
  require state.is_listed_by(rows), 0 <= i < rows.size

  claim state.budget(rows[i].at).matches(rows[i].levels())

  if i > 0 {
    row_matches_budget(state, rows, i - 1)
    quiet_minutes_add_up(state, rows[i - 1].at, rows[i].at - 1)
  } else if rows[0].at > 0 {
    starts_full(state, rows[0].at - 1)
  }
}

proof fn quiet_until_now(state: Timeline, rows: [Row]) {
  require state.is_listed_by(rows)

  claim state.budget(state.now).matches(forecast.levels_now(rows, state.now))

  if rows.find_last_where(row => row.at <= state.now) is some(i) {
    row_matches_budget(state, rows, i)
    quiet_minutes_add_up(state, rows[i].at, state.now)
  } else {
    starts_full(state, state.now)  // Nothing has happened yet.
  }
}

spec fn shows_trouble(rows: [Row], state: Timeline) -> Bool {
  opaque
  shows_all = every at: Minute {
    state.is_safe_at(at) or any row in rows { row.at == at }
  }

  shows_all and every row in rows {
    battery = if row.is_below_reserve() { 300 - row.levels().battery } else { 0 }
    memory = if row.overflows() { -row.levels().free_memory } else { 0 }
    row.step == state.steps.row(row.at)
      and state.battery_shortfall(row.at) == battery
      and state.memory_shortfall(row.at) == memory
  }
}

proof fn rows_show_trouble(state: Timeline) {
  claim shows_trouble(state.rows(), state)

  levels_match_budget(state)
}

// Comparing two forecasts finds just the trouble that the budget does.
proof fn rows_decide_trouble(before: Timeline, after: Timeline, old_rows: [Row], new_rows: [Row]) {
  require shows_trouble(old_rows, before), shows_trouble(new_rows, after)

  claim forecast.is_no_worse(old_rows, new_rows) == makes_no_trouble(before, after)
}

proof fn forecasts_decide_trouble(before: Timeline, after: Timeline) {
  claim forecast.is_no_worse(before.rows(), after.rows()) == makes_no_trouble(before, after)

  if before.rows() returns old_rows and after.rows() returns new_rows {
    rows_show_trouble(before)
    rows_show_trouble(after)  // The next lemma needs this of both forecasts.
    rows_decide_trouble(before, after, old_rows, new_rows)
  }
}

// `after` has no step that `before` lacks, and the same reports have arrived.
spec fn has_no_more_steps(after: Timeline, before: Timeline) -> Bool {
  every at: Minute {
    (after.steps.row(at) is none or after.steps.row(at) == before.steps.row(at))
      and after.has_heard_of(at) == before.has_heard_of(at)
      and if after.has_heard_of(at) { after.reports.row(at) == before.reports.row(at) }
  }
}

proof fn fewer_steps_use_less(before: Timeline, after: Timeline, at: Minute) {
  require has_no_more_steps(after, before)

  claim after.budget(at).battery >= before.budget(at).battery
  claim after.budget(at).free_memory >= before.budget(at).free_memory

  if at > 0 { fewer_steps_use_less(before, after, at - 1) }
}

// If a plan makes no trouble, then nor does any part of it.
proof fn fewer_steps_make_no_trouble(before: Timeline, edited: Timeline, after: Timeline) {
  claim if (identical(edited, before) or makes_no_trouble(before, edited))
      and has_no_more_steps(after, edited) {
    makes_no_trouble(before, after)
  }

  if has_no_more_steps(after, edited) {
    prove every at: Minute {
      after.battery_shortfall(at) <= edited.battery_shortfall(at)
        and after.memory_shortfall(at) <= edited.memory_shortfall(at)
    } by {
      fewer_steps_use_less(edited, after, at)
    }
  }
}

proof fn rows_repeat_no_step(state: Timeline) {
  claim if state.has_unique_ids() { forecast.repeats_no_step(state.rows()) }

  if state.rows() returns rows { prove state.is_listed_by(rows) }
}

// ## Each kind of edit

proof fn addition_needs_room(state: Timeline, author: Name, at: Minute, action: Action) {
  claim every edited: Timeline {
    if state.is_valid() and is_addition(state, edited, author, at, action) {
      sequences.splits_none(edited.steps) == sequences.is_free(state.steps, at, at)
    }
  }
}

proof fn sequence_needs_room(state: Timeline, author: Name, at: Minute, cues: Sequence) {
  spec last = at + cues[cues.size - 1].offset
  claim every edited: Timeline {
    if is_sequence_addition(state, edited, author, at, cues) {
      last <= minutes.last_minute and edited.steps.row(at) != state.steps.row(at)
    }
  }

  claim every edited: Timeline {
    if state.is_valid() and is_sequence_addition(state, edited, author, at, cues) {
      sequences.splits_none(edited.steps) == sequences.is_free(state.steps, at, last)
    }
  } by {
    sequences.placement_splits_unless_free(state.steps, edited.steps, at, last)
  }
}

proof fn sequence_is_orderly(
  before: Timeline,
  after: Timeline,
  author: Name,
  at: Minute,
  cues: Sequence,
) {
  require is_sequence_addition(before, after, author, at, cues),
    after.next_id == before.next_id + cues.size
  require if before.is_valid() { sequences.splits_none(after.steps) }

  claim is_orderly(before, after)
  claim changes_only_after(before, after, at - 1)
}

// So if the draft makes trouble, no other plan with this sequence could do better.
proof fn sequence_has_one_outcome(
  state: Timeline,
  draft: Timeline,
  author: Name,
  at: Minute,
  cues: Sequence,
) {
  require is_sequence_addition(state, draft, author, at, cues), differs_only_in_plan(draft, state)

  claim every edited: Timeline {
    if is_sequence_addition(state, edited, author, at, cues)
        and differs_only_in_plan(edited, state) {
      has_no_more_steps(draft, edited)
    }
  }
}

proof fn move_has_one_outcome(state: Timeline, draft: Timeline, from: Minute, shift: Int) {
  require sequences.is_shift(state.steps, draft.steps, from, shift),
    differs_only_in_plan(draft, state)

  claim every edited: Timeline {
    if sequences.is_shift(state.steps, edited.steps, from, shift)
        and differs_only_in_plan(edited, state) {
      has_no_more_steps(draft, edited)
    }
  }
}

proof fn move_is_orderly(before: Timeline, after: Timeline, from: Minute, shift: Int) {
  require before.steps.row(from) is not none, after.next_id == before.next_id
  require sequences.is_shift(before.steps, after.steps, from, shift)
  require if before.is_valid() { sequences.splits_none(after.steps) }

  claim is_orderly(before, after)
}

proof fn drop_is_orderly(before: Timeline, after: Timeline, at: Minute) {
  require sequences.is_removal(before.steps, after.steps, at), after.next_id == before.next_id

  claim is_orderly(before, after)
}
