// What every edit of the plan promises, and the checks that they share. planning.stet has the four
// edits, and what's special to each.
part of timeline

// ## The promise

// Each edit either fails and changes nothing, or keeps all of this.
pub spec fn is_sound_edit(before: Timeline, after: Timeline) -> Bool {
  differs_only_in_plan(after, before)
    and changes_only_after(before, after, before.sent_through())
    and is_orderly(before, after)
    and makes_no_trouble(before, after)
}

pub spec fn differs_only_in_plan(a: Timeline, b: Timeline) -> Bool {
  identical(a, Timeline { ..b, steps: a.steps, next_id: a.next_id })
}

spec fn changes_only_after(before: Timeline, after: Timeline, sent_through: Int) -> Bool {
  every at: Minute {
    at > sent_through or after.steps.row(at) == before.steps.row(at)
  }
}

// The promise speaks of the budget. This is what it means for the rows that consoles are shown.
pub proof fn rows_get_no_worse(before: Timeline, after: Timeline) {
  require identical(after, before) or is_sound_edit(before, after)

  claim makes_no_trouble(before, after)
  claim forecast.is_no_worse(before.rows(), after.rows())
  claim if forecast.is_safe(before.rows()) { forecast.is_safe(after.rows()) }

  forecasts_decide_trouble(before, after)
}

// ## When an edit has to be accepted

// The plan differs only at minutes that a command can reach, splits no sequence, and makes no
// trouble.
spec fn Timeline.allows(self, edited: Timeline) -> Bool {
  is_in_time = every at: Minute { @can_reach(at) or edited.steps.row(at) == @steps.row(at) }
  differs_only_in_plan(edited, self)
    and is_in_time
    and sequences.splits_none(edited.steps)
    and makes_no_trouble(self, edited)
}

// ## The checks

fn Timeline.check_reachable(self, at: Int) {
  if at <= @sent_through() { fail Refusal.too_late(@sent_through()) }
}

// Takes on an edited plan, unless it makes new trouble.
fn Timeline.adopt(edit self, take draft: Timeline) {
  claim identical(self, if succeeds { old draft } else { old self })
  claim if succeeds { makes_no_trouble(old self, self) }

  // It only refuses if no plan with the draft's steps would do.
  claim every edited: Timeline {
    if fails and (old self).has_unique_ids() and has_no_more_steps(draft, edited) {
      not makes_no_trouble(old self, edited)
    }
  } by {
    fewer_steps_make_no_trouble(old self, edited, draft)
  }

  proof forecasts_decide_trouble(self, draft)
  proof rows_repeat_no_step(self)
  forecast.check_no_new_trouble(@rows(), draft.rows())
  self = draft
}
