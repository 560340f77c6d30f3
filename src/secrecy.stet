// Proves that a report on its way makes no difference to what a planner is sent. Each function does
// the same thing in two rehearsals, and compares them. Nothing calls these. Their results are
// ProofOnly, so that a comparison can use spec functions.
import ./commands
import ./mirror { Mirror }
import ./protocol { Command }
import ./refusal { Refusal }
import ./team { Member }
import ./timeline { Timeline }

type Answer = accepted(Text) | refused(Refusal)

fn answer(edit state: Timeline, member: Member, command: Command) -> Answer {
  :accepted(commands.run(edit state, member, command) catch reason { return :refused(reason) })
}

// The two still look the same afterward, so this holds for any series of commands.
pub fn replies_agree(
  edit a: Timeline,
  edit b: Timeline,
  member: Member,
  command: Command,
) -> ProofOnly<Bool> fails nothing {
  proved require timeline.look_the_same(a, b), member.role is :planner
  claim result

  prove every x: Timeline {
    every y: Timeline {
      if x.rows() returns xs and y.rows() returns ys and timeline.look_the_same(x, y) {
        identical(xs, ys)
      }
    }
  } by {
    timeline.same_rows(x, y)
  }

  // Without this step the proof needs the longer search.
  prove identical(a.steps, b.steps) and a.sent_through() == b.sent_through()
  first = answer(edit a, member, command)
  second = answer(edit b, member, command)
  proof_only(first == second and timeline.look_the_same(a, b))
}

// Planners see whether the delay changes, so that mustn't depend on a report that's on its way.
pub fn delays_agree(
  edit a: Timeline,
  edit b: Timeline,
  member: Member,
  delay: timeline.Delay,
) -> ProofOnly<Bool> fails nothing {
  proved require timeline.look_the_same(a, b), a.is_valid()
  claim result

  first = answer(edit a, member, :delay(delay))
  second = answer(edit b, member, :delay(delay))
  proof_only((first is :accepted(_)) == (second is :accepted(_)) and a.delay == b.delay)
}

// Two consoles that have been shown the same are sent the same AT, GONE and NOW lines.
pub fn updates_agree(
  a: Timeline,
  b: Timeline,
  edit first: Mirror,
  edit second: Mirror,
) -> ProofOnly<Bool> fails nothing {
  proved require timeline.look_the_same(a, b), first.shows_the_same_as(second)
  proved require first.is_behind(a), second.is_behind(b)
  claim result

  proof timeline.same_rows(a, b)
  first_update = first.catch_up(a)
  second_update = second.catch_up(b)
  proof_only(first_update == second_update and first.shows_the_same_as(second))
}

// A console isn't sent even a NOW line when a report sets off.
pub fn filing_is_silent(before: Timeline, after: Timeline, edit console: Mirror) -> ProofOnly<Bool>
    fails nothing {
  proved require timeline.look_the_same(before, after), console.is_behind(before)
  claim result

  proof timeline.same_rows(before, after)
  _ = console.catch_up(before)
  update = console.catch_up(after)
  proof_only(update.is_empty())
}
