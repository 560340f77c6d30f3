// Why a well-formed request was refused. A refused request changes nothing.
import ./minutes { Minute }
import ./team { Role }

pub type Refusal =
  | needs_role(Role)
  | too_late(sent_through: Int)
  | range
  | taken(at: Minute)
  | waiting(at: Minute, sequence: Int)  // The minute is between two steps of that sequence.
  | missing(id: Int)
  | battery(at: Minute, short_by: Int)
  | memory(at: Minute, short_by: Int)
  | future(now: Minute)
  | confirmed(at: Minute)
  | outcome(at: Minute, has_step: Bool)
  | would_recall(at: Minute, shortest_delay: Int)
  | would_unconfirm(at: Minute, longest_delay: Int)
  | past(now: Minute)
  | full

// The first word is for programs, and the rest is for people.
pub fn Refusal.explain(self) -> Text {
  match self {
    :needs_role(role) => "forbidden that command is for {role.name}s"
    :too_late(sent_through) =>
      "too-late commands have already left for every minute through {minutes.format(sent_through)}"
    :range => "range the sequence would end after {minutes.format(minutes.last_minute)}"
    :taken(at) => "taken there is already a step at {minutes.format(at)}"
    :waiting(at, sequence) => "taken sequence {sequence} is waiting at {minutes.format(at)}"
    :missing(id) => "missing there is no step {id}"
    :battery(at, short_by) =>
      "battery the step at {minutes.format(at)} would end {short_by} Wh below the reserve"
    :memory(at, short_by) =>
      "memory the step at {minutes.format(at)} would overflow the memory by {short_by} MB"
    :future(now) => "future the clock has only reached {minutes.format(now)}"
    :confirmed(at) => "confirmed the report for {minutes.format(at)} has already arrived"
    :outcome(at, true) => "outcome the step at {minutes.format(at)} is either done or failed"
    :outcome(at, false) => "outcome there is no step at {minutes.format(at)}, so say idle"
    :would_recall(at, shortest_delay) => "sent the step at {minutes.format(at)} has already left,"
      + " so for now the delay has to be at least {minutes.format(shortest_delay)}"
    :would_unconfirm(at, longest_delay) =>
      "confirmed the report for {minutes.format(at)} has already arrived,"
        + " so for now the delay can be at most {minutes.format(longest_delay)}"
    :past(now) => "past the clock is already at {minutes.format(now)}"
    :full => "full the timeline has no room for more"
  }
}
