// Carries out a member's command, if their role allows it.
import ./minutes { Minute }
import ./protocol { Command }
import ./records { Report }
import ./refusal { Refusal }
import ./team { Member, Role }
import ./timeline { Timeline }

fn role_for(command: Command) -> Role {
  match command {
    :add(_, _) | :sequence(_, _) | :move(_, _) | :drop(_) => :planner
    :report(_, _) | :delay(_) | :speed(_) | :skip(_) => :instructor
  }
}

// What README.md allows this member to do.
spec fn is_fair(state: Timeline, member: Member, command: Command) -> Bool {
  match (member.role, command) {
    (:planner, :add(at, action)) => state.can_add(member.name, at, action)
    (:planner, :sequence(at, cues)) => state.can_add_sequence(member.name, at, cues)
    (:planner, :move(id, to)) => state.can_move(id, to)
    (:planner, :drop(id)) => state.can_drop(id)
    (:instructor, :report(at, report)) => state.can_report(at, report)
    (:instructor, :delay(delay)) => state.can_set_delay(delay)
    (:instructor, :speed(_)) => true
    (:instructor, :skip(to)) => to >= state.now
    else => false
  }
}

spec fn quotes(reply: Str, report: Report) -> Bool {
  reply == "OK replaced {report.outcome.name} {report.levels.battery} {report.levels.free_memory}"
}

// Returns the reply.
pub fn run(edit state: Timeline, member: Member, command: Command) -> Text {
  claim if (old state).is_valid() { succeeds == is_fair(old state, member, command) }
  claim if member.role is :planner { timeline.differs_only_in_plan(state, old state) }
  claim if member.role is :instructor { identical(state.steps, old state.steps) }
  claim if fails { identical(state, old state) }

  claim if succeeds {
    match command {
      :add(at, action) => timeline.is_addition(old state, state, member.name, at, action)
      :sequence(at, cues) => timeline.is_sequence_addition(old state, state, member.name, at, cues)
      :move(id, to) => timeline.is_move(old state, state, id, to)
      :drop(id) => timeline.is_drop(old state, state, id)
      :report(at, report) => state.filed_report(at) == report
      :delay(delay) => state.delay == delay
      :speed(speed) => state.speed() == speed
      :skip(to) => state.now == to
    }
  }

  // Each of the clock's settings is changed only by its own command.
  claim command is :skip(_) or state.now == (old state).now
  claim command is :speed(_) or state.speed() == (old state).speed()
  claim command is :delay(_) or state.delay == (old state).delay

  // The number in the reply is the one that the new step has.
  claim if succeeds and command is :add(at, _) {
    state.steps.row(at) is some(step) and result == "OK {step.id}"
  }

  claim if succeeds and command is :sequence(at, _) {
    state.steps.row(at) is some(step) and step.sequence == step.id and result == "OK {step.id}"
  }

  claim if succeeds and member.role is :planner { timeline.is_sound_edit(old state, state) }

  // Whatever else the rehearsal holds, an instructor can say how a step ended.
  claim if command is :report(at, report) and (old state).awaits_report(at) {
    succeeds == (member.role is :instructor and report.outcome is :done | :failed)
  }

  // Filing a report that has yet to arrive changes nothing that a planner can see.
  claim if command is :report(at, _) and (old state).now - at < (old state).delay {
    timeline.look_the_same(old state, state)
  }

  // A report only changes if the command is for that minute.
  claim every minute: Minute {
    state.filed_report(minute) == (old state).filed_report(minute)
      or (command is :report(at, _) and at == minute)
  }

  // No command does away with a report unless its reply says what that report held.
  claim every minute: Minute {
    if (old state).filed_report(minute) is some(lost) and state.filed_report(minute) != lost {
      succeeds and quotes(result, lost)
    }
  }

  // A report is quoted even if the new one is the same, and a first report gets a plain OK.
  claim if succeeds and command is :report(at, _) {
    if (old state).filed_report(at) is some(earlier) {
      quotes(result, earlier)
    } else {
      result == "OK"
    }
  }

  if member.role != role_for(command) { fail Refusal.needs_role(role_for(command)) }
  match command {
    :add(at, action) => return "OK {state.add_step(member.name, at, action)}"
    :sequence(at, cues) => return "OK {state.add_sequence(member.name, at, cues)}"
    :move(id, to) => state.move_step(id, to)
    :drop(id) => state.drop_step(id)
    :report(at, report) => return reply_to_report(state.file_report(at, report))
    :delay(delay) => state.set_delay(delay)
    :speed(speed) => state.set_speed(speed)
    :skip(to) => state.skip_to(to)
  }

  "OK"
}

fn reply_to_report(replaced: Report?) -> Text {
  report = replaced else return "OK"
  "OK replaced {report.outcome.name} {report.levels.battery} {report.levels.free_memory}"
}
