// Carries out a member's command, if their role allows it.
import ./protocol { Command }
import ./refusal { Refusal }
import ./team { Member, Role }
import ./timeline { Timeline }
import ./minutes { Minute }

fn role_for(command: Command) -> Role {
  match command {
    :add(_, _) | :move(_, _) | :drop(_) => :planner
    :report(_, _) | :delay(_) | :speed(_) | :skip(_) => :instructor
  }
}

// Returns the reply.
pub fn run(edit state: Timeline, member: Member, command: Command) -> Text {
  claim if member.role is :planner { timeline.differs_only_in_plan(state, old state) }
  claim if member.role is :instructor { identical(state.steps, old state.steps) }
  claim if fails { identical(state, old state) }

  // An accepted report is kept as it was given, and no other command files or changes one.
  claim every minute: Minute {
    if succeeds and command is :report(at, report) and at == minute {
      state.filed_report(minute) == report
    } else {
      state.filed_report(minute) == (old state).filed_report(minute)
    }
  }

  if member.role != role_for(command) { fail Refusal.needs_role(role_for(command)) }
  match command {
    :add(at, action) => return "OK {state.add_step(member.name, at, action)}"
    :move(id, to) => state.move_step(id, to)
    :drop(id) => state.drop_step(id)
    :report(at, report) => state.file_report(at, report)
    :delay(delay) => state.set_delay(delay)
    :speed(speed) => state.set_speed(speed)
    :skip(to) => state.skip_to(to)
  }

  "OK"
}
