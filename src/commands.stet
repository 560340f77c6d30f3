// Carries out a member's command, if their role allows it.
import ./protocol { Command }
import ./refusal { Refusal }
import ./team { Member, Role }
import ./timeline { Timeline }

fn role_for(command: Command) -> Role {
  match command {
    :add(_, _) => :planner
  }
}

// Returns the reply.
pub fn run(edit state: Timeline, member: Member, command: Command) -> Text {
  if member.role != role_for(command) { fail Refusal.needs_role(role_for(command)) }
  match command {
    :add(at, action) => "OK {state.add_step(member.name, at, action)}"
  }
}
