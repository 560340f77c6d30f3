// Who may sign in, and in what role.
import net
import settings
import server/auth_throttle
import server/config

pub type Role = planner | instructor

// Every console is shown who planned each step, so a name mustn't be able to pass for anything
// else.
pub type Name = Text where is_name(it)

pub type Member { pub readonly name: Name, pub readonly role: Role }

pub type Team { tokens: config.Tokens, instructors: Set<Text> }

fn is_name(text: Str) -> Bool {
  1 <= text.size <= 32 and text.bytes.all(c => c is 'a'..='z' | 'A'..='Z' | '0'..='9' | '-' | '_')
}

// Everyone in TOKENS who isn't one of `instructors` is a planner.
pub fn from_env(instructors: [Text]) -> Team {
  tokens = config.tokens_from_env("TOKENS")
  if not tokens.names().all(name => is_name(name)) {
    fail settings.invalid("TOKENS", "a name has to be 1 to 32 letters, digits, - or _")
  }

  if instructors.is_empty() or not instructors.all(name => tokens.has(name)) {
    fail settings.invalid("TOKENS", "--instructor has to name someone who has a token")
  }

  Team { tokens, instructors: Set.of(instructors) }
}

pub fn Team.identify(self, socket: net.Conn, token: Str) -> auth_throttle.Outcome<Member> {
  match auth_throttle.verify_token_text(socket, token, @tokens) {
    :valid(name) => :valid(Member { name, role: @role_of(name) })
    :invalid => :invalid
    :try_later => :try_later
  }
}

fn Team.role_of(self, name: Str) -> Role {
  if @instructors.has(name) { :instructor } else { :planner }
}
