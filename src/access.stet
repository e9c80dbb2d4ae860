// Who is signed in, and what they may do.
import net
import server/auth_throttle
import server/config

pub type Role = clerk | manager

// A manager can also do all that a clerk can.
pub fn Role.includes(self, needed: Role) -> Bool { self is :manager or needed is :clerk }

// Whoever has a token and isn't a manager is a clerk.
pub type Staff { tokens: config.Tokens, managers: List<Text> }

// `managers` is their names, separated by commas.
pub fn Staff.new(take tokens: config.Tokens, managers: Str) -> Staff {
  names: List<Text> = managers.split(',').map(name => "{name}")
  if not names.all(name => tokens.has(name)) {
    fail config.exit_error(2, "each name in --managers needs a token in TOKENS")
  }

  Staff { tokens, managers: names }
}

// Returns none if the token is wrong, or if its sender has guessed too often.
pub fn Staff.role_of(self, socket: net.Conn, token: Str) -> Role? {
  :valid(name) = auth_throttle.verify_token_text(socket, token, @tokens) else return none
  if @managers.has(name) { :manager } else { :clerk }
}
