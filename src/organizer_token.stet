// The token that lets a client act as the organizer: what it may be, and how a client's is checked.
import settings
import server/auth_throttle
import server/config
import server/listener
import ./refusal { Refusal }

// Guesses at the token aren't limited, so a shorter one would soon be found.
const min_size = 16

// A client sends it as one word of a line of 512 bytes, and this leaves room for the other words.
const max_size = 400

pub fn read() -> config.Tokens {
  unusable = config.invalid(
    "ORGANIZER_TOKEN",
    "it has to be one word of {min_size} to {max_size} bytes, in UTF-8 with no control characters",
  )
  token = settings.secret("ORGANIZER_TOKEN") else fail unusable
  if not (min_size <= token.expose().size <= max_size) { fail unusable }
  if token.expose().words().count() != 1 { fail unusable }

  // This refuses control characters and bad UTF-8, but its own message gives a looser rule.
  config.token_from_env("ORGANIZER_TOKEN", "organizer") catch _ { fail unusable }
}

pub fn check(connection: listener.Connection, token: Str, organizer: config.Tokens) {
  // So short a token can't be right, and the library would keep a count for each address that sent
  // one.
  if token.size < min_size { fail Refusal.denied }

  match auth_throttle.verify_token_text(connection.socket, token, organizer) {
    :valid(_) => {}
    :invalid => fail Refusal.denied
    :try_later => fail Refusal.limit
  }
}
