// The code that whoever runs the service may ask of anyone who founds a team.
import settings
import sha256

const min_bytes = 16

// Only this module can make one or look inside it, so a handler can't show the code or swap it.
pub type TeamCode { expected: settings.Secret? }

pub fn TeamCode.from_settings() -> TeamCode {
  expected = settings.secret("TEAM_CODE")

  // `settings` takes an empty variable for an unset one, which would let anyone found a team.
  is_set = Env.names().has("TEAM_CODE")
  if is_set and (expected?.expose().exact_bytes().size else 0) < min_bytes {
    fail settings.invalid("TEAM_CODE", "must have at least {min_bytes} bytes")
  }

  TeamCode { expected }
}

pub fn TeamCode.admits(self, sent: Str?) -> Bool {
  claim result == match @expected {
    some(code) => sent is some(text) and text.bytes == code.expose().bytes
    none => true
  }

  expected = @expected else return true
  sha256.constant_time_eq(expected.expose(), sent else return false)
}
