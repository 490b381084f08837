// The code that the platform gives its own people, so that they can become members.
import settings
import sha256

pub type JoinCode { secret: settings.Secret }

// Reads JOIN_CODE. It returns none only if there's no such variable, which leaves sign-up open.
pub fn from_settings() -> JoinCode? {
  // `settings` takes an empty variable for an unset one, so a slip would let everyone in.
  if not Env.names().has("JOIN_CODE") { return none }
  if settings.secret("JOIN_CODE") is some(secret) and is_well_formed(secret.expose()) {
    return JoinCode { secret }
  }

  fail settings.invalid("JOIN_CODE", "must be 16 to 200 printable ASCII characters, with no spaces")
}

fn is_well_formed(code: Str) -> Bool {
  16 <= code.size <= 200 and code.bytes.all(byte => byte is '!'..='~')
}

pub spec fn JoinCode.is_exactly(self, sent: [u8]) -> Bool { sent == @secret.expose().bytes }

pub fn JoinCode.matches(self, sent: [u8]) -> Bool {
  claim result == @is_exactly(sent)

  sha256.constant_time_eq(sent, @secret.expose().bytes)
}
