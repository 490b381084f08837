// The code that the platform gives its own people, so that they can become members.
import settings
import sha256

pub type JoinCode { secret: settings.Secret }

pub spec fn JoinCode.is_exactly(self, sent: [u8]) -> Bool { sent == @secret.expose().bytes }

pub fn JoinCode.matches(self, sent: [u8]) -> Bool {
  claim result == @is_exactly(sent)

  sha256.constant_time_eq(sent, @secret.expose().bytes)
}
