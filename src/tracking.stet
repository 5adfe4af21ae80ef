// What main gives to every change, and to the rules that judge it.
import settings
import ./liveness { Policy }
import ./tokens

pub data Tracking {
  policy: Policy,
  secret: tokens.Secret,
  collector_wait: Duration,
  mail_every: Duration,
}

pub fn get() -> Frozen<Tracking> { settings.Given<Tracking>.get() }
