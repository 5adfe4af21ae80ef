// Reads the board's timings from the settings.
import settings
import ./liveness { Policy }

pub fn from_settings() -> Policy {
  usual = Policy {}
  silence = in_range("SILENCE", settings.duration("SILENCE") else usual.silence)
  first_wait = in_range("FIRST_WAIT", settings.duration("FIRST_WAIT") else usual.first_wait)
  max_wait = in_range("MAX_WAIT", settings.duration("MAX_WAIT") else usual.max_wait)
  if max_wait < first_wait {
    fail settings.invalid("MAX_WAIT", "it can't be less than FIRST_WAIT")
  }

  max_misses = settings.int("MAX_MISSES", 1) else usual.max_misses
  Policy { silence, first_wait, max_wait, max_misses }
}

pub fn collector_wait() -> Duration {
  in_range("COLLECTOR_WAIT", settings.duration("COLLECTOR_WAIT") else 1m)
}

pub fn mail_every() -> Duration {
  in_range("MAIL_EVERY", settings.duration("MAIL_EVERY") else 1m)
}

// The store keeps time in milliseconds, and a deadline has to be a date that JSON can show.
fn in_range(name: Literal, duration: Duration) -> Duration {
  if not 1ms <= duration <= 24h * 365 { fail settings.invalid(name, "it has to be 1ms to 365d") }
  duration
}
