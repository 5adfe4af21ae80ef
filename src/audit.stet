// The log's lines about who did what. The library can only log every signed-in write or none, and
// nearly all of them are keepalives, so each route that should leave a line writes its own.
import error
import server/http { Response }
import server/saved_state { Tx }

// The line is written only if the change is saved.
pub fn record(edit tx: Tx, deed: LogLine) { tx.log_after_commit(line(tx.caller_id, deed)) }

// This is for a change that the library makes by itself.
pub fn record_done(caller_id: Str, deed: LogLine) { Log.line(line(caller_id, deed)) }

// Makes a write that takes a password or a challenge's token, and logs it if it's refused. The line
// has nothing from the request, where a secret may be in the wrong field.
pub fn recording_refusal(
  caller_id: Str,
  route: Literal,
  write: fn() -> Response fails error.Error,
) -> Response {
  write() catch e {
    if e.status < 500 {
      record_done(caller_id, "was refused {route} with {e.status}")
    }

    fail e
  }
}

fn line(caller_id: Str, deed: LogLine) -> LogLine { "audit: {caller_id} {deed}" }
