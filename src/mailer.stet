// Makes one try at giving the relay a mail for the on-call operator.
import codec
import error
import settings
import sha256
import smtp
import server/jobs
import server/mail
import ./letters { Letter }

pub type Addresses { sender: smtp.Address, on_call: smtp.Address }

pub fn Addresses.from_settings() -> Addresses {
  sender = settings.parsed("MAIL_FROM", smtp.Address.parse, "an email address")
  on_call = settings.parsed("ON_CALL", smtp.Address.parse, "an email address")
  Addresses {
    sender: sender else fail settings.invalid("MAIL_FROM", "it isn't set"),
    on_call: on_call else fail settings.invalid("ON_CALL", "it isn't set"),
  }
}

// Each line of an unfinished reply starts the final wait again, so the whole try has a limit too.
const patience = mail.Options { command_timeout: 20s, final_reply_timeout: 1m, timeout: 2m }

// Every queue of mail keeps trying until the relay takes it.
pub const retries = jobs.Options { waits: [1s, 5s, 15s, 1m], give_up: :not_ever }

pub type Answer = taken | rejected(error.Error)

// Fails unless the relay takes the mail or rejects it outright. `key` is the same at every try.
pub fn offer(relay: mail.Relay, addresses: Addresses, key: Str, letter: Letter) -> Answer {
  message = smtp.Mail {
    sender: smtp.Mailbox { name: "Liveness board", address: addresses.sender },
    to: [smtp.Mailbox { name: "", address: addresses.on_call }],
    subject: letter.subject,
    text: letter.text,
    message_id: message_id(addresses.sender.as_str(), key),
  }

  // The verdict alone won't do, since it's `:retry` both for a 452 and for many a 554.
  sent = mail.send(relay, message, patience)
  is_rejected = sent is :rejected(_)
  verdict = mail.verdict(sent)
  if is_rejected and verdict is :give_up(refusal, _) | :retry(refusal) { return :rejected(refusal) }
  jobs.require_sent(verdict)
  :taken
}

// A rejection isn't final here. It may be a sending limit that a wide outage has reached, or a
// mistake in the settings, and the mail is still wanted once that's over.
pub fn send(relay: mail.Relay, addresses: Addresses, key: Str, letter: Letter) {
  if offer(relay, addresses, key, letter) is :rejected(refusal) { fail refusal }
}

// This is the id that earlier builds sent for that key, so a mail keeps it through an upgrade.
fn message_id(sender: Str, key: Str) -> Text {
  domain = sender.cut_last('@').1 else panic("an address has an @")
  "{codec.hex(sha256.sha256("{sender} {key}")[..16])}@{domain}"
}
