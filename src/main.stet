// A board that tracks which tunnel peers are really reachable. NOTES.md lists what must always
// hold.

import client
import cores
import net
import settings
import system
import web
import server/auth
import server/config
import server/http
import server/mail
import server/members
import server/saved_state
import ./accounts
import ./board
import ./collector
import ./collector_keys
import ./collector_mail
import ./echoes { Echoes }
import ./feed
import ./gathering
import ./line { Line }
import ./mailer
import ./news { News }
import ./old_mail
import ./outbox
import ./peers
import ./policy
import ./privacy
import ./quiet
import ./rejected_mail
import ./state { State, database }
import ./tokens
import ./tracking { Tracking }
import ./turns
import ./unsent

// No other route or timer can say that a peer has echoed.
claim never uses Echoes.note except [collector.echo]

// Whatever a peer is saved as, its probe or challenge is queued with it, and only removing the peer
// takes that message back. Its mail may come later, since news can be held back or gathered.
claim never uses State.put_peer except [peers.apply]
claim never uses outbox.add except [peers.apply]
claim never uses outbox.cancel except [outbox.add, peers.remove]

// An item of news is dropped only by a queue that has sent it, and no other code moves the line on.
claim never uses News.forget except [turns.send_in_order, rejected_mail.keep_trying]
claim never uses Line.remove except [turns.send_in_order]

// Only the board's own tries say whether the collector is away, or raise the mail about it.
claim never uses State.set_collector except [outbox.count_try]
claim never uses collector_mail.add except [outbox.count_try]
claim never uses outbox.count_try except [outbox.run]

const tls_only_port = 465

// The services that the board calls.
type Outside { collector: web.Client, relay: mail.Relay, addresses: mailer.Addresses }

fn add_routes(edit router: http.Router<Text>, outside: Outside) {
  from outside

  accounts.add_routes(edit router)
  collector_keys.add_routes(edit router)
  collector.add_routes(edit router)
  board.add_routes(edit router)
  feed.add_routes(edit router)
  unsent.add_routes(edit router)
  router.background(() => peers.run_timers())
  router.background(() => peers.recheck_deadlines())
  router.background(() => quiet.run_timers())
  router.background(() => gathering.run_timer())
  router.background(() => gathering.recheck_timer())
  router.background(() => outbox.run(outside.collector))
  router.background(() => turns.send_in_order(outside.relay, outside.addresses))
  router.background(() => rejected_mail.keep_trying(outside.relay, outside.addresses))
  router.background(() => collector_mail.send_queued(outside.relay, outside.addresses))
  router.background(() => old_mail.move_alerts())
  router.background(() => old_mail.move_peer_mails())
  router.health("/healthz", () => peers.are_timers_on_time())
}

fn sign_in(request: http.SignInRequest) -> auth.SignIn<Text> {
  members.identify_caller(request, database.members())
}

fn relay_from_settings() -> mail.Relay {
  if settings.has("SMTP_LOGIN") { return mail.relay("SMTP").with_login_from_env("SMTP_LOGIN") }
  if relay_can_do_without_tls() { mail.relay_plain("SMTP") } else { mail.relay("SMTP") }
}

// A relay on this machine often has no STARTTLS, or a certificate that nobody has signed, and
// there's no network between it and the board for TLS to protect.
fn relay_can_do_without_tls() -> Bool {
  setting = settings.text("SMTP") else return false
  relay = settings.parse_peer(setting) else return false
  net.is_loopback(relay.host) and relay.port.number() != tls_only_port
}

fn main() {
  system.private_file_modes()  // so that this machine's other users can't read what it saves
  host = settings.host("HOST") else "127.0.0.1"
  port = settings.port("PORT") else 8080
  http_config = http.Config {
    max_body: 65_536,
    staff_role: accounts.admin_role,
    logged_params: ["id", "name"],
    audit_before_write: false,  // That's a line for each keepalive. audit.stet logs the rest.
  }

  given = Tracking {
    policy: policy.from_settings(),
    secret: tokens.Secret.random(),
    collector_wait: policy.collector_wait(),
    mail_every: policy.mail_every(),
  }

  outside = Outside {
    collector: web.from_env(url: "COLLECTOR_URL", bearer: "COLLECTOR_TOKEN"),
    relay: relay_from_settings(),
    addresses: mailer.Addresses.from_settings(),
  }

  // Check the settings first, since opening the data may upgrade it, and that can't be undone.
  http_config.validate(host)
  with saved_state.Store = database.open(), settings.Given = settings.give(given) {
    accounts.add_admin_from_settings()
    cores.each(config.core_count(port), _ => {
      with Http = client.new_pool() {
        http.serve(
          host,
          port,
          http_config,
          sign_in,
          http.coded_errors,
          router => add_routes(edit router, outside),
          store: database.upkeep(),
        )
      }
    })
  }
}
