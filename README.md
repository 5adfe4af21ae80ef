# Tunnel Peer Liveness Board

This HTTP service tells the operators of an overlay network which tunnel peers are really reachable. It streams every peer's status to their open boards, and mails the on-call operator when a peer goes down or comes back.

The board never talks to a peer itself. You run a **collector**, which reports each keepalive to the board and passes the board's messages on to the peers. When a peer falls silent, the board sends it **probes**, and waits longer after each one. A peer can answer those while its tunnel drops traffic, so it counts as alive only once it has echoed the token in a **challenge**.

| Status | What it means |
|-|-|
| `alive` | The peer echoed its challenge, and its keepalives are still coming. |
| `suspect` | It fell silent or missed a challenge, and is being probed. |
| `half-open` | It's new, has answered or has been checked, and has a challenge to echo. |
| `down` | It has missed too many probes and challenges. It's still probed. |

An **outage** begins when a peer first goes down, and lasts until it's alive or removed.

Below are [an example](#running-it), [what's proved](#whats-proved-and-whats-only-tested), the [settings](#settings), the [routes](#routes), [daily use](#daily-use), [taking back an admin's account](#taking-back-an-admins-account) and [upgrades](#upgrading). NOTES.md has the finer rules.

## Running it
Build the board and start it. With `SMTP=log`, it prints its mail and doesn't send it.

    stet build
    ADMIN_NAME=admin ADMIN_PASSWORD='a long password' \
    COLLECTOR_URL=http://127.0.0.1:9000/send COLLECTOR_TOKEN=change-me \
    SMTP=log MAIL_FROM=board@example.com ON_CALL=pager@example.com tmp/main

In another terminal, log in, make a key for the collector, post a keepalive, and watch the board.

    TOKEN=$(curl -s 127.0.0.1:8080/login --json '{"name":"admin","password":"a long password"}' \
      | sed 's/.*"token":"\([^"]*\)".*/\1/')
    KEY=$(curl -s 127.0.0.1:8080/keys -H "Authorization: Bearer $TOKEN" \
      --json '{"label":"hub","password":"a long password"}' | sed 's/.*"key":"\([^"]*\)".*/\1/')
    curl -s 127.0.0.1:8080/keepalives -H "Authorization: Bearer $KEY" --json '{"peer":"oslo"}'
    curl -sN 127.0.0.1:8080/board -H "Authorization: Bearer $TOKEN"

No collector is listening here, so oslo never gets its challenge. It starts as half-open, is suspect after 5 seconds, and is down after 80. By then the first terminal has printed two mails, `The collector is not answering` and `Peer oslo is down`.

## What's proved and what's only tested
`stet prove --thorough` checks the proofs, and `stet test --thorough --scripts` runs the tests.

### Proved
These hold for any events at any times.
- **Coming alive.** A peer comes alive only by echoing, in time, the last challenge that it was sent since it was last alive. A keepalive gives no more time to a peer that has been silent for too long.
- **Waiting.** The wait doubles after each unanswered probe but a check's, never passes the cap, and resets when the peer answers. No peer is timed out early, and saving one also queues the probe or challenge that it has to answer.
- **Going down.** Each miss counts until the peer is alive or removed, and it's down at `MAX_MISSES`. A failing peer is alive or in an outage within twice that many deadlines, whatever it sends and however often it's checked. Quiet and mail have no say in this.
- **Checks.** A check gives an alive peer a new challenge, and leaves any other peer its status, deadline and misses.
- **Callers.** Only a collector reports on a peer. Only an operator checks or removes one, or sets or cancels its quiet. The board never grows past 20,000 peers.
- **Tokens.** The reply to a report or a check, and what an operator is shown of a peer, are the same whatever token it holds, unless the report echoes that token. This says nothing of how long a reply takes.
- **Boards.** Each change of status or quiet is recorded in order. An open board is next given the changes that follow its last one. If it's more than 100,000 behind, it may get a snapshot instead.
- **News.** An outage's beginning becomes one item of news, unless its peer is quiet for the whole outage. The peer's coming back is news just when that beginning was. Gathered items are put into mails in order, each item once, and no sooner than `MAIL_EVERY` after the last mail unless the clock is set back.
- **The collector.** One mail is queued when posts to it have failed for `COLLECTOR_WAIT`, and no other until it has accepted one.

The proofs end where a message or a mail is queued, or a board's events are picked. They assume that the store works as its authors say and that an older build left no gaps in the history. They don't cover a call that panics, and a few wouldn't cover a second way to edit peers, if one were added to src/state.stet.

### Checked on every change
The board refuses to save a change unless the probe, challenge or mail that it calls for is waiting to be sent.

### Only tested
- The routes, the timers and the posts to the collector give the proved code the right events at the right times. Tests compare the whole server with a plain model, and also set its clock back.
- Probes, challenges, mail and events are delivered, through outages, crashes and a full disk. They say what they should, and mail about peers arrives in order.
- The settings are read correctly, a key is told from a session, and each role reaches only its own routes. Sessions end, and a new admin can remove the earlier ones.
- Each token differs from the last, and goes only to the collector. That nobody can guess one rests on SipHash.
- The log, `GET /outages`, `GET /mail` and `GET /healthz` show what they should, and older data opens.
- The built server handles 20,000 peers, through kills and an outage of them all. Checking them all is left to slow/checked_board.stet, which is run by hand.

## Settings
Settings are environment variables.

| Setting | Default | What it is |
|-|-|-|
| `COLLECTOR_URL`, `COLLECTOR_TOKEN` | required | Probes and challenges are posted there, with that bearer token. It has to be https, unless it's on this machine. |
| `SMTP` | required | This is the mail relay as HOST:PORT, or `log`. It has to offer STARTTLS with a valid certificate, or TLS on port 465, unless it's on this machine and has no login. |
| `SMTP_LOGIN` | none | This is the relay's login, as user:password@HOST. |
| `MAIL_FROM`, `ON_CALL` | required | These are the addresses of the sender and the on-call operator. |
| `ADMIN_NAME`, `ADMIN_PASSWORD` | none | This admin is added the first time that the name is given. |
| `SILENCE` | `30s` | An alive peer may go this long without a keepalive. |
| `FIRST_WAIT`, `MAX_WAIT` | `5s`, `5m` | These are the first wait between probes, and the cap. A challenge has `FIRST_WAIT` to be echoed. |
| `MAX_MISSES` | `5` | This many unanswered probes and challenges make a peer down. |
| `COLLECTOR_WAIT` | `1m` | Posts to the collector may fail for this long before the on-call operator is mailed. |
| `MAIL_EVERY` | `1m` | News is gathered for this long after a mail about peers. |
| `HOST`, `PORT`, `HOSTS` | `127.0.0.1`, `8080`, none | The board listens there, and answers to the names in `HOSTS`. |
| `DATA` | `data` | The board saves its data in this folder. |

## Routes
Bodies are JSON. Send a session's token or a collector's key as a bearer token.

| Who | Route | Body |
|-|-|-|
| Collector | `POST /keepalives`, `POST /probe-answers` | `peer` |
| Collector | `POST /echoes` | `peer`, `token` |
| Operator | `GET /board`, `GET /peers`, `GET /outages`, `GET /mail` | |
| Operator | `GET /peers/:name`, `DELETE /peers/:name`, `POST /peers/:name/check` | |
| Operator | `PUT /peers/:name/quiet` | `seconds` (1 to 604800), `reason` (1 to 200 characters) |
| Operator | `DELETE /peers/:name/quiet`, `POST /logout` | |
| Operator | `PUT /password` | `password`, `new_password` |
| Admin | `POST /operators` | `name`, `password` |
| Admin | `POST /keys` | `label`, the admin's `password` |
| Admin | `GET /operators`, `DELETE /operators/:id`, `GET /keys`, `DELETE /keys/:id` | |
| Anyone | `POST /login` | `name`, `password` |
| Anyone | `GET /healthz` | |

A session ends 30 days after its login, and an operator keeps 20, so one more login ends the least recently used. A monitor therefore has to log in again, and a script should keep its token or have its own account.

In replies about operators, a script should rely on `id` and `name`, since other fields differ between routes.

## Daily use
### Writing a collector
The board posts `{"peer":"oslo","kind":"probe"}` or `{"peer":"oslo","kind":"challenge","token":"…"}`. Send a challenge through the tunnel as traffic, or its echo shows nothing. Post back what the peer says. A wrong, used or late token gets 409.

Reply to each post with a 2xx within 5 seconds, **even for a peer that you can't reach,** or the collector may be mailed as not answering. Up to 64 posts come at a time, and one that's retried has the same `idempotency-key` header.

### Watching the board
`GET /board` is a stream of server-sent events. A client that reconnects with `Last-Event-ID` gets what it missed, or else a new snapshot. A peer's `down_since` is when its outage began, or null.

| Event | What it says |
|-|-|
| `snapshot` | It lists every peer's `status`, `down_since` and `quiet`, and replaces whatever was shown. |
| `change` | A `peer` got a new `status` `at` that time, with its `down_since`. |
| `quiet` | A `peer`'s `quiet` was set or ended `at` that time. |
| `removed` | A `peer` has gone. |

### Checking a peer
An alive peer isn't challenged while its keepalives keep coming, even if its tunnel drops traffic. To find out, check it. It then gets a new challenge, and is half-open until it echoes that or misses it. Any other peer is sent its open challenge again, or a probe, and gets no more time to answer.

A check's message queues behind other peers', so it may not go at once, and the reply doesn't wait for it. **A check while the collector is away can send a healthy peer down.**

### Planned work
Make a peer quiet before you work on it. An outage that begins meanwhile is shown, but is mailed only if it's still going on when the quiet ends.

### Mail
An outage's beginning is an item of news, and so is the peer's coming back from one that was. An item is mailed at once, as `Peer oslo is down` or `Peer oslo is back`. Any more that come within `MAIL_EVERY` are gathered, and go together in a mail like `Peers: 2 down, 1 back`. **Removing a peer that was mailed as down sends no "back".**

If posts to the collector keep failing, the on-call operator gets one mail, `The collector is not answering`. Peers that are reported down meanwhile may be healthy.

Mail is tried until the relay takes it. Mails about peers go in order, so one that the relay defers holds up the rest. One that it rejects outright holds up no other, and may arrive after newer news.

### Monitoring
The board can't mail that its mail is failing or its disk is full, so have a monitor ask two routes.
- `GET /mail` says how many mails are `waiting` and how many items are `gathered`. It lists up to 100 mails that are `failing`, each with its last `error`.
- `GET /healthz` gets 503 while any peer's deadline is over a minute overdue, which means that the board is out of date.

The log goes to standard error. It says who changed what, as in `audit: m0668… removed peer oslo`.

## Taking back an admin's account
Follow these steps whenever an admin's password is stolen or lost.
1. Restart the board with a new `ADMIN_PASSWORD`, and an `ADMIN_NAME` that has never been used. An earlier admin's name changes nothing, even if they were removed, and nor does an operator's.
2. Log in under the new name, find the old admin's `id` in `GET /operators`, and `DELETE /operators/:id`. Their sessions, open boards and password stop working.
3. Go through `GET /keys` and `GET /operators`, and delete any that you don't trust. **Those that the old admin added work until they're removed,** and the log says who added each. Give the collector a new key before you delete the one that it uses.

## Upgrading
A new build opens the data of any earlier one, and sends its waiting mail. An older build may then refuse that data, so back up the data folder before you upgrade.
