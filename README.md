# Tunnel Peer Liveness Board

An HTTP service that tracks which tunnel peers are really reachable. A collector posts each keepalive that it receives. The board probes a peer that falls silent, challenges it when it answers, streams each change to operators, and mails the on-call operator when a peer goes down or comes back, or the collector stops answering.

| Status | Means |
|-|-|
| `alive` | It echoed its challenge, and its keepalives are still coming |
| `suspect` | It fell silent or missed a challenge, and is being probed |
| `half-open` | It has been heard from, and has a challenge to echo |
| `down` | It has missed too many probes and challenges. It's still probed |

A peer's **outage** begins when it first goes down, and lasts until it's alive or removed, even while it's half-open. Its `down_since` is when that began, or null.

An alive peer isn't challenged while its keepalives keep coming. So a tunnel that starts to drop traffic, but never misses its keepalives, stays alive until an operator checks it.

## Running it
Build it with `stet build`, and start it:

    ADMIN_NAME=admin ADMIN_PASSWORD='a long password' \
    COLLECTOR_URL=http://127.0.0.1:9000/send COLLECTOR_TOKEN=change-me \
    SMTP=log MAIL_FROM=board@example.com ON_CALL=pager@example.com tmp/main

In another terminal, log in, make a key for the collector, post a keepalive, and watch the board:

    TOKEN=$(curl -s 127.0.0.1:8080/login --json '{"name":"admin","password":"a long password"}' \
      | sed 's/.*"token":"\([^"]*\)".*/\1/')
    KEY=$(curl -s 127.0.0.1:8080/keys -H "Authorization: Bearer $TOKEN" \
      --json '{"label":"hub","password":"a long password"}' | sed 's/.*"key":"\([^"]*\)".*/\1/')
    curl 127.0.0.1:8080/keepalives -H "Authorization: Bearer $KEY" --json '{"peer":"oslo"}'
    curl -N 127.0.0.1:8080/board -H "Authorization: Bearer $TOKEN"

No collector is listening here, so oslo never gets its challenge. It's suspect after 5 seconds and down after 80, and the log prints two mails, about oslo and about the collector.

| Setting | Default | What it is |
|-|-|-|
| `COLLECTOR_URL`, `COLLECTOR_TOKEN` | required | Where probes and challenges are posted, and the bearer token that goes with them. It has to be https, unless it's on this machine |
| `SMTP`, `SMTP_LOGIN` | required, none | The mail relay as HOST:PORT, or `log`. Its login is user:password@HOST. **The relay has to offer STARTTLS** with a valid certificate, or TLS on port 465. The exception is one on this machine with no login, which on any other port is sent mail without TLS |
| `MAIL_FROM`, `ON_CALL` | required | The sender, and the on-call operator's address, such as a rota's alias |
| `ADMIN_NAME`, `ADMIN_PASSWORD` | none | An admin, who is added the first time that name is given, and can remove every earlier admin |
| `SILENCE` | `30s` | How long an alive peer may go without a keepalive |
| `FIRST_WAIT`, `MAX_WAIT` | `5s`, `5m` | The first wait between probes, and the cap. A challenge has `FIRST_WAIT` to be echoed, from when it's posted to the collector |
| `MAX_MISSES` | `5` | How many unanswered probes and challenges make a peer down |
| `COLLECTOR_WAIT` | `1m` | How long posts to the collector may go on failing before the on-call operator is mailed |
| `MAIL_EVERY` | `1m` | How long news about peers is gathered after a mail about them |
| `HOST`, `PORT`, `HOSTS`, `DATA` | `127.0.0.1`, `8080`, none, `data` | Where it listens, the names that it answers to, and its data folder |

## Taking back an admin's account
If an admin's password is stolen or lost:
1. Restart the board with a new `ADMIN_PASSWORD`, and an `ADMIN_NAME` that has never been used. An earlier admin's name changes nothing, even if they were removed, and nor does a name that an operator has.
2. Log in under the new name, find the old admin's `id` in `GET /operators`, and `DELETE /operators/:id`. Their sessions, open boards and password stop working.
3. Go through `GET /keys` and `GET /operators`, and delete any that you don't trust. **The keys and operators that the old admin added work until they're removed,** and the log says who added each. Give the collector a new key before you delete the one that it uses.

Do this as often as it's needed. An admin who tries to remove a later one, or themselves, gets 403.

## Routes
Bodies are JSON, and a session's token or a key is sent as a bearer token.

| Who | Route | Body |
|-|-|-|
| Collector | `POST /keepalives`, `POST /probe-answers` | `peer` |
| Collector | `POST /echoes` | `peer`, `token`. A wrong, used or late token gets 409 |
| Operator | `GET /board`, `GET /peers`, `GET /peers/:name`, `DELETE /peers/:name`, `GET /mail` | |
| Operator | `GET /outages`, which lists the peers that are in one, oldest outage first and then by name | |
| Operator | `POST /peers/:name/check`, which sends the peer a challenge or a probe now | |
| Operator | `PUT /peers/:name/quiet`, `DELETE /peers/:name/quiet` | `seconds` (1 to 604800) and `reason` (1 to 200 characters) for the first |
| Operator | `POST /logout`, `PUT /password` | `password`, `new_password` for the second |
| Admin | `GET /operators`, `POST /operators`, `DELETE /operators/:id` | `name`, `password` to add one |
| Admin | `GET /keys`, `POST /keys`, `DELETE /keys/:id` | `label` and the admin's `password` to add one |
| Anyone | `POST /login`, `GET /healthz` | `name`, `password` for the first |

**The collector** is posted `{"peer":"oslo","kind":"probe"}` or `{"peer":"oslo","kind":"challenge","token":"…"}`, up to 64 at a time, and should reply with a 2xx at once. A call is cut off after 5 seconds. It has to send a challenge through the tunnel as traffic, or the echo shows nothing. A message that arrives twice has the same `idempotency-key` header.

**A check** has the collector posted a message for that peer at once, with an `idempotency-key` of its own. An alive peer gets a fresh challenge, and is half-open until it echoes that or misses it. A half-open peer is sent its open challenge again, with the same token, and a suspect or down one gets a probe. Those three keep their deadline and their misses, so no number of checks keeps a dead peer from going down. If the peer's message is still queued for its first try, the check shares that one. The reply is the peer as `GET /peers/:name` then shows it, or 404, and doesn't wait for the peer's answer. A check leaves `last_heard` and any quiet as they were, isn't news, and sends boards a `change` only if the status changes.

**If the collector dies,** the on-call operator gets one mail, `The collector is not answering`. A try at posting to it fails if it gets no 2xx. The collector is away once a try fails `COLLECTOR_WAIT` or more after an earlier one did, with none accepted in between, and it's back at the next accepted try. Its reports don't count either way, and a board that has nothing to post notices nothing. Peers that are reported down meanwhile may be healthy.

**News about peers.** An outage's beginning is an item of news, and so is the peer's coming back, if that beginning was. An item is mailed at once if no mail about peers was raised in the last `MAIL_EVERY`. Otherwise it's gathered until that time is up, and all that's gathered goes together, 1,000 items to a mail. A mail of one item is `Peer oslo is down` or `Peer oslo is back`. Any other is like `Peers: 2 down, 1 back`, with a line for each, such as `oslo back at TIME after 40 s`. Mail about the collector is never gathered or quieted.

**Quiet** is for planned work. A quiet peer is probed, challenged and shown as ever, and its `quiet` has `until` and `reason` in place of null. An outage that begins meanwhile is held back, and becomes news only if it's still going on when the quiet runs out or is ended. Nothing else is held back. A new `PUT` replaces the quiet, and removing the peer drops it, with any outage that it held.

**Mail** is tried until the relay takes it. `GET /mail` says how many are `waiting`, and lists up to 100 that are `failing`, each with its last `error`, and its first item's `peer` and the beginning of that outage as `down_at`. `gathered` is the number of items that aren't yet in a mail. For mail about the collector, `peer` is null and `down_at` is when it was declared away. Have a monitor ask it, since a relay that doesn't work can't be reported by mail.

**Mails about peers reach the relay in the order that they were raised,** across restarts too. Each goes as soon as the one before is taken. That has two limits:
- While the relay is away, or defers a mail as with 452, all the later ones wait. They count as `waiting`, and only the one that holds them up is `failing`.
- A mail that the relay rejects outright, as with 554, holds up no other. It's still tried and listed as `failing`, so it may arrive late, after newer news of the same peer.

Mail about the collector neither waits for these nor delays them.

**The relay has one minute to confirm a mail** of either kind, from when it has been given all of it. Otherwise the mail is `failing`, keeps its place, and is tried again with the same `Message-ID`. So a slower relay gets copies, one at each try, and while that goes on for a mail about peers, the later ones wait. A relay that keeps sending the lines of an unfinished reply is cut off two minutes into the try.

**Health.** `GET /healthz` gets 503 while any peer's deadline is over a minute overdue, as when the disk is full. The board is then out of date and can't say so by mail, so have the monitor ask this too.

**The log** goes to standard error, and has no line for an accepted keepalive, probe answer or echo. Checking or removing a peer, setting or ending its quiet, adding or removing an operator or a key, and changing a password each leave one that begins with the id of whoever did it, as in `audit: m0668… removed peer oslo`. Callers with a bad token or key are logged too.

**The board** is a stream of server-sent events. A `snapshot` lists every peer's `status`, `down_since` and `quiet`, and replaces whatever the client was showing. Then each `change` has a `peer`, its `status` and `down_since`, and the time it changed `at`. A `quiet` event has `peer`, `quiet` and `at`, and comes when a quiet is set, is ended or runs out. `removed` says that a peer has gone. A client that reconnects with `Last-Event-ID` gets what it missed, or a new snapshot if that's no longer kept.

**Data from before `down_since`** opens as it is, and its waiting mail is sent. An outage that was open counts as mailed, and its `down_since` is the peer's `last_heard` at the upgrade, since the time that it went down wasn't kept with it. The length in its recovery's mail runs from then. A `change` from before the upgrade is replayed with a `down_since` of null. An older build refuses the upgraded data, so going back takes a backup.

**Data from before checks** opens as it is too. A peer's row now says whether its message is queued, and an older build refuses such rows.

**Data from before mail went in order** also opens as it is, and an older build then refuses it. Its waiting mails are sent in order, each with the `Message-ID` that it had, and a new admin can remove its admins.

## What's proved
**One peer's status.** These hold of the state machine, which is the function that decides a peer's status and what to send it, for any events at any times:
- A peer comes alive only by echoing the last challenge that it was sent, which was sent since it was last alive. That echo always revives it if it comes in time.
- The wait doubles after each unanswered probe, never passes the cap, and resets when the peer answers. A check's probe doesn't count. A wait starts when its message is sent, or once that has queued for five minutes.
- When a deadline is brought in, as after the clock is set back, a peer that isn't alive gets at most its wait, up to `MAX_WAIT`. It's allowed five minutes more just while its message hasn't been tried, and no check gives those back.
- A check makes an alive peer half-open, with a new challenge. Any other peer keeps its status, token and deadline, and is sent its challenge again or a probe, unless one is still queued. No check changes `last_heard`, `misses` or `down_since`.
- A peer that's new, or has just stopped being alive, starts with `FIRST_WAIT` and no misses. Only the right echo clears its misses.
- A peer is down at `MAX_MISSES`. That begins an outage if it isn't in one, and `down_since` then stays the same until it's alive.
- A peer that isn't alive is either alive again or in an outage within twice `MAX_MISSES` deadlines, whatever it sends and however often it's checked.
- The state machine refuses just two things: a wrong or late echo, and anything but a keepalive about an unknown peer.

**The collector.** These hold for any tries at posting to it, at any times:
- A try is accepted if it gets a 2xx, and not otherwise.
- The collector is away once a try fails `COLLECTOR_WAIT` or more after an earlier one did, with none accepted in between, and never sooner. The next accepted try brings it back, and nothing else does.
- One mail is queued as it goes away, and none at any other time. No route can count a try or queue that mail.

**The stored data.** These hold whichever route or timer changes it, and are also checked as it runs:
- A peer becomes alive only from half-open, before its deadline, and only if its challenge's token was posted for it to `POST /echoes`.
- Once a peer has been silent for too long, no keepalive gives it more time alive, even if the board hasn't yet marked it suspect.
- Only a collector adds a peer or reports on one. Only an operator checks or removes one, sets its quiet, or ends that early.
- The board never grows past 20,000 peers.
- A deadline moves only as the rules on waits say, and no peer is timed out early. Each miss counts until the peer is alive or removed, and it's down at `MAX_MISSES`.
- Each new token comes from one function, which is given the secret, the peer and a count that goes up with each challenge. That it uses all three, so that an old token won't do for a new challenge, is only tested.
- Every change of status or quiet is added, in order, to the history that boards are sent. Nothing else is, except a peer's removal and a quiet that's set again as it was. The last 100,000 are always kept.
- Removing a peer drops its quiet, which gets no event of its own. A quiet that has run out ends with the peer's next change at the latest.
- An outage's beginning becomes one item of news at once. If the peer is quiet, it becomes one when the quiet ends, unless the outage has ended first.
- A peer's coming back is news just when its outage's beginning was. Nothing else is news, and no item is edited, or dropped before it's in a mail.
- After a mail about peers, no more is queued for `MAIL_EVERY`, unless the clock is set back to before it. News is gathered only within that time, and a timer is set for its end.

**What's sent:**
- Saving a peer also queues the probe or challenge that it has to answer, with its stored token.
- Quiet and mail have no say in a peer's status, waits or misses.
- Each gathered item goes into one mail, in order, with 1,000 in every mail but the last. Only the code that sends the mail drops an item, or takes a mail out of the order. That it sends them in that order is only tested.
- An open board is next given the changes that follow its last one, in order, or else a snapshot. It's never a snapshot if the board is at most 100,000 changes behind.
- The reply to a report or a check, and what `GET /peers/:name` shows, are the same whatever token the peer holds, unless the report echoes that token. This is proved of the functions that make those replies, and says nothing of how long they take.

**Where the proofs stop:**
- They end where a message or a mail is queued, or a board's events are picked. Delivering them, and doing so on time, is only tested.
- Reading the settings, telling a collector's key from an operator's session, and telling the state machine what has happened are only tested.
- They assume that the store works as its authors say, and that a history saved by an older build has no gaps. They don't cover a call that panics.
- The first two rules on what's sent wouldn't cover a second way to edit peers, if one were added to src/state.stet.

## What's only checked as it runs
A change that breaks one of these isn't saved:
- When a peer starts a wait, or a check repeats its message, the one message that's waiting for it is its probe, or a challenge with its token.
- When news is marked as mailed, mails with just those items are waiting, at most 1,000 to each.
- When the collector goes away, mail about that outage is waiting.
- While mails about peers wait their turn, there's a job to send the first.

## What's only tested
- That the routes give the state machine the right event, that a fair report is saved, and that the timers run. The whole server is compared with a plain model.
- That a wait starts when its message is really sent, and not while it queues behind others.
- That a check's message goes out under a new `idempotency-key`, at once unless other peers' messages are queued ahead of it, and that a stream of checks doesn't hold it up further.
- That a dead peer is still reported soon after the clock is set back or the waits are lowered, and that its deadline is brought in within about 10 seconds.
- What the mail about peers says, that gathered news and a quiet's end come on time, and that no restart or crash loses an item or raises it again.
- That mails about peers reach the relay in order, whatever it replies, through restarts and an upgrade. Which replies reject a mail outright, and the relay's minute to confirm one.
- What `GET /outages` and `GET /mail` show, the limits on a quiet, and that older data opens.
- That each try at the collector is counted, against `COLLECTOR_WAIT`, even if it hangs. That its mail goes out within two minutes, ahead of the peers', and what it says.
- What the log has and leaves out, and that no token gets into it or into mail when the collector's error repeats one.
- That a start with a new name adds an admin who can remove every earlier one, that none can remove a later one or themselves, and what stops working when one is removed.
- That the health check fails while the timers are stopped.
- That queued probes, challenges and mail go out, through outages, crashes and a full disk, and when mail needs TLS.
- What a snapshot and each event say, that they reach the client, and where a board that reconnects resumes.
- Who may call each route, that the stored rules tell a key from a session, and that a token goes only to the collector and shows in no other reply. That each challenge's token differs from the last. That tokens can't be guessed rests on SipHash.
- That the built server holds 20,000 peers, refuses 3,000 keepalives for one more with no line in the log, takes 120,000 keepalives that have idempotency keys, has every peer after a kill, and reports a collector that then hangs. That it holds back, lists and mails the outages of 20,000 quiet peers. That all 20,000 can be checked and come alive again, by slow/checked_board.stet, which is run by hand.
