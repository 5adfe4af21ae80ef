# Reviews

## 2027-01-07, of bfe57f0 (after "Check a peer now")
**No bug found.**

### What was tried
All of it was on the built server, with a stand-in collector and mail relay.
- **Checks:** of a peer in each status, with a body, with a repeated `idempotency-key`, with old and new tokens echoed, and while the collector hangs. A dead peer that was checked 1,600 times was still mailed as down at 80 s.
- **Callers and text:** strangers, a collector's key on operators' routes and the reverse, an operator removed with a board open, a new password, 300 boards opened and dropped, and odd names and reasons.
- **The collector and the relay:** 3xx, 4xx, 429 and 503 replies, URLs with a path or a query, deferred mail, and 30 refused mails ahead of a good one.
- **Restarts:** eight callers at once through 14 kills and stops. The 6,993 events replayed to the stored statuses, no peer came alive but from half-open, and the mail had just the 1,125 items that they called for. Also a restored backup, a second server on the same data, a store cut short, and one that couldn't be written.
- **The largest board:** 20,000 peers with the longest names and reasons, all quiet, down and checked. Each list took under a second, and an open board got all 160,000 events in order.

Setting the machine's clock wasn't tried.

### For the owner to decide
Each was seen, and could hurt a user. None is counted as a bug, since the notes allow it or it's the server library's way.
1. **The last mail can say the opposite of the truth.** The relay deferred `Peer oslo is down` once, with 452, and oslo came back. A minute later the relay was given `Peer oslo is back`, and then `Peer oslo is down`. NOTES.md allows any order, but a pager shows the latest subject. Should mail about peers go out in order?
2. **A check waits behind every other peer's message.** With 19,999 challenges queued, and a collector that takes 250 ms to reply, a check's challenge was posted after 74 s. The healthy peer was half-open meanwhile. The ticket and README.md say "at once". Should a check go to the front?
3. **A check can page the on-call operator about a healthy peer.** With the collector replying 503 and keepalives still coming, a checked peer was mailed as down after 45 s, which was 15 s before the mail about the collector. An unchecked one stayed alive. With `MAX_MISSES=1`, stopping the board for 6 s just after a check did it too. Should a challenge count as a miss if the collector never took it, or the board was stopped?
4. **A check late in a half-open peer's wait gives it almost no time.** It was checked 4.7 s into its 5 s, and echoed the repeated challenge 0.5 s later. It got 409 and a miss. That's the price of checks not putting off a deadline, and it's challenged again once it answers the next probe.
5. **A script that logs in for each check closes its operator's board.** An operator keeps 20 sessions, and after 25 logins the open board had ended and its token got 401. README.md doesn't give that limit. Should it tell scripts to keep their token, or to have an account of their own?
6. **A full board logs every keepalive that it refuses.** 3,000 of them left 3,000 lines of `State.rules refused a change: the board has at most 20,000 peers`, none of which names the peer. NOTES.md says that such a keepalive isn't logged. Should the note change, or the log?
7. **While nothing can be saved, a dead peer stays alive on the board.** For 75 s an open board got no warning, and no mail came. `/healthz` got 503, a check got 507, and the board caught up afterwards, so this rests on a monitor asking `/healthz`, as README.md says.

## 2027-01-07, of d086449 (a second look at the same code)
**No bug found.**

### What was tried
It was all on the built server, and kept to what the review above left out.
- **The clock:** set back an hour or a day, and forward a day or a month, with a dead peer, a refused challenge, deferred mail or a quiet in progress, and across restarts. Only the server's own reading of the date was shifted. Also a server frozen for 100 s.
- **Upgrades:** data that d500baf, 4d15088 and f448615 had written, after a kill and after a stop, with open outages and waiting mail. Every outage and recovery was mailed, a board resumed, and the old builds then refused the data.
- **Settings:** times of 1 ms, 365 days and fractions of a millisecond, empty and malformed values, and limits lowered and raised during an outage.
- **The collector:** https, a 2xx whose body stalls, is cut short or is 20 MB, HTTP/1.0, a long `Retry-After`, and the board as its own collector. Three peers whose calls hung, each checked nonstop, went down on time and didn't delay a fourth's checks.
- **The relay:** STARTTLS with a login, an untrusted certificate, STARTTLS withheld, and a relay that hangs, drops or refuses at various steps. No login went in the clear. No `Message-ID` or `idempotency-key` was used for something else after a restore.
- **Sustained load:** 20,000 healthy peers at 2,000 keepalives a second, through a 40 s stop, with one board open and with 100. Also 20,000 that only speak when probed. None was mailed as down, no board skipped an event, and the server stayed under 60 MB.
- **Boards and data:** 50 snapshots of 26 MB at once, which took 2.5 GB, a board that stops reading, and reconnecting at the edge of the history. A data folder behind a link, and one replaced while in use, after which writes got 503 and nothing acknowledged was lost. 6,000 bad keys from the collector's address didn't shut it out.

### For the owner to decide
Each was seen, and could hurt a user. None is counted as a bug, since the notes allow it or it's the server library's way. The seven above are still open.
1. **An admin can never be shut out.** After a restart with a new `ADMIN_NAME`, the new admin got 403 `outranked` for removing the old one, whose session could still make a collector's key. A new `ADMIN_PASSWORD` under the old name was ignored, and the old password still worked. So if someone steals the admin's password and changes it, no route or setting takes the account back. Should one?
2. **A mail can be stuck for ten minutes without showing as failing.** The relay read `Peer oslo is down` and never replied, and was sound from then on. The next try came after 600 s, and until then `GET /mail` had `waiting` 1 and nothing in `failing`. With eight such mails, no later one about a peer was tried in the four minutes that it was watched. Should that wait be shorter, or README.md tell a monitor to watch `waiting` too?
3. **A monitor's token stops working after 30 days, however often it's used.** `GET /mail` got 200 on day 29 and 401 on day 31, and the open board ended. README.md says to have a monitor ask that route, which takes only a session, and doesn't give the limit. Should it, or should a monitor have a key?
4. **One peer that the collector refuses gets the collector reported as dead, again and again.** It replied 502 for oslo alone, while rome was healthy and so was sent nothing. `The collector is not answering` came at 78 s, just before `Peer oslo is down`. One accepted check of rome led to a second such mail at 198 s. Should README.md say that a collector has to reply 2xx even for a peer that it can't reach?
5. **Setting the clock back lets a late echo count.** It was set back an hour, one second after a challenge was posted. An echo 120 s later made the peer alive, though `FIRST_WAIT` was 5 s. NOTES.md allows five minutes plus the wait, but this message was no longer queued. Should it get only its wait?
6. **A peer that's removed while down is never mailed as back.** oslo was mailed as down, removed, and alive again after its next keepalive, so the pager's last word stayed `Peer oslo is down`. Should a removal that ends a mailed outage be news?
7. **An operator has two shapes.** `GET /operators` gives each a field `shut`, where `POST /operators` and `POST /login` call it `disabled`. README.md names neither. Which should a script rely on?
