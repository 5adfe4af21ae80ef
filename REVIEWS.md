# Reviews

## 2027-01-07, of bfe57f0 (after "Check a peer now")
**No bug found.**

### What was tried
All of it was on the built server, with a stand-in collector and mail relay.
- **Checks:** of a peer in each status, with a body, with a repeated `idempotency-key`, with old and new tokens echoed, and while the collector hangs. A dead peer that was checked 1,600 times was still mailed as down at 80 s.
- **Callers and text:** strangers, a collector's key on operators' routes and the reverse, an operator removed with a board open, a new password, 300 boards opened and dropped, and odd names and reasons.
- **The collector and the relay:** 3xx, 4xx, 429 and 503 replies, URLs with a path or a query, deferred mail, and 30 refused mails ahead of a good one.
- **Restarts:** eight callers at once through 14 kills and stops. The 6,993 events replayed to the stored statuses, no peer came alive but from half-open, and the mail had just the 1,125 items that they called for. Also a restored backup, a second server on the same data, a store cut short, and one that couldn't be written.
- **The largest board:** 20,000 peers with the longest names and reasons, all quiet, down and checked. Each list took under a second, and an open board got all 160,000 events in order.

Setting the machine's clock wasn't tried.

### For the owner to decide
Each was seen, and could hurt a user. None is counted as a bug, since the notes allow it or it's the server library's way.
1. **The last mail can say the opposite of the truth.** The relay deferred `Peer oslo is down` once, with 452, and oslo came back. A minute later the relay was given `Peer oslo is back`, and then `Peer oslo is down`. NOTES.md allows any order, but a pager shows the latest subject. Should mail about peers go out in order?
2. **A check waits behind every other peer's message.** With 19,999 challenges queued, and a collector that takes 250 ms to reply, a check's challenge was posted after 74 s. The healthy peer was half-open meanwhile. The ticket and README.md say "at once". Should a check go to the front?
3. **A check can page the on-call operator about a healthy peer.** With the collector replying 503 and keepalives still coming, a checked peer was mailed as down after 45 s, which was 15 s before the mail about the collector. An unchecked one stayed alive. With `MAX_MISSES=1`, stopping the board for 6 s just after a check did it too. Should a challenge count as a miss if the collector never took it, or the board was stopped?
4. **A check late in a half-open peer's wait gives it almost no time.** It was checked 4.7 s into its 5 s, and echoed the repeated challenge 0.5 s later. It got 409 and a miss. That's the price of checks not putting off a deadline, and it's challenged again once it answers the next probe.
5. **A script that logs in for each check closes its operator's board.** An operator keeps 20 sessions, and after 25 logins the open board had ended and its token got 401. README.md doesn't give that limit. Should it tell scripts to keep their token, or to have an account of their own?
6. **A full board logs every keepalive that it refuses.** 3,000 of them left 3,000 lines of `State.rules refused a change: the board has at most 20,000 peers`, none of which names the peer. NOTES.md says that such a keepalive isn't logged. Should the note change, or the log?
7. **While nothing can be saved, a dead peer stays alive on the board.** For 75 s an open board got no warning, and no mail came. `/healthz` got 503, a check got 507, and the board caught up afterwards, so this rests on a monitor asking `/healthz`, as README.md says.
