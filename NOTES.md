# Notes

## Open questions
None.

## What must always hold
1. A peer that's new, has been silent for too long or has been checked isn't shown as alive until it echoes a challenge that was issued since it was last alive. That holds even if it's heard from before its timer has run.
2. An echo counts only if it matches the peer's most recent challenge. Nobody can work a token out from earlier ones, and no mail, log line or reply shows one or `COLLECTOR_TOKEN`, even if the collector's error repeats it.
3. The wait between probes doubles after each unanswered probe but a check's, never passes the cap, and resets when the peer answers. A peer isn't charged a miss for the time that its message queues behind others, up to five minutes.
4. A peer that has fallen silent and echoes no challenge ends up down, whatever else it sends, however often it's checked, and whatever becomes of its news. Only an echo or its removal clears its misses. Its outage's beginning is mailed, as one item, unless it was quiet for the whole outage.
5. A peer's probe or challenge, and the news of its outage, are saved in the same change as the peer. No restart or crash loses an item or raises it again.
6. A board gets each peer's state changes in the order that they happened, and one that falls behind is brought up to date.
7. The relay is never given a mail about peers while an earlier one is still waiting, unless it has rejected that one outright.
8. If the collector accepts nothing for `COLLECTOR_WAIT` while the board keeps trying, the on-call operator is mailed, once, however many peers there are.
9. Only a collector's key can report on a peer, and only an operator can see the board, check or remove a peer, or set or end its quiet.
10. Whoever can set the board's settings and restart it can shut out any admin, and nobody who's merely signed in can prevent that. An admin who tries to remove a later one, or themselves, gets 403.
11. Checking or removing a peer, setting or ending its quiet, adding or removing an operator or a key, and changing a password each leave a line in the log that says who did what, and to which. A caller who's refused for a bad token or key is logged too.

## Other rules
### Peers
- A peer's name is 1 to 64 ASCII letters, digits and `. _ : -`, and begins with a letter or a digit. Case matters.
- Only a keepalive adds a peer, so a removed one comes back with its next. A keepalive for one peer too many gets 409.
- A keepalive from a suspect or down peer counts as an answer. So does one from a peer whose silence has run out but whose timer is late, which goes straight to half-open. A probe's answer doesn't count as a keepalive for an alive peer.
- A half-open peer keeps its challenge and its deadline, whatever else it sends. If the deadline passes, that's a miss, and it's probed again.
- A new probe or challenge replaces one that the collector hasn't yet accepted, and a challenge isn't sent again once it has been echoed.
- A wait runs from the first try at posting the message, whether or not the collector takes it. Until that try, the peer's `due` shows the latest that the wait can end.
- The `idempotency-key` header of a report or a check is ignored, so a repeated keepalive or check counts again, and a repeated echo gets 409.
- `GET /outages` lists the oldest outage first, and then goes by name.

### Checks
- A check replies with the peer as `GET /peers/:name` then shows it, or 404. It isn't word from the peer, so it leaves `last_heard` alone, and its probe has no wait or miss of its own.
- A check challenges an alive peer even if its silence has run out and its timer is late.
- If a peer's message is still queued for its first try, a check shares it. Once it has been tried, a check replaces it with one that has a new `idempotency-key`.

### Quiet
- A peer's `quiet` has `until` and `reason`, or is null. A new `PUT` replaces it.
- Removing a peer drops its quiet and any outage that it held back, and sends boards only `removed`. It withdraws no other news.
- The mail about an outage that was held back gives when it began, and the peer's last-heard time and misses as of the quiet's end.
- When a quiet runs out, its event's `at` is when the board ended it, which is later than `until` if the board was stopped.

### Mail
- `MAIL_EVERY` runs from when a mail about peers is raised, whether or not the relay takes it. Gathered items go 1,000 to a mail, with a line for each, such as `oslo back at TIME after 40 s`.
- The mail about the collector is never gathered or quieted, and neither waits for the peers' mail nor delays it.
- There's no limit on how many mails may wait, and each is sent even if its peer has since recovered or been removed.
- The relay has 20 seconds for each step, one minute to confirm a mail once it has all of it, and two minutes in all. Otherwise the mail is `failing`, keeps its place, and is tried again with the same `Message-ID`. So a slow relay or a crash can make it arrive more than once.
- The relay rejects a mail outright by a 5xx reply to its sender, recipient or text. One to the connection or the login doesn't count, nor does a 503, a 530 or one whose detail is 5.4.5 or 5.5.3, which are sending limits. A mail that has once been rejected holds up no other, whatever its later tries meet.
- A relay on this machine with no login is sent mail without TLS, except on port 465. If it insists on STARTTLS, `GET /mail` shows its refusals.
- `failing` lists the collector's mail, then the one that holds up the rest, then the rejected ones. Mails that wait their turn aren't in it. An entry's `peer` and `down_at` are its first item's peer and the beginning of that outage, or for the collector, null and when it was declared away.

### The collector
- The collector is away once a try fails `COLLECTOR_WAIT` or more after an earlier one did, with none accepted in between, and it's back at the next accepted try. Its reports don't count, and a board that has nothing to post notices nothing.
- Tries count in the order that they end, and one that a shutdown cancels doesn't count. The count outlasts a restart, and a time with nothing to post.
- If the collector hangs, a large board's peers can take half an hour to go down, since their probes queue.

### Boards, accounts and the log
- An operator may have 100 boards open, and one more gets 429. An idle board is sent a comment line every 15 seconds.
- The history keeps the last 100,000 changes of status or quiet, for all the peers together. A board that's further behind gets a snapshot.
- Any operator may remove a peer. A collector's key works until it's revoked, and may report on any peer.
- The first admin's `role` is 1, and each later one's is one higher.
- A start with an `ADMIN_NAME` that an operator has logs a warning. It doesn't use the name up, so a start after that operator's removal adds the admin.
- A logout, a refused echo and a refused try at making a key or changing a password are logged. An accepted report isn't, and nor is any other write that a route refuses.
- A `DELETE` of a quiet is logged even if there was none, and a quiet's reason is never logged.
- A change is logged just after it's saved, so a crash at that moment can lose its line.

### Clocks, settings and stops
- `SILENCE`, `FIRST_WAIT`, `MAX_WAIT`, `COLLECTOR_WAIT` and `MAIL_EVERY` may each be from 1 ms to 365 days. A higher value of the first three applies from each peer's next deadline.
- Every time goes by the machine's clock, so setting it forward ends the waits that it skips, and setting it back makes a quiet last longer.
- If setting the clock back, or lowering a setting, leaves a deadline further off than a new one could be, it's brought in within about 10 seconds: to `SILENCE` for an alive peer, and for any other to its wait, up to `MAX_WAIT`. A peer whose message hasn't yet been tried gets five minutes more, but not one whose tried message a check has queued again.
- If the clock is set back to before the last mail about peers, the next doesn't wait. What's already gathered follows that, or a new `MAIL_EVERY`, within about 10 seconds.
- Setting the clock back to before the collector's first failed try begins that count again. Setting it back to before an outage began makes its length 0.
- A board that was stopped counts at most one miss for that time.
- While the disk is full or failing, the board goes on showing the last statuses that it saved, and raises no new mail.

### Older data
- An outage from before peers had `down_since` counts as mailed, and is dated by the peer's `last_heard` at the upgrade. A `change` from then is replayed with a `down_since` of null.
- Mail from before it went in order keeps its `Message-ID`, and takes its place when its next try is due, which can hold up the rest for a minute.
- Admins from before they outranked each other all have role 1, so removing one of them takes a new admin.
