# Notes

## Open questions
None.

## What must always hold
1. A peer that is suspect, half-open or down is never shown as alive until it has echoed a challenge that was issued after it left the alive state.
2. An echo counts only if it matches the peer's most recent challenge, and nobody can work a token out from earlier ones.
3. The wait between probes doubles after each unanswered probe, never passes the cap, and resets when the peer answers. A check's probe is an extra one, which has no wait of its own.
4. A board gets each peer's state changes in the order that they happened, and one that falls behind is brought up to date.
5. A peer that has fallen silent and echoes no challenge ends up down, even if it answers probes and however often it's checked, and the on-call operator gets mail about it, unless it was quiet for the whole outage.
6. Only a collector's key can report on a peer, and only an operator can see the board, check or remove a peer, or set or end its quiet.
7. Only an echo clears a failing peer's misses, unless an operator removes it.
8. A peer's probe or challenge, and the news of its outage, are saved in the same change as the peer. No reply shows a token.
9. A peer that has been silent for too long has to echo a challenge, even if it's heard from before its timer has run.
10. A peer isn't charged a miss for the time that its message queues behind others, up to five minutes.
11. Checking or removing a peer, setting or ending its quiet, adding or removing an operator or a key, and changing a password each leave a line in the log that says who did what, and to which. A caller who's refused for a bad token or key is logged too.
12. If the collector accepts nothing for `COLLECTOR_WAIT` while the board keeps trying, the on-call operator is mailed, once, however many peers there are.
13. No mail, log line or reply shows a challenge's token or `COLLECTOR_TOKEN`, even if the collector's error repeats one.
14. Every outage's beginning is mailed, as one item, unless its peer was quiet for the whole outage. No restart or crash loses an item or raises it again.
15. Neither quiet nor gathering changes any peer's status, waits or misses.
16. An alive peer that's checked isn't shown as alive again until it has echoed a challenge issued by that check or after it.
17. A check isn't word from the peer, and is never an item of news.
18. Whoever can set the board's settings and restart it can shut out any admin, and nobody who's merely signed in can prevent that. No admin can remove a later one, or themselves.
19. The relay is never given a mail about peers while an earlier one is still waiting, unless it has rejected that one outright.

## Other rules
- The board is an event stream, and has no page.
- The board knows no tunnel protocol, so it posts each probe and challenge to the collector, which passes it on and posts back what the peer says.
- A peer is down after `MAX_MISSES` probes or challenges have gone unanswered since it was last alive. Answering a probe doesn't clear that count, or a peer that answers probes while it drops traffic would never be reported.
- A peer that goes between down and half-open is still in the same outage, which lasts until it's alive or removed.
- An outage's beginning is an item of news. So is the peer's coming alive, if that beginning was an item. Removal never is, and withdraws nothing.
- An item is mailed at once if no mail about peers was raised in the last `MAIL_EVERY`. Otherwise it's gathered until that time is up, and all that's gathered goes together, in order, 1,000 to a mail.
- `MAIL_EVERY` runs from when a mail is raised, whether or not the relay takes it, and goes by the machine's clock and the present setting. If the clock is set back to before the last mail, the next doesn't wait. What's already gathered follows either change within about 10 seconds.
- An outage's length is given as 0 if the clock was set back to before it began.
- An outage that begins while its peer is quiet is held back, and becomes an item if it's still going on when the quiet runs out or is ended. Quiet holds back nothing else. Removing the peer drops both.
- The mail about an outage that was held back gives when it began, and the peer's last-heard time and misses as of the quiet's end.
- A quiet runs out at its `until` by the machine's clock, so setting that back makes it last longer. Its event's `at` is when the board ended it, which is later if the board was stopped.
- A removal that drops a quiet sends boards only `removed`. A `DELETE` of a quiet is logged even if there was none, and a quiet's reason is never logged.
- A new peer's first keepalive adds it as half-open, so removing a peer and adding it again is no way around the challenge.
- An alive peer isn't challenged while its keepalives keep coming, unless it's checked. A check challenges it even if its silence has run out and its timer is late.
- A check leaves a half-open, suspect or down peer's deadline, wait and misses as they were. So a challenge that's sent again has only the rest of its time, and a check's probe that goes unanswered isn't a miss.
- If a peer's message is still queued for its first try, a check shares it, so that checks can't keep sending it to the back of the queue. Once it has been tried, a check replaces it with one that has a new `idempotency-key`.
- A check's own `idempotency-key` header is ignored, so a repeated request is another check.
- A relay on this machine with no login is sent mail without TLS, and needs no setting for it. If it insists on STARTTLS, `GET /mail` shows its refusals.
- An accepted keepalive, probe answer or echo gets no line of its own in the log.
- A logout, a refused echo and a refused try at making a key or changing a password are logged. Any other write that a route refuses, such as a keepalive for one peer too many, isn't.
- A change is logged just after it's saved, so a crash at that moment can lose its line.
- A peer's name is 1 to 64 ASCII letters, digits and `. _ : -`, and begins with a letter or a digit. Case matters.
- The board holds 20,000 peers. A keepalive for one more gets 409.
- Only a keepalive adds a peer, so one that has never been heard from isn't shown, and a removed one comes back with its next keepalive.
- A keepalive from a suspect or down peer counts as an answer. So does one from a peer whose silence has run out but whose timer is late, which goes straight from alive to half-open. A probe's answer doesn't count as a keepalive for an alive peer.
- A report's `idempotency-key` header is ignored, so a repeated keepalive counts again, and a repeated echo gets 409.
- A half-open peer keeps its challenge and its deadline, whatever else it sends. If the deadline passes, that's a miss, and it's probed again.
- A peer's new probe or challenge replaces one that the collector hasn't yet accepted, and a challenge isn't sent again once it has been echoed.
- A wait runs from the board's first try at posting the message, whether or not the collector takes it, and at the latest from five minutes after it was issued. Until that try, the peer's `due` shows the latest that the wait can end.
- A board that was stopped counts at most one miss for that time, and peers whose silence ran out meanwhile have to echo a challenge.
- While the collector is away, its peers can't be told from silent ones, so they all go down, and that news is gathered as usual. If it hangs and doesn't refuse, that can take half an hour on a large board, since the probes queue.
- The mail about the collector is never gathered or quieted, and delays nothing. It doesn't queue behind the peers' mail, and comes first in `GET /mail`.
- Tries at the collector count in the order that they end, and one that a shutdown cancels doesn't count. The count outlasts a restart, and a time with nothing to post.
- `COLLECTOR_WAIT` goes by the machine's clock. Setting that back to before the first failed try begins the count again.
- Mail is tried until the relay takes it, even if the peer has since recovered or been removed, and there's no limit on how many may wait. A crash can make it arrive twice.
- The relay rejects a mail outright by a 5xx reply to its sender, recipient or text. One to the connection or the login doesn't count, nor does a 503, a 530 or one whose detail is 5.4.5 or 5.5.3, which are sending limits. A mail that has once been rejected holds up no other, whatever its later tries meet.
- Mails that wait their turn aren't `failing`. In `GET /mail`, the one that holds them up comes before the rejected ones.
- Mail that an earlier build left waiting takes its place in the order when its next try is due, which can hold up the rest for a minute after the upgrade.
- A try at a mail also fails if the relay takes 20 seconds over an earlier step, or two minutes in all, as it can by dragging out a reply of many lines.
- An operator may have 100 boards open, and one more gets 429. An idle board is sent a comment line every 15 seconds.
- The history keeps the last 100,000 changes of status or quiet, for all the peers together. A board that reconnects gets a snapshot if its last change is no longer among them.
- Deadlines go by the machine's clock, so setting it forward ends the waits that it skips. If setting it back, or lowering a setting, leaves a deadline further off than a new one could be, it's brought in within about 10 seconds: to `SILENCE` for an alive peer, and for any other to its wait, up to `MAX_WAIT`. A peer whose message hasn't yet been tried gets five minutes more, but not one whose tried message a check has queued again.
- While the disk is full or failing, no change can be saved, so the board goes on showing the last statuses that were, and raises no new mail.
- The first admin's `role` is 1, and each later one's is one higher. Admins that an earlier build added all have 1, so removing one of them takes a new admin.
- A start with an `ADMIN_NAME` that an operator has adds no admin, and logs a warning. It doesn't use the name up, so a start after that operator's removal adds one.
- Any operator may remove a peer. A collector's key works until it's revoked, and may report on any peer.
- `SILENCE`, `FIRST_WAIT`, `MAX_WAIT`, `COLLECTOR_WAIT` and `MAIL_EVERY` may each be from 1 ms to 365 days. A higher value of the first three applies from each peer's next deadline.
