// Tests of when the relay is given each mail.
import server/scenarios { becomes_true, kill, move_clock, power_loss, set_peer, start, wait }
import ./relay { Relay, Script, dawdles, defers, hangs, rejects, takes, with_relay }
import ./scenes { Site, clock, start_with_quick_outages, wait_until, with_site }

with scenarios, Relay = Script()

const down = "Peer oslo is down"
const back = "Peer oslo is back"

test "a mail that the relay hasn't confirmed in a minute is failing, and is tried again" {
  with_relay(site => {
    Relay.answer_all(hangs)
    site.go_down_at("oslo", clock(0))
    wait_until(clock(0, 59))
    expect site.admin.get("/mail").int_at("failing.size") == 0 and relay.given() == [down]

    Relay.answer_all(takes)
    wait_until(clock(1) + 900ms)
    expect site.admin.get("/mail").text_at("failing.0.peer") == "oslo"
    wait(10s)
    expect relay.given() == [down, down] and Relay.tries()[0].id == Relay.tries()[1].id
    expect site.admin.get("/mail").int_at("waiting") == 0
  })
}

// Raises one mail, about a peer or about the collector.
fn raise_each_kind(site: Site) {
  if each(true, false) {
    start(["MAX_MISSES=1"])
  } else {
    start(["MAX_MISSES=1000", "COLLECTOR_WAIT=1ms"])
    set_peer("collector", :status(503))
  }

  site.keepalive("oslo")
  expect becomes_true(10s, () => site.admin.get("/mail").int_at("waiting") == 1)
}

test "wherever the relay stalls on any kind of mail, it's soon failing, and then goes" {
  (command, reply, limit): (Text?, Str, Duration) = each(
    (some("EHLO"), takes, 20s),
    (some("MAIL"), takes, 20s),
    (some("RCPT"), takes, 20s),
    (some("DATA"), takes, 20s),
    (none, hangs, 1m),
    (none, dawdles, 2m),
  )

  with_relay(site => {
    Relay.ignore(command)
    Relay.answer_all(reply)
    raise_each_kind(site)
    wait(limit + 500ms)
    expect site.admin.get("/mail").int_at("failing.size") == 1

    Relay.ignore(none)
    Relay.answer_all(takes)
    wait(limit + 10s)
    expect site.admin.get("/mail").int_at("waiting") == 0 and relay.taken().size == 1
    expect Set.of(Relay.tries().map(tried => tried.id)).size == 1
  })
}

test "a relay that confirms within the minute gets no copy" {
  with_relay(site => {
    Relay.set_delay(59s)
    raise_each_kind(site)
    wait(3m)
    expect relay.given().size == 1 and site.admin.get("/mail").int_at("waiting") == 0
  })
}

// Expects that many mails to be waiting, and just one about oslo's outage to be failing.
fn expect_oslo_failing(site: Site, waiting: Int) {
  unsent = site.admin.get("/mail")
  expect unsent.int_at("waiting") == waiting and unsent.int_at("failing.size") == 1
  expect unsent.text_at("failing.0.peer") == "oslo"
}

test "mails that have waited for the relay, and through a crash, reach it in order" {
  with_site(site => {
    set_peer("smtp", :down)
    site.go_down_at("oslo", clock(0))
    wait_until(clock(2))
    site.bring_alive("oslo")
    wait_until(clock(10))
    kill()
    start([])
    expect site.admin.get("/mail").int_at("waiting") == 3

    wait_until(clock(20, each(0, 15, 30, 45)))
    set_peer("smtp", :ok)
    wait_until(clock(23))
    expect site.subjects() == [down, back, down] and site.admin.get("/mail").int_at("waiting") == 0
    expect site.mail_times()[2] - site.mail_times()[0] < 1s
  })
}

test "a mail that's deferred holds up the next" {
  with_relay(site => {
    Relay.answer(down, each(defers, "550 5.4.5 daily quota spent"))
    site.go_down_at("oslo", clock(0))
    wait_until(clock(0, 30))
    site.bring_alive("oslo")
    site.keep_alive_until("oslo", clock(4))
    expect not relay.given().has(back)
    expect_oslo_failing(site, waiting: 2)

    site.keep_alive_until("oslo", clock(5))
    Relay.answer_all(takes)
    site.keep_alive_until("oslo", clock(8))
    expect relay.taken() == [down, back]
  })
}

test "a mail that's rejected holds up no other, and is still tried" {
  with_relay(site => {
    Relay.answer(down, each(rejects, "554 no", "550 5.7.1 spam"))
    site.go_down_at("oslo", clock(0))
    wait_until(clock(0) + 500ms)
    expect relay.given() == [down]
    refusal = site.admin.get("/mail").text_at("failing.0.error")
    expect refusal.starts_with("the mail was refused")

    site.go_down_at("rome", clock(2))
    wait_until(clock(2, 1))
    expect relay.taken() == ["Peer rome is down"]
    wait_until(clock(4))
    expect_oslo_failing(site, waiting: 1)
    expect site.admin.get("/mail").text_at("failing.0.error") == refusal

    Relay.answer_all(takes)
    wait(61s)
    expect relay.taken() == ["Peer rome is down", down]
    expect Set.of(Relay.tries().map(tried => tried.id)).size == 2
    expect scenarios.stored_rows("news.items").is_empty()
  })
}

test "a mail that isn't confirmed keeps its place" {
  with_relay(site => {
    Relay.answer_all(hangs)
    site.go_down_at("oslo", clock(0))
    wait_until(clock(0, 30))
    site.bring_alive("oslo")
    site.keep_alive_until("oslo", clock(1, 30))
    expect_oslo_failing(site, waiting: 2)

    site.keep_alive_until("oslo", clock(2))
    Relay.answer_all(takes)
    site.keep_alive_until("oslo", clock(6))
    expect relay.given() == [down, down, down, back] and relay.taken() == [down, back]
    expect Set.of(Relay.tries()[..3].map(tried => tried.id)).size == 1
  })
}

// With this, each item of news has a mail of its own.
const no_gathering = "MAIL_EVERY=1ms"

fn raise_mail(site: Site, number: Int) {
  site.keepalive("p{number}")
  wait(1.5s)
}

fn subject_of(number: Int) -> Text { "Peer p{number} is down" }

table Answer | reply: Str {
  take_it    | takes
  defer_it   | defers
  reject_it  | rejects
  hang       | hangs
  want_login | "530 5.7.0 log in first"
}

type Number = Int where 0 <= it < 4
type Seconds = Int where 1 <= it <= 70

type Turn =
  | raise(Answer)
  | answer(Number, Answer)
  | pass(Seconds)
  | restart
  | lose_power
  | set_clock_back

type Turns = List<Turn> where it.size <= 12

// No mail has been given to the relay before it had taken or rejected every earlier one.
fn expect_order(raised: Int) {
  subjects = List.filled_by(raised, number => subject_of(number))
  var passed = Set<Text>()
  for tried in Relay.tries() {
    number = subjects.find(tried.subject) else panic("that mail wasn't raised")
    expect subjects[..number].all(earlier => passed.has(earlier))
    if tried.reply == takes or tried.reply == rejects { passed.add(tried.subject) }
  }
}

test "whatever the relay says, no mail overtakes one that it hasn't rejected, and none is lost" (
  turns: Turns,
) {
  set_time_limit(5m)
  with_relay(site => {
    start_with_quick_outages([no_gathering])
    var raised = 0
    for turn in turns {
      match turn {
        :raise(answer) => {
          Relay.answer(subject_of(raised), answer.reply)
          raise_mail(site, raised)
          raised += 1
        }
        :answer(number, answer) => Relay.answer(subject_of(number), answer.reply)
        :pass(seconds) => wait(seconds * 1s)
        :restart => start([])
        :lose_power => {
          power_loss()
          start([])
        }
        :set_clock_back => move_clock(-1h)
      }

      wait(500ms)
      expect site.admin.get("/mail").int_at("waiting") == raised - relay.taken().size
    }

    Relay.answer_all(takes)
    wait(130s)
    expect_order(raised)
    expect relay.taken().sorted() == List.filled_by(raised, number => subject_of(number)).sorted()
    expect Set.of(Relay.tries().map(tried => tried.id)).size == raised
  })
}

test "rejected mails hold up no other, however many there are and whatever their next tries meet" {
  with_relay(site => {
    start_with_quick_outages([no_gathering])
    Relay.answer_all(rejects)
    for number in 0..30 { raise_mail(site, number) }
    Relay.answer_all(each(rejects, defers, hangs, "421 4.3.2 closing"))

    for number in 30..35 {
      wait(25s)
      Relay.answer(subject_of(number), takes)
      raise_mail(site, number)
      expect relay.taken().last() == subject_of(number)
    }

    expect site.admin.get("/mail").int_at("failing.size") == 30
  })
}

test "the mail about the collector neither waits for the peers' nor delays it" {
  away = "The collector is not answering"
  with_relay(site => {
    set_peer("collector", :status(503))
    is_peer_first = each(true, false)
    start(if is_peer_first { ["MAX_MISSES=1"] } else { ["COLLECTOR_WAIT=1ms"] })
    Relay.answer(if is_peer_first { down } else { away }, each(defers, hangs))
    site.keepalive("oslo")
    wait(81s)
    expect relay.taken() == [if is_peer_first { away } else { down }]
  })
}

test "whatever fails, a waiting mail goes before the next, and no copy of it comes after that" {
  set_time_limit(5m)
  with_site(site => {
    start_with_quick_outages([no_gathering])
    set_peer("smtp", :down)
    for number in 0..3 { raise_mail(site, number) }
    start([scenes.relay_login])
    wait(2m)

    // The next try is due as the board starts.
    kill()
    wait(1m)
    set_peer("smtp", :ok)
    simulate(() => {
      start([])
      wait(1s)
    })

    expect becomes_true(20m, () => site.admin.get("/mail").int_at("waiting") == 0)
    var subjects = site.subjects()
    subjects.dedup()
    expect subjects == List.filled_by(3, number => subject_of(number))
  })
}
