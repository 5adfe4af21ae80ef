// The words of every mail.
import ./contact { Failure }
import ./line { Mail }
import ./news { Item, News }

pub data Letter { subject: Text, text: Text }

pub fn about_peers(mail: Mail, news: News) -> Letter {
  match mail.holds {
    :items(first, last) if first == last => about_one(news.item(first))
    :items(first, last) =>
      about_several(List.filled_by(last - first + 1, at => news.item(first + at)))
    :outage(last_heard, misses) =>
      about_one(Item { peer: mail.peer, down_at: mail.down_at, kind: :down(last_heard, misses) })
  }
}

fn about_one(item: Item) -> Letter {
  Item { peer, down_at, kind } = item
  match kind {
    :down(last_heard, misses) => Letter {
      subject: "Peer {peer} is down",
      text: """
        Peer {peer} was declared down at {down_at}.

        Last heard from: {last_heard}
        Unanswered probes and challenges: {misses}

        The board is still probing it, and won't mail again until it has been alive.
        """,
    }
    :back(at) => Letter {
      subject: "Peer {peer} is back",
      text: """
        Peer {peer} came back at {at} after {whole_seconds(down_at, at)} s.

        It was declared down at {down_at}.
        """,
    }
  }
}

fn about_several(items: [Item]) -> Letter {
  down = items.count(item => item.kind is :down(_, _))
  Letter {
    subject: "Peers: {down} down, {items.size - down} back",
    text: items.map(item => summary_of(item)).join("\n"),
  }
}

fn summary_of(item: Item) -> Text {
  match item.kind {
    :down(_, _) => "{item.peer} down at {item.down_at}"
    :back(at) => "{item.peer} back at {at} after {whole_seconds(item.down_at, at)} s"
  }
}

// An outage can end before the time that it began, if the clock was set back meanwhile.
fn whole_seconds(down_at: Moment, back_at: Moment) -> Int {
  if back_at < down_at { 0 } else { (back_at - down_at).ms() / 1_000 }
}

pub fn about_collector(first_failed_at: Moment, away_at: Moment, latest: Failure) -> Letter {
  how: Text = match latest {
    :replied(status) => "the collector replied {status}"
    :no_connection => "the board couldn't connect"
    :cut_off => "the call was cut off with no reply"
  }

  Letter {
    subject: "The collector is not answering",
    text: """
      The collector was declared away at {away_at}, since it isn't
      accepting the board's probes and challenges.

      The first try failed at: {first_failed_at}
      How the latest try failed: {how}

      Peers that are reported down meanwhile may be healthy. The board is still
      trying, and won't mail about the collector again until it has accepted a try.
      """,
  }
}
