// A mail relay for scenes, which can answer each mail differently, or not at all.
import net
import streams
import tasks
import server/scenarios { start }
import ./scenes { Site, with_site }

// What the relay says once it has been given all of a mail.
pub const takes = "250 2.0.0 queued"
pub const defers = "452 4.3.1 out of room"
pub const rejects = "554 5.6.0 message content rejected"
pub const hangs = ""
pub const dawdles = "250-not yet"  // It says this every ten seconds, and never finishes.

pub data Try { subject: Text, id: Text, text: Text, reply: Text, at: Moment }

pub type Script {
  usual: Text = takes,
  delay: Duration = 0s,
  ignored: Text? = none,  // A command that it never replies to.
  by_subject: Map<Text, Text> = Map(),
  given: List<Try> = [],
}

pub fn Script.new() -> Script { Script {} }

pub shared port Relay = Script { answer_all, answer, set_delay, ignore, ignores, receive, tries }

pub fn Script.answer_all(edit self, reply: Str) {
  @usual = reply
  @by_subject.clear()
}

pub fn Script.answer(edit self, subject: Str, reply: Str) { @by_subject[subject] = reply }

pub fn Script.set_delay(edit self, delay: Duration) { @delay = delay }

pub fn Script.ignore(edit self, take command: Text?) { @ignored = command }

pub fn Script.ignores(self, line: [u8]) -> Bool {
  @ignored is some(command) and line.starts_with(command)
}

pub fn Script.receive(edit self, text: Str, at: Moment) -> (Text, Duration) {
  subject = header(text, "Subject")
  reply = @by_subject.get(subject) else @usual
  @given.push(Try { subject, id: header(text, "Message-ID"), text, reply, at })
  (reply, @delay)
}

pub fn Script.tries(self) -> List<Try> { @given }

fn header(text: Str, name: Str) -> Text {
  text.lines().filter_map(line => line.strip_prefix("{name}: ")).first() else panic("no {name}")
}

pub fn given() -> List<Text> { Relay.tries().map(tried => tried.subject) }

pub fn taken() -> List<Text> {
  Relay.tries().filter(tried => tried.reply == takes).map(tried => tried.subject)
}

pub const setting = "SMTP=127.0.0.1:2525"

pub fn with_relay(scene: fn(Site)) {
  with_site(site => {
    start([setting])
    while_relaying(() => scene(site))
  })
}

pub fn while_relaying(scene: fn()) {
  listener = net.listen("127.0.0.1", 2525) catch e { panic("{e}") }
  tasks.cancel_when(scene, () => {
    tasks.workers(() => listener.next_client(), client => converse(client) catch _ {})
  })
}

fn converse(client: net.Conn) {
  var lines = streams.LineReader.new(1_000)
  client.add("220 relay\r\n")
  while client.next_line(edit lines) {
    if Relay.ignores(lines.line()) {
      while client.next_line(edit lines) {}
      return
    }

    if not lines.line().starts_with("DATA") {
      client.add("250 ok\r\n")
      continue
    }

    client.add("354 go on\r\n")
    var text = ""
    loop {
      if not client.next_line(edit lines) { return }
      if lines.line() == "." { break }
      text.add("{lines.line().utf8_lossy()}\n")
    }

    (reply, delay) = Relay.receive(text, scenes.now())
    _ = tasks.sleep(delay)
    if reply != hangs { client.add("{reply}\r\n") }
    while reply == dawdles and tasks.sleep(10s) is :woke { client.add("{reply}\r\n") }
  }
}
