// A mail relay that can be slow to take one rancher's mail, or refuse it. A scene's own relay
// treats every address alike, and counts a mail as accepted before it has been slow.
import net
import streams
import tasks
import server/scenarios { start }
import ../main { play }
import ./district { District, district }

// The maps are by the rancher's name.
pub type Mailboxes {
  accepted: Map<Text, List<Text>> = Map(),
  delays: Map<Text, Duration> = Map(),
  full: Map<Text, Bool> = Map(),
  down: Bool = false,
}

pub fn Mailboxes.new() -> Mailboxes { Mailboxes {} }

pub shared port Relay = Mailboxes {
  delay_next,
  take_delay,
  set_full,
  is_full,
  set_down,
  is_down,
  accept,
  take_mail,
}

fn Mailboxes.delay_next(edit self, name: Str, delay: Duration) { @delays[name] = delay }

fn Mailboxes.take_delay(edit self, name: Str) -> Duration { @delays.swap_remove(name) else 0s }

fn Mailboxes.set_full(edit self, name: Str, is_full: Bool) { @full[name] = is_full }

fn Mailboxes.is_full(self, name: Str) -> Bool { @full.get(name) == true }

fn Mailboxes.set_down(edit self, is_down: Bool) { @down = is_down }

fn Mailboxes.is_down(self) -> Bool { @down }

fn Mailboxes.accept(edit self, name: Str, text: Str) {
  @accepted.get_or_insert(name, []).push(text)
}

// The text of each mail that has been accepted since the last call, in that order.
fn Mailboxes.take_mail(edit self, name: Str) -> List<Text> { @accepted.swap_remove(name) else [] }

// The scene's district sends its mail here. A test needs `with Relay = Mailboxes()`.
pub fn play_with_relay(scene: fn(District)) {
  play(beside: serve, () => {
    here = district()
    start(["SMTP=127.0.0.1:2525"])
    scene(here)
  })
}

fn serve() {
  listener = net.listen("127.0.0.1", 2525) catch e { panic("the relay can't listen: {e}") }

  // A server that's killed hangs up at any point.
  tasks.workers(() => listener.next_client(), client => converse(client) catch _ {})
}

fn converse(client: net.Conn) {
  if Relay.is_down() { return }
  var lines = streams.LineReader.new_fail_fast(1_000), name = ""
  client.add("220 relay\r\n")
  while client.next_line(edit lines) {
    command = lines.line().utf8_lossy()
    if command.strip_prefix("RCPT TO:<") is some(address) {
      name = address.cut('@').0
      _ = tasks.sleep(Relay.take_delay(name))
      client.add(if Relay.is_full(name) { "552 mailbox full\r\n" } else { "250 ok\r\n" })
    } else if command == "DATA" {
      client.add("354 go on\r\n")
      Relay.accept(name, read_text(client, edit lines) else return)
      client.add("250 accepted\r\n")
    } else {
      client.add("250 ok\r\n")
    }
  }
}

// Gives what follows the headers, or none if the mail breaks off.
fn read_text(client: net.Conn, edit lines: streams.LineReader) -> Text? {
  var mail = ""
  while client.next_line(edit lines) {
    if lines.line() == "." { return Text(try mail.replace("=\n", "").cut_text("\n\n").1) }
    mail.add("{lines.line().utf8_lossy()}\n")
  }

  none
}
