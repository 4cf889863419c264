// A mail relay for scenes that can refuse one person's mail in any words, which Stet's own can't.
import net
import streams
import tasks

const relay_port: net.Port = 2525

pub const setting: Text = "SMTP=127.0.0.1:{relay_port}"

// Whether the relay refuses the address when it's named, or the mail once it has been sent.
pub type Stage = address | message

// If `reply` is empty, the relay never answers.
pub data Refusal { name: Text, stage: Stage, reply: Text }

pub shared port Relay = Mailboxes { set_refusal, answer, arrived, refused }

pub data Mailboxes {
  refusal: Refusal? = none,
  arrivals: List<Text> = [],
  refused_at: List<Moment> = [],
}

pub fn Mailboxes.set_refusal(edit self, refusal: Refusal?) { @refusal = refusal }

pub fn Mailboxes.answer(edit self, name: Text, stage: Stage, now: Moment) -> Text {
  if @refusal is some(refusal) and refusal.name == name and refusal.stage == stage {
    @refused_at.push(now)
    return refusal.reply
  }

  if stage is :message { @arrivals.push(name) }
  "250 OK"
}

// How many mails have reached this person.
pub fn Mailboxes.arrived(self, name: Text) -> Int { @arrivals.count(it => it == name) }

// When each refused try was made.
pub fn Mailboxes.refused(self) -> List<Moment> { @refused_at }

pub fn serve() {
  listener = net.listen("127.0.0.1", relay_port) catch e { panic("{e}") }
  tasks.workers(() => listener.next_client(), client => converse(client) catch _ {})
}

fn converse(client: net.Conn) {
  var lines = streams.LineReader.new(1000), name = "", is_in_message = false
  client.add("220 relay\r\n")
  while client.next_line(edit lines) {
    line = lines.line().utf8_lossy()
    var reply = "250 OK"
    if is_in_message {
      if line != "." { continue }
      is_in_message = false
      reply = Relay.answer(name, :message, Clock.now())
    } else if line.strip_prefix("RCPT TO:<") is some(address) {
      name = address.cut('@').0
      reply = Relay.answer(name, :address, Clock.now())
    } else if line == "DATA" {
      is_in_message = true
      reply = "354 Go on"
    } else if line == "QUIT" {
      reply = "221 Bye"
    }

    if not reply.is_empty() { client.add("{reply}\r\n") }
  }
}
