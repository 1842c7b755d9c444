// Reading the mail that a scene's server sends, and holding it up.
import server/scenarios { Checkpoint, kill, listen_at, set_peer, start, wait, write_bytes }

// The paragraphs of each mail that they've been sent, with no line breaks.
pub fn letters_to(name: Str, since: Checkpoint) -> List<List<Text>> {
  since.outgoing_calls("MAIL {name}@example.com").map(it => {
    text = it.body.replace("\r", "")
    text.trim().split_text("\n\n").list().map(paragraph => paragraph.replace("\n", " "))
  })
}

// The first paragraph of each.
pub fn openings_to(name: Str, since: Checkpoint) -> List<Text> {
  letters_to(name, since).map(letter => copy letter[0])
}

pub fn subjects_to(name: Str, since: Checkpoint) -> List<Text> {
  since.outgoing_calls("MAIL {name}@example.com").map(it => it.header("subject"))
}

// ## Held-up mail

pub fn hold_mail() { set_peer("smtp", :down) }

// The server waits up to ten minutes between tries.
pub fn let_mail_out() {
  set_peer("smtp", :ok)
  wait(30m)
}

pub fn let_mail_out_by_restart() {
  kill()
  set_peer("smtp", :ok)
  start([])
  wait(2m)
}

// Restarts the server with a relay that the test plays, which keeps it waiting for a greeting.
pub fn use_slow_relay() {
  listen_at("relay", 2525)
  start(["SMTP=127.0.0.1:2525"])
}

// A relay delivers a mail only once it has the closing dot.
pub data Handover { heard: List<u8>, is_delivered: Bool }

// Has that relay answer at last, as far as asking for the mail's text.
pub fn answer_as_slow_relay() -> Handover {
  var heard = List<u8>()
  for reply in ["220 ready", "250 hello", "250 sender", "250 reader", "354 go on"] {
    heard.extend(write_bytes("relay", "{reply}\r\n", 2s).bytes())
  }

  expect heard.contains("DATA\r\n")
  Handover { is_delivered: heard.ends_with("\r\n.\r\n"), heard }
}
