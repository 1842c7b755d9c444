// Reading the mail that a scene's server sends.
import server/scenarios { Checkpoint }

// The paragraphs of each mail that they've been sent, with no line breaks.
pub fn letters_to(name: Str, since: Checkpoint) -> List<List<Text>> {
  since.outgoing_calls("MAIL {name}@example.com").map(it => {
    text = it.body.replace("\r", "")
    text.trim().split_text("\n\n").list().map(paragraph => paragraph.replace("\n", " "))
  })
}
