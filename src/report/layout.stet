// How sentences are laid out as the lines and paragraphs of a report.
import printf

// The names in these come from another server, and mustn't be able to control the terminal.
pub fn lines(sentences: [Text]) -> Text {
  sentences.map(sentence => printf.replace_control_chars(sentence) + "\n").join("")
}

// An empty one is left out.
pub fn paragraphs(texts: [Text]) -> Text { texts.filter(text => not text.is_empty()).join("\n") }
