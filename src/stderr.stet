// The lines that go to standard error, and how text from outside gets into them.
//
// Text that's put straight into a LogLine is escaped, but it's also cut at 1,000 bytes. A list of
// stops can be far longer, and is no use with its end missing. A LogLine that's put into another is
// never cut, so the `whole_` functions make one of the text first. `system.unquoted_line` does
// that, and keeps all of the text while it escapes any control characters.
import printf
import system

pub fn print(message: LogLine) { Log.line("which-carriage: {message}") }

// For text that has names from a service. Control characters become U+FFFD, as they do in the
// advice.
pub fn whole_name(text: Str) -> LogLine { system.unquoted_line(printf.replace_control_chars(text)) }

// Several of those, inside one pair of quotes.
pub fn whole_list(items: [Text]) -> LogLine { whole_name("\"{items.join(", ")}\"") }

// What the passenger typed, in quotes. Control characters are shown as escapes, such as \x1b.
pub fn whole_argument(text: Str) -> LogLine { system.unquoted_line("\"{text}\"") }
