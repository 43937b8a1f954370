// What the score's format and the recordings' have in common.

// `line` counts from 1, and is none if the mistake is in the file as a whole.
pub data Mistake { message: Text, line: Int? = none }

// Calls `handle` with each line that isn't blank or a comment, and numbers its mistakes.
pub fn each_line(text: Str, handle: fn(Str) fails Mistake) {
  for index, untrimmed in text.trim_prefix("\u{feff}").lines() {
    line = untrimmed.trim()
    if line.is_empty() or line.starts_with("#") { continue }
    handle(line) catch mistake { fail Mistake { ..mistake, line: index + 1 } }
  }
}
