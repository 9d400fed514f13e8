// What all messages have in common: how one names its cue or its clip, and how it's shown.

import io
import system
import ./request { Mention }

// Begins a message about one cue with its line, if it's from a sheet.
pub fn about(line: Size?, message: Str) -> Text {
  if line is some(number) { "line {number}: {message}" } else { copy message }
}

// What a message calls a cue's time.
pub fn time_name(line: Size?) -> Str {
  if line is none { "--at" } else { "the cue's time" }
}

// Adds the line and the name by which a sheet first mentions the clip, if it's from a sheet.
pub fn about_clip(mention: Mention?, message: Str) -> Text {
  first = mention else return copy message
  about(first.line, "{message} ({first.name})")
}

// Shows the message to the engineer, if there is one. A clip's name in it is escaped as in a
// failure.
pub fn say(message: Text?) {
  if message is some(text) { io.print_error("splice: {system.unquoted_line(text)}") }
}
