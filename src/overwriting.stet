// Neither command writes its output into one of its inputs, by any name. All of that rule is here.
//
// The two commands check it at different times, because they come by their outputs differently:
//
// - `file` is given a path, and doesn't touch it until it saves. So it compares paths, once the
//   sheet and the clips have been read.
// - `live` is given a standard output that the shell has already opened, and after `>` has emptied.
//   So it compares each input as that's opened, or an emptied one would be refused as damaged, and
//   the real mistake would go unnamed.

import io
import ./failures { Failure }
import ./input_file { Input }
import ./messages { about_clip }
import ./request { Mention }

// This is `file`'s check. It needs every name of a clip, since they may no longer be for one file.
pub fn check_out(out: Path, inputs: [Input]) fails Failure {
  for input in inputs {
    is_same = io.is_same_file(input.path, out) catch e { fail Failure.bad_input("{e}") }
    if is_same { fail :output_is_input(message_for("--out", input.mention)) }
  }
}

// This is `live`'s check. It holds the file that standard output would spoil, if there is one.
pub type StdoutGuard { file: io.Stat? }

// Only a regular file can be spoiled. One socket or terminal may be both the input and the output.
pub fn StdoutGuard.on() -> StdoutGuard fails Failure {
  stat = io.stat("/dev/stdout") catch e { fail Failure.bad_input("{e}") }
  StdoutGuard { file: if stat?.kind == :file { stat } else { none } }
}

// This refuses nothing, for a run whose output goes elsewhere.
pub fn StdoutGuard.off() -> StdoutGuard { StdoutGuard { file: none } }

pub fn StdoutGuard.check(self, input: io.Stat, mention: Mention? = none) fails Failure {
  if @file is some(output) and output.is_same_file(input) {
    // After `2>&1`, the message itself would spoil that input.
    is_merged = io.is_same_file("/dev/stdout", "/dev/stderr") catch _ { false }
    fail :output_is_input(if is_merged { none } else { message_for("the output", mention) })
  }
}

fn message_for(output_name: Str, mention: Mention?) -> Text {
  about_clip(mention, "{output_name} is one of the inputs")
}
