// The ways that a run can fail. src/main.stet gives each one its exit code.

import ./capture { Damaged }
import ./messages { about, about_clip }
import ./request { Mention }

// Each one holds the message for the user.
pub type Failure =
  | does_not_fit(Text)
  | bad_input(Text)
  | output_is_input(Text?)  // It has none if the message would spoil that input too.
  | write_failed(Text)

pub fn bad_line(line: Size?, message: Str) -> Failure { :bad_input(about(line, message)) }

pub fn bad_clip(mention: Mention?, message: Str) -> Failure {
  :bad_input(about_clip(mention, message))
}

pub fn damaged_clip(mention: Mention?, damage: Damaged) -> Failure {
  bad_clip(mention, "the alert can't be used: {damage.message}")
}

pub fn damaged_program(damage: Damaged) -> Failure {
  :bad_input("the program can't be used: {damage.message}")
}
