// Why the command gave up, and how it tells its user.
import system

pub table Trouble | exit_code: u8 {
  bad_input       | 1
  cannot_run      | 2
  output_lost     | 3
}

// The command's last word. Nothing is tried again after one.
pub data Failure { trouble: Trouble, message: Text }

// Writes a line to standard error.
pub fn say(message: Str) { Log.line("billing: {system.unquoted_line(message)}") }
