// Writes the lines for standard error, which all begin with the program's name.
import system

pub const program_name: Literal = "still-recording"

pub fn signed(message: LogLine) -> LogLine { "{system.unquoted_line(program_name)}: {message}" }

pub fn warn(message: LogLine) { Log.line(signed(message)) }
