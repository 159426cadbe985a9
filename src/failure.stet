// Why a command can stop short, with the message and the exit code for each reason.
import io
import system
import ./route_reset { Refusal }

pub const exit_done: u8 = 0
const exit_mistake: u8 = 1
const exit_refused: u8 = 2  // cli.report gives a wrong command line this code too.
const exit_lost_output: u8 = 3

pub type Failure =
  | unreadable(io.Error)
  | empty_new
  | mistake(source: Text, line: Int, message: Text)
  | route_refused(Refusal)
  | lost_output(io.Error)

// Prints the message, and returns the exit code. A mistake has the FILE:LINE form that editors can
// jump to.
pub fn Failure.report(self) -> u8 {
  claim result != 0

  match self {
    :unreadable(reason) => io.report(exit_refused, "climbwall: {reason}")
    :empty_new => io.report(
      exit_refused,
      "climbwall: NEW is empty. For a bare wall, use a file with just a comment",
    )
    :mistake(source, line, message) =>
      io.report(exit_mistake, system.unquoted_line("{source}:{line}: {message}"))
    :route_refused(refusal) =>
      io.report(exit_refused, "climbwall: {system.unquoted_line(refusal.message())}")
    :lost_output(reason) =>
      io.report(exit_lost_output, "climbwall: the output is incomplete: {reason}")
  }
}
