// The command line: reads one format into a wall, and prints the wall in the other.
import cli
import io
import system
import ./grid_format
import ./lines { Mistake }
import ./list_format

// Converts grids of climbing wall panels to a list of hold placements, and back.
// With no FILE, or with -, it reads standard input.
type Command =
  | to_list(file: cli.FileOrDash?)   // read grids, and print a placement list
  | to_grids(file: cli.FileOrDash?)  // read a placement list, and print grids

Command is cli.Cli

fn Command.file(self) -> cli.FileOrDash? {
  match self {
    :to_list(file) | :to_grids(file) => file
  }
}

// The whole input is checked before anything is printed, so a mistake leaves no partial output.
fn convert(command: Command, input: [u8]) {
  claim before io.with_stdout(_) { grid_format.read returned _ or list_format.read returned _ }
  claim if fails Mistake(_) { io.with_stdout never called }
  claim never uses Stdout except [io.with_stdout]

  // No mistake is swallowed, and a writer gets the very wall that was read.
  claim if succeeds { io.with_stdout returned _ }
  claim before list_format.write(wall, _) {
    last grid_format.read(input) returned read and identical(read, wall)
  }

  claim before grid_format.write(wall, _) {
    last list_format.read(input) returned read and identical(read, wall)
  }

  // The format that was asked for is written once, and the other not at all.
  claim if succeeds {
    list_format.write.calls.size == Int(command is :to_list(_))
      and grid_format.write.calls.size == Int(command is :to_grids(_))
  }

  match command {
    :to_list(_) => {
      wall = grid_format.read(input)
      io.with_stdout(add => list_format.write(wall, add))
    }
    :to_grids(_) => {
      wall = list_format.read(input)
      io.with_stdout(add => grid_format.write(wall, add))
    }
  }
}

// Uses the FILE:LINE form that editors can jump to.
fn report_mistake(file: cli.File?, mistake: Mistake) -> u8 {
  source = file?.text() else "<stdin>"
  io.report(1, system.unquoted_line("{source}:{mistake.line}: {mistake.message}"))
}

fn main() -> u8 {
  // Nothing else prints to standard output, apart from the help.
  claim never uses Stdout except [convert, cli.read, cli.report]
  claim if convert failed _ { result != 0 }

  // Once a command has been given, 0 means that it was carried out on all the input that was read.
  claim if result == 0 {
    after cli.read<Command> returned _ { convert returned _ }
  }

  claim before convert(given, bytes) {
    last cli.read<Command> returned given and last io.Reader.read_all returned bytes
  }

  command = cli.read<Command>("climbwall") catch e { return cli.report(e) }
  file = command.file()?.file()
  input = io.reader_or_stdin(file?.path()).read_all() catch e {
    return io.report(2, "climbwall: {e}")
  }

  convert(command, input) catch e {
    return match e {
      Mistake(mistake) => report_mistake(file, mistake)
      io.Error(reason) => io.report(3, "climbwall: the output is incomplete: {reason}")
    }
  }

  0
}
