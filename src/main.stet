// The command line: prints a wall in the other format, or the steps from one wall to another.
import cli
import io
import ./failure { Failure, exit_done }
import ./grid_format
import ./invisible
import ./layout { Format }
import ./lines { Mistake }
import ./list_format
import ./reset { Step }
import ./route_name { RouteName }
import ./route_reset
import ./step_format
import ./wall { Wall }
import ./warnings { Warning }

// Converts grids of climbing wall panels to a list of hold placements, and back, and plans resets.
// With no FILE, or with -, it reads standard input.
// OLD and NEW may each be grids or a list, and one of them may be -.
// reset --route NAME prints only the work that one route needs.
type Command =
  | to_list(file: cli.FileOrDash?)   // read grids, and print a placement list
  | to_grids(file: cli.FileOrDash?)  // read a placement list, and print grids
  // print the steps that turn OLD into NEW
  | reset(old: cli.FileOrDash, new: cli.FileOrDash, ResetOptions)

data ResetOptions {
  route: cli.AnyText?,  // print only this route's steps, and take down any hold in their way
}

Command is cli.Cli
ResetOptions is cli.Cli { route as "--route NAME" }

// The whole input is checked before anything is printed, so a mistake leaves no partial output.
fn convert(from: Format, input: [u8]) {
  claim before io.with_stdout(_) { grid_format.read returned _ or list_format.read returned _ }
  claim if fails Mistake(_) { io.with_stdout never called }
  claim never uses Stdout except [io.with_stdout]

  // No mistake is swallowed, and a writer gets the very wall that was read.
  claim if succeeds { io.with_stdout returned _ }
  claim before list_format.write(wall, _) {
    last grid_format.read(input) returned read and identical(read, wall)
  }

  claim before grid_format.write(wall, _) {
    last list_format.read(input) returned read and identical(read, wall)
  }

  // The format that was asked for is written once, and the other not at all.
  claim if succeeds {
    list_format.write.calls.size == Int(from is :grids)
      and grid_format.write.calls.size == Int(from is :list)
  }

  match from {
    :grids => {
      wall = grid_format.read(input)
      io.with_stdout(add => list_format.write(wall, add))
    }
    :list => {
      wall = list_format.read(input)
      io.with_stdout(add => grid_format.write(wall, add))
    }
  }
}

// Reads standard input if there's no file.
fn read_input(file: cli.File?) -> List<u8> {
  io.reader_or_stdin(file?.path()).read_all() catch e { fail Failure.unreadable(e) }
}

fn mistake_in(file: cli.File?, input: [u8], mistake: Mistake) -> Failure {
  :mistake(file?.text() else "<stdin>", mistake.line, invisible.explain(mistake, input))
}

fn run_conversion(from: Format, file: cli.File?) {
  input = read_input(file)
  convert(from, input) catch e {
    match e {
      Mistake(mistake) => fail mistake_in(file, input, mistake)
      io.Error(reason) => fail Failure.lost_output(reason)
    }
  }
}

// Says that the wall was read from the file's bytes.
spec fn was_read_from(file: cli.File?, wall: Wall) -> Bool {
  any read_input(opened) returned bytes {
    identical(opened, file)
      and any layout.read(input) returned read { input == bytes and identical(read, wall) }
  }
}

// A file that can't be read is reported first, then an empty NEW, and then a mistake.
fn read_walls(old_file: cli.File?, new_file: cli.File?) -> (Wall, Wall) {
  // These are OLD's wall and NEW's, and neither file had a mistake.
  claim if succeeds {
    was_read_from(old_file, result.0) and was_read_from(new_file, result.1)
  }

  claim if succeeds { layout.read.calls.size == 2 and layout.read never failed }

  // A command that fails leaves nothing in its pipe, so an empty NEW never gives a wall.
  claim if succeeds {
    last read_input(file) returned bytes and identical(file, new_file) and not bytes.is_empty()
  }

  old_input = read_input(old_file)
  new_input = read_input(new_file)
  if new_input.is_empty() { fail Failure.empty_new }
  before = layout.read(old_input) catch e { fail mistake_in(old_file, old_input, e) }
  after = layout.read(new_input) catch e { fail mistake_in(new_file, new_input, e) }
  (before, after)
}

fn print_steps(steps: [Step]) {
  io.with_stdout(add => step_format.write(steps, add)) catch e { fail Failure.lost_output(e) }
}

// One write does for them all, since there may be a million.
fn warn(found: [Warning]) {
  if found.is_empty() { return }
  io.print_error(found.map(warning => "warning: {warning.message()}").join("\n"))
}

fn reset_wall(before: Wall, after: Wall) {
  // The writer gets the very plan between these walls.
  claim before reset.plan(given, _) { identical(given, before) }
  claim before reset.plan(_, given) { identical(given, after) }
  claim before step_format.write(steps, _) {
    last reset.plan returned planned and identical(planned, steps)
  }

  print_steps(reset.plan(before, after))
}

fn reset_route(before: Wall, after: Wall, route: RouteName) {
  // The plan and the warnings are for these walls and this route.
  claim before route_reset.plan(given_before, given_after, given_route) {
    identical((given_before, given_after, given_route), (before, after, route))
  }

  claim before warnings.find(given_before, given_after, given_route, _) {
    identical((given_before, given_after, given_route), (before, after, route))
  }

  // The writer gets that very plan, and only once the warnings about it have been given.
  claim before step_format.write(steps, _) {
    last route_reset.plan returned planned
      and identical(planned, steps)
      and last warnings.find(_, _, _, checked) returned found
      and identical(checked, steps)
      and last warn(given) returned _
      and identical(given, found)
  }

  // A refusal gives no warning.
  claim before warn(_) { route_reset.plan returned _ }

  steps = route_reset.plan(before, after, route) catch e { fail Failure.route_refused(e) }

  // Warnings go first, since a reader that stops early would end the program before them.
  warn(warnings.find(before, after, route, steps))
  print_steps(steps)
}

// Says that the last call of `read_walls` got these files, and returned these walls.
spec fn were_read(old_file: cli.File?, new_file: cli.File?, before: Wall, after: Wall) -> Bool {
  last read_walls(first, second) returned walls
    and identical((first, second), (old_file, new_file))
    and identical(walls, (before, after))
}

fn run_reset(old_file: cli.File?, new_file: cli.File?, route: RouteName?) {
  // Only these two print steps, and only the second warns. Success means that all were printed.
  claim never uses Stdout except [io.with_stdout]
  claim never uses io.with_stdout except [reset_wall, reset_route]
  claim never uses warn except [reset_route]
  claim if succeeds {
    io.with_stdout returned _ and step_format.write.calls.size == 1
  }

  // The reset that was asked for gets the walls from these two files.
  claim before reset_wall(before, after) {
    route is none and were_read(old_file, new_file, before, after)
  }

  claim before reset_route(before, after, name) {
    route == name and were_read(old_file, new_file, before, after)
  }

  (before, after) = read_walls(old_file, new_file)
  if route is some(name) { reset_route(before, after, name) } else { reset_wall(before, after) }
}

fn read_command() -> Command {
  command = cli.read<Command>("climbwall", reject_repeats: true)
  if command is :reset(old_file, new_file, _)
      and old_file.file() is none
      and new_file.file() is none {
    fail cli.invalid("climbwall", "only one of OLD and NEW can be -")
  }

  command
}

fn main() -> u8 {
  // Nothing else prints to standard output, apart from the help.
  claim never uses Stdout except [convert, run_reset, cli.read, cli.report]
  claim if convert failed _ { result != 0 }

  // Once a conversion has been asked for, 0 means that it was carried out on all the input that was
  // read.
  claim if result == 0 {
    after cli.read<Command> returned :to_list(_) | :to_grids(_) { convert returned _ }
  }

  claim before convert(from, bytes) {
    last io.Reader.read_all returned bytes and match from {
      :grids => last cli.read<Command> returned :to_list(_)
      :list => last cli.read<Command> returned :to_grids(_)
    }
  }

  // A reset gets its route, and its two files in their order.
  claim before run_reset(old_file, new_file, route) {
    last cli.read<Command> returned :reset(first, second, options)
      and route?.typed == options.route?.text()
      and identical(old_file, first.file())
      and identical(new_file, second.file())
  }

  // Once a reset has been asked for, the code is 0 exactly when it was carried out.
  claim if run_reset returned _ { result == 0 }
  claim if run_reset failed _ { result != 0 }
  claim if result == 0 {
    after cli.read<Command> returned :reset(_, _, _) { run_reset returned _ }
  }

  command = read_command() catch e { return cli.report(e) }
  {
    match command {
      :to_list(file) => run_conversion(:grids, file?.file())
      :to_grids(file) => run_conversion(:list, file?.file())
      :reset(old_file, new_file, options) => {
        route = options.route.map(typed => RouteName(typed.text()))
        run_reset(old_file.file(), new_file.file(), route)
      }
    }
  } catch e {
    return e.report()
  }

  exit_done
}
