// The command line: prints a wall in the other format, or the steps from one wall to another.
import cli
import io
import system
import ./grid_format
import ./invisible
import ./layout { Format }
import ./lines { Mistake }
import ./list_format
import ./reset
import ./route_name { RouteName }
import ./route_reset { Refusal }
import ./step_format
import ./warnings { Warning }

// Converts grids of climbing wall panels to a list of hold placements, and back, and plans resets.
// With no FILE, or with -, it reads standard input.
// OLD and NEW may each be grids or a list, and one of them may be -.
// reset --route NAME prints only the work that one route needs.
type Command =
  | to_list(file: cli.FileOrDash?)   // read grids, and print a placement list
  | to_grids(file: cli.FileOrDash?)  // read a placement list, and print grids
  // print the steps that turn OLD into NEW
  | reset(old: cli.FileOrDash, new: cli.FileOrDash, ResetOptions)

data ResetOptions {
  route: cli.AnyText?,  // print only this route's steps, and take down any hold in their way
}

Command is cli.Cli
ResetOptions is cli.Cli { route as "--route NAME" }

// The whole input is checked before anything is printed, so a mistake leaves no partial output.
fn convert(from: Format, input: [u8]) {
  claim before io.with_stdout(_) { grid_format.read returned _ or list_format.read returned _ }
  claim if fails Mistake(_) { io.with_stdout never called }
  claim never uses Stdout except [io.with_stdout]

  // No mistake is swallowed, and a writer gets the very wall that was read.
  claim if succeeds { io.with_stdout returned _ }
  claim before list_format.write(wall, _) {
    last grid_format.read(input) returned read and identical(read, wall)
  }

  claim before grid_format.write(wall, _) {
    last list_format.read(input) returned read and identical(read, wall)
  }

  // The format that was asked for is written once, and the other not at all.
  claim if succeeds {
    list_format.write.calls.size == Int(from is :grids)
      and grid_format.write.calls.size == Int(from is :list)
  }

  match from {
    :grids => {
      wall = grid_format.read(input)
      io.with_stdout(add => list_format.write(wall, add))
    }
    :list => {
      wall = list_format.read(input)
      io.with_stdout(add => grid_format.write(wall, add))
    }
  }
}

// Uses the FILE:LINE form that editors can jump to.
fn report_mistake(file: cli.File?, input: [u8], mistake: Mistake) -> u8 {
  source = file?.text() else "<stdin>"
  io.report(1, system.unquoted_line("{source}:{mistake.line}: {invisible.explain(mistake, input)}"))
}

fn report_refusal(refusal: Refusal) -> u8 {
  io.report(2, "climbwall: {system.unquoted_line(refusal.message())}")
}

fn report_unreadable(reason: io.Error) -> u8 { io.report(2, "climbwall: {reason}") }

fn report_empty_new() -> u8 {
  io.report(2, "climbwall: NEW is empty. For a bare wall, use a file with just a comment")
}

fn report_lost_output(reason: io.Error) -> u8 {
  io.report(3, "climbwall: the output is incomplete: {reason}")
}

// One write does for them all, since there may be a million.
fn warn(found: [Warning]) {
  if found.is_empty() { return }
  io.print_error(found.map(warning => "warning: {warning.message()}").join("\n"))
}

// Reads standard input if there's no file.
fn read_input(file: cli.File?) -> List<u8> { io.reader_or_stdin(file?.path()).read_all() }

fn run_conversion(from: Format, file: cli.File?) -> u8 {
  input = read_input(file) catch e { return report_unreadable(e) }
  convert(from, input) catch e {
    return match e {
      Mistake(mistake) => report_mistake(file, input, mistake)
      io.Error(reason) => report_lost_output(reason)
    }
  }

  0
}

fn run_reset(old_file: cli.File?, new_file: cli.File?, route: RouteName?) -> u8 {
  // No step is printed unless both files were read with no mistake, and 0 means that all were.
  claim never uses Stdout except [io.with_stdout, cli.report]
  claim before io.with_stdout(_) { layout.read.calls.size == 2 and layout.read never failed }
  claim if result == 0 {
    io.with_stdout returned _ and step_format.write.calls.size == 1
  }

  // A command that fails leaves nothing in its pipe, so an empty NEW never gives a plan.
  claim before io.with_stdout(_) {
    last read_input(file) returned bytes and identical(file, new_file) and not bytes.is_empty()
  }

  // The writer gets the very plan from OLD's wall to NEW's.
  claim before reset.plan(from, _) {
    any read_input(file) returned bytes {
      identical(file, old_file)
        and any layout.read(input) returned wall { input == bytes and identical(wall, from) }
    }
  }

  claim before reset.plan(_, to) {
    any read_input(file) returned bytes {
      identical(file, new_file)
        and any layout.read(input) returned wall { input == bytes and identical(wall, to) }
    }
  }

  claim before step_format.write(written, _) {
    if route is some(name) {
      last route_reset.plan(_, _, asked) returned planned
        and asked == name
        and identical(planned, written)
    } else {
      last reset.plan returned planned and identical(planned, written)
    }
  }

  // With a route, no step is printed until the warnings about those very steps have been given.
  claim before step_format.write(written, _) {
    if route is some(name) {
      last route_reset.plan(from, to, _) returned _
        and last warnings.find(old_wall, new_wall, asked, checked) returned found
        and identical(old_wall, from)
        and identical(new_wall, to)
        and asked == name
        and identical(checked, written)
        and last warn(given) returned _
        and identical(given, found)
    }
  }

  // A full reset, a refusal or a mistake gives no warning.
  claim before warn(_) { route is not none and route_reset.plan returned _ }

  if old_file is none and new_file is none {
    return cli.report(cli.invalid("climbwall", "only one of OLD and NEW can be -"))
  }

  // A file that can't be read is reported first, then an empty NEW, and then a mistake.
  old_input = read_input(old_file) catch e { return report_unreadable(e) }
  new_input = read_input(new_file) catch e { return report_unreadable(e) }
  if new_input.is_empty() { return report_empty_new() }
  before = layout.read(old_input) catch mistake {
    return report_mistake(old_file, old_input, mistake)
  }

  after = layout.read(new_input) catch mistake {
    return report_mistake(new_file, new_input, mistake)
  }

  steps = if route is some(name) {
    route_reset.plan(before, after, name) catch refusal { return report_refusal(refusal) }
  } else {
    reset.plan(before, after)
  }

  // Warnings go first, since a reader that stops early would end the program before them.
  if route is some(name) { warn(warnings.find(before, after, name, steps)) }
  io.with_stdout(add => step_format.write(steps, add)) catch e { return report_lost_output(e) }
  0
}

fn main() -> u8 {
  // Nothing else prints to standard output, apart from the help.
  claim never uses Stdout except [convert, run_reset, cli.read, cli.report]
  claim if convert failed _ { result != 0 }

  // Once a conversion has been asked for, 0 means that it was carried out on all the input that was
  // read.
  claim if result == 0 {
    after cli.read<Command> returned :to_list(_) | :to_grids(_) { convert returned _ }
  }

  claim before convert(from, bytes) {
    last io.Reader.read_all returned bytes and match from {
      :grids => last cli.read<Command> returned :to_list(_)
      :list => last cli.read<Command> returned :to_grids(_)
    }
  }

  // A reset gets its route, and its two files in their order, and decides the exit code.
  claim before run_reset(old_file, new_file, route) {
    last cli.read<Command> returned :reset(first, second, options)
      and route?.typed == options.route?.text()
      and identical(old_file, first.file())
      and identical(new_file, second.file())
  }

  claim every run_reset returned code { result == code }

  command = cli.read<Command>("climbwall", reject_repeats: true) catch e { return cli.report(e) }
  match command {
    :to_list(file) => run_conversion(:grids, file?.file())
    :to_grids(file) => run_conversion(:list, file?.file())
    :reset(old_file, new_file, options) =>
      run_reset(old_file.file(), new_file.file(), options.route.map(name => RouteName(name.text())))
  }
}
