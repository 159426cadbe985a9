// These tests run the real main on a simulated machine.
import server/scenarios { CommandResult, run_command, start_command }
import ./helpers { gym_grids, gym_list, next_week }
import ./lines

pub fn with_tool(scene: fn()) {
  scenarios.run(
    main,
    autostart: false,
    files: [("gym.grids", gym_grids), ("gym.list", gym_list)],
    scene,
  )
}

test "the example converts both ways" with scenarios {
  with_tool(() => {
    expect run_command("to-list gym.grids") == CommandResult { stdout: gym_list }
    expect run_command("to-grids gym.list") == CommandResult { stdout: gym_grids }
  })
}

test "standard input is read if there's no file" with scenarios {
  with_tool(() => {
    expect run_command("to-list", input: gym_grids) == CommandResult { stdout: gym_list }
    expect run_command("to-grids -", input: gym_list) == CommandResult { stdout: gym_grids }
    expect run_command("to-list", input: "") == CommandResult {}
  })
}

test "a mistake on the last line gives its place, and no output" with scenarios {
  with_tool(() => {
    clash = gym_list + "hold crimp2 on slab at 1,1 facing S\n"
    message = "8: hold 'crimp2' claims the bolt at 1,1, which 'jug1' has (line 2)\n"
    scenarios.write_file("clash.list", clash)
    expect run_command("to-grids clash.list")
      == CommandResult { exit_code: 1, stderr: "clash.list:{message}" }
    expect run_command("to-grids", input: clash)
      == CommandResult { exit_code: 1, stderr: "<stdin>:{message}" }
  })
}

test "a hold after a comment and an unusual line break isn't quietly lost" with scenarios {
  with_tool(() => {
    input = "panel a at 0,0 size 1x1\n# the red route\u{2028}hold jug on a at 0,0 facing N\n"
    expect run_command("to-grids", input: input) == CommandResult {
      exit_code: 1,
      stderr: "<stdin>:2: lines have to end with LF or CR LF, not U+2028\n",
    }
  })
}

const hash_advice = "a name can't have a '#', and a comment needs a space before it"

test "a numbered route isn't quietly cut short" with scenarios {
  with_tool(() => {
    input = "panel a at 0,0 size 2x1\nhold jug on a at 0,0 facing N routes red#1,blue\n"
    expect run_command("to-grids", input: input) == CommandResult {
      exit_code: 1,
      stderr: "<stdin>:2: {hash_advice}, but found 'red#1,blue'\n",
    }

    scenarios.write_file(
      "wall.grids",
      "# north wall\npanel a at 0,0 size 2x1\n. jug:N:red#1,blue\n",
    )
    expect run_command("to-list wall.grids") == CommandResult {
      exit_code: 1,
      stderr: "wall.grids:3: {hash_advice}, but found 'jug:N:red#1,blue'\n",
    }
  })
}

test "a comment needs a space or a tab before it, unless it begins its line" with scenarios {
  with_tool(() => {
    touching = "panel a at 0,0 size 2x1 turned 90# by the door\n. jug:N:red\n"
    expect run_command("to-list", input: touching)
      == CommandResult { exit_code: 1, stderr: "<stdin>:1: {hash_advice}, but found '90#'\n" }

    apart = "\u{feff}#set#2\npanel a at 0,0 size 2x1 turned 90\t#by the door\n"
      + "  # red#1 was here\n. jug:N:red,blue #was red#1\n"
    expect run_command("to-list", input: apart) == CommandResult {
      stdout: "panel a at 0,0 size 2x1 turned 90\nhold jug on a at 0,0 facing E routes blue,red\n",
    }
  })
}

test "a mistake before a '#' in a word is the one that's reported" with scenarios {
  with_tool(() => {
    bad_direction = "panel a at 0,0 size 2x1\nhold jug on a at 0,0 facing UP\n"
      + "hold crimp on a at 1,0 facing N routes red#1\n"
    expect run_command("to-grids", input: bad_direction) == CommandResult {
      exit_code: 1,
      stderr: "<stdin>:2: expected a direction (N NE E SE S SW W NW), but found 'UP'\n",
    }

    missing_row = "panel a at 0,0 size 1x2\n.\npanel b#2 at 1,0 size 1x1\n.\n"
    expect run_command("to-list", input: missing_row)
      == CommandResult { exit_code: 1, stderr: "<stdin>:1: panel 'a' needs 2 rows, but has 1\n" }
  })
}

test "a panel of more than 1000 columns or rows is refused" with scenarios {
  with_tool(() => {
    tall = "panel a at 0,0 size 2x1\npanel b at 2,0 size 1x1001 turned 90\n"
    expect run_command("to-grids", input: tall) == CommandResult {
      exit_code: 1,
      stderr: "<stdin>:2: the size '1x1001' needs numbers from 1 to 1000\n",
    }

    wide = "panel a at 0,0 size 1001x1\n{". ".repeat(1000)}.\n"
    expect run_command("to-list", input: wide) == CommandResult {
      exit_code: 1,
      stderr: "<stdin>:1: the size '1001x1' needs numbers from 1 to 1000\n",
    }
  })
}

test "a panel of 1000 columns is converted" with scenarios {
  with_tool(() => {
    header = "panel a at 5000,-7 size 1000x1 turned 270\n"
    expect run_command("to-list", input: "{header}{". ".repeat(999)}jug:N:red\n")
      == CommandResult { stdout: "{header}hold jug on a at 5000,992 facing W routes red\n" }
  })
}

test "giving a command the other format is a mistake" with scenarios {
  with_tool(() => {
    expect run_command("to-list gym.list") == CommandResult {
      exit_code: 1,
      stderr: "gym.list:2: a row of panel 'slab' needs 3 cells, but has 10\n",
    }

    expect run_command("to-grids gym.grids") == CommandResult {
      exit_code: 1,
      stderr: "gym.grids:2: expected a line that begins with 'panel' or 'hold'\n",
    }
  })
}

test "a missing file or a wrong command line exits with 2" with scenarios {
  with_tool(() => {
    expect run_command("to-list x")
      == CommandResult { exit_code: 2, stderr: "climbwall: \"x\": no such file or folder\n" }
    expect run_command("").exit_code == 2
    expect run_command("to-list gym.grids gym.grids").exit_code == 2
    expect run_command("--help").stdout.contains("to-grids")
  })
}

test "a reader that goes away ends the tool with 141" with scenarios {
  with_tool(() => {
    scenarios.write_file("empty", "")
    process = start_command(each("to-list gym.grids", "reset empty gym.list"))
    process.close_output()
    expect process.wait_for_exit(1m) == 141
  })
}

test "a reset reads either format, from files or standard input" with scenarios {
  with_tool(() => {
    steps = """
      strip crimp1 on slab at 0,0
      lift sloper1 on corner at 3,0
      unmount corner
      mount corner at 3,0 size 3x2 turned 180
      turn jug1 on slab at 1,1 facing NE
      tag jug1 on slab at 1,1 add green drop red
      set sloper1 on slab at 1,0 facing S routes green
      """
    work = CommandResult { stdout: "{steps}\n" }
    scenarios.write_file("next.grids", next_week)
    expect run_command("reset gym.grids next.grids") == work
    expect run_command("reset - next.grids", input: gym_list) == work
    expect run_command("reset gym.list -", input: next_week) == work
    expect run_command("reset gym.list gym.grids") == CommandResult {}
  })
}

test "a reset reports a mistake as a conversion does, and OLD's first" with scenarios {
  with_tool(() => {
    short = "panel a at 0,0 size 2x1\nx:N\n"
    scenarios.write_file("short.grids", short)
    scenarios.write_file("old.grids", "panel a at 0,0 size 2x1\nx:N y:N\n")
    scenarios.write_file(
      "new.list",
      "panel a at 0,0 size 2x1\nhold x on a at 1,0 facing N\nhold z on a at 1,0 facing N\n",
    )

    clash = CommandResult {
      exit_code: 1,
      stderr: "new.list:3: hold 'z' claims the bolt at 1,0, which 'x' has (line 2)\n",
    }

    expect run_command("reset old.grids new.list") == clash
    expect run_command("reset new.list short.grids") == clash
    expect run_command("reset short.grids new.list") == run_command("to-list short.grids")
    expect run_command("reset old.grids -", input: short) == run_command("to-list", input: short)
  })
}

test "a reset with a missing file or a wrong command line exits with 2, before any mistake"
    with scenarios {
  with_tool(() => {
    scenarios.write_file("bad", "panel\n")
    expect run_command(each("reset bad x", "reset x bad"))
      == CommandResult { exit_code: 2, stderr: "climbwall: \"x\": no such file or folder\n" }

    for wrong in ["reset", "reset bad", "reset bad bad bad", "reset - -"] {
      expect run_command(wrong, input: "panel a at 0,0 size 1x1\n")
        is CommandResult { exit_code: 2, stdout: "", .. }
    }

    expect run_command("--help").stdout.contains("reset OLD NEW")
  })
}

test "a reset with --route prints only that route's work" with scenarios {
  with_tool(() => {
    steps = """
      lift sloper1 on corner at 3,0
      turn jug1 on slab at 1,1 facing NE
      tag jug1 on slab at 1,1 add green drop red
      set sloper1 on slab at 1,0 facing S routes green
      """
    work = CommandResult { stdout: "{steps}\n" }
    next = next_week.replace("turned 180", "turned 90")
    scenarios.write_file("next.grids", next)
    expect run_command("reset --route green gym.list -", input: next) == work
    expect run_command("reset gym.grids next.grids --route=green") == work
    expect run_command("reset --route red gym.list gym.grids") == CommandResult {}
    expect run_command(each("--help", "reset --help")).stdout.contains("--route NAME")
  })
}

test "a route's name may begin with a dash, or have its accent typed apart" with scenarios {
  with_tool(() => {
    scenarios.write_file("old", "panel a at 0,0 size 2x1\nx:N:-up y:N:ros\u{e9}\n")
    bare = "panel a at 0,0 size 2x1\n"
    expect run_command("reset --route -up old -", input: bare)
      == CommandResult { stdout: "strip x on a at 0,0\n" }
    expect run_command("reset --route rose\u{301} old -", input: bare)
      == CommandResult { stdout: "strip y on a at 1,0\n" }
  })
}

test "a mistake comes before an unknown route, and that before a panel" with scenarios {
  with_tool(() => {
    scenarios.write_file("old.grids", "panel a at 0,0 size 2x1\nx:N:red .\n")
    scenarios.write_file(
      "new.list",
      "panel a at 0,0 size 2x1\nhold x on a at 2,0 facing N routes red\n",
    )

    for files in ["old.grids new.list", "new.list old.grids"] {
      mistake = run_command("reset --route pink {files}")
      expect mistake.exit_code == 1 and mistake.stderr.starts_with("new.list:2:")
      expect mistake == run_command("reset {files}")
    }

    for route in ["Red", "", "blue,red"] {
      expect run_command("reset --route '{route}' gym.list -", input: next_week) == CommandResult {
        exit_code: 2,
        stderr: "climbwall: no hold in OLD or NEW has the route '{route}'\n",
      }
    }

    expect run_command("reset --route red gym.list -", input: next_week) == CommandResult {
      exit_code: 2,
      stderr: "climbwall: panel 'corner' is unmounted or mounted, which takes a full reset\n",
    }
  })
}

test "--route takes one name, and only in a reset" with scenarios {
  with_tool(() => {
    wrong = each(
      "reset gym.list gym.list --route",
      "reset --route gym.list gym.list",
      "reset --route red --route blue gym.list gym.list",
      "to-list --route red gym.grids",
    )
    expect run_command(wrong) is CommandResult { exit_code: 2, stdout: "", .. }
  })
}

// Resets one route of a wall that's a single row of three bolts.
fn reset_row(route: Str, before: Str, after: Str) -> CommandResult {
  scenarios.write_file("old.grids", "panel a at 0,0 size 3x1\n{before}\n")
  scenarios.write_file("new.grids", "panel a at 0,0 size 3x1\n{after}\n")
  run_command("reset --route {route} old.grids new.grids")
}

test "a route that loses a hold to another route's day is named" with scenarios {
  with_tool(() => {
    expect reset_row("red", "j:N:red k:N:blue m:N:blue", ". j:N:red m:N:blue") == CommandResult {
      stdout: "lift j on a at 0,0\nstrip k on a at 1,0\nset j on a at 1,0 facing N routes red\n",
      stderr: "warning: taking down k affects blue\n",
    }

    expect run_command("reset old.grids new.grids").stderr == ""
    expect reset_row("red", "j:N:red,green,6a+ k:N:red m:N:green", ". k:E:red m:N:green")
      == CommandResult {
        stdout: "strip j on a at 0,0\nturn k on a at 1,0 facing E\n",
        stderr: "warning: taking down j affects 6a+,green\n",
      }
  })
}

test "the route's own name isn't warned of, however its accent is typed" with scenarios {
  with_tool(() => {
    expect reset_row("rose\u{301}", "j:N:ros\u{e9} k:N:blue,ros\u{e9} .", ". . .")
      == CommandResult {
        stdout: "strip j on a at 0,0\nstrip k on a at 1,0\n",
        stderr: "warning: taking down k affects blue\n",
      }
  })
}

test "a long warning isn't cut short" with scenarios {
  with_tool(() => {
    others = List.filled_by(1000, number => "r{number.zero_pad(3)}").join(",")
    expect reset_row("red", "j:N:red,{others} . .", ". . .").stderr
      == "warning: taking down j affects {others}\n"
  })
}

test "a lifted hold that no route's day will set again is named" with scenarios {
  with_tool(() => {
    steps = "lift j on a at 0,0\nlift spare on a at 1,0\nset j on a at 1,0 facing N routes red\n"
    left_down = "warning: only a full reset sets spare again\n"
    expect reset_row("red", "j:N:red spare:N .", ". j:N:red spare:N")
      == CommandResult { stdout: steps, stderr: left_down }
    expect run_command("reset old.grids new.grids").stderr == ""
    expect reset_row("red", "j:N:red spare:N:blue .", ". j:N:red spare:N") == CommandResult {
      stdout: steps,
      stderr: "warning: taking down spare affects blue\n{left_down}",
    }

    // Blue's day sets this one.
    expect reset_row("red", "j:N:red spare:N .", ". j:N:red spare:N:blue")
      == CommandResult { stdout: steps }
  })
}

test "a route that an earlier day took down entirely is unknown" with scenarios {
  with_tool(() => {
    expect reset_row("green", "j:N:red . .", "k:N:green . .") == CommandResult {
      stdout: "strip j on a at 0,0\nset k on a at 0,0 facing N routes green\n",
      stderr: "warning: taking down j affects red\n",
    }

    expect reset_row("red", "k:N:green . .", "k:N:green . .") == CommandResult {
      exit_code: 2,
      stderr: "climbwall: no hold in OLD or NEW has the route 'red'\n",
    }
  })
}

const empty_new = "climbwall: NEW is empty. For a bare wall, use a file with just a comment\n"

test "an empty NEW is refused, after a file that can't be read and before a mistake"
    with scenarios {
  with_tool(() => {
    scenarios.write_file("nothing", "")
    scenarios.write_file("bad", "panel\n")
    reset = each("reset", "reset --route red", "reset --route pink")
    for files in [
      "gym.grids -", "gym.list nothing", "- nothing", "nothing nothing", "bad nothing",
    ] {
      expect run_command("{reset} {files}", input: "")
        == CommandResult { exit_code: 2, stderr: empty_new }
    }

    expect run_command("{reset} x nothing")
      == CommandResult { exit_code: 2, stderr: "climbwall: \"x\": no such file or folder\n" }
  })
}

test "an empty OLD is a bare wall, and so is a NEW that has bytes but no words" with scenarios {
  with_tool(() => {
    scenarios.write_file("wall", "panel a at 0,0 size 3x1\nj:N:red . .\n")
    expect run_command("reset - wall", input: "") == CommandResult {
      stdout: "mount a at 0,0 size 3x1 turned 0\nset j on a at 0,0 facing N routes red\n",
    }

    expect run_command("reset wall -", input: each("# the wall comes down\n", "\n", "\u{feff}"))
      == CommandResult { stdout: "strip j on a at 0,0\nunmount a\n" }
  })
}

const comma_advice = "routes need a plain comma between them"

test "the wrong comma doesn't quietly take a hold off its route" with scenarios {
  with_tool(() => {
    expect run_command("to-list", input: "panel a at 0,0 size 3x1\nj:N:red k:N:red\u{ff0c}blue .\n")
      == CommandResult {
        exit_code: 1,
        stderr: "<stdin>:2: {comma_advice}, but 'red\u{ff0c}blue' has U+FF0C\n",
      }

    semicolon = "{comma_advice}, but 'red;blue' has ';'\n"
    input = "panel a at 0,0 size 3x1\nhold j;1 on a at 0,0 facing N routes red/blue\n"
      + "hold k on a at 1,0 facing N routes red;blue\n"
    expect run_command("to-grids", input: input)
      == CommandResult { exit_code: 1, stderr: "<stdin>:3: {semicolon}" }
    expect reset_row("red", "j:N:red k:N:red .", "j:N:red k:N:red;blue .")
      == CommandResult { exit_code: 1, stderr: "new.grids:2: {semicolon}" }
  })
}

fn invisible_note(code: Str) -> Text { " (this line has an invisible {code})" }

test "a message names the invisible character that makes it look false" with scenarios {
  with_tool(() => {
    expect reset_row("red", "j:N:red . .", "j:N\u{a0}. .") == CommandResult {
      exit_code: 1,
      stderr: "new.grids:2: a row of panel 'a' needs 3 cells, but has 2{invisible_note("U+00A0")}\n",
    }

    first = "\u{feff}panel a at 0,0 size 3x1\nj:N . .\n"
    second = "\u{feff}panel b at 3,0 size 3x1\nk:N . .\n"
    message = "expected a panel line, since panel 'a' has only 1 row{invisible_note("U+FEFF")}"
    expect run_command("to-list", input: first + second)
      == CommandResult { exit_code: 1, stderr: "<stdin>:3: {message}\n" }
  })
}

const invisibles = "\u{0}\u{1b}\u{a0}\u{200b}\u{2800}\u{3000}\u{feff}\u{e0001}"
const line_breaks = "\r\u{b}\u{c}\u{85}\u{2028}\u{2029}"

// Something that's typed into a layout. Each u8 picks a character.
type Slip = invisible(u8) | line_break(u8) | hash | comment | other(u8) | bad_byte

fn Slip.bytes(self) -> List<u8> {
  (choices, number) = match self {
    :invisible(number) => (invisibles, number)
    :line_break(number) => (line_breaks, number)
    :other(number) => (" \t:,;\u{301}岩", number)
    :hash => ("#", 0)
    :comment => return concat([" #"])
    :bad_byte => return [0xff]
  }

  chars = choices.char_list()
  concat(["{chars[Int(number) % chars.size]}"])
}

// Returns the invisible character that a mistake on this line has to name, going by FORMATS.md.
fn first_invisible(input: [u8], number: Int) -> Char? {
  line = try input.split('\n').list()[number - 1].utf8()
  text = " " + if number == 1 { line.trim_prefix("\u{feff}") } else { line }
  before_comment = text.replace("\t", " ").cut_text(" #").0
  before_comment.chars.first_where(c => invisibles.contains("{c}"))
}

test "whatever the mistake, the message names just the first invisible character on its line" (
  changed: u8,
  slips: [(u8, Slip)?; 5],
  has_mark: Bool,
) with scenarios {
  (command, layout) = each(
    ("to-list -", gym_grids),
    ("to-grids -", gym_list),
    ("reset - gym.list", gym_grids),
    ("reset --route red gym.grids -", gym_list),
  )
  var all = layout.bytes.split('\n').map(line => copy line)
  edit line = all[Int(changed) % all.size]
  for (place, slip) in slips.filter_map(slip => slip) {
    at = Int(place) % (line.size + 1)
    line = concat([line[..at], slip.bytes(), line[at..]])
  }

  input = concat([if has_mark { "\u{feff}" } else { "" }, all.join(['\n'])])
  with_tool(() => {
    answer = run_command(command, input: input)
    if answer.exit_code != 1 { return }
    number = answer.stderr.split(':').get(1)?.to_int() else panic("a mistake has a line")
    named = invisibles.chars.filter(c => answer.stderr.contains(lines.code_point_text(c)))
    if first_invisible(input, number) is some(first) {
      // A message about a name may also have a later one, which is in that name.
      expect named.has(first) and (named.size == 1 or answer.stderr.contains("can't contain"))
    } else {
      expect named.is_empty()
    }
  })
}
