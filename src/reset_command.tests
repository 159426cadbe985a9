// Tests what `reset` reads, prints and refuses. reset.tests and route_reset.tests have the plans.
import server/scenarios { CommandResult, run_command }
import ./helpers { gym_list, next_week }
import ./main { reset_row, with_tool }

test "a reset reads either format, from files or standard input" with scenarios {
  with_tool(() => {
    steps = """
      strip crimp1 on slab at 0,0
      lift sloper1 on corner at 3,0
      unmount corner
      mount corner at 3,0 size 3x2 turned 180
      turn jug1 on slab at 1,1 facing NE
      tag jug1 on slab at 1,1 add green drop red
      set sloper1 on slab at 1,0 facing S routes green
      """
    work = CommandResult { stdout: "{steps}\n" }
    scenarios.write_file("next.grids", next_week)
    expect run_command("reset gym.grids next.grids") == work
    expect run_command("reset - next.grids", input: gym_list) == work
    expect run_command("reset gym.list -", input: next_week) == work
    expect run_command("reset gym.list gym.grids") == CommandResult {}
  })
}

test "a reset tells and reads both formats through marks, comments, tabs and CRs" with scenarios {
  with_tool(() => {
    scenarios.write_file(
      "old",
      "\u{feff}# . . .\r\n\r\n panel\ta at 0,0 size 3x1\r\n"
        + "\thold\tj on a at 0,0 facing N routes red\r",
    )
    scenarios.write_file(
      "new",
      "\u{feff}panel a at 0,0 size 3x1\r\n\t#hold\u{a0}on\r\nj:E:red\thold:S . # new\r\n",
    )
    expect run_command("reset old new")
      == CommandResult { stdout: "turn j on a at 0,0 facing E\nset hold on a at 1,0 facing S\n" }
  })
}

test "a reset reports a mistake as a conversion does, and OLD's first" with scenarios {
  with_tool(() => {
    short = "panel a at 0,0 size 2x1\nx:N\n"
    scenarios.write_file("short.grids", short)
    scenarios.write_file("old.grids", "panel a at 0,0 size 2x1\nx:N y:N\n")
    scenarios.write_file(
      "new.list",
      "panel a at 0,0 size 2x1\nhold x on a at 1,0 facing N\nhold z on a at 1,0 facing N\n",
    )

    clash = CommandResult {
      exit_code: 1,
      stderr: "new.list:3: hold 'z' claims the bolt at 1,0, which 'x' has (line 2)\n",
    }

    expect run_command("reset old.grids new.list") == clash
    expect run_command("reset new.list short.grids") == clash
    expect run_command("reset short.grids new.list") == run_command("to-list short.grids")
    expect run_command("reset old.grids -", input: short) == run_command("to-list", input: short)
  })
}

test "a reset with a missing file or a wrong command line exits with 2, before any mistake"
    with scenarios {
  with_tool(() => {
    scenarios.write_file("bad", "panel\n")
    expect run_command(each("reset bad x", "reset x bad"))
      == CommandResult { exit_code: 2, stderr: "climbwall: \"x\": no such file or folder\n" }

    for wrong in ["reset", "reset bad", "reset bad bad bad", "reset - -"] {
      expect run_command(wrong, input: "panel a at 0,0 size 1x1\n")
        is CommandResult { exit_code: 2, stdout: "", .. }
    }

    expect run_command("--help").stdout.contains("reset OLD NEW")
  })
}

const empty_new = "climbwall: NEW is empty. For a bare wall, use a file with just a comment\n"

test "an empty NEW is refused, after a file that can't be read and before a mistake"
    with scenarios {
  with_tool(() => {
    scenarios.write_file("nothing", "")
    scenarios.write_file("bad", "panel\n")
    reset = each("reset", "reset --route red", "reset --route pink")
    for files in [
      "gym.grids -", "gym.list nothing", "- nothing", "nothing nothing", "bad nothing",
    ] {
      expect run_command("{reset} {files}", input: "")
        == CommandResult { exit_code: 2, stderr: empty_new }
    }

    expect run_command("{reset} x nothing")
      == CommandResult { exit_code: 2, stderr: "climbwall: \"x\": no such file or folder\n" }
  })
}

test "an empty OLD is a bare wall, and so is a NEW that has bytes but no words" with scenarios {
  with_tool(() => {
    scenarios.write_file("wall", "panel a at 0,0 size 3x1\nj:N:red . .\n")
    expect run_command("reset - wall", input: "") == CommandResult {
      stdout: "mount a at 0,0 size 3x1 turned 0\nset j on a at 0,0 facing N routes red\n",
    }

    expect run_command("reset wall -", input: each("# the wall comes down\n", "\n", "\u{feff}"))
      == CommandResult { stdout: "strip j on a at 0,0\nunmount a\n" }
  })
}

test "a reset with --route prints only that route's work" with scenarios {
  with_tool(() => {
    steps = """
      lift sloper1 on corner at 3,0
      turn jug1 on slab at 1,1 facing NE
      tag jug1 on slab at 1,1 add green drop red
      set sloper1 on slab at 1,0 facing S routes green
      """
    work = CommandResult { stdout: "{steps}\n" }
    next = next_week.replace("turned 180", "turned 90")
    scenarios.write_file("next.grids", next)
    expect run_command("reset --route green gym.list -", input: next) == work
    expect run_command("reset gym.grids next.grids --route=green") == work
    expect run_command("reset --route red gym.list gym.grids") == CommandResult {}
    expect run_command(each("--help", "reset --help")).stdout.contains("--route NAME")
  })
}

test "a route's name may begin with a dash, or have its accent typed apart" with scenarios {
  with_tool(() => {
    scenarios.write_file("old", "panel a at 0,0 size 2x1\nx:N:-up y:N:ros\u{e9}\n")
    bare = "panel a at 0,0 size 2x1\n"
    expect run_command("reset --route -up old -", input: bare)
      == CommandResult { stdout: "strip x on a at 0,0\n" }
    expect run_command("reset --route rose\u{301} old -", input: bare)
      == CommandResult { stdout: "strip y on a at 1,0\n" }
  })
}

test "an unknown route is named as it was typed" with scenarios {
  with_tool(() => {
    expect reset_row("rose\u{301}", "j:N:red . .", "j:N:red . .") == CommandResult {
      exit_code: 2,
      stderr: "climbwall: no hold in OLD or NEW has the route 'rose\u{301}'\n",
    }
  })
}

test "--route takes one name, and only in a reset" with scenarios {
  with_tool(() => {
    wrong = each(
      "reset gym.list gym.list --route",
      "reset --route gym.list gym.list",
      "reset --route red --route blue gym.list gym.list",
      "to-list --route red gym.grids",
    )
    expect run_command(wrong) is CommandResult { exit_code: 2, stdout: "", .. }
  })
}

test "a mistake comes before an unknown route, and that before a panel" with scenarios {
  with_tool(() => {
    scenarios.write_file("old.grids", "panel a at 0,0 size 2x1\nx:N:red .\n")
    scenarios.write_file(
      "new.list",
      "panel a at 0,0 size 2x1\nhold x on a at 2,0 facing N routes red\n",
    )

    for files in ["old.grids new.list", "new.list old.grids"] {
      mistake = run_command("reset --route pink {files}")
      expect mistake.exit_code == 1 and mistake.stderr.starts_with("new.list:2:")
      expect mistake == run_command("reset {files}")
    }

    for route in ["Red", "", "blue,red"] {
      expect run_command("reset --route '{route}' gym.list -", input: next_week) == CommandResult {
        exit_code: 2,
        stderr: "climbwall: no hold in OLD or NEW has the route '{route}'\n",
      }
    }

    expect run_command("reset --route red gym.list -", input: next_week) == CommandResult {
      exit_code: 2,
      stderr: "climbwall: panel 'corner' is unmounted or mounted, which takes a full reset\n",
    }
  })
}

test "a route that an earlier day took down entirely is unknown" with scenarios {
  with_tool(() => {
    expect reset_row("green", "j:N:red . .", "k:N:green . .") == CommandResult {
      stdout: "strip j on a at 0,0\nset k on a at 0,0 facing N routes green\n",
      stderr: "warning: taking down j affects red\n",
    }

    expect reset_row("red", "k:N:green . .", "k:N:green . .") == CommandResult {
      exit_code: 2,
      stderr: "climbwall: no hold in OLD or NEW has the route 'red'\n",
    }
  })
}
