// These tests run the real main on a simulated machine.
import server/scenarios { CommandResult, run_command, start_command }
import ./helpers { gym_grids, gym_list }

pub fn with_tool(scene: fn()) {
  scenarios.run(
    main,
    autostart: false,
    files: [("gym.grids", gym_grids), ("gym.list", gym_list)],
    scene,
  )
}

// Resets one route of a wall that's a single row of three bolts.
pub fn reset_row(route: Str, before: Str, after: Str) -> CommandResult {
  scenarios.write_file("old.grids", "panel a at 0,0 size 3x1\n{before}\n")
  scenarios.write_file("new.grids", "panel a at 0,0 size 3x1\n{after}\n")
  run_command("reset --route {route} old.grids new.grids")
}

test "the example converts both ways" with scenarios {
  with_tool(() => {
    expect run_command("to-list gym.grids") == CommandResult { stdout: gym_list }
    expect run_command("to-grids gym.list") == CommandResult { stdout: gym_grids }
  })
}

test "standard input is read if there's no file" with scenarios {
  with_tool(() => {
    expect run_command("to-list", input: gym_grids) == CommandResult { stdout: gym_list }
    expect run_command("to-grids -", input: gym_list) == CommandResult { stdout: gym_grids }
    expect run_command("to-list", input: "") == CommandResult {}
  })
}

test "a mistake on the last line gives its place, and no output" with scenarios {
  with_tool(() => {
    clash = gym_list + "hold crimp2 on slab at 1,1 facing S\n"
    message = "8: hold 'crimp2' claims the bolt at 1,1, which 'jug1' has (line 2)\n"
    scenarios.write_file("clash.list", clash)
    expect run_command("to-grids clash.list")
      == CommandResult { exit_code: 1, stderr: "clash.list:{message}" }
    expect run_command("to-grids", input: clash)
      == CommandResult { exit_code: 1, stderr: "<stdin>:{message}" }
  })
}

test "a hold after a comment and an unusual line break isn't quietly lost" with scenarios {
  with_tool(() => {
    input = "panel a at 0,0 size 1x1\n# the red route\u{2028}hold jug on a at 0,0 facing N\n"
    expect run_command("to-grids", input: input) == CommandResult {
      exit_code: 1,
      stderr: "<stdin>:2: lines have to end with LF or CR LF, not U+2028\n",
    }
  })
}

const hash_advice = "a name can't have a '#', and a comment needs a space before it"

test "a numbered route isn't quietly cut short" with scenarios {
  with_tool(() => {
    input = "panel a at 0,0 size 2x1\nhold jug on a at 0,0 facing N routes red#1,blue\n"
    expect run_command("to-grids", input: input) == CommandResult {
      exit_code: 1,
      stderr: "<stdin>:2: {hash_advice}, but found 'red#1,blue'\n",
    }

    scenarios.write_file(
      "wall.grids",
      "# north wall\npanel a at 0,0 size 2x1\n. jug:N:red#1,blue\n",
    )
    expect run_command("to-list wall.grids") == CommandResult {
      exit_code: 1,
      stderr: "wall.grids:3: {hash_advice}, but found 'jug:N:red#1,blue'\n",
    }
  })
}

test "a comment needs a space or a tab before it, unless it begins its line" with scenarios {
  with_tool(() => {
    touching = "panel a at 0,0 size 2x1 turned 90# by the door\n. jug:N:red\n"
    expect run_command("to-list", input: touching)
      == CommandResult { exit_code: 1, stderr: "<stdin>:1: {hash_advice}, but found '90#'\n" }

    apart = "\u{feff}#set#2\npanel a at 0,0 size 2x1 turned 90\t#by the door\n"
      + "  # red#1 was here\n. jug:N:red,blue #was red#1\n"
    expect run_command("to-list", input: apart) == CommandResult {
      stdout: "panel a at 0,0 size 2x1 turned 90\nhold jug on a at 0,0 facing E routes blue,red\n",
    }
  })
}

test "a mistake before a '#' in a word is the one that's reported" with scenarios {
  with_tool(() => {
    bad_direction = "panel a at 0,0 size 2x1\nhold jug on a at 0,0 facing UP\n"
      + "hold crimp on a at 1,0 facing N routes red#1\n"
    expect run_command("to-grids", input: bad_direction) == CommandResult {
      exit_code: 1,
      stderr: "<stdin>:2: expected a direction (N NE E SE S SW W NW), but found 'UP'\n",
    }

    missing_row = "panel a at 0,0 size 1x2\n.\npanel b#2 at 1,0 size 1x1\n.\n"
    expect run_command("to-list", input: missing_row)
      == CommandResult { exit_code: 1, stderr: "<stdin>:1: panel 'a' needs 2 rows, but has 1\n" }
  })
}

test "a panel of more than 1000 columns or rows is refused" with scenarios {
  with_tool(() => {
    tall = "panel a at 0,0 size 2x1\npanel b at 2,0 size 1x1001 turned 90\n"
    expect run_command("to-grids", input: tall) == CommandResult {
      exit_code: 1,
      stderr: "<stdin>:2: the size '1x1001' needs numbers from 1 to 1000\n",
    }

    wide = "panel a at 0,0 size 1001x1\n{". ".repeat(1000)}.\n"
    expect run_command("to-list", input: wide) == CommandResult {
      exit_code: 1,
      stderr: "<stdin>:1: the size '1001x1' needs numbers from 1 to 1000\n",
    }
  })
}

test "a panel of 1000 columns is converted" with scenarios {
  with_tool(() => {
    header = "panel a at 5000,-7 size 1000x1 turned 270\n"
    expect run_command("to-list", input: "{header}{". ".repeat(999)}jug:N:red\n")
      == CommandResult { stdout: "{header}hold jug on a at 5000,992 facing W routes red\n" }
  })
}

test "giving a command the other format is a mistake" with scenarios {
  with_tool(() => {
    expect run_command("to-list gym.list") == CommandResult {
      exit_code: 1,
      stderr: "gym.list:2: a row of panel 'slab' needs 3 cells, but has 10\n",
    }

    expect run_command("to-grids gym.grids") == CommandResult {
      exit_code: 1,
      stderr: "gym.grids:2: expected a line that begins with 'panel' or 'hold'\n",
    }
  })
}

test "a missing file or a wrong command line exits with 2" with scenarios {
  with_tool(() => {
    expect run_command("to-list x")
      == CommandResult { exit_code: 2, stderr: "climbwall: \"x\": no such file or folder\n" }
    expect run_command("").exit_code == 2
    expect run_command("to-list gym.grids gym.grids").exit_code == 2
    expect run_command("--help").stdout.contains("to-grids")
  })
}

test "a reader that goes away ends the tool with 141" with scenarios {
  with_tool(() => {
    scenarios.write_file("empty", "")
    process = start_command(each("to-list gym.grids", "reset empty gym.list"))
    process.close_output()
    expect process.wait_for_exit(1m) == 141
  })
}

const comma_advice = "routes need a plain comma between them"

test "the wrong comma doesn't quietly take a hold off its route" with scenarios {
  with_tool(() => {
    expect run_command("to-list", input: "panel a at 0,0 size 3x1\nj:N:red k:N:red\u{ff0c}blue .\n")
      == CommandResult {
        exit_code: 1,
        stderr: "<stdin>:2: {comma_advice}, but 'red\u{ff0c}blue' has U+FF0C\n",
      }

    semicolon = "{comma_advice}, but 'red;blue' has ';'\n"
    input = "panel a at 0,0 size 3x1\nhold j;1 on a at 0,0 facing N routes red/blue\n"
      + "hold k on a at 1,0 facing N routes red;blue\n"
    expect run_command("to-grids", input: input)
      == CommandResult { exit_code: 1, stderr: "<stdin>:3: {semicolon}" }
    expect reset_row("red", "j:N:red k:N:red .", "j:N:red k:N:red;blue .")
      == CommandResult { exit_code: 1, stderr: "new.grids:2: {semicolon}" }
  })
}
