// These tests run the real main on a simulated machine.
import server/scenarios { CommandResult, run_command, start_command }

const grids: Str = embed "../examples/gym.grids"
const list: Str = embed "../examples/gym.list"

fn with_tool(scene: fn()) {
  scenarios.run(main, autostart: false, files: [("gym.grids", grids), ("gym.list", list)], scene)
}

test "the example converts both ways" with scenarios {
  with_tool(() => {
    expect run_command("to-list gym.grids") == CommandResult { stdout: list }
    expect run_command("to-grids gym.list") == CommandResult { stdout: grids }
  })
}

test "standard input is read if there's no file" with scenarios {
  with_tool(() => {
    expect run_command("to-list", input: grids) == CommandResult { stdout: list }
    expect run_command("to-grids -", input: list) == CommandResult { stdout: grids }
    expect run_command("to-list", input: "") == CommandResult {}
  })
}

test "a mistake on the last line gives its place, and no output" with scenarios {
  with_tool(() => {
    clash = list + "hold crimp2 on slab at 1,1 facing S\n"
    message = "8: hold 'crimp2' claims the bolt at 1,1, which 'jug1' has (line 2)\n"
    scenarios.write_file("clash.list", clash)
    expect run_command("to-grids clash.list")
      == CommandResult { exit_code: 1, stderr: "clash.list:{message}" }
    expect run_command("to-grids", input: clash)
      == CommandResult { exit_code: 1, stderr: "<stdin>:{message}" }
  })
}

test "a hold after a comment and an unusual line break isn't quietly lost" with scenarios {
  with_tool(() => {
    input = "panel a at 0,0 size 1x1\n# the red route\u{2028}hold jug on a at 0,0 facing N\n"
    expect run_command("to-grids", input: input) == CommandResult {
      exit_code: 1,
      stderr: "<stdin>:2: lines have to end with LF or CR LF, not U+2028\n",
    }
  })
}

test "giving a command the other format is a mistake" with scenarios {
  with_tool(() => {
    expect run_command("to-list gym.list") == CommandResult {
      exit_code: 1,
      stderr: "gym.list:2: a row of panel 'slab' needs 3 cells, but has 10\n",
    }

    expect run_command("to-grids gym.grids") == CommandResult {
      exit_code: 1,
      stderr: "gym.grids:2: expected a line that begins with 'panel' or 'hold'\n",
    }
  })
}

test "a missing file or a wrong command line exits with 2" with scenarios {
  with_tool(() => {
    expect run_command("to-list x")
      == CommandResult { exit_code: 2, stderr: "climbwall: \"x\": no such file or folder\n" }
    expect run_command("").exit_code == 2
    expect run_command("to-list gym.grids gym.grids").exit_code == 2
    expect run_command("--help").stdout.contains("to-grids")
  })
}

test "a reader that goes away ends the tool with 141" with scenarios {
  with_tool(() => {
    process = start_command("to-list gym.grids")
    process.close_output()
    expect process.wait_for_exit(1m) == 141
  })
}
