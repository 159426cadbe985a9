// Runs the real main on a simulated machine. The tests here are about the command line, the files
// and the exit codes, and those of other subjects use the same two helpers.
import server/scenarios { CommandResult, run_command, start_command }
import ./helpers { gym_grids, gym_list }

pub fn with_tool(scene: fn()) {
  scenarios.run(
    main,
    autostart: false,
    files: [("gym.grids", gym_grids), ("gym.list", gym_list)],
    scene,
  )
}

// Resets one route of a wall that's a single row of three bolts.
pub fn reset_row(route: Str, before: Str, after: Str) -> CommandResult {
  scenarios.write_file("old.grids", "panel a at 0,0 size 3x1\n{before}\n")
  scenarios.write_file("new.grids", "panel a at 0,0 size 3x1\n{after}\n")
  run_command("reset --route {route} old.grids new.grids")
}

test "the example converts both ways" with scenarios {
  with_tool(() => {
    expect run_command("to-list gym.grids") == CommandResult { stdout: gym_list }
    expect run_command("to-grids gym.list") == CommandResult { stdout: gym_grids }
  })
}

test "standard input is read if there's no file" with scenarios {
  with_tool(() => {
    expect run_command("to-list", input: gym_grids) == CommandResult { stdout: gym_list }
    expect run_command("to-grids -", input: gym_list) == CommandResult { stdout: gym_grids }
    expect run_command("to-list", input: "") == CommandResult {}
  })
}

test "a mistake on the last line gives its place, and no output" with scenarios {
  with_tool(() => {
    clash = gym_list + "hold crimp2 on slab at 1,1 facing S\n"
    message = "8: hold 'crimp2' claims the bolt at 1,1, which 'jug1' has (line 2)\n"
    scenarios.write_file("clash.list", clash)
    expect run_command("to-grids clash.list")
      == CommandResult { exit_code: 1, stderr: "clash.list:{message}" }
    expect run_command("to-grids", input: clash)
      == CommandResult { exit_code: 1, stderr: "<stdin>:{message}" }
  })
}

test "giving a command the other format is a mistake" with scenarios {
  with_tool(() => {
    expect run_command("to-list gym.list") == CommandResult {
      exit_code: 1,
      stderr: "gym.list:2: a row of panel 'slab' needs 3 cells, but has 10\n",
    }

    expect run_command("to-grids gym.grids") == CommandResult {
      exit_code: 1,
      stderr: "gym.grids:2: expected a line that begins with 'panel' or 'hold'\n",
    }
  })
}

test "a missing file or a wrong command line exits with 2" with scenarios {
  with_tool(() => {
    expect run_command("to-list x")
      == CommandResult { exit_code: 2, stderr: "climbwall: \"x\": no such file or folder\n" }
    expect run_command("").exit_code == 2
    expect run_command("to-list gym.grids gym.grids").exit_code == 2
    expect run_command("--help").stdout.contains("to-grids")
  })
}

test "a reader that goes away ends the tool with 141" with scenarios {
  with_tool(() => {
    scenarios.write_file("empty", "")
    process = start_command(each("to-list gym.grids", "reset empty gym.list"))
    process.close_output()
    expect process.wait_for_exit(1m) == 141
  })
}
