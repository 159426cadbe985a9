// Tests the warnings that `reset --route` prints, through the command.
import server/scenarios { CommandResult, run_command }
import ./main { reset_row, with_tool }

test "a route that loses a hold to another route's day is named" with scenarios {
  with_tool(() => {
    expect reset_row("red", "j:N:red k:N:blue m:N:blue", ". j:N:red m:N:blue") == CommandResult {
      stdout: "lift j on a at 0,0\nstrip k on a at 1,0\nset j on a at 1,0 facing N routes red\n",
      stderr: "warning: taking down k affects blue\n",
    }

    expect run_command("reset old.grids new.grids").stderr == ""
    expect reset_row("red", "j:N:red,green,6a+ k:N:red m:N:green", ". k:E:red m:N:green")
      == CommandResult {
        stdout: "strip j on a at 0,0\nturn k on a at 1,0 facing E\n",
        stderr: "warning: taking down j affects 6a+,green\n",
      }
  })
}

test "the route's own name isn't warned of, however its accent is typed" with scenarios {
  with_tool(() => {
    expect reset_row("rose\u{301}", "j:N:ros\u{e9} k:N:blue,ros\u{e9} .", ". . .")
      == CommandResult {
        stdout: "strip j on a at 0,0\nstrip k on a at 1,0\n",
        stderr: "warning: taking down k affects blue\n",
      }

    expect reset_row("rose\u{301}", "j:N:ros\u{e9},white k:N:white .", ". k:E:white .")
      == CommandResult {
        stdout: "strip j on a at 0,0\n",
        stderr: "warning: taking down j affects white\n",
      }
  })
}

test "a long warning isn't cut short" with scenarios {
  with_tool(() => {
    others = List.filled_by(1000, number => "r{number.zero_pad(3)}").join(",")
    expect reset_row("red", "j:N:red,{others} . .", ". . .").stderr
      == "warning: taking down j affects {others}\n"
  })
}

test "a lifted hold that no route's day will set again is named" with scenarios {
  with_tool(() => {
    steps = "lift j on a at 0,0\nlift spare on a at 1,0\nset j on a at 1,0 facing N routes red\n"
    left_down = "warning: only a full reset sets spare again\n"
    expect reset_row("red", "j:N:red spare:N .", ". j:N:red spare:N")
      == CommandResult { stdout: steps, stderr: left_down }
    expect run_command("reset old.grids new.grids").stderr == ""
    expect reset_row("red", "j:N:red spare:N:blue .", ". j:N:red spare:N") == CommandResult {
      stdout: steps,
      stderr: "warning: taking down spare affects blue\n{left_down}",
    }

    // Blue's day sets this one.
    expect reset_row("red", "j:N:red spare:N .", ". j:N:red spare:N:blue")
      == CommandResult { stdout: steps }
  })
}
