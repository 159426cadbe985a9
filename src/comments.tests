// Tests that a '#' either begins a comment or is refused, and never cuts a word short.
import server/scenarios { CommandResult, run_command }
import ./helpers { gym_grids, gym_list, outcome, to_grids, to_list }
import ./lines { Mistake }
import ./main { with_tool }

const hash_advice = "a name can't have a '#', and a comment needs a space before it"

test "a numbered route isn't quietly cut short" with scenarios {
  with_tool(() => {
    input = "panel a at 0,0 size 2x1\nhold jug on a at 0,0 facing N routes red#1,blue\n"
    expect run_command("to-grids", input: input) == CommandResult {
      exit_code: 1,
      stderr: "<stdin>:2: {hash_advice}, but found 'red#1,blue'\n",
    }

    scenarios.write_file(
      "wall.grids",
      "# north wall\npanel a at 0,0 size 2x1\n. jug:N:red#1,blue\n",
    )
    expect run_command("to-list wall.grids") == CommandResult {
      exit_code: 1,
      stderr: "wall.grids:3: {hash_advice}, but found 'jug:N:red#1,blue'\n",
    }
  })
}

test "a comment needs a space or a tab before it, unless it begins its line" with scenarios {
  with_tool(() => {
    touching = "panel a at 0,0 size 2x1 turned 90# by the door\n. jug:N:red\n"
    expect run_command("to-list", input: touching)
      == CommandResult { exit_code: 1, stderr: "<stdin>:1: {hash_advice}, but found '90#'\n" }

    apart = "\u{feff}#set#2\npanel a at 0,0 size 2x1 turned 90\t#by the door\n"
      + "  # red#1 was here\n. jug:N:red,blue #was red#1\n"
    expect run_command("to-list", input: apart) == CommandResult {
      stdout: "panel a at 0,0 size 2x1 turned 90\nhold jug on a at 0,0 facing E routes blue,red\n",
    }
  })
}

test "a mistake before a '#' in a word is the one that's reported" with scenarios {
  with_tool(() => {
    bad_direction = "panel a at 0,0 size 2x1\nhold jug on a at 0,0 facing UP\n"
      + "hold crimp on a at 1,0 facing N routes red#1\n"
    expect run_command("to-grids", input: bad_direction) == CommandResult {
      exit_code: 1,
      stderr: "<stdin>:2: expected a direction (N NE E SE S SW W NW), but found 'UP'\n",
    }

    missing_row = "panel a at 0,0 size 1x2\n.\npanel b#2 at 1,0 size 1x1\n.\n"
    expect run_command("to-list", input: missing_row)
      == CommandResult { exit_code: 1, stderr: "<stdin>:1: panel 'a' needs 2 rows, but has 1\n" }
  })
}

// Types a '#' at each place in each line of a text that has no mistake, and no '#' of its own.
fn expect_comment_or_refusal(text: Str, convert: fn(Str) -> Text fails Mistake) {
  all = text.lines()
  for index, line in all {
    for at in 0..=line.size {
      before = all[..index].map(earlier => "{earlier}\n").join("") + line[..at]
      after = all[index + 1..].map(later => "\n{later}").join("")
      for typed in ["#", "##", "# ", "#1 red#2"] {
        input = before + typed + line[at..] + after
        if at == 0 or line[at - 1] is ' ' | '\t' {
          expect outcome(() => convert(input)) == outcome(() => convert(before + after))
        } else {
          expect convert(input) fails Mistake { line: refused, message, .. }
            and refused == index + 1
            and message.contains("comment")
        }
      }
    }
  }
}

test "a '#' anywhere begins a comment after a space, or else is refused at its line" {
  space = each(" ", "\t")
  expect_comment_or_refusal(gym_grids.replace(" ", space), to_list)
  expect_comment_or_refusal(gym_list.replace(" ", space), to_grids)
}
