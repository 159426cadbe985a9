import unicode
import server/scenarios { CommandResult, run_command }
import ./main { with_tool }

fn numbered(input: [u8]) -> List<Text> {
  var seen = List<Text>()
  each_line(input, line => seen.push("{line.number}:{line.words.join("|")}"))
  seen
}

test "comments and blank lines are skipped, but counted" {
  expect numbered("# top\n\n a\tb # c\n  \nd #e") == ["3:a|b", "5:d"]
  expect numbered("").is_empty()
}

test "a '#' in a word doesn't begin a comment, or hide one" {
  expect numbered("a#b c# #d e#f") == ["1:a#b|c#"]
}

test "a file from Windows reads the same" {
  expect numbered("\u{feff}a b\r\n\r\nc\r\n") == ["1:a|b", "3:c"]
}

test "bytes that aren't UTF-8, and lines that end with CR alone, are refused" {
  expect numbered(['a', '\n', 0xff]) fails Mistake { line: 2, .. }
  expect numbered("# top\ra\r") fails Mistake { line: 1, .. }
}

test "a form feed doesn't separate words" {
  expect numbered("a\u{c}b") fails Mistake { line: 1, .. }
}

// Unicode's white space either runs along a line, or begins a new one.
fn begins_a_line(c: Char) -> Bool {
  c.is_space() and c != '\t' and unicode.category(c) != :space_separator
}

test "whatever the character, no line is hidden and only spaces and tabs separate words" {
  for code in 0..=0x10ffff {
    c = Char.of(u32(code)) else continue
    if c is '\n' | '#' { continue }
    if begins_a_line(c) {
      for line in ["{c}a", "a{c}b", "a{c} ", "a # b{c}c"] {
        expect numbered("top\n{line}\n") fails Mistake { line: 2, .. }
      }
    } else {
      expect numbered("a{c}b # c{c}d") == [if c is ' ' | '\t' { "1:a|b" } else { "1:a{c}b" }]
      expect numbered("a{c}#b") == [if c is ' ' | '\t' { "1:a" } else { "1:a{c}#b" }]
    }
  }
}

test "a hold after a comment and an unusual line break isn't quietly lost" with scenarios {
  with_tool(() => {
    input = "panel a at 0,0 size 1x1\n# the red route\u{2028}hold jug on a at 0,0 facing N\n"
    expect run_command("to-grids", input: input) == CommandResult {
      exit_code: 1,
      stderr: "<stdin>:2: lines have to end with LF or CR LF, not U+2028\n",
    }
  })
}
