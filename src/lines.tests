fn numbered(input: [u8]) -> List<Text> {
  var seen = List<Text>()
  each_line(input, line => seen.push("{line.number}:{line.words.join("|")}"))
  seen
}

test "comments and blank lines are skipped, but counted" {
  expect numbered("# top\n\n a\tb # c\n  \nd#e") == ["3:a|b", "5:d"]
  expect numbered("").is_empty()
}

test "a file from Windows reads the same" {
  expect numbered("\u{feff}a b\r\n\r\nc\r\n") == ["1:a|b", "3:c"]
}

test "bytes that aren't UTF-8, and lines that end with CR alone, are refused" {
  expect numbered(['a', '\n', 0xff]) fails Mistake { line: 2, .. }
  expect numbered("# top\ra\r") fails Mistake { line: 1, .. }
}

test "a form feed doesn't separate words" {
  expect numbered("a\u{c}b") fails Mistake { line: 1, .. }
}
