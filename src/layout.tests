import ./lines { Mistake }

const two_panels = "panel a at 0,0 size 1x1\npanel b at 1,0 size 1x1\n"

test "the first line that isn't a panel line tells the format" {
  expect format_of("{two_panels}hold jug on a at 0,0 facing N\n. .\n") == :list
  expect format_of("{two_panels}. .\nhold jug on a at 0,0 facing N\n") == :grids
}

test "with no such line, it's a list" {
  expect format_of(each("", "\n \t\r\n", "# . .\n", two_panels)) == :list
  expect read("").panels.is_empty()
  expect read(two_panels).panels.keys() == ["a", "b"]
}

test "only a whole first word counts" {
  expect format_of(each("hold:N", "holds", "Hold", "hold#1", ". hold", "hold\u{c}x")) == :grids
  expect format_of("{each("panel:N", "panels", "panel#1", "\u{c}")}\nhold") == :grids
}

test "a line that's going to be refused still has a first word" {
  rest = each(concat([[0xff]]), concat(["a\rb"]))
  expect format_of(concat(["hold ", rest, "\n."])) == :list
  expect format_of(concat(["hold", rest, "\nhold"])) == :grids
  expect format_of(concat([rest, " hold\nhold"])) == :grids
  expect format_of("hold\r\r\n") == :grids
}

test "comments, spacing, CR LF and a byte-order mark don't hide the format" {
  start = each("", "\u{feff}") + each("", "# . .\n", "\t#hold\r\n\r\n", " panel\ta\r\npanel\r\n")
  end = each("", "\r", "\r\n", "\t# .\n", " x")
  expect format_of("{start} \thold{end}") == :list
  expect format_of("{start}.{end}") == :grids
}

test "a line that can't be read doesn't hide the format, or an earlier mistake" {
  unreadable = each(concat(["# ", [0xff], "\n"]), concat(["# a\rb\n"]))
  expect read(concat([two_panels, unreadable, ".\n"])) fails Mistake { line: 1, .. }
  expect read(concat([two_panels, unreadable, "hold\n"])) fails Mistake { line: 3, .. }
  expect read(concat(["panel a\n", unreadable])) fails Mistake { line: 1, .. }
}
