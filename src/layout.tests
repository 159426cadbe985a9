import unicode
import ./lines { Line, Mistake }
import ./syntax

const two_panels = "panel a at 0,0 size 1x1\npanel b at 1,0 size 1x1\n"

test "the first line that isn't a panel line tells the format" {
  expect format_of("{two_panels}hold jug on a at 0,0 facing N\n. .\n") == :list
  expect format_of("{two_panels}. .\nhold jug on a at 0,0 facing N\n") == :grids
}

test "with no such line, it's a list" {
  expect format_of(each("", "\n \t\r\n", "# . .\n", two_panels)) == :list
  expect read("").panels.is_empty()
  expect read(two_panels).panels.keys() == ["a", "b"]
}

test "only a whole first word counts" {
  expect format_of(each("hold:N", "holds", "Hold", "hold#1", ". hold", "hold\u{c}x")) == :grids
  expect format_of("{each("panel:N", "panels", "panel#1", "\u{c}")}\nhold") == :grids
}

test "comments, spacing, CR LF and a byte-order mark don't hide the format" {
  start = each("", "\u{feff}") + each("", "# . .\n", "\t#hold\r\n\r\n", " panel\ta\r\npanel\r\n")
  end = each("", "\r", "\r\n", "\t# .\n", " x")
  expect format_of("{start} \thold{end}") == :list
  expect format_of("{start}.{end}") == :grids
}

test "a line that can't be read doesn't hide the format, or an earlier mistake" {
  unreadable = each(concat(["# ", [0xff], "\n"]), concat(["# a\rb\n"]))
  expect read(concat([two_panels, unreadable, ".\n"])) fails Mistake { line: 1, .. }
  expect read(concat([two_panels, unreadable, "hold\n"])) fails Mistake { line: 3, .. }
  expect read(concat(["panel a\n", unreadable])) fails Mistake { line: 1, .. }
}

// Unicode decomposes U+037E to ';', so that's how it would be written back.
const wrong_commas = ";\u{37e}\u{ff0c}\u{ff1b}\u{3001}"

// Returns a layout that has one hold, on line 2.
fn with_names(format: Format, panel: Str, hold: Str, routes: Str) -> Text {
  "panel {panel} at 0,0 size 1x1\n" + match format {
    :grids => "{hold}:N:{routes}"
    :list => "hold {hold} on {panel} at 0,0 facing N routes {routes}"
  }
}

test "whatever character joins two routes, a wrong comma is refused, and no other name is" {
  set_time_limit(120s)
  format = each(Format.all)
  for code in 0..=0x10ffff {
    c = Char.of(u32(code)) else continue
    joined = "red{c}blue"

    // This skips what no name may have.
    _ = syntax.read_name(Line { number: 2, words: [] }, "hold", joined) catch _ { continue }
    input = with_names(format, "a", "jug", joined)
    if wrong_commas.contains("{c}") {
      expect read(input) fails Mistake { line: 2, message } and message.contains("comma")
    } else {
      expect read(input).holds["jug"].routes.keys() is [written]
        and written == unicode.nfc(joined)
        and not written.chars.any(kept => wrong_commas.contains("{kept}"))
    }
  }
}

test "a wrong comma is refused anywhere in the routes, but not in a hold's or a panel's name" {
  format = each(Format.all)
  c = each(wrong_commas.char_list())
  for routes in ["{c}", "{c}red", "red{c}", "red,6a{c}blue", "red{c},", "\u{200b}red{c}blue"] {
    expect read(with_names(format, "a", "jug", routes)) fails Mistake { line: 2, message }
      and message.contains("comma")
  }

  expect read(with_names(format, "a{c}b", "j{c}k", "red # or{c}blue")).holds.size == 1
}
