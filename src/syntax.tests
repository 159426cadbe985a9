// Tests panel lines, then routes, and then names.
import server/scenarios { CommandResult, run_command }
import ./grid_format
import ./helpers { outcome }
import ./layout { Format }
import ./list_format
import ./main { reset_row, with_tool }

fn line_of(text: Str) -> Line { Line { number: 7, words: text.words().list() } }

fn panel_error(text: Str) -> Text { outcome(() => panel_text(read_panel(line_of(text)))) }

test "any panel line reads back" (panel: Panel) {
  named = NamedPanel { name: "slab", panel, line: 7 }
  expect read_panel(line_of(panel_text(named))) == named
}

test "a panel is upright unless it's turned" {
  expect read_panel(line_of("panel a at -1,2 size 3x4")).panel
    == Panel { x: -1, y: 2, columns: 3, rows: 4, turn: :upright }
}

test "the largest panel may be at the farthest position, and have signs and leading zeros" {
  far = 999_999_999_999_999_999
  expect read_panel(line_of("panel a at {far},-{far} size +1000x{"0".repeat(30)}1000")).panel
    == Panel { x: far, y: -far, columns: 1000, rows: 1000, turn: :upright }
}

test "each mistake in a panel line is explained" {
  expect panel_error("panel a at 0,0 size 1x1 turned")
    == "7: expected 'panel NAME at X,Y size COLUMNSxROWS [turned DEGREES]'"
  expect panel_error("panel a at 0 size 1x1")
    == "7: expected a position such as 3,-4, but found '0'"
  expect panel_error("panel a at 0,-1000000000000000000 size 1x1")
    == "7: the position '0,-1000000000000000000' has a number of more than 18 digits"
  expect panel_error("panel a at 0,0 size 1x") == "7: expected a size such as 8x12, but found '1x'"
  expect panel_error("panel a at 0,0 size 0x1") == "7: the size '0x1' needs numbers from 1 to 1000"
  expect panel_error("panel a at 0,0 size 99999999999999999999ax1")
    == "7: expected a size such as 8x12, but found '99999999999999999999ax1'"
  expect panel_error("panel a at 0,0 size 1x1 turned 45")
    == "7: expected a turn of 0, 90, 180 or 270, but found '45'"
  expect panel_error("panel a:b at 0,0 size 1x1") == "7: the panel name 'a:b' can't contain ':'"
  expect panel_error("panel a\u{a0}b at 0,0 size 1x1")
    == "7: the panel name 'a\u{a0}b' can't contain U+00A0"
}

test "a panel of more than 1000 columns or rows is refused" with scenarios {
  with_tool(() => {
    tall = "panel a at 0,0 size 2x1\npanel b at 2,0 size 1x1001 turned 90\n"
    expect run_command("to-grids", input: tall) == CommandResult {
      exit_code: 1,
      stderr: "<stdin>:2: the size '1x1001' needs numbers from 1 to 1000\n",
    }

    wide = "panel a at 0,0 size 1001x1\n{". ".repeat(1000)}.\n"
    expect run_command("to-list", input: wide) == CommandResult {
      exit_code: 1,
      stderr: "<stdin>:1: the size '1001x1' needs numbers from 1 to 1000\n",
    }
  })
}

test "a panel of 1000 columns is converted" with scenarios {
  with_tool(() => {
    header = "panel a at 5000,-7 size 1000x1 turned 270\n"
    expect run_command("to-list", input: "{header}{". ".repeat(999)}jug:N:red\n")
      == CommandResult { stdout: "{header}hold jug on a at 5000,992 facing W routes red\n" }
  })
}

// The last two don't fit in an Int.
const too_long: List<Text> = [
  "1001",
  "+01001",
  "999999999999999999",
  "1000000000000000000",
  "9223372036854775808",
  "+1000000000000000000000000000000000000000",
]

test "however large a side is and however it's turned, the refusal gives the limit" {
  long = each(too_long)
  size = each("{long}x1", "1000x{long}", "{long}x{long}")
  input = "# top\npanel a at 0,0 size {size} turned {each(0, 90, 180, 270)}\n"
  expect list_format.read(input) fails Mistake { line: 2, message, .. }
    and message.ends_with(" 1000")
  expect grid_format.read(input) fails Mistake { line: 2, message, .. }
    and message.ends_with(" 1000")
}

test "routes are sorted, and each is kept once however its accents were typed" {
  routes = read_routes(line_of(""), "red,gr\u{fc}n,6a+,Red,gru\u{308}n,red")
  expect routes_text(routes) == "6a+,Red,gr\u{fc}n,red"
}

test "a route's name can't be empty or have invisible characters" {
  word = each("", "red,", "red,,blue", "re\u{200b}d", "re\u{1b}d")
  expect read_routes(line_of(""), word) fails lines.Mistake { line: 7, .. }
}

// Unicode decomposes U+037E to ';', so that's how it would be written back.
const wrong_commas = ";\u{37e}\u{ff0c}\u{ff1b}\u{3001}"

// Returns a layout that has one hold, on line 2.
fn with_names(format: Format, panel: Str, hold: Str, routes: Str) -> Text {
  "panel {panel} at 0,0 size 1x1\n" + match format {
    :grids => "{hold}:N:{routes}"
    :list => "hold {hold} on {panel} at 0,0 facing N routes {routes}"
  }
}

test "whatever character joins two routes, a wrong comma is refused, and no other name is" {
  set_time_limit(120s)
  format = each(Format.all)
  for code in 0..=0x10ffff {
    c = Char.of(u32(code)) else continue
    joined = "red{c}blue"

    // This skips what no name may have.
    _ = read_name(Line { number: 2, words: [] }, "hold", joined) catch _ { continue }
    input = with_names(format, "a", "jug", joined)
    if wrong_commas.contains("{c}") {
      expect layout.read(input) fails Mistake { line: 2, message, .. } and message.contains("comma")
    } else {
      expect layout.read(input).holds["jug"].routes.keys() is [written]
        and written == unicode.nfc(joined)
        and not written.chars.any(kept => wrong_commas.contains("{kept}"))
    }
  }
}

test "a wrong comma is refused anywhere in the routes, but not in a hold's or a panel's name" {
  format = each(Format.all)
  c = each(wrong_commas.char_list())
  for routes in ["{c}", "{c}red", "red{c}", "red,6a{c}blue", "red{c},", "\u{200b}red{c}blue"] {
    expect layout.read(with_names(format, "a", "jug", routes)) fails Mistake {
      line: 2,
      message,
      ..,
    } and message.contains("comma")
  }

  expect layout.read(with_names(format, "a{c}b", "j{c}k", "red # or{c}blue")).holds.size == 1
}

const comma_advice = "routes need a plain comma between them"

test "the wrong comma doesn't quietly take a hold off its route" with scenarios {
  with_tool(() => {
    expect run_command("to-list", input: "panel a at 0,0 size 3x1\nj:N:red k:N:red\u{ff0c}blue .\n")
      == CommandResult {
        exit_code: 1,
        stderr: "<stdin>:2: {comma_advice}, but 'red\u{ff0c}blue' has U+FF0C\n",
      }

    semicolon = "{comma_advice}, but 'red;blue' has ';'\n"
    input = "panel a at 0,0 size 3x1\nhold j;1 on a at 0,0 facing N routes red/blue\n"
      + "hold k on a at 1,0 facing N routes red;blue\n"
    expect run_command("to-grids", input: input)
      == CommandResult { exit_code: 1, stderr: "<stdin>:3: {semicolon}" }
    expect reset_row("red", "j:N:red k:N:red .", "j:N:red k:N:red;blue .")
      == CommandResult { exit_code: 1, stderr: "new.grids:2: {semicolon}" }
  })
}

// A name is checked before its accents are joined, but it's written afterward.
test "whatever its characters, a name that's accepted can be written and read again" {
  line = line_of("")
  for code in 0..=0x10ffff {
    c = Char.of(u32(code)) else continue
    name = read_name(line, "hold", "e{c}") catch _ { continue }
    expect name.bytes.all(byte => byte > ' ' and byte is not ':' | ',' | '#')
    expect read_name(line, "hold", name) == name
  }
}

test "a name may be in any script" {
  name = each("jug_1", "6a+", "gr\u{fc}n", "зацеп", "قبضة", "पकड़", "岩", "🧗")
  expect read_name(line_of(""), "hold", name) == name
}
