// Tests that a mistake's message names the first invisible character on its line.
import server/scenarios { CommandResult, run_command }
import ./helpers { gym_grids, gym_list }
import ./lines
import ./main { reset_row, with_tool }

fn invisible_note(code: Str) -> Text { " (this line has an invisible {code})" }

test "a message names the invisible character that makes it look false" with scenarios {
  with_tool(() => {
    expect reset_row("red", "j:N:red . .", "j:N\u{a0}. .") == CommandResult {
      exit_code: 1,
      stderr: "new.grids:2: a row of panel 'a' needs 3 cells, but has 2{invisible_note("U+00A0")}\n",
    }

    first = "\u{feff}panel a at 0,0 size 3x1\nj:N . .\n"
    second = "\u{feff}panel b at 3,0 size 3x1\nk:N . .\n"
    message = "expected a panel line, since panel 'a' has only 1 row{invisible_note("U+FEFF")}"
    expect run_command("to-list", input: first + second)
      == CommandResult { exit_code: 1, stderr: "<stdin>:3: {message}\n" }
  })
}

test "the first invisible character is named, even if the mistake is a later one" with scenarios {
  with_tool(() => {
    input = "panel a at 0,0 size 3x1\nhold j\u{200b} on a at 0,0 facing N routes re\u{a0}d\n"
    message = "the route name 're\u{a0}d' can't contain U+00A0{invisible_note("U+200B")}"
    expect run_command("to-grids", input: input)
      == CommandResult { exit_code: 1, stderr: "<stdin>:2: {message}\n" }
  })
}

const invisibles = "\u{0}\u{1b}\u{a0}\u{200b}\u{2800}\u{3000}\u{feff}\u{e0001}"
const line_breaks = "\r\u{b}\u{c}\u{85}\u{2028}\u{2029}"

// Something that's typed into a layout. Each u8 picks a character.
type Slip = invisible(u8) | line_break(u8) | hash | comment | other(u8) | bad_byte

fn Slip.bytes(self) -> List<u8> {
  (choices, number) = match self {
    :invisible(number) => (invisibles, number)
    :line_break(number) => (line_breaks, number)
    :other(number) => (" \t:,;\u{301}岩", number)
    :hash => ("#", 0)
    :comment => return concat([" #"])
    :bad_byte => return [0xff]
  }

  chars = choices.char_list()
  concat(["{chars[Int(number) % chars.size]}"])
}

// Returns the invisible character that a mistake on this line has to name, going by FORMATS.md.
fn first_invisible(input: [u8], number: Int) -> Char? {
  line = try input.split('\n').list()[number - 1].utf8()
  text = " " + if number == 1 { line.trim_prefix("\u{feff}") } else { line }
  before_comment = text.replace("\t", " ").cut_text(" #").0
  before_comment.chars.first_where(c => invisibles.contains("{c}"))
}

test "whatever the mistake, the message names just the first invisible character on its line" (
  changed: u8,
  slips: [(u8, Slip)?; 5],
  has_mark: Bool,
) with scenarios {
  (command, layout) = each(
    ("to-list -", gym_grids),
    ("to-grids -", gym_list),
    ("reset - gym.list", gym_grids),
    ("reset --route red gym.grids -", gym_list),
  )
  var all = layout.bytes.split('\n').map(line => copy line)
  edit line = all[Int(changed) % all.size]
  for (place, slip) in slips.filter_map(slip => slip) {
    at = Int(place) % (line.size + 1)
    line = concat([line[..at], slip.bytes(), line[at..]])
  }

  input = concat([if has_mark { "\u{feff}" } else { "" }, all.join(['\n'])])
  with_tool(() => {
    answer = run_command(command, input: input)
    if answer.exit_code != 1 { return }
    number = answer.stderr.split(':').get(1)?.to_int() else panic("a mistake has a line")
    named = invisibles.chars.filter(c => answer.stderr.contains(lines.code_point_text(c)))
    if first_invisible(input, number) is some(first) {
      // A message about a name may also have a later one, which is in that name.
      expect named.has(first) and (named.size == 1 or answer.stderr.contains("can't contain"))
    } else {
      expect named.is_empty()
    }
  })
}
