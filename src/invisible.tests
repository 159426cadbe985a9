// Tests that no name has an invisible character, and that a message names the first on its line.
import server/scenarios { CommandResult, run_command }
import ./helpers { gym_grids, gym_list }
import ./lines { Line }
import ./main { reset_row, with_tool }
import ./syntax { read_name }

// These are drawn as nothing, but no property of Unicode's says so.
const blanks: List<Char> = [
  '\u{2800}',   // braille pattern blank
  '\u{fffc}',   // object replacement character
  '\u{13440}',  // Egyptian hieroglyph mirror horizontally
  '\u{13441}',  // Egyptian hieroglyph full blank
  '\u{13442}',  // Egyptian hieroglyph half blank
  '\u{16fe4}',  // Khitan small script filler
  '\u{1d159}',  // musical symbol null notehead
]

fn chars_with(property: Str) -> Set<Int> {
  ranges = unicode.property_ranges(property) else panic("Unicode has this property")
  var codes = Set<Int>()
  for range in ranges.chunks(2) {
    for code in range[0]..=range[1] { codes.put(code) }
  }

  codes
}

fn invisible_chars() -> Set<Int> {
  var invisible = Set.of(blanks.map(c => Int(c)))
  for property in ["White_Space", "Control", "Format", "Default_Ignorable_Code_Point"] {
    invisible.add_all(chars_with(property))
  }

  // Stet keeps these private-use code points to stand for bytes that aren't UTF-8.
  invisible.extend(List.filled_by(128, i => 0x10fe80 + i))

  // These are format characters, but they're drawn, as the Arabic number sign is.
  invisible.difference(chars_with("Prepended_Concatenation_Mark"))
}

test "a name may have any visible character but a separator, and no invisible one" {
  invisible = invisible_chars()
  line = Line { number: 7, words: [] }
  for code in 0..=0x10ffff {
    c = Char.of(u32(code)) else continue
    if invisible.has(code) or c is ':' | ',' | '#' {
      expect read_name(line, "hold", "e{c}") fails Mistake { line: 7, .. }
    } else {
      expect unicode.nfd(read_name(line, "hold", "e{c}")) == unicode.nfd("e{c}")
    }
  }
}

fn explained(input: [u8], line: Int = 1) -> Text {
  explain(Mistake { line, message: "wrong" }, input)
}

test "every invisible character is named in a message, but a space, a tab or a line break" {
  invisible = invisible_chars()
  for code in 0..=0x10ffff {
    c = Char.of(u32(code)) else continue
    is_gap = c is ' ' | '\t'..='\r' | '\u{85}' | '\u{2028}' | '\u{2029}'
    expect explained("a{c}b")
      == if invisible.has(code) and not is_gap {
        "wrong (this line has an invisible U+{code.hex(4).upper_ascii()})"
      } else {
        "wrong"
      }
  }
}

test "only the reported line counts, up to its comment" {
  named = "wrong (this line has an invisible U+00A0)"
  expect explained("\u{200b}\n\na\u{a0}\u{200b}\r\n\u{200b}", 3) == named
  expect explained(each("\u{a0}# a", "a#b \u{a0}", "a\r#\u{a0}", "a\u{c}#\u{a0}")) == named
  expect explained(each("a #\u{a0}", "a\t# \u{a0}", "\u{feff}#\u{a0}", "a\n\u{a0}")) == "wrong"
  expect explained(concat(["\u{a0} # ", [0xff]])) == "wrong"
}

test "only the input's opening byte-order mark doesn't count" {
  named = "wrong (this line has an invisible U+FEFF)"
  expect explained("\u{feff}a") == "wrong"
  expect explained("\u{feff}\u{feff}a") == named
  expect explained("\u{feff}a\n\u{feff}# b", 2) == named
}

test "a character that the message already names isn't named twice" {
  expect read_name(Line { number: 1, words: [] }, "hold", "a\u{a0}") fails mistake
    and explain(mistake, "a\u{a0}:N") == "the hold name 'a\u{a0}' can't contain U+00A0"
    and explain(mistake, "\u{200b} a\u{a0}:N").ends_with("invisible U+200B)")
}

fn invisible_note(code: Str) -> Text { " (this line has an invisible {code})" }

test "a message names the invisible character that makes it look false" with scenarios {
  with_tool(() => {
    expect reset_row("red", "j:N:red . .", "j:N\u{a0}. .") == CommandResult {
      exit_code: 1,
      stderr: "new.grids:2: a row of panel 'a' needs 3 cells, but has 2{invisible_note("U+00A0")}\n",
    }

    first = "\u{feff}panel a at 0,0 size 3x1\nj:N . .\n"
    second = "\u{feff}panel b at 3,0 size 3x1\nk:N . .\n"
    message = "expected a panel line, since panel 'a' has only 1 row{invisible_note("U+FEFF")}"
    expect run_command("to-list", input: first + second)
      == CommandResult { exit_code: 1, stderr: "<stdin>:3: {message}\n" }
  })
}

test "the first invisible character is named, even if the mistake is a later one" with scenarios {
  with_tool(() => {
    input = "panel a at 0,0 size 3x1\nhold j\u{200b} on a at 0,0 facing N routes re\u{a0}d\n"
    message = "the route name 're\u{a0}d' can't contain U+00A0{invisible_note("U+200B")}"
    expect run_command("to-grids", input: input)
      == CommandResult { exit_code: 1, stderr: "<stdin>:2: {message}\n" }
  })
}

// A model of the rule, for a few characters of each kind.
const invisibles = "\u{0}\u{1b}\u{a0}\u{200b}\u{2800}\u{3000}\u{feff}\u{e0001}"
const line_breaks = "\r\u{b}\u{c}\u{85}\u{2028}\u{2029}"

// Something that's typed into a layout. Each u8 picks a character.
type Slip = invisible(u8) | line_break(u8) | hash | comment | other(u8) | bad_byte

fn Slip.bytes(self) -> List<u8> {
  (choices, number) = match self {
    :invisible(number) => (invisibles, number)
    :line_break(number) => (line_breaks, number)
    :other(number) => (" \t:,;\u{301}岩", number)
    :hash => ("#", 0)
    :comment => return concat([" #"])
    :bad_byte => return [0xff]
  }

  chars = choices.char_list()
  concat(["{chars[Int(number) % chars.size]}"])
}

// Returns the invisible character that a mistake on this line has to name, going by FORMATS.md.
fn first_invisible(input: [u8], number: Int) -> Char? {
  line = try input.split('\n').list()[number - 1].utf8()
  text = " " + if number == 1 { line.trim_prefix("\u{feff}") } else { line }
  before_comment = text.replace("\t", " ").cut_text(" #").0
  before_comment.chars.first_where(c => invisibles.contains("{c}"))
}

test "whatever the mistake, the message names just the first invisible character on its line" (
  changed: u8,
  slips: [(u8, Slip)?; 5],
  has_mark: Bool,
) with scenarios {
  (command, layout) = each(
    ("to-list -", gym_grids),
    ("to-grids -", gym_list),
    ("reset - gym.list", gym_grids),
    ("reset --route red gym.grids -", gym_list),
  )
  var all = layout.bytes.split('\n').map(line => copy line)
  edit line = all[Int(changed) % all.size]
  for (place, slip) in slips.filter_map(slip => slip) {
    at = Int(place) % (line.size + 1)
    line = concat([line[..at], slip.bytes(), line[at..]])
  }

  input = concat([if has_mark { "\u{feff}" } else { "" }, all.join(['\n'])])
  with_tool(() => {
    answer = run_command(command, input: input)
    if answer.exit_code != 1 { return }
    number = answer.stderr.split(':').get(1)?.to_int() else panic("a mistake has a line")
    named = invisibles.chars.filter(c => answer.stderr.contains(lines.code_point_text(c)))
    if first_invisible(input, number) is some(first) {
      // A message about a name may also have a later one, which is in that name.
      expect named.has(first) and (named.size == 1 or answer.stderr.contains("can't contain"))
    } else {
      expect named.is_empty()
    }
  })
}
