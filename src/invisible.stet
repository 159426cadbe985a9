// The characters that can't be seen. No name may have one, and since any message can look false
// if its line has one, the message names the first.
import unicode
import ./lines { Mistake }

// These are drawn as nothing, though Unicode doesn't count them as spaces or as ignorable.
fn is_other_blank(c: Char) -> Bool {
  c is '\u{2800}' | '\u{fff9}'..='\u{fffc}' | '\u{13430}'..='\u{13442}' | '\u{16fe4}' | '\u{1d159}'
}

pub fn is_invisible(c: Char) -> Bool {
  c.is_space() or c.is_unsafe_to_print() or unicode.is_default_ignorable(c) or is_other_blank(c)
}

// A comment doesn't count. Nor does a line break, which is a mistake with a message of its own.
fn first_on_line(input: [u8], number: Int) -> Char? {
  for word in lines.words_on_line(input, number) {
    for c in word.chars {
      if is_invisible(c) and not lines.is_other_line_break(c) { return c }
    }
  }

  none
}

// Returns the message for a mistake in this input, with the first invisible character on its line.
pub fn explain(mistake: Mistake, input: [u8]) -> Text {
  c = first_on_line(input, mistake.line) else return mistake.message
  if mistake.named_char == c { return mistake.message }
  "{mistake.message} (this line has an invisible {lines.code_point_text(c)})"
}
