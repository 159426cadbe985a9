// Splits input into numbered lines of words, so that every mistake can point to its line.

pub data Mistake { line: Int, message: Text }

pub data Line { number: Int, words: List<Str> }

pub fn Line.mistake(self, message: Str) -> Mistake { Mistake { line: @number, message } }

// Refuses a '#' that's too close to a word to begin a comment. `each_line` leaves this to the
// readers, since such a line can still reveal an earlier mistake, by ending a sketch too soon.
pub fn Line.check_no_hash(self) {
  claim succeeds == every word in @words { not word.has('#') }
  claim if fails mistake { mistake.line == @number }

  word = @words.first_where(word => word.has('#')) else return
  fail @mistake(
    "a name can't have a '#', and a comment needs a space before it, but found '{word}'"
  )
}

// Names a character that can't be seen in a message.
pub fn code_point_text(c: Char) -> Text { "U+{Int(c).hex(4).upper_ascii()}" }

// An editor may show any of these as the end of a line. If one were let through, a comment before
// it would hide what looks like the next line.
fn is_other_line_break(c: Char) -> Bool {
  c is '\r' | '\u{b}' | '\u{c}' | '\u{85}' | '\u{2028}' | '\u{2029}'
}

// Returns the words before any comment, or none if there are none.
fn split_line(number: Int, bytes: [u8]) -> Line? {
  // Only whole words are dropped, from the first one that begins with '#'.
  claim if succeeds {
    all = bytes.word_list()
    words = all[..all.find_where(word => word.starts_with("#")) else all.size]
    if result is some(line) {
      line.number == number and line.words.map(word => word.bytes) == words
    } else {
      words.is_empty()
    }
  }

  claim if fails mistake { mistake.line == number }

  text = bytes.utf8() else fail Mistake { line: number, message: "the line isn't UTF-8" }
  for c in text.trim_suffix("\r").chars {
    if not is_other_line_break(c) { continue }
    shown = if c == '\r' { "CR alone" } else { code_point_text(c) }
    fail Mistake { line: number, message: "lines have to end with LF or CR LF, not {shown}" }
  }

  var words = List<Str>()
  for word in text.words() {
    invariant words.map(kept => kept.bytes) + _rest.remaining() == bytes.word_list()

    if word.starts_with("#") { break }
    words.push(word)
  }

  if words.is_empty() { none } else { Line { number, words } }
}

// Passes on each line that has words, without its comment.
pub fn each_line<E>(input: [u8], handle: fn(Line) fails E | Mistake) {
  // Each line is split once, in order, and its number is its place in the input.
  spec all = (input.strip_prefix("\u{feff}") else input).parts('\n')
  claim before split_line(number, bytes) {
    number == split_line.calls.size + 1 and all.get(number - 1) == bytes
  }

  claim if succeeds {
    split_line.calls.size == all.size and split_line never failed
  }

  var number = 0
  for bytes in (input.strip_prefix("\u{feff}") else input).split('\n') {
    number += 1
    if split_line(number, bytes) is some(line) { handle(line) }
  }
}

const word_gaps = ascii_set(" \t")

// Returns none if the line has no words before its comment.
fn first_word(bytes: [u8]) -> [u8]? {
  line = bytes.strip_suffix("\r") else bytes
  rest = line[line.skip(0, word_gaps)..]
  if rest.is_empty() or rest.starts_with("#") { return none }
  rest[..rest.find_in(word_gaps) else rest.size]
}

// Returns the earliest word that begins a line and is wanted. Unlike `each_line`, this refuses no
// line, since a mistake that it reported might not be the first one in the input.
pub fn find_first_word(input: [u8], is_wanted: fn([u8]) -> Bool) -> [u8]? {
  for bytes in (input.strip_prefix("\u{feff}") else input).split('\n') {
    if first_word(bytes) is some(word) and is_wanted(word) { return word }
  }

  none
}

// Returns the first wanted character in a line's words, before any comment. A line break doesn't
// count, and a line that isn't UTF-8 has no characters.
pub fn find_char(input: [u8], number: Int, is_wanted: fn(Char) -> Bool) -> Char? {
  bytes = (input.strip_prefix("\u{feff}") else input).split('\n').get(number - 1)
    else panic("the input has that line")
  for word in (try bytes.utf8()).split_in(word_gaps) {
    if word.starts_with("#") { break }
    for c in word.chars {
      if is_wanted(c) and not is_other_line_break(c) { return c }
    }
  }

  none
}
