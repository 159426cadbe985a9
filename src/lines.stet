// Splits input into numbered lines of words, so that every mistake can point to its line.
// `raw_lines` says what a line is, and `find_word` what a word and a comment are.

pub data Mistake {
  line: Int,
  message: Text,
  named_char: Char? = none,  // a name's refused character, which the message names already
}

pub data Line { number: Int, words: List<Str> }

pub fn Line.mistake(self, message: Str) -> Mistake { Mistake { line: @number, message } }

// Refuses a '#' that's too close to a word to begin a comment. `each_line` leaves this to the
// readers, since such a line can still reveal an earlier mistake, by ending a sketch too soon.
pub fn Line.check_no_hash(self) {
  claim succeeds == every word in @words { not word.has('#') }
  claim if fails mistake { mistake.line == @number }

  word = @words.first_where(word => word.has('#')) else return
  fail @mistake(
    "a name can't have a '#', and a comment needs a space before it, but found '{word}'"
  )
}

// Names a character that can't be seen in a message.
pub fn code_point_text(c: Char) -> Text { "U+{Int(c).hex(4).upper_ascii()}" }

type RawLines { parts: ByteParts }

RawLines is Iterator {
  fn next(edit self) -> [u8]? {
    part = try @parts.next()
    part.strip_suffix("\r") else part
  }
}

// Returns each line's bytes. Its LF, its closing CR and the input's byte-order mark are left out.
fn raw_lines(input: [u8]) -> RawLines {
  RawLines { parts: (input.strip_prefix("\u{feff}") else input).split('\n') }
}

fn is_gap(byte: u8) -> Bool { byte is ' ' | '\t' }

// The claims use std's `word_list`, which would also split a line at any of these.
spec fn has_no_break(bytes: [u8]) -> Bool {
  every byte in bytes { byte is not '\n' | '\r' | '\u{c}' }
}

// Returns where the first word starts and ends, or none if there's no word before a comment. This
// takes bytes, since even a line that isn't UTF-8 can tell a file's format.
fn find_word(bytes: [u8]) -> (Int, Int)? {
  claim if has_no_break(bytes) {
    all = bytes.word_list()
    if result is some((start, end)) {
      all == [bytes[start..end]] + bytes[end..].word_list() and bytes[start] != '#'
    } else {
      all.is_empty() or all[0].starts_with("#")
    }
  }

  start = try bytes.find_where(byte => not is_gap(byte))
  if bytes[start] == '#' { return none }
  size = bytes[start..].find_where(is_gap) else bytes.size - start
  (start, start + size)
}

// Returns a line's words, without its comment.
fn words_of(line: Str) -> List<Str> {
  claim if has_no_break(line) {
    all = line.bytes.word_list()
    result.map(word => word.bytes)
      == all[..all.find_where(word => word.starts_with("#")) else all.size]
  }

  var words = List<Str>(), rest = line
  while find_word(rest) is some((start, end)) {
    invariant if has_no_break(line) {
      has_no_break(rest)
        and (every word in words { not word.starts_with("#") })
        and words.map(kept => kept.bytes) + rest.bytes.word_list() == line.bytes.word_list()
    }

    words.push(rest[start..end])
    rest = rest[end..]
  }

  words
}

// An editor may show any of these as the end of a line. If one were let through, a comment before
// it would hide what looks like the next line.
pub fn is_other_line_break(c: Char) -> Bool {
  c is '\r' | '\u{b}' | '\u{c}' | '\u{85}' | '\u{2028}' | '\u{2029}'
}

fn check_no_other_break(number: Int, text: Str) {
  proved require not text.has('\n')
  claim if succeeds { has_no_break(text) }
  claim if fails mistake { mistake.line == number }

  // Most lines are printable ASCII, which is quicker to check than to decode.
  if text.bytes.all(byte => byte is ' '..='~') { return }

  proof each_ascii_byte_is_a_char(text)
  c = text.chars.first_where(is_other_line_break) else return
  shown = if c == '\r' { "CR alone" } else { code_point_text(c) }
  fail Mistake { line: number, message: "lines have to end with LF or CR LF, not {shown}" }
}

proof fn each_ascii_byte_is_a_char(text: Str) {
  claim every at in 0..text.size { text[at] >= 128 or utf8_chars(text).has(Int(text[at])) }
}

// Returns the words before any comment, or none if there are none.
fn split_line(number: Int, bytes: [u8]) -> Line? {
  proved require not bytes.has('\n')

  // Only whole words are dropped, from the first one that begins with '#'.
  claim if succeeds {
    all = bytes.word_list()
    words = all[..all.find_where(word => word.starts_with("#")) else all.size]
    if result is some(line) {
      line.number == number and line.words.map(word => word.bytes) == words
    } else {
      words.is_empty()
    }
  }

  claim if fails mistake { mistake.line == number }

  text = bytes.utf8() else fail Mistake { line: number, message: "the line isn't UTF-8" }
  check_no_other_break(number, text)
  words = words_of(text)
  if words.is_empty() { none } else { Line { number, words } }
}

// Passes on each line that has words, without its comment.
pub fn each_line<E>(input: [u8], handle: fn(Line) fails E | Mistake) {
  // Each line is split once, in order, and its number is its place in the input.
  spec all = (input.strip_prefix("\u{feff}") else input).parts('\n')
  claim before split_line(number, bytes) {
    number == split_line.calls.size + 1
      and all.get(number - 1) is some(part)
      and bytes == (part.strip_suffix("\r") else part)
  }

  claim if succeeds {
    split_line.calls.size == all.size and split_line never failed
  }

  var number = 0
  for bytes in raw_lines(input) {
    number += 1
    if split_line(number, bytes) is some(line) { handle(line) }
  }
}

// Returns the earliest word that begins a line and is wanted. Unlike `each_line`, this refuses no
// line, since a mistake that it reported might not be the first one in the input.
pub fn find_first_word(input: [u8], is_wanted: fn([u8]) -> Bool) -> [u8]? {
  for bytes in raw_lines(input) {
    (start, end) = find_word(bytes) else continue
    if is_wanted(bytes[start..end]) { return bytes[start..end] }
  }

  none
}

// Returns the words on a line that has a mistake. One that isn't UTF-8 has none.
pub fn words_on_line(input: [u8], number: Int) -> List<Str> {
  bytes = raw_lines(input).get(number - 1) else panic("the input has that line")
  if bytes.utf8() is some(text) { words_of(text) } else { [] }
}
