// Splits input into numbered lines of words, so that every mistake can point to its line.

pub data Mistake { line: Int, message: Text }

pub data Line { number: Int, words: List<Str> }

pub fn Line.mistake(self, message: Str) -> Mistake { Mistake { line: @number, message } }

// Passes on each line that has words, without its comment.
pub fn each_line<E>(input: [u8], handle: fn(Line) fails E | Mistake) {
  var number = 0
  for bytes in (input.strip_prefix("\u{feff}") else input).split('\n') {
    number += 1
    text = bytes.utf8() else fail Mistake { line: number, message: "the line isn't UTF-8" }

    // If lines ended with CR alone, the first comment would hide the rest of the file.
    if text.trim().has('\r') {
      fail Mistake { line: number, message: "lines have to end with LF or CR LF, not CR alone" }
    }

    (content, _) = text.cut('#')
    words = content.words().list()
    if not words.is_empty() { handle(Line { number, words }) }
  }
}
