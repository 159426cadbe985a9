// Reads and writes the parts that both formats share: names, directions, routes and panel lines.
import unicode
import ./geometry { Bolt, Coordinate, Direction, Length, Panel, Turn, max_length }
import ./invisible { is_invisible }
import ./lines { Line, Mistake }
import ./wall { NamedPanel }

fn is_name_char(c: Char) -> Bool { not (c is ':' | ',' | '#' or is_invisible(c)) }

// These look like the comma between two routes, or are typed for it. U+037E is written back as ';'.
fn is_wrong_comma(c: Char) -> Bool { c is ';' | '\u{37e}' | '\u{ff0c}' | '\u{ff1b}' | '\u{3001}' }

fn char_text(c: Char) -> Text {
  if c is ':' | ',' | ';' { "'{c}'" } else { lines.code_point_text(c) }
}

// `kind` says what's named, such as "hold".
pub fn read_name(line: Line, kind: Str, word: Str) -> Text {
  claim if succeeds { result == unicode.nfc_spec(word) }

  if word.is_empty() { fail line.mistake("a {kind}'s name is missing") }
  for c in word.chars {
    if is_name_char(c) { continue }
    message = "the {kind} name '{word}' can't contain {char_text(c)}"
    fail Mistake { line: line.number, message, named_char: c }
  }

  // Names that differ only in how an accent was typed look the same, so they have to be the same.
  unicode.nfc(word)
}

pub fn read_direction(line: Line, word: Str) -> Direction {
  claim every direction: Direction {
    (succeeds and result == direction) == (word == direction.label)
  }

  Direction.all.first_where(direction => direction.label == word)
    else fail line.mistake("expected a direction (N NE E SE S SW W NW), but found '{word}'")
}

// Says that these routes are exactly the names between the word's commas.
pub spec fn are_routes_in(word: [u8], routes: Set<Text>) -> Bool {
  (every name in word.parts(',') {
    any route in routes { route == unicode.nfc_spec(name) }
  })
    and every route in routes {
      any name in word.parts(',') { route == unicode.nfc_spec(name) }
    }
}

pub fn read_routes(line: Line, word: Str) -> Set<Text> {
  claim if succeeds { are_routes_in(word, result) }

  if word.chars.first_where(is_wrong_comma) is some(c) {
    fail line.mistake("routes need a plain comma between them, but '{word}' has {char_text(c)}")
  }

  var routes = Set<Text>()
  for name in word.split(',') { routes.put(read_name(line, "route", name)) }
  routes
}

pub fn routes_text(routes: Set<Text>) -> Text { routes.keys().sorted().join(",") }

// Says that the word is these two numbers, in this order, with the separator between them.
pub spec fn is_pair(word: [u8], first: Int, separator: u8, second: Int) -> Bool {
  word.cut(separator) is (before, some(after))
    and parsed_int(before) == first
    and parsed_int(after) == second
}

fn number_pair(word: Str, separator: Str) -> (Int, Int)? {
  (first, second) = word.cut_text(separator)
  (try first.to_int(), try (try second).to_int())
}

pub fn read_bolt(line: Line, word: Str) -> Bolt {
  claim if succeeds { is_pair(word, result.x, ',', result.y) }

  (x, y) = number_pair(word, ",")
    else fail line.mistake("expected a position such as 3,-4, but found '{word}'")
  Bolt { x, y }
}

pub fn bolt_text(bolt: Bolt) -> Text { "{bolt.x},{bolt.y}" }

pub proof fn a_written_bolt_comes_back(line: Line, bolt: Bolt) {
  claim read_bolt(line, bolt_text(bolt)) == bolt
}

fn read_corner(line: Line, word: Str) -> (Coordinate, Coordinate) {
  bolt = read_bolt(line, word)
  (some(x), some(y)) = (Coordinate.of(bolt.x), Coordinate.of(bolt.y))
    else fail line.mistake("the position '{word}' has a number of more than 18 digits")
  (x, y)
}

// Says whether the word is a whole number, even one that's too large for an Int.
fn is_number(word: Str) -> Bool {
  _ = word.parse_int() catch e { return e is not :malformed }
  true
}

fn read_size(line: Line, word: Str) -> (Length, Length) {
  claim every columns: Int, rows: Int {
    if is_pair(word, columns, 'x', rows) {
      succeeds == (1 <= columns <= 1000 and 1 <= rows <= 1000)
    }
  }

  if number_pair(word, "x") is some(size)
      and (Length.of(size.0), Length.of(size.1)) is (some(columns), some(rows)) {
    return (columns, rows)
  }

  if word.cut('x') is (first, some(second)) and is_number(first) and is_number(second) {
    fail line.mistake("the size '{word}' needs numbers from 1 to {max_length}")
  }

  fail line.mistake("expected a size such as 8x12, but found '{word}'")
}

fn read_turn(line: Line, word: Str) -> Turn {
  Turn.all.first_where(turn => word == "{turn.degrees}")
    else fail line.mistake("expected a turn of 0, 90, 180 or 270, but found '{word}'")
}

pub fn is_panel_line(line: Line) -> Bool { line.words is ["panel", ..] }

pub fn read_panel(line: Line) -> NamedPanel {
  claim if succeeds {
    line.words is ["panel", name, "at", corner, "size", size, ..]
      and result.name == unicode.nfc_spec(name)
      and is_pair(corner, result.panel.x, ',', result.panel.y)
      and is_pair(size, result.panel.columns, 'x', result.panel.rows)
      and (line.words.get(7) else "0") == "{result.panel.turn.degrees}"
      and result.line == line.number
  }

  (name, corner, size, turn) = match line.words {
    ["panel", name, "at", corner, "size", size] => (name, corner, size, "0")
    ["panel", name, "at", corner, "size", size, "turned", turn] => (name, corner, size, turn)
    else => fail line.mistake("expected 'panel NAME at X,Y size COLUMNSxROWS [turned DEGREES]'")
  }

  (x, y) = read_corner(line, corner)
  (columns, rows) = read_size(line, size)
  panel = Panel { x, y, columns, rows, turn: read_turn(line, turn) }
  NamedPanel { name: read_name(line, "panel", name), panel, line: line.number }
}

pub fn details_text(panel: Panel) -> Text {
  Panel { x, y, columns, rows, turn } = panel
  "at {x},{y} size {columns}x{rows} turned {turn.degrees}"
}

pub fn panel_text(named: NamedPanel) -> Text { "panel {named.name} {details_text(named.panel)}" }
