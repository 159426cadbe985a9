// Reads and writes the grids that route setters sketch, which FORMATS.md defines.
import unicode
import ./geometry { Cell, Direction, Panel }
import ./lines { Line, Mistake }
import ./placing
import ./syntax
import ./wall { Hold, NamedPanel, Section, Wall, gains_panel }

const empty_cell = "."

// The panel whose rows are being read.
type Sketch { named: NamedPanel, rows_read: Int = 0 }
  claim 0 <= @rows_read <= @named.panel.rows

fn read_hold(line: Line, named: NamedPanel, cell: Cell, word: Str) -> Hold {
  // The hold gets its cell's bolt, and the direction that's sketched there after the panel's turn.
  claim if succeeds {
    result.panel_name == named.name and result.bolt == named.panel.bolt_at(cell)
  }

  claim if succeeds {
    any sketched: Direction {
      word.parts(':').get(1) == sketched.label.bytes
        and result.facing == named.panel.turn.to_wall(sketched)
    }
  }

  claim if succeeds {
    result.name == unicode.nfc_spec(word.parts(':')[0]) and result.line == line.number
  }

  claim if succeeds {
    if word.parts(':').get(2) is some(routes) {
      syntax.are_routes_in(routes, result.routes)
    } else {
      result.routes.is_empty()
    }
  }

  claim if fails mistake { mistake.line == line.number }

  (name, direction, routes) = match word.split(':').list() {
    [name, direction] => (name, direction, Set<Text>())
    [name, direction, routes] => (name, direction, syntax.read_routes(line, routes))
    else => fail line.mistake("expected '.' or HOLD:DIRECTION[:ROUTES], but found '{word}'")
  }

  Hold {
    name: syntax.read_name(line, "hold", name),
    panel_name: named.name,
    bolt: named.panel.bolt_at(cell),
    facing: named.panel.turn.to_wall(syntax.read_direction(line, direction)),
    routes,
    line: line.number,
  }
}

// Says that the line fits as the sketch's next row, and that for each of its words but the dots,
// the wall has the hold that the word stands for in that cell.
spec fn Sketch.is_next_row_on(self, line: Line, wall: Wall) -> Bool {
  @rows_read < @named.panel.rows
    and line.words.size == @named.panel.columns
    and every column, word in line.words {
      cell = Cell { column, row: @rows_read }
      word == "." or (read_hold(line, @named, cell, word) returns hold and wall.includes(hold))
    }
}

fn Sketch.read_row(edit self, line: Line, edit wall: Wall) {
  claim @named == old @named
  claim if succeeds {
    (old self).is_next_row_on(line, wall) and @rows_read == old @rows_read + 1
  }

  claim if fails mistake { mistake.line == line.number }

  // A word is never read for any cell but its own.
  claim before read_hold(_, named, cell, word) {
    named == old @named and cell.row == old @rows_read and line.words.get(cell.column) == word
  }

  claim if succeeds {
    every read_hold returned given { wall.includes(given) }
  }

  claim every given: Hold {
    if (old wall).includes(given) { wall.includes(given) }
  }

  claim identical(wall.panels, old wall.panels)

  panel = @named.panel
  if @rows_read == panel.rows {
    rows = panel.rows.with_noun("row", "rows")
    fail line.mistake("expected a panel line, since panel '{@named.name}' has only {rows}")
  }

  if line.words.size != panel.columns {
    cells = panel.columns.with_noun("cell", "cells")
    fail line.mistake("a row of panel '{@named.name}' needs {cells}, but has {line.words.size}")
  }

  for column, word in line.words {
    if word == empty_cell { continue }
    placing.place_hold(edit wall, read_hold(line, @named, Cell { column, row: @rows_read }, word))
  }

  @rows_read += 1
}

// A missing row could move every hold below it, so it's never taken to be empty.
fn Sketch.check_complete(self) {
  claim succeeds == (@rows_read == @named.panel.rows)

  if @rows_read == @named.panel.rows { return }
  rows = @named.panel.rows.with_noun("row", "rows")
  message = "panel '{@named.name}' needs {rows}, but has {@rows_read}"
  fail Mistake { line: @named.line, message }
}

// A panel line begins a sketch at its top row, and any other line is the current sketch's next row.
fn read_line(line: Line, edit current: Sketch?, edit wall: Wall) {
  claim if line.words.any(word => word.has('#')) { fails }

  // A mistake is on this line, unless the line ends a sketch too soon.
  claim if fails mistake {
    if syntax.is_panel_line(line)
        and old current is some(earlier)
        and earlier.rows_read < earlier.named.panel.rows {
      mistake.line == earlier.named.line
    } else {
      mistake.line == line.number
    }
  }

  claim if succeeds { current is not none }
  claim if succeeds and syntax.is_panel_line(line) {
    current is some(sketch)
      and sketch.rows_read == 0
      and syntax.read_panel(line) returns named
      and sketch.named == named
      and gains_panel(old wall, named, wall)
  }

  claim if succeeds and syntax.is_panel_line(line) and old current is some(earlier) {
    earlier.rows_read == earlier.named.panel.rows
  }

  claim if succeeds and not syntax.is_panel_line(line) {
    old current is some(before)
      and current is some(after)
      and after.named == before.named
      and after.rows_read == before.rows_read + 1
      and before.is_next_row_on(line, wall)
  }

  claim if succeeds {
    every read_hold returned given { wall.includes(given) }
  }

  claim every given: Hold {
    if (old wall).includes(given) { wall.includes(given) }
  }

  // The panel that's read is on the wall, and so are the earlier ones.
  claim if succeeds {
    every syntax.read_panel returned given { wall.has_panel(given) }
  }

  claim every given: NamedPanel {
    if (old wall).has_panel(given) { wall.has_panel(given) }
  }

  // A sketch that ends too soon is a mistake on an earlier line, so it's reported first.
  if syntax.is_panel_line(line) and current is some(sketch) { sketch.check_complete() }
  line.check_no_hash()
  if syntax.is_panel_line(line) {
    named = syntax.read_panel(line)
    placing.place_panel(edit wall, named)
    current = Sketch { named }
  } else {
    edit sketch = current else fail line.mistake("expected a panel line before the first row")
    sketch.read_row(line, edit wall)
  }
}

pub fn read(input: [u8]) -> Wall {
  // Every line that has words is read.
  claim if succeeds { lines.each_line(input) returned _ }
  claim if succeeds {
    after lines.split_line returned some(line) { read_line(line) returned _ }
  }

  // No mistake is passed over, and each panel and hold that's read is on the wall at the end.
  claim if succeeds { read_line never failed }
  claim if succeeds {
    every read_hold returned given { result.includes(given) }
  }

  claim if succeeds {
    every syntax.read_panel returned given { result.has_panel(given) }
  }

  // Nothing is added to the wall but what was just read.
  claim before Wall.add_hold(_, new) { last read_hold returned given and identical(given, new) }
  claim before Wall.add_panel(_, new) { last syntax.read_panel returned given and given == new }

  // Every sketch has all of its rows, even the last.
  claim if succeeds {
    after syntax.read_panel returned _ { Sketch.check_complete returned _ }
  }

  var wall = Wall(), current: Sketch? = none
  lines.each_line(input, line => read_line(line, edit current, edit wall))

  // There's no sketch to check only if there was no panel line.
  prove current is not none or syntax.read_panel never called

  if current is some(sketch) { sketch.check_complete() }
  wall
}

fn cell_text(named: NamedPanel, hold: Hold) -> Text {
  // The direction that's drawn is the one that the panel's turn takes to the hold's.
  claim any drawn: Direction {
    named.panel.turn.to_wall(drawn) == hold.facing
      and if hold.routes.is_empty() {
        result == "{hold.name}:{drawn.label}"
      } else {
        result == "{hold.name}:{drawn.label}:{syntax.routes_text(hold.routes)}"
      }
  }

  sketched = named.panel.turn.to_sketch(hold.facing)
  routes = if hold.routes.is_empty() { "" } else { ":{syntax.routes_text(hold.routes)}" }
  "{hold.name}:{sketched.label}{routes}"
}

// If the text that's drawn for a hold is read in the same cell, it gives the same bolt and the same
// direction. No name that was read has a colon, but that's only tested.
pub proof fn a_drawn_hold_comes_back(line: Line, named: NamedPanel, hold: Hold) {
  require named.panel.covers(hold.bolt), not hold.name.has(':')

  claim if read_hold(
    line,
    named,
    named.panel.cell_at(hold.bolt),
    cell_text(named, hold),
  ) returns back {
    back.bolt == hold.bolt and back.facing == hold.facing
  }

  label = named.panel.turn.to_sketch(hold.facing).label.bytes
  parts_join(hold.name, ':', label)
  parts_join(hold.name.bytes + [':'] + label, ':', syntax.routes_text(hold.routes))
}

// One short line of a list can describe a million cells, so nothing is stored for an empty one.
data Drawing { panel: Panel, texts: Map<Cell, Text>, column_widths: Map<Int, Int> }

fn draw(section: Section) -> Drawing {
  claim result.panel == section.named.panel

  // Each hold is drawn in the cell that its bolt comes from, and nothing else is drawn.
  claim every hold in section.holds {
    result.texts.get(result.panel.cell_at(hold.bolt)) == cell_text(section.named, hold)
  }

  claim every cell, _ in result.texts {
    any hold in section.holds { result.panel.cell_at(hold.bolt) == cell }
  }

  panel = section.named.panel
  var texts = Map<Cell, Text>(), column_widths = Map<Int, Int>()
  for at, hold in section.holds {
    invariant every i in 0..at {
      texts.get(panel.cell_at(section.holds[i].bolt)) == cell_text(section.named, section.holds[i])
    }

    invariant every cell, _ in texts {
      any i in 0..at { panel.cell_at(section.holds[i].bolt) == cell }
    }

    cell = panel.cell_at(hold.bolt)
    text = cell_text(section.named, hold)
    edit width = column_widths.get_or_insert(cell.column, 0)
    width = max(width, unicode.display_width(text))
    texts[cell] = text
  }

  Drawing { panel, texts, column_widths }
}

// Writes the text, and then pads it to the next column or ends the row.
fn Drawing.write_cell<E>(self, cell: Cell, text: Str, add: fn([u8]) fails E) {
  add(text)
  if cell.column == @panel.columns - 1 {
    add("\n")
  } else {
    width = @column_widths.get(cell.column) else empty_cell.size
    add(" ".repeat(width - unicode.display_width(text) + 2))
  }
}

fn Drawing.write_row<E>(self, row: Int, add: fn([u8]) fails E) {
  // Each cell is written once, from left to right.
  claim before Drawing.write_cell(_, cell, _, _) {
    cell.row == row and cell.column == Drawing.write_cell.calls.size
  }

  claim if succeeds { Drawing.write_cell.calls.size == @panel.columns }

  for column in 0..@panel.columns {
    cell = Cell { column, row }
    @write_cell(cell, @texts.get(cell) else empty_cell, add)
  }
}

fn write_rows<E>(section: Section, add: fn([u8]) fails E) {
  // Each row is written once, from the top down.
  claim before Drawing.write_row(drawing, row, _) {
    drawing.panel == section.named.panel and row == Drawing.write_row.calls.size
  }

  claim if succeeds { Drawing.write_row.calls.size == section.named.panel.rows }

  // A cell shows the hold that's on its bolt, or a dot if there's none.
  claim before Drawing.write_cell(_, cell, text, _) {
    bolt = section.named.panel.bolt_at(cell)
    (every hold in section.holds { hold.bolt != bolt or text == cell_text(section.named, hold) })
      and (text == "." or any hold in section.holds { hold.bolt == bolt })
  }

  drawing = draw(section)
  for row in 0..drawing.panel.rows { drawing.write_row(row, add) }
}

pub fn write<E>(wall: Wall, add: fn([u8]) fails E) {
  // Each section is written once, in order.
  claim before write_rows(section, _) { wall.sections().get(write_rows.calls.size) == section }
  claim if succeeds { write_rows.calls.size == wall.panels.size }

  for index, section in wall.sections() {
    if index > 0 { add("\n") }
    add("{syntax.panel_text(section.named)}\n")
    write_rows(section, add)
  }
}
