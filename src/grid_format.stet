// Reads and writes the grids that route setters sketch, which FORMATS.md defines.
import unicode
import ./geometry { Cell, Direction }
import ./lines { Line, Mistake }
import ./placing
import ./syntax
import ./wall { Hold, NamedPanel, Section, Wall }

const empty_cell = "."

// The panel whose rows are being read.
type Sketch { named: NamedPanel, rows_read: Int = 0 }
  claim 0 <= @rows_read <= @named.panel.rows

fn read_hold(line: Line, named: NamedPanel, cell: Cell, word: Str) -> Hold {
  // The hold gets its cell's bolt, and the direction that's sketched there after the panel's turn.
  claim if succeeds {
    result.panel_name == named.name and result.bolt == named.panel.bolt_at(cell)
  }

  claim if succeeds {
    any sketched: Direction {
      word.parts(':').get(1) == sketched.label.bytes
        and result.facing == named.panel.turn.to_wall(sketched)
    }
  }

  claim if succeeds {
    result.name == unicode.nfc_spec(word.parts(':')[0]) and result.line == line.number
  }

  claim if succeeds {
    if word.parts(':').get(2) is some(routes) {
      syntax.are_routes_in(routes, result.routes)
    } else {
      result.routes.is_empty()
    }
  }

  (name, direction, routes) = match word.split(':').list() {
    [name, direction] => (name, direction, Set<Text>())
    [name, direction, routes] => (name, direction, syntax.read_routes(line, routes))
    else => fail line.mistake("expected '.' or HOLD:DIRECTION[:ROUTES], but found '{word}'")
  }

  Hold {
    name: syntax.read_name(line, "hold", name),
    panel_name: named.name,
    bolt: named.panel.bolt_at(cell),
    facing: named.panel.turn.to_wall(syntax.read_direction(line, direction)),
    routes,
    line: line.number,
  }
}

fn Sketch.read_row(edit self, line: Line, edit wall: Wall) {
  claim @named == old @named
  claim if succeeds { @rows_read == old @rows_read + 1 <= @named.panel.rows }
  claim if succeeds { line.words.size == @named.panel.columns }

  // Each word that isn't a dot is read as the hold in its own cell, and that hold is on the wall.
  claim if succeeds {
    every column, word in line.words {
      word == "."
        or (read_hold(line, @named, Cell { column, row: old @rows_read }, word) returns hold
          and wall.includes(hold))
    }
  }

  claim every given: Hold {
    if (old wall).includes(given) { wall.includes(given) }
  }

  claim identical(wall.panels, old wall.panels)

  panel = @named.panel
  if @rows_read == panel.rows {
    rows = panel.rows.with_noun("row", "rows")
    fail line.mistake("expected a panel line, since panel '{@named.name}' has only {rows}")
  }

  if line.words.size != panel.columns {
    cells = panel.columns.with_noun("cell", "cells")
    fail line.mistake("a row of panel '{@named.name}' needs {cells}, but has {line.words.size}")
  }

  for column, word in line.words {
    if word == empty_cell { continue }
    placing.place_hold(edit wall, read_hold(line, @named, Cell { column, row: @rows_read }, word))
  }

  @rows_read += 1
}

// A missing row could move every hold below it, so it's never taken to be empty.
fn Sketch.check_complete(self) {
  claim succeeds == (@rows_read == @named.panel.rows)

  if @rows_read == @named.panel.rows { return }
  rows = @named.panel.rows.with_noun("row", "rows")
  message = "panel '{@named.name}' needs {rows}, but has {@rows_read}"
  fail Mistake { line: @named.line, message }
}

pub fn read(input: [u8]) -> Wall {
  var wall = Wall(), current: Sketch? = none
  lines.each_line(input, line => {
    if syntax.is_panel_line(line) {
      if current is some(sketch) { sketch.check_complete() }
      named = syntax.read_panel(line)
      placing.place_panel(edit wall, named)
      current = Sketch { named }
    } else {
      edit sketch = current else fail line.mistake("expected a panel line before the first row")
      sketch.read_row(line, edit wall)
    }
  })

  if current is some(sketch) { sketch.check_complete() }
  wall
}

fn cell_text(named: NamedPanel, hold: Hold) -> Text {
  sketched = named.panel.turn.to_sketch(hold.facing)
  routes = if hold.routes.is_empty() { "" } else { ":{syntax.routes_text(hold.routes)}" }
  "{hold.name}:{sketched.label}{routes}"
}

// One short line of a list can describe a huge panel, so nothing is stored for an empty cell.
fn write_rows<E>(named: NamedPanel, holds: [Hold], add: fn([u8]) fails E) {
  panel = named.panel
  var texts = Map<Cell, Text>(), column_widths = Map<Int, Int>()
  for hold in holds {
    cell = panel.cell_at(hold.bolt)
    text = cell_text(named, hold)
    edit width = column_widths.get_or_insert(cell.column, 0)
    width = max(width, unicode.display_width(text))
    texts[cell] = text
  }

  for row in 0..panel.rows {
    for column in 0..panel.columns {
      text: Str = texts.get(Cell { column, row }) else empty_cell
      add(text)
      if column == panel.columns - 1 {
        add("\n")
      } else {
        width = column_widths.get(column) else empty_cell.size
        add(" ".repeat(width - unicode.display_width(text) + 2))
      }
    }
  }
}

pub fn write<E>(wall: Wall, add: fn([u8]) fails E) {
  for index, Section { named, holds } in wall.sections() {
    if index > 0 { add("\n") }
    add("{syntax.panel_text(named)}\n")
    write_rows(named, holds, add)
  }
}
