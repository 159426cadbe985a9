// Where a sketch's cells and directions end up once its panel is mounted on the wall.

// These go clockwise from straight up.
pub table Direction | label: Str | right: Int | up: Int {
  north             | "N"        | 0          | 1
  north_east        | "NE"       | 1          | 1
  east              | "E"        | 1          | 0
  south_east        | "SE"       | 1          | -1
  south             | "S"        | 0          | -1
  south_west        | "SW"       | -1         | -1
  west              | "W"        | -1         | 0
  north_west        | "NW"       | -1         | 1
}

// How far clockwise from its sketch a panel is mounted.
pub table Turn   | degrees: Int {
  upright        | 0
  quarter        | 90
  half           | 180
  three_quarters | 270
}

// With 18 digits, a position plus a length always fits in an Int.
const max_number = 999_999_999_999_999_999

// The most columns or rows that a panel may have, so that a mistyped size can't fill a disk.
pub const max_length = 1000

pub type Coordinate = Int where -max_number <= it <= max_number
pub type Length = Int where 1 <= it <= max_length

// A bolt hole on the wall. y grows upward.
pub data Bolt { x: Int, y: Int }

// A bolt hole in a sketch, counted from 0 at the top left.
pub data Cell { column: Int, row: Int }

// x and y are the bottom left bolt after the turn. columns and rows are the size before it.
pub data Panel { x: Coordinate, y: Coordinate, columns: Length, rows: Length, turn: Turn }

// Returns where a direction in the sketch points on the wall.
pub fn Turn.to_wall(self, sketched: Direction) -> Direction {
  Direction.all[(Int(sketched) + 2 * Int(self)) % 8]
}

// Returns how a direction on the wall is drawn in the sketch.
pub fn Turn.to_sketch(self, facing: Direction) -> Direction {
  claim @to_wall(result) == facing

  Direction.all[(Int(facing) + 8 - 2 * Int(self)) % 8]
}

fn Panel.is_sideways(self) -> Bool { @turn is :quarter | :three_quarters }

// The rightmost and the highest bolts that the mounted panel covers.
pub fn Panel.right(self) -> Int {
  @x + (if @is_sideways() { @rows } else { @columns }) - 1
}

pub fn Panel.top(self) -> Int {
  @y + (if @is_sideways() { @columns } else { @rows }) - 1
}

pub fn Panel.has(self, cell: Cell) -> Bool { 0 <= cell.column < @columns and 0 <= cell.row < @rows }

pub fn Panel.covers(self, bolt: Bolt) -> Bool {
  @x <= bolt.x <= @right() and @y <= bolt.y <= @top()
}

pub fn Panel.overlaps(self, other: Panel) -> Bool {
  claim result == any bolt: Bolt { @covers(bolt) and other.covers(bolt) }

  spec corner = Bolt { x: max(@x, other.x), y: max(@y, other.y) }
  prove if @x <= other.right() and other.x <= @right() and @y <= other.top() and other.y <= @top() {
    @covers(corner) and other.covers(corner)
  }

  @x <= other.right() and other.x <= @right() and @y <= other.top() and other.y <= @top()
}

pub fn Panel.bolt_at(self, cell: Cell) -> Bolt {
  require @has(cell)
  claim @covers(result)

  match @turn {
    :upright => Bolt { x: @x + cell.column, y: @top() - cell.row }
    :quarter => Bolt { x: @right() - cell.row, y: @top() - cell.column }
    :half => Bolt { x: @right() - cell.column, y: @y + cell.row }
    :three_quarters => Bolt { x: @x + cell.row, y: @y + cell.column }
  }
}

pub fn Panel.cell_at(self, bolt: Bolt) -> Cell {
  require @covers(bolt)
  claim @has(result) and @bolt_at(result) == bolt

  match @turn {
    :upright => Cell { column: bolt.x - @x, row: @top() - bolt.y }
    :quarter => Cell { column: @top() - bolt.y, row: @right() - bolt.x }
    :half => Cell { column: @right() - bolt.x, row: bolt.y - @y }
    :three_quarters => Cell { column: bolt.y - @y, row: bolt.x - @x }
  }
}

// The claims on `cell_at` and `to_sketch` are the trip that starts from the wall.
pub proof fn a_sketch_comes_back(panel: Panel, cell: Cell, sketched: Direction) {
  require panel.has(cell)

  claim panel.cell_at(panel.bolt_at(cell)) == cell
  claim panel.turn.to_sketch(panel.turn.to_wall(sketched)) == sketched
}

// A hold that points at its neighbor in the sketch still points at it on the wall.
pub proof fn holds_turn_with_their_panel(panel: Panel, from: Cell, to: Cell, sketched: Direction) {
  require panel.has(from), panel.has(to)
  require to.column == from.column + sketched.right, to.row == from.row - sketched.up

  claim panel.bolt_at(to).x == panel.bolt_at(from).x + panel.turn.to_wall(sketched).right
  claim panel.bolt_at(to).y == panel.bolt_at(from).y + panel.turn.to_wall(sketched).up
}

// No panel is too large to draw, either as it's sketched or as it's mounted.
claim every panel: Panel {
  panel.columns <= 1000
    and panel.rows <= 1000
    and panel.right() - panel.x < 1000
    and panel.top() - panel.y < 1000
}

// A turn is clockwise, and never mirrors: up becomes right, and right becomes down.
claim every sketched: Direction {
  Turn.upright.to_wall(sketched) == sketched
    and Turn.quarter.to_wall(sketched).right == sketched.up
    and Turn.quarter.to_wall(sketched).up == -sketched.right
    and Turn.half.to_wall(sketched) == Turn.quarter.to_wall(Turn.quarter.to_wall(sketched))
    and Turn.three_quarters.to_wall(sketched) == Turn.quarter.to_wall(Turn.half.to_wall(sketched))
}

// A direction's label and a turn's degrees mean what a reader would take them to.
claim every direction: Direction {
  direction.label.has('N') == (direction.up == 1)
    and direction.label.has('S') == (direction.up == -1)
    and direction.label.has('E') == (direction.right == 1)
    and direction.label.has('W') == (direction.right == -1)
}

claim Turn.upright.degrees == 0
  and Turn.quarter.degrees == 90
  and Turn.half.degrees == 180
  and Turn.three_quarters.degrees == 270
