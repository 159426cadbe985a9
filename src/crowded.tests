// Builds walls in a space so small that turned panels touch and overlap, and holds clash. A slow
// model, written from FORMATS.md, says which lines are refused and what the rest convert to.
import random
import ./helpers { Heading, UpToThree, compass, to_grids, to_list, without_padding }
import ./layout { Format }
import ./lines { Mistake }

// These are in the order of their code points. Several look like the formats' own words.
pub const names: List<Text> = [
  ".",
  "6a+",
  "Jug",
  "gr\u{fc}n",
  "hold",
  "jug",
  "panel",
  "routes",
  "岩",
  "\u{ff21}",
  "🧗",
]

pub type Name = Int where 0 <= it < 11
pub type Near = Int where -3 <= it <= 3
pub type Side = Int where 1 <= it <= 3

pub data Board { name: Name, x: Near, y: Near, columns: Side, rows: Side, turns: UpToThree }

// A hold as it's sketched. The routes come in any order, and may repeat.
data Grip { name: Name, spot: u8, heading: Heading, routes: [Name?; 4] }

// Something that's written at the end of a layout. A u8 picks one of the boards or the holds that
// are on the wall so far.
pub type Addition =
  | mount(Board)
  | mount_again(u8)
  | bolt_on(u8, Grip)
  | share(u8, [Name?; 4])
  | twist(u8, Heading)

// One bolt hole, both in the sketch and on the wall.
pub data Hole { column: Int, row: Int, x: Int, y: Int }

// Turns the sketch as a sheet of paper. The holes come from the top down, and left to right.
pub fn Board.holes(self) -> List<Hole> {
  var sheet = List.filled_by(@rows, row => List.filled_by(@columns, column => (column, row)))
  for _ in 0..@turns {
    sheet = List.filled_by(sheet[0].size, across => sheet.reversed().map(row => row[across]))
  }

  var holes = List<Hole>()
  for down, cells in sheet {
    for across, (column, row) in cells {
      holes.push(Hole { column, row, x: @x + across, y: @y + sheet.size - 1 - down })
    }
  }

  holes
}

pub fn Board.has_bolt(self, x: Int, y: Int) -> Bool {
  @holes().any(hole => hole.x == x and hole.y == y)
}

pub fn Board.header(self) -> Text {
  "panel {names[@name]} at {@x},{@y} size {@columns}x{@rows} turned {@turns * 90}\n"
}

pub data Mounted { board: Board, line: Int }

pub data Bolted {
  board: Board,
  name: Name,
  hole: Hole,
  heading: Int,
  routes: List<Name>,
  line: Int,
}

fn Bolted.routes_after(self, prefix: Str) -> Text {
  if @routes.is_empty() { "" } else { prefix + @routes.map(route => names[route]).join(",") }
}

fn Bolted.list_line(self) -> Text {
  facing = compass[(@heading + 2 * @board.turns) % 8]
  "hold {names[@name]} on {names[@board.name]} at {@hole.x},{@hole.y} facing {facing}"
    + "{@routes_after(" routes ")}\n"
}

fn Board.sketch(self, holds: [Bolted]) -> Text {
  rows = List.filled_by(
    @rows,
    row => List
      .filled_by(@columns, column => {
        hold = holds.first_where(hold => hold.hole.column == column and hold.hole.row == row)
          else return "."
        "{names[hold.name]}:{compass[hold.heading]}{hold.routes_after(":")}"
      })
      .join(" "),
  )

  @header() + rows.join("\n") + "\n"
}

// `input` has all the lines that were accepted, in one format.
pub data Model {
  format: Format,
  input: Text = "",
  boards: List<Mounted> = [],
  holds: List<Bolted> = [],
}

fn Model.next_line(self) -> Int { @input.count("\n") + 1 }

fn Model.convert(self, input: Str) -> Text {
  if @format is :grids { to_list(input) } else { to_grids(input) }
}

// The message has to end with the number of one of the earlier lines that are `in_the_way`.
fn Model.expect_refusal(self, text: Str, line: Int, in_the_way: [Int]) {
  expect @convert(@input + text) fails Mistake { line: refused, message, .. }
    and refused == line
    and in_the_way.any(earlier => {
      message.contains("(line {earlier})") or message.ends_with(" on line {earlier}")
    })
}

// Every other line has its accents typed apart from their letters.
fn Model.accept(edit self, text: Str) {
  @input += if @next_line() % 2 == 0 { text.replace("\u{fc}", "u\u{308}") } else { copy text }
}

pub fn Model.mount(edit self, board: Board) {
  text = if @format is :grids { board.sketch([]) } else { board.header() }
  in_the_way = @boards.filter(earlier => {
    shares_a_bolt = board.holes().any(hole => earlier.board.has_bolt(hole.x, hole.y))
    earlier.board != board and (earlier.board.name == board.name or shares_a_bolt)
  })

  if not in_the_way.is_empty() {
    @expect_refusal(text, @next_line(), in_the_way.map(earlier => earlier.line))
    return
  }

  if @boards.all(earlier => earlier.board != board) {
    @boards.push(Mounted { board, line: @next_line() })
  }

  @accept(text)
}

pub fn Model.bolt_on(edit self, new: Bolted) {
  text = if @format is :grids { new.board.sketch([new]) } else { new.list_line() }
  line = @next_line() + if @format is :grids { 1 + new.hole.row } else { 0 }
  in_the_way = @holds.filter(earlier => {
    is_same_bolt = earlier.hole.x == new.hole.x and earlier.hole.y == new.hole.y
    if earlier.name != new.name { return is_same_bolt }
    not is_same_bolt or earlier.heading != new.heading
  })

  if not in_the_way.is_empty() {
    @expect_refusal(text, line, in_the_way.map(earlier => earlier.line))
    return
  }

  if @holds.all(earlier => earlier.name != new.name) { @holds.push(Bolted { ..new, line }) }
  for edit hold in @holds {
    if hold.name == new.name {
      hold.routes = Set.of(hold.routes + new.routes).keys().sorted()
    }
  }

  @accept(text)
}

pub fn pick<T: Copy>(items: [T], number: u8) -> T? {
  if items.is_empty() { none } else { items[Int(number) % items.size] }
}

pub fn given(routes: [Name?; 4]) -> List<Name> { routes.filter_map(route => route) }

pub fn Model.add(edit self, addition: Addition) {
  match addition {
    :mount(board) => @mount(board)
    :mount_again(number) => if pick(@boards, number) is some(earlier) { @mount(earlier.board) }
    :bolt_on(number, Grip { name, spot, heading, routes }) => {
      Mounted { board, .. } = pick(@boards, number) else return
      hole = pick(board.holes(), spot) else panic("every board has a hole")
      @bolt_on(Bolted { board, name, hole, heading, routes: given(routes), line: 0 })
    }
    :share(number, routes) => if pick(@holds, number) is some(hold) {
      @bolt_on(Bolted { ..hold, routes: given(routes) })
    }
    :twist(number, heading) => if pick(@holds, number) is some(hold) {
      @bolt_on(Bolted { ..hold, heading })
    }
  }
}

// An addition that's refused is left out, so the wall goes on filling up.
pub fn built(format: Format, additions: [Addition]) -> Model {
  var model = Model { format }
  for addition in additions { model.add(addition) }
  model
}

pub fn Model.holds_on(self, board: Board) -> List<Bolted> {
  board.holes().flat_map(hole => @holds.filter(hold => hold.board == board and hold.hole == hole))
}

fn Model.section(self, format: Format, board: Board) -> Text {
  holds = @holds_on(board)
  match format {
    :grids => board.sketch(holds)
    :list => board.header() + holds.map(hold => hold.list_line()).join("")
  }
}

pub fn Model.written(self, format: Format) -> Text {
  @boards.map(mounted => @section(format, mounted.board)).join("\n")
}

test "crowded sketches are refused or converted as the model says" (additions: [Addition; 50]) {
  model = built(:grids, additions)
  expect to_list(model.input) == model.written(:list)
  expect to_list(model.written(:grids)) == model.written(:list)
}

test "a crowded list is refused or converted as the model says" (additions: [Addition; 50]) {
  model = built(:list, additions)
  expect without_padding(to_grids(model.input)) == without_padding(model.written(:grids))
  expect to_list(to_grids(model.input)) == model.written(:list)
}

test "the order of a list's hold lines makes no difference" (additions: [Addition; 50], seed: u64) {
  input = built(:list, additions).input
  panel_lines = input.lines().filter(line => line.starts_with("panel"))
  var hold_lines = input.lines().filter(line => line.starts_with("hold")), rng = random.new(seed)
  rng.shuffle(edit hold_lines)
  expect to_grids((panel_lines + hold_lines).join("\n")) == to_grids(input)
}

test "a listed hold is accepted only on the bolts of its own panel" (board: Board) {
  var model = Model { format: :list }
  model.mount(board)
  for x in board.x - 1..=board.x + 3 {
    for y in board.y - 1..=board.y + 3 {
      text = "hold jug on {names[board.name]} at {x},{y} facing N\n"
      if board.has_bolt(x, y) {
        expect to_list(to_grids(model.input + text)) == model.input + text
      } else {
        model.expect_refusal(text, 2, [1])
      }
    }
  }
}
