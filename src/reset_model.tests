// Compares resets of crowded walls with a slow model that's written from FORMATS.md.
import ./crowded {
  Addition, Board, Bolted, Model, Mounted, Name, Near, Side, built, given, names, pick,
}
import ./helpers { Heading, UpToThree, compass, steps_text }
import ./layout { Format }
import ./reset { Step }
import ./route_name { RouteName }
import ./route_reset
import ./warnings

// What becomes of one of OLD's panels, or one of its holds. With none, it's left as it was.
type BoardChange = removed | moved(Near, Near) | turned(UpToThree) | resized(Side, Side)
type HoldChange = removed | moved(board: u8, hole: u8) | changed(Heading?, [Name?; 4]?)

// NEW is made from OLD, since unrelated walls would seldom have a hold that stays.
pub data Week {
  formats: (Format, Format),
  first_additions: [Addition; 40],
  board_changes: [BoardChange?; 11],
  hold_changes: [HoldChange?; 11],
  is_reordered: Bool,
  last_additions: [Addition; 8],
}

fn changed_board(board: Board, change: BoardChange?) -> Board? {
  match change else return board {
    :removed => none
    :moved(x, y) => Board { ..board, x, y }
    :turned(turns) => Board { ..board, turns }
    :resized(columns, rows) => Board { ..board, columns, rows }
  }
}

fn changed_hold(hold: Bolted, change: HoldChange?, boards: [Board]) -> Bolted? {
  if change is some(:moved(board_number, hole_number)) {
    board = try pick(boards, board_number)
    return Bolted { ..hold, board, hole: try pick(board.holes(), hole_number) }
  }

  if change is some(:removed) { return none }
  board = try boards.first_where(board => board.name == hold.board.name)
  hole = try board.holes()
    .first_where(hole => hole.column == hold.hole.column and hole.row == hold.hole.row)
  var kept = Bolted { ..hold, board, hole }
  if change is some(:changed(heading, routes)) {
    kept.heading = heading else hold.heading
    if routes is some(new) { kept.routes = given(new) }
  }

  kept
}

pub fn Week.walls(self) -> (Model, Model) {
  before = built(@formats.0, @first_additions)
  var after = Model { format: @formats.1 }
  for Mounted { board, .. } in if @is_reordered {
    before.boards.reversed()
  } else {
    before.boards
  } {
    if changed_board(board, @board_changes[board.name]) is some(new) { after.mount(new) }
  }

  boards = after.boards.map(mounted => mounted.board)
  for hold in before.holds {
    if changed_hold(hold, @hold_changes[hold.name], boards) is some(new) { after.bolt_on(new) }
  }

  for addition in @last_additions { after.add(addition) }
  (before, after)
}

// Most weeks move a panel, and then no route can be reset by itself.
pub fn Week.with_same_panels(self) -> Week {
  var week = Week { ..self, board_changes: [none; 11] }
  for edit addition in week.last_additions {
    if addition is :mount(board) { addition = :mount_again(u8(board.name)) }
  }

  week
}

fn printed(steps: [Step]) -> List<Text> { steps_text(steps).lines().map(line => "{line}") }

pub fn printed_steps(before: Model, after: Model) -> List<Text> {
  printed(reset.plan(layout.read(before.input), layout.read(after.input)))
}

pub fn printed_route_steps(before: Model, after: Model, route: Name) -> List<Text> {
  name = RouteName(names[route])
  printed(route_reset.plan(layout.read(before.input), layout.read(after.input), name))
}

fn route_warnings(before: Model, after: Model, route: Name) -> List<Text> {
  wall_before = layout.read(before.input)
  wall_after = layout.read(after.input)
  name = RouteName(names[route])
  steps = route_reset.plan(wall_before, wall_after, name)
  warnings.find(wall_before, wall_after, name, steps).map(warning => warning.message())
}

pub fn stays(hold: Bolted, other: Model) -> Bool {
  other.holds.any(twin => {
    twin.name == hold.name
      and twin.board.name == hold.board.name
      and (twin.board.columns, twin.board.rows) == (hold.board.columns, hold.board.rows)
      and (twin.hole.column, twin.hole.row) == (hold.hole.column, hold.hole.row)
  })
}

fn listed(wall: Model) -> List<Bolted> {
  wall.boards.flat_map(mounted => wall.holds_on(mounted.board))
}

fn boards_only_in(wall: Model, other: Model) -> List<Board> {
  wall.boards
    .map(mounted => mounted.board)
    .filter(board => other.boards.all(twin => twin.board != board))
}

fn site(hold: Bolted) -> Text {
  "{names[hold.name]} on {names[hold.board.name]} at {hold.hole.x},{hold.hole.y}"
}

fn routes_only_in(keyword: Str, routes: [Name], other: [Name]) -> Text {
  only = routes.filter(route => not other.has(route)).map(route => names[route])
  if only.is_empty() { "" } else { " {keyword} {only.join(",")}" }
}

fn expected_steps(before: Model, after: Model) -> List<Text> {
  var steps = List<Text>()
  for hold in listed(before).filter(hold => not stays(hold, after)) {
    verb = if after.holds.any(twin => twin.name == hold.name) { "lift" } else { "strip" }
    steps.push("{verb} {site(hold)}")
  }

  for board in boards_only_in(before, after) { steps.push("unmount {names[board.name]}") }
  for board in boards_only_in(after, before) {
    steps.push("mount{board.header().trim_prefix("panel").trim_end()}")
  }

  for hold in listed(after) {
    facing = compass[(hold.heading + 2 * hold.board.turns) % 8]
    if not stays(hold, before) {
      steps.push("set {site(hold)} facing {facing}{routes_only_in("routes", hold.routes, [])}")
      continue
    }

    was = before.holds.first_where(twin => twin.name == hold.name) else panic("the hold stays")
    if was.heading != hold.heading { steps.push("turn {site(hold)} facing {facing}") }
    tags = routes_only_in("add", hold.routes, was.routes)
      + routes_only_in("drop", was.routes, hold.routes)
    if tags != "" { steps.push("tag {site(hold)}{tags}") }
  }

  steps
}

test "a reset has the steps that the model gives, in either direction" (week: Week) {
  (before, after) = week.walls()
  expect printed_steps(before, after) == expected_steps(before, after)
  expect printed_steps(after, before) == expected_steps(after, before)
}

fn expected_warnings(before: Model, after: Model, route: Name, steps: [Text]) -> List<Text> {
  var expected = List<Text>()
  for hold in listed(before) {
    name = names[hold.name]
    is_lifted = steps.has("lift {site(hold)}")
    others = routes_only_in("affects", hold.routes, [route])
    if (is_lifted or steps.has("strip {site(hold)}")) and others != "" {
      expected.push("taking down {name}{others}")
    }

    is_set = steps.any(line => line.starts_with("set {name} "))
    has_route = after.holds.any(twin => twin.name == hold.name and not twin.routes.is_empty())
    if is_lifted and not is_set and not has_route {
      expected.push("only a full reset sets {name} again")
    }
  }

  expected
}

fn expect_route_steps(before: Model, after: Model, route: Name) {
  own = (before.holds + after.holds).filter(hold => hold.routes.has(route)).map(hold => hold.name)
  if own.is_empty() {
    expect printed_route_steps(before, after, route) fails :unknown_route(name)
      and name == names[route]
    return
  }

  if (boards_only_in(before, after) + boards_only_in(after, before)).first() is some(board) {
    expect printed_route_steps(before, after, route) fails :moves_panel(name)
      and name == names[board.name]
    return
  }

  in_the_way = before.holds.filter(hold => {
    after.holds.any(next => {
      own.has(next.name) and next.name != hold.name and next.hole == hold.hole
    })
  })

  expected = expected_steps(before, after).filter(line => {
    own.any(name => line.split(' ').get(1) == names[name])
      or in_the_way.any(hold => line == "strip {site(hold)}" or line == "lift {site(hold)}")
  })

  expect printed_route_steps(before, after, route) == expected
  expect route_warnings(before, after, route) == expected_warnings(before, after, route, expected)
}

test "each route gets the steps and warnings, or the refusal, that the model gives" (week: Week) {
  for (before, after) in [week.walls(), week.with_same_panels().walls()] {
    for route in 0..names.size {
      expect_route_steps(before, after, route)
      expect_route_steps(after, before, route)
    }
  }
}
