// A crew follows a reset's printed lines, one at a time, on a model of the wall. It doesn't know
// how they were planned, and expects each step to be possible when it gets there.
import server/scenarios { CommandResult, run_command }
import ./crowded { Board, Hole, Model, names }
import ./helpers { compass }
import ./main { with_tool }
import ./reset_model { Week, printed_route_steps, printed_steps, stays }

// A hold is bolted to its panel, so this doesn't change when the panel is moved or turned.
data Fixing { panel: Text, size: (Int, Int), cell: (Int, Int), heading: Int, routes: Set<Text> }

data Gym {
  boards: Map<Text, Board>,
  holds: Map<Text, Fixing>,
  at_hand: Set<Text> = Set(),
  put_away: Set<Text> = Set(),
}

fn fixing(board: Board, hole: Hole, heading: Int, routes: Set<Text>) -> Fixing {
  size: (Int, Int) = (board.columns, board.rows)
  Fixing { panel: names[board.name], size, cell: (hole.column, hole.row), heading, routes }
}

fn gym_of(wall: Model) -> Gym {
  Gym {
    boards: Map.of(wall.boards, mounted => (names[mounted.board.name], mounted.board)),
    holds: Map.of(wall.holds, hold => {
      routes = Set.of(hold.routes.map(route => names[route]))
      (names[hold.name], fixing(hold.board, hold.hole, hold.heading, routes))
    }),
  }
}

fn Gym.hole_at(self, panel: Str, bolt: Str) -> Hole {
  @boards[panel].holes().first_where(hole => bolt == "{hole.x},{hole.y}")
    else panic("the bolt isn't on that panel")
}

fn Gym.hold_at(self, panel: Str, bolt: Str) -> Text? {
  hole = @hole_at(panel, bolt)
  @holds
    .filter((_, hold) => hold.panel == panel and hold.cell == (hole.column, hole.row))
    .keys()
    .first()
}

fn Gym.heading_on(self, panel: Str, facing: Str) -> Int {
  on_wall = compass.find_where(label => label == facing) else panic("that's no direction")
  (on_wall + 8 - 2 * @boards[panel].turns) % 8
}

fn Gym.mount(edit self, name: Str, board: Board) {
  expect not @boards.has(name)
  expect @boards.all((_, other) => board.holes().all(hole => not other.has_bolt(hole.x, hole.y)))

  // A panel of another size is another panel, so the old one would have left with these holds.
  expect @holds.all((_, hold) => hold.panel != name or hold.size == (board.columns, board.rows))
  @boards[name] = board
}

// `words` is what follows the position or the direction, such as "add red drop blue".
fn Fixing.change_routes(edit self, words: [Str]) {
  for pair in words.chunks(2) {
    for route in pair[1].split(',') {
      expect if pair[0] == "drop" { @routes.swap_remove(route) } else { @routes.add(route) }
    }
  }
}

// A mount is looked up in `delivered`, by its whole line.
fn Gym.follow(edit self, line: Str, delivered: [Board]) {
  words = line.split(' ').list()
  match words {
    ["unmount", panel] => expect @boards.swap_remove(panel) is not none
    ["mount", panel, ..] => {
      board = delivered.first_where(board => board.header() == "panel{line.trim_prefix("mount")}\n")
        else panic("NEW has no such panel")
      @mount(panel, board)
    }
    ["set", name, "on", panel, "at", bolt, "facing", facing, ..] => {
      expect @hold_at(panel, bolt) is none and not @holds.has(name) and not @put_away.has(name)
      @at_hand.swap_remove(name)
      @holds[name] =
        fixing(@boards[panel], @hole_at(panel, bolt), @heading_on(panel, facing), Set())
      @holds[name].change_routes(words[8..])
    }
    [verb, name, "on", panel, "at", bolt, ..] => {
      expect @hold_at(panel, bolt) == name
      match verb {
        "strip" | "lift" => {
          @holds.swap_remove(name)
          if verb == "lift" { @at_hand.add(name) } else { @put_away.add(name) }
        }
        "turn" => @holds[name].heading = @heading_on(panel, words[7])
        "tag" => @holds[name].change_routes(words[6..])
        else => panic("that's no step")
      }
    }
    else => panic("that's no step")
  }
}

test "each printed step can be done in turn, and they end in NEW" (week: Week) {
  (before, after) = week.walls()
  staying = before.holds.filter(hold => stays(hold, after))
  var gym = gym_of(before)
  for line in printed_steps(before, after) {
    gym.follow(line, after.boards.map(mounted => mounted.board))
    expect staying.all(hold => gym.holds.has(names[hold.name]))
  }

  expect gym.boards == gym_of(after).boards and gym.holds == gym_of(after).holds
  expect gym.at_hand.is_empty()
}

fn Gym.holds_on(self, route: Str) -> Map<Text, Fixing> {
  @holds.filter((_, hold) => hold.routes.has(route))
}

test "each step for one route can be done in turn, and they end in NEW's route" (week: Week) {
  (before, after) = week.with_same_panels().walls()
  gym_before = gym_of(before)
  gym_after = gym_of(after)
  for route in Set.of((before.holds + after.holds).flat_map(hold => hold.routes)) {
    var gym = copy gym_before
    for line in printed_route_steps(before, after, route) { gym.follow(line, []) }
    expect gym.holds_on(names[route]) == gym_after.holds_on(names[route])

    // The rest of the wall waits, apart from a hold whose bolt another now has.
    for name, hold in gym_before.holds {
      if [gym_before, gym_after].any(wall => wall.holds_on(names[route]).has(name)) { continue }
      is_replaced = gym.holds.any((other, now) => {
        other != name and now.panel == hold.panel and now.cell == hold.cell
      })

      expect gym.holds.get(name) == if is_replaced { none } else { hold }
    }
  }
}

// Writes the wall as a list. The comment keeps a bare wall from being an empty file.
fn Gym.layout(self) -> Text {
  hold_lines = @holds.map((name, hold) => {
    board = @boards[hold.panel]
    hole = board.holes().first_where(hole => (hole.column, hole.row) == hold.cell)
      else panic("the hold is on its panel")
    facing = compass[(hold.heading + 2 * board.turns) % 8]
    routes = if hold.routes.is_empty() { "" } else { " routes {hold.routes.keys().join(",")}" }
    "hold {name} on {hold.panel} at {hole.x},{hole.y} facing {facing}{routes}\n"
  })

  "# a wall\n" + @boards.map((_, board) => board.header()).join("") + hold_lines.join("")
}

// Asks the real command for one route's work.
fn Gym.ask_for(self, route: Str, gym_after: Gym) -> CommandResult {
  scenarios.write_file("old", @layout())
  answer = run_command("reset --route {route} old -", input: gym_after.layout())
  expect answer.exit_code == 0
  answer
}

fn routes_of(walls: [Gym]) -> Set<Text> {
  Set.of(walls.flat_map(wall => wall.holds.values().flat_map(hold => hold.routes.keys())))
}

test "the crew is told of each other route that it takes a hold from" (week: Week) with scenarios {
  (before, after) = week.with_same_panels().walls()
  gym_before = gym_of(before)
  gym_after = gym_of(after)
  with_tool(
    () => for route in routes_of([gym_before, gym_after]) {
      answer = gym_before.ask_for(route, gym_after)
      var gym = copy gym_before, spoiled = Set<(Text, Text)>(), told = Set<(Text, Text)>()
      for line in answer.stdout.lines() {
        gym.follow(line, [])
        for name, hold in gym_before.holds.filter((name, _) => not gym.holds.has(name)) {
          for other in hold.routes.filter(other => other != route) { spoiled.put((name, other)) }
        }
      }

      for line in answer.stderr.lines() {
        [_, "taking", "down", name, "affects", routes] = line.split(' ').list() else continue
        for other in routes.split(',') { told.put((name, other)) }
      }

      expect told == spoiled
    }
  )
}

test "after a day for each route, the holds still at hand are those that were warned of" (
  week: Week,
) with scenarios {
  (before, after) = week.with_same_panels().walls()
  gym_after = gym_of(after)
  with_tool(() => {
    var gym = gym_of(before), told = Set<Text>()
    for route in routes_of([gym, gym_after]) {
      // Earlier days may have taken all of this route down.
      if not routes_of([gym, gym_after]).has(route) { continue }
      answer = gym.ask_for(route, gym_after)
      for line in answer.stdout.lines() { gym.follow(line, []) }
      for line in answer.stderr.lines() {
        if line.split(' ').list() is [.., "sets", name, "again"] { told.put(name) }
      }
    }

    expect told == gym.at_hand
  })
}
