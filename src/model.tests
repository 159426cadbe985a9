// Compares both conversions with a slow model that's written from FORMATS.md. The model turns a
// whole sketch as one would turn a sheet of paper, and uses none of the program's geometry.
import ./grid_format
import ./helpers { Heading, UpToThree, compass, to_grids, to_list, without_padding }
import ./lines { Mistake }
import ./list_format

data Grip { heading: Heading, is_blue: Bool, is_red: Bool }

// A panel's sketch is the top left part of `grips`.
data Plan {
  x: i8,
  y: i8,
  last_column: UpToThree,
  last_row: UpToThree,
  turns: UpToThree,
  grips: [[Grip?; 4]; 4],
}

data Mark { name: Text, heading: Int, routes: List<Text> }
type Sheet = List<List<Mark?>>

fn sheet_of(index: Int, plan: Plan) -> Sheet {
  List.filled_by(plan.last_row + 1, row => List.filled_by(plan.last_column + 1, column => {
    grip = try plan.grips[row][column]
    var routes = List<Text>()
    if grip.is_blue { routes.push("blue") }
    if grip.is_red { routes.push("red") }
    some(Mark { name: "h{index}-{row}{column}", heading: grip.heading, routes })
  }))
}

// Each column, read from the bottom up, becomes a row.
fn turned_clockwise(sheet: Sheet) -> Sheet {
  List.filled_by(sheet[0].size, column => sheet.reversed().map(row => {
    row[column].map(mark => Mark { ..mark, heading: (mark.heading + 2) % 8 })
  }))
}

// Panels are far enough apart that they never overlap.
fn left_edge(index: Int, plan: Plan) -> Int { index * 1000 + plan.x }

fn header(index: Int, plan: Plan) -> Text {
  size = "{plan.last_column + 1}x{plan.last_row + 1}"
  "panel p{index} at {left_edge(index, plan)},{plan.y} size {size} turned {plan.turns * 90}\n"
}

// With `only`, this draws just the holds of that route.
fn sketch(index: Int, plan: Plan, only: Str? = none) -> Text {
  rows = sheet_of(index, plan).map(
    row => row
      .map(cell => {
        mark = cell else return "."
        routes = mark.routes.filter(route => only is none or only == route)
        if routes.is_empty() and not mark.routes.is_empty() { return "." }
        (["{mark.name}:{compass[mark.heading]}", routes.join(",")].filter(part => part != "")).join(
          ":"
        )
      })
      .join(" ")
  )
  header(index, plan) + rows.join("\n") + "\n"
}

fn placements(index: Int, plan: Plan) -> Text {
  var sheet = sheet_of(index, plan), text = header(index, plan)
  for _ in 0..plan.turns { sheet = turned_clockwise(sheet) }
  for down, row in sheet {
    for across, cell in row {
      mark = cell else continue
      bolt = "{left_edge(index, plan) + across},{sheet.size - 1 - down + plan.y}"
      routes = if mark.routes.is_empty() { "" } else { " routes {mark.routes.join(",")}" }
      text += "hold {mark.name} on p{index} at {bolt} facing {compass[mark.heading]}{routes}\n"
    }
  }

  text
}

fn for_all(plans: [Plan], section: fn(Int, Plan) -> Text) -> Text {
  List.filled_by(plans.size, index => section(index, plans[index])).join("\n")
}

test "both conversions match the model, and so undo each other" (plans: List<Plan>) {
  grids = for_all(plans, (index, plan) => sketch(index, plan))
  list = for_all(plans, placements)
  expect to_list(grids) == list
  expect without_padding(to_grids(list)) == without_padding(grids)
  expect to_list(to_grids(list)) == list
}

test "a sketch for each route gives the same list as one for all" (plans: List<Plan>) {
  red = for_all(plans, (index, plan) => sketch(index, plan, only: "red"))
  blue = for_all(plans, (index, plan) => sketch(index, plan, only: "blue"))
  expect to_list(red + blue) == for_all(plans, placements)
}

// With so few names and bolts, claims often meet.
data Claim { name: UpToThree, x: UpToThree, is_up: Bool }

fn contradict(a: Claim, b: Claim) -> Bool { (a.name == b.name or a.x == b.x) and a != b }

test "the first line to contradict an earlier one is the error" (claims: List<Claim>) {
  panel = "panel p at 0,0 size 4x1\n"
  var list = copy panel, grids = ""
  for index, one in claims {
    facing = if one.is_up { "N" } else { "S" }
    list += "hold h{one.name} on p at {one.x},0 facing {facing}\n"
    grids += "{panel}{". ".repeat(one.x)}h{one.name}:{facing}{" .".repeat(3 - one.x)}\n"
    if claims[..index].any(earlier => contradict(earlier, one)) {
      expect list_format.read(list) fails Mistake { line, .. } and line == index + 2
      expect grid_format.read(grids) fails Mistake { line, .. } and line == 2 * index + 2
      return
    }
  }

  expect list_format.read(list).holds.size == Set.of(claims).size
  expect grid_format.read(grids).holds.size == Set.of(claims).size
}
