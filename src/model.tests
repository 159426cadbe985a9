// Compares both conversions with a slow model that's written from FORMATS.md. The model turns a
// whole sketch as one would turn a sheet of paper, and uses none of the program's geometry.
import ./grid_format
import ./helpers { gym_grids, gym_list, outcome, to_grids, to_list, without_padding }
import ./lines { Mistake }
import ./list_format
import ./wall

pub const compass: List<Text> = ["N", "NE", "E", "SE", "S", "SW", "W", "NW"]

pub type UpToThree = Int where 0 <= it <= 3
pub type Heading = Int where 0 <= it <= 7
data Grip { heading: Heading, is_blue: Bool, is_red: Bool }

// A panel's sketch is the top left part of `grips`.
data Plan {
  x: i8,
  y: i8,
  last_column: UpToThree,
  last_row: UpToThree,
  turns: UpToThree,
  grips: [[Grip?; 4]; 4],
}

data Mark { name: Text, heading: Int, routes: List<Text> }
type Sheet = List<List<Mark?>>

fn sheet_of(index: Int, plan: Plan) -> Sheet {
  List.filled_by(plan.last_row + 1, row => List.filled_by(plan.last_column + 1, column => {
    grip = try plan.grips[row][column]
    var routes = List<Text>()
    if grip.is_blue { routes.push("blue") }
    if grip.is_red { routes.push("red") }
    some(Mark { name: "h{index}-{row}{column}", heading: grip.heading, routes })
  }))
}

// Each column, read from the bottom up, becomes a row.
fn turned_clockwise(sheet: Sheet) -> Sheet {
  List.filled_by(sheet[0].size, column => sheet.reversed().map(row => {
    row[column].map(mark => Mark { ..mark, heading: (mark.heading + 2) % 8 })
  }))
}

// Panels are far enough apart that they never overlap.
fn left_edge(index: Int, plan: Plan) -> Int { index * 1000 + plan.x }

fn header(index: Int, plan: Plan) -> Text {
  size = "{plan.last_column + 1}x{plan.last_row + 1}"
  "panel p{index} at {left_edge(index, plan)},{plan.y} size {size} turned {plan.turns * 90}\n"
}

// With `only`, this draws just the holds of that route.
fn sketch(index: Int, plan: Plan, only: Str? = none) -> Text {
  rows = sheet_of(index, plan).map(
    row => row
      .map(cell => {
        mark = cell else return "."
        routes = mark.routes.filter(route => only is none or only == route)
        if routes.is_empty() and not mark.routes.is_empty() { return "." }
        (["{mark.name}:{compass[mark.heading]}", routes.join(",")].filter(part => part != "")).join(
          ":"
        )
      })
      .join(" ")
  )
  header(index, plan) + rows.join("\n") + "\n"
}

fn placements(index: Int, plan: Plan) -> Text {
  var sheet = sheet_of(index, plan), text = header(index, plan)
  for _ in 0..plan.turns { sheet = turned_clockwise(sheet) }
  for down, row in sheet {
    for across, cell in row {
      mark = cell else continue
      bolt = "{left_edge(index, plan) + across},{sheet.size - 1 - down + plan.y}"
      routes = if mark.routes.is_empty() { "" } else { " routes {mark.routes.join(",")}" }
      text += "hold {mark.name} on p{index} at {bolt} facing {compass[mark.heading]}{routes}\n"
    }
  }

  text
}

fn for_all(plans: [Plan], section: fn(Int, Plan) -> Text) -> Text {
  List.filled_by(plans.size, index => section(index, plans[index])).join("\n")
}

test "both conversions match the model, and so undo each other" (plans: List<Plan>) {
  grids = for_all(plans, (index, plan) => sketch(index, plan))
  list = for_all(plans, placements)
  expect to_list(grids) == list
  expect without_padding(to_grids(list)) == without_padding(grids)
  expect to_list(to_grids(list)) == list
}

test "a sketch for each route gives the same list as one for all" (plans: List<Plan>) {
  red = for_all(plans, (index, plan) => sketch(index, plan, only: "red"))
  blue = for_all(plans, (index, plan) => sketch(index, plan, only: "blue"))
  expect to_list(red + blue) == for_all(plans, placements)
}

// With so few names and bolts, claims often meet.
data Claim { name: UpToThree, x: UpToThree, is_up: Bool }

fn contradict(a: Claim, b: Claim) -> Bool { (a.name == b.name or a.x == b.x) and a != b }

test "the first line to contradict an earlier one is the error" (claims: List<Claim>) {
  panel = "panel p at 0,0 size 4x1\n"
  var list = copy panel, grids = ""
  for index, one in claims {
    facing = if one.is_up { "N" } else { "S" }
    list += "hold h{one.name} on p at {one.x},0 facing {facing}\n"
    grids += "{panel}{". ".repeat(one.x)}h{one.name}:{facing}{" .".repeat(3 - one.x)}\n"
    if claims[..index].any(earlier => contradict(earlier, one)) {
      expect list_format.read(list) fails Mistake { line, .. } and line == index + 2
      expect grid_format.read(grids) fails Mistake { line, .. } and line == 2 * index + 2
      return
    }
  }

  expect list_format.read(list).holds.size == Set.of(claims).size
  expect grid_format.read(grids).holds.size == Set.of(claims).size
}

// Returns the text with each byte in turn dropped, or swapped for one that means something.
fn typos(text: [u8]) -> List<List<u8>> {
  var damaged = List<List<u8>>()
  for at in 0..text.size {
    for typed in ["", " ", "\n", "#", ":", ",", ".", "-", "0", "9", "W"] {
      damaged.push(concat([text[..at], typed, text[at + 1..]]))
    }
  }

  damaged
}

// Lines are left out, since a round trip changes them.
fn contents(read: wall.Wall) -> (List<wall.NamedPanel>, Map<Text, wall.Hold>) {
  panels = read.panels.map((_, named) => wall.NamedPanel { ..named, line: 0 })
  (panels, Map.of(read.holds.values(), hold => (hold.name, wall.Hold { ..hold, line: 0 })))
}

test "grids with a typo are refused, or else survive the round trip" {
  for damaged in typos(gym_grids) {
    before = grid_format.read(damaged) catch Mistake(_) { continue }
    after = grid_format.read(to_grids(to_list(damaged.utf8_lossy())))
    expect contents(after) == contents(before)
  }
}

test "a list with a typo is refused, or else survives the round trip" {
  for damaged in typos(gym_list) {
    before = list_format.read(damaged) catch Mistake(_) { continue }
    after = list_format.read(to_list(to_grids(damaged.utf8_lossy())))
    expect contents(after) == contents(before)
  }
}

// Types a '#' at each place in each line of a text that has no mistake, and no '#' of its own.
fn expect_comment_or_refusal(text: Str, convert: fn(Str) -> Text fails Mistake) {
  all = text.lines()
  for index, line in all {
    for at in 0..=line.size {
      before = all[..index].map(earlier => "{earlier}\n").join("") + line[..at]
      after = all[index + 1..].map(later => "\n{later}").join("")
      for typed in ["#", "##", "# ", "#1 red#2"] {
        input = before + typed + line[at..] + after
        if at == 0 or line[at - 1] is ' ' | '\t' {
          expect outcome(() => convert(input)) == outcome(() => convert(before + after))
        } else {
          expect convert(input) fails Mistake { line: refused, message }
            and refused == index + 1
            and message.contains("comment")
        }
      }
    }
  }
}

test "a '#' anywhere begins a comment after a space, or else is refused at its line" {
  space = each(" ", "\t")
  expect_comment_or_refusal(gym_grids.replace(" ", space), to_list)
  expect_comment_or_refusal(gym_list.replace(" ", space), to_grids)
}

// The last two don't fit in an Int.
const too_long: List<Text> = [
  "1001",
  "+01001",
  "999999999999999999",
  "1000000000000000000",
  "9223372036854775808",
  "+1000000000000000000000000000000000000000",
]

test "however large a side is and however it's turned, the refusal gives the limit" {
  long = each(too_long)
  size = each("{long}x1", "1000x{long}", "{long}x{long}")
  input = "# top\npanel a at 0,0 size {size} turned {each(0, 90, 180, 270)}\n"
  expect list_format.read(input) fails Mistake { line: 2, message } and message.ends_with(" 1000")
  expect grid_format.read(input) fails Mistake { line: 2, message } and message.ends_with(" 1000")
}
