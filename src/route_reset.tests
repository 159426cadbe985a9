import ./helpers { steps_text }
import ./layout

fn planned(before: Str, after: Str, route: Str) -> Text {
  steps_text(plan(layout.read(before), layout.read(after), RouteName(route)))
}

test "a route gets all the steps of the holds that have it in either layout" {
  before = """
    panel slab at 0,0 size 4x2
    .  jug1:N:blue,red  edge1:W:blue  .
    crimp1:E:red  foot1:S:red  pinch1:N:blue  spare1:N
    """
  after = """
    # red comes down, green goes up, and blue is tweaked
    panel slab at 0,0 size 4x2
    sloper1:NE:green  jug1:N:blue  edge1:NW:blue  sloper2:S:blue,green
    .  foot1:SW:green  pinch1:N:blue  .
    """
  expect planned(before, after, "red") == """
    strip crimp1 on slab at 0,0
    tag jug1 on slab at 1,1 drop red
    turn foot1 on slab at 1,0 facing SW
    tag foot1 on slab at 1,0 add green drop red
    """
  expect planned(before, after, "green") == """
    set sloper1 on slab at 0,1 facing NE routes green
    set sloper2 on slab at 3,1 facing S routes blue,green
    turn foot1 on slab at 1,0 facing SW
    tag foot1 on slab at 1,0 add green drop red
    """
}

test "a route's name is matched whole" {
  before = """
    panel a at -1,5 size 4x1
    hold x on a at -1,5 facing N routes 6a+
    hold y on a at 0,5 facing S routes 6a
    hold z on a at 1,5 facing W routes 6a+
    """
  after = "panel a at -1,5 size 4x1\nz:W:6a+ . x:N:6a+ y:S:6a\n"
  expect planned(before, after, "6a+") == """
    lift x on a at -1,5
    lift z on a at 1,5
    set z on a at -1,5 facing W routes 6a+
    set x on a at 1,5 facing N routes 6a+
    """
  expect planned(before, after, "6a") == "lift y on a at 0,5\nset y on a at 2,5 facing S routes 6a"
}

test "it doesn't matter how the route's accent is typed" {
  before = """
    panel a at 0,0 size 2x1
    h1:N:ros\u{e9} h2:N:blue
    panel b at 2,0 size 2x1 turned 90
    . .
    """
  after = """
    panel a at 0,0 size 2x1
    . .
    panel b at 2,0 size 2x1 turned 90
    h1:N:blue h2:S:ros\u{e9}
    """
  expect planned(before, after, each("rose\u{301}", "ros\u{e9}")) == """
    lift h1 on a at 0,0
    lift h2 on a at 1,0
    set h1 on b at 2,1 facing E routes blue
    set h2 on b at 2,0 facing W routes ros\u{e9}
    """
}

test "a hold that's in the way comes down, and gets no other step" {
  before = """
    panel a at 0,0 size 6x1
    gone:N:blue  own:N:red  moved:N:blue  spare:N  waits:N:blue  .
    """
  after = """
    panel a at 0,0 size 6x1
    own:N:red  .  new1:E:red  new2:S:red  moved:N:blue  waits:N:blue
    """
  expect planned(before, after, "red") == """
    strip gone on a at 0,0
    lift own on a at 1,0
    lift moved on a at 2,0
    strip spare on a at 3,0
    set own on a at 0,0 facing N routes red
    set new1 on a at 2,0 facing E routes red
    set new2 on a at 3,0 facing S routes red
    """
}

test "a bolt is cleared for a hold that leaves the route, but not for another route's" {
  before = "panel a at 0,0 size 2x1\nx:N:red y:N:blue"
  expect planned(before, "panel a at 0,0 size 2x1\ny:N:blue x:N:green", "red") == """
    lift x on a at 0,0
    lift y on a at 1,0
    set x on a at 1,0 facing N routes green
    """
  expect planned(before, "panel a at 0,0 size 2x1\ny:N:blue .", "red") == "strip x on a at 0,0"
}

test "a route that doesn't change has no steps" {
  before = "panel a at 0,0 size 3x1\nh1:N:blue h2:E:red .\n"
  expect planned(before, "panel a at 0,0 size 3x1\nh1:N:blue . h3:S:green\n", "blue") == ""
}

test "an unknown route is refused, even if a panel moves too" {
  before = "panel a at 0,0 size 2x1\nh1:N:blue,red .\n"
  after = "panel a at 5,0 size 2x1\n. h1:N:red\n"
  route = each("Red", "re", "red ", "blue,red", "h1", "")
  expect planned(before, after, route) fails :unknown_route(name) and name == route
  expect planned("", "", "red") fails :unknown_route("red")
}

test "the first panel that the full plan unmounts or mounts is named" {
  slab = "panel slab at 0,0 size 2x1\nh1:N:red .\n"
  door = "panel door at 3,0 size 1x1\n.\n"
  corner = "panel corner at 2,0 size 1x1\nh2:N:blue\n"
  turned = "panel corner at 2,0 size 1x1 turned 90\nh2:N:blue\n"
  moved_hold = "panel slab at 0,0 size 2x1\n. h1:N:red\n"
  expect planned(slab + corner, moved_hold + turned, "red") fails :moves_panel("corner")
  expect planned(slab + door + corner, slab, "red") fails :moves_panel("door")
  expect planned(slab, slab + door + corner, "red") fails :moves_panel("door")
  expect planned(slab + corner, door + slab, "red") fails :moves_panel("corner")
}
