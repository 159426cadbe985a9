// Reads and writes placement lists, which FORMATS.md defines.
import ./lines { Line }
import ./placing
import ./syntax
import ./wall { Hold, Section, Wall }

fn read_hold(line: Line) -> Hold {
  (name, panel, bolt, facing, routes) = match line.words {
    ["hold", name, "on", panel, "at", bolt, "facing", facing] =>
      (name, panel, bolt, facing, Set<Text>())
    ["hold", name, "on", panel, "at", bolt, "facing", facing, "routes", routes] =>
      (name, panel, bolt, facing, syntax.read_routes(line, routes))
    else =>
      fail line.mistake("expected 'hold NAME on PANEL at X,Y facing DIRECTION [routes ROUTES]'")
  }

  Hold {
    name: syntax.read_name(line, "hold", name),
    panel_name: syntax.read_name(line, "panel", panel),
    bolt: syntax.read_bolt(line, bolt),
    facing: syntax.read_direction(line, facing),
    routes,
    line: line.number,
  }
}

pub fn read(input: [u8]) -> Wall {
  var wall = Wall()
  lines.each_line(input, line => match line.words {
    ["panel", ..] => placing.place_panel(edit wall, syntax.read_panel(line))
    ["hold", ..] => placing.place_hold(edit wall, read_hold(line))
    else => fail line.mistake("expected a line that begins with 'panel' or 'hold'")
  })

  wall
}

fn hold_text(hold: Hold) -> Text {
  bolt = syntax.bolt_text(hold.bolt)
  routes = if hold.routes.is_empty() { "" } else { " routes {syntax.routes_text(hold.routes)}" }
  "hold {hold.name} on {hold.panel_name} at {bolt} facing {hold.facing.label}{routes}"
}

pub fn write<E>(wall: Wall, add: fn([u8]) fails E) {
  for index, Section { named, holds } in wall.sections() {
    if index > 0 { add("\n") }
    add("{syntax.panel_text(named)}\n")
    for hold in holds { add("{hold_text(hold)}\n") }
  }
}
