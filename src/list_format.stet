// Reads and writes placement lists, which FORMATS.md defines.
import unicode
import ./lines { Line }
import ./placing
import ./syntax
import ./wall { Hold, NamedPanel, Section, Wall, gains_hold, gains_panel }

fn read_hold(line: Line) -> Hold {
  claim if succeeds { result.line == line.number }
  claim if succeeds {
    line.words is ["hold", name, "on", panel, "at", bolt, "facing", facing, ..]
      and result.name == unicode.nfc_spec(name)
      and result.panel_name == unicode.nfc_spec(panel)
      and syntax.read_bolt(line, bolt) == result.bolt
      and result.facing.label == facing
  }

  claim if succeeds {
    if line.words.get(9) is some(routes) {
      syntax.are_routes_in(routes, result.routes)
    } else {
      result.routes.is_empty()
    }
  }

  (name, panel, bolt, facing, routes) = match line.words {
    ["hold", name, "on", panel, "at", bolt, "facing", facing] =>
      (name, panel, bolt, facing, Set<Text>())
    ["hold", name, "on", panel, "at", bolt, "facing", facing, "routes", routes] =>
      (name, panel, bolt, facing, syntax.read_routes(line, routes))
    else =>
      fail line.mistake("expected 'hold NAME on PANEL at X,Y facing DIRECTION [routes ROUTES]'")
  }

  Hold {
    name: syntax.read_name(line, "hold", name),
    panel_name: syntax.read_name(line, "panel", panel),
    bolt: syntax.read_bolt(line, bolt),
    facing: syntax.read_direction(line, facing),
    routes,
    line: line.number,
  }
}

// A line that can be read is accepted exactly when the wall has room for it.
fn read_line(line: Line, edit wall: Wall) {
  claim if line.words.any(word => word.has('#')) {
    fails
  } else if line.words is ["panel", ..] and syntax.read_panel(line) returns named {
    succeeds == (old wall).has_room_for_panel(named)
      and (fails or gains_panel(old wall, named, wall))
  } else if line.words is ["hold", ..] and read_hold(line) returns hold {
    succeeds == (old wall).has_room_for_hold(hold) and (fails or gains_hold(old wall, hold, wall))
  } else {
    fails
  }

  claim if fails mistake { mistake.line == line.number }

  // The panel that's read is on the wall, and so are the earlier ones.
  claim if succeeds {
    every syntax.read_panel returned given { wall.has_panel(given) }
  }

  claim every given: NamedPanel {
    if (old wall).has_panel(given) { wall.has_panel(given) }
  }

  // So is the hold that's read, and so are the earlier ones.
  claim if succeeds {
    every read_hold returned given { wall.includes(given) }
  }

  claim every given: Hold {
    if (old wall).includes(given) { wall.includes(given) }
  }

  line.check_no_hash()
  match line.words {
    ["panel", ..] => placing.place_panel(edit wall, syntax.read_panel(line))
    ["hold", ..] => placing.place_hold(edit wall, read_hold(line))
    else => fail line.mistake("expected a line that begins with 'panel' or 'hold'")
  }
}

pub fn read(input: [u8]) -> Wall {
  // Every line that has words is read.
  claim if succeeds { lines.each_line(input) returned _ }
  claim if succeeds {
    after lines.split_line returned some(line) { read_line(line) returned _ }
  }

  // No mistake is passed over, and each panel and hold that's read is on the wall at the end.
  claim if succeeds { read_line never failed }
  claim if succeeds {
    every read_hold returned given { result.includes(given) }
  }

  claim if succeeds {
    every syntax.read_panel returned given { result.has_panel(given) }
  }

  // Nothing is added to the wall but what was just read.
  claim before Wall.add_hold(_, new) { last read_hold returned given and identical(given, new) }
  claim before Wall.add_panel(_, new) { last syntax.read_panel returned given and given == new }

  var wall = Wall()
  lines.each_line(input, line => read_line(line, edit wall))
  wall
}

fn hold_text(hold: Hold) -> Text {
  bolt = syntax.bolt_text(hold.bolt)
  routes = if hold.routes.is_empty() { "" } else { " routes {syntax.routes_text(hold.routes)}" }
  "hold {hold.name} on {hold.panel_name} at {bolt} facing {hold.facing.label}{routes}"
}

// A hold's line has its name, panel, bolt and direction in the words that `read_hold` takes them
// from. No name that was read has a space, but that's only tested.
pub proof fn a_listed_hold_keeps_its_place(hold: Hold) {
  require not hold.name.has(' '), not hold.panel_name.has(' ')

  spec words = hold_text(hold).parts(' ')
  claim words.get(1) == hold.name.bytes and words.get(3) == hold.panel_name.bytes
  claim words.get(5) == syntax.bolt_text(hold.bolt).bytes
  claim words.get(7) == hold.facing.label.bytes

  bolt = syntax.bolt_text(hold.bolt).bytes
  label = hold.facing.label.bytes
  prove not bolt.has(' ')
  routes = " routes {syntax.routes_text(hold.routes)}".bytes
  rest = if hold.routes.is_empty() { label } else { label + routes }
  parts_join(label, ' ', routes[1..])
  from_bolt = field_first(bolt, "facing", rest)
  from_panel = field_first(hold.panel_name, "at", from_bolt)
  from_name = field_first(hold.name, "on", from_panel)
  prove hold_text(hold).bytes == "hold".bytes + [' '] + from_name
}

// Puts a value and a keyword in front of the rest of a line.
spec fn field_first(value: [u8], keyword: [u8], rest: [u8]) -> [u8] {
  claim if not value.has(' ') and not keyword.has(' ') {
    result.parts(' ') == [value, keyword] + rest.parts(' ')
  }

  proof parts_join(keyword, ' ', rest)
  proof parts_join(value, ' ', keyword + [' '] + rest)

  value + [' '] + (keyword + [' '] + rest)
}

fn write_hold<E>(hold: Hold, add: fn([u8]) fails E) { add("{hold_text(hold)}\n") }

fn write_section<E>(section: Section, add: fn([u8]) fails E) {
  // Each hold is written once, in order.
  claim before write_hold(hold, _) { section.holds.get(write_hold.calls.size) == hold }
  claim if succeeds { write_hold.calls.size == section.holds.size }

  add("{syntax.panel_text(section.named)}\n")
  for hold in section.holds { write_hold(hold, add) }
}

pub fn write<E>(wall: Wall, add: fn([u8]) fails E) {
  // Each section is written once, in order.
  claim before write_section(section, _) {
    wall.sections().get(write_section.calls.size) == section
  }

  claim if succeeds { write_section.calls.size == wall.panels.size }

  for index, section in wall.sections() {
    if index > 0 { add("\n") }
    write_section(section, add)
  }
}
