// Adds what a line describes to the wall, and words a refusal as a mistake on that line.
import ./geometry { Bolt }
import ./lines { Mistake }
import ./syntax { bolt_text }
import ./wall { Hold, HoldConflict, NamedPanel, PanelConflict, Wall, gains_hold, gains_panel }

fn area_text(named: NamedPanel) -> Text {
  panel = named.panel
  bottom_left = Bolt { x: panel.x, y: panel.y }
  top_right = Bolt { x: panel.right(), y: panel.top() }
  "panel '{named.name}' (line {named.line}), which covers "
    + "{bolt_text(bottom_left)} to {bolt_text(top_right)}"
}

fn panel_message(new: NamedPanel, conflict: PanelConflict) -> Text {
  match conflict {
    :redefined(earlier) => "panel '{new.name}' has other details on line {earlier.line}"
    :overlaps(other) => "panel '{new.name}' overlaps {area_text(other)}"
  }
}

fn hold_message(new: Hold, conflict: HoldConflict) -> Text {
  bolt = bolt_text(new.bolt)
  problem = match conflict {
    :unknown_panel => "is on panel '{new.panel_name}', which no earlier line defines"
    :off_panel(named) => "at {bolt} is outside {area_text(named)}"
    :bolt_taken(other) => "claims the bolt at {bolt}, which '{other.name}' has (line {other.line})"
    :on_another_bolt(earlier) =>
      "is at {bolt} here, but at {bolt_text(earlier.bolt)} on line {earlier.line}"
    :faces_another_way(earlier) =>
      "faces {new.facing.label} on the wall here, but {earlier.facing.label} on line {earlier.line}"
  }

  "hold '{new.name}' {problem}"
}

pub fn place_panel(edit wall: Wall, new: NamedPanel) {
  claim succeeds == (old wall).has_room_for_panel(new)
  claim if succeeds { gains_panel(old wall, new, wall) }
  claim if fails { identical(wall, old wall) }

  // The mistake is on the new panel's line, and its message is about what's really in the way.
  claim if fails mistake {
    mistake.line == new.line and any conflict: PanelConflict {
      (old wall).blocks_panel(new, conflict) and mistake.message == panel_message(new, conflict)
    }
  }

  wall.add_panel(new) catch conflict {
    fail Mistake { line: new.line, message: panel_message(new, conflict) }
  }
}

pub fn place_hold(edit wall: Wall, new: Hold) {
  claim succeeds == (old wall).has_room_for_hold(new)
  claim if succeeds { gains_hold(old wall, new, wall) }
  claim every given: Hold {
    if (old wall).includes(given) { wall.includes(given) }
  }

  claim if fails { identical(wall, old wall) }

  // The mistake is on the new hold's line, and its message is about what's really in the way.
  claim if fails mistake {
    mistake.line == new.line and any conflict: HoldConflict {
      (old wall).blocks_hold(new, conflict) and mistake.message == hold_message(new, conflict)
    }
  }

  wall.add_hold(new) catch conflict {
    fail Mistake { line: new.line, message: hold_message(new, conflict) }
  }
}
