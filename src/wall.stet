// The wall that both formats describe, and the rules for what may be added to it.
import ./geometry { Bolt, Direction, Panel }

// `line` is where the input first gave the panel or the hold, so that an error can name it.
pub data NamedPanel { name: Text, panel: Panel, line: Int }

pub data Hold {
  name: Text,
  panel_name: Text,
  bolt: Bolt,
  facing: Direction,  // on the wall, after the panel's turn
  routes: Set<Text>,
  line: Int,
}

pub type Wall {
  pub readonly panels: Map<Text, NamedPanel> = Map(),
  pub readonly holds: Map<Text, Hold> = Map(),
  hold_names: Map<Bolt, Text> = Map(),
}
  // No two holds are on one bolt.
  claim every a, first in @holds {
    every b, second in @holds { a == b or first.bolt != second.bolt }
  }
  // No two panels overlap.
  claim every a, first in @panels {
    every b, second in @panels { a == b or not first.panel.overlaps(second.panel) }
  }
  // Every hold is on its panel.
  claim every _, hold in @holds {
    @panels.get(hold.panel_name) is some(named) and named.panel.covers(hold.bolt)
  }
  // The keys agree with what they lead to.
  claim every name, named in @panels { named.name == name }
  claim every name, hold in @holds { hold.name == name and @hold_names.get(hold.bolt) == name }
  claim every bolt, name in @hold_names { @holds.get(name) is some(hold) and hold.bolt == bolt }

// Why a panel or a hold was refused. Each case holds the earlier one that's in the way.
pub type PanelConflict = redefined(NamedPanel) | overlaps(NamedPanel)

pub type HoldConflict =
  | unknown_panel
  | off_panel(NamedPanel)
  | bolt_taken(Hold)
  | on_another_bolt(Hold)
  | faces_another_way(Hold)

pub fn Wall.new() -> Wall {
  claim result.panels.is_empty() and result.holds.is_empty()

  Wall {}
}

// Says whether a panel may be added: it's a repeat with the same details, or it overlaps no other.
pub spec fn Wall.has_room_for_panel(self, new: NamedPanel) -> Bool {
  if @panels.get(new.name) is some(earlier) {
    earlier.panel == new.panel
  } else {
    every _, other in @panels { not other.panel.overlaps(new.panel) }
  }
}

// Says whether the conflict names a panel of this wall that's really in the new one's way.
pub spec fn Wall.blocks_panel(self, new: NamedPanel, conflict: PanelConflict) -> Bool {
  match conflict {
    :redefined(earlier) => @panels.get(new.name) == earlier and earlier.panel != new.panel
    :overlaps(other) => @panels.get(other.name) == other
      and other.name != new.name
      and other.panel.overlaps(new.panel)
  }
}

// Says that the wall has a panel of this name, with the same details.
pub spec fn Wall.has_panel(self, given: NamedPanel) -> Bool {
  @panels.get(given.name)?.panel == given.panel
}

// Says that `after` is `before` with this panel, and no other change. A new panel goes last, and a
// repeated one keeps its place and its first line.
pub spec fn gains_panel(before: Wall, new: NamedPanel, after: Wall) -> Bool {
  appended: [NamedPanel] = if before.panels.has(new.name) { [] } else { [new] }

  after.panels.get(new.name)?.panel == new.panel
    and after.panels.values() == before.panels.values() + appended
    and (every name: Text {
      name == new.name or after.panels.get(name) == before.panels.get(name)
    })
    and identical(after.holds, before.holds)
}

// Adding a panel again, with the same details, changes nothing.
pub fn Wall.add_panel(edit self, new: NamedPanel) {
  claim succeeds == (old self).has_room_for_panel(new)
  claim if succeeds { gains_panel(old self, new, self) }
  claim if fails conflict {
    (old self).blocks_panel(new, conflict) and identical(self, old self)
  }

  if @panels.get(new.name) is some(earlier) {
    if earlier.panel != new.panel { fail PanelConflict.redefined(earlier) }
    return
  }

  for _, other in @panels {
    if other.panel.overlaps(new.panel) { fail PanelConflict.overlaps(other) }
  }

  @panels[new.name] = new
}

// Says whether a hold may be added: it's on its panel, no other hold has its bolt, and it agrees
// with what was said of it before.
pub spec fn Wall.has_room_for_hold(self, new: Hold) -> Bool {
  (@panels.get(new.panel_name) is some(named) and named.panel.covers(new.bolt))
    and (every name, hold in @holds { name == new.name or hold.bolt != new.bolt })
    and if @holds.get(new.name) is some(earlier) {
      earlier.bolt == new.bolt and earlier.facing == new.facing
    } else {
      true
    }
}

// Says whether the conflict is true, and names what's on this wall that's in the new hold's way.
pub spec fn Wall.blocks_hold(self, new: Hold, conflict: HoldConflict) -> Bool {
  match conflict {
    :unknown_panel => not @panels.has(new.panel_name)
    :off_panel(named) => @panels.get(new.panel_name) == named and not named.panel.covers(new.bolt)
    :bolt_taken(other) =>
      @holds.get(other.name) == other and other.name != new.name and other.bolt == new.bolt
    :on_another_bolt(earlier) => @holds.get(new.name) == earlier and earlier.bolt != new.bolt
    :faces_another_way(earlier) => @holds.get(new.name) == earlier and earlier.facing != new.facing
  }
}

pub spec fn Wall.is_on_route(self, hold_name: Text, route: Text) -> Bool {
  @holds.get(hold_name) is some(hold) and hold.routes.has(route)
}

// Says that the wall has this hold on the same panel and bolt, facing the same way, and on at least
// the same routes.
pub spec fn Wall.includes(self, given: Hold) -> Bool {
  @holds.get(given.name) is some(hold)
    and hold.panel_name == given.panel_name
    and hold.bolt == given.bolt
    and hold.facing == given.facing
    and every route in given.routes { hold.routes.has(route) }
}

// Says that `after` is `before` with this hold, and no other change. A repeated hold keeps its
// first line, and has exactly its old routes and its new ones.
pub spec fn gains_hold(before: Wall, new: Hold, after: Wall) -> Bool {
  after.includes(new)
    and after.holds.get(new.name)?.line == (before.holds.get(new.name)?.line else new.line)
    and (every route: Text {
      after.is_on_route(new.name, route)
        == (new.routes.has(route) or before.is_on_route(new.name, route))
    })
    and (every name: Text {
      name == new.name or after.holds.get(name) == before.holds.get(name)
    })
    and identical(after.panels, before.panels)
}

// Adding a hold again, on the same bolt and facing the same way, only adds to its routes.
pub fn Wall.add_hold(edit self, new: Hold) {
  claim succeeds == (old self).has_room_for_hold(new)
  claim if succeeds { gains_hold(old self, new, self) }
  claim if fails conflict {
    (old self).blocks_hold(new, conflict) and identical(self, old self)
  }

  // Nothing that was on the wall is moved, turned or taken off a route.
  claim every given: Hold {
    if (old self).includes(given) { @includes(given) }
  }

  named = @panels.get(new.panel_name) else fail HoldConflict.unknown_panel
  if not named.panel.covers(new.bolt) { fail HoldConflict.off_panel(named) }
  if @hold_at(new.bolt) is some(other) and other.name != new.name {
    fail HoldConflict.bolt_taken(other)
  }

  if edit @holds.get(new.name) is some(earlier) {
    if earlier.bolt != new.bolt { fail HoldConflict.on_another_bolt(earlier) }
    if earlier.facing != new.facing { fail HoldConflict.faces_another_way(earlier) }
    earlier.routes.add_all(new.routes)
  } else {
    @hold_names[new.bolt] = new.name
    @holds[new.name] = new
  }
}

pub fn Wall.hold_at(self, bolt: Bolt) -> read Hold? {
  claim if result is some(hold) { hold.bolt == bolt and @holds.get(hold.name) == hold }
  claim if result is none {
    every _, hold in @holds { hold.bolt != bolt }
  }

  @holds.get(try @hold_names.get(bolt))
}

// A panel with its holds, as a writer prints it.
pub type Section { pub readonly named: NamedPanel, pub readonly holds: List<Hold> }
  claim every hold in @holds { @named.panel.covers(hold.bolt) }
  claim is_top_down(@holds)

spec fn comes_before(first: Bolt, second: Bolt) -> Bool {
  first.y > second.y or (first.y == second.y and first.x < second.x)
}

// Says that these are the holds of that panel, each exactly once.
pub spec fn Wall.are_holds_of(self, panel_name: Text, holds: [Hold]) -> Bool {
  (every _, hold in @holds { hold.panel_name != panel_name or holds.has(hold) })
    and (every hold in holds {
      @holds.get(hold.name) == hold and hold.panel_name == panel_name
    })
    and every j in 0..holds.size {
      every i in 0..j { holds[i].bolt != holds[j].bolt }
    }
}

// Says that the holds go from the top of the wall down, and then from left to right.
spec fn is_top_down(holds: [Hold]) -> Bool {
  every j in 0..holds.size {
    every i in 0..j { comes_before(holds[i].bolt, holds[j].bolt) }
  }
}

fn Wall.holds_by_panel(self) -> Map<Text, List<Hold>> {
  claim every name: Text { @are_holds_of(name, result.get(name) else []) }

  var by_panel = Map<Text, List<Hold>>()
  for _, hold in @holds {
    invariant every name, done in @holds {
      _rest.has(name) or (by_panel.get(done.panel_name) is some(holds) and holds.has(done))
    }

    invariant every name, holds in by_panel {
      every done in holds {
        @holds.get(done.name) == done and done.panel_name == name and not _rest.has(done.name)
      }
    }

    invariant every _, holds in by_panel {
      every j in 0..holds.size {
        every i in 0..j { holds[i].bolt != holds[j].bolt }
      }
    }

    by_panel.get_or_insert(hold.panel_name, []).push(hold)
  }

  by_panel
}

fn Wall.section(self, named: NamedPanel, take holds: List<Hold>) -> Section {
  proved require @panels.get(named.name) == named, @are_holds_of(named.name, holds)
  claim result.named == named
  claim @are_holds_of(named.name, result.holds)

  holds.sort_by(hold => (-hold.bolt.y, hold.bolt.x))
  Section { named, holds }
}

// Returns each panel once, in the order of their first lines, with its holds.
pub fn Wall.sections(self) -> List<Section> {
  claim result.map(section => section.named) == @panels.values()
  claim every section in result { @are_holds_of(section.named.name, section.holds) }

  // No hold is left out.
  claim every _, hold in @holds {
    any section in result { section.holds.has(hold) }
  }

  var by_panel = @holds_by_panel(), sections = List<Section>()
  for name, named in @panels {
    invariant every later, _ in _rest { @are_holds_of(later, by_panel.get(later) else []) }
    invariant every section in sections { @are_holds_of(section.named.name, section.holds) }

    sections.push(@section(named, by_panel.swap_remove(name) else []))
  }

  sections
}

// Says that these are the wall's holds, each exactly once.
pub spec fn Wall.are_all_holds(self, holds: [Hold]) -> Bool {
  (every _, hold in @holds { holds.has(hold) })
    and (every hold in holds { @holds.get(hold.name) == hold })
    and every j in 0..holds.size {
      every i in 0..j { holds[i].name != holds[j].name }
    }
}

// Returns the holds in the order that a list has them.
pub fn Wall.listed_holds(self) -> List<Hold> {
  claim @are_all_holds(result)

  var sections = @sections(), holds = List<Hold>()
  spec all = sections
  prove every i in 0..all.size { all[i].named == @panels.values()[i] }
  prove every j in 0..all.size {
    every i in 0..j { all[i].named.name != all[j].named.name }
  }

  for at, section in take sections {
    invariant every i in 0..at {
      every hold in all[i].holds { holds.has(hold) }
    }

    invariant every hold in holds { @holds.get(hold.name) == hold }
    invariant every hold in holds {
      every i in at..all.size { hold.panel_name != all[i].named.name }
    }

    invariant every j in 0..holds.size {
      every i in 0..j { holds[i].name != holds[j].name }
    }

    holds.append(take section.holds)
  }

  holds
}
