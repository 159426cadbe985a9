// What a reset's steps do to a wall, and when each can be done. This is only for claims. As in all
// of a reset's code, `before` is OLD's wall and `after` is NEW's. `done` is the steps that have
// been carried out on `before` so far.
import ./geometry { Bolt, Cell, Direction, Panel }
import ./reset { Site, Step }
import ./wall { Wall }

// A hole in one physical panel. A hold that's bolted into it goes wherever that panel goes.
pub spec data Hole { panel_name: Text, columns: Int, rows: Int, cell: Cell }

pub spec data Fixing { hole: Hole, sketched: Direction }

// Returns how a hold is bolted to a mounted panel, given its bolt and its direction on the wall.
pub spec fn fixing_on(mounted: Panel?, panel_name: Text, bolt: Bolt, facing: Direction) -> Fixing? {
  panel = try mounted
  if not panel.covers(bolt) { return none }
  hole = Hole { panel_name, columns: panel.columns, rows: panel.rows, cell: panel.cell_at(bolt) }
  Fixing { hole, sketched: panel.turn.to_sketch(facing) }
}

pub spec fn panel_in(wall: Wall, name: Text) -> Panel? { wall.panels.get(name)?.panel }

pub spec fn fixing_in(wall: Wall, name: Text) -> Fixing? {
  hold = try wall.holds.get(name)
  fixing_on(panel_in(wall, hold.panel_name), hold.panel_name, hold.bolt, hold.facing)
}

pub spec fn stays(before: Wall, after: Wall, name: Text) -> Bool {
  fixing_in(before, name) is some(was)
    and fixing_in(after, name) is some(now)
    and was.hole == now.hole
}

// Returns none if the panel isn't mounted.
pub spec fn panel_after(before: Wall, done: [Step], name: Text) -> Panel? {
  step = done.last() else return panel_in(before, name)
  match step {
    :unmount(unmounted) if unmounted == name => none
    :mount(mounted, panel) if mounted == name => panel
    else => panel_after(before, done[..done.size - 1], name)
  }
}

// Returns none if the hold isn't on a panel.
pub spec fn fixing_after(before: Wall, done: [Step], name: Text) -> Fixing? {
  step = done.last() else return fixing_in(before, name)
  earlier = done[..done.size - 1]
  match step {
    :strip(site) | :lift(site) if site.name == name => none
    :set(site, facing, _) | :turn(site, facing) if site.name == name =>
      fixing_on(panel_after(before, earlier, site.panel_name), site.panel_name, site.bolt, facing)
    else => fixing_after(before, earlier, name)
  }
}

pub spec fn is_on_route_after(before: Wall, done: [Step], name: Text, route: Text) -> Bool {
  step = done.last() else return before.is_on_route(name, route)
  was_on_route = is_on_route_after(before, done[..done.size - 1], name, route)
  match step {
    :strip(site) | :lift(site) if site.name == name => false
    :set(site, _, routes) if site.name == name => routes.has(route)
    :tag(site, added, dropped) if site.name == name =>
      (was_on_route or added.has(route)) and not dropped.has(route)
    else => was_on_route
  }
}

spec fn Hole.is_in(self, panel: Panel) -> Bool {
  @columns == panel.columns and @rows == panel.rows and panel.has(@cell)
}

// Where a hold is and which way it points, as a climber sees it.
pub spec data Sighting { panel_name: Text, bolt: Bolt, facing: Direction }

// Returns none unless the hold is on a panel, and that panel is mounted.
pub spec fn sighting_after(before: Wall, done: [Step], name: Text) -> Sighting? {
  Fixing { hole, sketched } = try fixing_after(before, done, name)
  panel = try panel_after(before, done, hole.panel_name)
  if not hole.is_in(panel) { return none }
  Sighting {
    panel_name: hole.panel_name,
    bolt: panel.bolt_at(hole.cell),
    facing: panel.turn.to_wall(sketched),
  }
}

pub spec fn is_at(before: Wall, done: [Step], site: Site) -> Bool {
  sighting_after(before, done, site.name) is some(seen)
    and seen.panel_name == site.panel_name
    and seen.bolt == site.bolt
}

// Says that the step can be done next, on the way to `after`, and takes down no hold that stays.
pub spec fn may_do(before: Wall, after: Wall, done: [Step], step: Step) -> Bool {
  match step {
    :strip(site) => is_at(before, done, site) and not after.holds.has(site.name)
    :lift(site) => is_at(before, done, site)
      and after.holds.has(site.name)
      and not stays(before, after, site.name)

    // A panel that still has a hold on it is going to come back.
    :unmount(name) => panel_after(before, done, name) is not none and every hold: Text {
      if fixing_after(before, done, hold) is some(fixing) and fixing.hole.panel_name == name {
        panel_in(after, name) is some(panel) and fixing.hole.is_in(panel)
      }
    }
    :mount(name, panel) => panel_after(before, done, name) is none and every other: Text {
      if panel_after(before, done, other) is some(mounted) { not mounted.overlaps(panel) }
    }
    :set(site, _, _) => fixing_after(before, done, site.name) is none
      and panel_after(before, done, site.panel_name) is some(panel)
      and panel.covers(site.bolt)
      and every other: Text { sighting_after(before, done, other)?.bolt != site.bolt }
    :turn(site, _) | :tag(site, _, _) => is_at(before, done, site)
  }
}

pub spec fn may_do_in_order(before: Wall, after: Wall, steps: [Step]) -> Bool {
  step = steps.last() else return true
  earlier = steps[..steps.size - 1]
  may_do_in_order(before, after, earlier) and may_do(before, after, earlier, step)
}

pub spec fn has_panels_of(before: Wall, done: [Step], wall: Wall) -> Bool {
  every name: Text { panel_after(before, done, name) == panel_in(wall, name) }
}

// Says that the steps leave just `after`'s panels and holds, with its bolts, directions and routes.
pub spec fn ends_in(before: Wall, steps: [Step], after: Wall) -> Bool {
  has_panels_of(before, steps, after) and every name: Text {
    if after.holds.get(name) is some(hold) {
      sighting_after(before, steps, name)
          == Sighting { panel_name: hold.panel_name, bolt: hold.bolt, facing: hold.facing }
        and every route: Text {
          is_on_route_after(before, steps, name, route) == hold.routes.has(route)
        }
    } else {
      fixing_after(before, steps, name) is none
    }
  }
}

// Says that the steps leave the route with just `after`'s holds, on its bolts and facing its way.
pub spec fn ends_with_route(before: Wall, steps: [Step], after: Wall, route: Text) -> Bool {
  every name: Text {
    if after.holds.get(name) is some(hold) and hold.routes.has(route) {
      is_on_route_after(before, steps, name, route)
        and sighting_after(before, steps, name)
          == Sighting { panel_name: hold.panel_name, bolt: hold.bolt, facing: hold.facing }
    } else {
      not is_on_route_after(before, steps, name, route)
    }
  }
}

// Says that the steps leave the hold as this wall has it, or down if the wall doesn't have it.
pub spec fn is_as_in(before: Wall, steps: [Step], wall: Wall, name: Text) -> Bool {
  fixing_after(before, steps, name) == fixing_in(wall, name) and every route: Text {
    is_on_route_after(before, steps, name, route) == wall.is_on_route(name, route)
  }
}

pub spec fn is_untouched(before: Wall, steps: [Step], name: Text) -> Bool {
  is_as_in(before, steps, before, name)
}

// Says that the steps leave the hold off the wall, and on no route.
pub spec fn is_down(before: Wall, steps: [Step], name: Text) -> Bool {
  fixing_after(before, steps, name) is none
    and every route: Text { not is_on_route_after(before, steps, name, route) }
}
