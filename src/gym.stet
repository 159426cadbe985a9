// What a reset's steps do to a wall, and when each can be done. This is only for claims. `start` is
// the wall before the reset, and `done` is the steps that have been carried out on it so far.
import ./geometry { Bolt, Cell, Direction, Panel }
import ./reset { Site, Step }
import ./wall { Wall }

// A hole in one physical panel. A hold that's bolted into it goes wherever that panel goes.
pub spec data Hole { panel_name: Text, columns: Int, rows: Int, cell: Cell }

pub spec data Fixing { hole: Hole, sketched: Direction }

// Returns how a hold is bolted to a mounted panel, given its bolt and its direction on the wall.
pub spec fn fixing_on(mounted: Panel?, panel_name: Text, bolt: Bolt, facing: Direction) -> Fixing? {
  panel = try mounted
  if not panel.covers(bolt) { return none }
  hole = Hole { panel_name, columns: panel.columns, rows: panel.rows, cell: panel.cell_at(bolt) }
  Fixing { hole, sketched: panel.turn.to_sketch(facing) }
}

pub spec fn panel_in(wall: Wall, name: Text) -> Panel? { wall.panels.get(name)?.panel }

pub spec fn fixing_in(wall: Wall, name: Text) -> Fixing? {
  hold = try wall.holds.get(name)
  fixing_on(panel_in(wall, hold.panel_name), hold.panel_name, hold.bolt, hold.facing)
}

pub spec fn stays(start: Wall, goal: Wall, name: Text) -> Bool {
  fixing_in(start, name) is some(was)
    and fixing_in(goal, name) is some(now)
    and was.hole == now.hole
}

// Returns none if the panel isn't mounted.
pub spec fn panel_after(start: Wall, done: [Step], name: Text) -> Panel? {
  step = done.last() else return panel_in(start, name)
  match step {
    :unmount(unmounted) if unmounted == name => none
    :mount(mounted, panel) if mounted == name => panel
    else => panel_after(start, done[..done.size - 1], name)
  }
}

// Returns none if the hold isn't on a panel.
pub spec fn fixing_after(start: Wall, done: [Step], name: Text) -> Fixing? {
  step = done.last() else return fixing_in(start, name)
  earlier = done[..done.size - 1]
  match step {
    :strip(site) | :lift(site) if site.name == name => none
    :set(site, facing, _) | :turn(site, facing) if site.name == name =>
      fixing_on(panel_after(start, earlier, site.panel_name), site.panel_name, site.bolt, facing)
    else => fixing_after(start, earlier, name)
  }
}

pub spec fn is_on_route_after(start: Wall, done: [Step], name: Text, route: Text) -> Bool {
  step = done.last() else return start.is_on_route(name, route)
  was_on_route = is_on_route_after(start, done[..done.size - 1], name, route)
  match step {
    :strip(site) | :lift(site) if site.name == name => false
    :set(site, _, routes) if site.name == name => routes.has(route)
    :tag(site, added, dropped) if site.name == name =>
      (was_on_route or added.has(route)) and not dropped.has(route)
    else => was_on_route
  }
}

spec fn Hole.is_in(self, panel: Panel) -> Bool {
  @columns == panel.columns and @rows == panel.rows and panel.has(@cell)
}

// Where a hold is and which way it points, as a climber sees it.
pub spec data Sighting { panel_name: Text, bolt: Bolt, facing: Direction }

// Returns none unless the hold is on a panel, and that panel is mounted.
pub spec fn sighting_after(start: Wall, done: [Step], name: Text) -> Sighting? {
  Fixing { hole, sketched } = try fixing_after(start, done, name)
  panel = try panel_after(start, done, hole.panel_name)
  if not hole.is_in(panel) { return none }
  Sighting {
    panel_name: hole.panel_name,
    bolt: panel.bolt_at(hole.cell),
    facing: panel.turn.to_wall(sketched),
  }
}

pub spec fn is_at(start: Wall, done: [Step], site: Site) -> Bool {
  sighting_after(start, done, site.name) is some(seen)
    and seen.panel_name == site.panel_name
    and seen.bolt == site.bolt
}

// Says that the step can be done next, on the way to `goal`, and takes down no hold that stays.
pub spec fn may_do(start: Wall, goal: Wall, done: [Step], step: Step) -> Bool {
  match step {
    :strip(site) => is_at(start, done, site) and not goal.holds.has(site.name)
    :lift(site) =>
      is_at(start, done, site) and goal.holds.has(site.name) and not stays(start, goal, site.name)

    // A panel that still has a hold on it is going to come back.
    :unmount(name) => panel_after(start, done, name) is not none and every hold: Text {
      if fixing_after(start, done, hold) is some(fixing) and fixing.hole.panel_name == name {
        panel_in(goal, name) is some(panel) and fixing.hole.is_in(panel)
      }
    }
    :mount(name, panel) => panel_after(start, done, name) is none and every other: Text {
      if panel_after(start, done, other) is some(mounted) { not mounted.overlaps(panel) }
    }
    :set(site, _, _) => fixing_after(start, done, site.name) is none
      and panel_after(start, done, site.panel_name) is some(panel)
      and panel.covers(site.bolt)
      and every other: Text { sighting_after(start, done, other)?.bolt != site.bolt }
    :turn(site, _) | :tag(site, _, _) => is_at(start, done, site)
  }
}

pub spec fn may_do_in_order(start: Wall, goal: Wall, steps: [Step]) -> Bool {
  step = steps.last() else return true
  earlier = steps[..steps.size - 1]
  may_do_in_order(start, goal, earlier) and may_do(start, goal, earlier, step)
}

pub spec fn has_panels_of(start: Wall, done: [Step], wall: Wall) -> Bool {
  every name: Text { panel_after(start, done, name) == panel_in(wall, name) }
}

// Says that the steps leave just `goal`'s panels and holds, with its bolts, directions and routes.
pub spec fn ends_in(start: Wall, steps: [Step], goal: Wall) -> Bool {
  has_panels_of(start, steps, goal) and every name: Text {
    if goal.holds.get(name) is some(hold) {
      sighting_after(start, steps, name)
          == Sighting { panel_name: hold.panel_name, bolt: hold.bolt, facing: hold.facing }
        and every route: Text {
          is_on_route_after(start, steps, name, route) == hold.routes.has(route)
        }
    } else {
      fixing_after(start, steps, name) is none
    }
  }
}

// Says that the steps leave the route with just `goal`'s holds, on its bolts and facing its way.
pub spec fn ends_with_route(start: Wall, steps: [Step], goal: Wall, route: Text) -> Bool {
  every name: Text {
    if goal.holds.get(name) is some(hold) and hold.routes.has(route) {
      is_on_route_after(start, steps, name, route)
        and sighting_after(start, steps, name)
          == Sighting { panel_name: hold.panel_name, bolt: hold.bolt, facing: hold.facing }
    } else {
      not is_on_route_after(start, steps, name, route)
    }
  }
}

// Says that the steps leave the hold bolted on as it was, and on the same routes.
pub spec fn is_untouched(start: Wall, steps: [Step], name: Text) -> Bool {
  fixing_after(start, steps, name) == fixing_in(start, name) and every route: Text {
    is_on_route_after(start, steps, name, route) == start.is_on_route(name, route)
  }
}
