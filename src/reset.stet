// Plans the work that turns one wall into another. FORMATS.md defines the steps and their order.
part reset_proof

import ./geometry { Bolt, Cell, Direction, Length, Panel }
import ./gym {
  fixing_after, fixing_in, has_panels_of, is_as_in, is_on_route_after, is_untouched,
  may_do_in_order, panel_after, panel_in, stays,
}
import ./wall { Hold, Wall }

// Which hold a step is about, and where it is on the wall when the step is done.
pub data Site { name: Text, panel_name: Text, bolt: Bolt }

// Directions are on the wall.
pub type Step =
  | strip(Site)
  | lift(Site)
  | unmount(name: Text)
  | mount(name: Text, Panel)
  | set(Site, facing: Direction, routes: Set<Text>)
  | turn(Site, facing: Direction)
  | tag(Site, added: Set<Text>, dropped: Set<Text>)

// Returns none for a step that's about a panel.
pub fn Step.hold_name(self) -> Str? {
  match self {
    :strip(site) | :lift(site) | :set(site, _, _) | :turn(site, _) | :tag(site, _, _) => site.name
    :unmount(_) | :mount(_, _) => none
  }
}

fn site_of(hold: Hold) -> Site {
  Site { name: hold.name, panel_name: hold.panel_name, bolt: hold.bolt }
}

// A cell of a panel's sketch, which is the same wherever and however that panel is mounted.
data Seat { panel_name: Str, columns: Length, rows: Length, cell: Cell }

fn panel_under(wall: Wall, hold: Hold) -> Panel { wall.panels[hold.panel_name].panel }

fn seat_of(wall: Wall, hold: Hold) -> Seat {
  panel = panel_under(wall, hold)
  cell = panel.cell_at(hold.bolt)
  Seat { panel_name: hold.panel_name, columns: panel.columns, rows: panel.rows, cell }
}

fn sketched_direction(wall: Wall, hold: Hold) -> Direction {
  panel_under(wall, hold).turn.to_sketch(hold.facing)
}

// Returns the other wall's record of one of this wall's holds, if the hold stays.
fn staying(wall: Wall, hold: Hold, other: Wall) -> read Hold? {
  proved require wall.holds.get(hold.name) == hold
  claim (result is not none) == stays(wall, other, hold.name)
  claim if result is some(twin) { other.holds.get(hold.name) == twin }

  twin = try other.holds.get(hold.name)
  if seat_of(wall, hold) == seat_of(other, twin) { twin } else { none }
}

fn take_holds_down(before: Wall, after: Wall, edit steps: List<Step>) {
  proved require steps.is_empty()
  claim may_do_in_order(before, after, steps) and has_panels_of(before, steps, before)
  claim every name: Text { is_cleared(before, after, steps, name) }

  holds = before.listed_holds()
  for at, hold in holds {
    invariant may_do_in_order(before, after, steps)
    invariant has_panels_of(before, steps, before)
    invariant every i in 0..at { is_cleared(before, after, steps, holds[i].name) }
    invariant every i in at..holds.size { is_untouched(before, steps, holds[i].name) }
    invariant every name: Text {
      before.holds.has(name) or fixing_after(before, steps, name) is none
    }

    if staying(before, hold, after) is not none { continue }
    site = site_of(hold)
    steps.push(if after.holds.has(hold.name) { :lift(site) } else { :strip(site) })
  }
}

fn unmount_panels(before: Wall, after: Wall, edit steps: List<Step>) {
  proved require may_do_in_order(before, after, steps), has_panels_of(before, steps, before)
  proved require every name: Text { is_cleared(before, after, steps, name) }
  claim may_do_in_order(before, after, steps)
  claim every name: Text { is_cleared(before, after, steps, name) }
  claim every name: Text { is_panel_cleared(before, after, steps, name) }

  for name, named in before.panels {
    invariant may_do_in_order(before, after, steps)
    invariant every hold: Text { is_cleared(before, after, steps, hold) }
    invariant every other: Text {
      if _rest.has(other) {
        panel_after(before, steps, other) == panel_in(before, other)
      } else {
        is_panel_cleared(before, after, steps, other)
      }
    }

    if after.panels.get(name)?.panel != named.panel { steps.push(:unmount(name)) }
  }
}

fn mount_panels(before: Wall, after: Wall, edit steps: List<Step>) {
  proved require may_do_in_order(before, after, steps)
  proved require every name: Text { is_cleared(before, after, steps, name) }
  proved require every name: Text { is_panel_cleared(before, after, steps, name) }
  claim may_do_in_order(before, after, steps) and has_panels_of(before, steps, after)
  claim every name: Text { is_cleared(before, after, steps, name) }

  for name, named in after.panels {
    invariant may_do_in_order(before, after, steps)
    invariant every hold: Text { is_cleared(before, after, steps, hold) }
    invariant every other: Text {
      if _rest.has(other) {
        is_panel_cleared(before, after, steps, other)
      } else {
        panel_after(before, steps, other) == panel_in(after, other)
      }
    }

    if before.panels.get(name)?.panel != named.panel { steps.push(:mount(name, named.panel)) }
  }
}

// Adds the steps that one of the new wall's holds needs, once the panels are in place.
fn finish_hold(before: Wall, after: Wall, hold: Hold, edit steps: List<Step>) {
  proved require after.holds.get(hold.name) == hold, is_cleared(before, after, steps, hold.name)
  proved require may_do_in_order(before, after, steps), has_panels_of(before, steps, after)
  proved require are_holes_final(before, after, steps)
  claim may_do_in_order(before, after, steps) and has_panels_of(before, steps, after)
  claim is_as_in(before, steps, after, hold.name)
  claim changes_only(before, old steps, steps, hold.name)

  earlier = staying(after, hold, before) else {
    steps.push(:set(site_of(hold), hold.facing, hold.routes))
    return
  }

  if sketched_direction(before, earlier) != sketched_direction(after, hold) {
    steps.push(:turn(site_of(hold), hold.facing))
  }

  if earlier.routes != hold.routes {
    added = hold.routes.difference(earlier.routes)
    dropped = earlier.routes.difference(hold.routes)
    steps.push(:tag(site_of(hold), added, dropped))
  }
}

fn finish_holds(before: Wall, after: Wall, edit steps: List<Step>) {
  proved require may_do_in_order(before, after, steps), has_panels_of(before, steps, after)
  proved require every name: Text { is_cleared(before, after, steps, name) }
  claim may_do_in_order(before, after, steps) and has_panels_of(before, steps, after)
  claim every _, hold in after.holds { is_as_in(before, steps, after, hold.name) }
  claim are_holes_final(before, after, steps)

  holds = after.listed_holds()
  for at, hold in holds {
    invariant every i in 0..at { is_as_in(before, steps, after, holds[i].name) }
    invariant every i in at..holds.size { is_cleared(before, after, steps, holds[i].name) }

    finish_hold(before, after, hold, edit steps)
  }
}

pub fn plan(before: Wall, after: Wall) -> List<Step> {
  // The steps give exactly the new wall.
  claim gym.ends_in(before, result, after)

  // Each can be done when it's reached, and none takes down a hold that stays.
  claim may_do_in_order(before, after, result)

  var steps = List<Step>()
  take_holds_down(before, after, edit steps)
  unmount_panels(before, after, edit steps)
  mount_panels(before, after, edit steps)
  finish_holds(before, after, edit steps)
  steps
}
