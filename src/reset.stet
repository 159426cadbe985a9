// Plans the work that turns one wall into another. FORMATS.md defines the steps and their order.
import ./geometry { Bolt, Cell, Direction, Length, Panel }
import ./wall { Hold, Wall }

// Which hold a step is about, and where it is on the wall when the step is done.
pub data Site { name: Text, panel_name: Text, bolt: Bolt }

// Directions are on the wall.
pub type Step =
  | strip(Site)
  | lift(Site)
  | unmount(name: Text)
  | mount(name: Text, Panel)
  | set(Site, facing: Direction, routes: Set<Text>)
  | turn(Site, facing: Direction)
  | tag(Site, added: Set<Text>, dropped: Set<Text>)

fn site_of(hold: Hold) -> Site {
  Site { name: hold.name, panel_name: hold.panel_name, bolt: hold.bolt }
}

// A cell of a panel's sketch, which is the same wherever and however that panel is mounted.
data Seat { panel_name: Str, columns: Length, rows: Length, cell: Cell }

fn panel_under(wall: Wall, hold: Hold) -> Panel { wall.panels[hold.panel_name].panel }

fn seat_of(wall: Wall, hold: Hold) -> Seat {
  panel = panel_under(wall, hold)
  cell = panel.cell_at(hold.bolt)
  Seat { panel_name: hold.panel_name, columns: panel.columns, rows: panel.rows, cell }
}

fn sketched_direction(wall: Wall, hold: Hold) -> Direction {
  panel_under(wall, hold).turn.to_sketch(hold.facing)
}

// Returns the other wall's record of one of this wall's holds, if the hold stays.
fn staying(wall: Wall, hold: Hold, other: Wall) -> read Hold? {
  twin = try other.holds.get(hold.name)
  if seat_of(wall, hold) == seat_of(other, twin) { twin } else { none }
}

fn take_holds_down(before: Wall, after: Wall, edit steps: List<Step>) {
  for hold in before.listed_holds() {
    if staying(before, hold, after) is not none { continue }
    site = site_of(hold)
    steps.push(if after.holds.has(hold.name) { :lift(site) } else { :strip(site) })
  }
}

fn unmount_panels(before: Wall, after: Wall, edit steps: List<Step>) {
  for name, named in before.panels {
    if after.panels.get(name)?.panel != named.panel { steps.push(:unmount(name)) }
  }
}

fn mount_panels(before: Wall, after: Wall, edit steps: List<Step>) {
  for name, named in after.panels {
    if before.panels.get(name)?.panel != named.panel { steps.push(:mount(name, named.panel)) }
  }
}

// Adds the steps that one of the new wall's holds needs, once the panels are in place.
fn finish_hold(before: Wall, after: Wall, hold: Hold, edit steps: List<Step>) {
  earlier = staying(after, hold, before) else {
    steps.push(:set(site_of(hold), hold.facing, hold.routes))
    return
  }

  if sketched_direction(before, earlier) != sketched_direction(after, hold) {
    steps.push(:turn(site_of(hold), hold.facing))
  }

  if earlier.routes != hold.routes {
    added = hold.routes.difference(earlier.routes)
    dropped = earlier.routes.difference(hold.routes)
    steps.push(:tag(site_of(hold), added, dropped))
  }
}

pub fn plan(before: Wall, after: Wall) -> List<Step> {
  var steps = List<Step>()
  take_holds_down(before, after, edit steps)
  unmount_panels(before, after, edit steps)
  mount_panels(before, after, edit steps)
  for hold in after.listed_holds() { finish_hold(before, after, hold, edit steps) }
  steps
}
