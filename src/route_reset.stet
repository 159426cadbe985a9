// Picks the work for one route out of a full reset. FORMATS.md says which steps that is.
import unicode
import ./reset { Step }
import ./wall { Wall }

pub type Refusal = unknown_route(Text) | moves_panel(Text)

pub fn Refusal.message(self) -> Text {
  match self {
    :unknown_route(name) => "no hold in OLD or NEW has the route '{name}'"
    :moves_panel(name) => "panel '{name}' is unmounted or mounted, which takes a full reset"
  }
}

// Returns the names of the holds that have the route in either wall.
fn holds_on(before: Wall, after: Wall, route: Str) -> Set<Text> {
  var names = Set<Text>()
  for name, hold in before.holds {
    if hold.routes.has(route) { names.put(name) }
  }

  for name, hold in after.holds {
    if hold.routes.has(route) { names.put(name) }
  }

  names
}

fn refuse_panel_work(steps: [Step]) {
  for step in steps {
    if step is :unmount(name) | :mount(name, _) { fail Refusal.moves_panel(name) }
  }
}

// Returns the names of the old wall's holds that are on a bolt where one of `own` is set.
fn holds_in_the_way(before: Wall, steps: [Step], own: Set<Text>) -> Set<Text> {
  var names = Set<Text>()
  for step in steps {
    :set(site, _, _) = step else continue
    if own.has(site.name) and before.hold_at(site.bolt) is some(hold) { names.put(hold.name) }
  }

  names
}

// `own` has the names of the route's holds.
fn needed_steps(before: Wall, take steps: List<Step>, own: Set<Text>) -> List<Step> {
  var in_the_way = holds_in_the_way(before, steps, own), needed = List<Step>()
  for step in take steps {
    name = step.hold_name() else continue
    if own.has(name) or (step is :strip(_) | :lift(_) and in_the_way.swap_remove(name)) {
      needed.push(step)
    }
  }

  needed
}

// `route` is the name as it was typed.
pub fn plan(before: Wall, after: Wall, route: Str) -> List<Step> {
  own = holds_on(before, after, unicode.nfc(route))
  if own.is_empty() { fail Refusal.unknown_route(route) }

  steps = reset.plan(before, after)
  refuse_panel_work(steps)
  needed_steps(before, steps, own)
}
