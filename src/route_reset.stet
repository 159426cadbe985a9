// Picks the work for one route out of a full reset. FORMATS.md says which steps that is.
part route_reset_proof

import ./gym {
  fixing_after, fixing_in, has_panels_of, is_down, is_on_route_after, is_untouched, may_do,
  may_do_in_order,
}
import ./reset { Step }
import ./route_name { RouteName }
import ./wall { Wall }

pub type Refusal = unknown_route(Text) | moves_panel(Text)

pub fn Refusal.message(self) -> Text {
  match self {
    :unknown_route(name) => "no hold in OLD or NEW has the route '{name}'"
    :moves_panel(name) => "panel '{name}' is unmounted or mounted, which takes a full reset"
  }
}

spec fn is_own(before: Wall, after: Wall, route: Text, name: Text) -> Bool {
  before.is_on_route(name, route) or after.is_on_route(name, route)
}

// Returns the names of the holds that have the route in either wall.
fn holds_on(before: Wall, after: Wall, route: Text) -> Set<Text> {
  claim every name: Text { result.has(name) == is_own(before, after, route, name) }

  var names = Set<Text>()
  for name, hold in before.holds {
    invariant every other: Text {
      names.has(other) == (before.is_on_route(other, route) and not _rest.has(other))
    }

    if hold.routes.has(route) { names.put(name) }
  }

  for name, hold in after.holds {
    invariant every other: Text {
      names.has(other)
        == (before.is_on_route(other, route)
          or (after.is_on_route(other, route) and not _rest.has(other)))
    }

    if hold.routes.has(route) { names.put(name) }
  }

  names
}

spec fn is_panel_work(step: Step) -> Bool { step is :unmount(_) | :mount(_, _) }

spec fn is_first_panel(steps: [Step], name: Text) -> Bool {
  steps.first_where(step => is_panel_work(step)) is some(:unmount(first) | :mount(first, _))
    and first == name
}

fn refuse_panel_work(steps: [Step]) {
  claim succeeds == every step in steps { not is_panel_work(step) }
  claim if fails refusal {
    refusal is :moves_panel(name) and is_first_panel(steps, name)
  }

  for step in steps {
    if step is :unmount(name) | :mount(name, _) { fail Refusal.moves_panel(name) }
  }
}

// Returns the names of the old wall's holds that are on a bolt where one of `own` is set.
fn holds_in_the_way(before: Wall, steps: [Step], own: Set<Text>) -> Set<Text> {
  claim every name: Text { result.has(name) == is_in_the_way(before, steps, own, name) }

  var names = Set<Text>()
  for step in steps {
    :set(site, _, _) = step else continue
    if own.has(site.name) and before.hold_at(site.bolt) is some(hold) { names.put(hold.name) }
  }

  names
}

// Says that one of the steps sets a hold on the bolt that this one had.
spec fn is_replaced(before: Wall, steps: [Step], name: Text) -> Bool {
  before.holds.get(name) is some(hold)
    and any step in steps { step is :set(site, _, _) and site.bolt == hold.bolt }
}

spec fn steps_of(holds: Set<Text>, steps: [Step]) -> [Step] {
  steps.filter(step => step.hold_name() is some(name) and holds.has(name))
}

// `own` has the names of the route's holds. `after` is only for the claims.
fn needed_steps(before: Wall, after: Wall, take steps: List<Step>, own: Set<Text>) -> List<Step> {
  proved require may_do_in_order(before, after, steps)
  proved require every step in steps { not is_panel_work(step) }
  claim may_do_in_order(before, after, result) and has_panels_of(before, result, before)
  claim has_panels_of(before, old steps, before)
  claim steps_of(own, result) == steps_of(own, old steps)
  claim every name: Text {
    if own.has(name) {
      is_alike(before, old steps, result, name)
    } else {
      is_untouched(before, result, name)
        or (is_down(before, result, name) and is_replaced(before, result, name))
    }
  }

  var still_in_the_way = holds_in_the_way(before, steps, own), needed = List<Step>()
  spec full = steps
  proof each_may_be_done(before, after, full)
  for at, step in take steps {
    invariant may_do_in_order(before, after, needed)
    invariant keeps_up(before, full, own, full[..at], needed, still_in_the_way)
    invariant steps_of(own, needed) == steps_of(own, full[..at])
    invariant every i in 0..at {
      if full[i] is :set(site, _, _) and own.has(site.name) { needed.has(full[i]) }
    }

    proof a_needed_step_may_be_done(before, after, full, own, at, needed, still_in_the_way)
    name = step.hold_name() else continue
    if own.has(name) {
      needed.push(step)
    } else if step is :strip(_) | :lift(_) and still_in_the_way.has(name) {
      // A hold that's in the way comes down just once. No full plan takes one down twice, but its
      // claims don't say so, and so the proof relies on this removal.
      still_in_the_way.swap_remove(name)
      needed.push(step)
    }
  }

  needed
}

pub fn plan(before: Wall, after: Wall, route: RouteName) -> List<Step> {
  spec wanted = route.normalized
  spec full = reset.plan(before, after)

  // The steps give the route just what the new wall does.
  claim if succeeds { gym.ends_with_route(before, result, after, wanted) }

  // Each can be done when it's reached, and none takes down a hold that stays.
  claim if succeeds { may_do_in_order(before, after, result) }

  // The rest of the wall waits, apart from a hold that comes off a bolt where another is set.
  claim if succeeds {
    has_panels_of(before, result, before) and every name: Text {
      is_own(before, after, wanted, name)
        or is_untouched(before, result, name)
        or (is_down(before, result, name) and is_replaced(before, result, name))
    }
  }

  // The route's holds get the very steps that the full plan gives them, in the same order.
  claim if succeeds {
    steps_of(holds_on(before, after, wanted), result)
      == steps_of(holds_on(before, after, wanted), full)
  }

  // An unknown route is refused, and otherwise only a plan that has work on a panel.
  claim if any name: Text { is_own(before, after, wanted, name) } {
    if any step in full { is_panel_work(step) } {
      fails :moves_panel(name) and is_first_panel(full, name)
    } else {
      succeeds
    }
  } else {
    fails :unknown_route(name) and name == route.typed
  }

  own = holds_on(before, after, route.normalized)
  if own.is_empty() { fail Refusal.unknown_route(route.typed) }

  steps = reset.plan(before, after)
  refuse_panel_work(steps)
  needed = needed_steps(before, after, steps, own)
  proof the_route_is_finished(before, after, wanted, full, needed)
  needed
}
