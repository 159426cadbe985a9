// Finds what a crew has to be told about one route's steps. FORMATS.md defines the warnings.
import ./reset { Step }
import ./route_name { RouteName }
import ./syntax
import ./wall { Wall }

pub type Warning = affects(hold_name: Text, routes: Set<Text>) | left_down(hold_name: Text)

pub fn Warning.message(self) -> Text {
  match self {
    :affects(name, routes) => "taking down {name} affects {syntax.routes_text(routes)}"
    :left_down(name) => "only a full reset sets {name} again"
  }
}

spec fn takes_down(steps: [Step], name: Text) -> Bool {
  any step in steps { step is :strip(site) | :lift(site) and site.name == name }
}

spec fn lifts(steps: [Step], name: Text) -> Bool {
  any step in steps { step is :lift(site) and site.name == name }
}

spec fn sets(steps: [Step], name: Text) -> Bool {
  any step in steps { step is :set(site, _, _) and site.name == name }
}

spec fn is_on_no_route(wall: Wall, name: Text) -> Bool {
  if wall.holds.get(name) is some(hold) { hold.routes.is_empty() } else { true }
}

spec fn says_affected(found: [Warning], name: Text, route: Text) -> Bool {
  any warning in found {
    warning is :affects(hold, routes) and hold == name and routes.has(route)
  }
}

spec fn says_left_down(found: [Warning], name: Text) -> Bool {
  any warning in found { warning is :left_down(hold) and hold == name }
}

// Returns the names of the holds that the steps set.
fn holds_set_by(steps: [Step]) -> Set<Text> {
  claim every name: Text { result.has(name) == sets(steps, name) }

  var names = Set<Text>()
  for step in steps {
    if step is :set(site, _, _) { names.put(site.name) }
  }

  names
}

// `steps` are the plan for the route.
pub fn find(before: Wall, after: Wall, route: RouteName, steps: [Step]) -> List<Warning> {
  // Just the other routes that have a hold in the old wall are named when that hold comes down.
  claim every name: Text, other: Text {
    says_affected(result, name, other)
      == (takes_down(steps, name) and before.is_on_route(name, other) and other != route.normalized)
  }

  // Just the holds that are left at hand, with no route in the new wall, wait for a full reset.
  claim every name: Text {
    says_left_down(result, name)
      == (lifts(steps, name) and not sets(steps, name) and is_on_no_route(after, name))
  }

  set_holds = holds_set_by(steps)
  var found = List<Warning>()
  for at, step in steps {
    invariant every name: Text {
      says_left_down(found, name)
        == (lifts(steps[..at], name) and not set_holds.has(name) and is_on_no_route(after, name))
    }

    :strip(site) | :lift(site) = step else continue
    others = before.holds[site.name].routes.filter(other => other != route.normalized)
    if not others.is_empty() { found.push(:affects(site.name, others)) }
    if step is :lift(_)
        and not set_holds.has(site.name)
        and after.holds[site.name].routes.is_empty() {
      found.push(:left_down(site.name))
    }
  }

  found
}
