// Finds what a crew has to be told about one route's steps. FORMATS.md defines the warnings.
import unicode
import ./reset { Step }
import ./syntax
import ./wall { Wall }

pub type Warning = affects(hold_name: Text, routes: Set<Text>) | left_down(hold_name: Text)

pub fn Warning.message(self) -> Text {
  match self {
    :affects(name, routes) => "taking down {name} affects {syntax.routes_text(routes)}"
    :left_down(name) => "only a full reset sets {name} again"
  }
}

// Returns the names of the holds that the steps set.
fn holds_set_by(steps: [Step]) -> Set<Text> {
  var names = Set<Text>()
  for step in steps {
    if step is :set(site, _, _) { names.put(site.name) }
  }

  names
}

// `steps` are the plan for the route, and `route` is its name as it was typed.
pub fn find(before: Wall, after: Wall, route: Str, steps: [Step]) -> List<Warning> {
  own_route = unicode.nfc(route)
  set_holds = holds_set_by(steps)
  var found = List<Warning>()
  for step in steps {
    :strip(site) | :lift(site) = step else continue
    others = before.holds[site.name].routes.filter(other => other != own_route)
    if not others.is_empty() { found.push(:affects(site.name, others)) }
    if step is :lift(_)
        and not set_holds.has(site.name)
        and after.holds[site.name].routes.is_empty() {
      found.push(:left_down(site.name))
    }
  }

  found
}
