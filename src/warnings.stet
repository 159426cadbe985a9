// Finds what a crew has to be told about one route's steps. FORMATS.md defines the warnings.
import unicode
import ./reset { Step }
import ./syntax
import ./wall { Wall }

pub type Warning = | affects(hold_name: Text, routes: Set<Text>)

pub fn Warning.message(self) -> Text {
  match self {
    :affects(name, routes) => "taking down {name} affects {syntax.routes_text(routes)}"
  }
}

// `steps` are the plan for the route, and `route` is its name as it was typed.
pub fn find(before: Wall, route: Str, steps: [Step]) -> List<Warning> {
  own_route = unicode.nfc(route)
  var found = List<Warning>()
  for step in steps {
    :strip(site) | :lift(site) = step else continue
    others = before.holds[site.name].routes.filter(other => other != own_route)
    if not others.is_empty() { found.push(:affects(site.name, others)) }
  }

  found
}
