// Writes the steps of a reset, which FORMATS.md defines.
import ./reset { Site, Step }
import ./syntax

fn site_text(site: Site) -> Text {
  "{site.name} on {site.panel_name} at {syntax.bolt_text(site.bolt)}"
}

fn step_text(step: Step) -> Text {
  match step {
    :strip(site) => "strip {site_text(site)}"
    :lift(site) => "lift {site_text(site)}"
    :unmount(name) => "unmount {name}"
    :mount(name, panel) => "mount {name} {syntax.details_text(panel)}"
    :set(site, facing, routes) =>
      "set {site_text(site)} facing {facing.label}{routes_part("routes", routes)}"
    :turn(site, facing) => "turn {site_text(site)} facing {facing.label}"
    :tag(site, added, dropped) =>
      "tag {site_text(site)}{routes_part("add", added)}{routes_part("drop", dropped)}"
  }
}

fn routes_part(keyword: Str, routes: Set<Text>) -> Text {
  if routes.is_empty() { "" } else { " {keyword} {syntax.routes_text(routes)}" }
}

fn write_step<E>(step: Step, add: fn([u8]) fails E) { add("{step_text(step)}\n") }

pub fn write<E>(steps: [Step], add: fn([u8]) fails E) {
  // Each step is written once, in order.
  claim before write_step(step, _) { steps.get(write_step.calls.size) == step }
  claim if succeeds { write_step.calls.size == steps.size }

  for step in steps { write_step(step, add) }
}
