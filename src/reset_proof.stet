// Why a full plan can be done, and gives the new wall. The proof follows the plan a stage at a
// time, and these say what's true between the stages.
part of reset

// Says that the hold is untouched if it stays, and otherwise is down.
spec fn is_cleared(before: Wall, after: Wall, steps: [Step], name: Text) -> Bool {
  if stays(before, after, name) {
    is_untouched(before, steps, name)
  } else {
    fixing_after(before, steps, name) is none
  }
}

// Says that a panel is mounted only if both walls have it, with the same details.
spec fn is_panel_cleared(before: Wall, after: Wall, steps: [Step], name: Text) -> Bool {
  panel = panel_in(before, name)
  panel_after(before, steps, name) == if panel == panel_in(after, name) { panel } else { none }
}

// Says that each hold that's up is in the hole that the new wall has it in.
spec fn are_holes_final(before: Wall, after: Wall, steps: [Step]) -> Bool {
  every name: Text {
    if fixing_after(before, steps, name) is some(fixing) {
      fixing_in(after, name)?.hole == fixing.hole
    }
  }
}

spec fn changes_only(before: Wall, earlier: [Step], later: [Step], changed: Text) -> Bool {
  (every name: Text {
    name == changed or fixing_after(before, later, name) == fixing_after(before, earlier, name)
  })
    and every name: Text, route: Text {
      name == changed
        or is_on_route_after(before, later, name, route)
          == is_on_route_after(before, earlier, name, route)
    }
}
