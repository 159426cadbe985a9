// Why a route's steps can be done without the rest. The proof follows the full plan a step at a
// time, and compares the wall that it has made so far with the one that the needed steps have made.
part of route_reset

// Says that both lists of steps leave the hold bolted on in the same way, and on the same routes.
spec fn is_alike(before: Wall, first: [Step], second: [Step], name: Text) -> Bool {
  fixing_after(before, first, name) == fixing_after(before, second, name) and every route: Text {
    is_on_route_after(before, first, name, route) == is_on_route_after(before, second, name, route)
  }
}

spec fn is_in_the_way(before: Wall, steps: [Step], own: Set<Text>, name: Text) -> Bool {
  before.holds.get(name) is some(hold) and any step in steps {
    step is :set(site, _, _) and own.has(site.name) and site.bolt == hold.bolt
  }
}

// `done` is the part of `full` that's been looked at, and `still_in_the_way` has the holds in the
// way that it hasn't taken down yet.
spec fn keeps_up(
  before: Wall,
  full: [Step],
  own: Set<Text>,
  done: [Step],
  needed: [Step],
  still_in_the_way: Set<Text>,
) -> Bool {
  has_panels_of(before, done, before)
    and has_panels_of(before, needed, before)
    and every name: Text {
      if own.has(name) {
        is_alike(before, done, needed, name)
      } else if still_in_the_way.has(name) {
        is_in_the_way(before, full, own, name)
          and is_untouched(before, needed, name)
          and fixing_after(before, done, name)?.hole == fixing_in(before, name)?.hole
      } else if is_in_the_way(before, full, own, name) {
        is_down(before, needed, name)
      } else {
        is_untouched(before, needed, name)
      }
    }
}

proof fn each_may_be_done(before: Wall, after: Wall, steps: [Step]) {
  require may_do_in_order(before, after, steps)
  claim every at in 0..steps.size { may_do(before, after, steps[..at], steps[at]) }

  if steps.size > 0 { each_may_be_done(before, after, steps[..steps.size - 1]) }
}

// A step of the full plan that the route needs can be done next, without those that were left out.
proof fn a_needed_step_may_be_done(
  before: Wall,
  after: Wall,
  full: [Step],
  own: Set<Text>,
  at: Int,
  needed: [Step],
  still_in_the_way: Set<Text>,
) {
  require 0 <= at < full.size, may_do(before, after, full[..at], full[at])
  require keeps_up(before, full, own, full[..at], needed, still_in_the_way)
  claim if full[at].hold_name() is some(name)
      and (own.has(name) or (full[at] is :strip(_) | :lift(_) and still_in_the_way.has(name))) {
    may_do(before, after, needed, full[at])
  }
}

proof fn a_hold_that_is_down_has_no_route(before: Wall, after: Wall, steps: [Step]) {
  require may_do_in_order(before, after, steps)
  claim every name: Text {
    if fixing_after(before, steps, name) is none { is_down(before, steps, name) }
  }

  if steps.size > 0 {
    a_hold_that_is_down_has_no_route(before, after, steps[..steps.size - 1])
  }
}

proof fn the_route_is_finished(
  before: Wall,
  after: Wall,
  route: Text,
  full: [Step],
  needed: [Step],
) {
  require may_do_in_order(before, after, full), gym.ends_in(before, full, after)
  require has_panels_of(before, full, before), has_panels_of(before, needed, before)
  require every name: Text {
    if is_own(before, after, route, name) {
      is_alike(before, full, needed, name)
    } else {
      is_untouched(before, needed, name) or is_down(before, needed, name)
    }
  }

  claim gym.ends_with_route(before, needed, after, route)

  a_hold_that_is_down_has_no_route(before, after, full)
}
