fn square(name: Str, x: geometry.Coordinate, line: Int) -> NamedPanel {
  NamedPanel { name, panel: Panel { x, y: 0, columns: 2, rows: 2, turn: :upright }, line }
}

fn jug(routes: List<Text>, line: Int) -> Hold {
  bolt = Bolt { x: 1, y: 1 }
  Hold { name: "jug", panel_name: "slab", bolt, facing: :north, routes: Set.of(routes), line }
}

fn slab_with_jug() -> Wall {
  var wall = Wall()
  wall.add_panel(square("slab", 0, 1))
  wall.add_hold(jug(["red"], 2))
  wall
}

test "a hold that's given twice stays one hold, on both routes" {
  var wall = slab_with_jug()
  wall.add_hold(jug(["blue"], 3))
  expect wall.holds.values() == [jug(["red", "blue"], 2)]
}

test "a hold that's refused names what's in the way" {
  var wall = slab_with_jug()
  again = jug([], 3)
  expect wall.add_hold(Hold { ..again, name: "crimp" }) fails :bolt_taken(Hold { line: 2, .. })
  expect wall.add_hold(Hold { ..again, bolt: Bolt { x: 0, y: 0 } }) fails :on_another_bolt(Hold {
    line: 2,
    ..,
  })

  expect wall.add_hold(Hold { ..again, facing: :east }) fails :faces_another_way(Hold {
    line: 2,
    ..,
  })

  expect wall.add_hold(Hold { ..again, bolt: Bolt { x: 2, y: 0 } }) fails :off_panel(_)
  expect wall.add_hold(Hold { ..again, panel_name: "roof" }) fails :unknown_panel
}

test "a panel may be repeated or touched, but not changed or overlapped" {
  var wall = slab_with_jug()
  wall.add_panel(square("slab", 0, 3))
  wall.add_panel(square("roof", 2, 4))
  expect wall.add_panel(square("slab", 9, 5)) fails :redefined(NamedPanel { line: 1, .. })
  expect wall.add_panel(square("cave", 3, 5)) fails :overlaps(NamedPanel { line: 4, .. })
  expect wall.panels.keys() == ["slab", "roof"]
}
