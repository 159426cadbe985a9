// Tests that whatever is accepted survives the trip to the other format and back.
import ./grid_format
import ./helpers { gym_grids, gym_list, to_grids, to_list }
import ./lines { Mistake }
import ./list_format
import ./wall

// Returns the text with each byte in turn dropped, or swapped for one that means something.
fn typos(text: [u8]) -> List<List<u8>> {
  var damaged = List<List<u8>>()
  for at in 0..text.size {
    for typed in ["", " ", "\n", "#", ":", ",", ".", "-", "0", "9", "W"] {
      damaged.push(concat([text[..at], typed, text[at + 1..]]))
    }
  }

  damaged
}

// Lines are left out, since a round trip changes them.
fn contents(read: wall.Wall) -> (List<wall.NamedPanel>, Map<Text, wall.Hold>) {
  panels = read.panels.map((_, named) => wall.NamedPanel { ..named, line: 0 })
  (panels, Map.of(read.holds.values(), hold => (hold.name, wall.Hold { ..hold, line: 0 })))
}

test "grids with a typo are refused, or else survive the round trip" {
  for damaged in typos(gym_grids) {
    before = grid_format.read(damaged) catch Mistake(_) { continue }
    after = grid_format.read(to_grids(to_list(damaged.utf8_lossy())))
    expect contents(after) == contents(before)
  }
}

test "a list with a typo is refused, or else survives the round trip" {
  for damaged in typos(gym_list) {
    before = list_format.read(damaged) catch Mistake(_) { continue }
    after = list_format.read(to_list(to_grids(damaged.utf8_lossy())))
    expect contents(after) == contents(before)
  }
}
