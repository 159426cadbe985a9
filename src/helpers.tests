// What the tests of several subjects share.
import ./grid_format
import ./lines { Mistake }
import ./list_format
import ./reset { Step }
import ./step_format
import ./wall { Wall }

pub const gym_grids: Str = embed "../examples/gym.grids"
pub const gym_list: Str = embed "../examples/gym.list"
pub const next_week: Str = embed "../examples/next_week.grids"

// Gathers all that a writer passes on.
fn written(write: fn(fn([u8]))) -> Text {
  var output = List<u8>()
  write(piece => output.extend(piece))
  output.utf8_lossy()
}

pub fn grids_text(wall: Wall) -> Text { written(add => grid_format.write(wall, add)) }

pub fn list_text(wall: Wall) -> Text { written(add => list_format.write(wall, add)) }

// The last step has no line ending, so that this can be compared with a multi-line string.
pub fn steps_text(steps: [Step]) -> Text {
  written(add => step_format.write(steps, add)).trim_suffix("\n")
}

pub fn to_list(grids: Str) -> Text { list_text(grid_format.read(grids)) }

pub fn to_grids(list: Str) -> Text { grids_text(list_format.read(list)) }

// Returns the text that's made, or else the mistake, as "LINE: MESSAGE".
pub fn outcome(make: fn() -> Text fails Mistake) -> Text {
  make() catch e { "{e.line}: {e.message}" }
}

pub fn without_padding(text: Str) -> List<Text> {
  text.lines().map(line => line.words().list().join(" "))
}

// The models have their own directions and turns, so that they use none of the program's geometry.
pub const compass: List<Text> = ["N", "NE", "E", "SE", "S", "SW", "W", "NW"]

pub type UpToThree = Int where 0 <= it <= 3
pub type Heading = Int where 0 <= it <= 7
