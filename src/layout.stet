// Reads a layout that may be in either format.
import ./grid_format
import ./lines
import ./list_format
import ./wall { Wall }

pub type Format = grids | list

// Goes by the first line that has words and isn't a panel line.
fn format_of(input: [u8]) -> Format {
  word = lines.find_first_word(input, word => word != "panel") else return :list
  if word == "hold" { :list } else { :grids }
}

pub fn read(input: [u8]) -> Wall {
  // The wall is one that a conversion would have read from the same input.
  claim if succeeds {
    (last grid_format.read(input) returned wall and identical(wall, result))
      or (last list_format.read(input) returned wall and identical(wall, result))
  }

  match format_of(input) {
    :grids => grid_format.read(input)
    :list => list_format.read(input)
  }
}
