import ./geometry { Bolt }
import ./helpers { grids_text, outcome, to_list }

fn error_of(input: Str) -> Text { outcome(() => to_list(input)) }

test "a turned panel turns its holds" {
  jug = read("panel a at 10,20 size 3x2 turned 270\n. . jug:NE:red\n. . .").holds["jug"]
  expect jug.bolt == Bolt { x: 10, y: 22 }
  expect jug.facing == :north_west
}

test "sketches of one panel are merged, and its columns line up" {
  input = """
    panel slab at 0,0 size 3x2 turned 90  # the red route
    jug:N:red . .
    . . 岩:W:red
    panel slab at 0,0 size 3x2 turned 90  # the blue route
    jug:N:blue . .
    岩岩:SE . .
    panel bare at 5,5 size 1x1
    .
    """
  expect grids_text(read(input)) == """
    panel slab at 0,0 size 3x2 turned 90
    jug:N:blue,red  .  .
    岩岩:SE         .  岩:W:red

    panel bare at 5,5 size 1x1 turned 0
    .

    """
}

test "names may look like the format's own words" {
  input = "panel panel at 0,0 size 2x1 turned 0\npanel:N:.  .:S:panel\n"
  expect grids_text(read(input)) == input
}

test "a clash between two sketches points to the later row" {
  first = "panel a at 0,0 size 2x1\njug:N:red .\npanel a at 0,0 size 2x1\n"
  expect error_of(first + "crimp:N:blue .")
    == "4: hold 'crimp' claims the bolt at 0,0, which 'jug' has (line 2)"
  expect error_of(first + ". jug:N:blue") == "4: hold 'jug' is at 1,0 here, but at 0,0 on line 2"
}

test "blank lines and comments count in the number of a clash's line" {
  header = "panel a at 0,0 size 3x1\n"
  expect error_of("{header}jug:N:red . .\n\n# blue\n{header}crimp:N:blue . .\n")
    == "6: hold 'crimp' claims the bolt at 0,0, which 'jug' has (line 2)"
}

test "a blank in a name doesn't turn one shared hold into two" {
  header = "panel a at 0,0 size 2x1\n"
  expect error_of(header + "jug:N:red .\n" + header + ". jug\u{2800}:N:blue")
    == "4: the hold name 'jug\u{2800}' can't contain U+2800"
}

test "a sketch has to be exactly its panel's size" {
  header = "panel a at 0,0 size 2x2\n"
  expect error_of(header + ". .\n.") == "3: a row of panel 'a' needs 2 cells, but has 1"
  expect error_of(header + ". . .") == "2: a row of panel 'a' needs 2 cells, but has 3"
  expect error_of(header + ". .") == "1: panel 'a' needs 2 rows, but has 1"
  expect error_of(header + header + ". .\n. .") == "1: panel 'a' needs 2 rows, but has 0"
  expect error_of(header + ". .\n. .\n. .")
    == "4: expected a panel line, since panel 'a' has only 2 rows"
  expect error_of(". .") == "1: expected a panel line before the first row"
}

test "a cell that can't be read says what was expected" {
  header = "panel a at 0,0 size 1x1\n"
  expect error_of(header + "jug") == "2: expected '.' or HOLD:DIRECTION[:ROUTES], but found 'jug'"
  expect error_of(header + "a:N:b:c")
    == "2: expected '.' or HOLD:DIRECTION[:ROUTES], but found 'a:N:b:c'"
  expect error_of(header + ":N") == "2: a hold's name is missing"
  expect error_of(header + "jug:N:") == "2: a route's name is missing"
}
