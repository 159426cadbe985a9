import ./helpers { list_text, outcome, to_grids }

// Returns the mistake in a line that follows a panel and a hold, and so is line 3.
fn error_on_line_3(line: Str) -> Text {
  earlier = "panel slab at 0,0 size 3x2 turned 90\nhold jug on slab at 1,2 facing N\n"
  outcome(() => to_grids(earlier + line))
}

test "a list is merged, grouped by panel and sorted" {
  input = """
    panel slab at 0,0 size 3x2
    panel roof at -2,0 size 2x2 turned 180  # left of the slab
    panel bare at 9,9 size 1x1
    hold d on roof at -1,0 facing SW
    hold c on slab at 0,0 facing E routes red
    hold b on slab at 2,1 facing S
    hold a on slab at 1,1 facing N routes red
    hold a on slab at 1,1 facing N routes blue
    """
  expect list_text(read(input)) == """
    panel slab at 0,0 size 3x2 turned 0
    hold a on slab at 1,1 facing N routes blue,red
    hold b on slab at 2,1 facing S
    hold c on slab at 0,0 facing E routes red

    panel roof at -2,0 size 2x2 turned 180
    hold d on roof at -1,0 facing SW

    panel bare at 9,9 size 1x1 turned 0

    """
}

test "a turned panel, a bare one and a hold that's given twice are drawn" {
  input = """
    panel c at -1,2 size 3x2 turned 270
    panel bare at +007,0 size 02x1
    hold pinch on c at 0,4 facing NE
    hold jug on c at -1,2 facing W routes red
    hold jug on c at -1,2 facing W routes blue
    """
  expect to_grids(input) == """
    panel c at -1,2 size 3x2 turned 270
    jug:N:blue,red  .  .
    .               .  pinch:SE

    panel bare at 7,0 size 2x1 turned 0
    .  .

    """
}

test "an empty list is an empty wall" { expect list_text(read("# nothing yet\n")) == "" }

test "a clash points to its line, and names the earlier one" {
  expect error_on_line_3("hold crimp on slab at 1,2 facing N")
    == "3: hold 'crimp' claims the bolt at 1,2, which 'jug' has (line 2)"
  expect error_on_line_3("hold jug on slab at 0,0 facing N")
    == "3: hold 'jug' is at 0,0 here, but at 1,2 on line 2"
  expect error_on_line_3("hold jug on slab at 1,2 facing SE")
    == "3: hold 'jug' faces SE on the wall here, but N on line 2"
  expect error_on_line_3("panel slab at 0,0 size 3x2")
    == "3: panel 'slab' has other details on line 1"
  expect error_on_line_3("panel roof at 1,2 size 5x5")
    == "3: panel 'roof' overlaps panel 'slab' (line 1), which covers 0,0 to 1,2"
}

test "a panel is in the way of others as it's mounted, and not as it's sketched" {
  input = "panel a at 0,0 size 3x1 turned 90\npanel b at 1,0 size 1x1\npanel c at 0,2 size 1x1\n"
  expect outcome(() => to_grids(input))
    == "3: panel 'c' overlaps panel 'a' (line 1), which covers 0,0 to 0,2"
}

test "a hold has to be on its panel, as that's mounted" {
  expect error_on_line_3("hold crimp on slab at 2,1 facing N")
    == "3: hold 'crimp' at 2,1 is outside panel 'slab' (line 1), which covers 0,0 to 1,2"
  expect error_on_line_3("hold crimp on roof at 0,0 facing N")
    == "3: hold 'crimp' is on panel 'roof', which no earlier line defines"
}

test "a mistyped size is refused before it can be drawn" {
  expect error_on_line_3("panel a at 9,9 size 8x1200000000000")
    == "3: the size '8x1200000000000' needs numbers from 1 to 1000"
}

test "a line that can't be read says what was expected" {
  expect error_on_line_3("hold crimp on slab at 0,0 facing N routes red blue")
    == "3: expected 'hold NAME on PANEL at X,Y facing DIRECTION [routes ROUTES]'"
  expect error_on_line_3("hold crimp on slab at 0,0 facing up")
    == "3: expected a direction (N NE E SE S SW W NW), but found 'up'"
  expect error_on_line_3(". . .") == "3: expected a line that begins with 'panel' or 'hold'"
}
