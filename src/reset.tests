import ./helpers { steps_text }
import ./layout

fn planned(before: Str, after: Str) -> Text {
  steps_text(plan(layout.read(before), layout.read(after)))
}

test "a hold that stays is only turned or tagged" {
  before = """
    panel slab at 0,0 size 3x2
    .  jug1:N:blue,red  edge1:W:blue
    crimp1:E:red  foot1:S:red  pinch1:N:blue
    """
  after = """
    # red comes down, and green goes up
    panel slab at 0,0 size 3x2
    sloper1:NE:green  jug1:N:blue  edge1:NW:green,blue
    crimp2:S  foot1:S:green  pinch1:N:blue
    """
  expect planned(before, after) == """
    strip crimp1 on slab at 0,0
    set sloper1 on slab at 0,1 facing NE routes green
    tag jug1 on slab at 1,1 drop red
    turn edge1 on slab at 2,1 facing NW
    tag edge1 on slab at 2,1 add green
    set crimp2 on slab at 0,0 facing S
    tag foot1 on slab at 1,0 add green drop red
    """
}

test "holds that swap bolts are both lifted before either is set" {
  before = """
    panel a at -1,5 size 3x1
    hold z on a at 1,5 facing W routes red
    hold y on a at 0,5 facing S
    hold x on a at -1,5 facing N routes red,blue
    """
  after = """
    panel a at -1,5 size 3x1
    z:W:red . x:N:blue,6a+
    """
  expect planned(before, after) == """
    lift x on a at -1,5
    strip y on a at 0,5
    lift z on a at 1,5
    set z on a at -1,5 facing W routes red
    set x on a at 1,5 facing N routes 6a+,blue
    """
}

test "a hold stays by its cell in the sketch, and not by its bolt on the wall" {
  before = """
    panel p at 0,0 size 2x2
    rides:N:red  spun:N:red
    .  same:S:blue
    """
  after = """
    panel p at 0,0 size 2x2 turned 90
    hold rides on p at 1,1 facing E routes red
    hold spun on p at 1,0 facing N routes red
    hold same on p at 0,1 facing S routes blue
    """
  expect planned(before, after) == """
    lift same on p at 1,0
    unmount p
    mount p at 0,0 size 2x2 turned 90
    set same on p at 0,1 facing S routes blue
    turn spun on p at 1,0 facing N
    """
}

test "holds ride with a panel that's moved, but not with one that's resized" {
  before = """
    panel a at 0,0 size 2x1
    h1:N:red .
    panel b at 2,0 size 2x1
    . h2:E:red
    panel c at 0,1 size 1x1
    h3:S
    panel d at 9,9 size 1x1
    h4:W
    panel e at 20,0 size 1x1
    h5:N
    """
  after = """
    panel e at 20,0 size 1x1
    h5:N
    panel c at 0,1 size 2x1
    h3:S .
    panel b at 0,0 size 2x1 turned 180
    . h2:E
    panel a at 2,0 size 2x1
    h1:N:red .
    """
  expect planned(before, after) == """
    lift h3 on c at 0,1
    strip h4 on d at 9,9
    unmount a
    unmount b
    unmount c
    unmount d
    mount c at 0,1 size 2x1 turned 0
    mount b at 0,0 size 2x1 turned 180
    mount a at 2,0 size 2x1 turned 0
    set h3 on c at 0,1 facing S
    tag h2 on b at 0,0 drop red
    """
}

test "the same wall in another form needs no work" {
  before = """
    panel corner at 3,0 size 3x2 turned 90
    hold:N:red . .
    . . sloper1:SW
    panel bare at 0,0 size 1x1
    .
    panel corner at 3,0 size 3x2 turned 90
    hold:N:blue . .
    . . .
    """
  after = """
    panel bare at 0,0 size 1x1
    panel corner at 3,0 size 3x2 turned 90
    # holds
    hold sloper1 on corner at 3,0 facing NW
    hold hold on corner at 4,2 facing E routes red,blue
    """
  expect planned(before, after) == ""
}

test "a bare wall gets its panels and then its holds" {
  before = ""
  after = """
    panel a at 4,0 size 2x1 turned 270
    low:N:red high:E
    """
  expect planned(before, after) == """
    mount a at 4,0 size 2x1 turned 270
    set high on a at 4,1 facing N
    set low on a at 4,0 facing W routes red
    """
}

test "a hold is lifted if another panel takes the place of its own" {
  before = "panel a at 0,0 size 2x1\njug:N ."
  lifted = "lift jug on a at 0,0\nunmount a\n"
  expect planned(before, "panel b at 0,0 size 2x1\njug:N .")
    == "{lifted}mount b at 0,0 size 2x1 turned 0\nset jug on b at 0,0 facing N"

  // This covers the same bolts, and has the hold in the same cell, but its size is another.
  expect planned(before, "panel a at 0,0 size 1x2 turned 270\njug:E\n.")
    == "{lifted}mount a at 0,0 size 1x2 turned 270\nset jug on a at 0,0 facing N"
}

test "the order of routes and the typing of accents are no work" {
  before = "panel \u{e9} at 0,0 size 1x1\n\u{e9}:N:red,gr\u{fc}n"
  expect planned(before, "panel e\u{301} at 0,0 size 1x1\ne\u{301}:N:gru\u{308}n,red,red") == ""
}
