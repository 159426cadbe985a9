# The two formats
Both describe a wall as a climber sees it. Distances are counted in bolts: `x` grows to the right,
`y` grows upward, and either may be negative. The wall is one flat grid of bolts, with no limit on
the number of panels or holds.

## In both formats
The text is UTF-8, with LF or CR LF line endings. Any other line break, such as a lone CR, a form
feed or U+2028, is an error, even in a comment. Spaces or tabs separate words. Blank lines are
ignored, and so is a byte-order mark at the very start of the input.

A `#` begins a comment if it's the first character of its line, or has a space or a tab just before
it. The comment runs to the end of the line, needs no space after its `#`, and may have more `#` in
it. Any other `#`, as in `red#1` or `turned 90# by the door`, is an error.

- A **name**, of a panel, a hold or a route, is one or more visible characters other than `:`, `,`
  and `#`. Case matters, but it doesn't matter whether an accent is typed as part of its letter.
- A **direction** is one of `N NE E SE S SW W NW`, where `N` is up and `E` is right.
- **Routes** are names with commas between them, as in `red,6a+`. Order and repeats don't matter.
  A route's name can't have what might be meant as that comma: `;`, U+037E (the Greek question mark,
  which is written back as `;`), U+FF0C `，`, U+FF1B `；` or U+3001 `、`. That's an error on its line.
  A hold's or a panel's name may have them.

If the line that an error is reported on has, before any comment, an invisible character that no
name may have, the message also names the first one, as in `U+00A0`. Spaces, tabs, line breaks and
the input's opening byte-order mark don't count, nor does a line that isn't UTF-8.

A **panel line** carries all of a panel's details, and is the same in both formats:

    panel NAME at X,Y size COLUMNSxROWS [turned 0|90|180|270]

- `size` is the panel as it's sketched, before any turn. It has from 1 to 1000 columns and from 1
  to 1000 rows, however it's turned. A larger size is an error.
- `turned` is how many degrees clockwise from its sketch the panel is mounted. The default is 0.
- `at` is the bottom left bolt of the area that the panel covers once it's mounted. Its numbers
  have at most 18 digits.

## Grids
Each panel line is followed by its sketch: exactly ROWS lines of COLUMNS cells, top row first. A
cell is `.` for an empty bolt hole, or `HOLD:DIRECTION:ROUTES`, or `HOLD:DIRECTION` for a hold that
no route uses. Cells and directions are as sketched, before the turn.

```grids
panel slab at 0,0 size 3x2 turned 0
.             jug1:N:blue,red  .
crimp1:E:red  .                .

panel corner at 3,0 size 3x2 turned 90
pinch1:N:blue  .  .
.              .  sloper1:SW
```

## Placement lists
A list has panel lines and hold lines. A hold line comes anywhere after its panel's line:

    hold NAME on PANEL at X,Y facing DIRECTION [routes ROUTES]

Its position and direction are on the wall, after the turn, and the bolt has to be on that panel.
This is the same wall as above:

```list
panel slab at 0,0 size 3x2 turned 0
hold jug1 on slab at 1,1 facing N routes blue,red
hold crimp1 on slab at 0,0 facing E routes red

panel corner at 3,0 size 3x2 turned 90
hold pinch1 on corner at 4,2 facing E routes blue
hold sloper1 on corner at 3,0 facing NW
```

## Shared holds and clashes
A hold's name stands for one physical hold, so two jugs need two names. It may be given again on the
same bolt, facing the same way, and then it belongs to all the routes that were given. A panel line
may also be repeated with the same details, so each route can have a sketch of its own. A `.` never
removes a hold.

These are errors. Each is reported at the later line, and names the earlier one:

- two different holds on one bolt
- one hold on two bolts, or facing two ways
- two panels that overlap, even where the bolts that they share are empty
- one panel name with two sets of details

## What the converter writes
Each panel is written once, in the order of its first line, even if it has no holds. In a list its
holds follow it, from the top of the wall down and then from left to right. Routes are sorted by
code point. Comments and spacing aren't kept.

## Resets
`climbwall reset OLD NEW` prints the work that turns one layout into another.

Each file may be grids or a list. Its format is told by its first line that has words before any
comment and isn't a panel line. If that line's first word is `hold`, or there's no such line, the
file is a list. Otherwise it's grids.

An empty OLD is a bare wall. A NEW that has no bytes at all is refused, with or without `--route`,
with exit code 2 and no output. For a bare wall, use a file with just a comment. This refusal comes
after a file that can't be read, and before any mistake.

A hold is known by its name. A panel is the same panel if it has the same name and the same `size`,
as sketched. A hold **stays** if it's in the same cell of the same panel's sketch in both layouts.
Holds ride with their panel when it's moved or turned, so a hold can stay although its position and
direction on the wall change. A panel that's turned has other details, and is remounted, even if it
covers the same bolts.

Each step has a line, and they come in four groups, with no blank lines:

1. For each hold of OLD that doesn't stay, in the order of OLD's list and at its old position:
   - `strip HOLD on PANEL at X,Y` if NEW doesn't have it.
   - `lift HOLD on PANEL at X,Y` if NEW has it, so that it's kept at hand.
2. `unmount PANEL` for each panel of OLD that NEW lacks or gives other details, in OLD's order.
3. `mount PANEL at X,Y size COLUMNSxROWS turned DEGREES` for each panel of NEW that OLD lacks or
   gives other details, in NEW's order.
4. For each hold of NEW, in the order of NEW's list, with its new position and direction on the
   wall:
   - `set HOLD on PANEL at X,Y facing DIRECTION [routes ROUTES]` if it's new or was lifted. This
     gives all of its routes.
   - `turn HOLD on PANEL at X,Y facing DIRECTION` if it stays, but its direction in the sketch
     differs.
   - `tag HOLD on PANEL at X,Y [add ROUTES] [drop ROUTES]` if it stays, but its routes differ. This
     follows its `turn`, if it has one.

A layout's list is in the order that the converter writes. Routes are written as in a list, and a
part in brackets is left out if it has none. If there's nothing to do, nothing is printed.

### One route
`climbwall reset --route NAME OLD NEW` prints only the steps that one route needs, in the same words
and order as the full plan. NAME is compared as names in a layout are. A hold is the route's if it
has that route in OLD, in NEW or in both. The steps are:

- Every step of each of the route's holds. So a shared hold's `set` or `tag` may name other routes.
- The `strip` or `lift` of any other hold that OLD has on a bolt where one of the route's holds is
  `set`. That hold gets no other step, so if it's lifted, it stays at hand.

If the route has nothing to do, nothing is printed, and the exit code is 0. These are refused, with
exit code 2 and no output. A mistake in either file comes first, and then they come in this order:

1. No hold in either layout has the route. The message names it.
2. The full plan unmounts or mounts a panel. The message names the first such panel in that plan.

### Warnings
With `--route NAME`, these lines go to standard error, before any step is printed. They don't change
the steps or the exit code. A full reset, a refusal or a mistake gives no warning.

- `warning: taking down HOLD affects ROUTES` for each printed `strip` or `lift` of a hold that has
  routes other than NAME in OLD. ROUTES are those others, written as in a list. A shared hold counts
  too, and so does one that's set again.
- `warning: only a full reset sets HOLD again` for each hold that the printed steps lift and don't
  set, and that has no route in NEW.

Warnings follow the order of the steps. If a hold gets both, they come in the order above.
