# climbwall

Converts route setters' text grids of climbing wall panels to a list of hold placements, with each
hold's position and direction on the wall, and converts such a list back to grids. It also plans a
reset, which is the work that turns one layout into another. [FORMATS.md](FORMATS.md) defines both
formats and the steps of a reset. A panel has at most 1000 columns and 1000 rows.

## Running it
Build it with `stet build`, which writes tmp/main. Copy that to your PATH as `climbwall`.

    climbwall to-list examples/gym.grids
    climbwall to-grids examples/gym.list
    climbwall to-list examples/gym.grids | climbwall to-grids

A conversion reads the file, or standard input, and prints the result. This sketch of a panel that's
mounted a quarter turn clockwise:

    panel corner at 3,0 size 3x2 turned 90
    pinch1:N:blue,red  .  .
    .                  .  sloper1:SW

becomes this list:

    panel corner at 3,0 size 3x2 turned 90
    hold pinch1 on corner at 4,2 facing E routes blue,red
    hold sloper1 on corner at 3,0 facing NW

`climbwall reset OLD NEW` prints what comes down and what goes up, in an order that can be followed.
Each file may be grids or a list, and one of them may be `-`, for standard input. A hold that keeps
its cell stays up, even if its routes change or its panel is remounted, as `jug1` and `pinch1` do:

    $ climbwall reset examples/gym.list examples/next_week.grids
    strip crimp1 on slab at 0,0
    lift sloper1 on corner at 3,0
    unmount corner
    mount corner at 3,0 size 3x2 turned 180
    turn jug1 on slab at 1,1 facing NE
    tag jug1 on slab at 1,1 add green drop red
    set sloper1 on slab at 1,0 facing S routes green

With `--route NAME`, it prints only the work for one route. That's every step of each hold that has
the route in OLD or in NEW. If another hold is on a bolt that one of those needs, its `strip` or
`lift` is printed too, but it isn't set again. Here the corner is left as it is:

    $ sed 's/turned 180/turned 90/' examples/next_week.grids > next.grids
    $ climbwall reset --route red examples/gym.list next.grids
    strip crimp1 on slab at 0,0
    turn jug1 on slab at 1,1 facing NE
    tag jug1 on slab at 1,1 add green drop red

It refuses a route that no hold has, and a reset that unmounts or mounts any panel. The steps always
start from OLD, so bring OLD up to date with one day's work before you plan the next.

Standard error names each other route that a hold is taken from, so that you can close it. It also
names each hold that's left lifted and has no route in NEW, since no route's day will set it:

    $ printf 'panel a at 0,0 size 3x1\nj:N:red k:N:blue .\n' > old.grids
    $ printf 'panel a at 0,0 size 3x1\n. j:N:red k:N\n' > new.grids
    $ climbwall reset --route red old.grids new.grids
    warning: taking down k affects blue
    warning: only a full reset sets k again
    lift j on a at 0,0
    lift k on a at 1,0
    set j on a at 1,0 facing N routes red

Any reset refuses a NEW that has no bytes, since that's what a failed command leaves in a pipe. For
a bare wall, use a file with just a comment. An empty OLD is a bare wall.

The first mistake in the input stops the command before it prints any result:

    $ (cat examples/gym.list; echo 'hold crimp2 on slab at 1,1 facing S') | climbwall to-grids
    <stdin>:8: hold 'crimp2' claims the bolt at 1,1, which 'jug1' has (line 2)

If that line has an invisible character before any comment, the message names the first one too.

The exit code is 1 for a mistake in the input, 2 for a wrong command line, a file that can't be
read, an empty NEW or a refused `--route`, and 3 if the output can't be written. If the reader of a
pipe stops early, as `head` does, it ends quietly with 141. It never changes a file. `reset` reads
both files before it looks for mistakes, and reports OLD's first. It exits with 0 whether or not
there's work to do, or a warning.

## Limits
- Finish a reset that's done route by route with a full one. A hold that's on no route has no day of
  its own, so only a full reset is sure to leave it as NEW has it.
- A route that earlier days took down entirely is refused as unknown, since neither the updated OLD
  nor NEW has it.
- A file that's cut short may be accepted, if what's left is a layout. As NEW, it plans to strip the
  holds that were cut off.
- `red #1,blue` is `red` and a comment, and `red/blue` is one route. Only a plain comma separates
  routes. A semicolon or a full-width comma there is a mistake.

## What's proved
For every panel and turn (src/geometry.stet):
- A cell or a direction that's taken to the wall and back is unchanged, and so is one that's taken
  from the wall to the sketch and back.
- Turns are clockwise, and a hold that points at its neighbor in the sketch still does on the wall.
- No panel has more than 1000 columns or 1000 rows, as it's sketched or as it's mounted.

For every wall that the program builds in memory (src/wall.stet and src/placing.stet):
- No two holds are on one bolt, no two panels overlap, and every hold is on its panel.
- A hold is refused exactly when it isn't on its panel, another hold has its bolt, or it was already
  placed on another bolt or facing another way. A panel is refused exactly when it overlaps another,
  or its name already has other details.
- A refusal is a mistake on the line of the hold or panel that's refused. Its message is made from
  the earlier one that's really in the way, if there is one.
- A hold that's added again stays one hold, with exactly its old routes and its new ones. Adding a
  hold or a panel changes no other, and one that's repeated keeps its first line.

For reading (src/lines.stet, src/syntax.stet, src/grid_format.stet and src/list_format.stet):
- If the input is accepted, every line that has words before its comment was read, with just those
  words. A line's number is its place in the input.
- No part of a word is dropped as a comment, which starts at the first word that begins with `#`.
  A line with a `#` in any word before that is refused. The mistake is on that line, unless it's a
  panel line that ends the sketch before it too soon.
- A panel gets the name, position, size and turn on its line. The check of its size passes exactly
  when both numbers are from 1 to 1000.
- A hold in a grid gets its cell's bolt, its sketched direction after the panel's turn, and the name
  and routes in that cell. No cell is skipped, and a sketch is accepted only at its panel's size.
- A hold in a list gets the name, panel, position, direction and routes on its line.
- If the input is accepted, every panel and hold that was read is on the wall, and nothing else was
  added. A clash is never passed over.

For writing (the same files, `Wall.sections` and src/main.stet):
- Panels are written once each, in the order that they were first given. Each has all of its holds
  exactly once, and no other. A list has them from the top down, and then from left to right.
- A grid's cells are written once each, in order. A cell shows the hold on its bolt, with the
  direction that the panel's turn takes to the hold's, or a dot if there's no hold.
- If that cell is read again and accepted, it gives the same bolt and direction, provided that the
  hold's name has no colon.
- A hold's line in a list has its name, panel, position and direction in the right words, provided
  that the names have no spaces. That position reads back the same.
- Input with a mistake prints no result, and the exit code isn't 0. A conversion exits with 0 only
  if the wall that it read went to the writer of the format that was asked for, and that finished.

For a full reset between any two walls (src/reset.stet, src/step_format.stet and src/main.stet),
where src/gym.stet defines what each step does:
- Doing the steps in order on OLD gives exactly NEW's panels and holds, with each hold's bolt,
  direction and routes.
- Each step can be done when it's reached. A hold that's stripped, lifted, turned or tagged is where
  the step says. One that's set isn't up already, and goes on a free bolt of a mounted panel. No
  panel is mounted twice or over another. One is unmounted with a hold on it only if NEW has a panel
  of that name and size.
- A hold that stays is never taken down. One that comes down is lifted if NEW has it, and otherwise
  stripped.
- The plan goes from OLD to NEW, each read as grids or as a list. No step is printed if either has a
  mistake. Once a reset has started, it exits with 0 only if that plan went to the writer, which
  took each step once, in order, and finished.
- No step is printed if NEW has no bytes, with or without `--route`.

For a reset of one route (src/route_reset.stet and src/main.stet):
- Doing the steps in order on OLD leaves the route with exactly the holds that NEW gives it, on
  NEW's bolts and facing as NEW has them.
- Each step can be done when it's reached, as above, and a hold that stays is never taken down.
- The route's holds get just the steps that the full plan gives them, in the same order.
- The panels end as they were. So does each hold that isn't the route's, unless another hold is set
  on its bolt. Then it's left off the wall.
- A route is refused as unknown exactly when no hold in either wall has it. Otherwise it's refused
  exactly when the full plan unmounts or mounts a panel, and the refusal has the first such panel.
- No step is printed after a mistake or a refusal. Once the reset has started, it exits with 0 only
  if the plan for the route that was asked for went to the writer, and the writer finished.

For the warnings (src/warnings.stet and src/main.stet):
- A route is warned of for a hold exactly when the steps strip or lift that hold, OLD has it on that
  route, and that isn't the route that was asked for.
- A hold is warned of as needing a full reset exactly when the steps lift it and don't set it, and
  it has no route in NEW.
- With `--route`, no step is printed until the warnings for those very steps have gone to their
  writer. Nothing goes to it in a full reset, or after a refusal or a mistake. That it prints them
  is only tested.

## What's only tested
The proofs stop short of the bytes that are printed, so the whole trip from file to file is only
tested. So are these parts of it:
- That a command reads the files that you name, and that `reset` starts a reset at all.
- Which characters a name may have, and that unusual line breaks and wrong commas are refused.
- That a message names the first invisible character on its line.
- That well-formed text is accepted. The proofs about reading mostly say what happens if it is.
- That a line or a cell with something left over is refused, so that `routes red blue` or
  `jug:N:red:blue` can't quietly lose `blue`.
- The text that's written for a panel line, a hold line's keywords and a list of routes, the padding
  between cells, and that each line and cell reaches the output.
- That the mistake that's reported is the first one in the input.
- The wording of each message, including the file's name and the earlier line's number, and the
  exact exit codes.
- Which format `reset` takes a file to be, and which failure it reports if there are several.
- The text of each step, that the steps are in the very order that FORMATS.md gives, and that
  there's no needless `unmount`, `mount`, `turn` or `tag`.
- That with `--route`, a hold that isn't the route's gets just one step if it's in the way, and
  otherwise none.
- The text and the order of the warnings, and that each reaches standard error just once.

The tests compare both conversions with two separate models. One has full sketches of panels that
are far apart. The other has crowded walls, where turned panels touch and overlap, holds clash,
lines come in any order and names aren't all ASCII. The tests also try every character in a name
and in a line, put typos and a `#` at every position of the examples, and take a full 1000x1000
panel, and a wall of 2000 panels, there and back with the built program.

Resets of crowded walls are compared with a model too. Another test follows their printed lines one
at a time, as a crew would, and checks that each can be done and that they end in NEW. Both are
also done for each route by itself, with its warnings. The crew also does a day for each route in
turn, and has to end with just those holds at hand that it was warned of. The built program resets
walls, and single routes, of up to a million holds.

A million holds take about a second and 800 MB. Each panel is checked against all the others, so
100,000 panels take about 20 seconds. A reset between two walls of 100,000 holds takes about 0.4
seconds, and one between two of a million about 3 seconds and 1.5 GB. One route takes as long, or up
to half as long again if every hold is on it. A million warnings add about a second.
