# climbwall

Converts route setters' text grids of climbing wall panels to a list of hold placements, with each
hold's position and direction on the wall, and converts such a list back to grids.
[FORMATS.md](FORMATS.md) defines both formats.

## Running it
Build it with `stet build`, which writes tmp/main. Copy that to your PATH as `climbwall`.

    climbwall to-list examples/gym.grids
    climbwall to-grids examples/gym.list
    climbwall to-list examples/gym.grids | climbwall to-grids

Each command reads the file, or standard input, and prints the result. This sketch of a panel that's
mounted a quarter turn clockwise:

    panel corner at 3,0 size 3x2 turned 90
    pinch1:N:blue,red  .  .
    .                  .  sloper1:SW

becomes this list:

    panel corner at 3,0 size 3x2 turned 90
    hold pinch1 on corner at 4,2 facing E routes blue,red
    hold sloper1 on corner at 3,0 facing NW

The first mistake in the input stops the command before it prints any result:

    $ (cat examples/gym.list; echo 'hold crimp2 on slab at 1,1 facing S') | climbwall to-grids
    <stdin>:8: hold 'crimp2' claims the bolt at 1,1, which 'jug1' has (line 2)

The exit code is 1 for a mistake in the input, 2 for a wrong command line or a file that can't be
read, and 3 if the output can't be written. It never changes a file.

## What's proved
For every panel and turn (src/geometry.stet):
- A cell or a direction that's taken to the wall and back is unchanged, and so is one that's taken
  from the wall to the sketch and back.
- Turns are clockwise, and a hold that points at its neighbor in the sketch still does on the wall.

For every wall that the program builds in memory (src/wall.stet):
- No two holds are on one bolt, no two panels overlap, and every hold is on its panel.
- A hold is refused exactly when it isn't on its panel, another hold has its bolt, or it was already
  placed on another bolt or facing another way.
- A hold that's added again stays one hold, with exactly its old routes and its new ones. Adding a
  hold changes no other.

## What's only tested
Reading and writing the text is only tested, and so the whole trip from file to file is too, along
with the line that an error points to and that a mistake prints no result. The tests compare both
conversions with a separate model on generated walls, put typos at every position of the examples,
and take 200,000 holds there and back with the built program.

A million holds take about a second and 800 MB. Each panel is checked against all the others, so
100,000 panels take about 20 seconds.
