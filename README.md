# climbwall

climbwall is a command for the route setters of a climbing gym, who sketch each panel of the wall as
a text grid. It converts those grids to a list that gives each hold's position and direction on the
wall, and it converts such a list back to grids. It also plans a reset, which is the work that turns
one layout into another. [FORMATS.md](FORMATS.md) defines both formats and the steps of a reset.

## Converting a wall
Run these commands, and the examples after them, in the project's folder:

    stet build -o tmp/climbwall
    export PATH="$PWD/tmp:$PATH"

This wall has two panels, and the corner is mounted a quarter turn clockwise. A cell is a dot for an
empty bolt hole, or else a hold with its direction and its routes.

    $ cat examples/gym.grids
    panel slab at 0,0 size 3x2 turned 0
    .             jug1:N:blue,red  .
    crimp1:E:red  .                .

    panel corner at 3,0 size 3x2 turned 90
    pinch1:N:blue  .  .
    .              .  sloper1:SW

`to-list` prints where each hold ends up. `pinch1` points north in the sketch, so it faces east on
the wall.

    $ climbwall to-list examples/gym.grids
    panel slab at 0,0 size 3x2 turned 0
    hold jug1 on slab at 1,1 facing N routes blue,red
    hold crimp1 on slab at 0,0 facing E routes red

    panel corner at 3,0 size 3x2 turned 90
    hold pinch1 on corner at 4,2 facing E routes blue
    hold sloper1 on corner at 3,0 facing NW

`climbwall to-grids examples/gym.list` goes the other way. Both commands read standard input if you
name no file. The first mistake in the input stops a command before it prints any result:

    $ (cat examples/gym.list; echo 'hold crimp2 on slab at 1,1 facing S') | climbwall to-grids
    <stdin>:8: hold 'crimp2' claims the bolt at 1,1, which 'jug1' has (line 2)

## Planning a reset
`climbwall reset OLD NEW` prints what comes down and what goes up, in an order that can be followed.
Each file may be grids or a list, and one of them may be `-`, for standard input. A hold that keeps
its cell stays up, even if its routes change or its panel is remounted, as `jug1` and `pinch1` do:

    $ climbwall reset examples/gym.list examples/next_week.grids
    strip crimp1 on slab at 0,0
    lift sloper1 on corner at 3,0
    unmount corner
    mount corner at 3,0 size 3x2 turned 180
    turn jug1 on slab at 1,1 facing NE
    tag jug1 on slab at 1,1 add green drop red
    set sloper1 on slab at 1,0 facing S routes green

A NEW that has no bytes is refused, since that's what a failed command leaves in a pipe. For a bare
wall, use a file with just a comment.

With `--route NAME`, it prints only the work for one route. Another hold that's in the way is taken
down, but it isn't set again. Warnings on standard error name each other route that loses a hold, so
that you can close it, and each lifted hold that no route's day will set:

    $ printf 'panel a at 0,0 size 3x1\nj:N:red k:N:blue .\n' > tmp/old.grids
    $ printf 'panel a at 0,0 size 3x1\n. j:N:red k:N\n' > tmp/new.grids
    $ climbwall reset --route red tmp/old.grids tmp/new.grids
    warning: taking down k affects blue
    warning: only a full reset sets k again
    lift j on a at 0,0
    lift k on a at 1,0
    set j on a at 1,0 facing N routes red

`--route` refuses a route that no hold has, and a reset that unmounts or mounts any panel. The steps
always start from OLD, so bring OLD up to date with one day's work before you plan the next.

## Exit codes
| Code | Meaning |
|-|-|
| 0 | The command finished, whether or not there's work to do or a warning. |
| 1 | The input has a mistake. |
| 2 | The command line is wrong, a file can't be read, NEW is empty or `--route` is refused. |
| 3 | The output can't be written. |
| 141 | The reader of a pipe stopped early, as `head` does. Nothing is said about it. |

`reset` reads both files before it looks for mistakes, and reports OLD's first. No command ever
changes a file.

## Limits
- A panel has at most 1000 columns and 1000 rows.
- Finish a reset that's done route by route with a full one. A hold that's on no route has no day of
  its own, so only a full reset is sure to leave it as NEW has it.
- A route that earlier days took down entirely is refused as unknown, since neither the updated OLD
  nor NEW has it.
- A file that's cut short may be accepted, if what's left is a layout. As NEW, it plans to strip the
  holds that were cut off.
- `red #1,blue` is `red` and a comment, and `red/blue` is one route. Only a plain comma separates
  routes. A semicolon or a full-width comma there is a mistake.
- Converting a million holds takes about a second and 800 MB. Each panel is checked against all the
  others, so 100,000 panels take about 20 seconds.
- A reset between two walls of 100,000 holds takes about 0.4 seconds, and one between two of a
  million takes about 3 seconds and 1.5 GB. One route takes as long, or up to half as long again if
  every hold is on it. A million warnings add about a second.

## What's proved
`stet prove` shows that these hold for every input. They're about walls and steps in memory, and
stop short of the text that's printed.

- **Turning.** A panel turns its holds' positions and directions together, and a trip from the
  sketch to the wall and back changes neither.
- **The wall.** No two holds share a bolt, no two panels overlap, and no panel is over the size
  limit. A hold that's given again stays one hold, with all of its routes. A clash is a mistake on
  the later line.
- **Converting.** If the input is accepted, the wall has just the panels and holds on its lines, and
  no part of a word was dropped as a comment. The writer takes each of them once. Input with a
  mistake prints no result.
- **A full reset.** Each step can be done when it's reached, none takes down a hold that stays, and
  together they give exactly NEW. An empty NEW gives no steps.
- **One route.** Its steps can be done in the same way, and leave the route as NEW has it. The
  panels end as they were, and so does every other hold, unless one is set on its bolt.
- **Warnings.** They name exactly the other routes that lose a hold, and the holds that are left for
  a full reset. They're found before any step is printed.

## What's only tested
`stet test --scripts` checks the rest, including the whole trip from file to file:

- A command reads the files that you name, and `reset` tells which format each one is.
- Well-formed text is accepted. A bad name, a wrong comma, an unusual line break and anything that's
  left over in a line or a cell are refused.
- The mistake that's reported is the first one, and its message names any invisible character.
- The output, the warnings and the messages have the right text, and the exit codes are as above.
- Steps and warnings come once each, in the order that FORMATS.md gives, and no step is needless.

The tests compare conversions and resets with slow models that were written from FORMATS.md, and a
simulated crew follows each printed step. They also run the built program on a million holds.
