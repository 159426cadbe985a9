# Notes

## Rules that must always hold
1. Going there and back leaves every hold on the same bolt, facing the same way.
2. Turning a panel turns the positions and the directions of its holds together.
3. A hold that several routes share stays one hold, and belongs to all of them.
4. Two different holds never get one bolt. That's an error, which points to the offending line.
5. No hold, route or panel is lost or made up. Input with a mistake gives no output at all.
6. No part of a word is ever dropped as a comment. Either the whole word is read, or the input is
   refused at that line.
7. No panel of more than 1000 columns or 1000 rows is accepted, in either format.
8. Doing a full reset's steps in order on OLD gives exactly NEW: its panels, and each hold's bolt,
   direction and routes.
9. Each step can be done when it's reached, with or without `--route`. No hold goes on a taken bolt
   or is up twice, no panel is mounted over another, and no panel leaves for good with a hold on it.
10. A hold that stays, in the same cell of a panel with the same name and size, is never taken down.
11. After the steps of `reset --route` are done on OLD, the route has exactly the holds that NEW
    gives it, on NEW's bolts and facing as NEW has them.
12. `reset --route` moves no panel. It touches a hold that isn't the route's only to take it off a
    bolt that one of the route's holds goes on.
13. `reset --route` never takes down a hold that another route has in OLD without naming that route.
14. An empty NEW never gives a plan.

## Other rules
FORMATS.md defines both text formats, and what counts as a mistake in them. It also says how `reset`
tells them apart, and gives the steps of a reset, their order, which of them `--route` prints, and
its warnings.

A hold's name is one physical hold, so two jugs need two names, such as `jug1` and `jug2`.

Panels never overlap, even where the bolts that they share are empty.

The wall is one flat grid of bolts, and a hold points in one of eight directions.

There's no limit on the number of panels or holds.

A name with an invisible joiner or selector is refused, so that names which look alike are alike.
That includes emoji such as ❤️ and 🧗‍♀️, and some Persian spellings.

Only the first mistake is reported. A sketch with too few rows is a mistake on its panel's line,
which is found at the next panel line or the end of the input. So a mistake in one of its rows comes
before it, and so does a next line that isn't UTF-8 or has an unusual line break. On one line, a `#`
in a word is reported before anything else that's wrong with the words.

If the hold or panel that's in the way was given several times, an error names its first line.

A wrong comma that has a space beside it can give a line too many words. The message may then be
about that, and not about the comma.

A position or a size may have a `+` or leading zeros, which don't count as digits and aren't written
back. A turn may have neither.

A control character, such as NUL or ESC, counts as invisible, and so does every space but the plain
one, such as U+3000.

An accent counts as a visible character, even with no letter before it.

A byte-order mark is ignored at the very start of the input, and so is a CR at the very end.

A line that isn't UTF-8, or has an unusual line break, still counts when `reset` tells a file's
format. As anywhere else, only spaces and tabs separate its words.

A panel that's turned has other details, and is remounted, even if it covers the same bolts.

A NEW with only a blank line or a byte-order mark has bytes, so it's a bare wall. A bare wall
converts to no bytes at all, so a conversion of one is refused as NEW.

A file with only panel lines is a list of bare panels to `reset`, even if it was meant as grids
whose rows are missing.

The word after `--route` is the route's name, even if it begins with a dash. One that can't be a
name, such as `red,blue` or an empty word, is an unknown route. Giving `--route` twice is a wrong
command line.

If standard error can't be written, the warnings are lost, and the steps and the exit code are the
same. If standard output can't be written, the warnings have already been given.

Planning a reset, of the whole wall or of one route, takes about as long as converting both files.
