# Notes

## Open questions
SPEC.md leaves these open. Each has the answer that the program uses today.

- **Is a hold's name one physical hold, or a kind of hold?** One physical hold, so two jugs need
  two names, such as `jug1` and `jug2`. Otherwise a shared hold that's drawn one cell off would
  quietly become two holds, and two jugs on one bolt would quietly become one.
- **May panels overlap?** No, even where the bolts that they share are empty. To draw each route
  by itself, sketch the same panel again.
- **How finely does a hold point?** In eight directions, 45 degrees apart.
- **Do all panels share one grid of bolts?** Yes. The wall is flat, and is measured in bolts.
- **Does a `#` in the middle of a word begin a comment?** Yes. So `routes red#1,blue` at the end of
  a line quietly means just `red`. If setters number their routes that way, it would be safer to
  refuse a `#` that has no space before it.
- **May a name have an invisible joiner?** No, so that names which look alike are alike. That also
  refuses emoji such as ❤️ and 🧗‍♀️, and some Persian spellings. The alternative is to accept
  joiners, and ignore them when names are compared.
- **How large may a wall be?** There's no limit but the 18 digits. So a mistyped size in a list can
  make `to-grids` print dots until the disk is full, and the time grows with the square of the
  number of panels. The alternative is a limit on both, which the owner would have to choose.

## Rules that must always hold
1. Going there and back leaves every hold on the same bolt, facing the same way.
2. Turning a panel turns the positions and the directions of its holds together.
3. A hold that several routes share stays one hold, and belongs to all of them.
4. Two different holds never get one bolt. That's an error, which points to the offending line.
5. No hold, route or panel is lost or made up. Input with a mistake gives no output at all.

## Other rules
FORMATS.md defines both text formats, and what counts as a mistake in them.

If the hold or panel that's in the way was given several times, an error names its first line.

A position or a size may have a `+` or leading zeros, which don't count as digits and aren't written
back. A turn may have neither.

An accent counts as a visible character, even with no letter before it.

A byte-order mark is ignored at the very start of the input, and so is a CR at the very end.
