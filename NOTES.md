# Notes

## Open questions
SPEC.md leaves these open. Each has the answer that the program uses today.

- **Is a hold's name one physical hold, or a kind of hold?** One physical hold, so two jugs need
  two names, such as `jug1` and `jug2`. Otherwise a shared hold that's drawn one cell off would
  quietly become two holds, and two jugs on one bolt would quietly become one.
- **May panels overlap?** No, even where the bolts that they share are empty. To draw each route
  by itself, sketch the same panel again.
- **How finely does a hold point?** In eight directions, 45 degrees apart.
- **Do all panels share one grid of bolts?** Yes. The wall is flat, and is measured in bolts.

## Rules that must always hold
1. Going there and back leaves every hold on the same bolt, facing the same way.
2. Turning a panel turns the positions and the directions of its holds together.
3. A hold that several routes share stays one hold, and belongs to all of them.
4. Two different holds never get one bolt. That's an error, which points to the offending line.
5. No hold, route or panel is lost or made up. Input with a mistake gives no output at all.

## Other rules
FORMATS.md defines both text formats, and what counts as a mistake in them.

If the hold or panel that's in the way was given several times, an error names its first line.
