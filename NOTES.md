# Notes

## Rules that must always hold
1. Going there and back leaves every hold on the same bolt, facing the same way.
2. Turning a panel turns the positions and the directions of its holds together.
3. A hold that several routes share stays one hold, and belongs to all of them.
4. Two different holds never get one bolt. That's an error, which points to the offending line.
5. No hold, route or panel is lost or made up, and no part of a word is dropped as a comment. Input
   is either read in full, or refused at the line of its mistake with no output at all.
6. No panel of more than 1000 columns or 1000 rows is accepted, in either format.
7. Doing a reset's steps in order on OLD gives exactly NEW: its panels, and each hold's bolt,
   direction and routes. With `--route`, it gives that route exactly the holds that NEW does, on
   NEW's bolts and facing as NEW has them.
8. Each step can be done when it's reached, with or without `--route`. No hold goes on a taken bolt
   or is up twice, no panel is mounted over another, and no panel leaves for good with a hold on it.
9. A hold that stays, in the same cell of a panel with the same name and size, is never taken down.
10. `reset --route` moves no panel. It touches a hold that isn't the route's only to take it off a
    bolt that one of the route's holds goes on, and it never takes down a hold that another route
    has in OLD without naming that route.
11. An empty NEW never gives a plan.

## Other rules
These are the ones that SPEC.md, README.md and FORMATS.md don't give.

### Reading
- A control character, such as NUL or ESC, counts as invisible. So does every space but the plain
  one, such as U+3000, and so does a joiner or a selector, so that names which look alike are alike.
  That rules out emoji such as ❤️ and 🧗‍♀️ in a name, and some Persian spellings. An accent counts as
  visible, even with no letter before it.
- A position or a size may have a `+` or leading zeros, which don't count as digits and aren't
  written back. A turn may have neither.
- A CR at the very end of the input is ignored.

### Mistakes
- A sketch with too few rows is a mistake on its panel's line, which is found at the next panel line
  or the end of the input. So a mistake in one of its rows is reported before it, and so is a next
  line that isn't UTF-8 or has an unusual line break.
- On one line, a `#` in a word is reported before anything else that's wrong with the words.
- A wrong comma that has a space beside it, as in `routes red; blue`, can give a line too many
  words. The message may then be about that, and not about the comma.
- If the hold or panel that's in the way was given several times, an error names its first line.

### Resets
- A line that isn't UTF-8, or has an unusual line break, still counts when `reset` tells a file's
  format. As anywhere else, only spaces and tabs separate its words.
- Only a NEW with no bytes is empty. One with just a blank line or a byte-order mark is a bare wall.
  A bare wall converts to no bytes at all, so a conversion of one is refused as NEW.
- The word after `--route` is the route's name, even if it begins with a dash. One that can't be a
  name, such as `red,blue` or an empty word, is an unknown route. Giving `--route` twice is a wrong
  command line.
- If standard error can't be written, the warnings are lost, but the steps still print and the exit
  code is the same. If standard output can't be written, the warnings have already been given.
- Planning a reset, of the whole wall or of one route, takes about as long as converting both files.
