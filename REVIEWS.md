# Reviews

## 2027-01-06, at 7059da6
No bug was found in the program.

### What was tried
- 2500 random pairs of walls against a separate model of FORMATS.md: both conversions, the full
  reset, and 10,000 runs of `--route`, about half of them refusals. They had turned and touching
  panels, 18-digit positions, repeated sketches, comments, CR LF, byte-order marks, accents typed
  both ways, and names such as `panel`, `hold`, `.` and `--help`. Every answer matched.
- By hand: odd numbers and route names, the wrong format, UTF-16, one layout twice in a file, files
  cut short, links, pipes, the program piped into itself, closed input, closed or full output, two
  routes that swap bolts, and a reset that's spread over two days.
- A million holds (2 s to convert, 4 to 6 s to reset, at most 1.7 GB), 200,000 routes on one hold
  (0.4 s), 10,000 panels (0.1 s) and 100,000 panels (24 s, as README.md warns).

### For the owner to decide
None of these breaks a written rule, but each could hurt a user. Each was seen in the built program.
A row given here follows the line `panel a at 0,0 size 3x1`.

1. **A hold that `--route` lifts may never be set again.** OLD is `j:N:red s:N .` and NEW is
   `. j:N:red s:N`. `--route red` prints `lift s`. As `s` has no route, no route's day sets it, and
   only a full reset does. The same happens if `s` is blue in OLD alone: once OLD is brought up to
   date with red's day, `--route blue` is refused as unknown. NOTES.md says that a lifted hold's
   routes are short "until their day", but these holds have no day. Should such a hold be set, or
   should README.md say to finish with a full reset?
2. **A NEW that's empty by accident plans to strip the whole wall,** with exit code 0. That happens
   when an earlier command fails, as in `climbwall to-list nofile | climbwall reset OLD -`, and when
   one pipe is named twice, as in `cat OLD | climbwall reset - /dev/stdin`, although `- -` is
   refused. Grids that are cut off after their first panel line strip every hold too. Should any of
   these be refused, or get a warning?
3. **A list that's cut short can still be accepted.** One that ends in `routes blue,re`, with no
   line ending, puts the hold on a route `re`, and any later holds are gone without a word. Should a
   last line with no ending get a warning?
4. **A route that's numbered with a space loses the rest of its line.** `routes red #1,blue` gives
   just `red`, with exit code 0. That's the rule for comments, but it's the same loss that refusing
   `red#1,blue` prevents. Is that acceptable?

### What's called proved
In a scratch copy, each of these slips left every claim proved, so README.md now lists these jobs
as only tested. The committed program has none of them.
- `main` exits with 0 without starting the reset, when NEW is `-`.
- `to-list FILE` reads standard input in place of FILE.
- The readers ignore what's left over, so `routes red blue` and `jug:N:red:blue` lose `blue`.

Swapping OLD and NEW for `--route` was caught by the claims. Also, 7059da6 had run README.md's
heading "What's only tested" and its list together into one paragraph. They're apart again.

## 2027-01-06, at d537965
A second review, which looked where the first didn't. No bug was found. What README.md calls proved
wasn't checked again.

### What was tried
- 30,000 files with up to four typos or moved, repeated or missing lines, given to the conversions
  and to `reset`. A separate model agreed on which are accepted (about 3000), on the converted
  walls, and on the line of every first mistake.
- 3000 resets done a route a day, in a random order, with every hold on a route and OLD brought up
  to date each day. Every step could be done, no day undid an earlier one, a day that was run again
  printed no step, and every wall ended as NEW.
- 330,000 names against Python's Unicode normalization, with every character that decomposes,
  stacked accents and Hangul. All matched.
- Command lines: `--route=NAME`, the option in each position, `--`, a route that isn't UTF-8, odd
  and very long file names, and `..` after a link.
- Streams: a terminal, slow named pipes, non-blocking pipes fed a byte at a time or read late, and
  output that meets a limit on file size.
- Costly shapes: one hold given 300,000 times, 600,000 accents in a name, a row of 10 million cells
  and panels a power of two apart (each under 1 s), and a million holds in random order (3 to 6 s).

### For the owner to decide
These are in addition to the four above. None breaks a written rule, and each was seen in the built
program. A row given here follows the line `panel a at 0,0 size 3x1`.

5. **One route's day can spoil another route without saying so.** OLD is
   `j:N:red k:N:blue m:N:blue` and NEW is `. j:N:red m:N:blue`. `--route red` prints `lift j`,
   `strip k` and `set j`. Blue is left up with a hold missing, and nothing printed has the word
   `blue`, so the crew isn't told to close it. This belongs with the open question in NOTES.md.
   Should standard error name such routes?
6. **A route that's already been taken down is refused as a typo.** OLD is `j:N:red . .` and NEW is
   `k:N:green . .`. Green's day strips `j`. With OLD brought up to date, `--route red` exits with 2,
   as the ticket says it must, so a script that goes through the routes would stop there. That
   happened on 981 of the 11,206 days tried, on crowded walls. Should README.md warn of it?
7. **Any separator but a plain comma makes one new route.** OLD is `j:N:red k:N:red .` and NEW is
   `j:N:red k:N:red;blue .`. `--route red` prints `tag k on a at 1,0 add red;blue drop red`, with
   exit code 0. A full-width comma (U+FF0C) does the same, and looks right. Should they be refused?
8. **An invisible character can give a message that looks false.** Two grids files that each begin
   with a byte-order mark convert alone, but joined by `cat` they give `expected a panel line` at
   the second one's panel line. The row `j:N . .`, with a no-break space after `N`, gives
   `needs 3 cells, but has 2`. Both are rightly refused. Should the message name the character, as
   it does in a name?
