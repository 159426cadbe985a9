#!/bin/sh
# Converts and resets walls far larger than any gym's, with the built program, $PROGRAM.
set -eu

# Prints PANELS full square panels, with SIDE bolts on a side and every turn and direction.
grids() {
  awk -v panels="$1" -v side="$2" 'BEGIN {
    split("N NE E SE S SW W NW", compass)
    for (p = 0; p < panels; p++) {
      if (p > 0) print ""
      printf "panel p%d at %d,0 size %dx%d turned %d\n", p, p * side, side, side, p % 4 * 90
      for (row = 0; row < side; row++) {
        for (column = 1; column <= side; column++) {
          n++
          printf "h%d:%s:blue,r%d%s", n, compass[n % 8 + 1], n % 50, column < side ? " " : "\n"
        }
      }
    }
  }'
}

round_trip() {
  grids "$1" "$2" > grids
  "$PROGRAM" to-list grids > list
  [ "$(grep -c '^hold' list)" -eq $(($1 * $2 * $2)) ]
  "$PROGRAM" to-grids list > back
  tr -s ' ' < back | cmp - grids
}

# Resets the wall of the last round trip to the edited grids, and counts the warnings and the steps
# of each kind. A third argument is the one route to reset.
expect_reset() {
  sed "$1" grids | "$PROGRAM" reset ${3:+--route "$3"} list - > steps 2>&1
  counts=$(cut -d ' ' -f 1 steps | sort | uniq -c | awk '{ printf "%s%s %s", gap, $1, $2; gap = " " }')
  [ "$counts" = "$2" ] || { echo "after $1, expected '$2', but got '$counts'"; exit 1; }
}

round_trip 2000 10
expect_reset '' ''
expect_reset 's/,0 size/,5 size/; s/blue/green/g' '2000 mount 200000 tag 2000 unmount'
expect_reset 's/^panel p/panel q/' '200000 lift 2000 mount 200000 set 2000 unmount'
round_trip 2 300
expect_reset 's/h/g/g' '180000 set 180000 strip'
expect_reset 's/h/g/g' '3600 set 3600 strip 3600 warning:' r7
round_trip 1 1000
expect_reset 's/turned 0/turned 90/; s/:N:/:S:/g' '1 mount 125000 turn 1 unmount'

# Every hold is in the way of the new route.
expect_reset 's/h/g/g; s/blue/green/g' '1000000 set 1000000 strip 1000000 warning:' green

# A mistyped size prints nothing. `head` keeps the disk safe if that ever changes.
echo 'panel a at 0,0 size 8x1200000000000' > mistyped
[ "$("$PROGRAM" to-grids mistyped 2> err | head -c 1000 | wc -c)" -eq 0 ]
grep -q '^mistyped:1: .* 1000$' err

# A huge wall, of 30 GB, is printed as it goes, and is never held in memory.
awk 'BEGIN {
  for (p = 0; p < 10000; p++) printf "panel p%d at %d,0 size 1000x1000\n", p, p * 1000
}' > huge
[ "$("$PROGRAM" to-grids huge | head -c 1000000 | wc -c)" -eq 1000000 ]
