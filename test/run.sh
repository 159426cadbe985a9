#!/bin/sh
# Tests the output and exit codes of the built program, $PROGRAM. It runs in an empty folder.
set -eu

# Runs a command, saves what it prints in the files out and err, and checks its exit code.
expect_exit() {
  expected_code=$1
  shift
  code=0
  "$@" > out 2> err || code=$?
  if [ "$code" != "$expected_code" ]; then
    echo "$*: expected exit code $expected_code, but got $code: $(cat err)"
    exit 1
  fi
}

expect_text() {
  grep -qF -- "$2" "$1" || { echo "expected '$2' in $1, but got: $(cat "$1")"; exit 1; }
}

printf 'panel a at 0,0 size 2x1 turned 90\njug:N:red  .\n' > grids
printf 'panel a at 0,0 size 2x1 turned 90\nhold jug on a at 0,1 facing E routes red\n' > list
expect_exit 0 "$PROGRAM" to-list grids
diff list out
expect_exit 0 "$PROGRAM" to-grids < list
diff grids out

printf 'panel a at 0,0 size 2x1 turned 90\njug:E:red  .\n' > turned
expect_exit 0 "$PROGRAM" reset - turned < list
echo 'turn jug on a at 0,1 facing S' | diff - out

# A pipe is empty if the command before it fails, or if OLD has already been read from it.
expect_exit 2 sh -c '"$PROGRAM" to-list missing | "$PROGRAM" reset list -'
expect_text err 'NEW is empty'
expect_exit 2 sh -c 'cat list | "$PROGRAM" reset - /dev/stdin'
expect_text err 'NEW is empty'

# A control character in the input mustn't reach the terminal.
printf 'panel a\033[2J at 0,0 size 1x1\n' > bad
expect_exit 1 "$PROGRAM" to-list bad
expect_text err "bad:1: the panel name 'a\\x1b[2J' can't contain U+001B"

expect_exit 2 "$PROGRAM" to-list missing
expect_text err 'no such file or folder'

if [ -e /dev/full ]; then
  expect_exit 3 sh -c '"$PROGRAM" to-list grids > /dev/full'
  expect_text err 'the output is incomplete'
  expect_exit 3 sh -c '"$PROGRAM" reset grids turned > /dev/full'
  expect_text err 'the output is incomplete'
fi

# A reader that stops early doesn't cost the crew a warning, even one about the last step.
awk 'BEGIN {
  print "panel a at 0,0 size 1x1000"
  for (n = 1; n <= 1000; n++) printf "h%0500d:N:red%s\n", n, n == 1000 ? ",blue" : ""
}' > tall
echo 'panel a at 0,0 size 1x1000' | "$PROGRAM" reset --route red tall - 2> err | head -n 1 > out
expect_text err '1000 affects blue'
