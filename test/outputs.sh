#!/bin/sh
# On a real file system, the level and the conflicts never replace each other, and streams take both.
set -eu

level() { printf '[legend]\n# = wall\n. = floor\n$ = gold\n\n[map]\n%s\n' "$1"; }

level '#...#' > base
level '#$..#' > ours
level '#..$#' > theirs
level '#$.$#' > expected-level
printf '[conflicts]\n.....\n' > expected-marks

merge() { "$PROGRAM" base ours theirs "$@" 2> message; }

# Takes the reason, and then the options.
fails_with() {
  reason=$1
  shift
  code=0
  merge "$@" || code=$?
  [ "$code" = 2 ] || { echo "$*: exited with $code" >&2; exit 1; }
  grep -q "$reason" message || { cat message >&2; exit 1; }
}

shared='names the file that the level goes to'

mkdir folder
ln -s folder shortcut
echo earlier > folder/old
ln -s folder/old to-old
ln folder/old hard-old
for name in to-old hard-old shortcut/old; do
  fails_with "$shared" --out folder/old --conflicts "$name"
  fails_with "$shared" --out "$name" --conflicts folder/old
  fails_with "$shared" --conflicts "$name" >> folder/old
  [ "$(cat folder/old)" = earlier ]
done

fails_with "$shared" --out folder/new --conflicts shortcut/new
[ "$(ls -A folder)" = old ]

ln -s folder/new to-new
fails_with "$shared" --out folder/new --conflicts to-new
rm folder/new
fails_with "$shared" --out to-new --conflicts folder/new

# If the conflicts can't be written, neither is the level.
fails_with folder --out folder/old --conflicts folder
[ "$(cat folder/old)" = earlier ]

merge --conflicts marks > merged
cmp merged expected-level
cmp marks expected-marks
merge --conflicts piped-marks | cmp - expected-level
cmp piped-marks expected-marks
merge --out /dev/null --conflicts /dev/stdout | cmp - expected-marks
merge --out /dev/null --conflicts /dev/null
cat expected-marks expected-level > expected-both
merge --conflicts /dev/stdout | cmp - expected-both
