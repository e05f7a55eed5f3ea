#!/bin/sh
# Splits the result for a map of 1,000 by 1,000 tiles, each of which is a conflict.
set -eu

filled_with() {
  awk -v tile="$1" 'BEGIN {
    print "[legend]\n. = floor\n$ = gold\n^ = trap\n\n[map]"
    for (x = 0; x < 1000; x++) row = row tile
    for (y = 0; y < 1000; y++) print row
  }'
}

filled_with . > base
filled_with $ > ours
filled_with ^ > theirs

has_conflicts() {
  code=0
  "$PROGRAM" base ours theirs "$@" 2> summary || code=$?
  [ "$code" = 1 ]
  [ "$(cat summary)" = '1,000,000 conflicts' ]
}

has_conflicts > whole
has_conflicts --conflicts marks > level
cmp level ours
{ cat level; echo; cat marks; } | cmp - whole
