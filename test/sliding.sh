#!/bin/sh
# In a hall of 1,000 by 1,000 tiles, one person adds five columns, and the other builds a wall across
# nearly all of it. The columns have to pass 994 places before they leave no gap.
set -eu

# Takes the width, and the column that the wall starts at.
draw() {
  awk -v width="$1" -v start="$2" 'BEGIN {
    print "[legend]\n# = wall\n. = floor\n\n[map]"
    for (y = 0; y < 1000; y++) {
      row = ""
      for (x = 0; x < width; x++) {
        is_wall = x == 0 || y == 0 || x == width - 1 || y == 999 || (y == 500 && x >= start)
        row = row (is_wall ? "#" : ".")
      }
      print row
    }
  }'
}

draw 1000 1000 > base
draw 1005 1005 > ours
draw 1000 5 > theirs
draw 1005 10 > expected

"$PROGRAM" base ours theirs --out merged 2> summary
head -n "$(wc -l < expected)" merged | cmp - expected
grep -qx 'ours: inserted columns 6-10' summary
