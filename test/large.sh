#!/bin/sh
# Merges a map of 1,000 by 1,000 tiles with 1,200 rooms. One person widens it and moves 50 rooms, and
# the other puts treasure in every room. Then the other also moves those 50 rooms, and loses.
set -eu

draw() {
  awk -v is_rearranged="$1" -v has_treasure="$2" -v is_rival="${3:-0}" 'BEGIN {
    for (room = 0; room < 1200; room++) {
      width = 5 + room % 11; height = 6 + int(room / 11) % 10
      plot = is_rearranged && room < 50 ? 2 * (room * 37 % 1200) + 1 : 2 * room
      if (is_rival && room < 50) plot = 2 * (room * 11 + 601) + 1
      left = plot % 49 * 20 + 2; top = int(plot / 49) * 20 + 2
      if (is_rearranged && left > 500) left += 30
      for (y = 0; y < height; y++) for (x = 0; x < width; x++)
        if (x == 0 || y == 0 || x == width - 1 || y == height - 1) tile[left + x, top + y] = "#"
      kind = int(room / 110)
      tile[left + 1 + kind % 3, top + 1 + int(kind / 3)] = "o"
      if (has_treasure) tile[left + int(width / 2), top + height - 1] = "$"
    }
    print "[legend]\n# = wall\n. = floor\no = pillar\n$ = treasure\n\n[map]"
    for (y = 0; y < 1000; y++) {
      row = ""
      for (x = 0; x < (is_rearranged ? 1030 : 1000); x++) row = row ((x, y) in tile ? tile[x, y] : ".")
      print row
    }
  }'
}

draw 0 0 > base
draw 1 0 > ours
draw 0 1 > theirs
draw 1 1 > expected

start=$(date +%s)
"$PROGRAM" base ours theirs --out merged 2> summary
echo "the merge took $(( $(date +%s) - start )) s"
head -n "$(wc -l < expected)" merged | cmp - expected
[ "$(grep -c moved summary)" = 50 ]

draw 0 1 1 > rival
start=$(date +%s)
"$PROGRAM" base ours rival --take ours --out merged 2> summary
echo "taking a side took $(( $(date +%s) - start )) s"
head -n "$(wc -l < expected)" merged | cmp - expected
[ "$(grep -c 'theirs gave up: moved' summary)" = 50 ]
