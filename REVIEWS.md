# Reviews

## 2027-01-09, of commit 02cfc6f
Two bugs, both of which give a wrong map with exit code 0 and "no conflicts".

**What I tried,** with the built program:
- 30,000 wild merges, with `--take` at conflicts. Nothing panicked. In 10,000 of them I also swapped the
  copies, and merged one with itself, and neither went wrong. In 2,000 I checked that the two outputs of
  `--conflicts` make up the usual result, and they did.
- About 29,000 merges with a known answer: moved rooms, widened and narrowed maps, and added items.
- Renamed, traded and reused symbols, CR LF, a space as a tile, and each of README.md's limits.
- Outputs that are links, pipes, inputs, each other, closed or full, and piping the program into itself.
- Maps of up to a million tiles that were redrawn at random. The slowest took 39 s. A redrawn cave or maze of
  only 100 by 100 takes 10 s.
- Seed 122 of "both enlarge the map alike", which fails. I don't count it: theirs put one trap on a column
  that both inserted, and one where a wall was in the original, so both `X`s follow NOTES.md.

The maps below have the legend `# = wall`, `. = floor`, `+ = door`, `$ = gold`, `^ = trap` and `k = key`.

### Bug 1. In a map that's mostly rock, a change that both made is made twice
Both widen a cave by two columns, and theirs also adds gold:

    base      ours        theirs      merged
    ########  ##########  ##########  ###########
    ########  ##########  ##########  ###########
    #......#  #........#  #........#  #.........#
    #......#  #........#  #.$......#  #.$.......#
    #......#  #........#  #........#  #.........#
    ########  ##########  ##########  ###########
    ########  ##########  ##########  ###########

The right answer is theirs, 10 wide, since it already has all of ours. NOTES.md says that a new line is
taken to be where an item is "unless taking the last gives the two people more changes in common", and here
it does. The program made the map 11 wide. With a border that's one tile thick, it gets this right.

It's common. On 400 maps of 40 by 20, with five caves in rock, both inserted the same 1 to 3 columns, and
theirs added three pieces of gold. 98 merged cleanly and were too wide, and 55 had conflicts.

Items are doubled too. Here both add the same gold, and ours widens the cave. The right answer is ours:

    base      ours        theirs    merged
    ########  ##########  ########  ##########
    ########  ##########  ########  ##########
    #......#  #........#  #......#  #........#
    #......#  #.$......#  #.$....#  #.$$.....#
    #......#  #........#  #......#  #........#
    ########  ##########  ########  ##########
    ########  ##########  ########  ##########

Deletions are doubled as well. If both narrow such a cave by one column, and ours also removes a key from
it, the merged cave is narrower by two.

### Bug 2. A room that moves near the outer wall leaves the other's edits behind
Ours moves the map's only room down by one row, unchanged, and theirs puts gold in it:

    base                ours                theirs              merged
    ##################  ##################  ##################  ##################
    #........######..#  #................#  #........######..#  #.........$$.....#
    #........#....+..#  #........######..#  #........#$$..+..#  #........######..#
    #........######..#  #........#....+..#  #........######..#  #........#....+..#
    #................#  #........######..#  #................#  #........######..#
    ##################  ##################  ##################  ##################

The gold should be in the room, at row 4, columns 11 and 12. SPEC.md says that moved blocks are detected and
that edits travel with them, and this move meets NOTES.md's terms for one. The program put the gold outside,
and reported a move the other way: "moved a 4x3 block from row 3, column 11 to row 2, column 11".

Here the room slides 7 columns, and the gold should be at row 3, column 10. The program left it in the open,
and reported "moved a 5x4 block from row 2, column 4 to row 2, column 10":

    base                  ours                  theirs                merged
    ####################  ####################  ####################  ####################
    #########..........#  #.......########...#  #########..........#  #.......########...#
    ##......#..........#  #.......#......#...#  ##$.....#..........#  #.$.....#......#...#
    ##......#..........#  #.......#......#...#  ##......#..........#  #.......#......#...#
    #########..........#  #.......########...#  #########..........#  #.......########...#
    #..................#  #..................#  #..................#  #..................#
    #..................#  #..................#  #..................#  #..................#
    ####################  ####################  ####################  ####################

README.md warns of such slips on crowded maps, but these have one room. I moved one room in an empty walled
hall, with various sizes and steps. If it started against the outer wall, 27 of 1,056 merges were clean and
wrong. From one tile away, 15 of 1,824 were. From three tiles away, or with no outer wall, none was.

### For the owner to decide
I saw each of these. They follow README.md or NOTES.md, but could hurt a user, since none is marked.
1. **Two different items on one tile, if one person also widened the map.** In a hall whose row is `#.....#`,
   ours has `#.$.....#` and theirs `#.^...#`. The result is `#.$^....#`, since the gold is taken to be on a new
   column. SPEC.md says that this is always a conflict, and widening is its own example.
2. **A moved room vanishes** if the other person draws a pond over it, clears it but for one item, or deletes
   the rows that it moved along.
3. **An item that both moved is doubled.** `.k....`, `...k..` and `.....k` give `...k.k`.
4. **Edits stay behind** if the other person rotated the room as they moved it. So does a strip that was added
   to a moved cave, which ends up sealed in rock.
5. **Treasure is copied at a crossing.** If ours' new column has two pieces of gold, one above the other, and
   theirs inserts a row between them, the result has three.
6. **An item between two rooms that went the same way goes with them,** though it was in neither.
7. **An item shifts if the other person redrew the whole map,** since chance likenesses pass for inserted lines,
   and now and then for moves. That happened in 48 of 200 redrawn caves of 40 by 20, and 72 of 200 forests of
   30 by 15.
8. **Stripping trailing spaces shrinks the map,** if a space is a tile, and whole columns or rows were spaces.
9. **A failed write of the level still replaces the `--conflicts` file.** With standard output on a full
   disk, it exits with 2, and the marks of the earlier merge are gone.

## 2027-01-09, of commit edccb33
Four more bugs. In each, an edit inside a moved room ends up in the wrong place, with exit code 0 and "no
conflicts". Neither a crowded map nor an outer wall is needed. The two bugs above are still open.

**What I tried,** with the built program, where the last review didn't:
- About 17,000 merges with a known answer, in which rooms moved. The rooms had ten shapes, and stood on plain,
  wooded, checkered and two-colored ground. They traded places, took each other's places, shared a wall, had
  their corridors redrawn, or moved as the map was cropped or extended.
- About 5,400 merges with `--take`, at an `X`, `M`, `C`, `D`, `T` or `S`, each compared with the merge in which
  the loser never made that change. 241 differed, all of them with inserted or deleted lines. In those that I
  read, the lines weren't found where their author had put them, as in case 1 below.
- Legends that were changed along with a move or a widening, and emoji as symbols.
- Checkered, mirrored and maze maps of 200 by 200, and side-scrollers of 5,000 by 20. The slowest took 10 s.

Nothing panicked. The maps below have the same legend as those above, and also `, = grass`, `~ = water`,
`o = pillar` and `m = monster`.

### Bug 1. A room that takes a similar room's place gives its edits to that room
Ours moves both rooms to the right, unchanged, so that the first stands where the second did. Theirs puts
gold in the first:

    base                              ours
    ................................  ................................
    .#######....########............  ............#######....########.
    .#.....#....#......+............  ............#.....#....#......+.
    .+.....#....#......#............  ............+.....#....#......#.
    .#k....#....#k.....#............  ............#k....#....#k.....#.
    .#######....########............  ............#######....########.
    ................................  ................................

    theirs                            merged
    ................................  ................................
    .#######....########............  ............#######....########.
    .#.....#....#......+............  ............#.....#....#......+.
    .+$....#....#......#............  ............+.....#....#$.....#.
    .#k....#....#k.....#............  ............#k....#....#k.....#.
    .#######....########............  ............#######....########.
    ................................  ................................

The gold should be in the first room, at row 4, column 14. The rooms differ in width and in their doors, and
each is in ours exactly once, so SPEC.md has the edit travel. The program put it in the second room, and
reported only "moved a 6x5 block from row 2, column 2 to row 2, column 24". Of 500 such pairs of rooms, one
tile apart in width and with a random door and item each, 76 merged cleanly and wrongly.

### Bug 2. A room with wide openings on opposite sides leaves the edits between them behind
Ours moves the map's only room, unchanged, and theirs puts gold in the middle of it:

    base                 ours                 theirs               merged
    ...................  ...................  ...................  ...................
    .##...##...........  ...........##...##.  .##...##...........  ...........##...##.
    .#.....#...........  ...........#.....#.  .#..$..#...........  ....$......#.....#.
    .#.....#...........  ...........#.....#.  .#.....#...........  ...........#.....#.
    .##...##...........  ...........##...##.  .##...##...........  ...........##...##.
    ...................  ...................  ...................  ...................

The gold should be in the room, at row 3, column 15, or at least be marked. The program left it in the open,
and reported two moves of 2x4 blocks. It gets this right if the openings are two tiles wide, or if there's
only one. Of 391 such rooms, with the gold anywhere inside, 102 merged cleanly and wrongly. For some of them
no move was reported at all.

### Bug 3. Rooms of the same shape that trade places don't always take their edits along
Ours swaps two rooms, and theirs puts gold in the left one:

    base                 ours                 theirs               merged
    ...................  ...................  ...................  ...................
    .#######...#######.  .#######...#######.  .#######...#######.  .#######...#######.
    .#.oko.#...#mm...#.  .#mm...#...#.oko.#.  .#.oko$#...#mm...#.  .#mm..$#...#.oko.#.
    .#.....#...#m.k..#.  .#m.k..#...#.....#.  .#.....#...#m.k..#.  .#m.k..#...#.....#.
    .#km...#...#o....#.  .#o....#...#km...#.  .#km...#...#o....#.  .#o....#...#km...#.
    .###+###...##+####.  .##+####...###+###.  .###+###...##+####.  .##+####...###+###.
    ...................  ...................  ...................  ...................

The gold should be at row 3, column 17, since NOTES.md says that "two rooms of the same shape that trade
contents count as having traded places". The program reported two 4x5 blocks that traded places, but left the
gold with the monsters. Here it reported no move, and the gold, which belongs at row 3, column 14, stayed too:

    base                 ours                 theirs               merged
    ...................  ...................  ...................  ...................
    .#######...#######.  .#######...#######.  .#######...#######.  .#######...#######.
    .#.....#...#.....#.  .#.....#...#.....#.  .#.$...#...#.....#.  .#.$...#...#.....#.
    .+...k.#...#^....+.  .#^....+...+...k.#.  .+...k.#...#^....+.  .#^....+...+...k.#.
    .#######...#######.  .#######...#######.  .#######...#######.  .#######...#######.
    ...................  ...................  ...................  ...................

Of 1,942 swaps of rooms that had 1 to 5 items and differed in at least 3 tiles, 92 were clean and wrong.

### Bug 4. If a room is nudged on ground of two kinds, its edits don't move with it
Ours moves a hut at the edge of a lawn one tile to the left, and theirs puts gold in its center:

    base           ours           theirs         merged
    ......,,,,,,,  ......,,,,,,,  ......,,,,,,,  ......,,,,,,,
    ......,,,,,,,  ......,,,,,,,  ......,,,,,,,  ......,,,,,,,
    ....#####,,,,  ...#####,,,,,  ....#####,,,,  ...#####,,,,,
    ....#...#,,,,  ...#...#,,,,,  ....#...#,,,,  ...#...#,,,,,
    ....#...#,,,,  ...#...#,,,,,  ....#.$.#,,,,  ...#..$#,,,,,
    ....+...#,,,,  ...+...#,,,,,  ....+...#,,,,  ...+...#,,,,,
    ....#####,,,,  ...#####,,,,,  ....#####,,,,  ...#####,,,,,
    ......,,,,,,,  ......,,,,,,,  ......,,,,,,,  ......,,,,,,,
    ......,,,,,,,  ......,,,,,,,  ......,,,,,,,  ......,,,,,,,

The gold should still be in the center, at row 5, column 6. The program put it against the wall, and reported
"deleted column 4" and "inserted column 6", though the lawn's edge didn't move. Of 481 such nudges, 7 were
clean and wrong, and of 480 on plain ground, none was. On a checkered floor, 44 of about 660 moves were.

### For the owner to decide
I saw each of these. They follow README.md or NOTES.md, but could hurt a user.
1. **`--take` can undo a widening that wasn't in conflict.** Ours adds two columns at the right, and a 2x2 pond
   on open ground, where theirs moves a room. The pond is taken to be on the new columns, so `--take theirs`
   gives those up, and the map has its old width. A loser's moved room can take one of two new columns with it
   in the same way. Standard error does name them.
2. **A room that's moved and given new walls leaves the other's edits behind, unmarked.** That's so even if
   its mover only changed `# = wall` to `W = stone` all over the map. With `# = stone`, the edits travel.
3. **Rewording a meaning splits it in two.** If ours widens a hall, and theirs changes `. = floor` to
   `. = stone floor`, the new columns are a stripe of `! = floor`, with no conflict.
4. **An item in a room that the other person erased is left in the open,** unmarked, if nobody moved the room.
5. **Hundreds of plain rooms that all moved a little lose their edits.** With 900 of them on a map of 360 by
   300, and gold in each, 314 pieces were out of place and unmarked, among 373 conflicts.
