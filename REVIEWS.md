# Reviews

## 2027-01-09, of commit 02cfc6f
Two bugs, both of which give a wrong map with exit code 0 and "no conflicts".

**What I tried,** with the built program:
- 30,000 wild merges, with `--take` at conflicts. Nothing panicked. In 10,000 of them I also swapped the
  copies, and merged one with itself, and neither went wrong. In 2,000 I checked that the two outputs of
  `--conflicts` make up the usual result, and they did.
- About 29,000 merges with a known answer: moved rooms, widened and narrowed maps, and added items.
- Renamed, traded and reused symbols, CR LF, a space as a tile, and each of README.md's limits.
- Outputs that are links, pipes, inputs, each other, closed or full, and piping the program into itself.
- Maps of up to a million tiles that were redrawn at random. The slowest took 39 s. A redrawn cave or maze of
  only 100 by 100 takes 10 s.
- Seed 122 of "both enlarge the map alike", which fails. I don't count it: theirs put one trap on a column
  that both inserted, and one where a wall was in the original, so both `X`s follow NOTES.md.

The maps below have the legend `# = wall`, `. = floor`, `+ = door`, `$ = gold`, `^ = trap` and `k = key`.

### Bug 1. In a map that's mostly rock, a change that both made is made twice
Both widen a cave by two columns, and theirs also adds gold:

    base      ours        theirs      merged
    ########  ##########  ##########  ###########
    ########  ##########  ##########  ###########
    #......#  #........#  #........#  #.........#
    #......#  #........#  #.$......#  #.$.......#
    #......#  #........#  #........#  #.........#
    ########  ##########  ##########  ###########
    ########  ##########  ##########  ###########

The right answer is theirs, 10 wide, since it already has all of ours. NOTES.md says that a new line is
taken to be where an item is "unless taking the last gives the two people more changes in common", and here
it does. The program made the map 11 wide. With a border that's one tile thick, it gets this right.

It's common. On 400 maps of 40 by 20, with five caves in rock, both inserted the same 1 to 3 columns, and
theirs added three pieces of gold. 98 merged cleanly and were too wide, and 55 had conflicts.

Items are doubled too. Here both add the same gold, and ours widens the cave. The right answer is ours:

    base      ours        theirs    merged
    ########  ##########  ########  ##########
    ########  ##########  ########  ##########
    #......#  #........#  #......#  #........#
    #......#  #.$......#  #.$....#  #.$$.....#
    #......#  #........#  #......#  #........#
    ########  ##########  ########  ##########
    ########  ##########  ########  ##########

Deletions are doubled as well. If both narrow such a cave by one column, and ours also removes a key from
it, the merged cave is narrower by two.

### Bug 2. A room that moves near the outer wall leaves the other's edits behind
Ours moves the map's only room down by one row, unchanged, and theirs puts gold in it:

    base                ours                theirs              merged
    ##################  ##################  ##################  ##################
    #........######..#  #................#  #........######..#  #.........$$.....#
    #........#....+..#  #........######..#  #........#$$..+..#  #........######..#
    #........######..#  #........#....+..#  #........######..#  #........#....+..#
    #................#  #........######..#  #................#  #........######..#
    ##################  ##################  ##################  ##################

The gold should be in the room, at row 4, columns 11 and 12. SPEC.md says that moved blocks are detected and
that edits travel with them, and this move meets NOTES.md's terms for one. The program put the gold outside,
and reported a move the other way: "moved a 4x3 block from row 3, column 11 to row 2, column 11".

Here the room slides 7 columns, and the gold should be at row 3, column 10. The program left it in the open,
and reported "moved a 5x4 block from row 2, column 4 to row 2, column 10":

    base                  ours                  theirs                merged
    ####################  ####################  ####################  ####################
    #########..........#  #.......########...#  #########..........#  #.......########...#
    ##......#..........#  #.......#......#...#  ##$.....#..........#  #.$.....#......#...#
    ##......#..........#  #.......#......#...#  ##......#..........#  #.......#......#...#
    #########..........#  #.......########...#  #########..........#  #.......########...#
    #..................#  #..................#  #..................#  #..................#
    #..................#  #..................#  #..................#  #..................#
    ####################  ####################  ####################  ####################

README.md warns of such slips on crowded maps, but these have one room. I moved one room in an empty walled
hall, with various sizes and steps. If it started against the outer wall, 27 of 1,056 merges were clean and
wrong. From one tile away, 15 of 1,824 were. From three tiles away, or with no outer wall, none was.

### For the owner to decide
I saw each of these. They follow README.md or NOTES.md, but could hurt a user, since none is marked.
1. **Two different items on one tile, if one person also widened the map.** In a hall whose row is `#.....#`,
   ours has `#.$.....#` and theirs `#.^...#`. The result is `#.$^....#`, since the gold is taken to be on a new
   column. SPEC.md says that this is always a conflict, and widening is its own example.
2. **A moved room vanishes** if the other person draws a pond over it, clears it but for one item, or deletes
   the rows that it moved along.
3. **An item that both moved is doubled.** `.k....`, `...k..` and `.....k` give `...k.k`.
4. **Edits stay behind** if the other person rotated the room as they moved it. So does a strip that was added
   to a moved cave, which ends up sealed in rock.
5. **Treasure is copied at a crossing.** If ours' new column has two pieces of gold, one above the other, and
   theirs inserts a row between them, the result has three.
6. **An item between two rooms that went the same way goes with them,** though it was in neither.
7. **An item shifts if the other person redrew the whole map,** since chance likenesses pass for inserted lines,
   and now and then for moves. That happened in 48 of 200 redrawn caves of 40 by 20, and 72 of 200 forests of
   30 by 15.
8. **Stripping trailing spaces shrinks the map,** if a space is a tile, and whole columns or rows were spaces.
9. **A failed write of the level still replaces the `--conflicts` file.** With standard output on a full
   disk, it exits with 2, and the marks of the earlier merge are gone.
