import random
import ./helpers { Picture, cluttered_hall, level_of, meanings }
import ./report

fn merge_pictures(base: Picture, ours: Picture, theirs: Picture) -> Merged {
  merge(level_of(base), level_of(ours), level_of(theirs))
}

// A scene has five pictures side by side: the base, ours, theirs, the merged map and
// its conflict grid.
fn check(scene: Str) { check_panels(helpers.panels(scene)) }

// Checks it again with its rows as columns.
fn check_both_ways(scene: Str) {
  check(scene)
  check_panels(helpers.panels(scene).map(panel => panel.transposed()))
}

fn check_panels(panels: [Picture]) {
  merged = merge_pictures(panels[0], panels[1], panels[2])
  expect level.draw(merged.level.map) == level.draw(level_of(panels[3]).map)
  expect level.draw(report.conflict_grid(merged)) == level.draw(level_of(panels[4]).map)

  // Which copy is ours only affects what's drawn at a conflict.
  swapped = merge_pictures(panels[0], panels[2], panels[1])
  expect report.conflict_grid(swapped) == report.conflict_grid(merged)
  if merged.conflicts.is_empty() { expect swapped.level == merged.level }
}

test "edits follow the lines that the other person inserted and deleted" {
  check("""
    ###### | ######## | ###### | ######## | ........
    #a..b# | #a....b# | #a..b# | #a....b# | ........
    #.cd.# | #.c..d.# | #.cd$# | #.c..d$# | ........
    #e..f# | ######## | #e..f# | ######## | ........
    ###### |          | ###### |          |
    """)
}

test "lines inserted at different places are all kept" {
  check("""
    abc | a1bc | abc2 | a1bc2 | .....
    def | d1ef | def2 | d1ef2 | .....
    """)
}

test "lines inserted at the same place are merged tile by tile" {
  check("""
    abc | a1bc | a13bc | a13bc | .....
    def | d1ef | d23ef | d13ef | .X...
    """)
}

test "lines that both inserted are there once, though each also dropped an item on open ground" {
  check("""
    ######### | ############ | ############ | ############ | ............
    #a......# | #a.$.......# | #a.........# | #a.$.......# | ............
    #.......# | #..........# | #..........# | #..........# | ............
    #b......# | #b.........# | #b...^.....# | #b...^.....# | ............
    #.......# | #..........# | #..........# | #..........# | ............
    ######### | ############ | ############ | ############ | ............
    """)
}

test "a cave in rock that both widened is widened once" {
  check_both_ways("""
    ######## | ########## | ########## | ########## | ..........
    ######## | ########## | ########## | ########## | ..........
    #......# | #........# | #........# | #........# | ..........
    #......# | #........# | #.$......# | #.$......# | ..........
    #......# | #........# | #........# | #........# | ..........
    ######## | ########## | ########## | ########## | ..........
    ######## | ########## | ########## | ########## | ..........
    """)
}

test "gold that both put in a cave is there once, though one widened the cave" {
  check_both_ways("""
    ######## | ########## | ######## | ########## | ..........
    ######## | ########## | ######## | ########## | ..........
    #......# | #........# | #......# | #........# | ..........
    #......# | #.$......# | #.$....# | #.$......# | ..........
    #......# | #........# | #......# | #........# | ..........
    ######## | ########## | ######## | ########## | ..........
    ######## | ########## | ######## | ########## | ..........
    """)
}

test "a hall that both narrowed is narrowed once, though one took a key out of it" {
  check_both_ways("""
    ######## | ####### | ####### | ####### | .......
    #......# | #.....# | #.....# | #.....# | .......
    #.k....# | #.....# | #.k...# | #.....# | .......
    #......# | #.....# | #.....# | #.....# | .......
    ######## | ####### | ####### | ####### | .......
    """)

  // Here the column can't be the last.
  check_both_ways("""
    ######## | ####### | ####### | ####### | .......
    #......# | #.....# | #.....# | #.....# | .......
    #...k..# | #.....# | #..k..# | #.....# | .......
    #......# | #.....# | #.....# | #.....# | .......
    ######## | ####### | ####### | ####### | .......
    """)
}

test "a hall that both widened is widened once, though one erased a key and put gold beside it" {
  check_both_ways("""
    ######## | ######### | ######### | ######### | .........
    #..k...# | #...$...# | #..k....# | #...$...# | .........
    #......# | #.......# | #.......# | #.......# | .........
    ######## | ######### | ######### | ######### | .........
    """)
}

test "a hall that each widened on their own side of a key is widened twice" {
  check_both_ways("""
    ######## | ######### | ######### | ########## | ..........
    #..k...# | #...k...# | #..k....# | #...k....# | ..........
    #......# | #.......# | #.......# | #........# | ..........
    ######## | ######### | ######### | ########## | ..........
    """)
}

test "a cave that one widened and the rock that the other added beside it are both kept" {
  check_both_ways("""
    ######## | ######### | ######### | ########## | ..........
    #....### | #.....### | #....#### | #.....#### | ..........
    #....### | #.....### | #....#### | #.....#### | ..........
    ######## | ######### | ######### | ########## | ..........
    """)
}

test "two items on one tile are a conflict, though one person also widened the hall" {
  check_both_ways("""
    ####### | ######### | ####### | ######### | .........
    #.....# | #.......# | #.....# | #.......# | .........
    #.....# | #.$.....# | #.^...# | #.$.....# | ..X......
    #.....# | #.......# | #.....# | #.......# | .........
    ####### | ######### | ####### | ######### | .........
    """)

  check_both_ways("#.....# | #.$.....# | #.^...# | #.$.....# | ..X......")
}

test "in a hall where the two drew on different tiles, an item is still on its author's new line" {
  check_both_ways("""
    ############# | ############### | ############# | ############### | ...............
    #.....#.....# | #......#......# | #.....#.....# | #......#......# | ...............
    #.....#.....# | #.$....#.$....# | #.^...#...^.# | #.$....#.$..^.# | ..X............
    #.....#.....# | #......#......# | #.....#.....# | #......#......# | ...............
    ############# | ############### | ############# | ############### | ...............
    """)
}

test "two items on one tile of a moved room are a conflict, though one person also widened it" {
  check_both_ways("""
    .#######.1 | .........1 | .########.1 | ..........1 | ...........
    .#....k#.2 | .........2 | .#.^...k#.2 | ..........2 | ...........
    .#######.3 | .........3 | .########.3 | ..........3 | ...........
    .........4 | .#######.4 | ..........4 | .########.4 | ...........
    .........5 | .#.$..k#.5 | ..........5 | .#.$...k#.5 | ...X.......
    .........6 | .#######.6 | ..........6 | .########.6 | ...........
    """)
}

test "unrelated work isn't taken for a change that both made" {
  [base, ours] = helpers.panels("""
    ################################# | #####################################
    #...............................# | #...................................#
    #...............................# | #...................................#
    #...............................# | #......####+##......................#
    #..........#####.....######.....# | #......#..>..#......................#
    #..........#...#.....#..._#.....# | #......#.....#.#####.....######.....#
    #..........#k..#.....#....#.....# | #......#.....#.#..~#.....#..._#.....#
    #..........###+#.....#>...#.....# | #......#..I..#.#k..#.....#....#.....#
    #....................##+###.....# | #......#######.###+#.....#>^^.#.....#
    #...............................# | #........................##+###.....#
    #.....................##+##.....# | #...................................#
    #....####+##..........#...#.....# | #.........................##+##.....#
    #....#..>..#..........#.C.#.....# | #.........................#...#.....#
    #....#.....#..........#..C#.....# | #.........................#.C.#.....#
    #....#.....#..........#####.....# | #.........................#..C#.....#
    #....#..I..#....................# | #.........................#####.....#
    #....#######....................# | #...................................#
    #...............................# | #...................................#
    #...............................# | #...................................#
    #...............................# | #...................................#
    #...............................# | #...................................#
    ################################# | #...................................#
                                      | #####################################
    """)
    else panic("there are two pictures")
  [theirs, expected] = helpers.panels("""
    ################################# | #####################################
    #...............................# | #...................................#
    #...............................# | #...................................#
    #...............................# | #......####+##......................#
    #....................######.....# | #......#..>..#......................#
    #....................#..._#.....# | #......#.....#...........######.....#
    #....................#....#.....# | #......#.....#...........#..._#.....#
    #....................#>...#.....# | #......#..I..#...........#....#.....#
    #....................##+###.....# | #......#######...........#>^^.#.....#
    #...............................# | #........................##+###.....#
    #.....................##+##.....# | #...................................#
    #....####+##..........#...#.....# | #.........................##+##.....#
    #....#..>..#..........#.CI#.....# | #.........................#...#.....#
    #....#.....#..........#..C#.....# | #.........................#.CI#.....#
    #....#.....#..........#####.....# | #.........................#..C#.....#
    #....#..I..#...#####............# | #.........................#####.....#
    #....#######...#...#............# | #..................#####............#
    #..............#k..#............# | #..................#..~#............#
    #..............###+#............# | #..................#k..#............#
    #...............................# | #..................###+#............#
    #...............................# | #...................................#
    ################################# | #...................................#
                                      | #####################################
    """)
    else panic("there are two pictures")
  for merged in [merge_pictures(base, ours, theirs), merge_pictures(base, theirs, ours)] {
    expect merged.conflicts == []
    expect merged.level.map == level_of(expected).map
  }
}

test "new lines aren't placed so that two unrelated rooms collide" {
  check("""
    ############## | ################## | ############## | ################## | ..................
    #............# | #................# | #............# | #................# | ..................
    #............# | #................# | #............# | #................# | ..................
    #............# | #.....####.......# | #............# | #.....####.......# | ..................
    #............# | #.....#k.#.......# | #......###...# | #.....#k.#.###...# | ..................
    #.......###..# | #.....####..###..# | #......#o#...# | #.....####.#o#...# | ..................
    #.####..#o#..# | #...........#o#..# | #.####.###...# | #..........###...# | ..................
    #.#k.#..###..# | #...........###..# | #.#k.#.......# | #................# | ..................
    #.####.......# | #................# | #.####.......# | #................# | ..................
    #............# | #................# | #............# | #................# | ..................
    ############## | ################## | ############## | ################## | ..................
    """)
}

test "a deleted line stays if the other person changed it" {
  check("""
    abcd | ad | abcd | abd | ...
    efgh | eh | e$gh | e$h | .D.
    """)
}

test "a deleted row stays if the other person's new column has something of note on it" {
  check("""
    abc | abc | a.bc | a.bc | ....
    def | ghi | d$ef | d$ef | .D..
    ghi |     | g.hi | g.hi | ....
    """)

  check("""
    abc | abc | a#bc | a#bc | ....
    def | ghi | d#ef | g#hi | ....
    ghi |     | g#hi |      |
    """)
}

test "a room that's built in new columns keeps the rows that the other person deleted" {
  check("""
    ######## | ################ | ######## | ################ | ................
    #a.....# | #a.............# | #a.....# | #a.............# | ................
    #......# | #.......#####..# | #.b....# | #.......#####..# | ........DDDDD...
    #......# | #.......#...#..# | ######## | #.......#...#..# | ........DDDDD...
    #......# | #.......#####..# |          | #.......#####..# | ........DDDDD...
    #.b....# | #.b............# |          | #.b............# | ................
    ######## | ################ |          | ################ | ................
    """)

  // This one is built against the outer wall.
  check("""
    ######## | ############## | ######## | ############## | ..............
    #a.....# | #a...........# | #a.....# | #a...........# | ..............
    #c.....# | #c.......##### | #d.....# | #c.......##### | ..........DDD.
    #d.....# | #d.......#...# | #e.....# | #d.......#...# | ..............
    #e.....# | #e.......##### | #.b....# | #e.......##### | ..............
    #.b....# | #.b..........# | ######## | #.b..........# | ..............
    ######## | ############## |          | ############## | ..............
    """)
}

test "an item in a new column keeps a deleted row, even if there's another like it next to it" {
  check("""
    abc | abc | a$bc | a$bc | ....
    def | ghi | d$ef | d$ef | .D..
    ghi |     | g.hi | g.hi | ....
    """)
}

test "a new line that leaves a gap in what the other drew is a conflict" {
  check("""
    ################ | ################## | ################ | ################## | ..................
    #..............# | #................# | #..............# | #................# | ..................
    #..............# | #................# | #.....######...# | #.....###..###...# | .........GG.......
    #..............# | #................# | #.....#.$..#...# | #.....#.$....#...# | ..................
    #..............# | #................# | #.....###+##...# | #.....###..+##...# | .........GG.......
    #..............# | #................# | #..............# | #................# | ..................
    #.#.##.#.##.#..# | #.#.##.#...##.#..# | #.#.##.#.##.#..# | #.#.##.#...##.#..# | ..................
    ################ | ################## | ################ | ################## | ..................
    """)

  check("""
    ############ | ############ | ############ | ############ | ............
    #..........# | #......#...# | #..........# | #......#...# | ............
    #.~........# | #.~....#...# | #.~........# | #.~....#...# | ............
    #..~.......# | #..~...#.k.# | #..~.......# | #..~...#.k.# | ............
    #...~......# | #...~..#...# | #..........# | #..........# | .......G....
    #..........# | #......#...# | #...~......# | #...~..#...# | ............
    ############ | ############ | #..........# | #......#...# | ............
                 |              | ############ | ############ | ............
    """)
}

test "a new tile is a gap only if it brings back what one of two joined tiles was" {
  // From the top: a wall that meets an old one, two changes, an erased wall, a lone item, a wall
  // that the new column goes on with, one that it has a door in, and one that's beside a pond.
  check("""
    1.#..A | 1.#...A | 1.##.A | 1.#.#.A | ...G...
    2....B | 2.....B | 2.#+.B | 2.#.+.B | ...G...
    3.##.C | 3.###.C | 3....C | 3..#..C | ...G...
    4....D | 4.....D | 4.$..D | 4.$...D | .......
    5....E | 5..#..E | 5.##.E | 5.###.E | .......
    6....F | 6..+..F | 6.##.F | 6.#+#.F | .......
    7~~..G | 7~~...G | 7~~#.G | 7~~.#.G | .......
    abcdef | abc*def | abcdef | abc*def | .......
    """)
}

test "only the lines that the drawer didn't insert too can leave a gap" {
  check("""
    1....A | 1..#...A | 1.###.A | 1.##.#.A | ....G...
    abcdef | abc**def | abc*def | abc**def | ........
    """)
}

test "changes that travel with a room join nothing, though a new row parts their old place" {
  check("""
    #####.1 | ......1 | #####.1 | ......1 | .......
    #k..#.2 | ......2 | #k.~#.2 | ......2 | .......
    #...#.3 | ......^ | #..~#.3 | ......^ | .......
    #####.4 | ......3 | #####.4 | ......3 | .......
    ......5 | ......4 | ......5 | ......4 | .......
    ......6 | #####.5 | ......6 | #####.5 | .......
    ......7 | #k..#.6 | ......7 | #k.~#.6 | .......
    ......8 | #...#.7 | ......8 | #..~#.7 | .......
    ABCDEFG | #####.8 | ABCDEFG | #####.8 | .......
            | ABCDEFG |         | ABCDEFG | .......
    """)
}

test "blank lines go at the last place where they cut nothing" {
  check("""
    ################ | ################### | ################ | ################### | ...................
    #..............# | #.................# | #.........#..$.# | #............#..$.# | ...................
    #..............# | #.................# | #.........#....# | #............#....# | ...................
    #..............# | #.................# | #.........##+### | #............##+### | ...................
    #.####.........# | #.####............# | #.####.........# | #.####............# | ...................
    #.#k.+.........# | #.#k.+............# | #.#k.+.........# | #.#k.+............# | ...................
    #.####.........# | #.####............# | #.####.........# | #.####............# | ...................
    #..............# | #.................# | #..............# | #.................# | ...................
    ################ | ################### | ################ | ################### | ...................
    """)

  check("""
    ################## | ################## | #################### | #################### | ....................
    #................# | #................# | #..................# | #..................# | ....................
    #.#####..........# | #.........#####..# | #.#####............# | #...........#####..# | ....................
    #.#.k.#..........# | #.........#.k.#..# | #.#$k.#............# | #...........#$k.#..# | ....................
    #.##+##..........# | #.........##+##..# | #.##+##............# | #...........##+##..# | ....................
    #................# | #................# | #..................# | #..................# | ....................
    #.##.#.#.....#.#.# | #.##.#.#.....#.#.# | #.##.#.#.......#.#.# | #.##.#.#.......#.#.# | ....................
    ################## | ################## | #################### | #################### | ....................
    """)
}

test "blank lines stay last if they cut something at each of their places" {
  check("""
    a....b | a.....b | a....b | a.....b | .......
    c....d | c.....d | ###### | #####.# | .....G.
    """)
}

test "new lines can slide only as far as the copy stays the same" {
  check("""
    1$.....A | 1$.......A | 1$.....A | 1$.......A | ..........
    2......B | 2........B | 2.###### | 2...###### | ..........
    3......C | 3........C | 3......C | 3........C | ..........
    """)

  check("""
    1..$...A | 1..$.....A | 1..$...A | 1..$.....A | ..........
    2......B | 2........B | 2.###### | 2.#####..# | .......GG.
    3......C | 3........C | 3......C | 3........C | ..........
    """)
}

test "lines that are laid over the other's stay there, even if the rest of them leave a gap" {
  check("""
    1....A | 1......A | 1....*A | 1......A | .....X..
    2....B | 2......B | 2..#### | 2..##..# | .....XG.
    3....C | 3......C | 3....*C | 3......C | .....X..
    """)
}

test "a row that lengthens a moved cave doesn't slide out of it" {
  check("""
    ########## | ########## | ########## | ########## | ..........
    #....##### | ########## | #....##### | ########## | ..........
    #.k..##### | ########## | #....##### | #....##### | .SSSS.....
    #....##### | ########## | #.k..##### | ########## | ..........
    ########## | #####....# | #....##### | ########## | ..........
    ########## | #####.k..# | ########## | #####....# | ..........
    ########## | #####....# | ########## | #####.k..# | ..........
    ABCDEFGHIJ | ABCDEFGHIJ | ########## | #####....# | ..........
               |            | ABCDEFGHIJ | ABCDEFGHIJ | ..........
    """)
}

test "a wider and a taller room make one that's both" {
  check("""
    #### | ###### | #### | ###### | ......
    #$.# | #$...# | #$.# | #$...# | ......
    #..# | #....# | #..# | #....# | ......
    #### | ###### | #..# | #....# | ......
         |        | #### | ###### | ......
    """)
}

test "a new wall goes on across a new column of floor" {
  check("""
    a..b | a...b | a..b | a...b | .....
    c..d | c...d | #### | ##### | .....
         |       | c..d | c...d | .....
    """)
}

test "a new wall that crosses a new river is a conflict" {
  check("""
    ab | a~b | ab | a~b | ...
    cd | c~d | ## | ### | .+.
       |     | cd | c~d | ...
    """)
}

test "a crossing never gets a copy of the item next to it" {
  check("""
    abc | abc. | abc | abc. | ....
    def | def. | def | def. | ....
        |      | ..$ | ..$. | ...+
    """)
}

test "a tile that's in conflict has no say in a crossing" {
  check("""
    .... | ...## | ...$ | ...## | ...X.
         |       | .#.. | .#... | ....+
    """)
}

test "deleting the whole map between them is a conflict" { check("ab | a | b | ab | 00") }

test "an edit inside a moved room travels with it" {
  check("""
    ####....... | ........... | ##+#....... | ........... | ...........
    #..#....... | ......####. | #$.#....... | ......##+#. | ...........
    ####....... | ......#..#. | ####....... | ......#$.#. | ...........
    ........... | ......####. | .o......... | .o....####. | ...........
    """)
}

test "an edit travels with a room that overlaps its old place" {
  check("""
    .#####... | ..#####.. | .#####... | ..#####.. | .........
    .#...#... | ..#...#.. | .#$.^#... | ..#$.^#.. | .........
    .#####... | ..#####.. | .#####... | ..#####.. | .........
    ......... | ......... | ......... | ......... | .........
    """)
}

test "an edit travels with a cave that has an item, and moved by just one tile" {
  check("""
    ############## | ############## | ############## | ############## | ..............
    ###.......#### | ####.......### | ###.......#### | ####.......### | ..............
    ###....k..#### | ####....k..### | ###$...k..#### | ####$...k..### | ..............
    ###.......#### | ####.......### | ###.......#### | ####.......### | ..............
    ###.......#### | ####.......### | ###..^....#### | ####..^....### | ..............
    ############## | ############## | ############## | ############## | ..............
    ######.....### | ######.....### | ######.....### | ######.....### | ..............
    ######...o.### | ######...o.### | ######...o.### | ######...o.### | ..............
    ############## | ############## | ############## | ############## | ..............
    """)
}

test "each person's edit travels with the other's room" {
  check("""
    ####.###. | .....###. | ####..... | ......... | .........
    #..#.#.#. | .....#o#. | #$.#..... | ......... | .........
    ####.###. | .....###. | ####..... | ......... | .........
    ......... | ####..... | ......### | ####..### | .........
    ......... | #..#..... | ......#.# | #$.#..#o# | .........
    ......... | ####..... | ......### | ####..### | .........
    """)
}

test "edits travel with two rooms of the same shape that trade places" {
  check("""
    #######.####### | #######.####### | #######.###+### | ###+###.####### | ...............
    #.....#.#.....# | #.....#.#.....# | #....$#.#.....# | #.....#.#....$# | ...............
    #.ab..#.#.~~..# | #.~~..#.#.ab..# | #.ab..#.#.~~..# | #.~~..#.#.ab..# | ...............
    #.cd..#.#.~~..# | #.~~..#.#.cd..# | #.cd..#.#.~~..# | #.~~..#.#.cd..# | ...............
    #.....#.#.....# | #.....#.#.....# | #.....#.#.....# | #.....#.#.....# | ...............
    #######.####### | #######.####### | #######.####### | #######.####### | ...............
    ............... | ............... | ...o........... | ...o........... | ...............
    """)
}

test "a room that takes a similar room's place keeps its edits" {
  check_both_ways("""
    ................................ | ................................ | ................................ | ................................ | ................................
    .#######....########............ | ............#######....########. | .#######....########............ | ............#######....########. | ................................
    .#.....#....#......+............ | ............#.....#....#......+. | .#.....#....#......+............ | ............#.....#....#......+. | ................................
    .+.....#....#......#............ | ............+.....#....#......#. | .+$....#....#......#............ | ............+$....#....#......#. | ................................
    .#k....#....#k.....#............ | ............#k....#....#k.....#. | .#k....#....#k.....#............ | ............#k....#....#k.....#. | ................................
    .#######....########............ | ............#######....########. | .#######....########............ | ............#######....########. | ................................
    ................................ | ................................ | ................................ | ................................ | ................................
    """)
}

test "edits travel with rooms that trade places, though only parts of them seem to have moved" {
  check_both_ways("""
    ................... | ................... | ................... | ................... | ...................
    .#######...#######. | .#######...#######. | .#######...#######. | .#######...#######. | ...................
    .#.oko.#...#mm...#. | .#mm...#...#.oko.#. | .#.oko$#...#mm...#. | .#mm...#...#.oko$#. | ...................
    .#.....#...#m.k..#. | .#m.k..#...#.....#. | .#.....#...#m.k..#. | .#m.k..#...#.....#. | ...................
    .#km...#...#o....#. | .#o....#...#km...#. | .#km...#...#o....#. | .#o....#...#km...#. | ...................
    .###+###...##+####. | .##+####...###+###. | .###+###...##+####. | .##+####...###+###. | ...................
    ................... | ................... | ................... | ................... | ...................
    """)
}

test "edits travel with rooms that trade places, though no part of them seems to have moved" {
  check_both_ways("""
    ................... | ................... | ................... | ................... | ...................
    .#######...#######. | .#######...#######. | .#######...#######. | .#######...#######. | ...................
    .#.....#...#.....#. | .#.....#...#.....#. | .#.$...#...#.....#. | .#.....#...#.$...#. | ...................
    .+...k.#...#^....+. | .#^....+...+...k.#. | .+...k.#...#^....+. | .#^....+...+...k.#. | ...................
    .#######...#######. | .#######...#######. | .#######...#######. | .#######...#######. | ...................
    ................... | ................... | ................... | ................... | ...................
    """)
}

test "an edit between a room's wide openings travels with it" {
  check_both_ways("""
    ................... | ................... | ................... | ................... | ...................
    .##...##........... | ...........##...##. | .##...##........... | ...........##...##. | ...................
    .#.....#........... | ...........#.....#. | .#..$..#........... | ...........#..$..#. | ...................
    .#.....#........... | ...........#.....#. | .#.....#........... | ...........#.....#. | ...................
    .##...##........... | ...........##...##. | .##...##........... | ...........##...##. | ...................
    ................... | ................... | ................... | ................... | ...................
    """)
}

test "two changes to one tile of a moved room are a conflict where the room now is" {
  check("""
    #####...... | ......##### | #####...... | ......##### | ...........
    #...#...... | ......#^..# | #$.o#...... | ......#^.o# | .......X...
    #####...... | ......##### | #####...... | ......##### | ...........
    ~~......... | ~~......... | ~~......... | ~~......... | ...........
    """)
}

test "a room that both moved to one place has both their edits" {
  check("""
    #####...... | ......##### | ......##### | ......##### | ...........
    #...#...... | ......#^..# | ......#..$# | ......#^.$# | ...........
    #####...... | ......##### | ......##### | ......##### | ...........
    ~~......... | ~~......... | ~~......... | ~~......... | ...........
    """)
}

test "a room that both moved stays there, though one also moved the room beyond it" {
  check("""
    ######################## | ######################## | ######################## | ######################## | ........................
    #......................# | #......................# | #......................# | #......................# | ........................
    #.#####..........####..# | #........#####...####..# | #.####...#####.........# | #.####...#####.........# | ........................
    #.#.k.#..........#$.#..# | #......$.#.k.#...#$.#..# | #.#$.#...#.k.#.........# | #.#$.#.$.#.k.#.........# | ........................
    #.#...#..........#+##..# | #........#...#...#+##..# | #.#+##...#...#.........# | #.#+##...#...#.........# | ........................
    #.##+##................# | #........##+##.........# | #........##+##.........# | #........##+##.........# | ........................
    #......................# | #......................# | #......................# | #......................# | ........................
    #.##.#..###.#..#.##..#.# | #.##.#..###.#..#.##..#.# | #.##.#..###.#..#.##..#.# | #.##.#..###.#..#.##..#.# | ........................
    ######################## | ######################## | ######################## | ######################## | ........................
    """)
}

test "a room that both moved is moved once, though one moved its neighbor along with it" {
  check("""
    1..####.######..A | 1.####..######..A | 1.####.######...A | 1.####.######...A | .................
    2..#k.#.#....#..B | 2.#k.#..#....#..B | 2.#k.#.#....#...B | 2.#k.#.#....#...B | .................
    3..####.#..o.#..C | 3.####..#.$o.#..C | 3.####.#..o.#...C | 3.####.#.$o.#...C | .................
    4.......######..D | 4.......######..D | 4......######...D | 4......######...D | .................
    abcdefghijklmnpqr | abcdefghijklmnpqr | abcdefghijklmnpqr | abcdefghijklmnpqr | .................
    """)
}

test "a room that was moved to two places is a conflict at both" {
  check("""
    ....###.... | ###........ | ........### | ###.....### | MMM.....MMM
    ....#.#.... | #.#........ | ........#.# | #.#.....#.# | MMM.....MMM
    ....###.... | ###........ | ........### | ###.....### | MMM.....MMM
    ~~.......~~ | ~~.......~~ | ~~.......~~ | ~~.......~~ | ...........
    """)
}

test "a room that lands on the other person's edit is a conflict" {
  check("""
    ###..... | .....### | ###..... | .....### | ........
    #.#..... | .....#.# | #.#...$. | .....#.# | ......C.
    ###..... | .....### | ###..... | .....### | ........
    ~~...... | ~~...... | ~~...... | ~~...... | ........
    """)
}

test "erasing a room that the other person moved is a conflict" {
  check("""
    ################## | ################## | ################## | ################## | ..................
    #................# | #................# | #................# | #................# | ..................
    #.#####..........# | #.........#####..# | #................# | #.........#####..# | ..........DDDDD...
    #.#.k.#..........# | #.........#.k.#..# | #................# | #.........#.k.#..# | ..........D.D.D...
    #.#...#..........# | #.........#..$#..# | #................# | #.........#..$#..# | ..........D..DD...
    #.##+##..........# | #.........##+##..# | #................# | #.........##+##..# | ..........DDDDD...
    #................# | #................# | #................# | #................# | ..................
    #.##.#..###.#..#.# | #.##.#..###.#..#.# | #.##.#..###.#..#.# | #.##.#..###.#..#.# | ..................
    ################## | ################## | ################## | ################## | ..................
    """)
}

test "an erased room is drawn as its mover has it, and keeps any other conflict" {
  check("""
    #####......1 | ......#####1 | ...........1 | ......#####1 | ......DDDDD.
    #k.o#......2 | ......#$..#2 | .........^.2 | ......#$..#2 | ......DD.CD.
    #...#......3 | .~....#...#3 | ...........3 | .~....#...#3 | ......D...D.
    #####......4 | ......#####4 | ...........4 | ......#####4 | ......DDDDD.
    ABCDEFGHIJKL | ABCDEFGHIJKL | ABCDEFGHIJKL | ABCDEFGHIJKL | ............
    """)
}

test "a room is erased even if some of it went with a deleted row" {
  check("""
    ####......1 | ......####1 | ..........1 | ......####1 | ......DDDD.
    #k.#......2 | ......#k.#2 | ..........3 | ......#k.#2 | ......DD.D.
    ####......3 | ......####3 | ABCDEFGHIJK | ......####3 | ......DDDD.
    ABCDEFGHIJK | ABCDEFGHIJK |             | ABCDEFGHIJK | ...........
    """)
}

test "what's erased beside an erased room stays behind, and isn't torn" {
  check("""
    ####~~.....1 | ....~~.####1 | ...........1 | .......####1 | .......DDDD.
    #k.#.......2 | .......#k.#2 | ...........2 | .......#k.#2 | .......DD.D.
    ####.......3 | .......####3 | ...........3 | .......####3 | .......DDDD.
    ABCDEFGHIJKL | ABCDEFGHIJKL | ABCDEFGHIJKL | ABCDEFGHIJKL | ............
    """)
}

test "a room is erased even if its mover put another room on its old place" {
  check("""
    ...........0 | ...........0 | ...........0 | ...........0 | ............
    .####......1 | .~~~~..####1 | ...........1 | .~~~~..####1 | .......DDDD.
    .#k.#......2 | .~ab~..#k.#2 | ...........2 | .~ab~..#k.#2 | .......DD.D.
    .####......3 | .~~~~..####3 | ...........3 | .~~~~..####3 | .......DDDD.
    ...........4 | ...........4 | ...........4 | ...........4 | ............
    ...~~~~....5 | ...........5 | ...~~~~....5 | ...........5 | ............
    ...~ab~....6 | ...........6 | ...~ab~....6 | ...........6 | ............
    ...~~~~....7 | ...........7 | ...~~~~....7 | ...........7 | ............
    ABCDEFGHIJKL | ABCDEFGHIJKL | ABCDEFGHIJKL | ABCDEFGHIJKL | ............
    """)
}

test "erasing only part of a moved room travels with it" {
  check("""
    ####......1 | ......####1 | ..........1 | ..........1 | ...........
    #k.#......2 | ......#k.#2 | .k........2 | .......k..2 | ...........
    ####......3 | ......####3 | ..........3 | ..........3 | ...........
    ABCDEFGHIJK | ABCDEFGHIJK | ABCDEFGHIJK | ABCDEFGHIJK | ...........
    """)
}

test "an edit inside one of two twins that both moved is a conflict" {
  check("""
    ###..###... | ........... | ###..###... | ........... | ...........
    #.#..#.#... | ........... | #$#..#.#... | ........... | .?.........
    ###..###... | .......###. | ###..###... | .......###. | ...........
    ~~.......~~ | ~~.....#.#~ | ~~.......~~ | ~~.....#.#~ | ...........
    ........... | ###....###. | ........... | ###....###. | ...........
    ........... | #.#........ | ........... | #.#........ | ...........
    ........... | ###........ | ........... | ###........ | ...........
    """)
}

test "taking something out of a room whose move is unclear is a conflict" {
  check("""
    ####..####... | ............. | ####..####... | ............. | .............
    #o.#..#o.#... | ............. | #..#..#o.#... | ............. | .?...........
    ####..####... | ........####. | ####..####... | ........####. | .............
    ~~.........~~ | ~~......#o.#~ | ~~.........~~ | ~~......#o.#~ | .............
    ............. | ####....####. | ............. | ####....####. | .............
    ............. | #o.#......... | ............. | #o.#......... | .............
    ............. | ####......... | ............. | ####......... | .............
    """)

  check("""
    ................. | ................. | ................. | ................. | .................
    .#####........... | .........#######. | .#####........... | .........#######. | .................
    .#k..#........... | .........#k....#. | .#...#........... | .........#k....#. | ..?..............
    .#...#........... | .........#.....#. | .#............... | .........#.....#. | .....?...........
    .#####........... | .........#######. | .#####........... | .........#######. | .................
    ABCDEFGHIJKLMNOPQ | ABCDEFGHIJKLMNOPQ | ABCDEFGHIJKLMNOPQ | ABCDEFGHIJKLMNOPQ | .................
    """)
}

test "a row through the old place of twins that both moved is a conflict" {
  check("""
    ####..####...1 | .............1 | ####..####...1 | .............1 | ..............
    #..#..#..#...2 | .............2 | #..#..#..#...2 | .............2 | ..............
    ####..####...3 | .............3 | #..#..#..#...2 | #..#..#..#...2 | ????..????....
    .............4 | .............4 | ####..####...3 | .............3 | ..............
    .............5 | ####.........5 | .............4 | .............4 | ..............
    .............6 | #..#....####.6 | .............5 | ####.........5 | ..............
    .............7 | ####....#..#.7 | .............6 | #..#....####.6 | ..............
    .............8 | ........####.8 | .............7 | ####....#..#.7 | ..............
    ABCDEFGHIJKLMN | ABCDEFGHIJKLMN | .............8 | ........####.8 | ..............
                   |                | ABCDEFGHIJKLMN | ABCDEFGHIJKLMN | ..............
    """)
}

test "twins that both people moved are a conflict, unless they went to the same places" {
  check("""
    ###..###........1 | ................1 | ................1 | ................1 | .....???.........
    #o#..#o#........2 | ................2 | ............###.2 | ............###.2 | .....???.........
    ###..###........3 | ................3 | ............#o#.3 | ............#o#.3 | .....???.........
    ................4 | ................4 | ............###.4 | ............###.4 | .................
    ................5 | ###.............5 | ###.............5 | ###.............5 | .................
    ................6 | #o#....###......6 | #o#.............6 | #o#....###......6 | .................
    ................7 | ###....#o#......7 | ###.............7 | ###....#o#......7 | .................
    ................8 | .......###......8 | ................8 | .......###......8 | .................
    ABCDEFGHIJKLMNOPQ | ABCDEFGHIJKLMNOPQ | ABCDEFGHIJKLMNOPQ | ABCDEFGHIJKLMNOPQ | .................
    """)

  check("""
    ####..####...1 | .............1 | .............1 | .............1 | ..............
    #o.#..#o.#...2 | ..~..........2 | .............2 | ..~..........2 | ..............
    ####..####...3 | .............3 | .............3 | .............3 | ..............
    .............4 | .............4 | .............4 | .............4 | ..............
    .............5 | ####.........5 | ####.........5 | ####.........5 | ..............
    .............6 | #o^#....####.6 | #o.#....####.6 | #o^#....####.6 | ..............
    .............7 | ####....#o.#.7 | ####....#o$#.7 | ####....#o$#.7 | ..............
    .............8 | ........####.8 | ........####.8 | ........####.8 | ..............
    ABCDEFGHIJKLMN | ABCDEFGHIJKLMN | ABCDEFGHIJKLMN | ABCDEFGHIJKLMN | ..............
    """)
}

test "furniture that's moved within a moved room travels with it" {
  check("""
    ########......... | .........######## | ########......... | .........######## | .................
    #ab....#......... | .........#ab....# | #....ab#......... | .........#....ab# | .................
    #cd....#......... | .........#cd....# | #....cd#......... | .........#....cd# | .................
    ########......... | .........######## | ########......... | .........######## | .................
    ~~~~..........^^^ | ~~~~..........^^^ | ~~~~..........^^^ | ~~~~..........^^^ | .................
    """)
}

test "something small that's moved into the other's moved room is a conflict if they edited it" {
  check("""
    ~~~~~~~~..........1 | ~~~~~~~~..........1 | ..................1 | ..................1 | ...................
    ~......~..####....2 | ~.####.~..........2 | ..........####....2 | ..####............2 | ...................
    ~......~..#k.#....3 | ~.#k.#.~..........3 | ..........#k$#....3 | ..#k$#............3 | ...................
    ~......~..####....4 | ~.####.~..........4 | ..........####....4 | ..####............4 | ...................
    ~~~~~~~~..........5 | ~~~~~~~~..........5 | ..................5 | ..................5 | ...................
    ..................6 | ..................6 | .........~~~~~~~~.6 | .........~~~~~~~~.6 | ...................
    ..................7 | ..................7 | .........~......~.7 | .........~......~.7 | ...........CCCC....
    ..................8 | ..................8 | .........~......~.8 | .........~......~.8 | ...........CCCC....
    ..................9 | ..................9 | .........~......~.9 | .........~......~.9 | ...........CCCC....
    ..................0 | ..................0 | .........~~~~~~~~.0 | .........~~~~~~~~.0 | ...................
    ABCDEFGHIJKLMNOPQRS | ABCDEFGHIJKLMNOPQRS | ABCDEFGHIJKLMNOPQRS | ABCDEFGHIJKLMNOPQRS | ...................
    """)
}

test "a row that's inserted or deleted through both ends of a move resizes the room" {
  check("""
    ####...... | ......#### | ####...... | ......#### | ..........
    #a.#...... | ......#a.# | #a.#...... | ......#a.# | ..........
    ####...... | ......#### | #.$#...... | ......#.$# | ..........
    ~~......^^ | ~~......^^ | ####...... | ......#### | ..........
               |            | ~~......^^ | ~~......^^ | ..........
    """)

  check("""
    ####...... | ......#### | ####...... | ......#### | ..........
    #a.#...... | ......#a.# | #a.#...... | ......#a.# | ..........
    #..#...... | ......#..# | ####...... | ......#### | ..........
    ####...... | ......#### | ~~......^^ | ~~......^^ | ..........
    ~~......^^ | ~~......^^ |            |            |
    """)
}

test "what's put where a room was isn't lost with a row that the other deleted" {
  check("""
    ####...... | ......#### | ####...... | ......#### | ..........
    #a.#...... | ......#a.# | #a.#...... | ......#a.# | ..........
    #..#...... | .$....#..# | ####...... | .$....#..# | .D........
    ####...... | ......#### | ~~......^^ | ......#### | ..........
    ~~......^^ | ~~......^^ |            | ~~......^^ | ..........
    """)
}

test "a pond where a room was isn't lost under the other's moved room" {
  check("""
    ################## | ################## | ################## | ################## | ..................
    #................# | #................# | #................# | #................# | ..................
    #.####...........# | #.######....####.# | #.~~~~......####.# | #.######....####.# | ..CCCC............
    #.#k.#...........# | #.#$..$#....#k.#.# | #.~~~~......#k.#.# | #.#$..$#....#k.#.# | ..CCCC............
    #.##+#...........# | #.#+####....##+#.# | #.~~~~......##+#.# | #.#+####....##+#.# | ..CCCC............
    #................# | #................# | #................# | #................# | ..................
    #................# | #................# | #................# | #................# | ..................
    #....######......# | #................# | #....######......# | #................# | ..................
    #....#$..$#......# | #................# | #....#$..$#......# | #................# | ..................
    #....#+####......# | #................# | #....#+####......# | #................# | ..................
    #................# | #................# | #................# | #................# | ..................
    #.##.#..###.#..#.# | #.##.#..###.#..#.# | #.##.#..###.#..#.# | #.##.#..###.#..#.# | ..................
    ################## | ################## | ################## | ################## | ..................
    """)
}

test "the ground that's left beside such a pond is still filler" {
  check("""
    ################## | ################## | ################## | ################## | ..................
    #................# | #................# | #................# | #................# | ..................
    #.####...........# | #.######....####.# | #.~~~.......####.# | #.######....####.# | ..CCC.............
    #.#k.#...........# | #.#$..$#....#k.#.# | #.~~~.......#k.#.# | #.#$..$#....#k.#.# | ..CCC.............
    #.##+#...........# | #.#+####....##+#.# | #.~~~.......##+#.# | #.#+####....##+#.# | ..CCC.............
    #................# | #................# | #................# | #................# | ..................
    #................# | #................# | #................# | #................# | ..................
    #....######......# | #................# | #....######......# | #................# | ..................
    #....#$..$#......# | #................# | #....#$..$#......# | #................# | ..................
    #....#+####......# | #................# | #....#+####......# | #................# | ..................
    #................# | #................# | #................# | #................# | ..................
    #.##.#..###.#..#.# | #.##.#..###.#..#.# | #.##.#..###.#..#.# | #.##.#..###.#..#.# | ..................
    ################## | ################## | ################## | ################## | ..................
    """)
}

test "a column that's inserted or deleted through one end of a move is a conflict" {
  check("""
    ####...... | ......#### | #####...... | ..#....#### | ..S........
    #ab#...... | ......#ab# | #a$b#...... | ..$....#ab# | ..S........
    ####...... | ......#### | #####...... | ..#....#### | ..S........
    ~~......^^ | ~~......^^ | ~~.......^^ | ~~.......^^ | ...........
    """)

  check("""
    ####...... | ......#### | ###...... | .....#### | .......D.
    #ab#...... | ......#ab# | #a#...... | .....#ab# | .......D.
    ####...... | ......#### | ###...... | .....#### | .......D.
    ~~......^^ | ~~......^^ | ~~.....^^ | ~~.....^^ | .........
    """)
}

test "a row through a room's old place is a conflict, even if its mover deleted those columns" {
  check("""
    1.####.......A | 1........A | 1.####.......A | 1.####.......A | ..............
    2.#..#.......B | 2........B | 2.#..#.......B | 2.#..#.......B | ..............
    3.#..#.......C | 3........C | 0.#..#.......Z | 0.#..#.......Z | ..SSSS........
    4.####.......D | 4........D | 3.#..#.......C | 3.#..#.......C | ..............
    5............E | 5...####.E | 4.####.......D | 4.####.......D | ..............
    6............F | 6...#..#.F | 5............E | 5.......####.E | ..............
    7............G | 7...#..#.G | 6............F | 6.......#..#.F | ..............
    8............H | 8...####.H | 7............G | 7.......#..#.G | ..............
    abcdefghijklmn | abghijklmn | 8............H | 8.......####.H | ..............
                   |            | abcdefghijklmn | abcdefghijklmn | ..............
    """)
}

test "a row through a room that was moved into new columns is a conflict" {
  check("""
    ########## | ################# | ########## | ################# | .................
    #........# | #...............# | #........# | #...............# | .................
    #.#####..# | #...............# | #.#####..# | #...............# | .................
    #.#.k.#..# | #...............# | #.#$k.#..# | #...............# | .................
    #.#...#..# | #...............# | #.#...#..# | #...............# | .................
    #.##+##..# | #...............# | #.##+##..# | #...............# | .................
    #........# | #.........#####.# | #........# | #.........#####.# | .................
    #.~......# | #.~.......#.k.#.# | #.~......# | #.~.......#$k.#.# | .................
    #..~.....# | #..~......#...#.# | #.^^^^^^.# | #.^^^^^^..#...#.# | ..........SSSSS..
    #...~....# | #...~.....##+##.# | #..~.....# | #..~......#...#.# | .................
    #....~.o.# | #....~.o........# | #...~....# | #...~.....##+##.# | .................
    ########## | ################# | #....~.o.# | #....~.o........# | .................
               |                   | ########## | ################# | .................
    """)

  check("""
    ########## | ################# | ########## | ################# | .................
    #........# | #...............# | #........# | #...............# | .................
    #.#####..# | #...............# | #.#####..# | #...............# | .................
    #.#.k.#..# | #...............# | #.#$k.#..# | #...............# | .................
    #.#...#..# | #...............# | #.#...#..# | #...............# | .................
    #.##+##..# | #...............# | #.##+##..# | #...............# | .................
    #........# | #.........#####.# | #........# | #.........#####.# | .................
    #.~......# | #.~.......#.k.#.# | #.~......# | #.~.......#$k.#.# | .................
    #..~.....# | #..~......#...#.# | #.^^^^^^.# | #.^^^^^^..#...#.# | ..........SSSSS..
    #...~....# | #...~.....##+##.# | #.$$$$$$.# | #.$$$$$$..#...#.# | ..........SSSSS..
    #....~.o.# | #....~.o........# | #..~.....# | #..~......#...#.# | .................
    ########## | ################# | #...~....# | #...~.....##+##.# | .................
               |                   | #....~.o.# | #....~.o........# | .................
               |                   | ########## | ################# | .................
    """)
}

test "a column through a room that was moved into new rows is a conflict" {
  check("""
    ############ | ############ | ############# | ############# | .............
    #..........# | #..........# | #...........# | #...........# | .............
    #.####.~...# | #......~...# | #.####.~^...# | #......~^...# | .............
    #.#..#..~..# | #.......~..# | #.#$.#..^~..# | #.......^~..# | .............
    #.#k.+...~.# | #........~.# | #.#k.+..^.~.# | #.......^.~.# | .............
    #.#..#....~# | #.........~# | #.#..#..^..~# | #.......^..~# | .............
    #.####.....# | #..........# | #.####..^...# | #.......^...# | .............
    #.........o# | #.........o# | #.......^..o# | #.......^..o# | .............
    #..........# | #..........# | #...........# | #...........# | .............
    ############ | #..........# | ############# | #...........# | .............
                 | #.....####.# |               | #.....#####.# | ........S....
                 | #.....#..#.# |               | #.....#$..#.# | ........S....
                 | #.....#k.+.# |               | #.....#k..+.# | ........S....
                 | #.....#..#.# |               | #.....#...#.# | ........S....
                 | #.....####.# |               | #.....#####.# | ........S....
                 | #..........# |               | #...........# | .............
                 | ############ |               | ############# | .............
    """)
}

test "a row that misses a room in new columns, or runs through both its ends, is no conflict" {
  check("""
    ########## | ################# | ########## | ################# | .................
    #........# | #...............# | #.^^^^^^.# | #.^^^^^^........# | .................
    #.#####..# | #...............# | #........# | #...............# | .................
    #.#.k.#..# | #...............# | #.#####..# | #...............# | .................
    #.#...#..# | #...............# | #.#$k.#..# | #...............# | .................
    #.##+##..# | #...............# | #.#...#..# | #...............# | .................
    #........# | #.........#####.# | #.##+##..# | #...............# | .................
    #.~......# | #.~.......#.k.#.# | #........# | #.........#####.# | .................
    #..~.....# | #..~......#...#.# | #.~......# | #.~.......#$k.#.# | .................
    #...~....# | #...~.....##+##.# | #..~.....# | #..~......#...#.# | .................
    #....~.o.# | #....~.o........# | #...~....# | #...~.....##+##.# | .................
    ########## | ################# | #....~.o.# | #....~.o........# | .................
               |                   | ########## | ################# | .................
    """)

  check("""
    ########## | ################# | ########## | ################# | .................
    #........# | #...............# | #........# | #...............# | .................
    #.#####..# | #.........#####.# | #.#####..# | #.........#####.# | .................
    #.#.k.#..# | #.........#.k.#.# | #.#$k.#..# | #.........#$k.#.# | .................
    #.#...#..# | #.........#...#.# | #.#^^^#..# | #.........#^^^#.# | .................
    #.##+##..# | #.........##+##.# | #.#...#..# | #.........#...#.# | .................
    #........# | #...............# | #.##+##..# | #.........##+##.# | .................
    #.~......# | #.~.............# | #........# | #...............# | .................
    #..~.....# | #..~............# | #.~......# | #.~.............# | .................
    #...~....# | #...~...........# | #..~.....# | #..~............# | .................
    #....~.o.# | #....~.o........# | #...~....# | #...~...........# | .................
    ########## | ################# | #....~.o.# | #....~.o........# | .................
               |                   | ########## | ################# | .................
    """)
}

test "a row through a room that stands partly on new columns is marked from wall to wall" {
  check("""
    ####.. | ......... | ####.. | ......... | .........
    #ab#.. | ......... | #$b#.. | ......... | .........
    #cd#.. | ......... | #cd#.. | ......... | .........
    ####.. | ......... | ####.. | ......... | .........
    1....2 | 1..####.2 | 1....2 | 1..####.2 | .........
    3....4 | 3..#ab#.4 | 3....4 | 3..#$b#.4 | .........
    5....6 | 5..#cd#.6 | ^....^ | ^.....#.^ | ...SSSS..
    7....8 | 7..####.8 | 5....6 | 5..#cd#.6 | .........
           |           | 7....8 | 7..####.8 | .........
    """)
}

test "a crossing inside a moved room is an S, and is filled in as any other crossing is" {
  check("""
    ####.. | ............ | ####.. | ............ | ............
    #ab#.. | ............ | #$b#.. | ............ | ............
    #cd#.. | ............ | #cd#.. | ............ | ............
    ####.. | ............ | ####.. | ............ | ............
    1....2 | 1....2.####. | 1....2 | 1....2.####. | ............
    3....4 | 3....4.#ab#. | 3....4 | 3....4.#$b#. | ............
    5....6 | 5....6.#cd#. | ~~~~~~ | ~~~~~~.#..#. | .......SSSS.
    7....8 | 7....8.####. | 5....6 | 5....6.#cd#. | ............
           |              | 7....8 | 7....8.####. | ............
    """)
}

test "a crossing at a room's old place is no conflict" {
  check("""
    ####.1 | ......1 | ####.1 | ......1 | .......
    #ab#.2 | ......2 | #ab#.2 | ......2 | .......
    #cd#.3 | ......3 | #..#.^ | #...#.^ | SS.SS..
    ####.4 | ......4 | #cd#.3 | ......3 | .......
    .....5 | ####..5 | ####.4 | ......4 | .......
    .....6 | #ab#..6 | .....5 | ####..5 | .......
    .....7 | #cd#..7 | .....6 | #ab#..6 | .......
    .....8 | ####..8 | .....7 | #cd#..7 | .......
    ABCDEF | AB*CDEF | .....8 | ####..8 | .......
           |         | ABCDEF | AB*CDEF | .......
    """)
}

test "a row that stretches a room is marked on a deleted column only if that column stays anyway" {
  check("""
    #####.1 | ......1 | ####.1 | .....1 | ......
    #abe#.2 | ......2 | #ae#.2 | .....2 | ......
    #cdf#.3 | ......3 | #cf#.3 | .....3 | ......
    #####.4 | ......4 | ####.4 | .....4 | ......
    ......5 | #####.5 | .....5 | ####.5 | ......
    ......6 | #abe#.6 | .....6 | #ae#.6 | ......
    ......7 | #cdf#.7 | .....^ | .....^ | SSSS..
    ......8 | #####.8 | .....7 | #cf#.7 | ......
    ABCDEFG | ABCDEFG | .....8 | ####.8 | ......
            |         | ABDEFG | ABDEFG | ......
    """)

  check("""
    #####.1 | ......1 | #####1 | ......1 | .......
    #abe#.2 | ......2 | #abe#2 | ......2 | .......
    #cdf#.3 | ......3 | #cdf#3 | ......3 | .......
    #####.4 | ......4 | #####4 | ......4 | .......
    ......5 | .#####5 | .....5 | .#####5 | .....D.
    ......6 | .#abe#6 | .....6 | .#abe#6 | .....D.
    ......7 | .#cdf#7 | .....^ | ......^ | .SSSSS.
    ......8 | .#####8 | .....7 | .#cdf#7 | .....D.
    ABCDEFG | ABCDEFG | .....8 | .#####8 | .....D.
            |         | ABCDEG | ABCDEFG | .......
    """)
}

test "a row that resizes one room takes its edit along, though it stretches the room that comes next" {
  check("""
    ......####......1 | ......~~~~..####1 | ......####......1 | ......~~~~..####1 | .................
    ......#ab#......2 | ......~ef~..#ab#2 | ......#ab#......2 | ......~ef~..#ab#2 | .................
    ......#cd#......3 | ......~~~~..#cd#3 | ......#$.#......^ | ......~..~..#$.#^ | ......SSSS.......
    ......####......4 | ............####4 | ......#cd#......3 | ......~~~~..#cd#3 | .................
    ~~~~............5 | ................5 | ......####......4 | ............####4 | .................
    ~ef~............6 | ................6 | ~~~~............5 | ................5 | .................
    ~~~~............7 | ................7 | ~ef~............6 | ................6 | .................
    ................8 | ................8 | ~~~~............7 | ................7 | .................
    ABCDEFGHIJKLMNOPQ | ABCDEFGHIJKLMNOPQ | ................8 | ................8 | .................
                      |                   | ABCDEFGHIJKLMNOPQ | ABCDEFGHIJKLMNOPQ | .................
    """)
}

test "a row through something small that was moved out of the other's moved room is a conflict" {
  check("""
    ########.........1 | ########.........1 | .........########1 | .........########1 | ..................
    #ab....#.........2 | #......#.........2 | .........#ab....#2 | .........#......#2 | ..................
    #cd....#.........3 | #......#.........3 | .........#cd....#3 | .........#......#3 | ..................
    ########.........4 | ########.........4 | .........########4 | .........########4 | ..................
    .................5 | ...ab............5 | .................5 | ...ab............5 | ..................
    .................6 | ...cd............6 | .................^ | .................^ | ...SS.............
    ABCDEFGHIJKLMNOPQR | ABCDEFGHIJKLMNOPQR | .................6 | ...cd............6 | ..................
                       |                    | ABCDEFGHIJKLMNOPQR | ABCDEFGHIJKLMNOPQR | ..................
    """)
}

test "furniture that's moved within a moved room isn't cut by a row through the room's old place" {
  check("""
    ########.........1 | ########.........1 | .................1 | .................1 | ..................
    #ab....#.........2 | #....ab#.........2 | .................2 | .................2 | ..................
    #cd....#.........3 | #....cd#.........3 | .................^ | .................^ | ..................
    ########.........4 | ########.........4 | .................3 | .................3 | ..................
    .................5 | .................5 | .................4 | .................4 | ..................
    .................6 | .................6 | .........########5 | .........########5 | ..................
    .................7 | .................7 | .........#ab....#6 | .........#....ab#6 | ..................
    .................8 | .................8 | .........#cd....#7 | .........#....cd#7 | ..................
    ABCDEFGHIJKLMNOPQR | ABCDEFGHIJKLMNOPQR | .........########8 | .........########8 | ..................
                       |                    | ABCDEFGHIJKLMNOPQR | ABCDEFGHIJKLMNOPQR | ..................
    """)
}

test "something small that was moved out of the other's moved room keeps a row that they deleted" {
  check("""
    ######......1 | ######......1... | ......######1 | ......######1... | ................
    #.ab.#......2 | #....#......2... | ......#.ab.#2 | ......#....#2... | ................
    #.ab.#......3 | #....#......3... | ......#.ab.#3 | ......#....#3... | ................
    #.ab.#......4 | #....#......4... | ......#.ab.#4 | ......#....#4... | ................
    ######......5 | ######......5... | ......######5 | ......######5... | ................
    ............6 | ............6.ab | ............6 | ............6.ab | ................
    ............7 | ............7.ab | ............8 | ............7.ab | ..............DD
    ............8 | ............8.ab | ABCDEFGHIJKLM | ............8.ab | ................
    ABCDEFGHIJKLM | ABCDEFGHIJKLM... |               | ABCDEFGHIJKLM... | ................
    """)
}

test "a room that one moved and the other widened by redrawing a wall is a conflict" {
  check("""
    ###################### | ###################### | ###################### | ###################### | ......................
    #....................# | #....................# | #....................# | #....................# | ......................
    #..#####.............# | #....................# | #..#######...........# | #.......##...........# | ........TT............
    #..#.k.#.............# | #....................# | #..#.k...#...........# | #........#...........# | .........T............
    #..#...#.............# | #...........#####....# | #..#.....#...........# | #........#..#####....# | .........T............
    #..##+##.............# | #...........#.k.#....# | #..##+####...........# | #.......##..#.k......# | ........TT......T.....
    #....................# | #...........#...#....# | #....................# | #...........#........# | ................T.....
    #....................# | #...........##+##....# | #....................# | #...........##+##....# | ......................
    #....................# | #....................# | #....................# | #....................# | ......................
    #.##.#..###.#..##.#..# | #.##.#..###.#..##.#..# | #.##.#..###.#..##.#..# | #.##.#..###.#..##.#..# | ......................
    ###################### | ###################### | ###################### | ###################### | ......................
    """)
}

test "only the patch that runs across a moved room's edge is marked" {
  check("""
    ###################### | ###################### | ###################### | ###################### | ......................
    #....................# | #....................# | #....................# | #....................# | ......................
    #..#####.............# | #..#####.............# | #....................# | #....................# | ......................
    #..#.k.#.............# | #..#.k.#.............# | #....................# | #....................# | ......................
    #..#...#.............# | #.$+..$#.............# | #...........#####....# | #.$.........#####....# | ..T...................
    #..##+##.............# | #..##+##.............# | #...........#.k.#....# | #...........#.k.#....# | ......................
    #....................# | #....................# | #...........#...#....# | #...........+..$#....# | ............T.........
    #....................# | #....................# | #...........##+##....# | #...........##+##....# | ......................
    #....................# | #....................# | #....................# | #....................# | ......................
    #.##.#..###.#..##.#..# | #.##.#..###.#..##.#..# | #.##.#..###.#..##.#..# | #.##.#..###.#..##.#..# | ......................
    ###################### | ###################### | ###################### | ###################### | ......................
    """)
}

test "a tile of a torn patch keeps the mark of another conflict" {
  check("""
    ###################### | ###################### | ###################### | ###################### | ......................
    #....................# | #....................# | #....................# | #....................# | ......................
    #..#####.............# | #....................# | #..#######...........# | #.......##...........# | ........TT............
    #..#.k.#.............# | #....................# | #..#.k...#...........# | #........#...........# | .........T............
    #..#...#.............# | #...........#####....# | #..#.....#...........# | #........#..#####....# | .........T............
    #..##+##.............# | #...........#.k.+....# | #..##+####...........# | #.......##..#.k.+....# | ........TT......X.....
    #....................# | #...........#...#....# | #....................# | #...........#........# | ................T.....
    #....................# | #...........##+##....# | #....................# | #...........##+##....# | ......................
    #....................# | #....................# | #....................# | #....................# | ......................
    #.##.#..###.#..##.#..# | #.##.#..###.#..##.#..# | #.##.#..###.#..##.#..# | #.##.#..###.#..##.#..# | ......................
    ###################### | ###################### | ###################### | ###################### | ......................
    """)
}

test "a patch that's wholly outside a moved room stays behind, even if it touches the wall" {
  check("""
    ###################### | ###################### | ###################### | ###################### | ......................
    #....................# | #....................# | #....................# | #....................# | ......................
    #..#####.............# | #....................# | #..#####.............# | #....................# | ......................
    #..#.k.#.............# | #....................# | #..#.k$#$............# | #.......$............# | ......................
    #..#...#.............# | #...........#####....# | #..#...#$............# | #.......$...#####....# | ......................
    #..##+##.............# | #...........#.k.#....# | #..##+##.............# | #...........#.k$#....# | ......................
    #....................# | #...........#...#....# | #....................# | #...........#...#....# | ......................
    #....................# | #...........##+##....# | #....................# | #...........##+##....# | ......................
    #....................# | #....................# | #....................# | #....................# | ......................
    #.##.#..###.#..##.#..# | #.##.#..###.#..##.#..# | #.##.#..###.#..##.#..# | #.##.#..###.#..##.#..# | ......................
    ###################### | ###################### | ###################### | ###################### | ......................
    """)
}

test "a room that one moved and the other narrowed by redrawing a wall arrives whole" {
  check("""
    ###################### | ###################### | ###################### | ###################### | ......................
    #....................# | #....................# | #....................# | #....................# | ......................
    #..#####.............# | #....................# | #..####..............# | #....................# | ......................
    #..#.k.#.............# | #....................# | #..#.k#..............# | #....................# | ......................
    #..#...#.............# | #...........#####....# | #..#..#..............# | #...........####.....# | ......................
    #..##+##.............# | #...........#.k.#....# | #..##+#..............# | #...........#.k#.....# | ......................
    #....................# | #...........#...#....# | #....................# | #...........#..#.....# | ......................
    #....................# | #...........##+##....# | #....................# | #...........##+#.....# | ......................
    #....................# | #....................# | #....................# | #....................# | ......................
    #.##.#..###.#..##.#..# | #.##.#..###.#..##.#..# | #.##.#..###.#..##.#..# | #.##.#..###.#..##.#..# | ......................
    ###################### | ###################### | ###################### | ###################### | ......................
    """)
}

test "a patch is joined by corners, and across a line that was inserted through it" {
  check("""
    ####.......1 | .......####1 | ####.......1 | .......####1 | ............
    #ab#.......2 | .......#ab#2 | #ab#.......2 | .......#ab#2 | ............
    ####.......3 | .......####3 | ###+.......3 | .......###+3 | ..........T.
    ...........4 | ...........4 | ^^^^^^^^^^^^ | ^^^^^^^^^^^^ | ............
    ABCDEFGHIJKL | ABCDEFGHIJKL | ....$......4 | ....$......4 | ....T.......
                 |              | ABCDEFGHIJKL | ABCDEFGHIJKL | ............
    """)
}

test "tiles on an inserted line are in no patch, and join none" {
  check("""
    ####.......1 | .......####1 | ####.......1 | .......####1 | ............
    #ab#.......2 | .......#ab#2 | #ab#.......2 | .......#ab#2 | ............
    ####.......3 | .......####3 | #+##.......3 | .......#+##3 | ............
    ...........4 | ...........4 | .$$$$......^ | .$$$$......^ | ............
    ABCDEFGHIJKL | ABCDEFGHIJKL | ....$......4 | ....$......4 | ............
                 |              | ABCDEFGHIJKL | ABCDEFGHIJKL | ............
    """)
}

test "a patch is torn if it travels with two rooms" {
  check("""
    ####~~~~...... | .............. | ####~~~~...... | .............. | ..............
    #ab#~cd~...... | ..........~~~~ | #ab++cd~...... | ..........~~~~ | ..............
    ####~~~~...... | ..........~cd~ | ####~~~~...... | ..........+cd~ | ..........T...
    .............. | ..####....~~~~ | .............. | ..####....~~~~ | ..............
    .............. | ..#ab#........ | .............. | ..#ab+........ | .....T........
    .............. | ..####........ | .............. | ..####........ | ..............
    ABCDEFGHIJKLMN | ABCDEFGHIJKLMN | ABCDEFGHIJKLMN | ABCDEFGHIJKLMN | ..............
    """)
}

test "neither end of a person's own move is in a patch" {
  check("""
    ####~~~~......1 | ....~~~~..####1 | ####..........1 | ..........####1 | ...............
    #ab#~cd~......2 | ....~cd~..#ab#2 | #ab+..........2 | ..........#ab+2 | ...............
    ####~~~~......3 | ....~~~~..####3 | #+##..........3 | ..........#+##3 | ...............
    ..............4 | ..............4 | ~~~~..........4 | ~~~~..........4 | ...............
    ..............5 | ..............5 | ~cd~..........5 | ~cd~..........5 | ...............
    ..............6 | ..............6 | ~~~~..........6 | ~~~~..........6 | ...............
    ABCDEFGHIJKLMNO | ABCDEFGHIJKLMNO | ABCDEFGHIJKLMNO | ABCDEFGHIJKLMNO | ...............
    """)

  check("""
    ######..........1 | ..........######1 | ######..........1 | ..........######1 | .................
    #...ab..........2 | ..........#...ab2 | #.....ab........2 | ......ab..#.....2 | .................
    #...cd..........3 | ..........#...cd3 | #.....cd........3 | ......cd..#.....3 | .................
    ######..........4 | ..........######4 | ######..........4 | ..........######4 | .................
    ABCDEFGHIJKLMNOPQ | ABCDEFGHIJKLMNOPQ | ABCDEFGHIJKLMNOPQ | ABCDEFGHIJKLMNOPQ | .................
    """)
}

test "what a person draws where their own moved room was is in a patch" {
  check("""
    ####~~~~......1 | ....~~~~..####1 | ####..........1 | ..........####1 | ...............
    #ab#~cd~......2 | ....~cd~..#ab#2 | #ab+$$........2 | ....$$....#ab+2 | ....TT.......T.
    ####~~~~......3 | ....~~~~..####3 | ####..........3 | ..........####3 | ...............
    ..............4 | ..............4 | ........~~~~..4 | ........~~~~..4 | ...............
    ..............5 | ..............5 | ........~cd~..5 | ........~cd~..5 | ...............
    ..............6 | ..............6 | ........~~~~..6 | ........~~~~..6 | ...............
    ABCDEFGHIJKLMNO | ABCDEFGHIJKLMNO | ABCDEFGHIJKLMNO | ABCDEFGHIJKLMNO | ...............
    """)
}

test "something small that was moved onto the edge of the other's moved room is torn" {
  check("""
    ########...........1 | ...........########1 | ########...........1 | ...........########1 | ....................
    #ab....#...........2 | ...........#ab....#2 | #......ab..........2 | ........b..#......a2 | ........T.........T.
    #cd....#...........3 | ...........#cd....#3 | #......cd..........3 | ........d..#......c3 | ........T.........T.
    ########...........4 | ...........########4 | ########...........4 | ...........########4 | ....................
    ABCDEFGHIJKLMNOPQRST | ABCDEFGHIJKLMNOPQRST | ABCDEFGHIJKLMNOPQRST | ABCDEFGHIJKLMNOPQRST | ....................
    """)
}

test "two different rows, equally far into the two ends of a move, count as one" {
  check("""
    ####.1 | .....1 | ####.1 | .....1 | ......
    #ab#.2 | .....2 | #ab#.2 | .....2 | ......
    ####.3 | .....3 | #$.#.^ | .....^ | ......
    .....4 | .....4 | ####.3 | .....3 | ......
    .....5 | ####.5 | .....4 | .....4 | ......
    .....6 | #ab#.6 | .....5 | ####.5 | ......
    .....7 | ####.7 | .....6 | #ab#.6 | ......
    ABCDEF | ABCDEF | .....~ | #$.#.~ | ......
           |        | .....7 | ####.7 | ......
           |        | ABCDEF | ABCDEF | ......
    """)
}

test "a room is still recognized if the meaning of its walls was redefined" {
  [base, ours, theirs, expected] = helpers.panels("""
    ####...... | ......#### | ####...... | ......####
    #..#...... | ......#..# | #$.#...... | ......#$.#
    ####...... | ......#### | ####...... | ......####
    ~~......^^ | ~~......^^ | ~~......^^ | ~~......^^
    """)
      .map(level_of)
    else panic("there are four pictures")

  var redefined = copy ours
  redefined.legend['#'] = "stone wall"
  merged = merge(base, redefined, theirs)
  expect merged.conflicts == []
  expect merged.level.map == expected.map
  expect merged.level.legend['#'] == "stone wall"
}

test "tiles whose symbol was redefined are no patch, though they lie across a moved room's edge" {
  [base, ours] = helpers.panels("""
    ###################### | ######################
    #....................# | #....................#
    #..#####.............# | #....................#
    #..#.k.#.............# | #....................#
    #..#...#.............# | #...........#####....#
    #..##+##.............# | #...........#.k.#....#
    #....+...............# | #....+......#...#....#
    #....................# | #...........##+##....#
    #....................# | #....................#
    #.##.#..###.#..##.#..# | #.##.#..###.#..##.#..#
    ###################### | ######################
    """)
      .map(level_of)
    else panic("there are two pictures")

  // The meaning may be a new one, or one that another symbol has.
  meaning = each("gate", "k")
  var theirs = copy base
  theirs.legend['+'] = meaning
  for merged in [merge(base, ours, theirs), merge(base, theirs, ours)] {
    expect merged.conflicts == []
    expect merged.level.map == ours.map
    expect merged.level.legend['+'] == meaning
  }

  // Giving the old meaning a new symbol doesn't change that.
  theirs.legend['D'] = "+"
  expect merge(base, ours, theirs).conflicts == []
}

test "a redrawn wall is a torn patch, even if its author traded the symbols of wall and floor" {
  [base, mover, widener] = helpers.panels("""
    ###################### | ###################### | ######################
    #....................# | #....................# | #....................#
    #..#####.............# | #....................# | #..#######...........#
    #..#.k.#.............# | #....................# | #..#.k...#...........#
    #..#...#.............# | #...........#####....# | #..#.....#...........#
    #..##+##.............# | #...........#.k.#....# | #..##+####...........#
    #....................# | #...........#...#....# | #....................#
    #....................# | #...........##+##....# | #....................#
    #.##.#..###.#..##.#..# | #.##.#..###.#..##.#..# | #.##.#..###.#..##.#..#
    ###################### | ###################### | ######################
    """)
      .map(level_of)
    else panic("there are three pictures")

  // Each tile that they redrew now has the symbol that it had in the original.
  traded = Level {
    legend: Map.of_pairs([('.', "#"), ('#', "."), ('k', "k"), ('+', "+")]),
    map: widener.map.map(symbol => match symbol {
      '#' => '.'
      '.' => '#'
      else => symbol
    }),
  }

  expect merge(base, mover, widener).conflicts.count(conflict => conflict.reason is :torn) == 8
  expect merge(base, mover, traded).conflicts == merge(base, mover, widener).conflicts
  expect merge(base, traded, mover).conflicts == merge(base, widener, mover).conflicts
}

test "equal copies agree, even if only one of them reused a symbol" {
  base = level.parse("[legend]\n$ = gold\n[map]\n$")
  ours = level.parse("[legend]\n. = floor\n# = wall\n[map]\n.#")
  theirs = level.parse("[legend]\n. = floor\n$ = wall\n[map]\n.$")
  expect merge(base, ours, theirs).conflicts == []
}

test "tiles that look alike but mean different things are a conflict" {
  base = level.parse("[legend]\n. = floor\n[map]\n..")
  ours = level.parse("[legend]\n. = floor\n$ = gold\n[map]\n.$")
  theirs = level.parse("[legend]\n. = floor\n$ = shop\n[map]\n.$")
  expect merge(base, ours, theirs).conflicts
    == [Conflict { at: Point { x: 1, y: 0 }, reason: :clash, ours: ["gold"], theirs: ["shop"] }]
}

type Extent = Int where 1 <= it <= 7
type Ink = Int where 0 <= it < 3

// Any small map. With so few kinds of tile, chance likenesses are common.
data Doodle { width: Extent, height: Extent, inks: [Ink; 49] }

fn Doodle.picture(self) -> Picture {
  Grid.filled_by(@width, @height, at => u32(".#$"[@inks[at.y * 7 + at.x]]))
}

// The same level, drawn with other symbols.
fn restyled(level: Level) -> Level {
  restyle = Map.of(level.legend.keys(), symbol => (symbol, Char.of(u32(Int(symbol) + 1)) else '?'))
  Level {
    legend: Map.of(level.legend.into_list(), ((symbol, meaning)) => (restyle[symbol], meaning)),
    map: level.map.map(symbol => restyle[symbol]),
  }
}

test "if only one person changed any tiles, the result has exactly theirs" (
  base: Doodle,
  edited: Doodle,
) {
  original = level_of(base.picture())
  changed = level_of(edited.picture())
  for merged in [
    merge(original, changed, restyled(original)),
    merge(original, restyled(original), changed),
  ] {
    expect merged.conflicts == []
    expect meanings(merged.level) == meanings(changed)
  }
}

test "if both made the same changes, they're made once" (base: Doodle, edited: Doodle) {
  changed = level_of(edited.picture())
  merged = merge(level_of(base.picture()), changed, restyled(changed))
  expect merged.conflicts == []
  expect meanings(merged.level) == meanings(changed)
}

test "equal copies agree, though a move seemed unclear before their lines were taken to be last" {
  base = helpers.picture(".....# .$$#.. $.#.#$")
  edited = helpers.picture("..... ..... ###.. ..... ..... $$$#$ ..##$")
  expect merge_pictures(base, edited, edited).conflicts == []
}

test "swapping the copies gives the same conflicts" (base: Doodle, ours: Doodle, theirs: Doodle) {
  merged = merge_pictures(base.picture(), ours.picture(), theirs.picture())
  swapped = merge_pictures(base.picture(), theirs.picture(), ours.picture())
  expect swapped.conflicts.map(conflict => conflict.at)
    == merged.conflicts.map(conflict => conflict.at)
  if merged.conflicts.is_empty() { expect swapped.level.map == merged.level.map }
}

test "a new item is never lost without a conflict" (
  base: Doodle,
  ours: Doodle,
  theirs: Doodle,
  spot: u8,
) {
  var with_item = theirs.picture()
  with_item.set(Point { x: spot % theirs.width, y: spot / 7 % theirs.height }, '!')
  merged = merge_pictures(base.picture(), ours.picture(), with_item)
  expect merged.level.map.values().has('!')
    or merged.conflicts.any(conflict => conflict.theirs.has("!"))
}

test "scattered edits merge as they would one tile at a time" {
  var rng = random.new(each(0..50))
  base = cluttered_hall(edit rng, 16, 12)
  ours = base.map(tile => if rng.below(8) == 0 { u32("$^."[rng.below(3)]) } else { tile })
  theirs = base.map(tile => if rng.below(8) == 0 { u32("$^."[rng.below(3)]) } else { tile })
  var expected = copy ours, clashes = List<Point>()
  for y in 0..12 {
    for x in 0..16 {
      at = Point { x, y }
      if theirs.at(at) == base.at(at) or theirs.at(at) == ours.at(at) { continue }
      if ours.at(at) == base.at(at) { expected.set(at, theirs.at(at)) } else { clashes.push(at) }
    }
  }

  merged = merge_pictures(base, ours, theirs)
  expect merged.level.map == level_of(expected).map
  expect merged.conflicts.map(conflict => conflict.at) == clashes
}
