import ./helpers { describe, differences_in }

fn strongest(scene: Str) -> Text {
  differences = differences_in(scene)
  best = differences.candidates().max_by(block => differences.evidence(block).gain())
  best.map(describe) else "nothing"
}

test "finds a walled room, with its floor and without the ground around it" {
  expect strongest("""
    ............. | .............
    .##.##....... | .............
    .#...#....... | .......##.##.
    .#...#....... | .......#...#.
    .##.##....... | .......#...#.
    ............. | .......##.##.
    """)
    == "5x4 at 1,1 by 6,1"
}

test "finds a room that overlaps its old place" {
  expect strongest("""
    ............ | ............
    ..######.... | ...######...
    ..#....#.... | ...#....#...
    ..#....#.... | ...#....#...
    ..######.... | ...######...
    ............ | ............
    """)
    == "6x4 at 2,1 by 1,0"
}

test "finds a room that's dug out of rock" {
  expect strongest("""
    ########## | ##########
    #...###### | ######...#
    #...###### | ######...#
    ########## | ##########
    """)
    == "3x2 at 1,1 by 5,0"
}

test "finds a room that slid between two walls" {
  differences = differences_in("""
    ############## | ##############
    #.#####......# | #......#####.#
    #.#...#......# | #......#...#.#
    #.#####......# | #......#####.#
    ############## | ##############
    """)

  // The hall beside it is a candidate too, since it seems to have moved the other way.
  expect differences.candidates().map(describe).has("5x3 at 2,1 by 5,0")
}

test "finds a room that was also changed a little" {
  expect strongest("""
    #####....... | .......##+##
    #...#....... | .......#.$.#
    #...#....... | .......#...#
    #####....... | .......#####
    """)
    == "5x4 at 0,0 by 7,0"
}

test "a copy isn't a move, and nor is a shifted wall" {
  expect strongest("""
    ###...... | ###...###
    #.#...... | #.#...#.#
    ###...... | ###...###
    """)
    == "nothing"

  expect strongest("""
    ..#...... | ......#..
    ..#...... | ......#..
    ..#...... | ......#..
    ..#...... | ......#..
    """)
    == "nothing"
}
