import ./helpers { describe, describe_lines, panels }

fn explanation_of(scene: Str) -> Text {
  [before, after] = panels(scene) else panic("a scene has two pictures")
  Explanation { alignment, moves: found } = explain(before, after)
  ([describe_lines(alignment)] + found.recognized.map(describe)).join(" ")
}

test "a room that moved on an empty map shifted no lines" {
  expect explanation_of("""
    ............ | ............
    .####....... | ..####......
    .#..#....... | ..#..#......
    .####....... | ..####......
    ............ | ............
    """)
    == "rows() columns() 4x3 at 1,1 by 1,0"
}

test "a room that an inserted column pushed along didn't move" {
  expect explanation_of("""
    ............ | .............
    .###...####. | .###....####.
    .#.#...#..#. | .#.#....#..#.
    .###...####. | .###....####.
    ............ | .............
    """)
    == "rows() columns(+7)"
}

test "a room moved into new columns, past things that stayed" {
  expect explanation_of("""
    ########## | ################
    #........# | #..............#
    #.####...# | #........####..#
    #.#k.#...# | #........#k.#..#
    #.##.#...# | #........##.#..#
    #........# | #..............#
    #.~~~..^^# | #.~~~..^^......#
    ########## | ################
    """)
    == "rows() columns(+9 +10 +11 +12 +13 +14) 4x3 at 2,2 by 7,0"
}

test "most of a map that shifted is a deleted row and an inserted one" {
  expect explanation_of("""
    ########## | ##########
    #........# | #.##.~~..#
    #.##.~~..# | #.#..~.^.#
    #.#..~.^.# | #..o..##.#
    #..o..##.# | #^..~~..o#
    #^..~~..o# | #.##...#.#
    #.##...#.# | #........#
    ########## | ##########
    """)
    == "rows(-1 +6) columns()"
}
