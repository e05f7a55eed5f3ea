import random
import ./helpers { describe, differences_in }

fn moves_in(scene: Str) -> Text {
  moves = find(differences_in(scene))
  var unclear = Set<Point>()
  for block in moves.unclear {
    block.source.each_point(at => { unclear.add(at) })
  }

  var found = moves.recognized.map(describe).sorted()
  if unclear.size > 0 { found.push("{unclear.size} unclear") }
  found.join(", ")
}

test "a room moved, and not the hall beside it" {
  expect moves_in("""
    ############## | ##############
    #.#####......# | #......#####.#
    #.#...#......# | #......#...#.#
    #.#####......# | #......#####.#
    ############## | ##############
    """)
    == "5x3 at 2,1 by 5,0"
}

test "a room that moved along a corridor keeps the walls that touch the corridor's" {
  expect moves_in("""
    ################## | ##################
    #.######.........# | #.........######.#
    #.#k...#.........# | #.........#k...#.#
    #.######.........# | #.........######.#
    ################## | ##################
    """)
    == "6x3 at 2,1 by 8,0"
}

test "a twin that stayed put doesn't confuse a move" {
  expect moves_in("""
    ###..###...... | ###.......###.
    #.#..#.#...... | #.#.......#.#.
    ###..###...... | ###.......###.
    """)
    == "3x3 at 5,0 by 5,0"
}

test "twins that both moved are unclear" {
  expect moves_in("""
    ###...###... | ............
    #.#...#.#... | ............
    ###...###... | ............
    ............ | ###.........
    ............ | #.#.....###.
    ............ | ###.....#.#.
    ............ | ........###.
    """)
    == "18 unclear"
}

test "a room that became two is unclear" {
  expect moves_in("""
    ###........... | .....###...###
    #.#........... | .....#.#...#.#
    ###........... | .....###...###
    """)
    == "9 unclear"
}

test "one tile is enough to tell two rooms apart" {
  expect moves_in("""
    ###...###... | ............
    #k#...#.#... | ............
    ###...###... | ............
    ............ | ###.........
    ............ | #.#.....###.
    ............ | ###.....#k#.
    ............ | ........###.
    """)
    == "3x3 at 0,0 by 8,4, 3x3 at 6,0 by -6,3"
}

test "rooms of different shapes can trade places" {
  // Neither takes along the strip of ground that the other now covers.
  expect moves_in("""
    .####.....###... | .###......####..
    .#a.#.....#b#... | .#b#......#a.#..
    .####.....#.#... | .#.#......####..
    ..........###... | .###............
    """)
    == "3x4 at 10,0 by -9,0, 4x3 at 1,0 by 9,0"
}

test "rooms of the same shape trade places whole, even if their doors differ" {
  expect moves_in("""
    ##+####.####### | #######.##+####
    #.ab..#.#.ef..# | #.ef..#.#.ab..#
    #.cd..#.#.gh..# | #.gh..#.#.cd..#
    #.....#.#.....# | #.....#.#.....#
    #######.####### | #######.#######
    """)
    == "7x5 at 0,0 by 8,0, 7x5 at 8,0 by -8,0"
}

test "rooms trade places whole, though their mover also edited one" {
  expect moves_in("""
    ................. | .................
    .#######.#######. | .#######.#######.
    .#.....#.#.....#. | .#.....#.#.....#.
    .#.abe.#.#.~~~.#. | .#.~~~.#.#.abe.#.
    .#.cdf.#.#.~o~.#. | .#.~o~.#.#.cdk.#.
    .#.ghi.#.#.~~~.#. | .#.~~~.#.#.ghi.#.
    .#.....#.#.....#. | .#.....#.#.....#.
    .#######.#######. | .#######.#######.
    ................. | .................
    """)
    == "7x7 at 1,1 by 8,0, 7x7 at 9,1 by -8,0"
}

test "rooms trade places whole, though their walls are part of a larger building" {
  expect moves_in("""
    ################### | ###################
    #.....#.....#.....# | #.....#.....#.....#
    #.ab..#.....#.~~..# | #.~~..#.....#.ab..#
    #.cd..#.....#.~~..# | #.~~..#.....#.cd..#
    #.....#.....#.....# | #.....#.....#.....#
    ################### | ###################
    #.................# | #.................#
    ################### | ###################
    """)
    == "7x6 at 0,0 by 12,0, 7x6 at 12,0 by -12,0"
}

test "furniture that's taken to an empty room leaves its own room behind, unless they're twins" {
  expect moves_in("""
    ######.###+## | ######.###+##
    #....#.#....# | #....#.#....#
    #.ab.#.#....# | #....#.#.ab.#
    #.cd.#.#....# | #....#.#.cd.#
    #....#.#....# | #....#.#....#
    ######.###### | ######.######
    """)
    == "2x2 at 2,2 by 7,0"

  expect moves_in("""
    ######.###### | ######.######
    #....#.#....# | #....#.#....#
    #.ab.#.#....# | #....#.#.ab.#
    #.cd.#.#....# | #....#.#.cd.#
    #....#.#....# | #....#.#....#
    ######.###### | ######.######
    """)
    == "6x6 at 0,0 by 7,0, 6x6 at 7,0 by -7,0"
}

test "carrying a key or two between twin rooms is no trade" {
  expect moves_in("""
    .............. | ..............
    .#####..#####. | .#####..#####.
    .#.k.#..#...#. | .#...#..#.k.#.
    .#k..#..#...#. | .#...#..#k..#.
    .##+##..##+##. | .##+##..##+##.
    .............. | ..............
    """)
    == ""
}

test "a room that was copied and then furnished didn't move" {
  expect moves_in("""
    .............. | ..............
    .#####........ | .#####..#####.
    .#...#........ | .#a.b#..#...#.
    .#...#........ | .#.c.#..#...#.
    .##+##........ | .##+##..##+##.
    .............. | ..............
    """)
    == ""
}

test "rooms trade places whole, though a corridor joins them" {
  expect moves_in("""
    _________________ | _________________
    _######___######_ | _######___######_
    _#k...#####....#_ | _#....#####k...#_
    _+....+...+..o.+_ | _+..o.+...+....+_
    _#....#####m...#_ | _#m...#####....#_
    _######___######_ | _######___######_
    _________________ | _________________
    """)
    == "6x5 at 1,1 by 9,0, 6x5 at 10,1 by -9,0"
}

test "so do round rooms" {
  expect moves_in("""
    ................. | .................
    ..####.....####.. | ..####.....####..
    .##..##...##..##. | .##..##...##..##.
    .+k...#...#..o.+. | .#..o.+...+k...#.
    .##..##...##..##. | .##..##...##..##.
    ..####.....####.. | ..####.....####..
    ................. | .................
    """)
    == "6x5 at 1,1 by 9,0, 6x5 at 10,1 by -9,0"
}

test "rooms that shared a wall can go separate ways" {
  expect moves_in("""
    ......########........ | ......................
    ......#a..#.b#........ | ......................
    ......########........ | ......................
    ...................... | #####............####.
    ...................... | #a..#............#.b#.
    ...................... | #####............####.
    """)
    == "3x3 at 11,0 by 7,3, 5x3 at 6,0 by -6,3"
}

test "pieces that went the same way and are open toward each other are one move" {
  expect moves_in("""
    ###.....####.....## | ...................
    #k................# | ...................
    #.................# | ...................
    ###.....####.....## | ...................
    ................... | ...................
    ................... | ###.....####.....##
    ................... | #k................#
    ................... | #..........$......#
    ................... | ###.....####.....##
    """)
    == "19x4 at 0,0 by 0,5"
}

test "so are the four corners of a room that's open on every side" {
  expect moves_in("""
    ###...###.... | .............
    #k......#.... | .............
    ............. | .............
    ............. | .............
    ............. | .............
    #.......#.... | .............
    ###...###.... | .............
    ............. | .............
    ............. | ....###...###
    ............. | ....#k......#
    ............. | .............
    ............. | ........$....
    ............. | .............
    ............. | ....#.......#
    ............. | ....###...###
    """)
    == "9x7 at 0,0 by 4,8"
}

test "closed rooms that went the same way are two moves, even if their doorways face each other" {
  expect moves_in("""
    ####...#####..... | .................
    #k.#...#...#..... | .................
    #..........#..... | .................
    #..#...#.o.#..... | .................
    ####...#####..... | .................
    ................. | .................
    ................. | .....####...#####
    ................. | .....#k.#...#...#
    ................. | .....#..........#
    ................. | .....#..#...#.o.#
    ................. | .....####...#####
    """)
    == "4x5 at 0,0 by 5,6, 5x5 at 7,0 by 5,6"
}

test "a room isn't taken for a new one of another size" {
  expect moves_in("""
    .#####.......... | ........#######.
    .#...#.......... | ........#.....#.
    .#...#.......... | ........#.....#.
    .#####.......... | ........#.....#.
    ................ | ........#######.
    """)
    == "20 unclear"
}

test "a room is recognized though its corridor was dug anew" {
  expect moves_in("""
    _________________________ | _________________________
    _#######_________________ | ___________________###___
    _#.....##########________ | ___________________#.#___
    _#..o............________ | ___________________#.#___
    _#.....##########________ | ________________####.##__
    _#######_________________ | ________________#.....#__
    _________________________ | ________________#..o..#__
    _________________________ | ________________#.....#__
    _________________________ | ________________#######__
    """)
    .starts_with("7x5 at 1,1 by 15,3")
}

test "chance likenesses in a map that was redrawn aren't moves" {
  var rng = random.new(each(0..3))
  [before, after] = List.filled_by(2, _ => {
    List.filled_by(
      24,
      _ => List.filled_by(24, _ => if rng.below(2) == 0 { "#" } else { "." }).join(""),
    )
  }) else panic("there are two maps")

  scene = List.filled_by(24, y => "{before[y]} | {after[y]}").join("\n")
  expect find(differences_in(scene)).recognized == []
}
