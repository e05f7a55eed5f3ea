import random { Rng }
import ./grid { Grid }
import ./helpers { level_of }
import ./report

fn settle_scene(scene: Str, takes: Str) -> Settled {
  levels = helpers.panels(scene).map(level_of)
  settle(levels[0], levels[1], levels[2], read_choices(takes))
}

fn read_choices(takes: Str) -> List<Choice> {
  takes.words().map(word => Choice.read(word) else panic("a test's choice is well formed"))
}

fn given_up(settled: Settled) -> List<Text> {
  report.summary(settled).filter(line => line.contains("gave up"))
}

fn with_sides_swapped(text: Str) -> Text {
  text.replace("ours", "*").replace("theirs", "ours").replace("*", "theirs")
}

// A scene has five pictures side by side: the base, ours, theirs, the settled map and its conflict
// grid. `takes` has the values of --take.
fn check(takes: Str, losses: [Str], scene: Str) {
  levels = helpers.panels(scene).map(level_of)
  settled = settle_scene(scene, takes)
  expect level.draw(settled.merged.level.map) == level.draw(levels[3].map)
  expect level.draw(report.conflict_grid(settled.merged)) == level.draw(levels[4].map)
  expect given_up(settled).join("\n") == losses.join("\n")

  // Which copy is ours only affects what's drawn at a conflict, and the order of the losses.
  swapped = settle(levels[0], levels[2], levels[1], read_choices(with_sides_swapped(takes)))
  expect report.conflict_grid(swapped.merged) == report.conflict_grid(settled.merged)
  expect given_up(swapped).map(line => with_sides_swapped(line)).sorted()
    == given_up(settled).sorted()
  if settled.merged.conflicts.is_empty() {
    expect swapped.merged.level.map == settled.merged.level.map
  }
}

// Checks what each side's plain choice gives up, where the loser then has no changes left.
fn check_outright(our_loss: Str, their_loss: Str, scene: Str) {
  copies = helpers.panels(scene)[1..=2].map(level_of)
  for (winner, level, loss) in [
    ("ours", copies[0], "theirs gave up: {their_loss}"),
    ("theirs", copies[1], "ours gave up: {our_loss}"),
  ] {
    settled = settle_scene(scene, winner)
    expect settled.merged.level.map == level.map
    expect settled.merged.conflicts == []
    expect given_up(settled) == [loss]
  }
}

test "an X gets the winner's tile, and the rest of the loser's patch stays" {
  check(
    "theirs",
    [
      "ours gave up: changed 2 tiles from row 1, column 3",
      "ours gave up: changed 1 tile from row 3, column 7",
    ],
    """
      1......A | 1~~....A | 1.^....A | 1~^....A | ........
      2......B | 2~~~...B | 2..^^..B | 2~~^^..B | ........
      3......C | 3.....$C | 3.....kC | 3.....kC | ........
      """,
  )
}

test "an X on a line that both inserted gets the winner's tile" {
  check("theirs", ["ours gave up: changed 1 tile from row 2, column 2"], """
    abc | a1bc | a13bc | a13bc | .....
    def | d1ef | d23ef | d23ef | .....
    """)
}

test "an X in a moved room is named where the loser drew it" {
  scene = """
    #####...... | ......##### | #####...... | ......##### | ...........
    #...#...... | ......#^..# | #$.o#...... | ......#*.o# | ...........
    #####...... | ......##### | #####...... | ......##### | ...........
    ~~......... | ~~......... | ~~......... | ~~......... | ...........
    """
  check("ours", ["theirs gave up: changed 1 tile from row 2, column 2"], scene.replace("*", "^"))
  check("theirs", ["ours gave up: changed 1 tile from row 2, column 8"], scene.replace("*", "$"))
}

test "an X where both moved a room from doesn't bring the room back" {
  check("theirs", ["ours gave up: changed 5 tiles from row 1, column 1"], """
    #####.......1 | ~~~....#####1 | .......#####1 | .......#####1 | .............
    #k..#.......2 | ~~~....#k..#2 | .......#k..#2 | ..~....#k..#2 | .............
    #...#.......3 | .......#...#3 | .......#...#3 | .......#...#3 | .............
    #####.......4 | .......#####4 | .......#####4 | .......#####4 | .............
    ABCDEFGHIJKLM | ABCDEFGHIJKLM | ABCDEFGHIJKLM | ABCDEFGHIJKLM | .............
    """)
}

test "nobody can win a 0" { check(each("ours", "theirs"), [], "ab | a | b | ab | 00") }

// It has a group of two Xs that are joined by a corner, and another X.
const three_clashes = """
  1......A | 1~.....A | 1^.....A
  2......B | 2.~....B | 2.^....B
  3......C | 3.....$C | 3.....kC
  """

test "a named X is settled with those that are joined to it" {
  check(
    each("theirs:1,2", "theirs:2,3", "theirs:1,2 theirs:2,3"),
    ["ours gave up: changed 2 tiles from row 1, column 2"],
    """
      1......A | 1~.....A | 1^.....A | 1^.....A | ........
      2......B | 2.~....B | 2.^....B | 2.^....B | ........
      3......C | 3.....$C | 3.....kC | 3.....$C | ......X.
      """,
  )
}

test "named choices are made first, and a plain one settles the rest" {
  settled = settle_scene(three_clashes, each("ours theirs:3,7", "theirs:3,7 ours ours"))
  expect level.draw(settled.merged.level.map) == "1~.....A\n2.~....B\n3.....kC\n"
  expect given_up(settled) == [
    "ours gave up: changed 1 tile from row 3, column 7",
    "theirs gave up: changed 2 tiles from row 1, column 2",
  ]
}

fn refusal(scene: Str, takes: Str) -> Text {
  _ = settle_scene(scene, takes) catch Refusal(reason) { return report.refusal(reason) }
  "it wasn't refused"
}

test "a named tile has to have a conflict that can be won" {
  choice = each("ours:1,1", "theirs:4,1", "ours:1,9", "ours:9223372036854775807,1")
  expect refusal(each(three_clashes, "a | b | a"), choice)
    == "--take {choice}: there's no conflict at that tile"
  expect refusal("ab | a | b", "ours:1,2") == "--take ours:1,2: nobody can win a 0"
}

test "both can't win one group of Xs" {
  expect refusal(three_clashes, "ours:1,2 theirs:2,3")
    == "--take theirs:2,3: that gives up what another --take keeps"
}

test "deleted lines all come back, and the loser's other changes stay" {
  check(each("theirs", "theirs:4,7"), ["ours gave up: deleted rows 4-6"], """
    ############ | ############ | ############ | ############ | ............
    #..........# | #........^.# | #..........# | #........^.# | ............
    #.##.......# | #.##.......# | #.##.......# | #.##.......# | ............
    #....~~~...# | #.......##.# | #....~~~...# | #....~~~...# | ............
    #...~~.~~..# | #..........# | #...~~$~~..# | #...~~$~~..# | ............
    #.....~~~..# | ############ | #.....~~~..# | #.....~~~..# | ............
    #.......##.# |              | #.......##.# | #.......##.# | ............
    #..........# |              | #k.........# | #k.........# | ............
    ############ |              | ############ | ############ | ............
    """)
}

test "a tile's row and its column both come back, if both were deleted" {
  check("theirs", ["ours gave up: deleted row 2", "ours gave up: deleted column 2"], """
    abc | ac | abc | abc | ...
    def | gi | d$f | d$f | ...
    ghi |    | ghi | ghi | ...
    """)
}

test "lines that come back continue the terrain across the loser's new ones" {
  check("theirs", ["ours gave up: deleted row 3"], """
    1a....bA | 1a......bA | 1a....bA | 1a......bA | ..........
    2c....dB | 2c......dB | 2c....dB | 2c......dB | ..........
    3######C | 4e......fD | 3#####$C | 3#######$C | ..........
    4e....fD | 5g......hE | 4e....fD | 4e......fD | ..........
    5g....hE | ijkl**mnop | 5g....hE | 5g......hE | ..........
    ijklmnop |            | ijklmnop | ijkl**mnop | ..........
    """)
}

test "a patch is given up whole, and its other conflicts go with it" {
  check(each("ours", "ours:2,3"), ["theirs gave up: changed 3 tiles from row 1, column 2"], """
    1.....A | 1.....A | 1~....A | 1.....A | .......
    2.....B | 3..$..C | 2.~...B | 3..$..C | .......
    3.....C | 4.....D | 3..~..C | 4....kD | .......
    4.....D |         | 4....kD |         |
    """)
}

test "an item on a new column is given up alone" {
  check("ours", ["theirs gave up: changed 1 tile from row 2, column 3"], """
    abcd | abcd | ab.cd | ab.cd | .....
    efgh | ijkl | ef$gh | ijkkl | .....
    ijkl |      | ijkkl |       |
    """)

  check("ours:2,3", ["theirs gave up: changed 1 tile from row 2, column 3"], """
    1....A | 1....A | 1.....A | 1.....A | .......
    2....B | 3....C | 2.$..kB | 2....kB | .....D.
    3....C | abcdef | 3.....C | 3.....C | .......
    abcdef |        | ab*cdef | ab*cdef | .......
    """)
}

test "a plain choice never gives up what won at a named tile" {
  scene = """
    1.....A | 1.....A | 1~....A | 1~....A | .......
    2.....B | 3..$..C | 2.~...B | 2.~...B | ..D....
    3.....C | 4.....D | 3..~..C | 3..~..C | .......
    4.....D |         | 4.....D | 4.....D | .......
    """
  check("ours theirs:3,4", ["ours gave up: changed 1 tile from row 2, column 4"], scene)
  expect refusal(scene, "ours:2,3 theirs:3,4").ends_with("gives up what another --take keeps")
}

test "at a G, new lines are given up with all that's drawn on them" {
  check(each("theirs", "theirs:2,5"), ["ours gave up: inserted columns 4-5"], """
    1....A | 1......A | 1....A | 1....A | ......
    2....B | 2......B | 2.##.B | 2.##.B | ......
    3....C | 3k.$...C | 3....C | 3k...C | ......
    abcdef | abc**def | abcdef | abcdef | ......
    """)
}

test "at a G, the patch that the new lines part is given up" {
  check(each("ours", "ours:2,5"), ["theirs gave up: changed 3 tiles from row 2, column 2"], """
    1....A | 1......A | 1....A | 1......A | ........
    2....B | 2......B | 2###.B | 2......B | ........
    3....C | 3..$...C | 3....C | 3..$...C | ........
    4....D | 4......D | 4...kD | 4.....kD | ........
    abcdef | abc**def | abcdef | abc**def | ........
    """)
}

test "an X on lines that are given up isn't named as well" {
  check("theirs", ["ours gave up: inserted columns 4-5"], """
    1....A | 1..#...A | 1.###.A | 1.###.A | .......
    2....B | 2..$...B | 2..k..B | 2..k..B | .......
    abcdef | abc**def | abc*def | abc*def | .......
    """)
}

test "new lines that won at a named tile aren't given up" {
  scene = """
    1....A | 1......A | 1.##.A | 1......A | ........
    2....B | 2......B | 2....B | 2......B | ........
    3....C | 3......C | 3.~~.C | 3.~..~.C | ...GG...
    abcdef | abc**def | abcdef | abc**def | ........
    """
  check("theirs ours:1,4", ["theirs gave up: changed 2 tiles from row 1, column 3"], scene)
  expect refusal(scene, "ours:1,4 theirs:3,4").ends_with("gives up what another --take keeps")
}

test "a change is numbered as in the copy that was read, whatever was given up before it" {
  check(
    "theirs:1,3 theirs",
    [
      "ours gave up: inserted column 3",
      "ours gave up: inserted column 7",
      "ours gave up: changed 1 tile from row 2, column 9",
    ],
    """
      1.......A | 1.........A | 1##.~~..A | 1##.~~..A | .........
      2.......B | 2.......$.B | 2.....k.B | 2.....k.B | .........
      abcdefghi | ab*cde*fghi | abcdefghi | abcdefghi | .........
      """,
  )
}

test "at an M, the loser's room goes back with their edits, which travel with the winner's" {
  check(
    each("theirs", "theirs:1,1", "theirs:2,12"),
    ["ours gave up: moved a 4x3 block from row 1, column 6 to row 1, column 1"],
    """
      .....####..... | ####.......... | ..........#### | ..........#### | ..............
      .....#..#..... | #k.#.......... | ..........#.$# | ..........#k$# | ..............
      .....####..... | ####.......... | ..........#### | ..........#### | ..............
      ABCDEFGHIJKLMN | ABCDEFGHIJKLMN | ABCDEFGHIJKLMN | ABCDEFGHIJKLMN | ..............
      """,
  )
}

test "a conflict that arises is marked, or is settled in its turn by a plain choice" {
  scene = """
    .....####..... | ####.......... | ..........#### | ..........#### | ..............
    .....#..#..... | #k.#.......... | ..........#$.# | ..........#*.# | ...........%..
    .....####..... | ####.......... | ..........#### | ..........#### | ..............
    ABCDEFGHIJKLMN | ABCDEFGHIJKLMN | ABCDEFGHIJKLMN | ABCDEFGHIJKLMN | ..............
    """
  move = "ours gave up: moved a 4x3 block from row 1, column 6 to row 1, column 1"
  check("theirs:1,1", [move], scene.replace("*", "k").replace("%", "X"))
  check(
    "theirs",
    [move, "ours gave up: changed 1 tile from row 2, column 2"],
    scene.replace("*", "$").replace("%", "."),
  )

  // The move that won doesn't include the edit inside it.
  check(
    "theirs:1,1 ours",
    [move, "theirs gave up: changed 1 tile from row 2, column 12"],
    scene.replace("*", "k").replace("%", "."),
  )
  expect refusal(scene, "theirs:1,1 ours:1,11").ends_with("gives up what another --take keeps")
}

test "at a C, either the room goes back or what it landed on is given up" {
  check("theirs", ["ours gave up: moved a 3x3 block from row 1, column 1 to row 1, column 6"], """
    ###..... | .....### | ###..... | ###..... | ........
    #.#..... | .....#.# | #.#...$. | #.#...$. | ........
    ###..... | .....### | ###..... | ###..... | ........
    ~~...... | ~~...... | ~~...... | ~~...... | ........
    """)

  check("ours", ["theirs gave up: changed 3 tiles from row 2, column 7"], """
    ###..... | .....### | ###..... | .....### | ........
    #.#..... | .....#.# | #.#...$. | .....#.# | ........
    ###..... | .....### | ###...$. | .....### | ........
    ~~...... | ~~...... | ~~...$.. | ~~...... | ........
    """)
}

test "a pond where the loser's room was gives way to filler, and not to the room's old tiles" {
  check("theirs", ["ours gave up: changed 4 tiles from row 2, column 1"], """
    ####.......1 | .......####1 | ####.......1 | .......####1 | ............
    #k.#.......2 | ~~.....#k.#2 | ####.......3 | .......####3 | ............
    ####.......3 | ~~.....####3 | ...........4 | ...........4 | ............
    ...........4 | ...........4 | ABCDEFGHIJKL | ABCDEFGHIJKL | ............
    ABCDEFGHIJKL | ABCDEFGHIJKL |              |              |
    """)
}

test "a room that goes back takes along the moves and lines at its old place" {
  check(
    "theirs:2,14",
    [
      "ours gave up: deleted column 2",
      "ours gave up: moved a 5x4 block from row 1, column 2 to row 1, column 12",
      "ours gave up: moved a 3x3 block from row 6, column 6 to row 2, column 3",
    ],
    """
      1#####...........A | 1..........#####A | 1#####...........A | 1#####...........A | ..................
      2#k..#...........B | 2.~~~......#k..#B | 2#k..#........$..B | 2#k..#........$..B | ..................
      3#...#...........C | 3.~o~......#...#C | 3#...#...........C | 3#...#...........C | ..................
      4#####...........D | 4.~~~......#####D | 4#####...........D | 4#####...........D | ..................
      5................E | 5...............E | 5................E | 5................E | ..................
      6....~~~.........F | 6..........^....F | 6....~~~.........F | 6....~~~....^....F | ..................
      7....~o~.........G | 7...............G | 7....~o~.........G | 7....~o~.........G | ..................
      8....~~~.........H | 8...............H | 8....~~~.........H | 8....~~~.........H | ..................
      abcdefghijklmnopqr | acdefghijklmnopqr | abcdefghijklmnopqr | abcdefghijklmnopqr | ..................
      """,
  )
}

test "a move onto new lines is given up with them, and its edits go back with it" {
  check(
    "theirs",
    [
      "ours gave up: inserted columns 7-12",
      "ours gave up: moved a 4x3 block from row 1, column 1 to row 1, column 8",
    ],
    """
      ####...1 | .......####..1 | ####...1 | ####...1 | ........
      #k.#...2 | .......#k$#..2 | #k.#...2 | #k$#...2 | ........
      ####...3 | .......####..3 | ####...3 | ####...3 | ........
      .......4 | .............4 | .......4 | .......4 | ........
      .......5 | .............5 | .....~~5 | .....~~5 | ........
      ABCDEFGH | ABCDEF******GH | ABCDEFGH | ABCDEFGH | ........
      """,
  )
}

test "a line that's deleted through one end of a move is in conflict with the move" {
  check_outright(
    "moved a 4x3 block from row 1, column 1 to row 1, column 7",
    "deleted column 3",
    """
      ####...... | ......#### | ###......
      #ab#...... | ......#ab# | #a#......
      ####...... | ......#### | ###......
      ~~......^^ | ~~......^^ | ~~.....^^
      """,
  )
}

test "an edit on a line that's deleted through both ends of its room's move is given up alone" {
  check("theirs", ["ours gave up: changed 1 tile from row 3, column 8"], """
    ####...... | ......#### | ####...... | ......#### | ..........
    #a.#...... | ......#a.# | #a.#...... | ......#a.# | ..........
    #..#...... | ......#$.# | ####...... | ......#### | ..........
    ####...... | ......#### | ~~......^^ | ~~......^^ | ..........
    ~~......^^ | ~~......^^ |            |            |
    """)
}

test "a room stays whole if lines come back through its new place, and leaves no piece behind" {
  check("theirs", ["ours gave up: deleted row 2"], """
    1####.......A | 1......####.A | 1####.......A | 1......####.A | .............
    2#ab#.......B | 3......#ab#.C | 2#ab#......$B | 2......#ab#$B | .............
    3#cd#.......C | 4......#cd#.D | 3#cd#.......C | 3......#cd#.C | .............
    4####.......D | 5......####.E | 4####.......D | 4......####.D | .............
    5...........E | 6...........F | 5...........E | 5...........E | .............
    6...........F | efghijklmnopq | 6...........F | 6...........F | .............
    efghijklmnopq |               | efghijklmnopq | efghijklmnopq | .............
    """)
}

test "at an S, either the move or the line through its old place is given up" {
  check_outright(
    "moved a 4x3 block from row 1, column 1 to row 1, column 7",
    "inserted column 3",
    """
      ####...... | ......#### | #####......
      #ab#...... | ......#ab# | #a$b#......
      ####...... | ......#### | #####......
      ~~......^^ | ~~......^^ | ~~.......^^
      """,
  )
}

test "a room that goes back from new lines leaves its filler there" {
  check(
    each("theirs", "theirs:9,16"),
    ["ours gave up: moved a 5x4 block from row 3, column 3 to row 7, column 15"],
    """
      ############## | ##################### | ############## | ##################### | .....................
      #............# | #...................# | #............# | #...................# | .....................
      #.#####......# | #...................# | #.#####......# | #.#####.............# | .....................
      #.#...#......# | #...................# | #.#$..#......# | #.#$..#.............# | .....................
      #.#...+......# | #...................# | #.#...+......# | #.#...+.............# | .....................
      #.#####......# | #...................# | #.#####......# | #.#####.............# | .....................
      #.......~....# | #.......~.....#####.# | #.......~....# | #.......~...........# | .....................
      #........~...# | #........~....#...#.# | #........~...# | #........~..........# | .....................
      #.........~..# | #.........~...#...+.# | #..^^^.......# | #..^^^..............# | .....................
      #..........~.# | #..........~..#####.# | #.........~..# | #.........~.........# | .....................
      #..##.##.##..# | #..##.##.##.........# | #..........~.# | #..........~........# | .....................
      ############## | ##################### | #..##.##.##..# | #..##.##.##.........# | .....................
                     |                       | ############## | ##################### | .....................
      """,
  )
}

test "something small that was moved out of the other's moved room can be given up at an S" {
  check("theirs", ["ours gave up: moved a 2x2 block from row 2, column 2 to row 5, column 4"], """
    ########.........1 | ########.........1 | .........########1 | .........########1 | ..................
    #ab....#.........2 | #......#.........2 | .........#ab....#2 | .........#ab....#2 | ..................
    #cd....#.........3 | #......#.........3 | .........#cd....#3 | .........#cd....#3 | ..................
    ########.........4 | ########.........4 | .........########4 | .........########4 | ..................
    .................5 | ...ab............5 | .................5 | .................5 | ..................
    .................6 | ...cd............6 | .................^ | .................^ | ..................
    ABCDEFGHIJKLMNOPQR | ABCDEFGHIJKLMNOPQR | .................6 | .................6 | ..................
                       |                    | ABCDEFGHIJKLMNOPQR | ABCDEFGHIJKLMNOPQR | ..................
    """)
}

test "at a T, the room goes back, and its mover's patch at the old place is given up too" {
  check(
    each("theirs", "theirs:3,8"),
    [
      "ours gave up: moved a 5x4 block from row 3, column 3 to row 4, column 14",
      "ours gave up: changed 4 tiles from row 3, column 3",
    ],
    """
      ###################### | ###################### | ###################### | ###################### | ......................
      #....................# | #....................# | #....................# | #....................# | ......................
      #.#####..............# | #.~~.................# | #.#######............# | #.#######............# | ......................
      #.#...#..............# | #.~~.........#####...# | #.#.....#............# | #.#k....#............# | ......................
      #.#...#..............# | #............#k..#...# | #.#.....#............# | #.#.....#............# | ......................
      #.##+##..............# | #............#...#...# | #.##+####............# | #.##+####............# | ......................
      #....................# | #............##+##...# | #....................# | #....................# | ......................
      #....................# | #.$..................# | #....................# | #.$..................# | ......................
      #..#.##.###.####.###.# | #..#.##.###.####.###.# | #..#.##.###.####.###.# | #..#.##.###.####.###.# | ......................
      ###################### | ###################### | ###################### | ###################### | ......................
      """,
  )
}

test "a wall that was redrawn is given up at a T, on both sides of the room's edge" {
  check_outright(
    "moved a 5x4 block from row 2, column 2 to row 3, column 12",
    "changed 8 tiles from row 2, column 7",
    """
      .................1 | .................1 | .................1
      .#####...........2 | .................2 | .#######.........2
      .#.k.#...........3 | ...........#####.3 | .#.k...#.........3
      .#...#...........4 | ...........#.k.#.4 | .#.....#.........4
      .##+##...........5 | ...........#...#.5 | .##+####.........5
      .................6 | ...........##+##.6 | .................6
      ABCDEFGHIJKLMNOPQR | ABCDEFGHIJKLMNOPQR | ABCDEFGHIJKLMNOPQR
      """,
  )
}

test "a patch that's torn between two rooms beats both of their moves" {
  check(
    "theirs:3,11",
    [
      "ours gave up: moved a 4x3 block from row 1, column 1 to row 4, column 3",
      "ours gave up: moved a 4x3 block from row 1, column 5 to row 2, column 11",
    ],
    """
      ####~~~~...... | .............. | ####~~~~...... | ####~~~~...... | ..............
      #ab#~cd~...... | ..........~~~~ | #ab++cd~...... | #ab++cd~...... | ..............
      ####~~~~...... | ..........~cd~ | ####~~~~...... | ####~~~~...... | ..............
      .............. | ..####....~~~~ | .............. | .............. | ..............
      .............. | ..#ab#........ | .............. | .............. | ..............
      .............. | ..####........ | .............. | .............. | ..............
      ABCDEFGHIJKLMN | ABCDEFGHIJKLMN | ABCDEFGHIJKLMN | ABCDEFGHIJKLMN | ..............
      """,
  )
}

test "something small that's torn by a moved room's edge is given up as a move" {
  check_outright(
    "moved a 8x4 block from row 1, column 1 to row 1, column 12",
    "moved a 2x2 block from row 2, column 2 to row 2, column 8",
    """
      ########...........1 | ...........########1 | ########...........1
      #ab....#...........2 | ...........#ab....#2 | #......ab..........2
      #cd....#...........3 | ...........#cd....#3 | #......cd..........3
      ########...........4 | ...........########4 | ########...........4
      ABCDEFGHIJKLMNOPQRST | ABCDEFGHIJKLMNOPQRST | ABCDEFGHIJKLMNOPQRST
      """,
  )
}

test "a mover who loses to an erasure also gives up their edits inside the room" {
  check(
    each("theirs", "theirs:1,7"),
    [
      "ours gave up: moved a 5x4 block from row 1, column 1 to row 1, column 7",
      "ours gave up: changed 2 tiles from row 2, column 8",
    ],
    """
      #####......1 | ......#####1 | ...........1 | ...........1 | ............
      #...#......2 | ......#$..#2 | ...........2 | ...........2 | ............
      #...#......3 | ......#..k#3 | ...........3 | ...........3 | ............
      #####......4 | ......#####4 | ...........4 | ...........4 | ............
      ...........5 | ...........5 | ...........5 | ...........5 | ............
      ...........6 | .........^.6 | .o.........6 | .o.......^.6 | ............
      ABCDEFGHIJKL | ABCDEFGHIJKL | ABCDEFGHIJKL | ABCDEFGHIJKL | ............
      """,
  )
}

test "an erasure is given up whole" {
  check_outright(
    "moved a 4x3 block from row 1, column 1 to row 1, column 7",
    "changed 11 tiles from row 1, column 1",
    """
      ####......1 | ......####1 | ..........1
      #k.#......2 | ......#k.#2 | ..........2
      ####......3 | ......####3 | ..........3
      ABCDEFGHIJK | ABCDEFGHIJK | ABCDEFGHIJK
      """,
  )
}

test "a mover who wins on an erased room's deleted row has the whole room" {
  check(
    "ours:2,7",
    ["theirs gave up: deleted row 2", "theirs gave up: changed 8 tiles from row 1, column 1"],
    """
      ####......1 | ......####1 | ..........1 | ......####1 | ...........
      #k.#......2 | ......#k.#2 | ..........3 | ......#k.#2 | ...........
      ####......3 | ......####3 | ABCDEFGHIJK | ......####3 | ...........
      ABCDEFGHIJK | ABCDEFGHIJK |             | ABCDEFGHIJK | ...........
      """,
  )
}

test "an erased room is still a conflict if its deleted row comes back for another reason" {
  check("ours:2,12", ["theirs gave up: deleted row 2"], """
    ####........1 | ......####..1 | ............1 | ......####..1 | ......DDDD...
    #k.#........2 | ......#k.#.$2 | ............3 | ......#k.#.$2 | ......DD.D...
    ####........3 | ......####..3 | ABCDEFGHIJKLM | ......####..3 | ......DDDD...
    ABCDEFGHIJKLM | ABCDEFGHIJKLM |               | ABCDEFGHIJKLM | .............
    """)
}

// Ours moves twins. Theirs edits one, and has an X elsewhere.
const twins = """
  ####..####...1 | .............1 | ####..####...1
  #o.#..#o.#...2 | .............2 | #o$#..#o.#...2
  ####..####...3 | .............3 | ####..####...3
  .............4 | ............~4 | ............^4
  .............5 | ####.........5 | .............5
  .............6 | #o.#....####.6 | .............6
  .............7 | ####....#o.#.7 | .............7
  .............8 | ........####.8 | .............8
  ABCDEFGHIJKLMN | ABCDEFGHIJKLMN | ABCDEFGHIJKLMN
  """

fn marks(settled: Settled) -> Text {
  settled.merged.conflicts.map(conflict => "{conflict.reason.mark}").join("")
}

test "only its mover can win against an unclear move" {
  won = settle_scene(twins, "ours:2,3")
  expect (marks(won), given_up(won))
    == ("X", ["theirs gave up: changed 1 tile from row 2, column 3"])
  left = settle_scene(twins, "theirs")
  expect (marks(left), given_up(left))
    == ("?", ["ours gave up: changed 1 tile from row 4, column 13"])
  expect refusal(twins, "theirs:2,3") == "--take theirs:2,3: an unclear move can't be given up"
}

test "only its mover can win an X where an unclear move began" {
  scene = twins.replace("#o$#", "+o.#")
  expect refusal(scene, "theirs:2,1").ends_with("an unclear move can't be given up")
  expect marks(settle_scene(scene, "theirs")) == "X"
  expect marks(settle_scene(scene, "ours")) == ""
}

test "an unclear move isn't given up as a patch, where something landed on its new place" {
  scene = """
    ####..####...1 | .............1 | ####..####...1
    #o.#..#o.#...2 | .............2 | #o.#..#o.#...2
    ####..####...3 | .............3 | ####..####...3
    .............4 | .............4 | .............4
    .............5 | ####.........5 | ..~~~........5
    .............6 | #o.#....####.6 | ..~k~........6
    .............7 | ####....#o.#.7 | ..~~~........7
    .............8 | ........####.8 | .............8
    .........~~~.9 | .........~~~.9 | .............9
    .........~k~.0 | .........~k~.0 | .............0
    .........~~~.* | .........~~~.* | .............*
    ABCDEFGHIJKLMN | ABCDEFGHIJKLMN | ABCDEFGHIJKLMN
    """
  left = settle_scene(scene, "theirs")
  expect (marks(left), given_up(left)) == ("CCCCC", [])
  expect refusal(scene, "theirs:5,3").ends_with("an unclear move can't be given up")
  expect marks(settle_scene(scene, "ours")) == ""
}

test "a line through a room whose move is unclear is given up whole" {
  check("ours:3,2", ["theirs gave up: inserted row 3"], """
    ####..####...1 | .............1 | ####..####...1 | .............1 | ..............
    #..#..#..#...2 | .............2 | #..#..#..#...2 | .............2 | ..............
    ####..####...3 | .............3 | #$.#..#..#...* | .............3 | ..............
    .............4 | ####.........4 | ####..####...3 | ####.........4 | ..............
    .............5 | #..#....####.5 | .............4 | #..#....####.5 | ..............
    .............6 | ####....#..#.6 | .............5 | ####....#..#.6 | ..............
    .............7 | ........####.7 | .............6 | ........####.7 | ..............
    ABCDEFGHIJKLMN | ABCDEFGHIJKLMN | .............7 | ABCDEFGHIJKLMN | ..............
                   |                | ABCDEFGHIJKLMN |                |
    """)
}

// A new wall crosses two new rivers. Ours also deleted a row that theirs put gold on.
const rivers = """
  1a......gA | 2b......hB | 1$.~~....~.gA
  2b......hB | 3c......iC | 2b.~~....~.hB
  3c......iC | 4d......jD | 3c.~~....~.iC
  4d......jD | ########## | 4d.~~....~.jD
  5e......kE | 5e......kE | 5e.~~....~.kE
  6f......lF | 6f......lF | 6f.~~....~.lF
  GHIJKLMNOP | GHIJKLMNOP | GHI**JKLM%NOP
  """

test "a + stays as it's drawn, and only those that are joined to it are settled with it" {
  unsettled = settle_scene(rivers, "")
  expect marks(unsettled) == "D+++"
  settled = settle_scene(rivers, each("ours:5,4", "theirs:5,5", "ours:5,4 theirs:5,5"))
  expect settled.merged.level == unsettled.merged.level
  expect (marks(settled), given_up(settled)) == ("D+", [])
}

test "a + stays settled when the lines around it change" {
  drawn = settle_scene(rivers, "").merged.level.map
  for (takes, left, lost_rows) in [
    ("ours:5,4 ours:1,2", "+", 1),
    ("ours", "", 1),
    ("theirs", "", 0),
  ] {
    settled = settle_scene(rivers, takes)
    expect marks(settled) == left
    expect settled.merged.level.map.row(4 - lost_rows) == drawn.row(4)
  }
}

// Settles a scene in which ours has a new meaning for ~.
fn with_lava(takes: Str, scene: Str) -> Merged {
  var levels = helpers.panels(scene).map(level_of)
  levels[1].legend['~'] = "lava"
  settle(levels[0], levels[1], levels[2], read_choices(takes)).merged
}

fn row_of(merged: Merged, y: Int) -> Text { helpers.meanings(merged.level).row(y).join(" ") }

test "a tile that comes back has the meaning that the loser gave its symbol" {
  merged = with_lava(
    "theirs",
    """
      a~~b | a~~b | a~~b
      c~.d | e..f | c~$d
      e..f |      | e..f
      """,
  )
  expect merged.conflicts == []
  expect [row_of(merged, 0), row_of(merged, 1)] == ["a lava lava b", "c lava $ d"]
}

test "a tile that comes back has its old meaning, if the loser only reused its symbol" {
  merged = with_lava(
    "theirs",
    """
      a..b | a..b | a..b
      c~.d | e.~f | c~$d
      e..f |      | e..f
      """,
  )
  expect merged.conflicts == []
  expect [row_of(merged, 1), row_of(merged, 2)] == ["c ~ $ d", "e . lava f"]
}

test "a tile that was only redefined is given up alone, and the legend's change stays" {
  merged = with_lava(
    "theirs",
    """
      a~~b | a~~b | a~~b
      c~.d | c~.d | e.$f
      e.~f | e.~f |
      """,
  )
  expect merged.conflicts == []
  expect [row_of(merged, 0), row_of(merged, 1)] == ["a lava lava b", "e . $ f"]
  expect merged.level.map.height == 2 and merged.level.legend['~'] == "lava"
}

test "what comes back needn't be in the loser's legend any more" {
  check("theirs", ["ours gave up: deleted rows 2-3"], """
    abc | abc | abc | abc | ...
    ~~~ |     | ~~~ | ~~~ | ...
    ~~~ |     | ~$~ | ~$~ | ...
    """)
}

fn scribble(edit rng: Rng) -> Level {
  level_of(Grid.filled_by(1 + rng.below(7), 1 + rng.below(7), _ => u32(".#$"[rng.below(3)])))
}

// With so few kinds of tile, chance likenesses are common, and so is every kind of conflict.
test "on any small maps, a plain choice leaves only what can't be won" {
  var rng = random.new(each(0..2000))
  (base, ours, theirs) = (scribble(edit rng), scribble(edit rng), scribble(edit rng))
  settled = settle(base, ours, theirs, read_choices("ours"))
  expect settled.losses.all(loss => loss.side is :theirs)
  expect settled.losses.is_empty() or not merge.merge(base, ours, theirs).conflicts.is_empty()
  expect marks(settled).trim_chars("0") == ""
    or settled.merged.recognized?.theirs.moves.unclear.is_empty() == false
}

test "new lines that slid past a patch are the last of their like again, once it's given up" {
  scene = """
    a......A | a........A | a......A | a........A | ..........
    b......B | b........B | b...###+ | b........B | ..........
    c......C | d........D | c......o | d........D | ..........
    d......D | e........E | d......D | e....k...E | ..........
    e......E |            | e....k.E |            |
    """
  expect report.summary(settle_scene(scene, "ours")).has("ours: inserted columns 5-6")
  check("ours", ["theirs gave up: changed 5 tiles from row 2, column 5"], scene)
}

test "new lines stay where they were found, though the item that showed it is given up" {
  check("theirs", ["ours gave up: changed 1 tile from row 2, column 3"], """
    1.....A | 1......A | 1.....A | 1......A | ........
    2.....B | 2.$....B | 3...k.C | 3....k.C | ........
    3.....C | 3......C |         |          |
    """)
}

test "a row that both inserted is given up at a ?, where the mover deleted the column" {
  expect marks(
    settle_scene(
      """
        .$$#.$ | ## | ####
        $..#.# | $# | .$#.
        $$#.#. | #$ | #..$
               | .. | .#$$
               | $# | .#..
               | .. | ...$
        """,
      "ours",
    )
  ) == ""
}

test "a named M is settled, and an X elsewhere stays" {
  check(
    "theirs:3,11",
    ["ours gave up: moved a 5x4 block from row 3, column 3 to row 3, column 11"],
    """
      ######################## | ######################## | ######################## | ######################## | ........................
      #......................# | #......................# | #......................# | #......................# | ........................
      #.#####................# | #.........#####........# | #......................# | #......................# | ........................
      #.#...#................# | #.........#k..#........# | #......................# | #......................# | ........................
      #.#...+................# | #.........#...+........# | #................#####.# | #................#####.# | ........................
      #.#####................# | #.........#####........# | #................#..$#.# | #................#k.$#.# | ........................
      #......................# | #......................# | #................#...+.# | #................#...+.# | ........................
      #......................# | #..~~..................# | #...^^...........#####.# | #..~~^...........#####.# | ....X...................
      #......................# | #..~~..................# | #...^^.................# | #..~~^.................# | ....X...................
      #..#.##.###.####.#####.# | #..#.##.###.####.#####.# | #..#.##.###.####.#####.# | #..#.##.###.####.#####.# | ........................
      ######################## | ######################## | ######################## | ######################## | ........................
      """,
  )
}

test "one side wins a named X, and the other wins the M" {
  check(
    "ours theirs:9,5",
    [
      "ours gave up: changed 2 tiles from row 8, column 5",
      "theirs gave up: moved a 5x4 block from row 3, column 3 to row 5, column 18",
    ],
    """
      ######################## | ######################## | ######################## | ######################## | ........................
      #......................# | #......................# | #......................# | #......................# | ........................
      #.#####................# | #.........#####........# | #......................# | #.........#####........# | ........................
      #.#...#................# | #.........#k..#........# | #......................# | #.........#k.$#........# | ........................
      #.#...+................# | #.........#...+........# | #................#####.# | #.........#...+........# | ........................
      #.#####................# | #.........#####........# | #................#..$#.# | #.........#####........# | ........................
      #......................# | #......................# | #................#...+.# | #......................# | ........................
      #......................# | #..~~..................# | #...^^...........#####.# | #..~^^.................# | ........................
      #......................# | #..~~..................# | #...^^.................# | #..~^^.................# | ........................
      #..#.##.###.####.#####.# | #..#.##.###.####.#####.# | #..#.##.###.####.#####.# | #..#.##.###.####.#####.# | ........................
      ######################## | ######################## | ######################## | ######################## | ........................
      """,
  )
}

test "both can't win one M, though each names its own end" {
  scene = """
    ######################## | ######################## | ########################
    #......................# | #......................# | #......................#
    #.#####................# | #.........#####........# | #......................#
    #.#...#................# | #.........#k..#........# | #......................#
    #.#...+................# | #.........#...+........# | #................#####.#
    #.#####................# | #.........#####........# | #................#..$#.#
    #......................# | #......................# | #................#...+.#
    #......................# | #..~~..................# | #...^^...........#####.#
    #......................# | #..~~..................# | #...^^.................#
    #..#.##.###.####.#####.# | #..#.##.###.####.#####.# | #..#.##.###.####.#####.#
    ######################## | ######################## | ########################
    """
  expect refusal(scene, "ours:3,11 theirs:5,18").ends_with("gives up what another --take keeps")
}

test "an erasure beats a moved room and its gold, but not a trap elsewhere" {
  check(
    "theirs",
    [
      "ours gave up: moved a 5x4 block from row 3, column 3 to row 4, column 14",
      "ours gave up: changed 1 tile from row 5, column 15",
    ],
    """
      ###################### | ###################### | ###################### | ###################### | ......................
      #....................# | #..................^.# | #....................# | #..................^.# | ......................
      #.#####..............# | #....................# | #....................# | #....................# | ......................
      #.#...#..............# | #............#####...# | #....................# | #....................# | ......................
      #.#...#..............# | #............#$..#...# | #....................# | #....................# | ......................
      #.##+##..............# | #............#...#...# | #....................# | #....................# | ......................
      #....................# | #............##+##...# | #....................# | #....................# | ......................
      #....................# | #....................# | #.k..................# | #.k..................# | ......................
      #..#.##.###.####.###.# | #..#.##.###.####.###.# | #..#.##.###.####.###.# | #..#.##.###.####.###.# | ......................
      ###################### | ###################### | ###################### | ###################### | ......................
      """,
  )
}

test "a plain choice leaves a ? marked, and settles an X" {
  check("theirs", ["ours gave up: changed 1 tile from row 9, column 3"], """
    ########################## | ########################## | ########################## | ########################## | ..........................
    #........................# | #........................# | #........................# | #........................# | ..........................
    #.####..####.............# | #........................# | #.####..####.............# | #........................# | ..........................
    #.#..+..#..+.............# | #........................# | #.#$.+..#..+.............# | #........................# | ...?......................
    #.####..####.............# | #...................####.# | #.####..####.............# | #...................####.# | ..........................
    #........................# | #...................#..+.# | #........................# | #...................#..+.# | ..........................
    #........................# | #............####...####.# | #........................# | #............####...####.# | ..........................
    #........................# | #............#..+........# | #........................# | #............#..+........# | ..........................
    #........................# | #.~..........####........# | #.^......................# | #.^..........####........# | ..........................
    #..#.##.###.####.#####...# | #..#.##.###.####.#####...# | #..#.##.###.####.#####...# | #..#.##.###.####.#####...# | ..........................
    ########################## | ########################## | ########################## | ########################## | ..........................
    """)
}

test "a room doesn't go back if that would take along a patch that won at a named tile" {
  scene = """
    ####.......1 | .......####1 | ####.......1 | .......####1 | ............
    #k.#.......2 | .......#k.#2 | #k.#.......2 | .......#k.#2 | ............
    ####.......3 | ~......####3 | ####....$..3 | ~......####3 | ........C...
    ...........4 | ~..........4 | ...........5 | ~..........4 | ............
    ...........5 | ...........5 | ABCDEFGHIJKL | ...........5 | ............
    ABCDEFGHIJKL | ABCDEFGHIJKL |              | ABCDEFGHIJKL | ............
    """
  check("ours:4,1 theirs", ["theirs gave up: deleted row 4"], scene)
  expect refusal(scene, "ours:4,1 theirs:3,9").ends_with("gives up what another --take keeps")
}
