import ./helpers { level_of }
import ./report

fn settle_scene(scene: Str, takes: Str) -> Settled {
  levels = helpers.panels(scene).map(level_of)
  settle(levels[0], levels[1], levels[2], read_choices(takes))
}

fn read_choices(takes: Str) -> List<Choice> {
  takes.words().map(word => Choice.read(word) else panic("a test's choice is well formed"))
}

fn given_up(settled: Settled) -> List<Text> {
  report.summary(settled).filter(line => line.contains("gave up"))
}

fn with_sides_swapped(text: Str) -> Text {
  text.replace("ours", "*").replace("theirs", "ours").replace("*", "theirs")
}

// A scene has five pictures side by side: the base, ours, theirs, the settled map and its conflict
// grid. `takes` has the values of --take.
fn check(takes: Str, losses: [Str], scene: Str) {
  levels = helpers.panels(scene).map(level_of)
  settled = settle_scene(scene, takes)
  expect level.draw(settled.merged.level.map) == level.draw(levels[3].map)
  expect level.draw(report.conflict_grid(settled.merged)) == level.draw(levels[4].map)
  expect given_up(settled).join("\n") == losses.join("\n")

  // Which copy is ours only affects what's drawn at a conflict, and the order of the losses.
  swapped = settle(levels[0], levels[2], levels[1], read_choices(with_sides_swapped(takes)))
  expect report.conflict_grid(swapped.merged) == report.conflict_grid(settled.merged)
  expect given_up(swapped).map(line => with_sides_swapped(line)).sorted()
    == given_up(settled).sorted()
  if settled.merged.conflicts.is_empty() {
    expect swapped.merged.level.map == settled.merged.level.map
  }
}

test "an X gets the winner's tile, and the rest of the loser's patch stays" {
  check(
    "theirs",
    [
      "ours gave up: changed 2 tiles from row 1, column 3",
      "ours gave up: changed 1 tile from row 3, column 7",
    ],
    """
      1......A | 1~~....A | 1.^....A | 1~^....A | ........
      2......B | 2~~~...B | 2..^^..B | 2~~^^..B | ........
      3......C | 3.....$C | 3.....kC | 3.....kC | ........
      """,
  )
}

test "an X on a line that both inserted gets the winner's tile" {
  check("theirs", ["ours gave up: changed 1 tile from row 2, column 2"], """
    abc | a1bc | a13bc | a13bc | .....
    def | d1ef | d23ef | d23ef | .....
    """)
}

test "an X in a moved room is named where the loser drew it" {
  scene = """
    #####...... | ......##### | #####...... | ......##### | ...........
    #...#...... | ......#^..# | #$.o#...... | ......#*.o# | ...........
    #####...... | ......##### | #####...... | ......##### | ...........
    ~~......... | ~~......... | ~~......... | ~~......... | ...........
    """
  check("ours", ["theirs gave up: changed 1 tile from row 2, column 2"], scene.replace("*", "^"))
  check("theirs", ["ours gave up: changed 1 tile from row 2, column 8"], scene.replace("*", "$"))
}

test "an X where both moved a room from doesn't bring the room back" {
  check("theirs", ["ours gave up: changed 5 tiles from row 1, column 1"], """
    #####.......1 | ~~~....#####1 | .......#####1 | .......#####1 | .............
    #k..#.......2 | ~~~....#k..#2 | .......#k..#2 | ..~....#k..#2 | .............
    #...#.......3 | .......#...#3 | .......#...#3 | .......#...#3 | .............
    #####.......4 | .......#####4 | .......#####4 | .......#####4 | .............
    ABCDEFGHIJKLM | ABCDEFGHIJKLM | ABCDEFGHIJKLM | ABCDEFGHIJKLM | .............
    """)
}

test "nobody can win a 0" { check(each("ours", "theirs"), [], "ab | a | b | ab | 00") }
