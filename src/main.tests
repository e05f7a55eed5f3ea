// These tests run the real main on a simulated machine.
import random
import server/scenarios { CommandResult, check_all_or_nothing, read_file, run_command, write_file }
import ./grid { Grid }
import ./helpers

// Each file's name, and what it holds.
type Files = List<(Str, [u8])>

fn with_files(files: Files, scene: fn()) {
  scenarios.run(main, autostart: false, files: files, scene)
}

fn copies(base: Str, ours: Str, theirs: Str) -> Files {
  [("base", base), ("ours", ours), ("theirs", theirs)]
}

fn without_conflicts(merged: Str, width: Size, height: Size) -> Text {
  "{merged}\n[conflicts]\n" + "{".".repeat(width)}\n".repeat(height)
}

fn trouble(message: Str) -> CommandResult {
  CommandResult { exit_code: 2, stderr: "levelmerge: {message}\n" }
}

const plain = "[legend]\n# = wall\n. = floor\n\n[map]\n#...#\n"
const with_gold = "[legend]\n# = wall\n. = floor\n$ = gold\n\n[map]\n#$..#\n"
const with_shop = "[legend]\n# = wall\n. = floor\n$ = shop\n\n[map]\n#..$#\n"
const with_trap = "[legend]\n# = wall\n. = floor\n^ = trap\n\n[map]\n#^..#\n"

const small_levels: Files = [
  ("plain", plain),
  ("gold", with_gold),
  ("shop", with_shop),
  ("trap", with_trap),
  ("broken", "[legend]\n# = wall\n[map]\n#?\n"),
  ("earlier", "an earlier result\n"),
]

const gold_and_shop = """
  [legend]
  # = wall
  . = floor
  $ = gold
  ! = shop

  [map]
  #$.!#

  [conflicts]
  .....

  """

const gold_or_trap = """
  [legend]
  # = wall
  . = floor
  $ = gold
  ^ = trap

  [map]
  #$..#

  [conflicts]
  .X...

  X at row 1, column 2: both changed this tile (ours: gold, theirs: trap)

  """

const hall_legend = """
  [legend]
  # = wall
  . = floor
  + = door
  $ = gold
  ^ = trap
  k = key
  ~ = water
  o = orc

  [map]

  """

// Merging, and what it says.

test "a clean merge exits with 0" with scenarios {
  with_files(small_levels, () => {
    expect run_command("plain gold shop") == CommandResult {
      stdout: gold_and_shop,
      stderr: "legend: shop is now '!', since '$' is taken\nno conflicts\n",
    }
  })
}

test "a conflict is marked and described, and exits with 1" with scenarios {
  with_files(small_levels, () => {
    expect run_command("plain gold trap")
      == CommandResult { exit_code: 1, stdout: gold_or_trap, stderr: "1 conflict\n" }
  })
}

test "if only one person changed anything, their level is written as it is" with scenarios {
  with_files(small_levels, () => {
    expect run_command(each("plain gold plain", "plain plain gold"))
      == CommandResult { stdout: with_gold + "\n[conflicts]\n.....\n", stderr: "no conflicts\n" }
  })
}

test "the summary says whose lines were inserted and deleted" with scenarios {
  short = "[legend]\n# = wall\n. = floor\n[map]\n#..#\n####\n"
  with_files(small_levels + [("short", short)], () => {
    expect run_command("plain gold short").stderr
      == "theirs: inserted row 2\ntheirs: deleted column 4\nno conflicts\n"
  })
}

test "the summary names the place that new lines were slid to" with scenarios {
  files: Files = [
    ("field", hall_legend + "#.....#\n#.....#\n"),
    ("broader", hall_legend + "#.......#\n#.......#\n"),
    ("walled", hall_legend + "#..####\n#.....#\n"),
  ]

  with_files(files, () => {
    expect run_command("field broader walled").stderr
      == "ours: inserted columns 4-5\nno conflicts\n"
    expect run_command("field walled broader").stderr
      == "theirs: inserted columns 4-5\nno conflicts\n"
  })
}

test "trouble exits with 2, and says where it is" with scenarios {
  with_files(small_levels + [("binary", [0xff])], () => {
    expect run_command("plain broken gold") == trouble("broken:4: '?' isn't in the legend")
    expect run_command("plain gold lost") == trouble("lost: no such file or folder")
    expect run_command("binary gold shop").exit_code == 2
    expect run_command("plain gold shop -o lost/merged").exit_code == 2
    expect run_command("plain gold").exit_code == 2
  })
}

const example_base: [u8] = embed "../examples/base.txt"
const example_wider: [u8] = embed "../examples/wider.txt"
const example_treasure: [u8] = embed "../examples/treasure.txt"
const example_traps: [u8] = embed "../examples/traps.txt"
const example_merged: [u8] = embed "../examples/merged.txt"

const examples: Files = [
  ("base.txt", example_base),
  ("wider.txt", example_wider),
  ("treasure.txt", example_treasure),
  ("traps.txt", example_traps),
  ("merged.txt", example_merged),
]

test "one widens the map and moves a room, and the other adds treasure and reuses a symbol"
    with scenarios {
  with_files(examples, () => {
    run = run_command("base.txt wider.txt treasure.txt")
    expect run.exit_code == 0
    expect run.stdout.bytes == example_merged
    expect run.stderr.lines() == [
      "ours: inserted columns 14-20",
      "ours: moved a 5x4 block from row 3, column 3 to row 4, column 15",
      "legend: water is now '!', since '~' is taken",
      "no conflicts",
    ]
  })
}

test "merging a result with a copy that it already has changes nothing" with scenarios {
  with_files(examples, () => {
    run = run_command("base.txt merged.txt {each("wider.txt", "treasure.txt")}")
    expect run.exit_code == 0
    expect level.parse(run.stdout).map == level.parse(example_merged.utf8_lossy()).map
  })
}

const hall = hall_legend + """
  ##########
  #........#
  #.#####..#
  #.#.k.#..#
  #.#...#..#
  #.##+##..#
  #........#
  #.~......#
  #..~.....#
  #...~....#
  #....~.o.#
  ##########

  """

const with_wing = hall_legend + """
  #################
  #...............#
  #...............#
  #...............#
  #...............#
  #...............#
  #.........#####.#
  #.~.......#.k.#.#
  #..~......#...#.#
  #...~.....##+##.#
  #....~.o........#
  #################

  """

const with_row = hall_legend + """
  ##########
  #........#
  #.#####..#
  #.#$k.#..#
  #.#...#..#
  #.##+##..#
  #........#
  #.~......#
  #.^^^^^^.#
  #..~.....#
  #...~....#
  #....~.o.#
  ##########

  """

const halls: Files = [("hall", hall), ("wing", with_wing), ("row", with_row)]

const wing_and_row = hall_legend + """
  #################
  #...............#
  #...............#
  #...............#
  #...............#
  #...............#
  #.........#####.#
  #.~.......#$k.#.#
  #.^^^^^^..#...#.#
  #..~......#...#.#
  #...~.....##+##.#
  #....~.o........#
  #################

  [conflicts]
  .................
  .................
  .................
  .................
  .................
  .................
  .................
  .................
  ..........SSSSS..
  .................
  .................
  .................
  .................

  """

test "a room that's stretched in a new wing is a conflict, though nobody drew there"
    with scenarios {
  with_files(halls, () => {
    run = run_command(each("hall wing row", "hall row wing"))
    var expected = wing_and_row + "\n"
    for column in 11..=15 {
      expected.add("S at row 9, column {column}: one moved a room, and the other inserted a line")
      expected.add(" through one of its ends (ours: no tile, theirs: no tile)\n")
    }

    expect run.exit_code == 1
    expect run.stdout == expected
    expect run.stderr.lines().last() == "5 conflicts"
  })
}

const hut = hall_legend + """
  ######################
  #....................#
  #..#####.............#
  #..#.k.#.............#
  #..#...#.............#
  #..##+##.............#
  #....................#
  #....................#
  #....................#
  #.##.#..###.#..##.#..#
  ######################

  """

const moved_hut = hall_legend + """
  ######################
  #....................#
  #....................#
  #....................#
  #...........#####....#
  #...........#.k.#....#
  #...........#...#....#
  #...........##+##....#
  #....................#
  #.##.#..###.#..##.#..#
  ######################

  """

const wider_hut = hall_legend + """
  ######################
  #....................#
  #..#######...........#
  #..#.k...#...........#
  #..#.....#...........#
  #..##+####...........#
  #....................#
  #....................#
  #....................#
  #.##.#..###.#..##.#..#
  ######################

  """

const huts: Files = [("hut", hut), ("moved", moved_hut), ("wider", wider_hut)]

const torn_hut = hall_legend + """
  ######################
  #....................#
  #.......##...........#
  #........#...........#
  #........#..#####....#
  #.......##..#.k......#
  #...........#........#
  #...........##+##....#
  #....................#
  #.##.#..###.#..##.#..#
  ######################

  [conflicts]
  ......................
  ......................
  ........TT............
  .........T............
  .........T............
  ........TT......T.....
  ................T.....
  ......................
  ......................
  ......................
  ......................

  """

test "a torn patch is explained with each person's tile, whichever copy is ours" with scenarios {
  with_files(huts, () => {
    is_mover_ours = each(true, false)
    run = run_command(if is_mover_ours { "hut moved wider" } else { "hut wider moved" })
    var expected = torn_hut + "\n"
    for (row, column) in [(3, 9), (3, 10), (4, 10), (5, 10), (6, 9), (6, 10), (6, 17), (7, 17)] {
      is_wall_ours = (column == 17) == is_mover_ours
      (ours, theirs) = if is_wall_ours { ("wall", "floor") } else { ("floor", "wall") }
      expected.add("T at row {row}, column {column}: one moved a room, and the other's edit runs")
      expected.add(" across its edge (ours: {ours}, theirs: {theirs})\n")
    }

    expect run.exit_code == 1
    expect run.stdout == expected
    expect run.stderr.lines().last() == "8 conflicts"
  })
}

const yards: Files = [
  ("yard", hall_legend + "~....\n.~...\n~~...\n"),
  ("fenced", hall_legend + "~..#.\n.~.#.\n~~.#.\n"),
  ("longer", hall_legend + "~....\n.~...\n.....\n~~...\n"),
]

test "a gap in a new wall is explained with each person's tile" with scenarios {
  with_files(yards, () => {
    run = run_command("yard fenced longer")
    expect run.exit_code == 1
    expect run.stdout.lines().last()
      == "G at row 3, column 4: one's new line leaves a gap in what the other drew"
        + " (ours: no tile, theirs: floor)"
  })
}

// The option --out.

test "--out saves a result that can be merged again" with scenarios {
  with_files(small_levels, () => {
    expect run_command("plain gold shop -o merged").stdout == ""
    expect read_file("merged") == gold_and_shop
    expect run_command("plain merged gold").stdout == gold_and_shop
  })
}

test "--out never replaces an input" with scenarios {
  with_files(small_levels, () => {
    (name, text) = each(("plain", plain), ("gold", with_gold), ("shop", with_shop))
    expect run_command("plain gold shop -o ./{name}")
      == trouble("{name} is an input, so --out can't replace it")
    expect read_file(name) == text
  })
}

test "whatever fails, the output is the old file or the new one" with scenarios {
  with_files(small_levels, () => check_all_or_nothing("plain gold shop -o earlier"))
}

// The option --take.

test "--take settles a conflict, and says what was given up" with scenarios {
  with_files(small_levels, () => {
    expect run_command("plain gold trap --take theirs") == CommandResult {
      stdout: "[legend]\n# = wall\n. = floor\n$ = gold\n^ = trap\n\n[map]\n#^..#\n\n"
        + "[conflicts]\n.....\n",
      stderr: "ours gave up: changed 1 tile from row 1, column 2\nno conflicts\n",
    }
  })
}

test "the example's trap is in conflict with the treasure, until --take lets it win"
    with scenarios {
  with_files(examples, () => {
    marked = run_command("base.txt treasure.txt traps.txt")
    expect marked.exit_code == 1
    (merged, some(section)) = marked.stdout.cut_text("\n[conflicts]\n") else panic("it has both")
    expect level.parse(merged).map
      == helpers.level_of(helpers.picture("""
        ##############
        #~~..........#
        #.#####......#
        #.#$..#......#
        #.#..$+......#
        #.#####......#
        #.......^....#
        #..##.##.##..#
        ##############
        """)).map
    expect section.lines().filter(line => line.contains("X")) == [
      "...X..........",
      "X at row 4, column 4: both changed this tile (ours: treasure, theirs: trap)",
    ]

    expect run_command("base.txt treasure.txt traps.txt --take theirs:4,4") == CommandResult {
      stdout: without_conflicts(merged.replace("#$..#", "#^..#"), 14, 9),
      stderr: "ours gave up: changed 1 tile from row 4, column 4\nno conflicts\n",
    }
  })
}

test "--take changes nothing in a clean merge" with scenarios {
  with_files(small_levels + examples, () => {
    operands = each("plain gold shop", "plain gold plain", "base.txt wider.txt treasure.txt")
    expect run_command("--take {each("ours", "theirs")} {operands}") == run_command(operands)
  })
}

test "both sides can't win everything" with scenarios {
  with_files(small_levels, () => {
    expect run_command("plain gold trap --take ours --take theirs -o earlier")
      == trouble("--take ours and --take theirs can't both be given")
    expect read_file("earlier") == "an earlier result\n"
  })
}

test "a --take that's malformed, or names no conflict, writes nothing" with scenarios {
  with_files(small_levels, () => {
    value = each(
      "mine",
      "ours:",
      "ours:1",
      "ours:1,",
      "ours:0,2",
      "ours:1,-2",
      "ours:+1,2",
      "1,2",
      "ours:1,2,3",
      "Ours",
      "ours:1,99999999999999999999",
      "ours:1,1",
    )
    run = run_command("plain gold trap --take {value} -o earlier")
    expect (run.exit_code, run.stdout) == (2, "")
    expect run.stderr.contains(if value == "ours:1,1" { "no conflict" } else { "ours or theirs" })
    expect read_file("earlier") == "an earlier result\n"
  })
}

test "standard error has what was recognized, then what was given up, and then the count"
    with scenarios {
  with_files(huts, () => {
    run = run_command("hut moved wider --take theirs:3,9")
    expect run.stdout.starts_with(wider_hut) and run.exit_code == 0
    expect run.stderr.lines() == [
      "ours: moved a 5x4 block from row 3, column 4 to row 5, column 13",
      "ours gave up: moved a 5x4 block from row 3, column 4 to row 5, column 13",
      "no conflicts",
    ]
  })
}

// The option --conflicts.

// Runs a merge that replaces an earlier file of conflicts, and compares it with the usual merge.
fn expect_split(arguments: Str) {
  whole = run_command(arguments)
  write_file("marks", "[conflicts]\n" + "XXXXXXXX\n".repeat(200))
  split = run_command("{arguments} --conflicts marks")
  marks = read_file("marks") else panic("the file is gone")
  expect marks.starts_with("[conflicts]\n")
  expect CommandResult { ..split, stdout: "{split.stdout}\n{marks}" } == whole
}

test "the level, a blank line and the file of conflicts are the usual result" with scenarios {
  with_files(small_levels + halls + huts + yards + examples, () => {
    operands = each(
      "plain gold shop",
      "plain gold trap",
      "plain gold plain",
      "hall wing row",
      "hut moved wider",
      "yard fenced longer",
      "base.txt wider.txt treasure.txt",
    )
    expect_split(operands + each("", " --take theirs"))
  })
}

test "any small merge is split exactly" with scenarios {
  var rng = random.new(each(0..50))
  [base, ours, theirs] = List.filled_by(3, _ => {
    (width, height) = (1 + rng.below(4), 1 + rng.below(3))
    helpers.level_of(Grid.filled_by(width, height, _ => u32("~.#"[rng.below(3)]))).to_text()
  }) else panic("there are three")

  with_files(
    copies(base, ours, theirs),
    () => expect_split("base ours theirs{each("", " --take ours")}"),
  )
}

const cell = hall_legend + """
  ##################
  #................#
  #.#####..........#
  #.#...#..........#
  #.#...+..........#
  #.#####..........#
  #................#
  #..#.##.###.####.#
  ##################

  """

const moved_cell = hall_legend + """
  ##################
  #................#
  #.........#####..#
  #.........#k..#..#
  #.........#...+..#
  #.........#####..#
  #................#
  #..#.##.###.####.#
  ##################

  """

test "a clean merge's file of conflicts is a grid of dots" with scenarios {
  with_files(copies(cell, moved_cell, cell.replace("#...+", "#..$+")), () => {
    run = run_command("base ours theirs --conflicts marks")
    expect (run.exit_code, run.stdout) == (0, moved_cell.replace("#...+", "#..$+"))
    expect run.stderr.lines().last() == "no conflicts"
    expect read_file("marks") == "[conflicts]\n" + "..................\n".repeat(9)
  })
}

// A level whose two rows of floor are walled in.
fn corridor(upper: Str, lower: Str) -> Text {
  hall_legend + "##########\n#{upper}#\n#{lower}#\n##########\n"
}

// Both change the same two tiles, and each changes one more.
const two_clashes = copies(
  corridor("........", "........"),
  corridor(".$....$.", "k......."),
  corridor(".^....^.", "....~..."),
)

test "with --conflicts, the result is only the level, and can be merged again" with scenarios {
  with_files(two_clashes, () => {
    merged = corridor(".$....$.", "k...~...")
    marks = """
      [conflicts]
      ..........
      ..X....X..
      ..........
      ..........

      X at row 2, column 3: both changed this tile (ours: gold, theirs: trap)
      X at row 2, column 8: both changed this tile (ours: gold, theirs: trap)

      """
    expect run_command("base ours theirs --conflicts marks")
      == CommandResult { exit_code: 1, stdout: merged, stderr: "2 conflicts\n" }
    expect read_file("marks") == marks

    write_file("marks", "[conflicts]\n..\nX.\n")
    expect run_command("base ours theirs -o merged --conflicts marks")
      == CommandResult { exit_code: 1, stderr: "2 conflicts\n" }
    expect read_file("merged") == merged and read_file("marks") == marks

    again = run_command("base merged base")
    expect (again.exit_code, again.stdout)
      == (0, merged + "\n[conflicts]\n" + "..........\n".repeat(4))
  })
}

test "with --take, the file has the conflicts that are left" with scenarios {
  with_files(two_clashes, () => {
    refused = run_command("base ours theirs --take ours:3,2 --conflicts marks")
    expect refused == trouble("--take ours:3,2: there's no conflict at that tile")
    expect read_file("marks") is none

    expect run_command("base ours theirs --take theirs:2,3 --conflicts marks") == CommandResult {
      exit_code: 1,
      stdout: corridor(".^....$.", "k...~..."),
      stderr: "ours gave up: changed 1 tile from row 2, column 3\n1 conflict\n",
    }

    expect read_file("marks")
      == "[conflicts]\n..........\n.......X..\n..........\n..........\n\n"
        + "X at row 2, column 8: both changed this tile (ours: gold, theirs: trap)\n"
  })
}

fn in_void(row: Str) -> Text {
  "[legend]\n# = wall\n. = floor\n  = void\n$ = gold\nk = key\n\n[map]\n"
    + "######  \n#{row}#  \n######  \n        \n"
}

test "a level without its conflicts keeps a last row of spaces" with scenarios {
  with_files(copies(in_void("...."), in_void("$..."), in_void("...k")), () => {
    run = run_command("base ours theirs --conflicts marks")
    expect (run.exit_code, run.stdout) == (0, in_void("$..k"))
  })
}

test "--conflicts isn't misled by a row of the map that reads like its heading" with scenarios {
  entries = "[conflits]".char_list().map(symbol => "{symbol} = letter {symbol}\n").join("")
  sign = "[legend]\n{entries}\n[map]\n[conflicts]\n"
  with_files([("sign", sign)], () => {
    expect run_command("sign sign sign --conflicts marks").stdout == sign
    expect read_file("marks") == "[conflicts]\n...........\n"
  })
}

test "--conflicts never replaces an input" with scenarios {
  with_files(small_levels, () => {
    (name, text) = each(("plain", plain), ("gold", with_gold), ("shop", with_shop))
    expect run_command("plain gold shop --conflicts ./{name}")
      == trouble("{name} is an input, so --conflicts can't replace it")
    expect read_file(name) == text
  })
}

test "the level and the conflicts can't share a file, whether it's old or new" with scenarios {
  with_files(small_levels, () => {
    name = each("earlier", "new")
    expect run_command("plain gold trap -o {name} --conflicts {each("", "./")}{name}")
      == trouble("--conflicts names the file that the level goes to")
    expect read_file("earlier") == "an earlier result\n" and read_file("new") is none
  })
}

test "a merge that can't be done leaves the file of conflicts as it was" with scenarios {
  with_files(small_levels, () => {
    arguments = each(
      "plain broken gold",
      "plain gold lost",
      "plain gold trap --take ours:1,1",
      "plain gold trap --take ours --take theirs",
      "plain gold trap -o gold",
      "plain gold trap -o lost/merged",
    )
    run = run_command("{arguments} --conflicts {each("earlier", "marks")}")
    expect run.exit_code == 2 and run == run_command(arguments)
    expect read_file("earlier") == "an earlier result\n" and read_file("marks") is none
  })
}

test "if the conflicts can't be written, it says why and writes no level" with scenarios {
  with_files(small_levels, () => {
    expect run_command("plain gold trap --conflicts lost/marks{each("", " -o earlier")}")
      == trouble("lost/marks: no such file or folder")
    expect read_file("earlier") == "an earlier result\n"
  })
}

test "--conflicts is in the help, and doesn't take a dash" with scenarios {
  with_files(small_levels, () => {
    expect run_command("--help").stdout.contains("--conflicts FILE")
    run = run_command("plain gold shop {each("--conflicts -", "--conflicts=-")}")
    expect (run.exit_code, run.stdout) == (2, "")
    expect read_file("-") is none
  })
}

test "whatever fails, the file of conflicts is the old one or the new one" with scenarios {
  with_files(small_levels, () => check_all_or_nothing("plain gold shop --conflicts earlier"))
}

test "whatever fails, a new level never has old marks beside it" with scenarios {
  with_files(small_levels, () => {
    old_text = "an earlier result\n"
    write_file("marks", old_text)
    var exit_code: Int? = none
    simulate(() => {
      exit_code = run_command("plain gold trap -o earlier --conflicts marks").exit_code
    })

    merged = read_file("earlier") else panic("the level is gone")
    marks = read_file("marks") else panic("the marks are gone")
    if merged == old_text {
      expect exit_code != 0 and exit_code != 1
      expect marks == old_text or marks == gold_or_trap.cut_text("#$..#\n\n").1
    } else {
      expect "{merged}\n{marks}" == gold_or_trap
    }
  })
}

// Single cases, each with its exact output.

const usual_legend =
  "[legend]\n# = wall\n. = floor\n+ = door\n$ = gold\n^ = trap\nk = key\n~ = water\n\n[map]\n"

// Reads maps that are side by side, and gives each the usual legend.
fn levels_in(scene: Str) -> List<Text> {
  helpers.panels(scene).map(map => usual_legend + level.draw(helpers.level_of(map).map))
}

test "a room that both moved is described tile by tile, at both of its places" with scenarios {
  levels = levels_in("""
    ################# | ################# | ################# | #################
    #...............# | #...............# | #...............# | #...............#
    #......###......# | #.###...........# | #...........###.# | #.###.......###.#
    #......#k+......# | #.#k+...........# | #...........#k+.# | #.#k+.......#k+.#
    #......###......# | #.###...........# | #...........###.# | #.###.......###.#
    #...............# | #...............# | #...............# | #...............#
    #.#.##..###.#.#.# | #.#.##..###.#.#.# | #.#.##..###.#.#.# | #.#.##..###.#.#.#
    ################# | ################# | ################# | #################
    """)
  var expected = levels[3] + "\n[conflicts]\n" + ".................\n".repeat(2)
  expected.add("..MMM.......MMM..\n".repeat(3) + ".................\n".repeat(3) + "\n")
  for y, row in [["wall", "wall", "wall"], ["wall", "key", "door"], ["wall", "wall", "wall"]] {
    for left in [3, 13] {
      for x, tile in row {
        (ours, theirs) = if left == 3 { (tile, "floor") } else { ("floor", tile) }
        expected.add("M at row {3 + y}, column {left + x}: both moved this room, to different")
        expected.add(" places (ours: {ours}, theirs: {theirs})\n")
      }
    }
  }

  with_files(copies(levels[0], levels[1], levels[2]), () => {
    run = run_command("base ours theirs")
    expect (run.exit_code, run.stdout) == (1, expected)
    expect run.stderr.lines().last() == "18 conflicts"
  })
}

test "a crossing is described as nobody's tile" with scenarios {
  levels = levels_in("""
    k..$ | k.~.$ | k..$ | k.~.$
    .... | ..~.. | .... | ..~..
    .... | ..~.. | #### | #####
    ^..+ | ^.~.+ | .... | ..~..
         |       | ^..+ | ^.~.+
    """)
  expected = levels[3]
    + "\n[conflicts]\n.....\n.....\n..+..\n.....\n.....\n\n"
    + "+ at row 3, column 3: it's unclear what goes where these lines cross"
    + " (ours: no tile, theirs: no tile)\n"
  with_files(copies(levels[0], levels[1], levels[2]), () => {
    run = run_command("base ours theirs")
    expect (run.exit_code, run.stdout) == (1, expected)
    expect run.stderr.lines().last() == "1 conflict"
  })
}

test "a map that was deleted between them is described with what each left" with scenarios {
  levels = levels_in("$k | $ | k")
  expected = levels[0] + """

    [conflicts]
    00

    0 at row 1, column 1: between them, they deleted the whole map (ours: gold, theirs: no tile)
    0 at row 1, column 2: between them, they deleted the whole map (ours: no tile, theirs: key)

    """
  with_files(copies(levels[0], levels[1], levels[2]), () => {
    run = run_command("base ours theirs")
    expect (run.exit_code, run.stdout) == (1, expected)
    expect run.stderr.lines().last() == "2 conflicts"
  })
}

test "one's new wall is drawn with the symbol that the other gave to walls" with scenarios {
  base = "[legend]\n# = wall\n. = floor\n\n[map]\n#######\n#.....#\n#.....#\n#######\n"
  ours =
    "[legend]\nX = wall\n. = floor\n$ = gold\n\n[map]\n" + "XXXXXXX\nX$....X\nX.....X\nXXXXXXX\n"
  theirs =
    "[legend]\n# = wall\n. = floor\n$ = shop\n\n[map]\n" + "#######\n#..#..#\n#....$#\n#######\n"
  merged = "[legend]\nX = wall\n. = floor\n$ = gold\n! = shop\n\n[map]\n"
    + "XXXXXXX\nX$.X..X\nX....!X\nXXXXXXX\n"
  with_files(copies(base, ours, theirs), () => {
    expect run_command("base ours theirs") == CommandResult {
      stdout: without_conflicts(merged, 7, 4),
      stderr: "legend: shop is now '!', since '$' is taken\nno conflicts\n",
    }
  })
}

test "a copy may have a byte-order mark, CR LF and stripped spaces" with scenarios {
  base = "[legend]\n# = wall\n. = floor\n  = void\n$ = gold\nk = key\n\n[map]\n"
    + "####  \n#..###\n#....#\n######\n"
  ours =
    "\u{feff}[legend]\r\n# = wall\r\n. = floor\r\n  = void\r\n$ = gold\r\nk = key\r\n\r\n[map]\r\n"
      + "####\r\n#$.###\r\n#....#\r\n######\r\n"
  theirs = "[legend]\n# = wall\n. = floor\n  = void\n$ = gold\nk = key\n\n[map]\n"
    + "####  \n#..###\n#...k#\n######\n"
  merged = "[legend]\n# = wall\n. = floor\n  = void\n$ = gold\nk = key\n\n[map]\n"
    + "####  \n#$.###\n#...k#\n######\n"
  with_files(copies(base, ours, theirs), () => {
    expect run_command("base ours theirs")
      == CommandResult { stdout: without_conflicts(merged, 6, 4), stderr: "no conflicts\n" }
  })
}

test "a result that still has conflicts can't be merged again" with scenarios {
  levels = levels_in("#...# | #$..# | #..k#")
  unresolved = levels[1]
    + "\n[conflicts]\n.X...\n\n"
    + "X at row 1, column 2: both changed this tile (ours: gold, theirs: trap)\n"
  with_files(copies(levels[0], unresolved, levels[2]), () => {
    expect run_command("base ours theirs")
      == trouble("ours:14: resolve the conflicts, and then delete the [conflicts] section")
  })
}

test "furniture that's cut outside the winner's moved room goes back into it" with scenarios {
  levels = levels_in("""
    ........................ | ........................ | ........................
    .########............... | .########............... | ............########....
    .#$k....#............... | .#......#............... | ............#$k....#....
    .#^+....#............... | .#......#............... | ............#^+....#....
    .########............... | .########............... | ............########....
    ......................~. | ......................~. | ......................~.
    .....................~.. | ....$k...............~.. | .....................~..
    ....................~... | ....^+..............~... | ..........^^^^^^^^......
    .#.##.###..#.##.#..###.# | .#.##.###..#.##.#..###.# | ....................~...
                             |                          | .#.##.###..#.##.#..###.#
    """)
  with_files(copies(levels[0], levels[1], levels[2]), () => {
    run = run_command("base ours theirs --take theirs")
    expect (run.exit_code, run.stdout) == (0, without_conflicts(levels[2], 24, 10))
    expect run.stderr.lines()
      .has("ours gave up: moved a 2x2 block from row 3, column 3 to row 7, column 5")
  })
}

test "a row that comes back has the loser's new meaning for its symbol" with scenarios {
  levels = levels_in("""
    ######## | ######## | ########
    #~~~..k# | #~~~..k# | #~~~..k#
    #.~..#.# | #^...+.# | #.~.$#.#
    #^...+.# | ######## | #^...+.#
    ######## |          | ########
    """)
  with_lava = levels.map(text => text.replace("water", "lava"))
  with_files(copies(levels[0], with_lava[1], levels[2]), () => {
    run = run_command("base ours theirs --take theirs")
    expect (run.exit_code, run.stdout) == (0, without_conflicts(with_lava[2], 8, 5))
    expect run.stderr.lines().has("ours gave up: deleted row 3")
  })
}
