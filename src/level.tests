fn problem_in(text: Str) -> Text {
  _ = parse(text) catch e { return "{e.line}: {e.problem.message()}" }
  "none"
}

const small = "[legend]\n# = wall\n. = stone floor\n\n[map]\n###\n#.#\n"

test "reads a legend and a map" {
  level = parse(small)
  expect level.legend == Map.of_pairs([('#', "wall"), ('.', "stone floor")])
  expect draw(level.map) == "###\n#.#\n"
}

test "accepts a byte-order mark, CR LF, loose spacing and trailing blank lines" {
  loose = "\u{feff}\r\n[legend] \r\n#=wall\r\n.  =  stone floor \r\n[map]\r\n###\r\n#.#\r\n\r\n"
  expect parse(loose).to_text() == small
}

test "short rows are padded if a space is a tile" {
  level = parse("[legend]\n  = void\n# = wall\n[map]\n #\n\n###\n")
  expect draw(level.map) == " # \n   \n###\n"
}

test "a merge's result is a level only if it marks no conflict" {
  expect parse(small + "\n[conflicts]\n...\n...\n") == parse(small)
  expect problem_in(small + "\n[conflicts]\n...\n.X.\n")
    == "11: resolve the conflicts, and then delete the [conflicts] section"
}

test "a mistake is reported with its line" {
  expect problem_in("") == "1: a level has to begin with [legend]"
  expect problem_in("\n[map]\n#") == "2: a level has to begin with [legend]"
  expect problem_in("[legend]\n# = wall\n###") == "3: expected [map] after the legend"
  expect problem_in("[legend]\n# = wall\n# = rock\n[map]\n#") == "3: '#' is already in the legend"
  expect problem_in("[legend]\n# = wall\n[map]\n\n") == "3: the map has no rows"
  expect problem_in("[legend]\n# = wall\n[map]\n##\n#x") == "5: 'x' isn't in the legend"
  expect problem_in("[legend]\n# = wall\n[map]\n##\n#")
    == "5: this row is 1 wide, but the first is 2 wide"

  entry = each("# wall", "# =", "## = wall", "\t = tab")
  expect parse("[legend]\n{entry}\n[map]\n#") fails FormatError { line: 2, problem: :bad_entry }
}

const awkward_symbols: List<Char> = [' ', '=', '[', '#', '█', '🌲']

type SymbolIndex = Int where 0 <= it < 6
type Extent = Int where 1 <= it <= 4

test "what's written reads back the same" (
  width: Extent,
  height: Extent,
  picks: [SymbolIndex; 16],
) {
  level = Level {
    legend: Map.of(awkward_symbols, symbol => (symbol, "a = '{symbol}'")),
    map: Grid.filled_by(width, height, point => awkward_symbols[picks[point.y * 4 + point.x]]),
  }

  expect parse(level.to_text()) == level
}

test "any lines are read or refused, without a panic" (entries: List<Text>, rows: List<Text>) {
  _ = problem_in("[legend]\n  = void\n{entries.join("\n")}\n[map]\n{rows.join("\n")}")
}
