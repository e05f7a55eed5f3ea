import ./grid { Point }

// Reads entries such as "#wall .floor".
fn legend_of(entries: Str) -> Legend {
  Map.of(entries.words().list(), entry => (Char(entry[0]), copy entry[1..]))
}

// Draws one row of tiles, which are written as legend entries are.
fn draw_row(base: Legend, ours: Legend, theirs: Legend, row: [(Char, Text)]) -> Drawing {
  glossary = Glossary([base, ours, theirs])
  row_tiles = row.flat_map(entry => glossary.entries(Map.of_pairs([entry])))
  legends = Legends {
    base: glossary.entries(base),
    ours: glossary.entries(ours),
    theirs: glossary.entries(theirs),
  }

  draw(Grid.filled_by(row.size, 1, point => row_tiles[point.x]), legends, glossary)
}

// Returns the merged legend and the row, as in "#wall .floor | #.#".
fn merged(base: Str, ours: Str, theirs: Str, row: Str) -> Text {
  entries = row.words().list().flat_map(word => legend_of(word).into_list())
  drawn = draw_row(legend_of(base), legend_of(ours), legend_of(theirs), entries).level
  legend = drawn.legend.map((symbol, meaning) => "{symbol}{meaning}").join(" ")
  "{legend} | {level.draw(drawn.map).trim()}"
}

test "a changed symbol is used for the other person's tiles too" {
  expect merged("#wall", "Xwall", "#wall", "Xwall #wall") == "Xwall | XX"
  expect merged("#wall", "#wall", "Xwall", "Xwall #wall") == "Xwall | XX"
}

test "ours wins when both choose a symbol for the same thing" {
  expect merged("#wall", "Xwall", "Wwall", "Xwall Wwall") == "Xwall | XX"
  expect merged("", "$gold", "*gold", "$gold *gold") == "$gold | $$"
}

test "one symbol that both gave new meanings stays with ours" {
  expect merged("!trap", "!trap $gold", "!trap $shop", "$gold $shop") == "!trap $gold \"shop | $\""
}

test "a reused symbol keeps its new meaning, and the old one gets a spare if it's still used" {
  expect merged("~water", "~water", "~lava", "~lava") == "~lava | ~"
  expect merged("~water", "~water", "~lava", "~lava ~water") == "~lava !water | ~!"
}

test "symbols that share a meaning stay distinct" {
  expect merged("-wall |wall", "-wall |wall", "-wall Iwall", "-wall |wall Iwall")
    == "-wall Iwall | -II"
}

test "an unused entry stays unless somebody removed it" {
  expect merged("#wall ^trap ~water", "#wall ^trap", "#wall ^trap ~water $gold", "#wall")
    == "#wall ^trap $gold | #"
}

type Few = Int where 0 <= it < 4

fn generated_legend(entries: [(Few, Few)]) -> Legend {
  Map.of(entries, ((symbol, meaning)) => (Char(u8(33 + symbol)), "thing {meaning}"))
}

test "every tile keeps its meaning, whatever the legends" (
  entries: [List<(Few, Few)>; 3],
  is_used: [Bool; 12],
) {
  legends = entries.map(generated_legend)
  var row = List<(Char, Text)>()
  for index, entry in legends.flat_map(legend => legend.into_list()) {
    if is_used[index] { row.push(entry) }
  }

  drawn = draw_row(legends[0], legends[1], legends[2], row).level
  for x, (_, meaning) in row {
    expect drawn.legend[drawn.map.at(Point { x, y: 0 })] == meaning
  }
}

test "spare symbols run out after the last character" {
  var spares = Spares { taken: Set(), code: last_code - 1 }
  expect spares.next() fails OutOfSymbols {}
}
