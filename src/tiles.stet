// Tiles as a merge sees them: by what they mean, and not by how they're drawn.

import ./grid { Grid, Point }
import ./level { Legend, Level }

// A meaning's number in a Glossary.
pub type Meaning = u32

pub data Tile { meaning: Meaning, symbol: Char }

// Numbers the meanings of several legends, so that their tiles can be compared.
pub type Glossary { numbers: Map<Text, Meaning> }
  claim every number, entry in @numbers.entry_list() { entry.value == number }

// Whether `meaning` is the number of that text.
pub spec fn Glossary.means(self, meaning: Meaning, name: Text?) -> Bool {
  name is some(text) and @numbers.get(text) == meaning
}

// Whether each of these tiles means what that of the level does.
pub spec fn Glossary.reads(self, level: Level, map: Grid<Tile>) -> Bool {
  map.bounds() == level.map.bounds() and every at: Point {
    if map.contains(at) { @means(map.cell(at).meaning, level.meaning_at(at)) }
  }
}

pub fn Glossary.new(legends: [Legend]) -> Glossary {
  // The numbers can sway a search, so they mustn't depend on which copy is ours.
  var numbers = Map<Text, Meaning>()
  for name in legends.flat_map(legend => legend.values()).sorted() {
    if not numbers.has(name) { numbers[name] = Meaning(numbers.size) }
  }

  Glossary { numbers }
}

pub fn Glossary.name(self, meaning: Meaning) -> Text {
  claim @means(meaning, result)

  @numbers.key_at(meaning)
}

// Two tiles have the same number exactly when they mean the same.
pub proof fn Glossary.is_exact(self, one: Meaning, name: Text?, other: Meaning, other_name: Text?) {
  require @means(one, name), @means(other, other_name)
  claim (one == other) == (name == other_name)
}

// Returns a tile for each line of the legend.
pub fn Glossary.entries(self, legend: Legend) -> List<Tile> {
  claim every tile in result { @means(tile.meaning, legend.get(tile.symbol)) }

  legend.map((symbol, name) => Tile { meaning: @numbers[name], symbol })
}

pub fn Glossary.tiles(self, level: Level) -> Grid<Tile> {
  claim @reads(level, result)
  claim every at: Point {
    if result.contains(at) { @entries(level.legend).has(result.cell(at)) }
  }

  by_symbol = Map.of(@entries(level.legend), tile => (tile.symbol, tile))
  level.map.map(symbol => by_symbol[symbol])
}

// Finds the meanings that replaced others outright, as when `# = wall` becomes `# = stone wall`.
// Returns the old meaning for each new one.
pub fn redefinitions(before: [Tile], copies: [List<Tile>]) -> Map<Meaning, Meaning> {
  claim every entry in before { not result.has(entry.meaning) }

  earlier = Map.of(before, entry => (entry.symbol, entry.meaning))
  meanings_before = Set.of(before.map(entry => entry.meaning))
  var found = Map<Meaning, Meaning>()
  for after in copies {
    meanings_after = Set.of(after.map(entry => entry.meaning))
    for entry in after {
      replaced = earlier.get(entry.symbol) else continue
      if meanings_before.has(entry.meaning) or meanings_after.has(replaced) { continue }

      // If it replaced several, the choice mustn't depend on the order of the copies.
      edit chosen = found.get_or_insert(entry.meaning, replaced)
      chosen = min(chosen, replaced)
    }
  }

  found
}

// Returns the meaning that occurs most often, or the first of those that do.
pub fn commonest(meanings: [Meaning]) -> Meaning? {
  var counts = Map<Meaning, Int>()
  for meaning in meanings { counts.increment(meaning) }
  counts.into_list().min_by(((_, count)) => -count)?.0
}

// A tile with the map's commonest meaning, for where something has to be drawn. Several symbols may
// mean that, so it's the first such tile of the `choices`.
pub fn usual_tile(map: Grid<Tile>, choices: [Tile]) -> Tile {
  usual = commonest(map.values().map(tile => tile.meaning))
  choices.first_where(tile => tile.meaning == usual) else panic("a map isn't empty")
}
