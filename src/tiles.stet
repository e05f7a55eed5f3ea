// Tiles as a merge sees them: by what they mean, and not by how they're drawn.

import ./grid { Grid }
import ./level { Legend, Level }

// A meaning's number in a Glossary.
pub type Meaning = u32

pub data Tile { meaning: Meaning, symbol: Char }

// Numbers the meanings of several legends, so that their tiles can be compared.
pub type Glossary { numbers: Map<Text, Meaning> }

pub fn Glossary.new(legends: [Legend]) -> Glossary {
  // The numbers can sway a search, so they mustn't depend on which copy is ours.
  names = Set.of(legends.flat_map(legend => legend.values())).keys().sorted()
  var numbers = Map<Text, Meaning>()
  for number, name in names { numbers[name] = Meaning(number) }
  Glossary { numbers }
}

pub fn Glossary.name(self, meaning: Meaning) -> Text { @numbers.key_at(meaning) }

// Returns a tile for each line of the legend.
pub fn Glossary.entries(self, legend: Legend) -> List<Tile> {
  legend.map((symbol, name) => Tile { meaning: @numbers[name], symbol })
}

pub fn Glossary.tiles(self, level: Level) -> Grid<Tile> {
  by_symbol = Map.of(@entries(level.legend), tile => (tile.symbol, tile))
  level.map.map(symbol => by_symbol[symbol])
}

// Finds the meanings that replaced others outright, as when `# = wall` becomes `# = stone wall`.
// Returns the old meaning for each new one.
pub fn redefinitions(before: [Tile], copies: [List<Tile>]) -> Map<Meaning, Meaning> {
  earlier = Map.of(before, entry => (entry.symbol, entry.meaning))
  meanings_before = Set.of(earlier.values())
  var found = Map<Meaning, Meaning>()
  for after in copies {
    meanings_after = Set.of(after.map(entry => entry.meaning))
    for entry in after {
      replaced = earlier.get(entry.symbol) else continue
      if meanings_before.has(entry.meaning) or meanings_after.has(replaced) { continue }

      // If it replaced several, the choice mustn't depend on the order of the copies.
      edit chosen = found.get_or_insert(entry.meaning, replaced)
      chosen = min(chosen, replaced)
    }
  }

  found
}

// Returns the meaning that occurs most often, or the first of those that do.
pub fn commonest(meanings: [Meaning]) -> Meaning? {
  var counts = Map<Meaning, Int>()
  for meaning in meanings { counts.increment(meaning) }
  counts.into_list().min_by(((_, count)) => -count)?.0
}
