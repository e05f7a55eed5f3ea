// Merges three legends, and draws merged tiles with the result.

import unicode
import ./grid { Grid, Point }
import ./level { Legend, Level }
import ./tiles { Glossary, Meaning, Tile }

pub data Legends { base: List<Tile>, ours: List<Tile>, theirs: List<Tile> }

// A legend entry whose symbol was needed for another meaning.
pub data Reassignment { meaning: Text, wanted: Char, given: Char }

pub data Drawing { level: Level, reassignments: List<Reassignment> }

pub data OutOfSymbols {}

pub fn draw(map: Grid<Tile>, legends: Legends, glossary: Glossary) -> Drawing {
  // Every tile keeps its meaning, whatever symbol it ends up with.
  claim if succeeds {
    result.level.map.width == map.width
      and result.level.map.height == map.height
      and every at: Point {
        if map.contains(at) {
          glossary.means(map.cell(at).meaning, result.level.meaning_at(at))
        }
      }
  }

  entries = legends.merged_entries(map)
  var spares = Spares { taken: Set.of(legends.all().map(entry => entry.symbol)) }
  var legend = Legend(), reassignments = List<Reassignment>()
  var symbol_of_entry = Map<Tile, Char>(), symbol_of_meaning = Map<Meaning, Char>()
  for entry in entries {
    invariant every symbol, _ in legend { spares.has_passed(symbol) }
    invariant every other in entries { spares.taken.has(other.symbol) }
    invariant every tile, symbol in symbol_of_entry {
      glossary.means(tile.meaning, legend.get(symbol))
    }

    invariant every number, symbol in symbol_of_meaning {
      glossary.means(number, legend.get(symbol))
    }

    meaning = glossary.name(entry.meaning)
    var symbol = entry.symbol
    if legend.has(symbol) {
      symbol = spares.next()
      reassignments.push(Reassignment { meaning, wanted: entry.symbol, given: symbol })
    }

    legend[symbol] = meaning
    symbol_of_entry[entry] = symbol

    // This is for tiles whose own symbol is gone. A new symbol is likely to be its replacement.
    if not symbol_of_meaning.has(entry.meaning) or not legends.base.has(entry) {
      symbol_of_meaning[entry.meaning] = symbol
    }
  }

  symbols = map.map(tile => symbol_of_entry.get(tile) else symbol_of_meaning[tile.meaning])
  Drawing { level: Level { legend, map: symbols }, reassignments }
}

pub fn Legends.all(self) -> List<Tile> { @ours + @theirs + @base }

// Returns the entries that the merged legend should have. Two of them may want the same symbol, and
// the earlier one has the better right to it.
fn Legends.merged_entries(self, map: Grid<Tile>) -> List<Tile> {
  claim every entry in result { @all().has(entry) }

  var entries = Set.of(@all().filter(entry => @keeps(entry))).keys()

  // One person may have removed an entry that the other still uses.
  var missing = Set<Meaning>()
  for tile in map.values() { missing.add(tile.meaning) }
  for entry in entries { _ = missing.swap_remove(entry.meaning) }
  for entry in @all() {
    if missing.has(entry.meaning) {
      entries.push(entry)
      _ = missing.swap_remove(entry.meaning)
    }
  }

  entries
}

fn Legends.keeps(self, entry: Tile) -> Bool {
  if @base.has(entry) { return @ours.has(entry) and @theirs.has(entry) }
  if @ours.has(entry) { return true }

  // If each person chose one new symbol for the same thing, ours is enough.
  ours = @ours.filter(other => other.meaning == entry.meaning)
  theirs = @theirs.filter(other => other.meaning == entry.meaning)
  not (ours.size == 1 and theirs.size == 1 and not @base.has(ours[0]))
}

// Hands out visible characters that none of the three legends has, lowest first.
type Spares { taken: Set<Char>, code: u32 = 0x20 }

const last_code = 0x10ffff

// Whether it will never hand out this character, or never again.
spec fn Spares.has_passed(self, symbol: Char) -> Bool { @taken.has(symbol) or Int(symbol) <= @code }

fn Spares.next(edit self) -> Char {
  claim @code >= old @code
  claim if succeeds { not (old self).has_passed(result) and @has_passed(result) }

  while @code < last_code {
    @code += 1
    symbol = Char.of(@code) else continue
    is_visible = unicode.is_printable(symbol) and unicode.char_width(symbol) == 1
    if is_visible and not @taken.has(symbol) { return symbol }
  }

  fail OutOfSymbols {}
}
