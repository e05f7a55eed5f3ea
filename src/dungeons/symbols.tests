// Dungeons that each person draws with other symbols.
import random { Rng }
import ../helpers { level_of, meanings }
import ../level { Level }
import ../merge
import ../report
import ./generator { new_dungeon, styles }
import ./stories { clash, new_story, our_treasure }
import ./wild_edits { our_items, their_items, wild_edit }

// Deals out the symbols anew, apart from `spared`, so that most now mean something else. There are
// hardly any to spare, so both people's new things often get the same one.
fn with_symbols_shuffled(level: Level, edit rng: Rng, spared: Char) -> Level {
  symbols = level.legend.keys().filter(symbol => symbol != spared)
  var dealt = symbols.filter(symbol => symbol is not '$' | '^') + ['$', '!']
  rng.shuffle(edit dealt)
  var replacements = Map.of_pairs([(spared, spared)])
  for index, symbol in symbols { replacements[symbol] = dealt[index] }
  Level {
    legend: Map.of(level.legend.into_list(), ((symbol, name)) => (replacements[symbol], name)),
    map: level.map.map(symbol => replacements[symbol]),
  }
}

test "while rooms move, every tile keeps its meaning, whatever both did to the symbols" {
  set_time_limit(120s)
  var rng = random.new(each(0..100))
  story = new_story(edit rng)
  redefined = Char("+o~"[rng.below(3)])
  var copies = [story.ours, story.theirs].map(map => {
    with_symbols_shuffled(level_of(map), edit rng, redefined)
  })

  copies[rng.below(2)].legend[redefined] = "something else"
  merged = merge.merge(level_of(story.base), copies[0], copies[1])
  expected = story.expected.map(tile => {
    symbol = Char(if tile == clash { our_treasure } else { u8(tile) })
    if symbol == redefined { "something else" } else { "{symbol}" }
  })

  // The written file is read back, as a game would read it.
  expect meanings(level.parse(merged.level.to_text())) == expected
  expect report.conflict_grid(merged) == story.marks()
  expect merged.conflicts.all(conflict => conflict.ours == ["$"] and conflict.theirs == ["^"])
}

test "whatever both do, the symbols that they draw with don't change the merge" {
  set_time_limit(120s)
  var rng = random.new(each(0..100))
  dungeon = new_dungeon(edit rng, styles[rng.below(styles.size)])
  base = level_of(dungeon.picture())
  copies = [our_items, their_items].map(items => wild_edit(dungeon, edit rng, items).level)
  shuffled = copies.map(edited => with_symbols_shuffled(edited, edit rng, '?'))
  plain = merge.merge(base, copies[0], copies[1])
  merged = merge.merge(base, shuffled[0], shuffled[1])
  expect merged.conflicts == plain.conflicts
  expect meanings(merged.level) == meanings(plain.level)
}
