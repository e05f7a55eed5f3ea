// Dungeons in which lines, rooms and items all changed at once.
import random
import ../grid { Grid, Rect }
import ../helpers { level_of }
import ../merge
import ../report
import ./generator { new_dungeon, styles }
import ./pictures { crop, extent_of }
import ./stories { clash, new_story, our_treasure }
import ./wild_edits { is_new_item, our_items, their_items, wild_edit, wild_seeds }

test "both change lines, move rooms and add treasure, and only their clashes are conflicts" {
  set_time_limit(120s)
  var rng = random.new(each(0..100))
  story = new_story(edit rng)
  merged = story.merged()
  shown = story.expected.map(tile => if tile == clash { our_treasure } else { tile })
  expect merged.level.map == level_of(shown).map
  expect report.conflict_grid(merged) == story.marks()
}

test "if the other person only added to the legend, a wild edit comes through exactly" {
  set_time_limit(120s)
  var rng = random.new(each(0..100))
  style = styles[rng.below(styles.size)]
  dungeon = new_dungeon(edit rng, style)
  base = level_of(dungeon.picture())
  ours = wild_edit(dungeon, edit rng, our_items).level
  var theirs = copy base
  theirs.legend['%'] = "unused"
  for merged in [merge.merge(base, ours, theirs), merge.merge(base, ours, ours)] {
    expect merged.conflicts == []
    expect merged.level.map == ours.map
  }
}

test "whatever both do, each new item is merged once, unless a conflict shows what's in its way" {
  set_time_limit(120s)
  var rng = random.new(each(wild_seeds))
  style = styles[rng.below(styles.size)]
  dungeon = new_dungeon(edit rng, style)
  base = level_of(dungeon.picture())
  ours = wild_edit(dungeon, edit rng, our_items)
  theirs = wild_edit(dungeon, edit rng, their_items)
  merged = merge.merge(base, ours.level, theirs.level)
  for item in (our_items + their_items).chars {
    copies = merged.level.map.values().count(symbol => symbol == item)
    if copies == 1 { continue }
    is_ours = our_items.char_list().has(item)
    is_contested = if is_ours {
      ours.is_contested(item, theirs)
    } else {
      theirs.is_contested(item, ours)
    }

    expect (item, copies, is_contested) == (item, 0, true)

    // The conflict gives the item to its author, and also names the tile that's drawn instead.
    expect merged.conflicts.any(conflict => {
      (if is_ours { conflict.ours } else { conflict.theirs }).has("{item}")
        and (conflict.ours + conflict.theirs).has("{merged.level.map.at(conflict.at)}")
    })
  }

  swapped = merge.merge(base, theirs.level, ours.level)
  expect swapped.conflicts.map(conflict => conflict.at)
    == merged.conflicts.map(conflict => conflict.at)
}

// Returns a copy's version of a room, unless more was done to it than to move it and add items.
fn intact_room(map: Grid<Char>, wall: Char, original: Grid<Char>) -> Grid<Char>? {
  room = crop(map, try extent_of(map, wall))
  is_reshaped = room.bounds() != original.bounds()
    or room.bounds().any(at => room.at(at) != original.at(at) and not is_new_item(room.at(at)))
  if is_reshaped { none } else { room }
}

// Whether a conflict can account for walls that are spread over more or less than a room's area.
fn explains_shape(conflict: merge.Conflict, area: Rect) -> Bool {
  match conflict.reason {
    // A deleted line is kept from end to end, with any walls that were on it.
    :deleted => area.left <= conflict.at.x < area.right or area.top <= conflict.at.y < area.bottom
    :split | :moved_apart | :covered | :unclear => area.widened(1).contains(conflict.at)
    else => false
  }
}

// In the last one, a room lands on all of another.
const wall_seeds = List.filled_by(100, seed => seed) + [911]

test "whatever both do, a room that neither reshaped stands once, with its walls and their items" {
  set_time_limit(120s)
  var rng = random.new(each(wall_seeds))
  var dungeon = new_dungeon(edit rng, styles[rng.below(styles.size)])
  for index, edit room in dungeon.rooms { room.paint_walls(u8('1' + index)) }
  base = level_of(dungeon.picture())
  ours = wild_edit(dungeon, edit rng, our_items).level
  theirs = wild_edit(dungeon, edit rng, their_items).level
  merged = merge.merge(base, ours, theirs)
  marks = report.conflict_grid(merged)
  for index, room in dungeon.rooms {
    wall = Char(u8('1' + index))
    original = crop(base.map, room.place)
    our_room = intact_room(ours.map, wall, original) else continue
    their_room = intact_room(theirs.map, wall, original) else continue
    area = extent_of(merged.level.map, wall) else {
      // Another room landed on all of it.
      expect merged.conflicts.any(conflict => conflict.theirs.has("{wall}"))
      continue
    }

    if (area.width(), area.height()) != (original.width, original.height) {
      expect merged.conflicts.any(conflict => explains_shape(conflict, area))
      continue
    }

    original.bounds().each_point(at => {
      place = area.corner().plus(at)
      if marks.at(place) != '.' { return }
      items = [our_room.at(at), their_room.at(at)].filter(is_new_item)
      expect [merged.level.map.at(place)]
        == (if items.is_empty() { [original.at(at)] } else { items })
    })
  }
}
