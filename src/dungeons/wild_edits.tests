// Edits that may do anything, so that a test can only follow their items and walls.
import random { Rng }
import ../grid { Point, Rect }
import ../helpers { level_of }
import ../level { Level }
import ./generator { Dungeon }
import ./pictures { with_a_row_changed }

// The last ones each found a bug.
pub const wild_seeds = List.filled_by(100, seed => seed) + [141, 184, 292, 435, 832]
pub const our_items = "ABCDEFGHIJKLMNOPQRST"
pub const their_items = "abcdefghijklmnpqrstu"

pub fn is_new_item(symbol: Char) -> Bool { (our_items + their_items).char_list().has(symbol) }

// `works` has both ends of each room's move, and each line that was doubled or deleted. `drift`
// counts those columns and rows.
pub data WildEdit { level: Level, works: List<Rect>, drift: Point }

// Moves rooms, changes lines, and leaves one of each item at a place of its own.
pub fn wild_edit(base: Dungeon, edit rng: Rng, items: Str) -> WildEdit {
  var dungeon = copy base, works = List<Rect>()
  for _ in 0..rng.below(3) { dungeon.move_a_room(edit rng) }
  for index, room in dungeon.rooms {
    if room != base.rooms[index] { works += [base.rooms[index].place, room.place] }
  }

  var map = dungeon.picture()
  lines = rng.below(4)
  for turn in 0..lines {
    at = rng.below(map.height)
    map = with_a_row_changed(map, at, edit rng).transposed()
    row = Rect { left: 0, top: at, right: base.width, bottom: at + 1 }
    column = Rect { left: at, top: 0, right: at + 1, bottom: base.height }
    works.push(if turn % 2 == 0 { row } else { column })
  }

  if map.width < map.height { map = map.transposed() }
  for y, item in items.bytes { map.set(Point { x: rng.below(map.width), y: y + 2 }, item) }
  WildEdit { level: level_of(map), works, drift: Point { x: lines / 2, y: lines - lines / 2 } }
}

// Whether this person's item is near enough to anyone's works, or to an item of the other's, that
// something could be in its way.
pub fn WildEdit.is_contested(self, item: Char, other: WildEdit) -> Bool {
  map = @level.map
  index = map.values().find(item) else panic("each item was drawn")
  drift = @drift.plus(other.drift)
  reach = Rect.square(Point { x: index % map.width, y: index / map.width }, 1)
    .grown(:left, drift.x)
    .grown(:right, drift.x)
    .grown(:top, drift.y)
    .grown(:bottom, drift.y)
  (@works + other.works).any(place => place.overlaps(reach))
    or reach.any(at => other.level.map.contains(at) and is_new_item(other.level.map.at(at)))
}
