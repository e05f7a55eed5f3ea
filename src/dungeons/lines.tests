// Dungeons in which lines were inserted or deleted.
import random { Rng }
import ../choices { Choice }
import ../grid { Edge, Grid, Point, Rect }
import ../helpers { Picture, level_of }
import ../merge
import ../report
import ../settling
import ../sides { Side }
import ./generator { Dungeon, Room, new_dungeon, scatter, sparse_dungeon, styles }
import ./pictures { columns_of, has_room, rows_of, with_columns_of, with_numbered_lines }
import ./stories { Story, clash, our_treasure, their_treasure }

test "both enlarge the map alike, and each scatters items, and it's enlarged once" {
  set_time_limit(120s)
  var rng = random.new(each(0..100))
  base = sparse_dungeon(edit rng)
  var enlarged = copy base
  enlarged.enlarge(edit rng, Point { x: rng.below(6), y: rng.below(3) })
  if rng.below(2) == 0 { enlarged.move_a_room(edit rng) }
  var ours = enlarged.picture()
  scatter(edit ours, edit rng, '$', [base, enlarged])
  var expected = copy ours
  scatter(edit expected, edit rng, '^', [base, enlarged])

  // Theirs may have our items too, as the result of an earlier merge would.
  has_ours = rng.below(2) == 0
  theirs =
    expected.map(tile => if tile == '$' and not has_ours { u32(base.style.ground) } else { tile })
  merged = merge.merge(level_of(base.picture()), level_of(ours), level_of(theirs))

  // On a line that both inserted, one's item is in conflict with the other's ground.
  lines = merged.recognized?.ours.alignment else panic("both changed something")
  var shown = copy expected
  for conflict in merged.conflicts {
    at = conflict.at
    expect lines.columns.backward()[at.x] is none or lines.rows.backward()[at.y] is none
    expect conflict.reason is :clash and ours.at(at) != theirs.at(at)
    shown.set(at, ours.at(at))
  }

  expect merged.level.map == level_of(shown).map

  // Taking a side there changes only those tiles.
  for (winner, map) in [(Side.ours, ours), (Side.theirs, theirs)] {
    for conflict in merged.conflicts { shown.set(conflict.at, map.at(conflict.at)) }
    levels = [base.picture(), ours, theirs].map(level_of)
    settled = settling.settle(levels[0], levels[1], levels[2], [Choice { winner }])
    expect settled.merged.level.map == level_of(shown).map
  }
}

// A map whose columns were doubled or deleted inside a room. `places` has tiles of its bare floor,
// where each was and where it is, if those columns were the last of their like.
data Resizing { base: Picture, resized: Picture, places: List<(Point, Point)> }

// It adds up to 3 columns, or deletes 1 if `may_narrow`, and leaves a key in the room.
fn new_resizing(edit rng: Rng, may_narrow: Bool) -> Resizing {
  var dungeon = Dungeon { style: styles[rng.below(styles.size)], width: 32, height: 16, rooms: [] }
  for (width, height) in [(9, 4 + rng.below(3)), (4, 3), (5, 4)] {
    dungeon.rooms.push(Room {
      place: dungeon.free_place(edit rng, width, height, none),
      items: Map(),
    })
  }

  dungeon.rooms[0].items[Point { x: 1 + rng.below(7), y: 1 }] = 'k'
  (base, inside) = (dungeon.picture(), dungeon.rooms[0].place.widened(-1))
  turned = base.transposed()
  repeated = columns_of(inside).filter(x => turned.row(x) == turned.row(x - 1))
  var last = rng.choice(repeated) else return new_resizing(edit rng, may_narrow)
  while turned.row(last + 1) == turned.row(last) { last += 1 }

  var columns = columns_of(base.bounds())
  if may_narrow and rng.below(2) == 0 {
    _ = columns.remove(last)
  } else {
    for _ in 0..1 + rng.below(3) { columns.insert(last, last) }
  }

  // No two are side by side, since new lines would slide away from between two items.
  var places = List<(Point, Point)>()
  parity = rng.below(2)
  inside.each_point(at => {
    x = columns.find(at.x) else return
    if base.at(at) == '.' and (at.x + at.y) % 2 == parity { places.push((at, Point { ..at, x })) }
  })

  rng.shuffle(edit places)
  Resizing { base, resized: base.select(columns, rows_of(base.bounds())), places }
}

// The last two found a bug.
const resizing_seeds = List.filled_by(200, seed => seed) + [264, 322]

test "a change that both made is made once, whatever else each drew or erased in that room" {
  set_time_limit(120s)
  var rng = random.new(each(resizing_seeds))
  Resizing { base, resized, places } = new_resizing(edit rng, true)

  // Theirs has our lines, or our gold, or both.
  (has_lines, has_gold) = [(true, false), (false, true), (true, true)][rng.below(3)]
  var ours = copy resized, theirs = if has_lines { resized } else { base }
  ours.set(places[0].1, '$')
  if has_gold {
    theirs.set(if has_lines { places[0].1 } else { places[0].0 }, '$')
  }

  if has_lines and rng.below(2) == 0 {
    ours = ours.map(tile => if tile == 'k' { u32('.') } else { tile })
  }

  var expected = copy ours
  for (from, to) in places[1..1 + rng.below(3)] {
    theirs.set(if has_lines { to } else { from }, '^')
    expected.set(to, '^')
  }

  Story { base, ours, theirs, expected }.expect_to_come_true(edit rng)
}

test "two things that are drawn on one tile are a conflict, whoever also enlarged that room" {
  set_time_limit(120s)
  var rng = random.new(each(0..200))
  Resizing { base, resized, places } = new_resizing(edit rng, false)
  is_alike = rng.below(4) == 0
  var ours = copy resized, theirs = if is_alike { resized } else { base }
  var expected = copy resized

  // Both draw on the first tile, and one of them on each of the others. If only ours has new lines,
  // theirs draws no more, since our other items can pass for part of those lines, and so shift it.
  for nth, (from, to) in places[..1 + rng.below(4)] {
    is_ours = not is_alike or rng.below(2) == 0
    if nth == 0 or is_ours { ours.set(to, '$') }
    if nth == 0 or not is_ours {
      theirs.set(if is_alike { to } else { from }, '^')
    }

    expected.set(to, if nth == 0 { clash } else if is_ours { our_treasure } else { their_treasure })
  }

  Story { base, ours, theirs, expected }.expect_to_come_true(edit rng)
}

test "in a clean merge, a room that was built in a new wing has all its walls and its treasure" {
  set_time_limit(120s)
  var rng = random.new(each(0..100))
  walled = styles.filter(style => style.wall != style.floor)
  base = new_dungeon(edit rng, walled[rng.below(walled.size)])
  var builder = copy base
  builder.width += 12

  // It may stand against the outer wall, and its two chests stand together.
  corner = Point { x: base.width + rng.below(5), y: 2 + rng.below(base.height - 10) }
  chest = Point { x: 1 + rng.below(5), y: 1 + rng.below(4) }
  chests = [chest, chest.plus(Point { x: rng.below(2), y: 1 })]
  place = Rect.square(corner, 7).grown(:right, 1)
  builder.rooms.push(Room { place, items: Map.of(chests, at => (at, u8('$'))) })

  // A frame of numbers shows which rows were deleted.
  var maps = [base.picture(), builder.picture()]
  for edit map in maps {
    for y in 0..map.height { map.set(Point { x: 0, y }, u32('A' + y)) }
  }

  first = max(1, place.top - 2 + rng.below(10))
  last = min(first + [0, 0, 1, 8][rng.below(4)], base.height - 2)
  rows = rows_of(maps[0].bounds()).filter(y => not first <= y <= last)
  shortened = maps[0].select(columns_of(maps[0].bounds()), rows)
  merged = merge.merge(level_of(maps[0]), level_of(maps[1]), level_of(shortened))
  if not merged.conflicts.is_empty() { return }

  // It can only be shorter, by rows of bare floor.
  kept = rows_of(place).filter(y => {
    rows.has(y)
      or y == place.top
      or y == place.bottom - 1
      or chests.any(at => place.top + at.y == y)
  })

  expect has_room(merged.level.map, level_of(maps[1]).map.select(columns_of(place), kept))
}

test "new lines through a room that the other built are marked just where they open it up" {
  set_time_limit(120s)
  var rng = random.new(each(0..100))
  base = sparse_dungeon(edit rng)
  var builder = copy base
  place = base.free_place(edit rng, 3 + rng.below(6), 3 + rng.below(4), none)
  builder.rooms.push(Room { place, items: Map() })
  (start, count) = (place.left + rng.below(place.width() + 1), 1 + rng.below(3))
  ground = base.style.ground
  (original, built) = (with_numbered_lines(base.picture()), with_numbered_lines(builder.picture()))
  both = with_columns_of(ground, built, start, count)

  // A hut's floor is the ground, so it's only opened up between two pieces of wall.
  expected = Grid.filled_by(both.width, both.height, at => {
    is_inside = start <= at.x < start + count and [start - 1, start].all(x => {
      place.contains(Point { ..at, x }) and built.at(Point { ..at, x }) != ground
    })

    if is_inside { u32('G') } else { both.at(at) }
  })

  // Each gap is marked, and still has the ground that its author drew.
  theirs = with_columns_of(ground, original, start, count)
  story = Story { base: original, ours: built, theirs, expected }.any_way_around(edit rng)
  (merged, with_gaps) = (story.merged(), story.expected_map())
  expect merged.level.map == with_gaps.map(tile => if tile == 'G' { Char(ground) } else { tile })
  expect report.conflict_grid(merged) == with_gaps.map(tile => if tile == 'G' { tile } else { '.' })
}

// Inserts columns of ground, and goes on with the outer wall at their ends.
fn with_a_wider_hall(map: Picture, ground: u8, start: Int, count: Int) -> Picture {
  var wider = with_columns_of(ground, map, start, count)
  for edge in [Edge.top, :bottom] { wider.fill(wider.bounds().line_at(edge), '#') }
  wider
}

test "blank lines go at the last place among their like that's not inside the other's room" {
  set_time_limit(120s)
  var rng = random.new(each(0..100))
  base = sparse_dungeon(edit rng)
  original = base.picture()

  // The blank columns are from `first` up to `last`, and the room is built or moved near their end.
  is_blank = columns_of(original.bounds()).map(x => {
    0 < x < base.width - 1 and base.rooms.all(room => not room.place.left <= x < room.place.right)
  })

  ends = columns_of(original.bounds()).filter(x => x > 0 and is_blank[x - 1] and not is_blank[x])
  last = ends[rng.below(ends.size)]
  first = (is_blank[..last].find_last_where(blank => not blank) else panic("there's a wall")) + 1
  var other = copy base
  if rng.below(2) == 0 {
    other.rooms.insert(0, Room { ..base.rooms[0], items: Map() })
  }

  size = base.rooms[0].place
  var place = copy size
  for _ in 0..30 {
    place = base.free_place(edit rng, size.width(), size.height(), none)
    if place.left < last < place.right { break }
  }

  other.rooms[0].place = place
  is_cut = place.left < last < place.right
  is_avoidable = is_cut and first <= place.left
  start = if is_avoidable { place.left } else { last }
  (ground, count) = (base.style.ground, 1 + rng.below(3))
  story = Story {
    base: original,
    ours: other.picture(),
    theirs: with_a_wider_hall(original, ground, last, count),
    expected: with_a_wider_hall(other.picture(), ground, start, count),
  }.any_way_around(edit rng)

  merged = story.merged()
  expect merged.conflicts.is_empty() == (not is_cut or is_avoidable)
  expect merged.level.map == story.expected_map()
}
