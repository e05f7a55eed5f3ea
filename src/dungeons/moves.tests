// Dungeons in which rooms moved, and edits have to travel with them.
import random { Rng }
import ../align { Alignment }
import ../grid { Grid, Point }
import ../helpers { level_of }
import ../merge
import ./generator { Dungeon, Room, new_dungeon, scatter, styles }
import ./pictures { with_numbered_lines }
import ./stories { Story, our_treasure, their_treasure }

// The other person puts treasure in every room, and all of it has to be in its place in ours.
fn expect_treasure_to_arrive(base: Dungeon, ours: Dungeon, edit rng: Rng) {
  var theirs = copy base, expected = copy ours
  for index, edit room in theirs.rooms {
    room.add(edit rng, '$')
    expected.rooms[index].items = room.items
  }

  merged =
    merge.merge(level_of(base.picture()), level_of(ours.picture()), level_of(theirs.picture()))
  expect merged.conflicts == []
  expect merged.level.map == level_of(expected.picture()).map
}

test "one enlarges the map and moves rooms, and the other puts treasure in every room" {
  set_time_limit(120s)
  var rng = random.new(each(0..200))
  style = styles[rng.below(styles.size)]
  base = new_dungeon(edit rng, style)
  var ours = copy base
  ours.enlarge(edit rng, Point { x: rng.below(8), y: rng.below(3) })
  for _ in 0..1 + rng.below(3) { ours.move_a_room(edit rng) }
  expect_treasure_to_arrive(base, ours, edit rng)
}

test "one nudges a room by a tile or two, and the other puts treasure in every room" {
  set_time_limit(120s)
  var rng = random.new(each(0..100))
  base = new_dungeon(edit rng, each(styles))
  var ours = copy base
  edit room = ours.rooms[rng.below(base.rooms.size)]
  step = (1 + rng.below(2)) * [-1, 1][rng.below(2)]
  offsets = [Point { x: step, y: 0 }, Point { x: 0, y: step }, Point { x: step, y: 1 }]
  room.place = room.place.shifted(offsets[rng.below(offsets.size)])
  around = room.place.widened(1)
  is_free = base.picture().bounds().widened(-1).encloses(around)
    and base.rooms.count(other => other.place.overlaps(around)) == 1
  if is_free { expect_treasure_to_arrive(base, ours, edit rng) }
}

// The story in which one turns `base` into `moved`, and the other puts a trap inside each room.
fn story_of_moves(base: Dungeon, moved: Dungeon, edit rng: Rng) -> Story {
  var theirs = copy base, expected = copy moved
  for index, room in moved.rooms {
    at = room.bare_floor(edit rng) else continue
    theirs.rooms[index].items[at] = their_treasure
    expected.rooms[index].items[at] = their_treasure
  }

  Story {
    base: base.picture(),
    ours: moved.picture(),
    theirs: theirs.picture(),
    expected: expected.picture(),
  }
}

// A hut in a field, with an opening of 3 to 8 tiles in its top wall and in its bottom one.
fn Dungeon.open_hut(self, edit rng: Rng) -> Room {
  (left, opening) = (2 + rng.below(2), 3 + rng.below(6))
  place = @free_place(edit rng, left + opening + 2 + rng.below(2), 4 + rng.below(4), none)
  var items = Map<Point, u8>()
  for x in left..left + opening {
    for y in [0, place.height() - 1] { items[Point { x, y }] = @style.ground }
  }

  Room { place, items }
}

test "an edit anywhere in a room with wide openings travels with it, though its mover edited it too" {
  set_time_limit(120s)
  var rng = random.new(each(0..100))
  var base = Dungeon { style: styles[0], width: 48, height: 26, rooms: [] }
  base.rooms.push(base.open_hut(edit rng))
  place = base.rooms[0].place
  var moved = copy base
  moved.rooms[0].place = base.free_place(edit rng, place.width(), place.height(), none)
  if rng.below(2) == 0 {
    moved.rooms[0].items[Point { x: 1 + rng.below(place.width() - 2), y: 1 }] = our_treasure
  }

  story_of_moves(base, moved, edit rng).expect_to_come_true(edit rng)
}

test "an edit travels with a room that has wide openings, however little it moved" {
  set_time_limit(120s)
  var rng = random.new(each(0..50))
  var base = Dungeon { style: styles[0], width: 36, height: 18, rooms: [] }
  base.rooms.push(base.open_hut(edit rng))
  place = base.rooms[0].place
  var moved = copy base
  while moved == base or not moved.rooms[0].place.overlaps(place) {
    moved.rooms[0].place = base.free_place(edit rng, place.width(), place.height(), place)
  }

  story_of_moves(base, moved, edit rng).expect_to_come_true(edit rng)
}

// Each room has an item and a door of its own, so any two differ in at least 3 tiles.
fn similar_rooms(edit rng: Rng, count: Int) -> Dungeon {
  var dungeon = Dungeon { style: styles[rng.below(styles.size)], width: 48, height: 26, rooms: [] }
  (width, height) = (6 + rng.below(3), 5 + rng.below(2))
  for nth in 0..count {
    var room = Room { place: dungeon.free_place(edit rng, width, height, none), items: Map() }
    room.items[Point { x: 1 + nth, y: 0 }] = '+'
    for item in ["kom"[nth], '~'][..1 + rng.below(2)] {
      room.items[room.bare_floor(edit rng) else panic("it has room")] = item
    }

    dungeon.rooms.push(room)
  }

  dungeon
}

test "edits travel with similar rooms that each take the next one's place" {
  set_time_limit(120s)
  var rng = random.new(each(0..150))
  var base = similar_rooms(edit rng, 2 + rng.below(2))

  // The last goes to the first one's place, or to a free one. Some are a tile narrower.
  first = base.rooms[0].place
  free = base.free_place(edit rng, first.width(), first.height(), none)
  places = base.rooms[1..].map(room => room.place) + [[first, free][rng.below(2)]]
  var moved = copy base
  for index, place in places {
    moved.rooms[index].place = place
    if rng.below(4) > 0 { continue }
    base.rooms[index].place.left += 1
    moved.rooms[index].place.left += 1
  }

  story_of_moves(base, moved, edit rng).expect_to_come_true(edit rng)
}

fn old_lines(map: Grid<Char>, alignment: Alignment) -> Grid<Char> {
  Alignment { rows, columns } = alignment
  map.select(columns.lines_after(), rows.lines_after())
}

test "if each moved a different room, a copy is read as it would be alone" {
  set_time_limit(120s)
  var rng = random.new(each(0..200))
  var base = Dungeon { style: styles[rng.below(styles.size)], width: 30, height: 12, rooms: [] }
  for (width, height) in [(5, 4), (4, 3)] {
    var room = Room { place: base.free_place(edit rng, width, height, none), items: Map() }
    room.add(edit rng, "+o~"[rng.below(3)])
    base.rooms.push(room)
  }

  var ours = copy base, theirs = copy base
  ours.enlarge(edit rng, Point { x: 3 + rng.below(4), y: rng.below(2) })
  ours.rooms[0].place = ours.free_place(edit rng, 5, 4, none)
  theirs.rooms[1].place = theirs.free_place(edit rng, 4, 3, none)
  (original, enlarged) = (level_of(base.picture()), level_of(ours.picture()))
  var idle = copy original
  idle.legend['%'] = "unused"
  alone =
    merge.merge(original, enlarged, idle).recognized?.ours else panic("both changed something")
  merged = merge.merge(original, enlarged, level_of(theirs.picture()))
  found = merged.recognized?.ours else panic("both changed something")
  expect found.moves == alone.moves

  // New lines may slide among their like, which leaves the old ones as they were.
  expect old_lines(enlarged.map, found.alignment) == old_lines(enlarged.map, alone.alignment)
}

test "in a narrow hall, a clean merge has each room and each item where somebody put it" {
  set_time_limit(120s)
  var rng = random.new(each(0..200))

  // The hall is so low that each room can only move past the others, or into their places.
  var base = Dungeon { style: styles[rng.below(styles.size)], width: 30, height: 10, rooms: [] }
  for (width, height) in [(5, 4), (4, 3)] {
    var room = Room { place: base.free_place(edit rng, width, height, none), items: Map() }
    room.add(edit rng, "+o~"[rng.below(3)])
    base.rooms.push(room)
  }

  var ours = copy base, theirs = copy base
  for index, room in base.rooms {
    place = room.place
    theirs.rooms[index].place = theirs.free_place(edit rng, place.width(), place.height(), place)
    if index == 0 and rng.below(2) == 0 { ours = copy theirs }
  }

  var with_gold = ours.picture(), expected = theirs.picture()
  var gold = base.picture()
  scatter(edit gold, edit rng, '$', [base, theirs])

  // Rooms that went the same way may have been moved as one rectangle, with the ground in it.
  (a, b) = (base.rooms[0].place, base.rooms[1].place)
  is_one_move = theirs.rooms[1].place == b.shifted(theirs.rooms[0].place.corner().minus(a.corner()))
  gold.bounds().each_point(at => {
    if gold.at(at) != '$' or (is_one_move and a.joined(b).contains(at)) { return }
    with_gold.set(at, '$')
    expected.set(at, '$')
  })

  story = Story {
    base: base.picture(),
    ours: with_gold,
    theirs: theirs.picture(),
    expected,
  }.any_way_around(edit rng).redrawn(with_numbered_lines)

  merged = story.merged()
  if merged.conflicts.is_empty() { expect merged.level.map == story.expected_map() }
}
