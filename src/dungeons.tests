// Merges of generated dungeons, where what each person did is known, and so is the right result.
import random { Rng }
import ./align { Alignment }
import ./blocks { Block }
import ./canvas { Side }
import ./changes { Label }
import ./choices { Choice, Refusal }
import ./grid { Edge, Grid, Point, Rect }
import ./helpers { Picture, level_of, meanings }
import ./level { Level }
import ./merge
import ./report
import ./settling { Settled }

// The tiles of a dungeon: what lies between its rooms, their walls and their floors.
data Style { ground: u8, wall: u8, floor: u8 }

const styles = [
  Style { ground: '.', wall: '#', floor: '.' },  // huts in a field
  Style { ground: '_', wall: '#', floor: '.' },  // rooms in a void
  Style { ground: '#', wall: '.', floor: '.' },  // caves dug in rock
]

data Room { place: Rect, items: Map<Point, u8> }

data Dungeon { style: Style, width: Size, height: Size, rooms: List<Room> }

fn Dungeon.picture(self) -> Picture {
  var map = Grid.filled_by(@width, @height, _ => u32('#'))
  map.fill(map.bounds().widened(-1), @style.ground)
  for room in @rooms {
    map.fill(room.place, @style.wall)
    map.fill(room.place.widened(-1), @style.floor)
    for at, item in room.items { map.set(room.place.corner().plus(at), item) }
  }

  map
}

// Returns a place that touches no wall, and no room but the one that's `leaving`.
fn Dungeon.free_place(self, edit rng: Rng, width: Int, height: Int, leaving: Rect?) -> Rect {
  loop {
    left = 2 + rng.below(@width - width - 3)
    top = 2 + rng.below(@height - height - 3)
    place = Rect { left, top, right: left + width, bottom: top + height }
    if @rooms.all(room => room.place == leaving or not room.place.widened(1).overlaps(place)) {
      return place
    }
  }
}

fn Room.add(edit self, edit rng: Rng, item: u8) {
  loop {
    at = Point { x: rng.below(@place.width()), y: rng.below(@place.height()) }
    if @items.has(at) { continue }
    @items[at] = item
    return
  }
}

// A tile inside the room that has no item, counted from the room's corner.
fn Room.bare_floor(self, edit rng: Rng) -> Point? {
  inside = @place.widened(-1).points().map(at => at.minus(@place.corner()))
  rng.choice(inside.filter(at => not @items.has(at)))
}

// Each room has a size of its own, so that it can be recognized.
fn new_dungeon(edit rng: Rng, style: Style) -> Dungeon {
  var dungeon = Dungeon { style, width: 48, height: 26, rooms: [] }
  for (width, height) in [(4, 4), (5, 3), (6, 5), (7, 4), (9, 6), (5, 6)] {
    var room = Room { place: dungeon.free_place(edit rng, width, height, none), items: Map() }
    for _ in 0..rng.below(3) { room.add(edit rng, "+o~"[rng.below(3)]) }
    dungeon.rooms.push(room)
  }

  dungeon
}

// Inserts lines of ground, at a place where they cut no room.
fn Dungeon.enlarge(edit self, edit rng: Rng, by: Point) {
  var at = Point { x: 0, y: 0 }
  while at.x == 0 or @rooms.any(room => room.place.left < at.x < room.place.right) {
    at.x = 1 + rng.below(@width - 1)
  }

  while at.y == 0 or @rooms.any(room => room.place.top < at.y < room.place.bottom) {
    at.y = 1 + rng.below(@height - 1)
  }

  @width += by.x
  @height += by.y
  for edit room in @rooms {
    x = if room.place.left >= at.x { by.x } else { 0 }
    y = if room.place.top >= at.y { by.y } else { 0 }
    room.place = room.place.shifted(Point { x, y })
  }
}

fn Dungeon.move_a_room(edit self, edit rng: Rng) {
  which = rng.below(@rooms.size)
  place = @rooms[which].place
  @rooms[which].place = @free_place(edit rng, place.width(), place.height(), place)
}

// The other person puts treasure in every room, and all of it has to be in its place in ours.
fn expect_treasure_to_arrive(base: Dungeon, ours: Dungeon, edit rng: Rng) {
  var theirs = copy base, expected = copy ours
  for index, edit room in theirs.rooms {
    room.add(edit rng, '$')
    expected.rooms[index].items = room.items
  }

  merged =
    merge.merge(level_of(base.picture()), level_of(ours.picture()), level_of(theirs.picture()))
  expect merged.conflicts == []
  expect merged.level.map == level_of(expected.picture()).map
}

test "one enlarges the map and moves rooms, and the other puts treasure in every room" {
  set_time_limit(120s)
  var rng = random.new(each(0..200))
  style = styles[rng.below(styles.size)]
  base = new_dungeon(edit rng, style)
  var ours = copy base
  ours.enlarge(edit rng, Point { x: rng.below(8), y: rng.below(3) })
  for _ in 0..1 + rng.below(3) { ours.move_a_room(edit rng) }
  expect_treasure_to_arrive(base, ours, edit rng)
}

test "one nudges a room by a tile or two, and the other puts treasure in every room" {
  set_time_limit(120s)
  var rng = random.new(each(0..100))
  base = new_dungeon(edit rng, each(styles))
  var ours = copy base
  edit room = ours.rooms[rng.below(base.rooms.size)]
  step = (1 + rng.below(2)) * [-1, 1][rng.below(2)]
  offsets = [Point { x: step, y: 0 }, Point { x: 0, y: step }, Point { x: step, y: 1 }]
  room.place = room.place.shifted(offsets[rng.below(offsets.size)])
  around = room.place.widened(1)
  is_free = base.picture().bounds().widened(-1).encloses(around)
    and base.rooms.count(other => other.place.overlaps(around)) == 1
  if is_free { expect_treasure_to_arrive(base, ours, edit rng) }
}

// A hut in a field, with an opening of 3 to 8 tiles in its top wall and in its bottom one.
fn Dungeon.open_hut(self, edit rng: Rng) -> Room {
  (left, opening) = (2 + rng.below(2), 3 + rng.below(6))
  place = @free_place(edit rng, left + opening + 2 + rng.below(2), 4 + rng.below(4), none)
  var items = Map<Point, u8>()
  for x in left..left + opening {
    for y in [0, place.height() - 1] { items[Point { x, y }] = @style.ground }
  }

  Room { place, items }
}

// The story in which one turns `base` into `moved`, and the other puts a trap inside each room.
fn story_of_moves(base: Dungeon, moved: Dungeon, edit rng: Rng) -> Story {
  var theirs = copy base, expected = copy moved
  for index, room in moved.rooms {
    at = room.bare_floor(edit rng) else continue
    theirs.rooms[index].items[at] = their_treasure
    expected.rooms[index].items[at] = their_treasure
  }

  Story {
    base: base.picture(),
    ours: moved.picture(),
    theirs: theirs.picture(),
    expected: expected.picture(),
  }
}

test "an edit anywhere in a room with wide openings travels with it, though its mover edited it too" {
  set_time_limit(120s)
  var rng = random.new(each(0..100))
  var base = Dungeon { style: styles[0], width: 48, height: 26, rooms: [] }
  base.rooms.push(base.open_hut(edit rng))
  place = base.rooms[0].place
  var moved = copy base
  moved.rooms[0].place = base.free_place(edit rng, place.width(), place.height(), none)
  if rng.below(2) == 0 {
    moved.rooms[0].items[Point { x: 1 + rng.below(place.width() - 2), y: 1 }] = our_treasure
  }

  story_of_moves(base, moved, edit rng).expect_to_come_true(edit rng)
}

// Each room has an item and a door of its own, so any two differ in at least 3 tiles.
fn similar_rooms(edit rng: Rng, count: Int) -> Dungeon {
  var dungeon = Dungeon { style: styles[rng.below(styles.size)], width: 48, height: 26, rooms: [] }
  (width, height) = (6 + rng.below(3), 5 + rng.below(2))
  for nth in 0..count {
    var room = Room { place: dungeon.free_place(edit rng, width, height, none), items: Map() }
    room.items[Point { x: 1 + nth, y: 0 }] = '+'
    for item in ["kom"[nth], '~'][..1 + rng.below(2)] {
      room.items[room.bare_floor(edit rng) else panic("it has room")] = item
    }

    dungeon.rooms.push(room)
  }

  dungeon
}

test "edits travel with similar rooms that each take the next one's place" {
  set_time_limit(120s)
  var rng = random.new(each(0..150))
  var base = similar_rooms(edit rng, 2 + rng.below(2))

  // The last goes to the first one's place, or to a free one. Some are a tile narrower.
  first = base.rooms[0].place
  free = base.free_place(edit rng, first.width(), first.height(), none)
  places = base.rooms[1..].map(room => room.place) + [[first, free][rng.below(2)]]
  var moved = copy base
  for index, place in places {
    moved.rooms[index].place = place
    if rng.below(4) > 0 { continue }
    base.rooms[index].place.left += 1
    moved.rooms[index].place.left += 1
  }

  story_of_moves(base, moved, edit rng).expect_to_come_true(edit rng)
}

test "an edit travels with a room that has wide openings, however little it moved" {
  set_time_limit(120s)
  var rng = random.new(each(0..50))
  var base = Dungeon { style: styles[0], width: 36, height: 18, rooms: [] }
  base.rooms.push(base.open_hut(edit rng))
  place = base.rooms[0].place
  var moved = copy base
  while moved == base or not moved.rooms[0].place.overlaps(place) {
    moved.rooms[0].place = base.free_place(edit rng, place.width(), place.height(), place)
  }

  story_of_moves(base, moved, edit rng).expect_to_come_true(edit rng)
}

// Puts items on bare ground, away from every room that any of the dungeons has.
fn scatter(edit map: Picture, edit rng: Rng, item: u8, dungeons: [Dungeon]) {
  rooms = dungeons.flat_map(dungeon => copy dungeon.rooms)
  for _ in 0..3 {
    at = Dungeon { ..dungeons[0], rooms }.free_place(edit rng, 1, 1, none).corner()
    if map.at(at) == dungeons[0].style.ground { map.set(at, item) }
  }
}

test "both enlarge the map alike, and each scatters items, and it's enlarged once" {
  set_time_limit(120s)
  var rng = random.new(each(0..100))
  base = sparse_dungeon(edit rng)
  var enlarged = copy base
  enlarged.enlarge(edit rng, Point { x: rng.below(6), y: rng.below(3) })
  if rng.below(2) == 0 { enlarged.move_a_room(edit rng) }
  var ours = enlarged.picture()
  scatter(edit ours, edit rng, '$', [base, enlarged])
  var expected = copy ours
  scatter(edit expected, edit rng, '^', [base, enlarged])

  // Theirs may have our items too, as the result of an earlier merge would.
  has_ours = rng.below(2) == 0
  theirs =
    expected.map(tile => if tile == '$' and not has_ours { u32(base.style.ground) } else { tile })
  merged = merge.merge(level_of(base.picture()), level_of(ours), level_of(theirs))

  // On a line that both inserted, one's item is in conflict with the other's ground.
  lines = merged.ours?.alignment else panic("both changed something")
  var shown = copy expected
  for conflict in merged.conflicts {
    at = conflict.at
    expect lines.columns.backward()[at.x] is none or lines.rows.backward()[at.y] is none
    expect conflict.reason is :clash and ours.at(at) != theirs.at(at)
    shown.set(at, ours.at(at))
  }

  expect merged.level.map == level_of(shown).map

  // Taking a side there changes only those tiles.
  for (winner, map) in [(Side.ours, ours), (Side.theirs, theirs)] {
    for conflict in merged.conflicts { shown.set(conflict.at, map.at(conflict.at)) }
    levels = [base.picture(), ours, theirs].map(level_of)
    settled = settling.settle(levels[0], levels[1], levels[2], [Choice { winner }])
    expect settled.merged.level.map == level_of(shown).map
  }
}

// A map whose columns were doubled or deleted inside a room. `places` has tiles of its bare floor,
// where each was and where it is, if those columns were the last of their like.
data Resizing { base: Picture, resized: Picture, places: List<(Point, Point)> }

// It adds up to 3 columns, or deletes 1 if `may_narrow`, and leaves a key in the room.
fn new_resizing(edit rng: Rng, may_narrow: Bool) -> Resizing {
  var dungeon = Dungeon { style: styles[rng.below(styles.size)], width: 32, height: 16, rooms: [] }
  for (width, height) in [(9, 4 + rng.below(3)), (4, 3), (5, 4)] {
    dungeon.rooms.push(Room {
      place: dungeon.free_place(edit rng, width, height, none),
      items: Map(),
    })
  }

  dungeon.rooms[0].items[Point { x: 1 + rng.below(7), y: 1 }] = 'k'
  (base, inside) = (dungeon.picture(), dungeon.rooms[0].place.widened(-1))
  turned = base.transposed()
  repeated = columns_of(inside).filter(x => turned.row(x) == turned.row(x - 1))
  var last = rng.choice(repeated) else return new_resizing(edit rng, may_narrow)
  while turned.row(last + 1) == turned.row(last) { last += 1 }

  var columns = columns_of(base.bounds())
  if may_narrow and rng.below(2) == 0 {
    _ = columns.remove(last)
  } else {
    for _ in 0..1 + rng.below(3) { columns.insert(last, last) }
  }

  // No two are side by side, since new lines would slide away from between two items.
  var places = List<(Point, Point)>()
  parity = rng.below(2)
  inside.each_point(at => {
    x = columns.find(at.x) else return
    if base.at(at) == '.' and (at.x + at.y) % 2 == parity { places.push((at, Point { ..at, x })) }
  })

  rng.shuffle(edit places)
  Resizing { base, resized: base.select(columns, rows_of(base.bounds())), places }
}

fn Story.redrawn(self, redraw: fn(Picture) -> Picture) -> Story {
  Story {
    base: redraw(@base),
    ours: redraw(@ours),
    theirs: redraw(@theirs),
    expected: redraw(@expected),
  }
}

// The story as it is, or with its rows as columns.
fn Story.maybe_turned(self, edit rng: Rng) -> Story {
  if rng.below(2) == 0 { @redrawn(map => map.transposed()) } else { self }
}

// The story with either copy as ours.
fn Story.maybe_swapped(self, edit rng: Rng) -> Story {
  if rng.below(2) == 0 { self } else { Story { ..self, ours: @theirs, theirs: @ours } }
}

fn Story.any_way_around(self, edit rng: Rng) -> Story {
  @maybe_turned(edit rng).maybe_swapped(edit rng)
}

fn Story.merged(self) -> merge.Merged {
  merge.merge(level_of(@base), level_of(@ours), level_of(@theirs))
}

fn Story.expected_map(self) -> Grid<Char> { level_of(@expected).map }

// The merge has to be just what's expected, with no conflicts but the clashes.
fn Story.expect_to_come_true(self, edit rng: Rng) {
  story = @any_way_around(edit rng)
  merged = story.merged()
  var shown = copy merged.level.map
  for conflict in merged.conflicts {
    shown.set(
      conflict.at,
      if conflict.reason is :clash { Char(clash) } else { conflict.reason.mark },
    )
  }

  expect level.draw(shown) == level.draw(story.expected_map())
}

// The last two found a bug.
const resizing_seeds = List.filled_by(200, seed => seed) + [264, 322]

test "a change that both made is made once, whatever else each drew or erased in that room" {
  set_time_limit(120s)
  var rng = random.new(each(resizing_seeds))
  Resizing { base, resized, places } = new_resizing(edit rng, true)

  // Theirs has our lines, or our gold, or both.
  (has_lines, has_gold) = [(true, false), (false, true), (true, true)][rng.below(3)]
  var ours = copy resized, theirs = if has_lines { resized } else { base }
  ours.set(places[0].1, '$')
  if has_gold {
    theirs.set(if has_lines { places[0].1 } else { places[0].0 }, '$')
  }

  if has_lines and rng.below(2) == 0 {
    ours = ours.map(tile => if tile == 'k' { u32('.') } else { tile })
  }

  var expected = copy ours
  for (from, to) in places[1..1 + rng.below(3)] {
    theirs.set(if has_lines { to } else { from }, '^')
    expected.set(to, '^')
  }

  Story { base, ours, theirs, expected }.expect_to_come_true(edit rng)
}

test "two things that are drawn on one tile are a conflict, whoever also enlarged that room" {
  set_time_limit(120s)
  var rng = random.new(each(0..200))
  Resizing { base, resized, places } = new_resizing(edit rng, false)
  is_alike = rng.below(4) == 0
  var ours = copy resized, theirs = if is_alike { resized } else { base }
  var expected = copy resized

  // Both draw on the first tile, and one of them on each of the others. If only ours has new lines,
  // theirs draws no more, since our other items can pass for part of those lines, and so shift it.
  for nth, (from, to) in places[..1 + rng.below(4)] {
    is_ours = not is_alike or rng.below(2) == 0
    if nth == 0 or is_ours { ours.set(to, '$') }
    if nth == 0 or not is_ours {
      theirs.set(if is_alike { to } else { from }, '^')
    }

    expected.set(to, if nth == 0 { clash } else if is_ours { our_treasure } else { their_treasure })
  }

  Story { base, ours, theirs, expected }.expect_to_come_true(edit rng)
}

test "if each moved a different room, a copy is read as it would be alone" {
  set_time_limit(120s)
  var rng = random.new(each(0..200))
  var base = Dungeon { style: styles[rng.below(styles.size)], width: 30, height: 12, rooms: [] }
  for (width, height) in [(5, 4), (4, 3)] {
    var room = Room { place: base.free_place(edit rng, width, height, none), items: Map() }
    room.add(edit rng, "+o~"[rng.below(3)])
    base.rooms.push(room)
  }

  var ours = copy base, theirs = copy base
  ours.enlarge(edit rng, Point { x: 3 + rng.below(4), y: rng.below(2) })
  ours.rooms[0].place = ours.free_place(edit rng, 5, 4, none)
  theirs.rooms[1].place = theirs.free_place(edit rng, 4, 3, none)
  (original, enlarged) = (level_of(base.picture()), level_of(ours.picture()))
  var idle = copy original
  idle.legend['%'] = "unused"
  alone = merge.merge(original, enlarged, idle).ours else panic("both changed something")
  merged = merge.merge(original, enlarged, level_of(theirs.picture()))
  found = merged.ours else panic("both changed something")
  expect found.moves == alone.moves

  // New lines may slide among their like, which leaves the old ones as they were.
  expect old_lines(enlarged.map, found.alignment) == old_lines(enlarged.map, alone.alignment)
}

fn old_lines(map: Grid<Char>, alignment: Alignment) -> Grid<Char> {
  Alignment { rows, columns } = alignment
  map.select(columns.lines_after(), rows.lines_after())
}

// Doubles or deletes a row, even if it runs through rooms.
fn with_a_row_changed(map: Picture, at: Int, edit rng: Rng) -> Picture {
  var rows = rows_of(map.bounds())
  if rng.below(2) == 0 { rows.insert(at, at) } else { _ = rows.remove(at) }
  map.select(columns_of(map.bounds()), rows)
}

// `works` has both ends of each room's move, and each line that was doubled or deleted. `drift`
// counts those columns and rows.
data WildEdit { level: Level, works: List<Rect>, drift: Point }

// Moves rooms, changes lines, and leaves one of each item at a place of its own.
fn wild_edit(base: Dungeon, edit rng: Rng, items: Str) -> WildEdit {
  var dungeon = copy base, works = List<Rect>()
  for _ in 0..rng.below(3) { dungeon.move_a_room(edit rng) }
  for index, room in dungeon.rooms {
    if room != base.rooms[index] { works += [base.rooms[index].place, room.place] }
  }

  var map = dungeon.picture()
  lines = rng.below(4)
  for turn in 0..lines {
    at = rng.below(map.height)
    map = with_a_row_changed(map, at, edit rng).transposed()
    row = Rect { left: 0, top: at, right: base.width, bottom: at + 1 }
    column = Rect { left: at, top: 0, right: at + 1, bottom: base.height }
    works.push(if turn % 2 == 0 { row } else { column })
  }

  if map.width < map.height { map = map.transposed() }
  for y, item in items.bytes { map.set(Point { x: rng.below(map.width), y: y + 2 }, item) }
  WildEdit { level: level_of(map), works, drift: Point { x: lines / 2, y: lines - lines / 2 } }
}

// Whether this person's item is near enough to anyone's works, or to an item of the other's, that
// something could be in its way.
fn WildEdit.is_contested(self, item: Char, other: WildEdit) -> Bool {
  map = @level.map
  index = map.values().find(item) else panic("each item was drawn")
  drift = @drift.plus(other.drift)
  reach = Rect.square(Point { x: index % map.width, y: index / map.width }, 1)
    .grown(:left, drift.x)
    .grown(:right, drift.x)
    .grown(:top, drift.y)
    .grown(:bottom, drift.y)
  (@works + other.works).any(place => place.overlaps(reach))
    or reach.any(at => other.level.map.contains(at) and is_new_item(other.level.map.at(at)))
}

fn is_new_item(symbol: Char) -> Bool { (our_items + their_items).char_list().has(symbol) }

// The last ones each found a bug.
const wild_seeds = List.filled_by(100, seed => seed) + [141, 184, 292, 435, 832]
const our_items = "ABCDEFGHIJKLMNOPQRST"
const their_items = "abcdefghijklmnpqrstu"

test "whatever both do, each new item is merged once, unless a conflict shows what's in its way" {
  set_time_limit(120s)
  var rng = random.new(each(wild_seeds))
  style = styles[rng.below(styles.size)]
  dungeon = new_dungeon(edit rng, style)
  base = level_of(dungeon.picture())
  ours = wild_edit(dungeon, edit rng, our_items)
  theirs = wild_edit(dungeon, edit rng, their_items)
  merged = merge.merge(base, ours.level, theirs.level)
  for item in (our_items + their_items).chars {
    copies = merged.level.map.values().count(symbol => symbol == item)
    if copies == 1 { continue }
    is_ours = our_items.char_list().has(item)
    is_contested = if is_ours {
      ours.is_contested(item, theirs)
    } else {
      theirs.is_contested(item, ours)
    }

    expect (item, copies, is_contested) == (item, 0, true)

    // The conflict gives the item to its author, and also names the tile that's drawn instead.
    expect merged.conflicts.any(conflict => {
      (if is_ours { conflict.ours } else { conflict.theirs }).has("{item}")
        and (conflict.ours + conflict.theirs).has("{merged.level.map.at(conflict.at)}")
    })
  }

  swapped = merge.merge(base, theirs.level, ours.level)
  expect swapped.conflicts.map(conflict => conflict.at)
    == merged.conflicts.map(conflict => conflict.at)
}

// Gives the room's walls a symbol of their own, by which a test can find them.
fn Room.paint_walls(edit self, wall: u8) {
  outline = Rect { left: 0, top: 0, right: @place.width(), bottom: @place.height() }
  outline.each_point(at => if not outline.widened(-1).contains(at) { @items[at] = wall })
}

// The smallest rectangle that holds every `symbol`.
fn extent_of(map: Grid<Char>, symbol: Char) -> Rect? {
  places = map.bounds().points().filter(at => map.at(at) == symbol)
  var extent = Rect.square(try places.first(), 1)
  for at in places { extent = extent.joined(Rect.square(at, 1)) }
  extent
}

fn crop(map: Grid<Char>, area: Rect) -> Grid<Char> { map.select(columns_of(area), rows_of(area)) }

// Returns a copy's version of a room, unless more was done to it than to move it and add items.
fn intact_room(map: Grid<Char>, wall: Char, original: Grid<Char>) -> Grid<Char>? {
  room = crop(map, try extent_of(map, wall))
  is_reshaped = room.bounds() != original.bounds()
    or room.bounds().any(at => room.at(at) != original.at(at) and not is_new_item(room.at(at)))
  if is_reshaped { none } else { room }
}

// Whether a conflict can account for walls that are spread over more or less than a room's area.
fn explains_shape(conflict: merge.Conflict, area: Rect) -> Bool {
  match conflict.reason {
    // A deleted line is kept from end to end, with any walls that were on it.
    :deleted => area.left <= conflict.at.x < area.right or area.top <= conflict.at.y < area.bottom
    :split | :moved_apart | :covered | :unclear => area.widened(1).contains(conflict.at)
    else => false
  }
}

// In the last one, a room lands on all of another.
const wall_seeds = List.filled_by(100, seed => seed) + [911]

test "whatever both do, a room that neither reshaped stands once, with its walls and their items" {
  set_time_limit(120s)
  var rng = random.new(each(wall_seeds))
  var dungeon = new_dungeon(edit rng, styles[rng.below(styles.size)])
  for index, edit room in dungeon.rooms { room.paint_walls(u8('1' + index)) }
  base = level_of(dungeon.picture())
  ours = wild_edit(dungeon, edit rng, our_items).level
  theirs = wild_edit(dungeon, edit rng, their_items).level
  merged = merge.merge(base, ours, theirs)
  marks = report.conflict_grid(merged)
  for index, room in dungeon.rooms {
    wall = Char(u8('1' + index))
    original = crop(base.map, room.place)
    our_room = intact_room(ours.map, wall, original) else continue
    their_room = intact_room(theirs.map, wall, original) else continue
    area = extent_of(merged.level.map, wall) else {
      // Another room landed on all of it.
      expect merged.conflicts.any(conflict => conflict.theirs.has("{wall}"))
      continue
    }

    if (area.width(), area.height()) != (original.width, original.height) {
      expect merged.conflicts.any(conflict => explains_shape(conflict, area))
      continue
    }

    original.bounds().each_point(at => {
      place = area.corner().plus(at)
      if marks.at(place) != '.' { return }
      items = [our_room.at(at), their_room.at(at)].filter(is_new_item)
      expect [merged.level.map.at(place)]
        == (if items.is_empty() { [original.at(at)] } else { items })
    })
  }
}

test "if the other person only added to the legend, a wild edit comes through exactly" {
  set_time_limit(120s)
  var rng = random.new(each(0..100))
  style = styles[rng.below(styles.size)]
  dungeon = new_dungeon(edit rng, style)
  base = level_of(dungeon.picture())
  ours = wild_edit(dungeon, edit rng, our_items).level
  var theirs = copy base
  theirs.legend['%'] = "unused"
  for merged in [merge.merge(base, ours, theirs), merge.merge(base, ours, ours)] {
    expect merged.conflicts == []
    expect merged.level.map == ours.map
  }
}

// The items in the top left and bottom right corners of each room, by which a test can find it.
const corner_items = [(u8('A'), u8('a')), ('B', 'b'), ('C', 'c')]

// It has few rooms, so that there are many places for a new line.
fn sparse_dungeon(edit rng: Rng) -> Dungeon {
  var dungeon = new_dungeon(edit rng, styles[rng.below(styles.size)])
  rng.shuffle(edit dungeon.rooms)
  dungeon.rooms.truncate(corner_items.size)
  for index, edit room in dungeon.rooms {
    last = Point { x: room.place.width() - 1, y: room.place.height() - 1 }
    room.items[Point { x: 0, y: 0 }] = corner_items[index].0
    room.items[last] = corner_items[index].1
  }

  dungeon
}

// Adds a wing of new columns, new rows or both, and moves rooms. Each may land on the wing wholly,
// partly or not at all.
fn Dungeon.rebuild(edit self, edit rng: Rng) {
  wings = [Point { x: 40, y: 0 }, Point { x: 0, y: 24 }, Point { x: 12, y: 7 }]
  @enlarge(edit rng, wings[rng.below(wings.size)])
  for _ in 0..1 + rng.below(3) { @move_a_room(edit rng) }
}

// The rectangle between a room's two corner items.
fn find_room(map: Grid<Char>, index: Int) -> Rect {
  (first, last) = corner_items[index]
  (some(start), some(end)) = (map.values().find(Char(first)), map.values().find(Char(last)))
    else panic("a room has lost a corner")
  Rect {
    left: start % map.width,
    top: start / map.width,
    right: end % map.width + 1,
    bottom: end / map.width + 1,
  }
}

fn columns_of(rect: Rect) -> List<Int> { List.filled_by(rect.width(), x => rect.left + x) }
fn rows_of(rect: Rect) -> List<Int> { List.filled_by(rect.height(), y => rect.top + y) }

fn room_in(map: Grid<Char>, index: Int) -> Grid<Char> { crop(map, find_room(map, index)) }

fn has_room(map: Grid<Char>, room: Grid<Char>) -> Bool {
  map.bounds().any(corner => {
    map.bounds().encloses(room.bounds().shifted(corner))
      and not room.bounds().any(at => map.at(corner.plus(at)) != room.at(at))
  })
}

test "the lines that stretch a moved room are marked from wall to wall, and its edits arrive" {
  set_time_limit(120s)
  var rng = random.new(each(0..100))
  base = sparse_dungeon(edit rng)
  var mover = copy base, other = copy base
  mover.rebuild(edit rng)
  for _ in 0..3 {
    other.enlarge(edit rng, Point { x: rng.below(3), y: rng.below(3) })
  }

  for edit room in other.rooms { room.add(edit rng, '$') }
  with_treasure = level_of(other.picture())
  var copies = [level_of(mover.picture()), with_treasure]
  rng.shuffle(edit copies)
  merged = merge.merge(level_of(base.picture()), copies[0], copies[1])

  marks = report.conflict_grid(merged)
  var stretched = Set<Point>()
  for index in 0..base.rooms.size {
    room = find_room(merged.level.map, index)

    // The room's own lines are those that meet its top and left walls at an unmarked tile.
    columns = columns_of(room).filter(x => marks.at(Point { x, y: room.top }) == '.')
    rows = rows_of(room).filter(y => marks.at(Point { x: room.left, y }) == '.')
    expect merged.level.map.select(columns, rows) == room_in(with_treasure.map, index)
    room.each_point(at => {
      if not columns.has(at.x) or not rows.has(at.y) { stretched.add(at) }
      expect marks.at(at) == (if stretched.has(at) { 'S' } else { '.' })
    })
  }

  // Nothing else is an S, unless the search took some ground to have moved along with a room.
  blocks = [merged.ours, merged.theirs].flat_map(found => found?.moves.recognized else [])
  if blocks.all(block => base.rooms.any(room => room.place == block.source)) {
    expect merged.conflicts.count(conflict => conflict.reason is :split) == stretched.size
  }
}

// The last one found a bug.
const reshaping_seeds = List.filled_by(200, seed => seed) + [2053]

test "a clean merge never reshapes a room that neither person did" {
  set_time_limit(120s)
  var rng = random.new(each(reshaping_seeds))
  base = sparse_dungeon(edit rng)
  var mover = copy base, other = copy base
  mover.rebuild(edit rng)
  if rng.below(3) == 0 { other.move_a_room(edit rng) }
  for _ in 0..2 { other.enlarge(edit rng, Point { x: 1, y: 1 }) }
  var map = other.picture()
  for _ in 0..2 {
    if rng.below(2) == 0 {
      map = with_a_row_changed(map, rng.below(map.height), edit rng)
    }

    map = map.transposed()
  }

  (original, ours, theirs) = (level_of(base.picture()), level_of(mover.picture()), level_of(map))
  merged = merge.merge(original, ours, theirs)
  if not merged.conflicts.is_empty() { return }
  for index in 0..base.rooms.size {
    room = room_in(original.map, index)
    if has_room(theirs.map, room) { expect has_room(merged.level.map, room) }
  }
}

test "a clean merge has a room as one lengthened it, whatever its mover cut from its old place" {
  set_time_limit(120s)
  var rng = random.new(each(0..100))
  base = sparse_dungeon(edit rng)
  var mover = copy base
  old_place = base.rooms[0].place
  new_place = base.free_place(edit rng, old_place.width(), old_place.height(), none)
  mover.rooms[0].place = new_place

  // They delete the columns or the rows that it stood on, or all but one, unless it still does.
  (moved, original) = (mover.picture(), base.picture())
  cut = old_place.grown(Edge.all[rng.below(4)], -rng.below(2))
  var columns = columns_of(moved.bounds()), rows = rows_of(moved.bounds())
  if rng.below(3) > 0 {
    columns.retain(x => not cut.left <= x < cut.right or new_place.left <= x < new_place.right)
  } else {
    rows.retain(y => not cut.top <= y < cut.bottom or new_place.top <= y < new_place.bottom)
  }

  var longer = rows_of(original.bounds())
  longer.insert(old_place.top + 1, old_place.top + 1)
  lengthened = original.select(columns_of(original.bounds()), longer)
  story = Story {
    base: original,
    ours: moved.select(columns, rows),
    theirs: lengthened,
    expected: lengthened,  // Only its room is expected.
  }.maybe_turned(edit rng)

  merged = story.merged()
  if merged.conflicts.is_empty() {
    expect has_room(merged.level.map, room_in(story.expected_map(), 0))
  }
}

test "in a clean merge, a room that was built in a new wing has all its walls and its treasure" {
  set_time_limit(120s)
  var rng = random.new(each(0..100))
  walled = styles.filter(style => style.wall != style.floor)
  base = new_dungeon(edit rng, walled[rng.below(walled.size)])
  var builder = copy base
  builder.width += 12

  // It may stand against the outer wall, and its two chests stand together.
  corner = Point { x: base.width + rng.below(5), y: 2 + rng.below(base.height - 10) }
  chest = Point { x: 1 + rng.below(5), y: 1 + rng.below(4) }
  chests = [chest, chest.plus(Point { x: rng.below(2), y: 1 })]
  place = Rect.square(corner, 7).grown(:right, 1)
  builder.rooms.push(Room { place, items: Map.of(chests, at => (at, u8('$'))) })

  // A frame of numbers shows which rows were deleted.
  var maps = [base.picture(), builder.picture()]
  for edit map in maps {
    for y in 0..map.height { map.set(Point { x: 0, y }, u32('A' + y)) }
  }

  first = max(1, place.top - 2 + rng.below(10))
  last = min(first + [0, 0, 1, 8][rng.below(4)], base.height - 2)
  rows = rows_of(maps[0].bounds()).filter(y => not first <= y <= last)
  shortened = maps[0].select(columns_of(maps[0].bounds()), rows)
  merged = merge.merge(level_of(maps[0]), level_of(maps[1]), level_of(shortened))
  if not merged.conflicts.is_empty() { return }

  // It can only be shorter, by rows of bare floor.
  kept = rows_of(place).filter(y => {
    rows.has(y)
      or y == place.top
      or y == place.bottom - 1
      or chests.any(at => place.top + at.y == y)
  })

  expect has_room(merged.level.map, level_of(maps[1]).map.select(columns_of(place), kept))
}

const first_number = 0xc0  // No tile of a dungeon is this high.

// Numbers the lines at both of their ends, so that a new one can only be where it was inserted.
fn with_numbered_lines(map: Picture) -> Picture {
  Grid.filled_by(map.width, map.height, at => {
    if at.y == 0 or at.y == map.height - 1 { return u32(first_number + at.x) }
    if at.x == 0 or at.x == map.width - 1 { u32(first_number + at.y) } else { map.at(at) }
  })
}

fn with_columns_of(tile: u8, map: Picture, start: Int, count: Int) -> Picture {
  Grid.filled_by(map.width + count, map.height, at => {
    if start <= at.x < start + count { return u32(tile) }
    map.at(if at.x < start { at } else { Point { ..at, x: at.x - count } })
  })
}

test "new lines through a room that the other built are marked just where they open it up" {
  set_time_limit(120s)
  var rng = random.new(each(0..100))
  base = sparse_dungeon(edit rng)
  var builder = copy base
  place = base.free_place(edit rng, 3 + rng.below(6), 3 + rng.below(4), none)
  builder.rooms.push(Room { place, items: Map() })
  (start, count) = (place.left + rng.below(place.width() + 1), 1 + rng.below(3))
  ground = base.style.ground
  (original, built) = (with_numbered_lines(base.picture()), with_numbered_lines(builder.picture()))
  both = with_columns_of(ground, built, start, count)

  // A hut's floor is the ground, so it's only opened up between two pieces of wall.
  expected = Grid.filled_by(both.width, both.height, at => {
    is_inside = start <= at.x < start + count and [start - 1, start].all(x => {
      place.contains(Point { ..at, x }) and built.at(Point { ..at, x }) != ground
    })

    if is_inside { u32('G') } else { both.at(at) }
  })

  // Each gap is marked, and still has the ground that its author drew.
  theirs = with_columns_of(ground, original, start, count)
  story = Story { base: original, ours: built, theirs, expected }.any_way_around(edit rng)
  (merged, with_gaps) = (story.merged(), story.expected_map())
  expect merged.level.map == with_gaps.map(tile => if tile == 'G' { Char(ground) } else { tile })
  expect report.conflict_grid(merged) == with_gaps.map(tile => if tile == 'G' { tile } else { '.' })
}

// Inserts columns of ground, and goes on with the outer wall at their ends.
fn with_a_wider_hall(map: Picture, ground: u8, start: Int, count: Int) -> Picture {
  var wider = with_columns_of(ground, map, start, count)
  for edge in [Edge.top, :bottom] { wider.fill(wider.bounds().line_at(edge), '#') }
  wider
}

test "blank lines go at the last place among their like that's not inside the other's room" {
  set_time_limit(120s)
  var rng = random.new(each(0..100))
  base = sparse_dungeon(edit rng)
  original = base.picture()

  // The blank columns are from `first` up to `last`, and the room is built or moved near their end.
  is_blank = columns_of(original.bounds()).map(x => {
    0 < x < base.width - 1 and base.rooms.all(room => not room.place.left <= x < room.place.right)
  })

  ends = columns_of(original.bounds()).filter(x => x > 0 and is_blank[x - 1] and not is_blank[x])
  last = ends[rng.below(ends.size)]
  first = (is_blank[..last].find_last_where(blank => not blank) else panic("there's a wall")) + 1
  var other = copy base
  if rng.below(2) == 0 {
    other.rooms.insert(0, Room { ..base.rooms[0], items: Map() })
  }

  size = base.rooms[0].place
  var place = copy size
  for _ in 0..30 {
    place = base.free_place(edit rng, size.width(), size.height(), none)
    if place.left < last < place.right { break }
  }

  other.rooms[0].place = place
  is_cut = place.left < last < place.right
  is_avoidable = is_cut and first <= place.left
  start = if is_avoidable { place.left } else { last }
  (ground, count) = (base.style.ground, 1 + rng.below(3))
  story = Story {
    base: original,
    ours: other.picture(),
    theirs: with_a_wider_hall(original, ground, last, count),
    expected: with_a_wider_hall(other.picture(), ground, start, count),
  }.any_way_around(edit rng)

  merged = story.merged()
  expect merged.conflicts.is_empty() == (not is_cut or is_avoidable)
  expect merged.level.map == story.expected_map()
}

test "in a narrow hall, a clean merge has each room and each item where somebody put it" {
  set_time_limit(120s)
  var rng = random.new(each(0..200))

  // The hall is so low that each room can only move past the others, or into their places.
  var base = Dungeon { style: styles[rng.below(styles.size)], width: 30, height: 10, rooms: [] }
  for (width, height) in [(5, 4), (4, 3)] {
    var room = Room { place: base.free_place(edit rng, width, height, none), items: Map() }
    room.add(edit rng, "+o~"[rng.below(3)])
    base.rooms.push(room)
  }

  var ours = copy base, theirs = copy base
  for index, room in base.rooms {
    place = room.place
    theirs.rooms[index].place = theirs.free_place(edit rng, place.width(), place.height(), place)
    if index == 0 and rng.below(2) == 0 { ours = copy theirs }
  }

  var with_gold = ours.picture(), expected = theirs.picture()
  var gold = base.picture()
  scatter(edit gold, edit rng, '$', [base, theirs])

  // Rooms that went the same way may have been moved as one rectangle, with the ground in it.
  (a, b) = (base.rooms[0].place, base.rooms[1].place)
  is_one_move = theirs.rooms[1].place == b.shifted(theirs.rooms[0].place.corner().minus(a.corner()))
  gold.bounds().each_point(at => {
    if gold.at(at) != '$' or (is_one_move and a.joined(b).contains(at)) { return }
    with_gold.set(at, '$')
    expected.set(at, '$')
  })

  story = Story {
    base: base.picture(),
    ours: with_gold,
    theirs: theirs.picture(),
    expected,
  }.any_way_around(edit rng).redrawn(with_numbered_lines)

  merged = story.merged()
  if merged.conflicts.is_empty() { expect merged.level.map == story.expected_map() }
}

test "whatever one draws on their moved room's old place is in the merged map, or is marked" {
  set_time_limit(120s)
  var rng = random.new(each(0..100))
  base = sparse_dungeon(edit rng)
  var mover = copy base
  old_place = base.rooms[0].place
  mover.rooms[0].place = base.free_place(edit rng, old_place.width(), old_place.height(), none)
  pond = old_place.grown(Edge.all[rng.below(4)], -rng.below(3))
  var flooded = mover.picture()
  flooded.fill(pond, '%')

  // The other makes the same move, and then moves a second room onto the old place.
  var other = copy mover
  edit second = other.rooms[1]
  second.place = second.place.shifted(old_place.corner().minus(second.place.corner()))
  is_free = flooded.bounds().widened(-2).encloses(second.place)
    and other.rooms.count(room => room.place.overlaps(other.rooms[1].place.widened(1))) == 1
  if not is_free { return }

  var copies = [level_of(flooded), level_of(other.picture())]
  rng.shuffle(edit copies)
  merged = merge.merge(level_of(base.picture()), copies[0], copies[1])
  marks = report.conflict_grid(merged)
  pond.each_point(at => { expect merged.level.map.at(at) == '%' or marks.at(at) != '.' })
}

test "a moved room that the other erased stands as its mover has it, and is marked all over" {
  set_time_limit(120s)
  var rng = random.new(each(0..100))
  base = sparse_dungeon(edit rng)
  var mover = copy base, eraser = copy base
  mover.enlarge(edit rng, Point { x: rng.below(4), y: rng.below(3) })
  old_place = mover.rooms[0].place
  mover.rooms[0].place = mover.free_place(edit rng, old_place.width(), old_place.height(), none)
  mover.rooms[0].add(edit rng, '$')
  _ = eraser.rooms.remove(0)

  // The mover may leave a pond, and so no filler at all.
  var moved = mover.picture()
  if rng.below(4) == 0 { moved.fill(old_place, '%') }
  copies = [level_of(moved), level_of(eraser.picture())]
  first = rng.below(2)
  merged = merge.merge(level_of(base.picture()), copies[first], copies[1 - first])
  expect merged.level.map == copies[0].map
  expect report.conflict_grid(merged) == Grid.filled_by(moved.width, moved.height, at => {
    if mover.rooms[0].place.contains(at) and moved.at(at) != base.style.ground { 'D' } else { '.' }
  })
}

// Redraws one wall further out, or further in if `lines` is negative, with the items that are on
// it.
fn Room.redraw(edit self, edge: Edge, lines: Int) {
  place = @place.grown(edge, lines)
  wall = @place.line_at(edge)
  shift = place.line_at(edge).corner().minus(wall.corner())
  var items = Map<Point, u8>()
  for offset, item in @items {
    at = @place.corner().plus(offset)
    items[(if wall.contains(at) { at.plus(shift) } else { at }).minus(place.corner())] = item
  }

  self = Room { place, items }
}

// The last one found a bug.
const redrawing_seeds = List.filled_by(100, seed => seed) + [614]

test "a clean merge has a room as one person redrew it, wherever the other moved it" {
  set_time_limit(120s)
  var rng = random.new(each(redrawing_seeds))

  // A cave has no wall to redraw. What's dug beside it is wholly outside it, and so stays behind.
  walled = styles.filter(style => style.wall != style.floor)
  base = new_dungeon(edit rng, walled[rng.below(walled.size)])
  var mover = copy base, other = copy base
  for _ in 0..3 { mover.move_a_room(edit rng) }
  which = mover.rooms.find_where(room => not base.rooms.has(room)) else return
  other.rooms[which].redraw(Edge.all[rng.below(4)], [-1, 1, 2, 3][rng.below(4)])
  place = other.rooms[which].place
  is_free = base.picture().bounds().widened(-1).encloses(place)
    and other.rooms.count(room => room.place.overlaps(place)) == 1
  if not is_free { return }

  redrawn = level_of(other.picture())
  var copies = [level_of(mover.picture()), redrawn]
  rng.shuffle(edit copies)
  merged = merge.merge(level_of(base.picture()), copies[0], copies[1])
  if not merged.conflicts.is_empty() { return }
  expect has_room(merged.level.map, crop(redrawn.map, place))
}

// Two equal rooms, each with an orc.
fn twin_dungeon(edit rng: Rng) -> Dungeon {
  var dungeon = Dungeon { style: styles[rng.below(styles.size)], width: 36, height: 22, rooms: [] }
  for _ in 0..2 {
    place = dungeon.free_place(edit rng, 6, 5, none)
    dungeon.rooms.push(Room { place, items: Map.of_pairs([(Point { x: 2, y: 2 }, u8('o'))]) })
  }

  dungeon
}

// Each room goes where no room is, and none was.
fn Dungeon.move_every_room(edit self, edit rng: Rng) {
  var taken = copy self
  for edit room in @rooms {
    room.place = taken.free_place(edit rng, room.place.width(), room.place.height(), none)
    taken.rooms.push(room)
  }
}

type Rework = add_item | remove_item | open_wall | lengthen | move_away

// Returns the map after something was done to the first room, and what that room then looks like.
fn Dungeon.reworked(self, edit rng: Rng, rework: Rework) -> (Level, Grid<Char>) {
  var dungeon = copy self
  match rework {
    :add_item => dungeon.rooms[0].add(edit rng, '$')
    :remove_item => dungeon.rooms[0].items = Map()
    :open_wall => dungeon.rooms[0].items[Point { x: 0, y: 2 }] = @style.ground
    :lengthen => {}
    :move_away => dungeon.move_every_room(edit rng)
  }

  var map = dungeon.picture(), place = dungeon.rooms[0].place
  if rework is :lengthen {
    var rows = rows_of(map.bounds())

    // Below the orc, a cave's new row would be taken for its last, which is outside it.
    rows.insert(place.top + 1, place.top + 1)
    map = map.select(columns_of(map.bounds()), rows)
    place = place.grown(:bottom, 1)
  }

  reworked = level_of(map)
  (reworked, crop(reworked.map, place))
}

fn count_orcs(level: Level) -> Int { level.map.values().count(symbol => symbol == 'o') }

test "if twins moved, a clean merge has what the other did to one of them, and no third room" {
  set_time_limit(120s)
  var rng = random.new(each(0..40))
  base = twin_dungeon(edit rng)
  var mover = copy base
  mover.move_every_room(edit rng)
  (reworked, room) = base.reworked(edit rng, each(Rework.all))
  var copies = [level_of(mover.picture()), reworked]
  rng.shuffle(edit copies)
  merged = merge.merge(level_of(base.picture()), copies[0], copies[1])
  if not merged.conflicts.is_empty() { return }
  expect has_room(merged.level.map, room)
  expect count_orcs(merged.level) == count_orcs(reworked)
}

// Returns a place for a hut, either in the yard or away from it and from all that's `taken`.
fn Dungeon.place_for_hut(edit self, edit rng: Rng, yard: Rect, spot: Int?) -> Rect {
  if spot is some(side) {
    corner = yard.corner().plus(Point { x: 2 + 7 * side, y: 2 + rng.below(2) })
    return Rect.square(corner, 5).grown(:bottom, -1)
  }

  place = @free_place(edit rng, 5, 4, none)
  @rooms.push(Room { place, items: Map() })
  place
}

test "moving a hut within, into or out of a moved yard is a conflict just if the other reworked it" {
  set_time_limit(120s)
  var rng = random.new(each(0..15))
  (from, to) = each((some(0), some(1)), (none, some(1)), (some(0), none))
  rework: Rework? =
    each(none, some(:add_item), some(:remove_item), some(:open_wall), some(:move_away))

  var base = Dungeon { style: styles[rng.below(2)], width: 60, height: 34, rooms: [] }
  var yard = Room { place: base.free_place(edit rng, 16, 9, none), items: Map() }
  yard.paint_walls('~')
  base.rooms.push(yard)
  moved_yard = Room { ..yard, place: base.free_place(edit rng, 16, 9, none) }
  var taken = Dungeon { ..base, rooms: [yard, moved_yard] }
  hut = Room {
    place: taken.place_for_hut(edit rng, yard.place, from),
    items: Map.of_pairs([(Point { x: 1, y: 1 }, u8('o'))]),
  }

  base.rooms.push(hut)
  moved_hut = Room { ..hut, place: taken.place_for_hut(edit rng, yard.place, to) }
  var their_hut = copy hut
  if from is not none {
    their_hut.place = hut.place.shifted(moved_yard.place.corner().minus(yard.place.corner()))
  }

  match rework {
    some(:add_item) => their_hut.items[Point { x: 3, y: 2 }] = '$'
    some(:remove_item) => their_hut.items = Map()
    some(:open_wall) => their_hut.items[Point { x: 0, y: 2 }] = '.'
    some(:move_away) => their_hut.place = taken.place_for_hut(edit rng, yard.place, none)
    else => {}
  }

  ours = level_of(Dungeon { ..base, rooms: [yard, moved_hut] }.picture())
  theirs = level_of(Dungeon { ..base, rooms: [moved_yard, their_hut] }.picture())
  merged = merge.merge(level_of(base.picture()), ours, theirs)
  expect merged.conflicts.is_empty() == (rework is none)
  if rework is not none { return }
  expect count_orcs(merged.level) == 1
  expect has_room(merged.level.map, crop(theirs.map, their_hut.place))
}

// Each tile of a stroke has an item of its own, by which a test can find it.
type Stroke = Map<Point, u8>

// Strokes that wander in and around the rooms, by sides and corners. No two touch, so each is one
// patch.
fn Dungeon.strokes(self, edit rng: Rng) -> List<Stroke> {
  bounds = Rect { left: 0, top: 0, right: @width, bottom: @height }
  var strokes = List<Stroke>()
  for items in (our_items + their_items).bytes.chunks(5) {
    area = @rooms[rng.below(@rooms.size)].place.widened(1)
    var at = area.corner().plus(Point { x: rng.below(area.width()), y: rng.below(area.height()) })
    var stroke = Stroke()
    for item in items {
      is_touching = Rect.square(at, 1).widened(1).any(near => strokes.any(other => other.has(near)))
      if is_touching or not bounds.contains(at) { break }
      stroke[at] = item
      at = at.plus(Point { x: rng.below(3) - 1, y: rng.below(3) - 1 })
    }

    strokes.push(stroke)
  }

  strokes
}

fn with_a_row_of_traps(map: Picture, y: Int) -> Picture {
  Grid.filled_by(map.width, map.height + 1, at => {
    if at.y == y { return u32('^') }
    map.at(if at.y < y { at } else { Point { ..at, y: at.y - 1 } })
  })
}

test "a stroke keeps its shape, or else it crosses a moved room's edge and is marked all over" {
  set_time_limit(120s)
  var rng = random.new(each(0..100))
  base = new_dungeon(edit rng, styles[rng.below(styles.size)])
  var mover = copy base, painted = base.picture()
  mover.enlarge(edit rng, Point { x: rng.below(3), y: rng.below(3) })
  for _ in 0..3 { mover.move_a_room(edit rng) }
  strokes = base.strokes(edit rng)
  for stroke in strokes {
    for at, item in stroke { painted.set(at, item) }
  }

  if rng.below(2) == 0 {
    painted = with_a_row_of_traps(painted, rng.below(base.height))
  }

  copies = [level_of(mover.picture()), level_of(painted)]
  first = rng.below(2)
  merged = merge.merge(level_of(base.picture()), copies[first], copies[1 - first])
  moves = [merged.ours, merged.theirs][first]?.moves.recognized else []
  map = merged.level.map
  marks = report.conflict_grid(merged)
  var torn = Set<Point>()
  for stroke in strokes {
    is_torn =
      moves.any(block => 0 < stroke.count((at, _) => block.source.contains(at)) < stroke.size)
    var shifts = Set<Point>()
    for from, item in stroke {
      // An item is out of sight if a room landed on it.
      index = map.values().find(Char(item)) else continue
      to = Point { x: index % map.width, y: index / map.width }
      shifts.add(to.minus(from))
      if is_torn { torn.add(to) }
    }

    // Only new lines can part the tiles of a stroke that isn't torn.
    expect is_torn or shifts.all(one => shifts.all(other => {
      one.x - other.x <= map.width - base.width and one.y - other.y <= map.height - base.height
    }))
  }

  expect torn.filter(at => marks.at(at) == '.').is_empty()
  expect merged.conflicts.filter(
    conflict => conflict.reason.mark == 'T' and not torn.has(conflict.at)
  ) == []
}

// Where one line of a site came from, and who deleted it.
type Origin = shared_line | inserted_by(Side) | deleted_by(Side)

// Each person inserts a run of lines, and may delete one elsewhere.
fn draw_lines(edit rng: Rng, count: Size, longest_run: Int) -> List<Origin> {
  var lines = List.filled(count, Origin.shared_line)
  for side in Side.all {
    runs = [
      (Origin.inserted_by(side), rng.below(longest_run + 1)),
      (Origin.deleted_by(side), rng.below(2)),
    ]
    for (origin, size) in runs {
      var start = 0
      while start == 0 or lines[start - 2..start + size + 2].any(line => line is not :shared_line) {
        start = frame + 2 + rng.below(count - size - 2 * frame - 3)
      }

      for at in start..start + size { lines[at] = origin }
    }
  }

  lines
}

// A site has every line of a story's four maps, and each map leaves some of them out. So the right
// merge is known without working it out.
data Site { columns: List<Origin>, rows: List<Origin> }

const frame = 3

// The map that has the insertions and deletions of `editors`. Nobody could tell which of two equal
// lines is new, so a thick frame numbers the original's lines at both of their ends.
fn Site.map_of(self, dungeon: Dungeon, editors: [Side]) -> Picture {
  picture = dungeon.picture()
  map = Grid.filled_by(picture.width, picture.height, at => {
    if picture.bounds().widened(-frame).contains(at) { return picture.at(at) }
    if @columns[at.x] is :inserted_by(_) or @rows[at.y] is :inserted_by(_) {
      return u32(dungeon.style.ground)
    }

    var rng = random.new(at.y * picture.width + at.x)
    u32('0' + rng.below(10))
  })

  map.select(lines_after(@columns, editors), lines_after(@rows, editors))
}

fn lines_after(lines: [Origin], editors: [Side]) -> List<Int> {
  List.filled_by(lines.size, at => at).filter(at => match lines[at] {
    :shared_line => true
    :inserted_by(side) => editors.has(side)
    :deleted_by(side) => not editors.has(side)
  })
}

// Finds a place that touches no room of `taken`, and no new or deleted line but the mover's own.
fn Site.free_place(self, edit rng: Rng, taken: Dungeon, size: Rect, mover: Side?) -> Rect? {
  for _ in 0..1000 {
    place = taken.free_place(edit rng, size.width(), size.height(), none)
    around = place.widened(1)
    inside = Rect { left: 0, top: 0, right: @columns.size, bottom: @rows.size }.widened(-frame)
    if not inside.encloses(around) { continue }
    lines = @columns[around.left..around.right] + @rows[around.top..around.bottom]
    if lines.all(line => line is :shared_line or (line is :inserted_by(side) and side == mover)) {
      return place
    }
  }

  none
}

// The three maps of a merge, and the one that it should give.
data Story { base: Picture, ours: Picture, theirs: Picture, expected: Picture }

const our_treasure: u8 = '$'
const their_treasure: u8 = '^'

// In `expected`, this stands for a tile where both put their treasure.
const clash: u8 = '!'

fn Story.marks(self) -> Grid<Char> {
  @expected.map(tile => if tile == clash { 'X' } else { '.' })
}

// Both insert and delete lines, move rooms, and put treasure in rooms, whoever moved them.
fn new_story(edit rng: Rng) -> Story {
  site = Site { columns: draw_lines(edit rng, 72, 9), rows: draw_lines(edit rng, 46, 5) }
  var taken = Dungeon { style: styles[rng.below(styles.size)], width: 72, height: 46, rooms: [] }
  var base = copy taken, ours = copy taken, theirs = copy taken, expected = copy taken
  var shapes = [(4, 4), (5, 3), (6, 5), (7, 4), (9, 6), (5, 6)]
  rng.shuffle(edit shapes)
  for index, (width, height) in shapes {
    size = Rect { left: 0, top: 0, right: width, bottom: height }
    var room = Room {
      place: site.free_place(edit rng, taken, size, none) else continue,
      items: Map(),
    }

    for _ in 0..rng.below(3) { room.add(edit rng, "+o~"[rng.below(3)]) }
    taken.rooms.push(room)
    base.rooms.push(room)

    var our_room = copy room, their_room = copy room
    our_room.add(edit rng, our_treasure)
    their_room.add(edit rng, their_treasure)
    room.items = copy our_room.items
    for at, item in their_room.items {
      if item == their_treasure {
        room.items[at] = if room.items.has(at) { clash } else { item }
      }
    }

    mover = [some(Side.ours), :theirs, none][index % 3]
    if mover is not none and site.free_place(edit rng, taken, size, mover) is some(place) {
      room.place = place
      if mover == :ours { our_room.place = place } else { their_room.place = place }
      taken.rooms.push(room)
    }

    ours.rooms.push(our_room)
    theirs.rooms.push(their_room)
    expected.rooms.push(room)
  }

  Story {
    base: site.map_of(base, []),
    ours: site.map_of(ours, [:ours]),
    theirs: site.map_of(theirs, [:theirs]),
    expected: site.map_of(expected, Side.all),
  }
}

test "both change lines, move rooms and add treasure, and only their clashes are conflicts" {
  set_time_limit(120s)
  var rng = random.new(each(0..100))
  story = new_story(edit rng)
  merged = story.merged()
  shown = story.expected.map(tile => if tile == clash { our_treasure } else { tile })
  expect merged.level.map == level_of(shown).map
  expect report.conflict_grid(merged) == story.marks()
}

// Deals out the symbols anew, apart from `spared`, so that most now mean something else. There are
// hardly any to spare, so both people's new things often get the same one.
fn with_symbols_shuffled(level: Level, edit rng: Rng, spared: Char) -> Level {
  symbols = level.legend.keys().filter(symbol => symbol != spared)
  var dealt = symbols.filter(symbol => symbol is not '$' | '^') + ['$', '!']
  rng.shuffle(edit dealt)
  var replacements = Map.of_pairs([(spared, spared)])
  for index, symbol in symbols { replacements[symbol] = dealt[index] }
  Level {
    legend: Map.of(level.legend.into_list(), ((symbol, name)) => (replacements[symbol], name)),
    map: level.map.map(symbol => replacements[symbol]),
  }
}

test "while rooms move, every tile keeps its meaning, whatever both did to the symbols" {
  set_time_limit(120s)
  var rng = random.new(each(0..100))
  story = new_story(edit rng)
  redefined = Char("+o~"[rng.below(3)])
  var copies = [story.ours, story.theirs].map(map => {
    with_symbols_shuffled(level_of(map), edit rng, redefined)
  })

  copies[rng.below(2)].legend[redefined] = "something else"
  merged = merge.merge(level_of(story.base), copies[0], copies[1])
  expected = story.expected.map(tile => {
    symbol = Char(if tile == clash { our_treasure } else { u8(tile) })
    if symbol == redefined { "something else" } else { "{symbol}" }
  })

  // The written file is read back, as a game would read it.
  expect meanings(level.parse(merged.level.to_text())) == expected
  expect report.conflict_grid(merged) == story.marks()
  expect merged.conflicts.all(conflict => conflict.ours == ["$"] and conflict.theirs == ["^"])
}

test "whatever both do, the symbols that they draw with don't change the merge" {
  set_time_limit(120s)
  var rng = random.new(each(0..100))
  dungeon = new_dungeon(edit rng, styles[rng.below(styles.size)])
  base = level_of(dungeon.picture())
  copies = [our_items, their_items].map(items => wild_edit(dungeon, edit rng, items).level)
  shuffled = copies.map(edited => with_symbols_shuffled(edited, edit rng, '?'))
  plain = merge.merge(base, copies[0], copies[1])
  merged = merge.merge(base, shuffled[0], shuffled[1])
  expect merged.conflicts == plain.conflicts
  expect meanings(merged.level) == meanings(plain.level)
}

fn place_of(map: Grid<Char>, symbol: Char) -> Point {
  extent_of(map, symbol)?.corner() else panic("it was drawn")
}

// Whether a tile of the loser's copy could be part of one of these changes.
fn is_named(at: Point, losses: [Label]) -> Bool {
  losses.any(loss => match loss {
    :inserted(lines) => lines.run.start <= lines.direction.pick(at.x, at.y) < lines.run.end
    :tiles(1, first) => at == first

    // A patch is joined across new lines, and a wild edit has at most two in each direction.
    :tiles(count, first) => Rect.square(first, 1).widened(count - 1 + 2).contains(at)

    // An edit that went back with its room can join a patch there, which either may be named by.
    :moved(block) => losses.any(other => {
      other is :tiles(count, first)
        and count > 1
        and [at, first].any(end => block.target().contains(end))
    })
    :deleted(_) => false
  })
}

// Whether the search found a move that it couldn't follow.
fn has_unclear_move(merged: merge.Merged, side: Side) -> Bool {
  found = if side is :ours { merged.ours } else { merged.theirs }
  found?.moves.unclear.is_empty() == false
}

test "whatever both do, the winner has all of their items, and the loser's are there or are named" {
  set_time_limit(120s)
  var rng = random.new(each(wild_seeds + [130, 763]))  // These two doubled an item of the winner's.
  dungeon = new_dungeon(edit rng, styles[rng.below(styles.size)])
  ours = wild_edit(dungeon, edit rng, our_items)
  theirs = wild_edit(dungeon, edit rng, their_items)
  settled = settling.settle(level_of(dungeon.picture()), ours.level, theirs.level, [
    Choice { winner: :ours },
  ])
  merged = settled.merged
  expect settled.losses.all(loss => loss.side is :theirs)
  expect merged.conflicts.is_empty() or has_unclear_move(merged, :theirs)
  for item in our_items.chars {
    copies = merged.level.map.values().count(symbol => symbol == item)
    expect copies == 1 or merged.conflicts.any(conflict => conflict.ours.has("{item}"))
  }

  losses = settled.losses.map(loss => loss.label)
  conflicts = merge.merge(level_of(dungeon.picture()), ours.level, theirs.level).conflicts
  for item in their_items.chars {
    copies = merged.level.map.values().count(symbol => symbol == item)
    if copies == 1 or merged.conflicts.any(conflict => conflict.theirs.has("{item}")) { continue }
    at = place_of(theirs.level.map, item)
    expect (item, copies, is_named(at, losses)) == (item, 0, true)

    // It was in a conflict, unless it was part of more, or a room or lines went back or away.
    expect conflicts.any(conflict => conflict.theirs.has("{item}"))
      or losses.any(loss => loss is not :tiles(count, _) or (count > 1 and is_named(at, [loss])))
  }
}

test "named choices are refused for a reason, or leave each item there, in conflict or named" {
  set_time_limit(120s)
  var rng = random.new(each(0..100))
  dungeon = new_dungeon(edit rng, styles[rng.below(styles.size)])
  base = level_of(dungeon.picture())
  copies = [our_items, their_items].map(items => wild_edit(dungeon, edit rng, items).level)
  conflicts = merge.merge(base, copies[0], copies[1]).conflicts
  if conflicts.is_empty() { return }
  var wanted = List.filled_by(1 + rng.below(2), _ => {
    Choice { winner: Side.all[rng.below(2)], at: conflicts[rng.below(conflicts.size)].at }
  })

  if rng.below(2) == 0 { wanted.push(Choice { winner: Side.all[rng.below(2)] }) }
  settled = settling.settle(base, copies[0], copies[1], wanted) catch Refusal(refusal) {
    expect match refusal {
      :contradiction(_) => wanted[0].winner != wanted[1].winner and wanted[1].at is not none
      :unclear_move(choice) =>
        has_unclear_move(merge.merge(base, copies[0], copies[1]), choice.winner.other())
      :both_sides | :no_conflict(_) | :emptied(_) => false
    }

    return
  }

  for index, side in Side.all {
    losses = settled.losses.filter(loss => loss.side == side).map(loss => loss.label)
    expect losses.is_empty() or wanted.any(choice => choice.winner != side)
    for item in [our_items, their_items][index].chars {
      expect settled.merged.level.map.values().has(item)
        or settled.merged.conflicts.any(conflict => (conflict.ours + conflict.theirs).has("{item}"))
        or is_named(place_of(copies[index].map, item), losses)
    }
  }
}

// A model of which rooms the loser has to take back: those that the winner moved elsewhere, those
// that land on a room that the winner moved, and those that land where a room goes back to.
fn lost_moves(base: Dungeon, winner: Dungeon, loser: Dungeon) -> Set<Int> {
  all = List.filled_by(base.rooms.size, index => index)
  won = all.filter(index => winner.rooms[index].place != base.rooms[index].place)
  var lost = Set<Int>()
  for _ in all {
    for index, room in loser.rooms {
      if room.place == base.rooms[index].place or room.place == winner.rooms[index].place {
        continue
      }

      if won.any(other => other == index or winner.rooms[other].place.overlaps(room.place))
          or lost.any(other => base.rooms[other].place.overlaps(room.place)) {
        lost.add(index)
      }
    }
  }

  lost
}

fn moves_between(base: Dungeon, edited: Dungeon) -> Set<Block> {
  var moves = Set<Block>()
  for index, room in base.rooms {
    offset = edited.rooms[index].place.corner().minus(room.place.corner())
    if offset != Point { x: 0, y: 0 } { moves.add(Block { source: room.place, offset }) }
  }

  moves
}

// In the last one, a move that's given up had hidden a chance likeness.
const moving_seeds = List.filled_by(100, seed => seed) + [285]

test "if both move rooms and add treasure, the loser gives up just the moves that are in the way" {
  set_time_limit(120s)
  var rng = random.new(each(moving_seeds))
  var base = new_dungeon(edit rng, styles[rng.below(styles.size)])
  for index, edit room in base.rooms { room.paint_walls(u8('1' + index)) }
  var winner = copy base, loser = copy base, expected = copy base
  for _ in 0..3 {
    winner.move_a_room(edit rng)
    loser.move_a_room(edit rng)
  }

  lost = lost_moves(base, winner, loser)
  for index, edit room in expected.rooms {
    is_winners = lost.has(index) or winner.rooms[index].place != room.place
    room.place = if is_winners { winner.rooms[index].place } else { loser.rooms[index].place }
    room.items[Point { x: 1, y: 1 }] = '$'
    winner.rooms[index].items[Point { x: 1, y: 1 }] = '$'
    room.items[Point { x: 2, y: 1 }] = '^'
    loser.rooms[index].items[Point { x: 2, y: 1 }] = '^'
  }

  levels = [base, winner, loser].map(dungeon => level_of(dungeon.picture()))
  Settled { merged, losses } =
    settling.settle(levels[0], levels[1], levels[2], [Choice { winner: :ours }])

  // The model only applies if the search found what each person did.
  for (found, dungeon) in [(merged.ours, winner), (merged.theirs, loser)] {
    explanation = found else panic("both changed something")
    if Set.of(explanation.moves.recognized) != moves_between(base, dungeon) { return }
  }

  expect merged.conflicts == []
  expect merged.level.map == level_of(expected.picture()).map
  moves = moves_between(base, loser).keys()
  given_up = moves.filter(move => lost.any(index => base.rooms[index].place == move.source))
  expect Set.of(losses.map(loss => loss.label)) == Set.of(given_up.map(move => Label.moved(move)))
}
