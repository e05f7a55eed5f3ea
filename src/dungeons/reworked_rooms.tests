// Dungeons in which one person moved a room, and the other cut, redrew, erased or covered it.
import random { Rng }
import ../blocks
import ../grid { Edge, Grid, Point, Rect }
import ../helpers { Picture, level_of }
import ../level { Level }
import ../merge
import ../report
import ../sides { Side }
import ./generator { Dungeon, Room, find_room, new_dungeon, room_in, sparse_dungeon, styles }
import ./pictures { columns_of, crop, has_room, rows_of, with_a_row_changed }
import ./stories { Story }
import ./wild_edits { our_items, their_items }

test "the lines that stretch a moved room are marked from wall to wall, and its edits arrive" {
  set_time_limit(120s)
  var rng = random.new(each(0..100))
  base = sparse_dungeon(edit rng)
  var mover = copy base, other = copy base
  mover.rebuild(edit rng)
  for _ in 0..3 {
    other.enlarge(edit rng, Point { x: rng.below(3), y: rng.below(3) })
  }

  for edit room in other.rooms { room.add(edit rng, '$') }
  with_treasure = level_of(other.picture())
  var copies = [level_of(mover.picture()), with_treasure]
  rng.shuffle(edit copies)
  merged = merge.merge(level_of(base.picture()), copies[0], copies[1])

  marks = report.conflict_grid(merged)
  var stretched = Set<Point>()
  for index in 0..base.rooms.size {
    room = find_room(merged.level.map, index)

    // The room's own lines are those that meet its top and left walls at an unmarked tile.
    columns = columns_of(room).filter(x => marks.at(Point { x, y: room.top }) == '.')
    rows = rows_of(room).filter(y => marks.at(Point { x: room.left, y }) == '.')
    expect merged.level.map.select(columns, rows) == room_in(with_treasure.map, index)
    room.each_point(at => {
      if not columns.has(at.x) or not rows.has(at.y) { stretched.add(at) }
      expect marks.at(at) == (if stretched.has(at) { 'S' } else { '.' })
    })
  }

  // Nothing else is an S, unless the search took some ground to have moved along with a room.
  blocks = Side.all.flat_map(side => merged.recognized?.of(side).moves.recognized else [])
  if blocks.all(block => base.rooms.any(room => room.place == block.source)) {
    expect merged.conflicts.count(conflict => conflict.reason is :split) == stretched.size
  }
}

// The last one found a bug.
const reshaping_seeds = List.filled_by(200, seed => seed) + [2053]

test "a clean merge never reshapes a room that neither person did" {
  set_time_limit(120s)
  var rng = random.new(each(reshaping_seeds))
  base = sparse_dungeon(edit rng)
  var mover = copy base, other = copy base
  mover.rebuild(edit rng)
  if rng.below(3) == 0 { other.move_a_room(edit rng) }
  for _ in 0..2 { other.enlarge(edit rng, Point { x: 1, y: 1 }) }
  var map = other.picture()
  for _ in 0..2 {
    if rng.below(2) == 0 {
      map = with_a_row_changed(map, rng.below(map.height), edit rng)
    }

    map = map.transposed()
  }

  (original, ours, theirs) = (level_of(base.picture()), level_of(mover.picture()), level_of(map))
  merged = merge.merge(original, ours, theirs)
  if not merged.conflicts.is_empty() { return }
  for index in 0..base.rooms.size {
    room = room_in(original.map, index)
    if has_room(theirs.map, room) { expect has_room(merged.level.map, room) }
  }
}

test "a clean merge has a room as one lengthened it, whatever its mover cut from its old place" {
  set_time_limit(120s)
  var rng = random.new(each(0..100))
  base = sparse_dungeon(edit rng)
  var mover = copy base
  old_place = base.rooms[0].place
  new_place = base.free_place(edit rng, old_place.width(), old_place.height(), none)
  mover.rooms[0].place = new_place

  // They delete the columns or the rows that it stood on, or all but one, unless it still does.
  (moved, original) = (mover.picture(), base.picture())
  cut = old_place.grown(Edge.all[rng.below(4)], -rng.below(2))
  var columns = columns_of(moved.bounds()), rows = rows_of(moved.bounds())
  if rng.below(3) > 0 {
    columns.retain(x => not cut.left <= x < cut.right or new_place.left <= x < new_place.right)
  } else {
    rows.retain(y => not cut.top <= y < cut.bottom or new_place.top <= y < new_place.bottom)
  }

  var longer = rows_of(original.bounds())
  longer.insert(old_place.top + 1, old_place.top + 1)
  lengthened = original.select(columns_of(original.bounds()), longer)
  story = Story {
    base: original,
    ours: moved.select(columns, rows),
    theirs: lengthened,
    expected: lengthened,  // Only its room is expected.
  }.maybe_turned(edit rng)

  merged = story.merged()
  if merged.conflicts.is_empty() {
    expect has_room(merged.level.map, room_in(story.expected_map(), 0))
  }
}

test "whatever one draws on their moved room's old place is in the merged map, or is marked" {
  set_time_limit(120s)
  var rng = random.new(each(0..100))
  base = sparse_dungeon(edit rng)
  var mover = copy base
  old_place = base.rooms[0].place
  mover.rooms[0].place = base.free_place(edit rng, old_place.width(), old_place.height(), none)
  pond = old_place.grown(Edge.all[rng.below(4)], -rng.below(3))
  var flooded = mover.picture()
  flooded.fill(pond, '%')

  // The other makes the same move, and then moves a second room onto the old place.
  var other = copy mover
  edit second = other.rooms[1]
  second.place = second.place.shifted(old_place.corner().minus(second.place.corner()))
  is_free = flooded.bounds().widened(-2).encloses(second.place)
    and other.rooms.count(room => room.place.overlaps(other.rooms[1].place.widened(1))) == 1
  if not is_free { return }

  var copies = [level_of(flooded), level_of(other.picture())]
  rng.shuffle(edit copies)
  merged = merge.merge(level_of(base.picture()), copies[0], copies[1])
  marks = report.conflict_grid(merged)
  pond.each_point(at => { expect merged.level.map.at(at) == '%' or marks.at(at) != '.' })
}

test "a moved room that the other erased stands as its mover has it, and is marked all over" {
  set_time_limit(120s)
  var rng = random.new(each(0..100))
  base = sparse_dungeon(edit rng)
  var mover = copy base, eraser = copy base
  mover.enlarge(edit rng, Point { x: rng.below(4), y: rng.below(3) })
  old_place = mover.rooms[0].place
  mover.rooms[0].place = mover.free_place(edit rng, old_place.width(), old_place.height(), none)
  mover.rooms[0].add(edit rng, '$')
  _ = eraser.rooms.remove(0)

  // The mover may leave a pond, and so no filler at all.
  var moved = mover.picture()
  if rng.below(4) == 0 { moved.fill(old_place, '%') }
  copies = [level_of(moved), level_of(eraser.picture())]
  first = rng.below(2)
  merged = merge.merge(level_of(base.picture()), copies[first], copies[1 - first])
  expect merged.level.map == copies[0].map
  expect report.conflict_grid(merged) == Grid.filled_by(moved.width, moved.height, at => {
    if mover.rooms[0].place.contains(at) and moved.at(at) != base.style.ground { 'D' } else { '.' }
  })
}

// Redraws one wall further out, or further in if `lines` is negative, with the items that are on
// it.
fn Room.redraw(edit self, edge: Edge, lines: Int) {
  place = @place.grown(edge, lines)
  wall = @place.line_at(edge)
  shift = place.line_at(edge).corner().minus(wall.corner())
  var items = Map<Point, u8>()
  for offset, item in @items {
    at = @place.corner().plus(offset)
    items[(if wall.contains(at) { at.plus(shift) } else { at }).minus(place.corner())] = item
  }

  self = Room { place, items }
}

// The last one found a bug.
const redrawing_seeds = List.filled_by(100, seed => seed) + [614]

test "a clean merge has a room as one person redrew it, wherever the other moved it" {
  set_time_limit(120s)
  var rng = random.new(each(redrawing_seeds))

  // A cave has no wall to redraw. What's dug beside it is wholly outside it, and so stays behind.
  walled = styles.filter(style => style.wall != style.floor)
  base = new_dungeon(edit rng, walled[rng.below(walled.size)])
  var mover = copy base, other = copy base
  for _ in 0..3 { mover.move_a_room(edit rng) }
  which = mover.rooms.find_where(room => not base.rooms.has(room)) else return
  other.rooms[which].redraw(Edge.all[rng.below(4)], [-1, 1, 2, 3][rng.below(4)])
  place = other.rooms[which].place
  is_free = base.picture().bounds().widened(-1).encloses(place)
    and other.rooms.count(room => room.place.overlaps(place)) == 1
  if not is_free { return }

  redrawn = level_of(other.picture())
  var copies = [level_of(mover.picture()), redrawn]
  rng.shuffle(edit copies)
  merged = merge.merge(level_of(base.picture()), copies[0], copies[1])
  if not merged.conflicts.is_empty() { return }
  expect has_room(merged.level.map, crop(redrawn.map, place))
}

// Each tile of a stroke has an item of its own, by which a test can find it.
type Stroke = Map<Point, u8>

// Strokes that wander in and around the rooms, by sides and corners. No two touch, so each is one
// patch.
fn Dungeon.strokes(self, edit rng: Rng) -> List<Stroke> {
  bounds = Rect { left: 0, top: 0, right: @width, bottom: @height }
  var strokes = List<Stroke>()
  for items in (our_items + their_items).bytes.chunks(5) {
    area = @rooms[rng.below(@rooms.size)].place.widened(1)
    var at = area.corner().plus(Point { x: rng.below(area.width()), y: rng.below(area.height()) })
    var stroke = Stroke()
    for item in items {
      is_touching = Rect.square(at, 1).widened(1).any(near => strokes.any(other => other.has(near)))
      if is_touching or not bounds.contains(at) { break }
      stroke[at] = item
      at = at.plus(Point { x: rng.below(3) - 1, y: rng.below(3) - 1 })
    }

    strokes.push(stroke)
  }

  strokes
}

fn with_a_row_of_traps(map: Picture, y: Int) -> Picture {
  Grid.filled_by(map.width, map.height + 1, at => {
    if at.y == y { return u32('^') }
    map.at(if at.y < y { at } else { Point { ..at, y: at.y - 1 } })
  })
}

test "a stroke keeps its shape, or else it crosses a moved room's edge and is marked all over" {
  set_time_limit(120s)
  var rng = random.new(each(0..100))
  base = new_dungeon(edit rng, styles[rng.below(styles.size)])
  var mover = copy base, painted = base.picture()
  mover.enlarge(edit rng, Point { x: rng.below(3), y: rng.below(3) })
  for _ in 0..3 { mover.move_a_room(edit rng) }
  strokes = base.strokes(edit rng)
  for stroke in strokes {
    for at, item in stroke { painted.set(at, item) }
  }

  if rng.below(2) == 0 {
    painted = with_a_row_of_traps(painted, rng.below(base.height))
  }

  copies = [level_of(mover.picture()), level_of(painted)]
  first = rng.below(2)
  merged = merge.merge(level_of(base.picture()), copies[first], copies[1 - first])
  moves = merged.recognized?.of(Side.all[first]).moves.recognized else []
  map = merged.level.map
  marks = report.conflict_grid(merged)
  var torn = Set<Point>()
  for stroke in strokes {
    is_torn =
      moves.any(block => 0 < stroke.count((at, _) => block.source.contains(at)) < stroke.size)
    var shifts = Set<Point>()
    for from, item in stroke {
      // An item is out of sight if a room landed on it.
      index = map.values().find(Char(item)) else continue
      to = Point { x: index % map.width, y: index / map.width }
      shifts.add(to.minus(from))
      if is_torn { torn.add(to) }
    }

    // Only new lines can part the tiles of a stroke that isn't torn.
    expect is_torn or shifts.all(one => shifts.all(other => {
      one.x - other.x <= map.width - base.width and one.y - other.y <= map.height - base.height
    }))
  }

  expect torn.filter(at => marks.at(at) == '.').is_empty()
  expect merged.conflicts.filter(
    conflict => conflict.reason.mark == 'T' and not torn.has(conflict.at)
  ) == []
}

// Two equal rooms, each with an orc.
fn twin_dungeon(edit rng: Rng) -> Dungeon {
  var dungeon = Dungeon { style: styles[rng.below(styles.size)], width: 36, height: 22, rooms: [] }
  for _ in 0..2 {
    place = dungeon.free_place(edit rng, 6, 5, none)
    dungeon.rooms.push(Room { place, items: Map.of_pairs([(Point { x: 2, y: 2 }, u8('o'))]) })
  }

  dungeon
}

// Each room goes where no room is, and none was.
fn Dungeon.move_every_room(edit self, edit rng: Rng) {
  var taken = copy self
  for edit room in @rooms {
    room.place = taken.free_place(edit rng, room.place.width(), room.place.height(), none)
    taken.rooms.push(room)
  }
}

type Rework = add_item | remove_item | open_wall | lengthen | move_away

// Returns the map after something was done to the first room, and what that room then looks like.
fn Dungeon.reworked(self, edit rng: Rng, rework: Rework) -> (Level, Grid<Char>) {
  var dungeon = copy self
  match rework {
    :add_item => dungeon.rooms[0].add(edit rng, '$')
    :remove_item => dungeon.rooms[0].items = Map()
    :open_wall => dungeon.rooms[0].items[Point { x: 0, y: 2 }] = @style.ground
    :lengthen => {}
    :move_away => dungeon.move_every_room(edit rng)
  }

  var map = dungeon.picture(), place = dungeon.rooms[0].place
  if rework is :lengthen {
    var rows = rows_of(map.bounds())

    // Below the orc, a cave's new row would be taken for its last, which is outside it.
    rows.insert(place.top + 1, place.top + 1)
    map = map.select(columns_of(map.bounds()), rows)
    place = place.grown(:bottom, 1)
  }

  reworked = level_of(map)
  (reworked, crop(reworked.map, place))
}

fn count_orcs(level: Level) -> Int { level.map.values().count(symbol => symbol == 'o') }

test "if twins moved, a clean merge has what the other did to one of them, and no third room" {
  set_time_limit(120s)
  var rng = random.new(each(0..40))
  base = twin_dungeon(edit rng)
  var mover = copy base
  mover.move_every_room(edit rng)
  (reworked, room) = base.reworked(edit rng, each(Rework.all))
  var copies = [level_of(mover.picture()), reworked]
  rng.shuffle(edit copies)
  merged = merge.merge(level_of(base.picture()), copies[0], copies[1])
  if not merged.conflicts.is_empty() { return }
  expect has_room(merged.level.map, room)
  expect count_orcs(merged.level) == count_orcs(reworked)
}

// Returns a place for a hut, either in the yard or away from it and from all that's `taken`.
fn Dungeon.place_for_hut(edit self, edit rng: Rng, yard: Rect, spot: Int?) -> Rect {
  if spot is some(side) {
    corner = yard.corner().plus(Point { x: 2 + 7 * side, y: 2 + rng.below(2) })
    return Rect.square(corner, 5).grown(:bottom, -1)
  }

  place = @free_place(edit rng, 5, 4, none)
  @rooms.push(Room { place, items: Map() })
  place
}

test "moving a hut within, into or out of a moved yard is a conflict just if the other reworked it" {
  set_time_limit(120s)
  var rng = random.new(each(0..15))
  (from, to) = each((some(0), some(1)), (none, some(1)), (some(0), none))
  rework: Rework? =
    each(none, some(:add_item), some(:remove_item), some(:open_wall), some(:move_away))

  var base = Dungeon { style: styles[rng.below(2)], width: 60, height: 34, rooms: [] }
  var yard = Room { place: base.free_place(edit rng, 16, 9, none), items: Map() }
  yard.paint_walls('~')
  base.rooms.push(yard)
  moved_yard = Room { ..yard, place: base.free_place(edit rng, 16, 9, none) }
  var taken = Dungeon { ..base, rooms: [yard, moved_yard] }
  hut = Room {
    place: taken.place_for_hut(edit rng, yard.place, from),
    items: Map.of_pairs([(Point { x: 1, y: 1 }, u8('o'))]),
  }

  base.rooms.push(hut)
  moved_hut = Room { ..hut, place: taken.place_for_hut(edit rng, yard.place, to) }
  var their_hut = copy hut
  if from is not none {
    their_hut.place = hut.place.shifted(moved_yard.place.corner().minus(yard.place.corner()))
  }

  match rework {
    some(:add_item) => their_hut.items[Point { x: 3, y: 2 }] = '$'
    some(:remove_item) => their_hut.items = Map()
    some(:open_wall) => their_hut.items[Point { x: 0, y: 2 }] = '.'
    some(:move_away) => their_hut.place = taken.place_for_hut(edit rng, yard.place, none)
    else => {}
  }

  ours = level_of(Dungeon { ..base, rooms: [yard, moved_hut] }.picture())
  theirs = level_of(Dungeon { ..base, rooms: [moved_yard, their_hut] }.picture())
  merged = merge.merge(level_of(base.picture()), ours, theirs)
  expect merged.conflicts.is_empty() == (rework is none)
  if rework is not none { return }
  expect count_orcs(merged.level) == 1
  expect has_room(merged.level.map, crop(theirs.map, their_hut.place))
}
