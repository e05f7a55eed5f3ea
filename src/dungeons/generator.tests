// Generates dungeons. What each person did to one is known, and so is the right merge. The tests in
// this folder are grouped by subject, and share this file, pictures, stories and wild_edits.
import random { Rng }
import ../grid { Grid, Point, Rect }
import ../helpers { Picture }
import ./pictures { crop }

// The tiles of a dungeon: what lies between its rooms, their walls and their floors.
pub data Style { ground: u8, wall: u8, floor: u8 }

pub const styles = [
  Style { ground: '.', wall: '#', floor: '.' },  // huts in a field
  Style { ground: '_', wall: '#', floor: '.' },  // rooms in a void
  Style { ground: '#', wall: '.', floor: '.' },  // caves dug in rock
]

pub data Room { place: Rect, items: Map<Point, u8> }

pub fn Room.add(edit self, edit rng: Rng, item: u8) {
  loop {
    at = Point { x: rng.below(@place.width()), y: rng.below(@place.height()) }
    if @items.has(at) { continue }
    @items[at] = item
    return
  }
}

// A tile inside the room that has no item, counted from the room's corner.
pub fn Room.bare_floor(self, edit rng: Rng) -> Point? {
  inside = @place.widened(-1).points().map(at => at.minus(@place.corner()))
  rng.choice(inside.filter(at => not @items.has(at)))
}

// Gives the room's walls a symbol of their own, by which a test can find them.
pub fn Room.paint_walls(edit self, wall: u8) {
  outline = Rect { left: 0, top: 0, right: @place.width(), bottom: @place.height() }
  outline.each_point(at => if not outline.widened(-1).contains(at) { @items[at] = wall })
}

pub data Dungeon { style: Style, width: Size, height: Size, rooms: List<Room> }

pub fn Dungeon.picture(self) -> Picture {
  var map = Grid.filled_by(@width, @height, _ => u32('#'))
  map.fill(map.bounds().widened(-1), @style.ground)
  for room in @rooms {
    map.fill(room.place, @style.wall)
    map.fill(room.place.widened(-1), @style.floor)
    for at, item in room.items { map.set(room.place.corner().plus(at), item) }
  }

  map
}

// Returns a place that touches no wall, and no room but the one that's `leaving`.
pub fn Dungeon.free_place(self, edit rng: Rng, width: Int, height: Int, leaving: Rect?) -> Rect {
  loop {
    left = 2 + rng.below(@width - width - 3)
    top = 2 + rng.below(@height - height - 3)
    place = Rect { left, top, right: left + width, bottom: top + height }
    if @rooms.all(room => room.place == leaving or not room.place.widened(1).overlaps(place)) {
      return place
    }
  }
}

// Each room has a size of its own, so that it can be recognized.
pub fn new_dungeon(edit rng: Rng, style: Style) -> Dungeon {
  var dungeon = Dungeon { style, width: 48, height: 26, rooms: [] }
  for (width, height) in [(4, 4), (5, 3), (6, 5), (7, 4), (9, 6), (5, 6)] {
    var room = Room { place: dungeon.free_place(edit rng, width, height, none), items: Map() }
    for _ in 0..rng.below(3) { room.add(edit rng, "+o~"[rng.below(3)]) }
    dungeon.rooms.push(room)
  }

  dungeon
}

// The items in the top left and bottom right corners of each room, by which a test can find it.
const corner_items = [(u8('A'), u8('a')), ('B', 'b'), ('C', 'c')]

// It has few rooms, so that there are many places for a new line.
pub fn sparse_dungeon(edit rng: Rng) -> Dungeon {
  var dungeon = new_dungeon(edit rng, styles[rng.below(styles.size)])
  rng.shuffle(edit dungeon.rooms)
  dungeon.rooms.truncate(corner_items.size)
  for index, edit room in dungeon.rooms {
    last = Point { x: room.place.width() - 1, y: room.place.height() - 1 }
    room.items[Point { x: 0, y: 0 }] = corner_items[index].0
    room.items[last] = corner_items[index].1
  }

  dungeon
}

// The rectangle between a room's two corner items.
pub fn find_room(map: Grid<Char>, index: Int) -> Rect {
  (first, last) = corner_items[index]
  (some(start), some(end)) = (map.values().find(Char(first)), map.values().find(Char(last)))
    else panic("a room has lost a corner")
  Rect {
    left: start % map.width,
    top: start / map.width,
    right: end % map.width + 1,
    bottom: end / map.width + 1,
  }
}

pub fn room_in(map: Grid<Char>, index: Int) -> Grid<Char> { crop(map, find_room(map, index)) }

// Inserts lines of ground, at a place where they cut no room.
pub fn Dungeon.enlarge(edit self, edit rng: Rng, by: Point) {
  var at = Point { x: 0, y: 0 }
  while at.x == 0 or @rooms.any(room => room.place.left < at.x < room.place.right) {
    at.x = 1 + rng.below(@width - 1)
  }

  while at.y == 0 or @rooms.any(room => room.place.top < at.y < room.place.bottom) {
    at.y = 1 + rng.below(@height - 1)
  }

  @width += by.x
  @height += by.y
  for edit room in @rooms {
    x = if room.place.left >= at.x { by.x } else { 0 }
    y = if room.place.top >= at.y { by.y } else { 0 }
    room.place = room.place.shifted(Point { x, y })
  }
}

pub fn Dungeon.move_a_room(edit self, edit rng: Rng) {
  which = rng.below(@rooms.size)
  place = @rooms[which].place
  @rooms[which].place = @free_place(edit rng, place.width(), place.height(), place)
}

// Adds a wing of new columns, new rows or both, and moves rooms. Each may land on the wing wholly,
// partly or not at all.
pub fn Dungeon.rebuild(edit self, edit rng: Rng) {
  wings = [Point { x: 40, y: 0 }, Point { x: 0, y: 24 }, Point { x: 12, y: 7 }]
  @enlarge(edit rng, wings[rng.below(wings.size)])
  for _ in 0..1 + rng.below(3) { @move_a_room(edit rng) }
}

// Puts items on bare ground, away from every room that any of the dungeons has.
pub fn scatter(edit map: Picture, edit rng: Rng, item: u8, dungeons: [Dungeon]) {
  rooms = dungeons.flat_map(dungeon => copy dungeon.rooms)
  for _ in 0..3 {
    at = Dungeon { ..dungeons[0], rooms }.free_place(edit rng, 1, 1, none).corner()
    if map.at(at) == dungeons[0].style.ground { map.set(at, item) }
  }
}
