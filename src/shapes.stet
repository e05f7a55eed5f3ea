// Finds what has the shape of a room in one map, whether or not it moved.

import ./grid { Edge, Grid, Point, Rect }
import ./tiles { Meaning }

const least_area = 9

// Some of them may lie inside others. But a room's floor is no room without its walls.
pub fn rooms_in(map: Grid<Meaning>, likely_grounds: Set<Meaning>) -> Set<Rect> {
  boxes = Set.of(rectangles(map).filter(place => not is_divided(map, place)))
  var places = copy boxes
  for ground in likely_grounds { places.extend(islands(map, ground)) }
  places.filter(place => {
    is_large = place.area() >= least_area and min(place.width(), place.height()) >= 2
    is_large and not boxes.has(place.widened(1))
  })
}

// The extent of each group of tiles that has only ground around it. It may have any shape.
fn islands(map: Grid<Meaning>, ground: Meaning) -> List<Rect> {
  var is_left = map.map(tile => tile != ground), found = List<Rect>()
  map.bounds().each_point(start => {
    if not is_left.at(start) { return }
    var extent = Rect.square(start, 1), waiting: List<Point> = [start]
    while waiting.pop() is some(at) {
      if not is_left.at(at) { continue }
      run = run_through(is_left.row(at.y), at)
      is_left.fill(run, false)
      extent = extent.joined(run)

      // It goes on from the start of each run that touches this one, by a side or a corner.
      for y in max(at.y - 1, 0)..min(at.y + 2, map.height) {
        (row, first) = (is_left.row(y), max(run.left - 1, 0))
        for x in first..min(run.right + 1, map.width) {
          if row[x] and (x == first or not row[x - 1]) { waiting.push(Point { x, y }) }
        }
      }
    }

    found.push(extent)
  })

  found
}

fn run_through(row: [Bool], at: Point) -> Rect {
  var run = Rect.square(at, 1)
  while run.left > 0 and row[run.left - 1] { run.left -= 1 }
  while run.right < row.size and row[run.right] { run.right += 1 }
  run
}

// The rectangles that have four corners of one tile. What's between those, and around them, doesn't
// matter, so these may have wide openings or corridors, and stand on any ground.
fn rectangles(map: Grid<Meaning>) -> List<Rect> {
  var found = List<Rect>()

  // The top walls that have no bottom yet, by their last column and their tile.
  var tops = Map<(Int, Meaning), Rect>()
  for y in 0..map.height {
    var top_lefts = Map<Meaning, Int>()
    row = map.row(y)
    for x, wall in row {
      if row.get(x - 1) == wall and row.get(x + 1) == wall { continue }
      at = Point { x, y }
      if is_corner(map, at, 1, 1) { top_lefts[wall] = x }
      if is_corner(map, at, -1, -1) and tops.swap_remove((x, wall)) is some(top) {
        corner = Point { x: top.left, y }
        if map.at(corner) == wall and is_corner(map, corner, 1, -1) {
          found.push(top.joined(Rect.square(at, 1)))
        }
      }

      if is_corner(map, at, -1, 1) and top_lefts.swap_remove(wall) is some(left) {
        tops[(x, wall)] = Rect { ..Rect.square(at, 1), left }
      }
    }
  }

  found
}

// Whether two walls start here, and go these ways. One of them may start with a door.
fn is_corner(map: Grid<Meaning>, at: Point, x: Int, y: Int) -> Bool {
  wall = map.at(at)
  if near(map, at, -x, 0) == wall or near(map, at, 0, -y) == wall { return false }
  (across, down) = (near(map, at, x, 0), near(map, at, 0, y))
  is_door_across = across != near(map, at, x, -y) and near(map, at, 2 * x, 0) == wall
  is_door_down = down != near(map, at, -x, y) and near(map, at, 0, 2 * y) == wall
  (across == wall and (down == wall or is_door_down)) or (down == wall and is_door_across)
}

fn near(map: Grid<Meaning>, at: Point, x: Int, y: Int) -> Meaning? {
  point = at.plus(Point { x, y })
  if map.contains(point) { map.at(point) } else { none }
}

// Whether a wall runs across it. Its corners may then be those of different rooms.
fn is_divided(map: Grid<Meaning>, place: Rect) -> Bool {
  (outline, wall) = outline_of(map, place)
  inside = outline.widened(-1)
  inside.line_at(:top)
      .any(at => is_mostly(map, Rect { ..inside, left: at.x, right: at.x + 1 }, wall))
    or inside.line_at(:left)
      .any(at => is_mostly(map, Rect { ..inside, top: at.y, bottom: at.y + 1 }, wall))
}

// Rooms that are the same, with their outlines and contents, have the same look.
pub data Look { size: Point, hash: u64 }

// It's none if the room's walls go on beyond it, since it may then be only part of a room.
pub fn look_of(map: Grid<Meaning>, place: Rect) -> Look? {
  (outline, wall) = outline_of(map, place)
  is_beside_wall = Edge.all.any(edge => is_mostly(map, place.widened(1).line_at(edge), wall))
  if outline == place and is_beside_wall { return none }

  var hash: u64 = 0
  outline.each_point(at => {
    hash = (hash +% (if map.contains(at) { u64(map.at(at)) + 1 } else { 0 })) *% 0x9e3779b97f4a7c15
    hash = hash ^ (hash >> 29)
  })

  Look { size: place.size(), hash }
}

// A room with its walls, and their tile. If it's floor up to its edges, as a cave is, its walls are
// the tiles around it.
fn outline_of(map: Grid<Meaning>, place: Rect) -> (Rect, Meaning?) {
  rim = commonest_at(map, place.border())
  if not is_mostly(map, place.widened(-1), rim) { return (place, rim) }
  (place.widened(1), commonest_at(map, map.around(place)))
}

fn commonest_at(map: Grid<Meaning>, points: [Point]) -> Meaning? {
  tiles.commonest(points.map(at => map.at(at)))
}

fn is_mostly(map: Grid<Meaning>, area: Rect, tile: Meaning?) -> Bool {
  var count = 0
  area.each_point(at => if map.contains(at) and map.at(at) == tile { count += 1 })
  count * 2 >= area.area()
}
