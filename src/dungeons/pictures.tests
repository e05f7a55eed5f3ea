// Cuts up pictures and maps, and adds lines to them.
import random { Rng }
import ../grid { Grid, Point, Rect }
import ../helpers { Picture }

pub fn columns_of(rect: Rect) -> List<Int> { List.filled_by(rect.width(), x => rect.left + x) }

pub fn rows_of(rect: Rect) -> List<Int> { List.filled_by(rect.height(), y => rect.top + y) }

pub fn crop(map: Grid<Char>, area: Rect) -> Grid<Char> {
  map.select(columns_of(area), rows_of(area))
}

// The smallest rectangle that holds every `symbol`.
pub fn extent_of(map: Grid<Char>, symbol: Char) -> Rect? {
  places = map.bounds().points().filter(at => map.at(at) == symbol)
  var extent = Rect.square(try places.first(), 1)
  for at in places { extent = extent.joined(Rect.square(at, 1)) }
  extent
}

pub fn has_room(map: Grid<Char>, room: Grid<Char>) -> Bool {
  map.bounds().any(corner => {
    map.bounds().encloses(room.bounds().shifted(corner))
      and not room.bounds().any(at => map.at(corner.plus(at)) != room.at(at))
  })
}

// Doubles or deletes a row, even if it runs through rooms.
pub fn with_a_row_changed(map: Picture, at: Int, edit rng: Rng) -> Picture {
  var rows = rows_of(map.bounds())
  if rng.below(2) == 0 { rows.insert(at, at) } else { _ = rows.remove(at) }
  map.select(columns_of(map.bounds()), rows)
}

pub fn with_columns_of(tile: u8, map: Picture, start: Int, count: Int) -> Picture {
  Grid.filled_by(map.width + count, map.height, at => {
    if start <= at.x < start + count { return u32(tile) }
    map.at(if at.x < start { at } else { Point { ..at, x: at.x - count } })
  })
}

const first_number = 0xc0  // No tile of a dungeon is this high.

// Numbers the lines at both of their ends, so that a new one can only be where it was inserted.
pub fn with_numbered_lines(map: Picture) -> Picture {
  Grid.filled_by(map.width, map.height, at => {
    if at.y == 0 or at.y == map.height - 1 { return u32(first_number + at.x) }
    if at.x == 0 or at.x == map.width - 1 { u32(first_number + at.y) } else { map.at(at) }
  })
}
