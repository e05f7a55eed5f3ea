// Finds the edits that are torn apart when a room takes only some of their tiles along.

import ./grid { Grid, Point, Rect }

// A tile of the original that one person changed. `room` says which of the other's moved rooms it
// travels with, if any, and `ends_at` is its position on the canvas after that.
pub data Change { room: Int?, ends_at: Point }

// Returns where the tiles of torn patches end up. `changes` is the size of the original, so lines
// that either person inserted don't divide a patch.
pub fn torn_tiles(take changes: Grid<Change?>) -> List<Point> {
  var found = List<Point>()
  changes.bounds().each_point(at => {
    if changes.at(at) is none { return }
    patch = remove_patch(edit changes, at)
    if is_torn(patch) { found += patch.map(change => change.ends_at) }
  })

  found
}

pub fn is_torn(patch: [Change]) -> Bool {
  // Some of its tiles travel with a room, and some don't travel with that room.
  claim result
    == patch.any(one => one.room is not none and patch.any(other => other.room != one.room))

  patch.any(change => change.room != patch[0].room)
}

// Takes out the change at `start`, and all that are joined to it by sides or corners.
fn remove_patch(edit changes: Grid<Change?>, start: Point) -> List<Change> {
  var patch = List<Change>(), pending: List<Point> = [start]
  while pending.pop() is some(at) {
    Rect.square(at, 1).widened(1).each_point(near => {
      if not changes.contains(near) { return }
      patch.push(changes.at(near) else return)
      changes.set(near, none)
      pending.push(near)
    })
  }

  patch
}
