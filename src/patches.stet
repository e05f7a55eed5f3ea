// Finds the edits that are torn apart when a room takes only some of their tiles along.

import ./grid { Grid, Point }

// A tile of the original that one person changed. `room` says which of the other's moved rooms it
// travels with, if any, and `ends_at` is its position on the canvas after that.
pub data ChangedTile { room: Int?, ends_at: Point }

// Returns the tiles of the original that are in torn patches. `changes` is the size of the
// original, so lines that either person inserted don't divide a patch.
pub fn torn_tiles(changes: Grid<ChangedTile?>) -> List<Point> {
  // A tile is found exactly if it's joined to two that don't travel together.
  claim every group: List<Point> {
    if is_torn_group(changes, group) {
      every at in group { result.has(at) }
    }
  }

  claim every at in result { is_in_torn_group(changes, at) }

  var found = List<Point>(), is_seen = changes.map(_ => false)
  for y in 0..changes.height {
    invariant has_searched(changes, is_seen, found, 0, y)

    for x in 0..changes.width {
      invariant has_searched(changes, is_seen, found, x, y)

      start = Point { x, y }
      if changes.at(start) is none or is_seen.at(start) { continue }
      patch = gather(changes, edit is_seen, start)
      if is_torn(patch.map(at => changed_tile_at(changes, at))) {
        prove is_torn_group(changes, patch)
        found += patch
      }
    }
  }

  prove every group: List<Point> {
    if is_torn_group(changes, group) {
      every at in group { found.has(at) }
    }
  } by {
    spreads(changes, found, group, group.size)
  }

  found
}

pub fn changed_tile_at(changes: Grid<ChangedTile?>, at: Point) -> ChangedTile {
  changes.at(at) else panic("a patch has only changed tiles")
}

pub fn is_torn(patch: [ChangedTile]) -> Bool {
  // Some of its tiles travel with a room, and some don't travel with that room.
  claim result
    == patch.any(one => one.room is not none and patch.any(other => other.room != one.room))

  patch.any(change => change.room != patch[0].room)
}

// Returns the change at `start`, and all that are joined to it by sides or corners.
fn gather(changes: Grid<ChangedTile?>, edit is_seen: Grid<Bool>, start: Point) -> List<Point> {
  proved require is_changed(changes, start) and is_seen.get(start) == false
  claim is_gathered(changes, old is_seen, is_seen, result) and result.has(start)
  claim every at in result { has_seen_around(changes, is_seen, at) }

  var patch: List<Point> = [start], done = 0
  is_seen.set(start, true)
  while done < patch.size {
    invariant is_gathered(changes, old is_seen, is_seen, patch)
      and patch.has(start)
      and 0 <= done <= patch.size

    at = patch[done]
    for y in at.y - 1..at.y + 2 {
      invariant is_gathered(changes, old is_seen, is_seen, patch)
        and patch.has(start)
        and 0 <= done < patch.size
        and patch[done] == at
      invariant every i in 0..done { has_seen_around(changes, is_seen, patch[i]) }
      invariant every near: Point {
        if touch(changes, at, near) and near.y < y { is_seen.get(near) == true }
      }

      for x in at.x - 1..at.x + 2 {
        invariant is_gathered(changes, old is_seen, is_seen, patch)
          and patch.has(start)
          and 0 <= done < patch.size
          and patch[done] == at
        invariant every other: Point {
          if touch(changes, at, other) and other.precedes(x, y) { is_seen.get(other) == true }
        }

        near = Point { x, y }
        if changes.contains(near) and changes.at(near) is not none and not is_seen.at(near) {
          is_seen.set(near, true)
          patch.push(near)
        }
      }
    }

    done += 1
  }

  patch
}

// The terms of the claims above.

pub spec fn is_changed(changes: Grid<ChangedTile?>, at: Point) -> Bool {
  changes.contains(at) and changes.cell(at) is not none
}

pub spec fn room_at(changes: Grid<ChangedTile?>, at: Point) -> Int? {
  if changes.contains(at) { changes.cell(at)?.room } else { none }
}

// Whether both tiles were changed, and they share a side or a corner.
spec fn touch(changes: Grid<ChangedTile?>, one: Point, other: Point) -> Bool {
  is_changed(changes, one) and is_changed(changes, other) and one.is_within(1, other)
}

// Whether these are changed tiles, each of which touches one that's listed before it.
spec fn is_joined(changes: Grid<ChangedTile?>, group: [Point]) -> Bool {
  every i, at in group {
    is_changed(changes, at) and (i == 0 or any j in 0..i { touch(changes, group[j], at) })
  }
}

pub spec fn is_torn_group(changes: Grid<ChangedTile?>, group: [Point]) -> Bool {
  is_joined(changes, group)
    and any at in group { room_at(changes, at) != room_at(changes, group[0]) }
}

// Whether `places` has the place where each tile of a torn patch ends up.
pub spec fn has_torn_ends(changes: Grid<ChangedTile?>, places: [Point]) -> Bool {
  every group: List<Point> {
    if is_torn_group(changes, group) {
      every at in group {
        changes.cell(at) is some(change) and places.has(change.ends_at)
      }
    }
  }
}

pub spec fn is_in_torn_group(changes: Grid<ChangedTile?>, at: Point) -> Bool {
  any group: List<Point> { is_torn_group(changes, group) and group.has(at) }
}

spec fn has_seen_around(changes: Grid<ChangedTile?>, is_seen: Grid<Bool>, at: Point) -> Bool {
  every near: Point {
    if touch(changes, at, near) { is_seen.get(near) == true }
  }
}

// Whether `patch` is joined, and is just what has been seen since `before`.
spec fn is_gathered(
  changes: Grid<ChangedTile?>,
  before: Grid<Bool>,
  after: Grid<Bool>,
  patch: [Point],
) -> Bool {
  is_joined(changes, patch)
    and after.bounds() == before.bounds()
    and (every at in patch { before.get(at) == false })
    and every at: Point {
      if after.contains(at) { after.cell(at) == (before.cell(at) or patch.has(at)) }
    }
}

// Whether two tiles that touch were both found, or else neither was and they travel together.
spec fn agree(changes: Grid<ChangedTile?>, found: [Point], one: Point, other: Point) -> Bool {
  found.has(one) == found.has(other)
    and (found.has(one) or room_at(changes, one) == room_at(changes, other))
}

// Whether every patch that begins before `x` and `y` has been dealt with.
spec fn has_searched(
  changes: Grid<ChangedTile?>,
  is_seen: Grid<Bool>,
  found: [Point],
  x: Int,
  y: Int,
) -> Bool {
  is_seen.bounds() == changes.bounds()
    and (every at in found { is_seen.get(at) == true and is_in_torn_group(changes, at) })
    and (every at: Point {
      if is_changed(changes, at) and at.precedes(x, y) { is_seen.get(at) == true }
    })
    and every one: Point {
      every other: Point {
        if touch(changes, one, other) and is_seen.get(one) == true {
          is_seen.get(other) == true and agree(changes, found, one, other)
        }
      }
    }
}

// What holds of every two tiles that touch holds of a whole group.
proof fn spreads(changes: Grid<ChangedTile?>, found: [Point], group: [Point], count: Int) {
  require is_joined(changes, group), 0 <= count <= group.size
  require every one: Point {
    every other: Point {
      if touch(changes, one, other) { agree(changes, found, one, other) }
    }
  }

  claim every i in 0..count { agree(changes, found, group[0], group[i]) }
  decreases count

  if count > 0 { spreads(changes, found, group, count - 1) }
}
