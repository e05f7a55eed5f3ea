// A person's copy, as it would be if they had never made the changes that they gave up.

import ./changes { Change, Inventory, Label }
import ./grid { Grid, Point }
import ./tiles { Tile }

// `origin` is where it was in the copy that was read. It `is_kept` if it won at a named tile.
pub data Cell { tile: Tile, origin: Point, is_kept: Bool = false }

pub data Revision { cells: Grid<Cell> }

pub fn Revision.new(map: Grid<Tile>) -> Revision {
  cells = Grid.filled_by(map.width, map.height, at => Cell { tile: map.at(at), origin: at })
  Revision { cells }
}

pub fn Revision.map(self) -> Grid<Tile> { @cells.map(cell => cell.tile) }

// Notes that a change won at a named tile.
pub fn Revision.keep(edit self, inventory: Inventory, change: Change) {
  for at in inventory.footprint(change) { @cells.set(at, Cell { ..@cells.at(at), is_kept: true }) }
}

// Whether giving up a change would take away some of what won at a named tile.
pub fn Revision.keeps(self, inventory: Inventory, change: Change) -> Bool {
  inventory.footprint(change).any(at => @cells.at(at).is_kept)
}

// Names the changes that are about to be given up.
pub fn Revision.labels(self, inventory: Inventory, given_up: Set<Change>) -> List<Label> {
  var clashes = Map<Int, List<Point>>()
  for change in given_up {
    :clash(group, at) = change
    clashes.get_or_insert(group, []).push(at)
  }

  clashes.map((_, places) => @label_of_tiles(inventory, places))
}

fn Revision.label_of_tiles(self, inventory: Inventory, places: [Point]) -> Label {
  origins = places.map(at => @cells.at(inventory.in_copy(at)).origin)
  :tiles(places.size, origins.min_by(at => (at.y, at.x)) else panic("a change has tiles"))
}

pub fn Revision.without(self, inventory: Inventory, given_up: Set<Change>) -> Revision {
  var cells = copy @cells
  for change in given_up {
    :clash(_, at) = change
    point = inventory.in_copy(at)
    cells.set(point, Cell { ..cells.at(point), tile: yielded_tile(inventory, at) })
  }

  Revision { cells }
}

// What the loser of an X has in its place, so that the winner's tile is taken. That's the
// original's tile, unless there's none, or it has left with the loser's room.
fn yielded_tile(inventory: Inventory, at: Point) -> Tile {
  Inventory { overlay, side, .. } = inventory
  route = overlay.work(side).routes.at(at)
  source = if route.went_to is none { route.came_from else at } else { route.came_from }
  if source is some(from) and overlay.original.at(from) is some(tile) { return tile }
  overlay.work(side.other()).actions.at(at).tile() else panic("both have a tile at an X")
}
