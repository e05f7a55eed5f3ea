// What one person did at a position of the canvas.

import ./tiles { Tile }

pub type Action =
  | kept(Tile)     // left the meaning as it was
  | changed(Tile)  // changed the tile, or put something of note on a new line
  | filled(Tile)   // put mere filler on a new line, or where a moved room was
  | arrived(Tile)  // moved a room here
  | deleted        // deleted the row or the column
  | unaware        // never saw it, since it's on a line that the other inserted

pub fn Action.tile(self) -> Tile? {
  match self {
    :kept(tile) | :changed(tile) | :filled(tile) | :arrived(tile) => tile
    :deleted | :unaware => none
  }
}

// The tile that this person put here on purpose, if any.
pub fn Action.new_tile(self) -> Tile? {
  match self {
    :changed(tile) | :arrived(tile) => tile
    :kept(_) | :filled(_) | :deleted | :unaware => none
  }
}
