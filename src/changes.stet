// Divides one person's work into the changes that they can give up.

import ./canvas { Side }
import ./grid { Point }
import ./overlay { Overlay }

// Its points are on the canvas.
pub type Change = clash(group: Int, at: Point)  // their tile of an X, in a group of joined ones

// A change as it's told to the user, numbered as in the files that were read.
pub type Label = tiles(count: Int, first: Point)

pub data Loss { side: Side, label: Label }

pub data Inventory { overlay: read Overlay, side: Side }

// Where a position on the canvas is in this person's copy.
pub fn Inventory.in_copy(self, at: Point) -> Point {
  @overlay.canvas.in_copy(@side, at) else panic("a change has only its author's tiles")
}

// The tiles of this person's copy that would be redrawn or removed along with a change.
pub fn Inventory.footprint(self, change: Change) -> List<Point> {
  :clash(_, at) = change
  [@in_copy(at)]
}
