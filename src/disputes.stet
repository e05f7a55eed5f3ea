// Traces each conflict of a merge to the changes that cause it.

import ./canvas { Side }
import ./changes { Change, Inventory }
import ./draft { Draft }
import ./grid { Point }
import ./groups { Groups }
import ./overlay { Overlay }
import ./rules { Reason }
import ./travel { Part }

// `clashes` are the groups of Xs in the merged map.
pub data Disputes {
  overlay: read Overlay,
  draft: read Draft,
  ours: Inventory,
  theirs: Inventory,
  clashes: Groups,
}

pub fn Disputes.new(overlay: Overlay, draft: Draft) -> Disputes {
  Disputes {
    overlay,
    draft,
    ours: Inventory(overlay, :ours),
    theirs: Inventory(overlay, :theirs),
    clashes: Groups(draft.conflicts_where(reason => reason is :clash)),
  }
}

pub fn Disputes.inventory(self, side: Side) -> read Inventory {
  if side is :ours { @ours } else { @theirs }
}

// The tiles of the merged map that are settled when this one is named.
pub fn Disputes.settled_with(self, marked: Point) -> List<Point> {
  if @clashes.numbers.get(marked) is some(group) { @clashes.members[group] } else { [marked] }
}

// This person's changes that cause the conflict at a tile of the merged map.
pub fn Disputes.causes(self, side: Side, marked: Point) -> List<Change> {
  at = @draft.place_of(marked)
  match @draft.reason_at(marked) else return [] {
    :clash => @clashing_tiles(side, at).map(tile => Change.clash(@clashes.numbers[marked], tile))
    :deleted if @hindered_movers(at, :deleted).is_empty() => @inventory(side).changes_at(at)
    else => []
  }
}

// This person's part at a position, and the other's.
fn Disputes.parts(self, side: Side, at: Point) -> (Part, Part) {
  (ours, theirs) = @overlay.parts_at(at)
  if side is :ours { (ours, theirs) } else { (theirs, ours) }
}

// Whose rooms couldn't bring their tile here, for this reason.
fn Disputes.hindered_movers(self, at: Point, reason: Reason) -> List<Side> {
  Side.all.filter(mover => {
    (mine, other) = @parts(mover, at)
    travel.obstacle(@overlay.original.at(at), mine, other) == reason
  })
}

fn Disputes.came_from(self, mover: Side, at: Point) -> Point {
  @overlay.work(mover).routes.at(at).came_from else panic("a room arrived here")
}

// Where this person drew their tile of an X. It may have been brought there by the other's room.
fn Disputes.clashing_tiles(self, side: Side, at: Point) -> List<Point> {
  movers = @hindered_movers(at, :clash)
  if movers.is_empty() { return [at] }
  movers.map(mover => {
    is_brought = mover != side and @parts(mover, at).0.arrival?.fate is some(:left_in_place(_))
    if is_brought { @came_from(mover, at) } else { at }
  })
}
