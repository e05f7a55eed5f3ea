// Traces each conflict of a merge to the changes that cause it.

import ./canvas { Direction, Side }
import ./changes { Change, Inventory }
import ./draft { Draft }
import ./gaps
import ./grid { Point }
import ./groups { Groups }
import ./overlay { Overlay }
import ./rules { Reason }
import ./travel { Part }

// One person's changes. For each line that only the other inserted, `parted_columns` and
// `parted_rows` have the two lines of the original that it parts.
data Party {
  inventory: Inventory,
  parted_columns: List<(Int, Int)?>,
  parted_rows: List<(Int, Int)?>,
}

fn Party.new(overlay: Overlay, side: Side) -> Party {
  Party {
    inventory: Inventory(overlay, side),
    parted_columns: gaps.parted_lines(overlay.canvas.columns, side),
    parted_rows: gaps.parted_lines(overlay.canvas.rows, side),
  }
}

// `clashes` are the groups of Xs in the merged map.
pub data Disputes {
  overlay: read Overlay,
  draft: read Draft,
  ours: Party,
  theirs: Party,
  clashes: Groups,
}

pub fn Disputes.new(overlay: Overlay, draft: Draft) -> Disputes {
  Disputes {
    overlay,
    draft,
    ours: Party(overlay, :ours),
    theirs: Party(overlay, :theirs),
    clashes: Groups(draft.conflicts_where(reason => reason is :clash)),
  }
}

pub fn Disputes.inventory(self, side: Side) -> read Inventory { @party(side).inventory }

fn Disputes.party(self, side: Side) -> read Party {
  if side is :ours { @ours } else { @theirs }
}

// The tiles of the merged map that are settled when this one is named.
pub fn Disputes.settled_with(self, marked: Point) -> List<Point> {
  if @clashes.numbers.get(marked) is some(group) { @clashes.members[group] } else { [marked] }
}

// This person's changes that cause the conflict at a tile of the merged map.
pub fn Disputes.causes(self, side: Side, marked: Point) -> List<Change> {
  at = @draft.place_of(marked)
  reason = @draft.reason_at(marked) else return []
  match reason {
    :clash => @clashing_tiles(side, at).map(tile => Change.clash(@clashes.numbers[marked], tile))
    :deleted | :covered | :moved_apart => @causes_of_collision(side, at, reason)
    :gap => @causes_of_gap(side, at)
    else => []
  }
}

// This person's part at a position, and the other's.
fn Disputes.parts(self, side: Side, at: Point) -> (Part, Part) {
  (ours, theirs) = @overlay.parts_at(at)
  if side is :ours { (ours, theirs) } else { (theirs, ours) }
}

// Whose rooms couldn't bring their tile here, for this reason.
fn Disputes.hindered_movers(self, at: Point, reason: Reason) -> List<Side> {
  Side.all.filter(mover => {
    (mine, other) = @parts(mover, at)
    travel.obstacle(@overlay.original.at(at), mine, other) == reason
  })
}

fn Disputes.came_from(self, mover: Side, at: Point) -> Point {
  @overlay.work(mover).routes.at(at).came_from else panic("a room arrived here")
}

// Where this person drew their tile of an X. It may have been brought there by the other's room.
fn Disputes.clashing_tiles(self, side: Side, at: Point) -> List<Point> {
  movers = @hindered_movers(at, :clash)
  if movers.is_empty() { return [at] }
  movers.map(mover => {
    is_brought = mover != side and @parts(mover, at).0.arrival?.fate is some(:left_in_place(_))
    if is_brought { @came_from(mover, at) } else { at }
  })
}

// Either a room couldn't bring its tile here, or the two people's changes meet in place.
fn Disputes.causes_of_collision(self, side: Side, at: Point, reason: Reason) -> List<Change> {
  movers = @hindered_movers(at, reason)
  if movers.is_empty() { return @inventory(side).changes_at(at) }
  movers.flat_map(mover => {
    if mover == side { @hindered_change(side, at, reason) } else { @hindrances(side, at, reason) }
  })
}

// A line that's deleted through both ends of a move only resizes the room, so then it's the mover's
// edit that's in conflict.
fn Disputes.hindered_change(self, mover: Side, at: Point, reason: Reason) -> List<Change> {
  (mine, other) = @parts(mover, at)
  is_edit = reason is :deleted and other.action is :deleted and mine.action.tile() is not none
  [if is_edit { :lone_tile(at) } else { as_move(@inventory(mover).move_to(at)) }]
}

// What this person did to the tile that the other's room was to bring here.
fn Disputes.hindrances(self, side: Side, at: Point, reason: Reason) -> List<Change> {
  (inventory, from) = (@inventory(side), @came_from(side.other(), at))
  match reason {
    :deleted => inventory.deletions_at(from) + inventory.deletions_at(at)
    :covered => [as_move(inventory.move_to(from))]
    :moved_apart if inventory.work().routes.at(from).went_to is none => []
    else => [as_move(inventory.move_from(from))]
  }
}

fn as_move(index: Int?) -> Change { :move(index else panic("a route is part of a move")) }

// A gap is on one person's new line, between two tiles that the other's patch has joined.
fn Disputes.causes_of_gap(self, side: Side, at: Point) -> List<Change> {
  Party { inventory, parted_columns, parted_rows } = @party(side)
  joined = match (parted_columns[at.x], parted_rows[at.y]) {
    (some((left, right)), _) => [Point { ..at, x: left }, Point { ..at, x: right }]
    (_, some((top, bottom))) => [Point { ..at, y: top }, Point { ..at, y: bottom }]
    else => return @lines_of_ones_own(side, at)
  }

  joined.filter_map(end => inventory.patch_at(end))
}

// The new lines through a position that only this person has.
fn Disputes.lines_of_ones_own(self, side: Side, at: Point) -> List<Change> {
  Direction.all.filter_map(direction => {
    line = @overlay.canvas.axis(direction).lines[direction.pick(at.x, at.y)]
    is_own = line.base is none and line.index(side.other()) is none
    if is_own { @inventory(side).line_at(direction, at) } else { none }
  })
}
