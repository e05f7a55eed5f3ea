// Traces each conflict of a merge to the changes that cause it.

import ./canvas { Direction }
import ./changes { Change, Inventory }
import ./draft { Draft }
import ./gaps { Partings }
import ./grid { Point }
import ./groups { Groups }
import ./overlay { Overlay }
import ./patches
import ./routes
import ./rules { Reason }
import ./sides { Both, Side }
import ./travel { Part }

// One person's changes. `cuts` has the columns and rows of the other's that cut each of their
// moves, and `tears` says which tears end at each position.
data Party {
  inventory: Inventory,
  partings: Partings,
  cuts: List<(Set<Int>, Set<Int>)>,
  tears: Map<Point, List<Frozen<Tear>>>,
}

// A change of one person's that's torn, and the other's moves that take some of it along.
data Tear { torn: Change, moves: List<Change> }

fn Party.new(overlay: Overlay, side: Side) -> Party {
  inventory = Inventory(overlay, side)
  Party {
    cuts: inventory.moves().map(block => routes.cuts_of(overlay.canvas, side, block)),
    tears: find_tears(inventory),
    inventory,
    partings: Partings(overlay.canvas, side),
  }
}

fn find_tears(inventory: Inventory) -> Map<Point, List<Frozen<Tear>>> {
  (mine, other) = (inventory.work(), inventory.overlay.work(inventory.side.other()))
  var wholes = inventory.all_patches().map(patch => {
    (patch, inventory.footprint(patch).map(at => mine.changed_tile_at(at, other)))
  })

  for move, target in mine.targets {
    wholes.push((:move(move), mine.tiles_of_move(target, other)))
  }

  var tears = Map<Point, List<Frozen<Tear>>>()
  for (torn, pieces) in wholes {
    if not patches.is_torn(pieces) { continue }
    rooms = Set.of(pieces.filter_map(piece => piece.room))
    tear = Frozen.of(Tear { torn, moves: rooms.keys().map(room => Change.move(room)) })
    for piece in pieces { tears.get_or_insert(piece.ends_at, []).push(tear) }
  }

  tears
}

// `clashes` and `crossings` are the groups of X and of + in the merged map.
pub data Disputes {
  overlay: read Overlay,
  draft: read Draft,
  parties: Both<Party>,
  clashes: Groups,
  crossings: Groups,
}

pub fn Disputes.new(overlay: Overlay, draft: Draft) -> Disputes {
  Disputes {
    overlay,
    draft,
    parties: Both.by(side => Party(overlay, side)),
    clashes: Groups(draft.conflicts_where(reason => reason is :clash)),
    crossings: Groups(draft.conflicts_where(reason => reason is :crossing)),
  }
}

pub fn Disputes.inventory(self, side: Side) -> read Inventory { @parties.of(side).inventory }

// The tiles of the merged map that are settled when this one is named.
pub fn Disputes.settled_with(self, marked: Point) -> List<Point> {
  (@clashes.group_of(marked) else @crossings.group_of(marked)) else [marked]
}

// This person's changes that cause the conflict at a tile of the merged map.
pub fn Disputes.causes(self, side: Side, marked: Point) -> List<Change> {
  at = @draft.place_of(marked)
  reason = @draft.reason_at(marked) else return []
  match reason {
    :clash => @causes_of_clash(side, at, @clashes.numbers[marked])
    :deleted => @causes_of_deletion(side, at)
    :covered | :moved_apart => @causes_of_collision(side, at, reason)
    :split => @causes_of_split(side, at)
    :torn => @causes_of_tear(side, at)
    :gap => @causes_of_gap(side, at)
    :unclear => @causes_of_doubt(side, at)
    :crossing | :emptied => []
  }
}

// This person's part at a position, and the other's.
fn Disputes.parts(self, side: Side, at: Point) -> (Part, Part) {
  (@overlay.part_at(side, at), @overlay.part_at(side.other(), at))
}

// Whose rooms couldn't bring their tile here, for this reason.
fn Disputes.hindered_movers(self, at: Point, reason: Reason) -> List<Side> {
  Side.all.filter(mover => {
    (mine, other) = @parts(mover, at)
    travel.obstacle(@overlay.original.at(at), mine, other) == reason
  })
}

fn Disputes.came_from(self, mover: Side, at: Point) -> Point {
  @overlay.work(mover).routes.at(at).came_from else panic("a room arrived here")
}

// What was left where an unclear move began is part of that move, and would be in doubt anyway.
fn Disputes.causes_of_clash(self, side: Side, at: Point, group: Int) -> List<Change> {
  @clashing_tiles(side, at).map(tile => {
    route = @overlay.work(side).routes.at(tile)
    if route.is_unclear and route.came_from is none {
      Change.unclear_move
    } else {
      :clash(group, tile)
    }
  })
}

// Where this person drew their tile of an X. It may have been brought there by the other's room.
fn Disputes.clashing_tiles(self, side: Side, at: Point) -> List<Point> {
  movers = @hindered_movers(at, :clash)
  if movers.is_empty() { return [at] }
  movers.map(mover => {
    is_brought =
      mover != side and @overlay.part_at(mover, at).arrival?.fate is some(:left_in_place(_))
    if is_brought { @came_from(mover, at) } else { at }
  })
}

// A D is caused by deleted lines, by an erasure or by both.
fn Disputes.causes_of_deletion(self, side: Side, at: Point) -> List<Change> {
  (inventory, (mine, other)) = (@inventory(side), @parts(side, at))
  var found = List<Change>()
  if mine.action is :deleted
      or other.action is :deleted
      or not @hindered_movers(at, :deleted).is_empty() {
    found += @causes_of_collision(side, at, :deleted)
  }

  if travel.is_erased(mine) and inventory.move_to(at) is some(move) {
    found += [:move(move), :edits(move)]
  }

  if travel.is_erased(other) and inventory.erasure_at(@came_from(side.other(), at)) is some(index) {
    found.push(:erasure(index))
  }

  found
}

// Either a room couldn't bring its tile here, or the two people's changes meet in place.
fn Disputes.causes_of_collision(self, side: Side, at: Point, reason: Reason) -> List<Change> {
  movers = @hindered_movers(at, reason)
  if movers.is_empty() { return @inventory(side).changes_at(at) }
  movers.flat_map(mover => {
    if mover == side { @hindered_change(side, at, reason) } else { @hindrances(side, at, reason) }
  })
}

// A line that's deleted through both ends of a move only resizes the room, so then it's the mover's
// edit that's in conflict.
fn Disputes.hindered_change(self, mover: Side, at: Point, reason: Reason) -> List<Change> {
  (mine, other) = @parts(mover, at)
  is_edit = reason is :deleted and other.action is :deleted and mine.action.tile() is not none
  [if is_edit { :lone_tile(at) } else { as_move(@inventory(mover).move_to(at)) }]
}

// What this person did to the tile that the other's room was to bring here.
fn Disputes.hindrances(self, side: Side, at: Point, reason: Reason) -> List<Change> {
  (inventory, from) = (@inventory(side), @came_from(side.other(), at))
  match reason {
    :deleted => inventory.deletions_at(from) + inventory.deletions_at(at)
    :covered => [as_move(inventory.move_to(from))]
    :moved_apart if inventory.work().routes.at(from).went_to is none => [:unclear_move]
    else => [as_move(inventory.move_from(from))]
  }
}

fn as_move(index: Int?) -> Change { :move(index else panic("a route is part of a move")) }

// One person's change is stranded where the other's room was. A line of their own through it is in
// doubt as a whole, whatever they drew on it. So is one that both have, where the mover deleted it.
fn Disputes.causes_of_doubt(self, side: Side, at: Point) -> List<Change> {
  (mine, other) = @parts(side, at)
  if mine.is_unclear { return [:unclear_move] }
  var lines = @lines_of_ones_own(side, at)
  if lines.is_empty() and other.action is :deleted {
    lines = Direction.all.filter_map(direction => @inventory(side).line_at(direction, at))
  }

  if lines.is_empty() or mine.arrival is not none { @inventory(side).changes_at(at) } else { lines }
}

// One person's moves are cut here by the other's new lines.
fn Disputes.causes_of_split(self, side: Side, at: Point) -> List<Change> {
  moves = @cuts_at(side, at).map(((move, _)) => Change.move(move))
  moves + @cuts_at(side.other(), at)
    .filter_map(((_, direction)) => { @inventory(side).line_at(direction, at) })
}

// Each move of this person's that's cut here, and which of the two lines cuts it.
fn Disputes.cuts_at(self, mover: Side, at: Point) -> List<(Int, Direction)> {
  Party { inventory, cuts, .. } = @parties.of(mover)
  work = inventory.work()
  var found = List<(Int, Direction)>()
  for move in [inventory.move_from(at), inventory.move_to(at)].filter_map(end => end) {
    for direction in Direction.all {
      line = @overlay.canvas.line_at(direction, at)
      is_cut = match work.roles[move] {
        :room => direction.pick(cuts[move].0, cuts[move].1).has(direction.pick(at.x, at.y))
        :furniture => false
        :taken_out => work.targets[move].contains(at) and line.is_foreign_to(mover)
      }

      if is_cut { found.push((move, direction)) }
    }
  }

  found
}

fn Disputes.causes_of_tear(self, side: Side, at: Point) -> List<Change> {
  var found = List<Change>()
  if @parties.of(side).tears.get(at) is some(tears) { found += tears.map(tear => tear.torn) }
  if @parties.of(side.other()).tears.get(at) is some(tears) {
    for tear in tears { found.extend(tear.moves) }
  }

  found
}

// A gap is on one person's new line, between two tiles that the other's patch has joined.
fn Disputes.causes_of_gap(self, side: Side, at: Point) -> List<Change> {
  Party { inventory, partings, .. } = @parties.of(side)
  (first, last) = partings.tiles_around(at) else return @lines_of_ones_own(side, at)
  [first, last].filter_map(end => inventory.patch_at(end))
}

// The new lines through a position that only this person has.
fn Disputes.lines_of_ones_own(self, side: Side, at: Point) -> List<Change> {
  Direction.all
    .filter(direction => @overlay.canvas.line_at(direction, at).is_foreign_to(side.other()))
    .filter_map(direction => @inventory(side).line_at(direction, at))
}
