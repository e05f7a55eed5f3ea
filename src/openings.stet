// A room with wide openings on opposite sides is found in pieces, since the ground between them
// shows no sign of having moved. This joins them up again.

import ./blocks { Block, Differences, widest_doorway }
import ./grid { Edge, Point, Rect }
import ./grounds
import ./tiles

// Replaces the pieces that went the same way, span the same lines and are open toward each other.
pub fn join(differences: Differences, candidates: [Block]) -> List<Block> {
  join_toward(differences, join_toward(differences, candidates, :right), :bottom)
}

// `edge` is the right or the bottom.
fn join_toward(differences: Differences, candidates: [Block], edge: Edge) -> List<Block> {
  var rooms = Map<Block, Block>()
  for _, abreast in candidates.group_by(block => (block.offset, span(block.source, edge))) {
    pieces = abreast.sorted_by(block => (block.source.left, block.source.top))
    for nth, first in pieces {
      if rooms.has(first) { continue }
      var room = first
      for piece in pieces[nth + 1..] {
        if mouth(differences, room, edge) is none { break }
        room = joined(differences, room, piece, edge) else room
      }

      if room == first { continue }
      for piece in pieces {
        if room.source.encloses(piece.source) { rooms[piece] = room }
      }
    }
  }

  Set.of(candidates.map(block => rooms.get(block) else block)).keys()
}

fn span(area: Rect, edge: Edge) -> (Int, Int) {
  if edge is :right { (area.top, area.bottom) } else { (area.left, area.right) }
}

// It's none if much stayed put between the pieces, as another room would.
fn joined(differences: Differences, one: Block, other: Block, edge: Edge) -> Block? {
  if one.source.overlaps(other.source) { return none }
  mouths = (try mouth(differences, one, edge)) + (try mouth(differences, other, edge.opposite()))

  // An item that fills one mouth looks like a door. Only two doors close the way.
  ground = grounds.ground(differences, one)
  if not mouths.any(at => differences.before.map.at(at) == ground) { return none }

  room = Block { ..one, source: one.source.joined(other.source) }
  gain = differences.evidence(room).gain()
  if [one, other].all(piece => gain > differences.evidence(piece).gain()) { room } else { none }
}

// Where a piece is open toward an edge. It's none if it has a wall there, even one with a doorway.
fn mouth(differences: Differences, block: Block, edge: Edge) -> List<Point>? {
  (piece, ground) = (block.source, grounds.ground(differences, block))
  map = differences.before.map
  wall = try tiles.commonest(piece.points().map(at => map.at(at)).filter(tile => tile != ground))
  var line = piece.line_at(edge)

  // It may be just a corner, or have walls only along its other edges.
  if not piece.widened(-1).grown(edge, 1).any(at => map.at(at) == wall) { return line.points() }

  // Otherwise it's the first opening between two walls that can be seen from that side.
  var in_sight = List.filled_by(line.area(), nth => nth)
  while piece.encloses(line) {
    points = line.points()
    in_sight.retain(nth => map.at(points[nth]) != wall)
    if points.find_where(at => map.at(at) == wall) is some(first)
        and points.find_last_where(at => map.at(at) == wall) is some(last) {
      opening = in_sight.filter(nth => first < nth < last).map(nth => points[nth])
      if opening.size > widest_doorway or opening.size * 2 >= max(last - first, 1) {
        return opening
      }

      if not opening.is_empty() { return none }
    }

    line = line.grown(edge.opposite(), 1).line_at(edge.opposite())
  }

  none
}
