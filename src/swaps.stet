// When two rooms of the same shape trade places, their walls don't change, and only their contents
// seem to have moved. This widens such moves to the whole rooms.

import ./blocks { Block, Differences }
import ./grid { Edge, Rect }

// Those in `whole` are whole already.
pub fn widen(differences: Differences, recognized: [Block], whole: [Block]) -> List<Block> {
  var moves = copy recognized
  for block in recognized {
    if whole.has(block) { continue }
    if not moves.has(block) or not recognized.any(other => is_swap(differences, block, other)) {
      continue
    }

    room = whole_room(differences, block) else continue
    others = moves.filter(other => not room.carries(other))
    if not others.any(other => other.collides_with(room)) { moves = others + [room] }
  }

  moves
}

fn is_swap(differences: Differences, block: Block, other: Block) -> Bool {
  block != other and differences.lands_on(block, other) and differences.lands_on(other, block)
}

// Returns none unless there's a wall on every side, and both ends are the same as far as the walls.
fn whole_room(differences: Differences, contents: Block) -> Block? {
  var room = contents
  for edge in Edge.all {
    if not is_on_longer_wall(differences, contents, edge) {
      room = try reach_wall(differences, room, edge)
    }
  }

  room
}

fn reach_wall(differences: Differences, start: Block, edge: Edge) -> Block? {
  var block = start
  loop {
    block.source = block.source.grown(edge, 1)
    line = block.line_at(edge)
    if not differences.fits(block) or differences.evidence(line).mismatches > 0 { return none }
    if is_wall(differences, line.source) { return block }
  }
}

// The block already has part of a wall if, say, the rooms' doors are in different places.
fn is_on_longer_wall(differences: Differences, block: Block, edge: Edge) -> Bool {
  line = block.source.line_at(edge)
  ends: [Edge; 2] = if edge is :left | :right { [:top, :bottom] } else { [:left, :right] }
  is_wall(differences, line) and ends.any(end => {
    beyond = line.grown(end, 1).line_at(end)
    differences.before.map.bounds().encloses(beyond) and is_wall(differences, beyond)
  })
}

// A wall may have doorways, but is at least half solid.
fn is_wall(differences: Differences, line: Rect) -> Bool {
  var solid = 0
  line.each_point(at => if differences.before.map.at(at) != differences.backdrop { solid += 1 })
  solid * 2 >= line.area()
}
