// When two rooms of the same shape trade places, their walls don't change, and only their contents
// seem to have moved. This finds the room around such contents.
//
// rooms.stet finds a trade only if each room has an outline of its own and arrives unchanged. So
// this is for the rest: a room that its mover also edited, one whose walls are shared or go on
// beyond it, and one whose look isn't unique.

import ./blocks { Block, Differences }
import ./grid { Edge, Rect }

// The whole room's move, if these contents traded places with one of the other `moves`.
pub fn traded_room(differences: Differences, contents: Block, moves: [Block]) -> Block? {
  if not moves.any(other => is_swap(differences, contents, other)) { return none }
  whole_room(differences, contents)
}

fn is_swap(differences: Differences, block: Block, other: Block) -> Bool {
  block != other and differences.lands_on(block, other) and differences.lands_on(other, block)
}

// Returns none unless there's a wall on every side, and both ends are the same as far as the walls.
fn whole_room(differences: Differences, contents: Block) -> Block? {
  var room = contents
  for edge in Edge.all {
    if not is_on_longer_wall(differences, contents, edge) {
      room = try reach_wall(differences, room, edge)
    }
  }

  room
}

fn reach_wall(differences: Differences, start: Block, edge: Edge) -> Block? {
  var block = start
  loop {
    block.source = block.source.grown(edge, 1)
    line = block.line_at(edge)
    if not differences.fits(block) or differences.evidence(line).mismatches > 0 { return none }
    if is_wall(differences, line.source) { return block }
  }
}

// The block already has part of a wall if, say, the rooms' doors are in different places.
fn is_on_longer_wall(differences: Differences, block: Block, edge: Edge) -> Bool {
  line = block.source.line_at(edge)
  ends: [Edge; 2] = if edge is :left | :right { [:top, :bottom] } else { [:left, :right] }
  is_wall(differences, line) and ends.any(end => {
    beyond = line.grown(end, 1).line_at(end)
    differences.before.map.bounds().encloses(beyond) and is_wall(differences, beyond)
  })
}

// A wall may have doorways, but is at least half solid.
fn is_wall(differences: Differences, line: Rect) -> Bool {
  var solid = 0
  line.each_point(at => if differences.before.map.at(at) != differences.backdrop { solid += 1 })
  solid * 2 >= line.area()
}
