// Finds the whole rooms that left their places, and stand unchanged at just one other.
//
// blocks.stet grows a move from the tiles that changed, so it loses a room's shape where the room
// stands on a similar one's place. This starts from the shape.

import ./blocks { Block, Differences, Version, least_evidence }
import ./grid { Rect }
import ./grounds
import ./shapes { Look }
import ./tiles { Meaning }

// No two of them collide.
pub fn moved_whole(differences: Differences) -> List<Block> {
  likely_grounds = grounds.likely_grounds(differences.before.map)
  sources = changed_rooms(differences.before, likely_grounds)
  if sources.is_empty() { return [] }
  targets = changed_rooms(differences.after, likely_grounds)
  var matches = List<Block>()
  for look, places in sources {
    [source] = places else continue
    some([target]) = targets.get(look) else continue
    block = Block { source, offset: target.corner().minus(source.corner()) }
    if differences.evidence(block).mismatches == 0 { matches.push(block) }
  }

  // What's inside a room goes with that room.
  var found = List<Block>()
  for block in matches.sorted_by(block => -block.source.area()) {
    if block.collides_with_any(found) { continue }
    if differences.evidence(block).is_enough()
        or matches.any(other => changes_places_with(differences, block, other)) {
      found.push(block)
    }
  }

  found
}

// Floor that's covered or cleared at just one end is usually no sign of a move, as when a room is
// copied and then furnished. But it is where another room came or went. So are that room's walls,
// if it's another size.
fn changes_places_with(differences: Differences, block: Block, other: Block) -> Bool {
  Differences { before, after, .. } = differences
  is_resized = other.source.size() != block.source.size()
  not other.collides_with(block)
    and (is_resized or (has_changed(before, block.source) and has_changed(after, block.target())))
    and (differences.lands_on(block, other) or differences.lands_on(other, block))
}

fn has_changed(version: Version, area: Rect) -> Bool {
  var count = 0
  area.any(at => {
    if version.map.contains(at) and version.is_changed.at(at) { count += 1 }
    count >= least_evidence
  })
}

// The rooms that have changes in or right around them. So a twin that stayed put isn't among them.
fn changed_rooms(version: Version, likely_grounds: Set<Meaning>) -> Map<Look, List<Rect>> {
  var rooms = Map<Look, List<Rect>>()
  for place in shapes.rooms_in(version.map, likely_grounds) {
    if not has_changed(version, place.widened(1)) { continue }
    look = shapes.look_of(version.map, place) else continue
    rooms.get_or_insert(look, []).push(place)
  }

  rooms
}
