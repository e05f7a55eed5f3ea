// Decides which of the candidate blocks really moved.

import ./blocks { Block, Differences, Version }
import ./grid { Edge, Grid, Point, Rect }
import ./likeness
import ./openings
import ./rooms
import ./swaps
import ./tiles { Meaning }

// No two recognized blocks overlap at the same end. The `unclear` ones seem to have gone somewhere,
// but perhaps not to their targets.
pub data Moves { recognized: List<Block> = [], unclear: List<Block> = [] }

// There are three sources of moves. blocks.stet and openings.stet piece candidates together from
// the tiles that changed, swaps.stet widens those that traded places, and rooms.stet finds whole
// rooms by their shapes.
pub fn find(differences: Differences) -> Moves {
  candidates = openings.join(differences, differences.candidates())
    .sorted_by(block => -rank(differences, block))
  chooser = choose_with_whole_rooms(differences, candidates, rooms.moved_whole(differences))
  Moves { recognized: chooser.recognized, unclear: leftovers(chooser.differences, candidates) }
}

// A whole room's move comes before any other reading. But it may be part of a larger move, so it's
// only put first if it would otherwise be missed. That can break up a larger move that took another
// whole room along, so it can take several rounds. A room that's first isn't missed again.
fn choose_with_whole_rooms(
  differences: Differences,
  candidates: [Block],
  whole: [Block],
) -> Chooser {
  var first = List<Block>()
  loop {
    chooser = choose(copy differences, first, candidates)
    missed = whole.filter(room => chooser.misses(room))
    sure = beyond_doubt(differences, missed, whole, candidates)
    if sure.is_empty() { return chooser }
    first += sure
  }
}

// Recognizes the `first` moves, and then those of the candidates that are convincing.
fn choose(take differences: Differences, first: [Block], candidates: [Block]) -> Chooser {
  var chooser = Chooser { differences: unexplained(differences, first), recognized: first }

  // Each move that's recognized accounts for changes that may have cast doubt on another.
  loop {
    count = chooser.recognized.size
    for block in candidates { chooser.consider(block, candidates) }
    if chooser.recognized.size == count { break }
  }

  // Those that were pieced together may be just the contents of rooms that traded places.
  chosen = copy chooser.recognized
  for contents in chosen[first.size..] {
    if swaps.traded_room(chooser.differences, contents, chosen) is some(room) {
      chooser.widen(contents, room)
    }
  }

  chooser
}

// Those of the `missed` rooms that fit nowhere else, and aren't amid more changes than the `whole`
// rooms account for.
fn beyond_doubt(
  differences: Differences,
  missed: [Block],
  whole: [Block],
  candidates: [Block],
) -> List<Block> {
  if missed.is_empty() { return [] }
  rest = unexplained(copy differences, whole)
  missed.filter(room => {
    not likeness.has_rival(differences, room, candidates, whole.filter(other => other != room))
      and not likeness.is_amid_upheaval(rest, room)
  })
}

// Leaves out the unclear moves that no longer have evidence, now that the copy has been revised.
pub fn recheck(take differences: Differences, moves: Moves) -> Moves {
  Moves { ..moves, unclear: leftovers(unexplained(differences, moves.recognized), moves.unclear) }
}

// A room lands on bare ground, and leaves bare ground behind. That tells it from the space beside
// it, which can account for just as many tiles by moving the other way.
fn rank(differences: Differences, block: Block) -> Int {
  Differences { before, after, .. } = differences
  left_behind = before.counterparts(block.source, block.target())
  built_on = after.counterparts(block.target(), block.source)
  differences.evidence(block).gain()
    - clutter(after.map, left_behind)
    - clutter(before.map, built_on)
}

// How many of these tiles aren't of the commonest kind among them.
fn clutter(map: Grid<Meaning>, points: [Point]) -> Int {
  usual = tiles.commonest(points.map(at => map.at(at)))
  points.count(at => map.at(at) != usual)
}

// `differences` holds only the changes that the recognized moves haven't accounted for.
type Chooser { differences: Differences, recognized: List<Block> }

fn Chooser.consider(edit self, candidate: Block, candidates: [Block]) {
  if not @differences.evidence(candidate).is_enough() { return }
  block = @unclaimed_part(candidate) else return
  if likeness.is_convincing(@differences, block)
      and not likeness.has_rival(@differences, block, candidates, @recognized) {
    account_for(edit @differences, block)
    @recognized.push(block)
  }
}

// Puts a room in place of its contents, unless they're already in another, or it doesn't fit.
fn Chooser.widen(edit self, contents: Block, room: Block) {
  others = @recognized.filter(other => not room.carries(other))
  if @recognized.has(contents) and not room.collides_with_any(others) {
    @recognized = others + [room]
  }
}

// Whether a room's move was left out, or broken up. The space beside a room can look like a cave
// that moved the other way, but then the room's own move accounts for all that changed there.
fn Chooser.misses(self, room: Block) -> Bool {
  Differences { before, after, .. } = @differences
  if @recognized.any(block => block.carries(room)) { return false }
  room.collides_with_any(@recognized)
    or room.source.any(at => before.is_changed.at(at))
    or room.target().any(at => after.is_changed.at(at))
}

// Two rooms may share a wall, which goes with the one that was recognized first.
fn Chooser.unclaimed_part(self, block: Block) -> Block? {
  if not block.collides_with_any(@recognized) { return block }
  Edge.all
    .map(edge => Block { ..block, source: block.source.grown(edge, -1) })
    .first_where(part => not part.collides_with_any(@recognized))
}

// The candidates that still have evidence, leaving out those that others cover at both ends.
fn leftovers(differences: Differences, candidates: [Block]) -> List<Block> {
  var found = List<Block>()
  var is_source = differences.before.map.map(_ => false)
  var is_target = differences.after.map.map(_ => false)
  for block in candidates {
    is_new =
      block.source.any(at => not is_source.at(at)) or block.target().any(at => not is_target.at(at))
    if is_new and differences.evidence(block).is_enough() {
      is_source.fill(block.source, true)
      is_target.fill(block.target(), true)
      found.push(block)
    }
  }

  found
}

// The changes that are left once these moves are accounted for.
fn unexplained(take differences: Differences, moves: [Block]) -> Differences {
  for block in moves { account_for(edit differences, block) }
  differences
}

fn account_for(edit differences: Differences, block: Block) {
  left_behind = differences.before.counterparts(block.source, block.target())
  built_on = differences.after.counterparts(block.target(), block.source)
  account_for_end(edit differences.before, block.source, built_on)
  account_for_end(edit differences.after, block.target(), left_behind)
}

// `other_end` is accounted for too if it's nearly all ground, of a kind that's also around the
// block. Anything more may be another room that moved.
fn account_for_end(edit version: Version, end: Rect, other_end: [Point]) {
  version.is_changed.fill(end, false)
  usual = tiles.commonest(other_end.map(at => version.map.at(at)))
  is_ground = version.map.around(end).any(at => version.map.at(at) == usual)
  if is_ground and clutter(version.map, other_end) * 10 <= other_end.size {
    for at in other_end { version.is_changed.set(at, false) }
  }
}
