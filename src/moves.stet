// Decides which of the candidate blocks really moved.

import ./blocks { Block, Differences, Version }
import ./grid { Edge, Grid, Point, Rect }
import ./openings
import ./rooms
import ./swaps
import ./tiles { Meaning }

// No two recognized blocks overlap at the same end. The `unclear` ones seem to have gone somewhere,
// but perhaps not to their targets.
pub data Moves { recognized: List<Block> = [], unclear: List<Block> = [] }

pub fn find(differences: Differences) -> Moves {
  candidates = openings.join(differences, differences.candidates())
    .sorted_by(block => -rank(differences, block))
  whole = rooms.moved_whole(differences)

  // A whole room's move comes before any other reading. But it's only put first if it would be
  // missed, since it may be part of a larger move.
  var first = List<Block>()
  loop {
    chooser = choose(copy differences, first, candidates)
    missed =
      beyond_doubt(differences, whole.filter(room => chooser.misses(room)), whole, candidates)
    if missed.is_empty() {
      return Moves { recognized: chooser.recognized, unclear: chooser.leftovers(candidates) }
    }

    first += missed
  }
}

// Recognizes the `first` moves, and then those of the candidates that are convincing.
fn choose(take differences: Differences, first: [Block], candidates: [Block]) -> Chooser {
  var chooser = Chooser { differences, recognized: [] }
  for block in first { chooser.recognize(block) }

  // Each move that's recognized accounts for changes that may have cast doubt on another.
  loop {
    count = chooser.recognized.size
    for block in candidates { chooser.consider(block, candidates) }
    if chooser.recognized.size == count { break }
  }

  chooser.recognized = swaps.widen(chooser.differences, chooser.recognized, first)
  chooser
}

// Whether a room's move was left out, or broken up. The space beside a room can look like a cave
// that moved the other way, but then the room's own move accounts for all that changed there.
fn Chooser.misses(self, room: Block) -> Bool {
  Differences { before, after, .. } = @differences
  if @recognized.any(block => block.carries(room)) { return false }
  not @is_unclaimed(room)
    or room.source.any(at => before.is_changed.at(at))
    or room.target().any(at => after.is_changed.at(at))
}

// Those of the `missed` rooms that fit nowhere else, and aren't amid more changes than the `whole`
// rooms account for.
fn beyond_doubt(
  differences: Differences,
  missed: [Block],
  whole: [Block],
  candidates: [Block],
) -> List<Block> {
  if missed.is_empty() { return [] }
  var chooser = Chooser { differences, recognized: [] }
  unrivaled = missed.filter(room => {
    chooser.recognized = whole.filter(other => other != room)
    not candidates.any(rival => chooser.fits_as_well(room, rival))
  })

  for room in whole { chooser.recognize(room) }
  unrivaled.filter(room => not chooser.is_amid_upheaval(room))
}

// Leaves out the unclear moves that no longer have evidence, now that the copy has been revised.
pub fn recheck(take differences: Differences, moves: Moves) -> Moves {
  var chooser = Chooser { differences, recognized: [] }
  for block in moves.recognized { chooser.recognize(block) }
  Moves { ..moves, unclear: chooser.leftovers(moves.unclear) }
}

// A room lands on bare ground, and leaves bare ground behind. That tells it from the space beside
// it, which can account for just as many tiles by moving the other way.
fn rank(differences: Differences, block: Block) -> Int {
  Differences { before, after, .. } = differences
  left_behind = before.counterparts(block.source, block.target())
  built_on = after.counterparts(block.target(), block.source)
  differences.evidence(block).gain()
    - clutter(after.map, left_behind)
    - clutter(before.map, built_on)
}

// How many of these tiles aren't of the commonest kind among them.
fn clutter(map: Grid<Meaning>, points: [Point]) -> Int {
  usual = tiles.commonest(points.map(at => map.at(at)))
  points.count(at => map.at(at) != usual)
}

// `differences` holds only the changes that the recognized moves haven't accounted for.
type Chooser { differences: Differences, recognized: List<Block> }

fn Chooser.consider(edit self, candidate: Block, candidates: [Block]) {
  if not @differences.evidence(candidate).is_enough() { return }
  block = @unclaimed_part(candidate) else return
  if @is_convincing(block) and not candidates.any(rival => @fits_as_well(block, rival)) {
    @recognize(block)
  }
}

// The candidates that still have evidence, leaving out those that others cover at both ends.
fn Chooser.leftovers(self, candidates: [Block]) -> List<Block> {
  var found = List<Block>()
  var is_source = @differences.before.map.map(_ => false)
  var is_target = @differences.after.map.map(_ => false)
  for block in candidates {
    is_new =
      block.source.any(at => not is_source.at(at)) or block.target().any(at => not is_target.at(at))
    if is_new and @differences.evidence(block).is_enough() {
      is_source.fill(block.source, true)
      is_target.fill(block.target(), true)
      found.push(block)
    }
  }

  found
}

fn Chooser.is_unclaimed(self, block: Block) -> Bool {
  not @recognized.any(other => other.collides_with(block))
}

// Two rooms may share a wall, which goes with the one that was recognized first.
fn Chooser.unclaimed_part(self, block: Block) -> Block? {
  if @is_unclaimed(block) { return block }
  Edge.all
    .map(edge => Block { ..block, source: block.source.grown(edge, -1) })
    .first_where(part => @is_unclaimed(part))
}

const least_margin = 6
const loose_end_penalty = 3

// Changes right next to a block suggest that it's a chance likeness within some larger change.
fn Chooser.is_convincing(self, block: Block) -> Bool {
  ground = @differences.ground(block)
  loose_ends = count_loose_ends(@differences.before, block.source, ground)
    + count_loose_ends(@differences.after, block.target(), ground)
  @differences.evidence(block).gain() - loose_end_penalty * loose_ends >= least_margin
    and not @is_amid_upheaval(block)
}

const neighborhood = 3

// Where a whole area was redrawn, some of its pieces are bound to match by chance.
fn Chooser.is_amid_upheaval(self, block: Block) -> Bool {
  Differences { before, after, .. } = @differences
  nearby = changes_near(before, block.source, block.target())
    + changes_near(after, block.target(), block.source)
  nearby.count(is_changed => is_changed) * 3 > nearby.size
}

// Whether each tile near one end has changed, leaving out those under the other end.
fn changes_near(version: Version, end: Rect, other_end: Rect) -> List<Bool> {
  var found = List<Bool>()
  end.widened(neighborhood).each_point(at => {
    if end.contains(at) or not version.map.contains(at) { return }
    if version.counterpart(at) is some(point) and other_end.contains(point) { return }
    found.push(version.is_changed.at(at))
  })

  found
}

fn count_loose_ends(version: Version, end: Rect, ground: Meaning?) -> Int {
  version.map.around(end).count(at => version.is_changed.at(at) and version.map.at(at) != ground)
}

// Whether the block could just as well have gone where the rival went, or come from where it came.
fn Chooser.fits_as_well(self, block: Block, rival: Block) -> Bool {
  if rival.offset == block.offset or rival.source.area() * 2 < block.source.area() { return false }
  same_source = Block { source: block.source, offset: rival.offset }
  same_target = Block {
    source: block.source.shifted(block.offset.minus(rival.offset)),
    offset: rival.offset,
  }

  (rival.source.overlaps(block.source) and @is_alternative(block, same_source))
    or (rival.target().overlaps(block.target()) and @is_alternative(block, same_target))
}

fn Chooser.is_alternative(self, block: Block, other: Block) -> Bool {
  if not @differences.fits(other) or not @is_unclaimed(other) { return false }
  evidence = @differences.evidence(other)
  if not evidence.is_enough() or evidence.mismatches > @differences.evidence(block).mismatches {
    return false
  }

  // A patch of one kind of tile fits anywhere inside a larger one, so its outline has to fit too.
  not @differences.before.map.is_uniform(block.source) or @is_convincing(other)
}

fn Chooser.recognize(edit self, block: Block) {
  left_behind = @differences.before.counterparts(block.source, block.target())
  built_on = @differences.after.counterparts(block.target(), block.source)
  account_for(edit @differences.before, block.source, built_on)
  account_for(edit @differences.after, block.target(), left_behind)
  @recognized.push(block)
}

// `other_end` is accounted for too if it's nearly all ground, of a kind that's also around the
// block. Anything more may be another room that moved.
fn account_for(edit version: Version, end: Rect, other_end: [Point]) {
  version.is_changed.fill(end, false)
  usual = tiles.commonest(other_end.map(at => version.map.at(at)))
  is_ground = version.map.around(end).any(at => version.map.at(at) == usual)
  if is_ground and clutter(version.map, other_end) * 10 <= other_end.size {
    for at in other_end { version.is_changed.set(at, false) }
  }
}
