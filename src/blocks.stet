// Looks for blocks of tiles that vanished from one place and appeared at another. These are only
// candidates, and moves.stet chooses among them.

import ./align { Alignment, Maps }
import ./grid { Edge, Grid, Point, Rect }
import ./grounds
import ./tiles { Meaning }

// `source` is in the original, and `offset` takes it to its place in the copy.
pub data Block { source: Rect, offset: Point }

pub fn Block.target(self) -> Rect { @source.shifted(@offset) }

pub fn Block.line_at(self, edge: Edge) -> Block { Block { ..self, source: @source.line_at(edge) } }

// Whether they overlap at the same end, so that they can't both have happened.
pub fn Block.collides_with(self, other: Block) -> Bool {
  @source.overlaps(other.source) or @target().overlaps(other.target())
}

pub fn Block.collides_with_any(self, others: [Block]) -> Bool {
  others.any(other => @collides_with(other))
}

// Whether the other block went along as part of this one.
pub fn Block.carries(self, other: Block) -> Bool {
  @offset == other.offset and @source.encloses(other.source)
}

// One of two aligned maps. `columns` and `rows` say where its lines are in the other.
pub data Version {
  map: Grid<Meaning>,
  is_changed: Grid<Bool>,
  columns: List<Int?>,
  rows: List<Int?>,
}

// A tile on a line that `other` lacks is no change if it only stretches what's on both sides.
fn Version.new(map: Grid<Meaning>, other: Grid<Meaning>, columns: [Int?], rows: [Int?]) -> Version {
  is_changed = Grid.filled_by(map.width, map.height, at => {
    if (columns[at.x], rows[at.y]) is (some(x), some(y)) {
      return map.at(at) != other.at(Point { x, y })
    }

    across = if columns[at.x] is none { Point { x: 1, y: 0 } } else { Point { x: 0, y: 1 } }
    [at.minus(across), at.plus(across)].any(
      near => map.contains(near) and map.at(near) != map.at(at)
    )
  })

  Version { map, is_changed, columns, rows }
}

// Where a position is in the other map.
pub fn Version.counterpart(self, at: Point) -> Point? {
  Point { x: try @columns[at.x], y: try @rows[at.y] }
}

// Where one end of a block lies in the other map, leaving out what the other end covers there.
pub fn Version.counterparts(self, end: Rect, other_end: Rect) -> List<Point> {
  var points = List<Point>()
  end.each_point(at => {
    if @counterpart(at) is some(point) and not other_end.contains(point) { points.push(point) }
  })

  points
}

// grounds.stet says what the `backdrop` is.
pub data Differences { before: Version, after: Version, backdrop: Meaning? }

pub fn Differences.new(maps: Maps, alignment: Alignment) -> Differences {
  Alignment { rows, columns } = alignment
  before = Version(maps.before, maps.after, columns.forward(), rows.forward())
  after = Version(maps.after, maps.before, columns.backward(), rows.backward())
  Differences { before, after, backdrop: grounds.backdrop(before, after) }
}

// How well a move would account for the differences. Only tiles that are the same at both ends
// count as `vanished` or `appeared`.
pub data Evidence { vanished: Int = 0, appeared: Int = 0, mismatches: Int = 0 }

const mismatch_penalty = 3

pub fn Evidence.gain(self) -> Int { @vanished + @appeared - mismatch_penalty * @mismatches }

// A move has to account for this many tiles at each end, or it could well be chance.
pub const least_evidence = 3

pub fn Evidence.is_enough(self) -> Bool {
  min(@vanished, @appeared) >= least_evidence and @gain() > 0
}

pub fn Differences.fits(self, block: Block) -> Bool {
  @before.map.bounds().encloses(block.source) and @after.map.bounds().encloses(block.target())
}

// Whether some of a block's new place is where the other one was.
pub fn Differences.lands_on(self, block: Block, other: Block) -> Bool {
  block.target().any(at => @after.counterpart(at) is some(point) and other.source.contains(point))
}

pub fn Differences.evidence(self, block: Block) -> Evidence {
  var evidence = Evidence {}
  block.source.each_point(from => {
    to = from.plus(block.offset)
    if @before.map.at(from) != @after.map.at(to) {
      evidence.mismatches += 1
      return
    }

    has_vanished = @before.is_changed.at(from)
    has_appeared = @after.is_changed.at(to)

    // Any room that's built or cleared nearby makes the backdrop seem to move, but at only one end.
    if has_vanished != has_appeared and @before.map.at(from) == @backdrop { return }
    if has_vanished { evidence.vanished += 1 }
    if has_appeared { evidence.appeared += 1 }
  })

  evidence
}

// A search starts from a square that's the same at both ends. Large squares are rarer, so they
// still work among many changes. Small ones still fit in a little room that was edited as it moved.
const seed_sizes = [3, 2]

// How many starts of each size to try from squares that aren't unique. It only runs out if changes
// repeat on a huge scale, and then the commonest squares are left out.
const max_repeated_seeds = 100_000

pub fn Differences.candidates(self) -> List<Block> {
  var found = Set<Block>(), searched = Map<Point, List<Rect>>()
  for seed in seed_sizes.flat_map(size => @seeds(size)) {
    edit done = searched.get_or_insert(seed.offset, [])
    if done.any(rect => rect.encloses(seed.source)) { continue }
    (reach, outlined) = @outline(seed)
    done.push(reach)
    if outlined is some(block) and @is_candidate(block) { found.add(block) }
  }

  found.keys()
}

// Returns how far a seed grew, and the part of that which moved.
fn Differences.outline(self, seed: Block) -> (Rect, Block?) {
  grown = @grow(seed, none)
  trimmed = @trim(grown) else return (grown.source, none)

  // Ground seems to move too, if a room landed on it at one end and another left it at the other.
  // What's ground is only known from a whole block, so one that crossed much of it is grown again.
  ground = grounds.open_ground(self, trimmed)
  if not @spans(trimmed.source, ground) { return (grown.source, @without_ground(trimmed, ground)) }
  regrown = @grow(seed, ground)
  smaller = @trim(regrown) else return (regrown.source, none)
  (regrown.source, @without_ground(smaller, ground))
}

// Whether a band of ground that's wider than a doorway runs right across this part of the original.
fn Differences.spans(self, area: Rect, ground: Meaning?) -> Bool {
  for left in area.left..area.right - widest_doorway {
    if @is_all(Rect { ..area, left, right: left + widest_doorway + 1 }, ground) { return true }
  }

  for top in area.top..area.bottom - widest_doorway {
    if @is_all(Rect { ..area, top, bottom: top + widest_doorway + 1 }, ground) { return true }
  }

  false
}

fn Differences.is_all(self, area: Rect, ground: Meaning?) -> Bool {
  not area.any(at => @before.map.at(at) != ground)
}

fn Differences.seeds(self, size: Int) -> List<Block> {
  targets = changed_squares(@after, size)
  var groups = changed_squares(@before, size)
    .filter_map((pattern, sources) => { (copy sources, copy try targets.get(pattern)) })

  groups.sort_by_int(((sources, places)) => sources.size * places.size)
  var seeds = List<Block>(), repeats = 0
  for (sources, places) in groups {
    repeats += sources.size * places.size - 1
    if repeats > max_repeated_seeds { break }
    for source in sources {
      for place in places {
        seeds.push(Block { source: Rect.square(source, size), offset: place.minus(source) })
      }
    }
  }

  seeds
}

type Pattern = [Meaning; 9]

// The corners of the squares that hold a change and more than one kind of tile, by their pattern.
fn changed_squares(version: Version, size: Int) -> Map<Pattern, List<Point>> {
  Version { map, is_changed, .. } = version
  var squares = Map<Pattern, List<Point>>()
  corners = map.bounds().grown(:right, 1 - size).grown(:bottom, 1 - size)
  corners.each_point(corner => {
    square = Rect.square(corner, size)
    if not square.any(at => is_changed.at(at)) or map.is_uniform(square) { return }
    var pattern: Pattern = [0; 9]
    for i in 0..size * size {
      pattern[i] = map.at(corner.plus(Point { x: i % size, y: i / size }))
    }

    squares.get_or_insert(pattern, []).push(corner)
  })

  squares
}

// Growth can cross a doorway this wide, or a stretch that loses this much, to reach more evidence.
pub const widest_doorway = 2
const max_loss = 2 * mismatch_penalty

fn Differences.grow(self, seed: Block, ground: Meaning?) -> Block {
  var block = seed
  loop {
    start = block
    for edge in Edge.all { block = @grow_at(block, edge, ground) }
    if block == start { return block }
  }
}

// Moves one edge out to where the block gains most.
fn Differences.grow_at(self, block: Block, edge: Edge, ground: Meaning?) -> Block {
  var best = block, reach = block, gain_over_best = 0, bare_lines = 0

  // A seed may already reach into the doorway.
  var inner = block
  while inner.source.area() > 0
      and bare_lines <= widest_doorway
      and @is_bare(inner.line_at(edge), ground) {
    inner.source = inner.source.grown(edge, -1)
    bare_lines += 1
  }

  while bare_lines <= widest_doorway and gain_over_best >= -max_loss {
    reach.source = reach.source.grown(edge, 1)
    if not @fits(reach) { break }
    line = reach.line_at(edge)
    bare_lines = if @is_bare(line, ground) { bare_lines + 1 } else { 0 }
    gain_over_best += @evidence(line).gain()
    if gain_over_best > 0 { (best, gain_over_best) = (reach, 0) }
  }

  best
}

fn Differences.is_bare(self, line: Block, ground: Meaning?) -> Bool {
  @is_all(line.source, ground)
    or (@before.map.is_uniform(line.source) and @evidence(line).gain() <= 0)
}

// Drops outer lines that aren't part of what moved.
fn Differences.trim(self, grown: Block) -> Block? {
  shrink(grown, (block, edge) => @has_margin(block, edge))
}

fn Differences.without_ground(self, trimmed: Block, ground: Meaning?) -> Block? {
  shrink(trimmed, (block, edge) => not @carries_more_than(ground, block.line_at(edge)))
}

// Returns none if that leaves a mere line, which is no room.
fn shrink(start: Block, is_spare: fn(Block, Edge) -> Bool) -> Block? {
  var block = start
  while Edge.all.first_where(edge => is_spare(block, edge)) is some(edge) {
    block.source = block.source.grown(edge, -1)
    if min(block.source.width(), block.source.height()) < 2 { return none }
  }

  block
}

// Bare ground can seem to have moved, just because one of its ends was built on or cleared. It's
// told from a room's edge by going on beyond the block.
fn Differences.has_margin(self, block: Block, edge: Edge) -> Bool {
  line = block.line_at(edge)
  evidence = @evidence(line)
  if evidence.gain() <= 0 { return true }
  min(evidence.vanished, evidence.appeared) == 0
    and (goes_on(@before.map, line.source, edge) or goes_on(@after.map, line.target(), edge))
}

fn goes_on(map: Grid<Meaning>, line: Rect, edge: Edge) -> Bool {
  beyond = line.grown(edge, 1).line_at(edge)
  step = beyond.corner().minus(line.corner())
  map.bounds().encloses(beyond) and not line.any(at => map.at(at) != map.at(at.plus(step)))
}

// When a room moves one way, a patch of bare ground seems to move the other way.
fn Differences.is_candidate(self, block: Block) -> Bool {
  @evidence(block).is_enough() and @carries_more_than(grounds.ground(self, block), block)
}

// Whether some tile that isn't ground is the same at both ends.
fn Differences.carries_more_than(self, ground: Meaning?, block: Block) -> Bool {
  block.source.any(at => {
    @before.map.at(at) != ground and @before.map.at(at) == @after.map.at(at.plus(block.offset))
  })
}
