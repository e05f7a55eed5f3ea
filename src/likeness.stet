// Tells a block that moved from a chance likeness between two places.

import ./blocks { Block, Differences, Version }
import ./grid { Rect }
import ./grounds
import ./tiles { Meaning }

const least_margin = 6
const loose_end_penalty = 3

// Changes right next to a block suggest that it's a chance likeness within some larger change.
pub fn is_convincing(differences: Differences, block: Block) -> Bool {
  ground = grounds.ground(differences, block)
  loose_ends = count_loose_ends(differences.before, block.source, ground)
    + count_loose_ends(differences.after, block.target(), ground)
  differences.evidence(block).gain() - loose_end_penalty * loose_ends >= least_margin
    and not is_amid_upheaval(differences, block)
}

const neighborhood = 3

// Where a whole area was redrawn, some of its pieces are bound to match by chance.
pub fn is_amid_upheaval(differences: Differences, block: Block) -> Bool {
  Differences { before, after, .. } = differences
  nearby = changes_near(before, block.source, block.target())
    + changes_near(after, block.target(), block.source)
  nearby.count(is_changed => is_changed) * 3 > nearby.size
}

// Whether each tile near one end has changed, leaving out those under the other end.
fn changes_near(version: Version, end: Rect, other_end: Rect) -> List<Bool> {
  var found = List<Bool>()
  end.widened(neighborhood).each_point(at => {
    if end.contains(at) or not version.map.contains(at) { return }
    if version.counterpart(at) is some(point) and other_end.contains(point) { return }
    found.push(version.is_changed.at(at))
  })

  found
}

fn count_loose_ends(version: Version, end: Rect, ground: Meaning?) -> Int {
  version.map.around(end).count(at => version.is_changed.at(at) and version.map.at(at) != ground)
}

// Whether one of the candidates is as good a reading, and collides with no move that's `taken`.
pub fn has_rival(
  differences: Differences,
  block: Block,
  candidates: [Block],
  taken: [Block],
) -> Bool {
  candidates.any(rival => fits_as_well(differences, block, rival, taken))
}

// Whether the block could just as well have gone where the rival went, or come from where it came.
fn fits_as_well(differences: Differences, block: Block, rival: Block, taken: [Block]) -> Bool {
  if rival.offset == block.offset or rival.source.area() * 2 < block.source.area() { return false }
  same_source = Block { source: block.source, offset: rival.offset }
  same_target = Block {
    source: block.source.shifted(block.offset.minus(rival.offset)),
    offset: rival.offset,
  }

  (rival.source.overlaps(block.source) and is_alternative(differences, block, same_source, taken))
    or (rival.target().overlaps(block.target())
      and is_alternative(differences, block, same_target, taken))
}

fn is_alternative(differences: Differences, block: Block, other: Block, taken: [Block]) -> Bool {
  if not differences.fits(other) or other.collides_with_any(taken) { return false }
  evidence = differences.evidence(other)
  if not evidence.is_enough() or evidence.mismatches > differences.evidence(block).mismatches {
    return false
  }

  // A patch of one kind of tile fits anywhere inside a larger one, so its outline has to fit too.
  not differences.before.map.is_uniform(block.source) or is_convincing(differences, other)
}
