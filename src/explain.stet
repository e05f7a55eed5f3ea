// Finds the simplest explanation of how a copy came from the original: which lines were inserted
// and deleted, and which blocks moved.
//
// Each can pass for the other. A moved room can drag the alignment with it, and an inserted column
// makes every room beyond it seem to have moved. So several explanations are priced.

import ./align { Alignment, Cost, Freedom, Maps }
import ./blocks { Differences }
import ./grid { Grid, Rect }
import ./moves { Moves }
import ./pairing
import ./tiles { Meaning }

pub data Explanation { alignment: Alignment, moves: Moves }

pub spec fn Explanation.finds_nothing(self) -> Bool {
  @alignment.rows.is_identity()
    and @alignment.columns.is_identity()
    and @moves.recognized.is_empty()
    and @moves.unclear.is_empty()
}

// An explanation, and the maps with its moved blocks taken out.
data Attempt { explanation: Explanation, rest: Maps, cost: Cost }

// Moving a room is less effort than shifting it by inserting one line and deleting another. But if
// over a third of the map shifted, lines are the likelier cause.
const move_effort = 5
const huge_move_effort = 15

pub fn explain(before: Grid<Meaning>, after: Grid<Meaning>) -> Explanation {
  claim if before.is_like(after, (one, other) => one == other) { result.finds_nothing() }

  proof before.equals(after)
  if before == after {
    return Explanation { alignment: in_place(before, after), moves: Moves {} }
  }

  search(Maps(before, after))
}

// An explanation without the doubts that have no evidence left, now that its lines were placed
// again or some of the copy was given up.
pub fn recheck(before: Grid<Meaning>, after: Grid<Meaning>, found: Explanation) -> Explanation {
  if found.moves.unclear.is_empty() { return found }
  differences = Differences(Maps(before, after), found.alignment)
  Explanation { ..found, moves: moves.recheck(differences, found.moves) }
}

fn in_place(before: Grid<Meaning>, after: Grid<Meaning>) -> Alignment {
  Alignment {
    rows: pairing.in_place(before.height, after.height),
    columns: pairing.in_place(before.width, after.width),
  }
}

fn search(maps: Maps) -> Explanation {
  var attempts = Map<Alignment, Attempt>()
  try_alignments(maps, [in_place(maps.before, maps.after)] + alignments(maps), edit attempts)

  // With the moved rooms out of the way, the lines that stayed may be paired better.
  rests = attempts.values().filter(attempt => attempt.rest != maps).map(attempt => attempt.rest)
  for rest in Set.of(rests) { try_alignments(maps, alignments(rest), edit attempts) }

  best = attempts.values()
      .min_by(attempt => (attempt.cost, attempt.explanation.moves.recognized.size))
    else panic("there's always an attempt")
  best.explanation
}

fn alignments(maps: Maps) -> List<Alignment> {
  Freedom.all.map(freedom => align.align(maps, freedom))
}

fn try_alignments(maps: Maps, candidates: [Alignment], edit attempts: Map<Alignment, Attempt>) {
  for alignment in candidates {
    if not attempts.has(alignment) { attempts[alignment] = attempt_with(maps, alignment) }
  }
}

fn attempt_with(maps: Maps, alignment: Alignment) -> Attempt {
  differences = Differences(maps, alignment)
  first = attempt_from(maps, alignment, differences)
  if differences.backdrop == maps.background { return first }

  // When a cave is nudged, its own floor can pass for the backdrop, and so seem not to have moved.
  second = attempt_from(maps, alignment, Differences { ..differences, backdrop: maps.background })
  has_nudge = second.explanation.moves.recognized.any(block => differences.lands_on(block, block))
  if has_nudge and second.cost < first.cost { second } else { first }
}

fn attempt_from(maps: Maps, alignment: Alignment, differences: Differences) -> Attempt {
  found = moves.find(differences)
  rest = without_moves(maps, found)
  var cost = rest.cost(alignment)
  for block in found.recognized {
    is_huge = block.source.area() * 3 > maps.before.bounds().area()
    cost.effort += if is_huge { huge_move_effort } else { move_effort }
    cost.effort += differences.evidence(block).mismatches
  }

  Attempt { explanation: Explanation { alignment, moves: found }, rest, cost }
}

// The maps as they would be if the blocks that moved had never been there.
pub fn without_moves(maps: Maps, found: Moves) -> Maps {
  Maps {
    before: without(maps.before, found.recognized.map(block => block.source), maps.background),
    after: without(maps.after, found.recognized.map(block => block.target()), maps.background),
    background: maps.background,
  }
}

// Fills each hole with the tile that's commonest around it.
fn without(map: Grid<Meaning>, holes: [Rect], background: Meaning) -> Grid<Meaning> {
  var rest = copy map
  for hole in holes {
    rest.fill(hole, tiles.commonest(map.around(hole).map(at => map.at(at))) else background)
  }

  rest
}
