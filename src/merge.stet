// The three-way merge of levels.

import ./draft { Draft }
import ./explain { Explanation }
import ./grid { Grid, Point }
import ./legend { Legends, Reassignment }
import ./level { Level }
import ./overlay { Edit, Overlay }
import ./placing { Source, Sources }
import ./promises
import ./rules { Outcome, Reason }
import ./sides { Both, Side }
import ./sliding
import ./tiles { Glossary, Meaning, Tile }
import ./travel { Part }

// `ours` and `theirs` are the meanings that each person has there.
pub data Conflict { at: Point, reason: Reason, ours: List<Text>, theirs: List<Text> }

// `recognized` is what was found in each copy. It's none if there was no need to look.
pub data Merged {
  level: Level,
  conflicts: List<Conflict> = [],
  reassignments: List<Reassignment> = [],
  recognized: Both<Explanation>? = none,
}

pub fn merge(base_level: Level, our_level: Level, their_level: Level) -> Merged {
  // If only one person changed anything, the result is exactly that person's level.
  claim if their_level == base_level {
    succeeds and result.level == our_level and result.conflicts.is_empty()
  }

  claim if our_level == base_level {
    succeeds and result.level == their_level and result.conflicts.is_empty()
  }

  // It still has their tiles if the other person only added to the legend, or changed the symbols.
  claim if succeeds and their_level.means_the_same(base_level) {
    result.level.means_the_same(our_level) and result.conflicts.is_empty()
  }

  claim if succeeds and our_level.means_the_same(base_level) {
    result.level.means_the_same(their_level) and result.conflicts.is_empty()
  }

  // If both changed something, it has the meanings and the conflicts of the draft, which keeps the
  // other rules.
  claim if succeeds and our_level != base_level and their_level != base_level {
    Workings { basis, overlay } = Workings(base_level, our_level, their_level)
    has_meanings(result.level, overlay.draft().outcomes, basis.glossary)
      and are_conflicts_of(result.conflicts, overlay.draft().outcomes)
  }

  if their_level == base_level { return Merged { level: our_level } }
  if our_level == base_level { return Merged { level: their_level } }
  Workings { basis, overlay } = Workings(base_level, our_level, their_level)
  basis.draw(overlay, overlay.draft())
}

// What a merge needs apart from the two copies' maps. `earlier` has the old meaning for each one
// that replaced it outright.
pub data Basis {
  glossary: Glossary,
  legends: Legends,
  base: Grid<Tile>,
  earlier: Map<Meaning, Meaning>,
}

pub fn Basis.new(base_level: Level, our_level: Level, their_level: Level) -> Basis {
  glossary = Glossary([base_level.legend, our_level.legend, their_level.legend])
  legends = Legends {
    base: glossary.entries(base_level.legend),
    ours: glossary.entries(our_level.legend),
    theirs: glossary.entries(their_level.legend),
  }

  // A redefined symbol changes all of its tiles, but they still show where things are. Both copies
  // are read in the same way, so that equal copies are explained alike.
  earlier = tiles.redefinitions(legends.base, [legends.ours, legends.theirs])
  Basis { glossary, legends, base: glossary.tiles(base_level), earlier }
}

// What was recognized in our map and in theirs, before any new lines slide.
pub fn Basis.search(self, take our_map: Grid<Tile>, take their_map: Grid<Tile>) -> Both<Edit> {
  claim identical((result.ours.map, result.theirs.map), (our_map, their_map))
  claim if @is_unchanged(our_map) { result.ours.explanation.finds_nothing() }
  claim if @is_unchanged(their_map) { result.theirs.explanation.finds_nothing() }

  ((before, our_after), (_, their_after)) = (@as_searched(our_map), @as_searched(their_map))
  firsts = Both {
    ours: explain.explain(before, our_after),
    theirs: explain.explain(before, their_after),
  }

  copies = Both {
    ours: Source { tiles: our_map, meanings: our_after },
    theirs: Source { tiles: their_map, meanings: their_after },
  }

  placed = Sources { base: Source { tiles: @base, meanings: before }, copies }.place_lines(firsts)
  Both {
    ours: Edit { map: our_map, explanation: placed.ours },
    theirs: Edit { map: their_map, explanation: placed.theirs },
  }
}

pub fn Basis.recheck(self, map: Grid<Tile>, found: Explanation) -> Explanation {
  (before, after) = @as_searched(map)
  explain.recheck(before, after, found)
}

// The original and a copy, as the search sees them.
fn Basis.as_searched(self, map: Grid<Tile>) -> (Grid<Meaning>, Grid<Meaning>) {
  (@base.map(tile => tile.meaning), map.map(tile => @earlier.get(tile.meaning) else tile.meaning))
}

pub fn Basis.lay_over(self, take edits: Both<Edit>) -> Overlay {
  claim has_maps_of(result, @base, edits)
  claim every side: Side { promises.follows_the_search(result, side) }

  with_fewer_cuts(Overlay(@base, edits))
}

// Something has to be drawn even at a conflict where nobody has a tile. It belongs to neither copy,
// so the legends choose its symbol.
pub fn Basis.placeholder(self, overlay: Overlay) -> Tile {
  tiles.usual_tile(overlay.edits.ours.map, @legends.all())
}

// Gives a draft its symbols, and lists its conflicts.
pub fn Basis.draw(self, overlay: Overlay, draft: Draft) -> Merged {
  claim if succeeds {
    has_meanings(result.level, draft.outcomes, @glossary)
      and are_conflicts_of(result.conflicts, draft.outcomes)
  }

  claim if succeeds and not result.conflicts.is_empty() {
    draft.outcomes.get(result.conflicts[0].at) is some(:conflict(_, _))
  }

  placeholder = @placeholder(overlay)
  shown = draft.outcomes.map(outcome => outcome.shown() else placeholder)
  drawing = legend.draw(shown, @legends, @glossary)
  Merged {
    level: drawing.level,
    conflicts: list_conflicts(draft, overlay, @glossary),
    reassignments: drawing.reassignments,
    recognized: overlay.explanations(),
  }
}

// The three maps laid over each other, with their meanings numbered.
data Workings { basis: Basis, overlay: Overlay }

fn Workings.new(base_level: Level, our_level: Level, their_level: Level) -> Workings {
  claim result.basis.glossary.reads(base_level, result.overlay.base)
    and result.basis.glossary.reads(our_level, result.overlay.edits.ours.map)
    and result.basis.glossary.reads(their_level, result.overlay.edits.theirs.map)
  claim if our_level.means_the_same(base_level) { promises.is_idle(result.overlay, :ours) }
  claim if their_level.means_the_same(base_level) { promises.is_idle(result.overlay, :theirs) }
  claim every side: Side { promises.follows_the_search(result.overlay, side) }

  basis = Basis(base_level, our_level, their_level)
  edits = basis.search(basis.glossary.tiles(our_level), basis.glossary.tiles(their_level))
  overlay = basis.lay_over(edits)
  Workings { basis, overlay }
}

// Lays the maps out again if a run of new lines can stand where it doesn't cut the other's work.
fn with_fewer_cuts(take overlay: Overlay) -> Overlay {
  proved require every side: Side { promises.follows_the_search(overlay, side) }
  claim every side: Side { promises.follows_the_search(result, side) }
  claim has_maps_of(result, overlay.base, overlay.edits)

  alignments = sliding.slide_lines(overlay)
  if alignments == overlay.alignments() { return overlay }
  var edits = copy overlay.edits
  edits.ours.explanation.alignment = alignments.ours
  edits.theirs.explanation.alignment = alignments.theirs
  Overlay(overlay.base, edits)
}

fn list_conflicts(draft: Draft, overlay: Overlay, glossary: Glossary) -> List<Conflict> {
  spec outcomes = draft.outcomes
  claim are_conflicts_of(result, outcomes)

  var conflicts = List<Conflict>()
  for y in 0..draft.outcomes.height {
    for x in 0..draft.outcomes.width {
      invariant lists_up_to(conflicts, outcomes, x, y)

      at = Point { x, y }
      :conflict(reason, _) = draft.outcomes.at(at) else continue
      parts = Both.by(side => overlay.part_at(side, draft.place_of(at)))
      ours = names_at_stake(parts.ours, parts.theirs, glossary)
      theirs = names_at_stake(parts.theirs, parts.ours, glossary)
      conflicts.push(Conflict { at, reason, ours, theirs })
    }
  }

  conflicts
}

fn names_at_stake(mine: Part, other: Part, glossary: Glossary) -> List<Text> {
  travel.tiles_at_stake(mine, other).map(tile => glossary.name(tile.meaning))
}

// Whether the overlay has just these maps, and a copy in which nothing was found still has nothing.
pub spec fn has_maps_of(overlay: Overlay, base: Grid<Tile>, edits: Both<Edit>) -> Bool {
  identical(overlay.base, base) and every side: Side {
    (laid, given) = (overlay.edit_by(side), edits.of(side))
    identical(laid.map, given.map)
      and (laid.explanation.finds_nothing() or not given.explanation.finds_nothing())
  }
}

// Whether the search sees this map just as it sees the original.
spec fn Basis.is_unchanged(self, map: Grid<Tile>) -> Bool {
  promises.have_same_meanings(@base, map) and every at: Point {
    if @base.contains(at) { not @earlier.has(@base.cell(at).meaning) }
  }
}

pub spec fn has_meanings(level: Level, outcomes: Grid<Outcome>, glossary: Glossary) -> Bool {
  level.map.bounds() == outcomes.bounds() and every at: Point {
    if outcomes.get(at)?.shown() is some(tile) {
      glossary.means(tile.meaning, level.meaning_at(at))
    }
  }
}

pub spec fn are_conflicts_of(conflicts: [Conflict], outcomes: Grid<Outcome>) -> Bool {
  lists_up_to(conflicts, outcomes, 0, outcomes.height)
}

// Whether these are all conflicts, and none that comes before `x` and `y` is missing.
spec fn lists_up_to(conflicts: [Conflict], outcomes: Grid<Outcome>, x: Int, y: Int) -> Bool {
  (every conflict in conflicts {
    outcomes.get(conflict.at) is some(:conflict(reason, _)) and reason == conflict.reason
  })
    and every at: Point {
      if at.precedes(x, y) and outcomes.get(at) is some(:conflict(_, _)) {
        any conflict in conflicts { conflict.at == at }
      }
    }
}
