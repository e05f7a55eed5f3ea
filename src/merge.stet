// The three-way merge of levels.

import ./draft { Draft }
import ./explain { Explanation }
import ./grid { Grid, Point }
import ./legend { Legends, Reassignment }
import ./level { Level }
import ./overlay { Edit, Overlay }
import ./rules { Reason }
import ./tiles { Glossary, Meaning, Tile }
import ./travel

// `ours` and `theirs` are the meanings that each person has there.
pub data Conflict { at: Point, reason: Reason, ours: List<Text>, theirs: List<Text> }

// `ours` and `theirs` say what was recognized in each copy. They're none if there was no need to
// look.
pub data Merged {
  level: Level,
  conflicts: List<Conflict> = [],
  reassignments: List<Reassignment> = [],
  ours: Explanation? = none,
  theirs: Explanation? = none,
}

// A level whose meanings are numbered.
data Source { legend: List<Tile>, map: Grid<Tile> }

fn Source.new(level: Level, glossary: Glossary) -> Source {
  Source { legend: glossary.entries(level.legend), map: glossary.tiles(level) }
}

pub fn merge(base_level: Level, our_level: Level, their_level: Level) -> Merged {
  // If only one person changed anything, the result is exactly that person's level.
  claim if their_level == base_level {
    succeeds and result.level == our_level and result.conflicts.is_empty()
  }

  claim if our_level == base_level {
    succeeds and result.level == their_level and result.conflicts.is_empty()
  }

  if their_level == base_level { return Merged { level: our_level } }
  if our_level == base_level { return Merged { level: their_level } }
  glossary = Glossary([base_level.legend, our_level.legend, their_level.legend])
  base = Source(base_level, glossary)
  ours = Source(our_level, glossary)
  theirs = Source(their_level, glossary)

  // A redefined symbol changes all of its tiles, but they still show where things are. Both copies
  // are read in the same way, so that equal copies are explained alike.
  earlier = tiles.redefinitions(base.legend, [ours.legend, theirs.legend])
  overlay =
    Overlay(base.map, edit_of(base.map, ours.map, earlier), edit_of(base.map, theirs.map, earlier))
  draft = overlay.draft()

  // Something has to be drawn even at a conflict where nobody has a tile.
  usual = tiles.commonest(ours.map.values().map(tile => tile.meaning))
  placeholder =
    ours.legend.first_where(tile => tile.meaning == usual) else panic("a map isn't empty")
  shown = draft.outcomes.map(outcome => outcome.shown() else placeholder)
  legends = Legends { base: base.legend, ours: ours.legend, theirs: theirs.legend }
  drawing = legend.draw(shown, legends, glossary)
  Merged {
    level: drawing.level,
    conflicts: list_conflicts(draft, overlay, glossary),
    reassignments: drawing.reassignments,
    ours: overlay.our_edit.explanation,
    theirs: overlay.their_edit.explanation,
  }
}

fn edit_of(base: Grid<Tile>, take map: Grid<Tile>, earlier: Map<Meaning, Meaning>) -> Edit {
  after = map.map(tile => earlier.get(tile.meaning) else tile.meaning)
  Edit { map, explanation: explain.explain(base.map(tile => tile.meaning), after) }
}

fn list_conflicts(draft: Draft, overlay: Overlay, glossary: Glossary) -> List<Conflict> {
  var conflicts = List<Conflict>()
  draft.outcomes.bounds().each_point(at => {
    :conflict(reason, _) = draft.outcomes.at(at) else return
    (our_part, their_part) = overlay.parts_at(draft.place_of(at))
    conflicts.push(Conflict {
      at,
      reason,
      ours: travel.tiles_at_stake(our_part, their_part).map(tile => glossary.name(tile.meaning)),
      theirs: travel.tiles_at_stake(their_part, our_part).map(tile => glossary.name(tile.meaning)),
    })
  })

  conflicts
}
