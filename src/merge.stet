// The three-way merge of levels.

import ./actions { Work }
import ./canvas { Canvas }
import ./draft { Damage }
import ./explain { Explanation }
import ./grid { Grid, Point }
import ./legend { Legends, Reassignment }
import ./level { Level }
import ./rules { Outcome, Reason }
import ./tiles { Glossary, Meaning, Tile }
import ./travel

// `ours` and `theirs` are the meanings that each person has there.
pub data Conflict { at: Point, reason: Reason, ours: List<Text>, theirs: List<Text> }

// `ours` and `theirs` say what was recognized in each copy. They're none if there was no need to
// look.
pub data Merged {
  level: Level,
  conflicts: List<Conflict> = [],
  reassignments: List<Reassignment> = [],
  ours: Explanation? = none,
  theirs: Explanation? = none,
}

// A level whose meanings are numbered.
data Source { legend: List<Tile>, map: Grid<Tile> }

fn Source.new(level: Level, glossary: Glossary) -> Source {
  Source { legend: glossary.entries(level.legend), map: glossary.tiles(level) }
}

pub fn merge(base_level: Level, our_level: Level, their_level: Level) -> Merged {
  // If only one person changed anything, the result is exactly that person's level.
  claim if their_level == base_level {
    succeeds and result.level == our_level and result.conflicts.is_empty()
  }

  claim if our_level == base_level {
    succeeds and result.level == their_level and result.conflicts.is_empty()
  }

  if their_level == base_level { return Merged { level: our_level } }
  if our_level == base_level { return Merged { level: their_level } }
  glossary = Glossary([base_level.legend, our_level.legend, their_level.legend])
  base = Source(base_level, glossary)
  ours = Source(our_level, glossary)
  theirs = Source(their_level, glossary)

  // A redefined symbol changes all of its tiles, but they still show where things are. Both copies
  // are read in the same way, so that equal copies are explained alike.
  earlier = tiles.redefinitions(base.legend, [ours.legend, theirs.legend])
  our_edit = Edit(base.map, ours.map, earlier)
  their_edit = Edit(base.map, theirs.map, earlier)
  (outcomes, conflicts) = merge_maps(base.map, our_edit, their_edit, glossary)

  // Something has to be drawn even at a conflict where nobody has a tile.
  usual = tiles.commonest(ours.map.values().map(tile => tile.meaning))
  placeholder =
    ours.legend.first_where(tile => tile.meaning == usual) else panic("a map isn't empty")
  shown = outcomes.map(outcome => outcome.shown() else placeholder)
  legends = Legends { base: base.legend, ours: ours.legend, theirs: theirs.legend }
  drawing = legend.draw(shown, legends, glossary)
  Merged {
    level: drawing.level,
    conflicts,
    reassignments: drawing.reassignments,
    ours: our_edit.explanation,
    theirs: their_edit.explanation,
  }
}

data Edit { map: Grid<Tile>, explanation: Explanation }

fn Edit.new(base: Grid<Tile>, map: Grid<Tile>, earlier: Map<Meaning, Meaning>) -> Edit {
  after = map.map(tile => earlier.get(tile.meaning) else tile.meaning)
  Edit { map, explanation: explain.explain(base.map(tile => tile.meaning), after) }
}

fn merge_maps(
  base: Grid<Tile>,
  ours: Edit,
  theirs: Edit,
  glossary: Glossary,
) -> (Grid<Outcome>, List<Conflict>) {
  canvas = Canvas(ours.explanation.alignment, theirs.explanation.alignment)
  original = Grid.filled_by(canvas.width(), canvas.height(), at => {
    canvas.in_base(at).map(point => base.at(point))
  })

  our_moves = ours.explanation.moves
  their_moves = theirs.explanation.moves
  our_work = Work(canvas, :ours, original, ours.map, our_moves, their_moves)
  their_work = Work(canvas, :theirs, original, theirs.map, their_moves, our_moves)
  var damage = Grid.filled_by(canvas.width(), canvas.height(), at => {
    Damage { is_stretched: our_work.is_stretched(at) or their_work.is_stretched(at) }
  })

  torn =
    our_work.torn_tiles(their_work, canvas, base) + their_work.torn_tiles(our_work, canvas, base)
  for at in torn { damage.set(at, Damage { ..damage.at(at), is_torn: true }) }
  outcomes = Grid.filled_by(canvas.width(), canvas.height(), at => {
    our_part = our_work.part_at(at, their_work, original)
    travel.decide(original.at(at), our_part, their_work.part_at(at, our_work, original))
  })

  kept = draft.cut_out(canvas, outcomes, damage)
  var conflicts = List<Conflict>()
  kept.outcomes.bounds().each_point(at => {
    :conflict(reason, _) = kept.outcomes.at(at) else return
    our_part = our_work.part_at(kept.place_of(at), their_work, original)
    their_part = their_work.part_at(kept.place_of(at), our_work, original)
    conflicts.push(Conflict {
      at,
      reason,
      ours: travel.tiles_at_stake(our_part, their_part).map(tile => glossary.name(tile.meaning)),
      theirs: travel.tiles_at_stake(their_part, our_part).map(tile => glossary.name(tile.meaning)),
    })
  })

  (kept.outcomes, conflicts)
}
