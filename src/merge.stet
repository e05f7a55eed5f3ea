// The three-way merge of levels.

import ./actions { Work }
import ./canvas { Axis, Canvas }
import ./crossing
import ./explain { Explanation }
import ./grid { Grid, Point }
import ./legend { Legends, Reassignment }
import ./level { Level }
import ./routes
import ./rules { Outcome, Reason }
import ./tiles { Glossary, Tile }
import ./travel

// `ours` and `theirs` are the meanings that each person has there, if any.
pub data Conflict { at: Point, reason: Reason, ours: Text?, theirs: Text? }

pub data Merged {
  level: Level,
  conflicts: List<Conflict> = [],
  reassignments: List<Reassignment> = [],
}

pub fn merge(base: Level, ours: Level, theirs: Level) -> Merged {
  glossary = Glossary([base.legend, ours.legend, theirs.legend])
  base_tiles = glossary.tiles(base)
  our_tiles = glossary.tiles(ours)
  their_tiles = glossary.tiles(theirs)

  our_edit = explain_copy(base_tiles, our_tiles)
  their_edit = explain_copy(base_tiles, their_tiles)
  canvas = Canvas(our_edit.alignment, their_edit.alignment)
  original = Grid.filled_by(canvas.width(), canvas.height(), at => {
    canvas.in_base(at).map(point => base_tiles.at(point))
  })

  our_work = Work {
    actions: actions.lay_out(canvas, :ours, original, our_tiles),
    routes: routes.lay_out(canvas, :ours, our_edit.moves, their_edit.moves),
  }

  their_work = Work {
    actions: actions.lay_out(canvas, :theirs, original, their_tiles),
    routes: routes.lay_out(canvas, :theirs, their_edit.moves, our_edit.moves),
  }

  decided = Grid.filled_by(canvas.width(), canvas.height(), at => {
    our_part = our_work.part_at(at, their_work, original)
    travel.decide(original.at(at), our_part, their_work.part_at(at, our_work, original))
  })

  outcomes = cut_out(canvas, decided)
  legends = Legends {
    base: glossary.entries(base.legend),
    ours: glossary.entries(ours.legend),
    theirs: glossary.entries(theirs.legend),
  }

  // Something has to be drawn even at a conflict where neither person has a tile.
  placeholder = our_tiles.at(Point { x: 0, y: 0 })
  drawing =
    legend.draw(outcomes.map(outcome => outcome.shown() else placeholder), legends, glossary)
  Merged {
    level: drawing.level,
    conflicts: list_conflicts(outcomes, glossary),
    reassignments: drawing.reassignments,
  }
}

fn explain_copy(base: Grid<Tile>, edited: Grid<Tile>) -> Explanation {
  explain.explain(base.map(tile => tile.meaning), edited.map(tile => tile.meaning))
}

// Leaves out the deleted lines, apart from those that have a conflict to show, and fills in
// the blanks in what's left.
fn cut_out(canvas: Canvas, outcomes: Grid<Outcome>) -> Grid<Outcome> {
  columns = lines_to_keep(canvas.columns, outcomes.transposed())
  rows = lines_to_keep(canvas.rows, outcomes)
  if columns.is_empty() or rows.is_empty() {
    return outcomes.map(outcome => Outcome.undecided(:emptied, outcome.shown()))
  }

  Grid.filled_by(columns.size, rows.size, point => {
    at = Point { x: columns[point.x], y: rows[point.y] }
    if outcomes.at(at) is :blank { crossing.fill(canvas, outcomes, at) } else { outcomes.at(at) }
  })
}

// `outcomes` has a row for each of the axis's lines.
fn lines_to_keep(axis: Axis, outcomes: Grid<Outcome>) -> List<Int> {
  var kept = List<Int>()
  for at, line in axis.lines {
    if not line.is_deleted() or outcomes.row(at).any(outcome => outcome is :conflict(_)) {
      kept.push(at)
    }
  }

  kept
}

fn list_conflicts(outcomes: Grid<Outcome>, glossary: Glossary) -> List<Conflict> {
  var conflicts = List<Conflict>()
  for y in 0..outcomes.height {
    for x, outcome in outcomes.row(y) {
      :conflict(found) = outcome else continue
      conflicts.push(Conflict {
        at: Point { x, y },
        reason: found.reason,
        ours: found.ours.map(tile => glossary.name(tile.meaning)),
        theirs: found.theirs.map(tile => glossary.name(tile.meaning)),
      })
    }
  }

  conflicts
}
