// The three-way merge of levels.

import ./actions
import ./align { Maps }
import ./canvas { Axis, Canvas }
import ./crossing
import ./grid { Grid, Point }
import ./legend { Legends, Reassignment }
import ./level { Level }
import ./rules { Outcome, Reason }
import ./tiles { Glossary, Tile }

// `ours` and `theirs` are the meanings that each person has there, if any.
pub data Conflict { at: Point, reason: Reason, ours: Text?, theirs: Text? }

pub data Merged {
  level: Level,
  conflicts: List<Conflict> = [],
  reassignments: List<Reassignment> = [],
}

pub fn merge(base: Level, ours: Level, theirs: Level) -> Merged {
  glossary = Glossary([base.legend, ours.legend, theirs.legend])
  base_tiles = glossary.tiles(base)
  our_tiles = glossary.tiles(ours)
  their_tiles = glossary.tiles(theirs)

  canvas = Canvas(compare(base_tiles, our_tiles), compare(base_tiles, their_tiles))
  original = Grid.filled_by(canvas.width(), canvas.height(), at => {
    canvas.in_base(at).map(point => base_tiles.at(point))
  })

  our_actions = actions.lay_out(canvas, :ours, original, our_tiles)
  their_actions = actions.lay_out(canvas, :theirs, original, their_tiles)
  decided = Grid.filled_by(canvas.width(), canvas.height(), at => {
    rules.decide(original.at(at), our_actions.at(at), their_actions.at(at))
  })

  outcomes = cut_out(canvas, decided)
  legends = Legends {
    base: glossary.entries(base.legend),
    ours: glossary.entries(ours.legend),
    theirs: glossary.entries(theirs.legend),
  }

  // Something has to be drawn even at a conflict where neither person has a tile.
  placeholder = our_tiles.at(Point { x: 0, y: 0 })
  drawing =
    legend.draw(outcomes.map(outcome => outcome.shown() else placeholder), legends, glossary)
  Merged {
    level: drawing.level,
    conflicts: list_conflicts(outcomes, glossary),
    reassignments: drawing.reassignments,
  }
}

fn compare(base: Grid<Tile>, edited: Grid<Tile>) -> align.Alignment {
  before = base.map(tile => tile.meaning)
  background = tiles.commonest(before.values()) else panic("a map isn't empty")
  align.align(Maps { before, after: edited.map(tile => tile.meaning), background }, :any_lines)
}

// Leaves out the deleted lines, apart from those that have a conflict to show, and fills in
// the blanks in what's left.
fn cut_out(canvas: Canvas, outcomes: Grid<Outcome>) -> Grid<Outcome> {
  columns = lines_to_keep(canvas.columns, outcomes.transposed())
  rows = lines_to_keep(canvas.rows, outcomes)
  if columns.is_empty() or rows.is_empty() {
    return outcomes.map(outcome => Outcome.undecided(:emptied, outcome.shown()))
  }

  Grid.filled_by(columns.size, rows.size, point => {
    at = Point { x: columns[point.x], y: rows[point.y] }
    if outcomes.at(at) is :blank { crossing.fill(canvas, outcomes, at) } else { outcomes.at(at) }
  })
}

// `outcomes` has a row for each of the axis's lines.
fn lines_to_keep(axis: Axis, outcomes: Grid<Outcome>) -> List<Int> {
  var kept = List<Int>()
  for at, line in axis.lines {
    if not line.is_deleted() or outcomes.row(at).any(outcome => outcome is :conflict(_)) {
      kept.push(at)
    }
  }

  kept
}

fn list_conflicts(outcomes: Grid<Outcome>, glossary: Glossary) -> List<Conflict> {
  var conflicts = List<Conflict>()
  for y in 0..outcomes.height {
    for x, outcome in outcomes.row(y) {
      :conflict(found) = outcome else continue
      conflicts.push(Conflict {
        at: Point { x, y },
        reason: found.reason,
        ours: found.ours.map(tile => glossary.name(tile.meaning)),
        theirs: found.theirs.map(tile => glossary.name(tile.meaning)),
      })
    }
  }

  conflicts
}
