// The three-way merge of levels.

import ./grid { Grid, Point }
import ./legend { Legends, Reassignment }
import ./level { Level }
import ./rules { Outcome, Reason }
import ./tiles { Glossary }

// `ours` and `theirs` are the meanings that each person has there, if any.
pub data Conflict { at: Point, reason: Reason, ours: Text?, theirs: Text? }

pub data Merged {
  level: Level,
  conflicts: List<Conflict> = [],
  reassignments: List<Reassignment> = [],
}

pub data DifferentSizes {}

pub fn merge(base: Level, ours: Level, theirs: Level) -> Merged {
  glossary = Glossary([base.legend, ours.legend, theirs.legend])
  base_tiles = glossary.tiles(base)
  our_tiles = glossary.tiles(ours)
  their_tiles = glossary.tiles(theirs)
  if [ours, theirs].any(
    edited => edited.map.width != base.map.width or edited.map.height != base.map.height
  ) {
    fail DifferentSizes {}
  }

  outcomes = Grid.filled_by(base.map.width, base.map.height, point => {
    rules.decide(base_tiles.at(point), our_tiles.at(point), their_tiles.at(point))
  })

  legends = Legends {
    base: glossary.entries(base.legend),
    ours: glossary.entries(ours.legend),
    theirs: glossary.entries(theirs.legend),
  }

  shown = outcomes.map(outcome => outcome.shown() else panic("both people have every tile"))
  drawing = legend.draw(shown, legends, glossary)
  Merged {
    level: drawing.level,
    conflicts: list_conflicts(outcomes, glossary),
    reassignments: drawing.reassignments,
  }
}

fn list_conflicts(outcomes: Grid<Outcome>, glossary: Glossary) -> List<Conflict> {
  var conflicts = List<Conflict>()
  for y in 0..outcomes.height {
    for x, outcome in outcomes.row(y) {
      :conflict(found) = outcome else continue
      conflicts.push(Conflict {
        at: Point { x, y },
        reason: found.reason,
        ours: found.ours.map(tile => glossary.name(tile.meaning)),
        theirs: found.theirs.map(tile => glossary.name(tile.meaning)),
      })
    }
  }

  conflicts
}
