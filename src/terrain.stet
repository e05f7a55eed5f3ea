// Tells the tiles that merely fill out a new line from those that were put there on purpose.

import ./canvas { Canvas }
import ./grid { Grid, Point }
import ./sides { Side }
import ./tiles { Tile }

// A run across just one line may only end there, as a new room's wall does at an old one.
const least_lines = 2

// Whether each tile of a person's copy continues the terrain. It does if it's in a straight,
// unbroken run of equal tiles that crosses enough of the lines that all three maps have.
pub fn continuations(canvas: Canvas, side: Side, map: Grid<Tile>) -> Grid<Bool> {
  along_rows = long_runs(map, canvas.columns.common_lines(side))
  along_columns = long_runs(map.transposed(), canvas.rows.common_lines(side)).transposed()
  Grid.filled_by(map.width, map.height, at => along_rows.at(at) or along_columns.at(at))
}

// `is_common` has an entry for each column.
fn long_runs(map: Grid<Tile>, is_common: [Bool]) -> Grid<Bool> {
  var is_long = map.map(_ => false)
  for y in 0..map.height {
    row = map.row(y)
    var start = 0
    for end in 1..=row.size {
      if end < row.size and row[end].meaning == row[start].meaning { continue }
      if is_common[start..end].count(is_shared => is_shared) >= least_lines {
        for x in start..end { is_long.set(Point { x, y }, true) }
      }

      start = end
    }
  }

  is_long
}
