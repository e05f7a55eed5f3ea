// Works out what a person did at each position of the canvas.

import ./canvas { Canvas, Side }
import ./grid { Grid, Point }
import ./rules { Action }
import ./tiles { Tile }

// `original` is the base map, laid on the canvas.
pub fn lay_out(
  canvas: Canvas,
  side: Side,
  original: Grid<Tile?>,
  edited: Grid<Tile>,
) -> Grid<Action> {
  Grid.filled_by(canvas.width(), canvas.height(), at => {
    point = canvas.in_copy(side, at) else {
      return if canvas.is_deleted_by(side, at) { Action.deleted } else { :unaware }
    }

    tile = edited.at(point)
    if original.at(at) is some(before) {
      return if tile.meaning == before.meaning { :kept(tile) } else { :changed(tile) }
    }

    is_continuation = canvas.neighbors_of(at).any(near => {
      canvas.in_copy(side, near) is some(beside) and edited.at(beside).meaning == tile.meaning
    })

    if is_continuation { :extended(tile) } else { :changed(tile) }
  })
}
