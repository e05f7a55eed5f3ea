// Works out what a person did at each position of the canvas.

import ./blocks { Block }
import ./canvas { Canvas, Side }
import ./grid { Grid, Point, Rect }
import ./moves { Moves }
import ./routes { Route }
import ./rules { Action }
import ./tiles { Tile }
import ./travel { Arrival, Fate, Part }

// One person's work. Both grids are the size of the canvas.
pub type Work { actions: Grid<Action>, routes: Grid<Route> }

// `original` is the base map, laid on the canvas. `others` are the other person's moves.
pub fn Work.new(
  canvas: Canvas,
  side: Side,
  original: Grid<Tile?>,
  edited: Grid<Tile>,
  moves: Moves,
  others: Moves,
) -> Work {
  var work = Work {
    actions: lay_out(canvas, side, original, edited),
    routes: routes.lay_out(canvas, side, moves, others),
  }

  for block in moves.recognized {
    work.mark_filler(canvas.cover(block.source, line => line.base))
  }

  for block in moves.recognized { work.mark_deleted_parts(canvas, side, block) }
  work
}

// What was moved is never mere filler, which would vanish with a line that the other deleted.
fn Work.mark_deleted_parts(edit self, canvas: Canvas, side: Side, block: Block) {
  canvas.cover(block.target(), line => line.index(side)).each_point(at => {
    :filled(tile) = @actions.at(at) else return
    if canvas.is_deleted_by(side.other(), at) { @actions.set(at, :changed(tile)) }
  })
}

// What a moved room mostly left behind is no change worth keeping, though anything else there is.
fn Work.mark_filler(edit self, site: Rect) {
  var vacated = List<(Point, Tile)>()
  site.each_point(at => {
    route = @routes.at(at)
    if route.went_to is none or route.came_from is not none { return }
    if @actions.at(at).tile() is some(tile) { vacated.push((at, tile)) }
  })

  filler = tiles.commonest(vacated.map(((_, tile)) => tile.meaning))
  for (at, tile) in vacated {
    if tile.meaning == filler and @actions.at(at) is :changed(_) { @actions.set(at, :filled(tile)) }
  }
}

pub fn Work.part_at(self, at: Point, other: Work, original: Grid<Tile?>) -> Part {
  route = @routes.at(at)
  Part {
    action: @actions.at(at),
    arrival: route.came_from.map(from => Arrival {
      original: original.at(from),
      fate: other.fate(from, at),
    }),
    has_left: route.went_to is not none,
    is_unclear: route.is_unclear,
    is_split: route.is_split,
  }
}

// Whether the other's new line opens a gap here in a room that this person moved.
pub fn Work.is_stretched(self, at: Point) -> Bool { @routes.at(at).is_stretched }

// What this person did with a tile that the other moved.
fn Work.fate(self, from: Point, to: Point) -> Fate {
  route = @routes.at(from)
  if route.went_to == to { return :moved_here_too }
  if route.went_to is not none or route.is_unclear { return :moved_elsewhere }
  if route.came_from is not none { :covered } else { :left_in_place(@actions.at(from)) }
}

fn lay_out(canvas: Canvas, side: Side, original: Grid<Tile?>, edited: Grid<Tile>) -> Grid<Action> {
  Grid.filled_by(canvas.width(), canvas.height(), at => {
    point = canvas.in_copy(side, at) else {
      return if canvas.is_deleted_by(side, at) { Action.deleted } else { :unaware }
    }

    tile = edited.at(point)
    if original.at(at) is some(before) {
      return if tile.meaning == before.meaning { :kept(tile) } else { :changed(tile) }
    }

    is_continuation = canvas.neighbors_of(at).any(near => {
      canvas.in_copy(side, near) is some(beside) and edited.at(beside).meaning == tile.meaning
    })

    if is_continuation { :filled(tile) } else { :changed(tile) }
  })
}
