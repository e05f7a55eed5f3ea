// Works out what a person did at each position of the canvas.

import ./canvas { Canvas, Side }
import ./grid { Grid, Point, Rect }
import ./moves { Moves }
import ./patches { Change }
import ./routes { Route }
import ./rules { Action }
import ./tiles { Meaning, Tile }
import ./travel { Arrival, Fate, Part }

// One person's work. Both grids are the size of the canvas. `sources` and `targets` are the ends of
// all their recognized moves, including those of furniture, which has no routes.
pub type Work {
  actions: Grid<Action>,
  routes: Grid<Route>,
  sources: List<Rect>,
  targets: List<Rect>,
}

// `original` is the base map, laid on the canvas. `others` are the other person's moves.
pub fn Work.new(
  canvas: Canvas,
  side: Side,
  original: Grid<Tile?>,
  edited: Grid<Tile>,
  moves: Moves,
  others: Moves,
) -> Work {
  sources = routes.sources_of(canvas, moves)
  targets = moves.recognized.map(block => routes.target_of(canvas, side, block))
  var work = Work {
    actions: lay_out(canvas, side, original, edited),
    routes: routes.lay_out(canvas, side, moves, others),
    sources,
    targets,
  }

  for source in sources { work.mark_filler(source) }
  for target in targets { work.mark_deleted_parts(canvas, side, target) }
  work
}

// What was moved is never mere filler, which would vanish with a line that the other deleted.
fn Work.mark_deleted_parts(edit self, canvas: Canvas, side: Side, target: Rect) {
  target.each_point(at => {
    :filled(tile) = @actions.at(at) else return
    if canvas.is_deleted_by(side.other(), at) { @actions.set(at, :changed(tile)) }
  })
}

// What a moved room mostly left behind is no change worth keeping, though anything else there is.
fn Work.mark_filler(edit self, site: Rect) {
  filler =
    @filler_in(site, at => @routes.at(at).went_to is not none and @routes.at(at).came_from is none)
  for at in filler {
    if @actions.at(at) is :changed(tile) { @actions.set(at, :filled(tile)) }
  }
}

// The vacated positions of a block's old place that have the commonest tile among them.
fn Work.filler_in(self, site: Rect, is_vacated: fn(Point) -> Bool) -> List<Point> {
  var vacated = List<(Point, Meaning)>()
  site.each_point(at => {
    if is_vacated(at) and @actions.at(at).tile() is some(tile) { vacated.push((at, tile.meaning)) }
  })

  filler = tiles.commonest(vacated.map(((_, meaning)) => meaning))
  vacated.filter_map(((at, meaning)) => if meaning == filler { at } else { none })
}

pub fn Work.part_at(self, at: Point, other: Work, original: Grid<Tile?>) -> Part {
  route = @routes.at(at)
  Part {
    action: @actions.at(at),
    arrival: route.came_from.map(from => Arrival {
      original: original.at(from),
      fate: other.fate(from, at),
    }),
    has_left: route.went_to is not none,
    is_unclear: route.is_unclear,
    is_split: route.is_split,
  }
}

// Whether the other's new line opens a gap here in a room that this person moved.
pub fn Work.is_stretched(self, at: Point) -> Bool { @routes.at(at).is_stretched }

// Finds this person's edits that the other's moves tear, and returns where their tiles end up.
pub fn Work.torn_tiles(self, other: Work, canvas: Canvas, base: Grid<Tile>) -> List<Point> {
  is_own_move = @moved_tiles()
  var changes = Grid.filled_by<Change?>(base.width, base.height, _ => none)
  @actions.bounds().each_point(at => {
    (:changed(tile), some(point)) = (@actions.at(at), canvas.in_base(at)) else return
    is_redefined = tile.symbol == base.at(point).symbol
    if not is_redefined and not is_own_move.at(at) { changes.set(point, @change_at(at, other)) }
  })

  var found = patches.torn_tiles(changes)

  // Furniture is in no patch, but it travels with the other's room, so the edge can tear it too.
  for target in @targets {
    var block = List<Change>()
    target.each_point(at => {
      if @actions.at(at) is :changed(_) | :filled(_) { block.push(@change_at(at, other)) }
    })

    if patches.is_torn(block) { found += block.map(change => change.ends_at) }
  }

  found
}

// What this person's moves account for: each block at its new place, and the filler at its old one.
fn Work.moved_tiles(self) -> Grid<Bool> {
  var is_moved = @actions.map(_ => false)
  for target in @targets { is_moved.fill(target, true) }
  for source in @sources {
    filler = @filler_in(source, at => not is_moved.at(at))
    for at in filler { is_moved.set(at, true) }
  }

  is_moved
}

fn Work.change_at(self, at: Point, other: Work) -> Change {
  if other.routes.at(at).went_to is some(to) and @fate(at, to) is :left_in_place(_) {
    return Change { room: other.sources.find_where(source => source.contains(at)), ends_at: to }
  }

  Change { room: none, ends_at: at }
}

// What this person did with a tile that the other moved.
fn Work.fate(self, from: Point, to: Point) -> Fate {
  route = @routes.at(from)
  if route.went_to == to { return :moved_here_too }
  if route.went_to is not none or route.is_unclear { return :moved_elsewhere }
  if route.came_from is not none { :covered } else { :left_in_place(@actions.at(from)) }
}

fn lay_out(canvas: Canvas, side: Side, original: Grid<Tile?>, edited: Grid<Tile>) -> Grid<Action> {
  Grid.filled_by(canvas.width(), canvas.height(), at => {
    point = canvas.in_copy(side, at) else {
      return if canvas.is_deleted_by(side, at) { Action.deleted } else { :unaware }
    }

    tile = edited.at(point)
    if original.at(at) is some(before) {
      return if tile.meaning == before.meaning { :kept(tile) } else { :changed(tile) }
    }

    is_continuation = canvas.neighbors_of(at).any(near => {
      canvas.in_copy(side, near) is some(beside) and edited.at(beside).meaning == tile.meaning
    })

    if is_continuation { :filled(tile) } else { :changed(tile) }
  })
}
