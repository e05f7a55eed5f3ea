// Works out what a person did at each position of the canvas.

import ./blocks { Block }
import ./canvas { Canvas, Side }
import ./grid { Grid, Point, Rect }
import ./moves { Moves }
import ./patches { Change }
import ./routes { Route }
import ./rules { Action }
import ./tiles { Meaning, Tile }
import ./travel { Arrival, Fate, Part }

// One person's work. Both grids are the size of the canvas. `sources` and `targets` are the ends of
// all their recognized moves, including those of furniture, which has no routes.
pub type Work {
  pub readonly actions: Grid<Action>,
  pub readonly routes: Grid<Route>,
  pub readonly sources: List<Rect>,
  pub readonly targets: List<Rect>,
}

// Whether the work is true to this person's copy, and has routes for just their moves.
pub spec fn Work.is_true_to(
  self,
  canvas: Canvas,
  side: Side,
  original: Grid<Tile?>,
  edited: Grid<Tile>,
  moves: Moves,
) -> Bool {
  canvas.is_size_of(@actions)
    and canvas.is_size_of(original)
    and routes.are_routes(@routes, canvas, side, moves.recognized)
    and @has_ends(canvas, side, moves.recognized)
    and every at: Point {
      if canvas.contains(at) {
        is_action(
          @actions.cell(at),
          canvas,
          side,
          at,
          original.cell(at),
          edited,
          is_vacated(@routes.cell(at)),
        )
      }
    }
}

// Whether `sources` and `targets` are where these blocks were, and where they are.
pub spec fn Work.has_ends(self, canvas: Canvas, side: Side, blocks: [Block]) -> Bool {
  opaque

  @sources.size == blocks.size and @targets.size == blocks.size and every i, block in blocks {
    every at: Point {
      if canvas.contains(at) {
        (canvas.in_base(at) is not some(from)
            or @sources[i].contains(at) == block.source.contains(from))
          and (canvas.in_copy(side, at) is not some(to)
            or @targets[i].contains(at) == is_in_target(block, to))
      }
    }
  }
}

spec fn is_in_target(block: Block, at: Point) -> Bool {
  Block { source, offset } = block
  source.left <= at.x - offset.x < source.right and source.top <= at.y - offset.y < source.bottom
}

// A tile that differs from the original is a change. It can only be mere filler on a new line, or
// where a room was.
spec fn is_action(
  action: Action,
  canvas: Canvas,
  side: Side,
  at: Point,
  original: Tile?,
  edited: Grid<Tile>,
  is_vacated: Bool,
) -> Bool {
  require canvas.contains(at)

  point = canvas.in_copy(side, at) else {
    return action == if canvas.is_deleted_by(side, at) { Action.deleted } else { :unaware }
  }

  tile = edited.get(point) else return false
  if original?.meaning == tile.meaning { return action == :kept(tile) }
  action == :changed(tile) or (action == :filled(tile) and (original is none or is_vacated))
}

fn is_vacated(route: Route) -> Bool { route.went_to is not none and route.came_from is none }

// `original` is the base map, laid on the canvas. `others` are the other person's moves.
pub fn Work.new(
  canvas: Canvas,
  side: Side,
  original: Grid<Tile?>,
  edited: Grid<Tile>,
  moves: Moves,
  others: Moves,
) -> Work {
  require canvas.is_size_of(original)
  claim result.is_true_to(canvas, side, original, edited, moves)
  claim identical(result.routes, routes.lay_out(canvas, side, moves, others))

  sources = routes.sources_of(canvas, moves)
  targets = moves.recognized.map(block => routes.target_of(canvas, side, block))
  var work = Work {
    actions: lay_out(canvas, side, original, edited),
    routes: routes.lay_out(canvas, side, moves, others),
    sources,
    targets,
  }

  spec laid = work
  for source in sources {
    invariant work.only_refiles(laid)

    work.mark_filler(source)
  }

  for target in targets {
    invariant work.only_refiles(laid)

    work.mark_deleted_parts(canvas, side, target)
  }

  work
}

// Whether all that differs is which tiles count as filler, and only vacated ones have become that.
spec fn Work.only_refiles(self, before: Work) -> Bool {
  identical(self, Work { ..before, actions: @actions })
    and @actions.bounds() == before.actions.bounds()
    and every at: Point {
      if @actions.contains(at) and @actions.cell(at) != before.actions.cell(at) {
        match (before.actions.cell(at), @actions.cell(at)) {
          (:filled(was), :changed(now)) => was == now
          (:changed(was), :filled(now)) =>
            was == now and @routes.get(at) is some(route) and is_vacated(route)
          else => false
        }
      }
    }
}

// What was moved is never mere filler, which would vanish with a line that the other deleted.
fn Work.mark_deleted_parts(edit self, canvas: Canvas, side: Side, target: Rect) {
  claim @only_refiles(old self)

  target.each_point(at => {
    :filled(tile) = @actions.at(at) else return
    if canvas.is_deleted_by(side.other(), at) { @actions.set(at, :changed(tile)) }
  })
}

// What a moved room mostly left behind is no change worth keeping, though anything else there is.
fn Work.mark_filler(edit self, site: Rect) {
  claim @only_refiles(old self)

  filler = @filler_in(site, at => is_vacated(@routes.at(at)))
  for at in filler {
    if @actions.at(at) is :changed(tile) { @actions.set(at, :filled(tile)) }
  }
}

// The vacated positions of a block's old place that have the commonest tile among them.
fn Work.filler_in(self, site: Rect, is_free: fn(Point) -> Bool) -> List<Point> {
  claim every at in result { site.contains(at) and grid.gave(is_free, at, true) }

  var vacated = List<(Point, Meaning)>()
  site.each_point(at => {
    invariant every entry in vacated {
      site.contains(entry.0) and grid.gave(is_free, entry.0, true)
    }

    if is_free(at) and @actions.at(at).tile() is some(tile) { vacated.push((at, tile.meaning)) }
  })

  filler = tiles.commonest(vacated.map(((_, meaning)) => meaning))
  vacated.filter_map(((at, meaning)) => if meaning == filler { at } else { none })
}

pub fn Work.part_at(self, at: Point, other: Work, original: Grid<Tile?>) -> Part {
  route = @routes.at(at)
  Part {
    action: @actions.at(at),
    arrival: route.came_from.map(from => Arrival {
      original: original.at(from),
      fate: other.fate(from, at),
    }),
    has_left: route.went_to is not none,
    is_unclear: route.is_unclear,
    is_split: route.is_split,
  }
}

// Whether the other's new line opens a gap here in a room that this person moved.
pub fn Work.is_stretched(self, at: Point) -> Bool { @routes.at(at).is_stretched }

// Finds this person's edits that the other's moves tear, and returns where their tiles end up.
pub fn Work.torn_tiles(self, other: Work, canvas: Canvas, base: Grid<Tile>) -> List<Point> {
  claim any changes: Grid<Change?> {
    @has_patches(other, canvas, base, changes) and patches.has_torn_ends(changes, result)
  }

  claim if routes.has_no_routes(other.routes) or @has_no_changes() { result.is_empty() }

  changes = @patch_tiles(other, canvas, base)
  prove if routes.has_no_routes(other.routes) or @has_no_changes() {
    every at: Point { patches.room_at(changes, at) is none }
  }

  in_patches = patches.torn_tiles(changes).map(at => patches.change_at(changes, at).ends_at)
  found = in_patches + @torn_furniture(other)
  found
}

pub spec fn Work.has_no_changes(self) -> Bool {
  @targets.is_empty() and every at: Point { @actions.get(at) is not some(:changed(_)) }
}

// The tiles of the original that are in this person's patches.
fn Work.patch_tiles(self, other: Work, canvas: Canvas, base: Grid<Tile>) -> Grid<Change?> {
  require canvas.is_size_of(@actions)
  claim @has_patches(other, canvas, base, result)

  proof canvas.columns.is_ordered()
  proof canvas.rows.is_ordered()
  is_own_move = @moved_tiles()
  replaced = @replaced_symbols(canvas, base)
  var changes = Grid.filled_by<Change?>(base.width, base.height, _ => none)
  for y in 0..canvas.height() {
    invariant @has_patch_tiles(other, canvas, base, changes, 0, y)

    for x in 0..canvas.width() {
      invariant @has_patch_tiles(other, canvas, base, changes, x, y)

      at = Point { x, y }
      (:changed(tile), some(point)) = (@actions.at(at), canvas.in_base(at)) else continue
      is_redefined = tile.symbol == base.at(point).symbol and not replaced.has(tile.symbol)
      if not is_redefined and not is_own_move.at(at) { changes.set(point, @change_at(at, other)) }
    }
  }

  changes
}

// The symbols that this person mostly replaced on the map, so that their tiles kept their meaning.
// A tile that still has one didn't change along with the legend, but was drawn with it on purpose.
fn Work.replaced_symbols(self, canvas: Canvas, base: Grid<Tile>) -> Set<Char> {
  claim every symbol in result { @has_replaced(canvas, base, symbol) }

  var leads = Map<Char, Int>()
  @actions.bounds().each_point(at => {
    invariant every symbol, lead in leads { lead <= 0 or @has_replaced(canvas, base, symbol) }

    symbol = base.at(canvas.in_base(at) else return).symbol
    match @actions.at(at) {
      :kept(tile) if tile.symbol != symbol => leads.get_or_insert(symbol, 0) += 1
      :changed(tile) if tile.symbol == symbol => leads.get_or_insert(symbol, 0) -= 1
      else => {}
    }
  })

  Set.of(leads.keys().filter(symbol => leads[symbol] > 0))
}

pub spec fn Work.has_patches(
  self,
  other: Work,
  canvas: Canvas,
  base: Grid<Tile>,
  changes: Grid<Change?>,
) -> Bool {
  opaque

  @has_patch_tiles(other, canvas, base, changes, 0, canvas.height())
}

// Whether `changes` has only tiles that this person changed, other than by the legend alone or by
// moving a block there. Before `x` and `y`, it has all of those that have a new symbol, apart from
// any where a block of theirs was.
pub spec fn Work.has_patch_tiles(
  self,
  other: Work,
  canvas: Canvas,
  base: Grid<Tile>,
  changes: Grid<Change?>,
  x: Int,
  y: Int,
) -> Bool {
  changes.bounds() == base.bounds()
    and (every point: Point {
      if changes.contains(point) and changes.cell(point) is some(change) {
        any at: Point {
          @has_redrawn(canvas, base, at)
            and (@has_new_symbol(canvas, base, at)
              or @has_replaced(canvas, base, base.cell(point).symbol))
            and canvas.in_base(at) == point
            and @is_change_at(at, other, change)
        }
      }
    })
    and every at: Point {
      if at.precedes(x, y)
          and @has_redrawn(canvas, base, at)
          and @has_new_symbol(canvas, base, at)
          and not is_in_any(@sources, at) {
        canvas.in_base(at) is some(point) and patches.is_changed(changes, point)
      }
    }
}

pub spec fn Work.has_redrawn(self, canvas: Canvas, base: Grid<Tile>, at: Point) -> Bool {
  canvas.contains(at)
    and @actions.get(at) is some(:changed(_))
    and base.get(canvas.in_base(at)) is not none
    and not is_in_any(@targets, at)
}

spec fn Work.has_new_symbol(self, canvas: Canvas, base: Grid<Tile>, at: Point) -> Bool {
  canvas.contains(at) and @actions.get(at)?.tile()?.symbol != base.get(canvas.in_base(at))?.symbol
}

// Whether this person drew some tile that had this symbol with another that means the same.
spec fn Work.has_replaced(self, canvas: Canvas, base: Grid<Tile>, symbol: Char) -> Bool {
  any at: Point {
    @has_new_symbol(canvas, base, at)
      and @actions.get(at) is some(:kept(_))
      and base.get(canvas.in_base(at))?.symbol == symbol
  }
}

// A change goes with the other's room, unless a move of this person's own begins or ends there.
pub spec fn Work.is_change_at(self, at: Point, other: Work, change: Change) -> Bool {
  (some(mine), some(theirs)) = (@routes.get(at), other.routes.get(at)) else return false
  is_still = mine.went_to is none and mine.came_from is none and not mine.is_unclear
  if is_still and theirs.went_to is some(to) {
    change.ends_at == to and change.room == other.sources.find_where(source => source.contains(at))
  } else {
    change.ends_at == at and change.room is none
  }
}

pub spec fn is_in_any(areas: [Rect], at: Point) -> Bool {
  any area in areas { area.contains(at) }
}

// Furniture is in no patch, but it travels with the other's room, so the edge can tear it too.
fn Work.torn_furniture(self, other: Work) -> List<Point> {
  claim if routes.has_no_routes(other.routes) or @targets.is_empty() { result.is_empty() }

  var found = List<Point>()
  for target in @targets {
    var block = List<Change>()
    target.each_point(at => {
      invariant if routes.has_no_routes(other.routes) {
        every change in block { change.room is none }
      }

      if @actions.at(at) is :changed(_) | :filled(_) { block.push(@change_at(at, other)) }
    })

    if patches.is_torn(block) { found += block.map(change => change.ends_at) }
  }

  found
}

// What this person's moves account for: each block at its new place, and the filler at its old one.
fn Work.moved_tiles(self) -> Grid<Bool> {
  claim @is_within_ends(result) and every target in @targets { is_filled(result, target) }

  var is_moved = @actions.map(_ => false)
  for index, target in @targets {
    invariant @is_within_ends(is_moved)
      and every done in @targets[..index] { is_filled(is_moved, done) }

    is_moved.fill(target, true)
  }

  for source in @sources {
    invariant @is_within_ends(is_moved) and every target in @targets { is_filled(is_moved, target) }

    filler = @filler_in(source, at => not is_moved.at(at))
    for at in filler { is_moved.set(at, true) }
  }

  is_moved
}

spec fn Work.is_within_ends(self, is_moved: Grid<Bool>) -> Bool {
  is_moved.bounds() == @actions.bounds() and every at: Point {
    if is_moved.get(at) == true { is_in_any(@targets, at) or is_in_any(@sources, at) }
  }
}

spec fn is_filled(is_moved: Grid<Bool>, area: Rect) -> Bool {
  every at: Point {
    if area.contains(at) { is_moved.get(at) != false }
  }
}

fn Work.change_at(self, at: Point, other: Work) -> Change {
  require @routes.contains(at)
  claim @is_change_at(at, other, result)

  if other.routes.at(at).went_to is some(to) and @fate(at, to) is :left_in_place(_) {
    return Change { room: other.sources.find_where(source => source.contains(at)), ends_at: to }
  }

  Change { room: none, ends_at: at }
}

// What this person did with a tile that the other moved.
fn Work.fate(self, from: Point, to: Point) -> Fate {
  route = @routes.at(from)
  if route.went_to == to { return :moved_here_too }
  if route.went_to is not none or route.is_unclear { return :moved_elsewhere }
  if route.came_from is not none { :covered } else { :left_in_place(@actions.at(from)) }
}

fn lay_out(canvas: Canvas, side: Side, original: Grid<Tile?>, edited: Grid<Tile>) -> Grid<Action> {
  require canvas.is_size_of(original)
  claim canvas.is_size_of(result)
  claim every at: Point {
    if canvas.contains(at) {
      is_action(result.cell(at), canvas, side, at, original.cell(at), edited, false)
    }
  }

  Grid.filled_by(canvas.width(), canvas.height(), at => {
    point = canvas.in_copy(side, at) else {
      return if canvas.is_deleted_by(side, at) { Action.deleted } else { :unaware }
    }

    tile = edited.at(point)
    if original.at(at) is some(before) {
      return if tile.meaning == before.meaning { :kept(tile) } else { :changed(tile) }
    }

    is_continuation = canvas.neighbors_of(at).any(near => {
      canvas.in_copy(side, near) is some(beside) and edited.at(beside).meaning == tile.meaning
    })

    if is_continuation { :filled(tile) } else { :changed(tile) }
  })
}
