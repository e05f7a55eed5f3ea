// Works out which of a person's changes are in patches, and which of those the other's moves tear.
part of work

// Finds this person's edits that the other's moves tear, and returns where their tiles end up.
pub fn Work.torn_tiles(self, other: Work, canvas: Canvas, base: Grid<Tile>) -> List<Point> {
  claim any changes: Grid<ChangedTile?> {
    @has_patches(other, canvas, base, changes) and patches.has_torn_ends(changes, result)
  }

  claim if routes.has_no_routes(other.routes) or @has_no_changes() { result.is_empty() }

  changes = @patch_tiles(other, canvas, base)
  prove if routes.has_no_routes(other.routes) or @has_no_changes() {
    every at: Point { patches.room_at(changes, at) is none }
  }

  in_patches = patches.torn_tiles(changes).map(at => patches.changed_tile_at(changes, at).ends_at)
  in_patches + @torn_furniture(other)
}

// This person's version of each tile of the original, on the canvas. It's none if they deleted that
// tile, or if it's a change that travels with the other's room.
pub fn Work.strokes(self, other: Work, canvas: Canvas, base: Grid<Tile>) -> Grid<Stroke?> {
  claim if @has_no_changes() { gaps.has_no_patch(result) }
  claim @has_strokes(other, canvas, base, result)

  changes = @patch_tiles(other, canvas, base)
  Grid.filled_by<Stroke?>(canvas.width(), canvas.height(), at => {
    point = try canvas.in_base(at)
    tile = try @actions.at(at).tile()
    change = changes.at(point)
    if change?.room is not none { return none }
    Stroke { was: base.at(point).meaning, now: tile.meaning, is_in_patch: change is not none }
  })
}

// The tiles of the original that are in this person's patches.
pub fn Work.patch_tiles(self, other: Work, canvas: Canvas, base: Grid<Tile>) -> Grid<ChangedTile?> {
  require canvas.is_size_of(@actions)
  claim @has_patches(other, canvas, base, result)

  proof canvas.columns.is_ordered()
  proof canvas.rows.is_ordered()
  is_own_move = @moved_tiles()
  replaced = @replaced_symbols(canvas, base)
  var changes = Grid.filled_by<ChangedTile?>(base.width, base.height, _ => none)
  for y in 0..canvas.height() {
    invariant @has_patch_tiles(other, canvas, base, changes, 0, y)

    for x in 0..canvas.width() {
      invariant @has_patch_tiles(other, canvas, base, changes, x, y)

      at = Point { x, y }
      (:changed(tile), some(point)) = (@actions.at(at), canvas.in_base(at)) else continue
      is_redefined = tile.symbol == base.at(point).symbol and not replaced.has(tile.symbol)
      if is_redefined or is_own_move.at(at) or @erased_with(at) is not none { continue }
      changes.set(point, @changed_tile_at(at, other))
    }
  }

  changes
}

// Furniture is in no patch, but it travels with the other's room, so the edge can tear it too.
fn Work.torn_furniture(self, other: Work) -> List<Point> {
  claim if routes.has_no_routes(other.routes) or @targets.is_empty() { result.is_empty() }

  var found = List<Point>()
  for target in @targets {
    block = @tiles_of_move(target, other)
    if patches.is_torn(block) { found += block.map(change => change.ends_at) }
  }

  found
}

// The tiles that this person changed by moving a block to `target`.
pub fn Work.tiles_of_move(self, target: Rect, other: Work) -> List<ChangedTile> {
  claim if routes.has_no_routes(other.routes) {
    every change in result { change.room is none }
  }

  var block = List<ChangedTile>()
  target.each_point(at => {
    if @actions.at(at) is :changed(_) | :filled(_) { block.push(@changed_tile_at(at, other)) }
  })

  block
}

// What this person's moves account for: each block at its new place, and the filler at its old one.
fn Work.moved_tiles(self) -> Grid<Bool> {
  claim @is_within_ends(result) and every target in @targets { is_filled(result, target) }

  var is_moved = @actions.map(_ => false)
  for index, target in @targets {
    invariant @is_within_ends(is_moved)
      and every done in @targets[..index] { is_filled(is_moved, done) }

    is_moved.fill(target, true)
  }

  for index, source in @sources {
    invariant @is_within_ends(is_moved) and every target in @targets { is_filled(is_moved, target) }

    filler = @fillers[index] else continue
    source.each_point(at => if @actions.at(at).tile()?.meaning == filler { is_moved.set(at, true) })
  }

  is_moved
}

pub fn Work.changed_tile_at(self, at: Point, other: Work) -> ChangedTile {
  require @routes.contains(at)
  claim @is_changed_tile_at(at, other, result)

  if other.routes.at(at).went_to is some(to) and @fate(at, to) is :left_in_place(_) {
    return ChangedTile {
      room: other.sources.find_where(source => source.contains(at)),
      ends_at: to,
    }
  }

  ChangedTile { room: none, ends_at: at }
}

// The terms of the claims above.

pub spec fn Work.has_no_changes(self) -> Bool {
  @targets.is_empty() and every at: Point { @actions.get(at) is not some(:changed(_)) }
}

pub spec fn Work.has_patches(
  self,
  other: Work,
  canvas: Canvas,
  base: Grid<Tile>,
  changes: Grid<ChangedTile?>,
) -> Bool {
  opaque

  @has_patch_tiles(other, canvas, base, changes, 0, canvas.height())
}

// Whether `changes` has only tiles that this person changed, other than by the legend alone or by
// moving a block there. Before `x` and `y`, it has all that are surely in a patch.
pub spec fn Work.has_patch_tiles(
  self,
  other: Work,
  canvas: Canvas,
  base: Grid<Tile>,
  changes: Grid<ChangedTile?>,
  x: Int,
  y: Int,
) -> Bool {
  changes.bounds() == base.bounds()
    and (every point: Point {
      if changes.contains(point) and changes.cell(point) is some(change) {
        any at: Point {
          @has_redrawn(canvas, base, at)
            and (@has_new_symbol(canvas, base, at)
              or @has_replaced(canvas, base, base.cell(point).symbol))
            and canvas.in_base(at) == point
            and @is_changed_tile_at(at, other, change)
        }
      }
    })
    and every at: Point {
      if at.precedes(x, y) and @is_in_patch(canvas, base, at) {
        canvas.in_base(at) is some(point) and patches.is_changed(changes, point)
      }
    }
}

// Whether this person changed a tile and its symbol, other than at either end of a move of theirs
// or in a moved room that they erased. Some other changed tiles are in patches too.
pub spec fn Work.is_in_patch(self, canvas: Canvas, base: Grid<Tile>, at: Point) -> Bool {
  @has_redrawn(canvas, base, at)
    and @has_new_symbol(canvas, base, at)
    and not is_in_any(@sources, at)
    and @erased_with(at) is none
}

// Whether this is a change that the other's room takes along.
pub spec fn Work.travels(self, other: Work, at: Point) -> Bool {
  (some(mine), some(theirs)) = (@routes.get(at), other.routes.get(at)) else return false
  is_still = mine.went_to is none and mine.came_from is none and not mine.is_unclear
  @is_changed_at(at) and is_still and theirs.went_to is not none
}

// Whether `strokes` has each tile of the original that this person has, unless it travels.
pub spec fn Work.has_strokes(
  self,
  other: Work,
  canvas: Canvas,
  base: Grid<Tile>,
  strokes: Grid<Stroke?>,
) -> Bool {
  canvas.is_size_of(strokes) and every at: Point {
    if canvas.contains(at)
        and base.get(canvas.in_base(at)) is some(was)
        and @actions.get(at)?.tile() is some(now)
        and not @travels(other, at) {
      strokes.cell(at) is some(stroke)
        and stroke.was == was.meaning
        and stroke.now == now.meaning
        and (stroke.is_in_patch or not @is_in_patch(canvas, base, at))
    }
  }
}

pub spec fn Work.has_redrawn(self, canvas: Canvas, base: Grid<Tile>, at: Point) -> Bool {
  canvas.contains(at)
    and @actions.get(at) is some(:changed(_))
    and base.get(canvas.in_base(at)) is not none
    and not is_in_any(@targets, at)
}

spec fn Work.has_new_symbol(self, canvas: Canvas, base: Grid<Tile>, at: Point) -> Bool {
  canvas.contains(at) and @actions.get(at)?.tile()?.symbol != base.get(canvas.in_base(at))?.symbol
}

// A change goes with the other's room, unless a move of this person's own begins or ends there.
pub spec fn Work.is_changed_tile_at(self, at: Point, other: Work, change: ChangedTile) -> Bool {
  (some(mine), some(theirs)) = (@routes.get(at), other.routes.get(at)) else return false
  is_still = mine.went_to is none and mine.came_from is none and not mine.is_unclear
  if is_still and theirs.went_to is some(to) {
    change.ends_at == to and change.room == other.sources.find_where(source => source.contains(at))
  } else {
    change.ends_at == at and change.room is none
  }
}

pub spec fn is_in_any(areas: [Rect], at: Point) -> Bool {
  any area in areas { area.contains(at) }
}

spec fn Work.is_within_ends(self, is_moved: Grid<Bool>) -> Bool {
  is_moved.bounds() == @actions.bounds() and every at: Point {
    if is_moved.get(at) == true { is_in_any(@targets, at) or is_in_any(@sources, at) }
  }
}

spec fn is_filled(is_moved: Grid<Bool>, area: Rect) -> Bool {
  every at: Point {
    if area.contains(at) { is_moved.get(at) != false }
  }
}
