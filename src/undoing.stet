// Takes the changes that were given up out of a copy.
part of revision

pub fn Revision.without(
  self,
  basis: Basis,
  inventory: Inventory,
  given_up: Set<Change>,
) -> Revision {
  Inventory { overlay, side, .. } = inventory
  canvas = overlay.canvas
  var sheet = Sheet {
    inventory,
    given_up,
    cells: Grid.filled_by(canvas.width(), canvas.height(), at => {
      canvas.in_copy(side, at).map(point => @cells.at(point))
    }),
    erased_with: List.filled_by(inventory.work().erasures.size, index => {
      inventory.work().actions.at(inventory.footprint(:erasure(index))[0]).tile()
    }),
    column_origins: origins_of(canvas.columns, side, @columns),
    row_origins: origins_of(canvas.rows, side, @rows),
  }

  sheet.bring_back_lines()
  for change in given_up { sheet.redraw_tiles(change) }
  sheet.put_rooms_in_place()
  (columns, rows) = (sheet.lines(:columns), sheet.lines(:rows))
  cells = sheet.cut_out(columns, rows)
  map = cells.map(cell => cell.tile)
  Alignment { columns: searched_columns, rows: searched_rows } = @explanation.alignment
  alignment = Alignment {
    columns: sheet.pairing(:columns, searched_columns, map),
    rows: sheet.pairing(:rows, searched_rows, map),
  }

  Revision {
    cells,
    explanation: basis.recheck(map, Explanation { alignment, moves: sheet.moves(columns, rows) }),
    columns: columns.map(x => sheet.column_origins[x]),
    rows: rows.map(y => sheet.row_origins[y]),
    kept: @kept,
  }
}

// A copy that's being revised, laid on the canvas. It has no cell where a tile has to be guessed.
// `erased_with` has the filler of each of its erasures.
data Sheet {
  inventory: read Inventory,
  given_up: read Set<Change>,
  cells: Grid<Cell?>,
  erased_with: List<Tile?>,
  column_origins: List<Int>,
  row_origins: List<Int>,
}

fn origins_of(axis: Axis, side: Side, own: [Int]) -> List<Int> {
  var origins = List<Int>()
  for line in axis.lines {
    origins.push(if line.index(side) is some(index) { own[index] } else { origins.last() else 0 })
  }

  origins
}

// The lines of the canvas that the revised copy has.
fn Sheet.lines(self, direction: Direction) -> List<Int> {
  var found = List<Int>()
  for at, line in @inventory.overlay.canvas.axis(direction).lines {
    is_undone = @inventory.lines(direction)[at] is some(change) and @given_up.has(change)
    if (line.index(@inventory.side) is not none) != is_undone { found.push(at) }
  }

  found
}

fn Sheet.new_cell(self, at: Point, tile: Tile) -> Cell {
  Cell { tile, origin: Point { x: @column_origins[at.x], y: @row_origins[at.y] } }
}

fn Sheet.draw(edit self, at: Point, tile: Tile?) {
  @cells.set(at, tile.map(drawn => @new_cell(at, drawn)))
}

// Draws a tile of the original. A change to the legend is never given up, so it applies here too.
fn Sheet.restore(edit self, at: Point, tile: Tile?) {
  @draw(at, tile.map(original => @inventory.left_alone(original)))
}

// What's at a position where this person drew nothing. It's none on their new lines.
fn Sheet.bare_tile(self, at: Point) -> Tile? {
  original = try @inventory.overlay.original.at(at)
  if @inventory.move_from(at) is some(move) and not @given_up.has(:move(move)) {
    return @inventory.filler(move) else original
  }

  // If some of an erased room came back, the rest of the erasure would travel, with no conflict.
  if @inventory.erasure_at(at) is some(index) and not @given_up.has(:erasure(index)) {
    return @erased_with[index]
  }

  original
}

fn Sheet.bring_back_lines(edit self) {
  columns = @lines(:columns)
  for y in @lines(:rows) {
    for x in columns {
      at = Point { x, y }
      if @cells.at(at) is none { @restore(at, @bare_tile(at)) }
    }
  }
}

fn Sheet.redraw_tiles(edit self, change: Change) {
  match change {
    :edits(_) | :erasure(_) | :patch(_) | :lone_tile(_) => for at in @inventory.footprint(change) {
      @take_back(at)
    }
    :clash(_, at) => {
      cell = @new_cell(at, @yielded_tile(at))
      is_on_new_line = @inventory.overlay.original.at(at) is none
      @cells.set(at, Cell { ..cell, is_fill_in: is_on_new_line })
    }
    :deleted(_) | :inserted(_) | :move(_) => {}
    :unclear_move => panic("an unclear move is never given up")
  }
}

// If it was the legend that gave a tile its meaning, giving it up brings back the old one.
fn Sheet.take_back(edit self, at: Point) {
  tile = @unedited(at)
  @restore(at, tile)
  if @cells.at(at)?.tile.meaning == @inventory.work().actions.at(at).tile()?.meaning {
    @draw(at, tile)
  }
}

// The same as the ground, unless this person moved a room here.
fn Sheet.unedited(self, at: Point) -> Tile? {
  move = @inventory.move_to(at) else return @bare_tile(at)
  @inventory.overlay.base.at(@inventory.in_copy(at).minus(@inventory.moves()[move].offset))
}

// What the loser of an X has in its place, so that the winner's tile is taken. That's the
// original's tile, unless there's none, or it has left with the loser's room.
fn Sheet.yielded_tile(self, at: Point) -> Tile {
  Inventory { overlay, side, .. } = @inventory
  route = overlay.work(side).routes.at(at)
  source = if route.went_to is none { route.came_from else at } else { route.came_from }
  if source is some(from) and overlay.original.at(from) is some(tile) { return tile }
  overlay.work(side.other()).actions.at(at).tile() else panic("both have a tile at an X")
}

// Takes each room whose move is given up back to its old place. A room that stays is closed up
// toward its top left corner, if lines came back through it.
fn Sheet.put_rooms_in_place(edit self) {
  (columns, rows) = (@lines(:columns), @lines(:rows))
  var vacated = List<(Point, Tile?)>(), placed = List<(Point, Cell?)>()
  for move, block in @inventory.moves() {
    steps = @inventory.steps(move)
    first = in_revision(columns, rows, steps[0].1)
    (is_given_up, filler) = (@given_up.has(:move(move)), @inventory.filler(move))
    for index, (from, to) in steps {
      width = block.source.width()
      place = if is_given_up {
        from
      } else {
        Point { x: columns[first.x + index % width], y: rows[first.y + index / width] }
      }

      if place == to and not is_given_up { continue }
      vacated.push((to, @bare_tile(to) else filler))
      placed.push((place, @cells.at(to)))
    }
  }

  for (at, tile) in vacated { @restore(at, tile) }
  for (at, cell) in placed { @cells.set(at, cell) }
}

// Leaves out the lines that the revised copy lacks, and guesses its missing tiles as at a crossing.
fn Sheet.cut_out(self, columns: [Int], rows: [Int]) -> Grid<Cell> {
  Inventory { overlay, side, .. } = @inventory
  outcomes =
    @cells.map(cell => if cell is some(drawn) { Outcome.settled(drawn.tile) } else { :blank })

  // The guess becomes part of this copy, so it has a symbol that the copy is drawn with.
  map = overlay.edit_by(side).map
  usual = tiles.usual_tile(map, map.values())
  Grid.filled_by(columns.size, rows.size, point => {
    at = Point { x: columns[point.x], y: rows[point.y] }
    if @cells.at(at) is some(cell) { return cell }
    guess = crossing.filled(overlay.canvas, outcomes, at).shown() else usual

    // The guess mustn't put back the very tile that was given up.
    is_back = guess.meaning == overlay.work(side).actions.at(at).tile()?.meaning
    Cell { ..@new_cell(at, if is_back { usual } else { guess }), is_fill_in: true }
  })
}

// Where a position on the canvas is in the revised copy, which has these of its lines.
fn in_revision(columns: [Int], rows: [Int], at: Point) -> Point {
  Point { x: columns.partition_point(x => x < at.x), y: rows.partition_point(y => y < at.y) }
}

// Pairs the revised copy's lines with the original's. New lines that had slid go back to where
// they were `searched`, since they may have slid because of something that was given up.
fn Sheet.pairing(self, direction: Direction, searched: Pairing, map: Grid<Tile>) -> Pairing {
  Inventory { overlay, side, .. } = @inventory
  slid = overlay.edit_by(side).explanation.alignment
  ways_back = sliding.ways_back(searched, slid.lines(direction))
  lines = @lines(direction).map(at => overlay.canvas.axis(direction).lines[at])
  var pairs = List<Pair>()
  for after, line in lines {
    if line.base is some(before) { pairs.push(Pair { before, after }) }
  }

  paired = Pairing { before_size: searched.before_size, after_size: lines.size, pairs }
  sliding.slid_back(
    map,
    direction,
    paired,
    lines.map(line => ways_back[line.index(side) else return 0]),
  )
}

// The moves that are left. One that raised no doubt may be unclear, and be gone with its new lines.
fn Sheet.moves(self, columns: [Int], rows: [Int]) -> Moves {
  var recognized = List<Block>()
  for move, block in @inventory.moves() {
    if not @given_up.has(:move(move)) { recognized.push(@renumbered(block, columns, rows)) }
  }

  removed = @given_up.filter_map(change => if change is :inserted(lines) { lines } else { none })
  unclear = @inventory.overlay.edit_by(@inventory.side).explanation.moves.unclear
    .filter(block => not removed.any(lines => lines.run_through(block.target())))
  Moves { recognized, unclear: unclear.map(block => @renumbered(block, columns, rows)) }
}

fn Sheet.renumbered(self, block: Block, columns: [Int], rows: [Int]) -> Block {
  corner = routes.target_of(@inventory.overlay.canvas, @inventory.side, block).corner()
  Block { ..block, offset: in_revision(columns, rows, corner).minus(block.source.corner()) }
}
