// Lays one person's moves on the canvas, a tile at a time.

import ./blocks { Block }
import ./canvas { Axis, Canvas, Line }
import ./grid { Grid, Point, Rect }
import ./moves { Moves }
import ./pairing { Run }
import ./sides { Side }

pub data Route {
  went_to: Point? = none,
  came_from: Point? = none,
  is_unclear: Bool = false,
  is_split: Bool = false,      // the other's new line cuts a moved room here, at either end
  is_stretched: Bool = false,  // it does so at the room's new place, which pulls the room apart
}

// How a moved block is merged. Moving something small within, into or out of a room that the other
// person moved is just an edit of that room, so it needs no routes to travel as any other does.
pub type Role =
  | room       // it has routes, and the other's new lines can cut it at either end
  | furniture  // it ends up in the other's room, where nothing cuts it
  | taken_out  // furniture that has left that room, so their new lines cut it at its new place

// `rooms` are the old places of the other's moves. An edit can't carry the other's work along, so
// furniture that they `reworked` is laid out as a room after all.
pub fn role_of(
  canvas: Canvas,
  side: Side,
  block: Block,
  rooms: [Rect],
  reworked: Set<Block>,
) -> Role {
  if not is_furniture(canvas, side, block, rooms) or reworked.has(block) { return :room }
  target = target_of(canvas, side, block)
  if rooms.any(room => room.encloses(target)) { :furniture } else { :taken_out }
}

// `reworked` has those of my blocks that the other person changed or moved.
pub fn lay_out(
  canvas: Canvas,
  side: Side,
  mine: Moves,
  others: Moves,
  reworked: Set<Block>,
) -> Grid<Route> {
  claim are_routes(result, canvas, side, mine.recognized)
  claim has_doubts_only_in(result, canvas, mine.unclear)
  claim if mine.recognized.is_empty() and mine.unclear.is_empty() { has_no_routes(result) }
  claim every block in mine.recognized {
    is_laid(result, canvas, side, block)
      or (is_furniture(canvas, side, block, sources_of(canvas, others)) and not reworked.has(block))
  }

  var routes = Grid.filled_by(canvas.width(), canvas.height(), _ => Route {})
  rooms = sources_of(canvas, others)
  for block in mine.unclear {
    invariant are_routes(routes, canvas, side, [])

    if role_of(canvas, side, block, rooms, reworked) is not :room { continue }
    source_of(canvas, block).each_point(at => routes.set(at, Route { is_unclear: true }))
  }

  for index, block in mine.recognized {
    invariant every done in mine.recognized[..index] {
      is_laid(routes, canvas, side, done)
        or (is_furniture(canvas, side, done, rooms) and not reworked.has(done))
    }

    match role_of(canvas, side, block, rooms, reworked) {
      :room => add_move(edit routes, canvas, side, block)
      :furniture => {}
      :taken_out => {
        target = target_of(canvas, side, block)
        stretch(edit routes, target, at => is_on_foreign_line(canvas, side, at))
      }
    }
  }

  routes
}

// Whether either end of the block is a small part of one of these rooms.
pub fn is_furniture(canvas: Canvas, side: Side, block: Block, rooms: [Rect]) -> Bool {
  claim if result {
    any room in rooms {
      is_small_in(source_of(canvas, block), room)
        or is_small_in(target_of(canvas, side, block), room)
    }
  }

  [source_of(canvas, block), target_of(canvas, side, block)].any(end => {
    rooms.any(room => is_small_part(end, room))
  })
}

pub fn is_small_part(piece: Rect, room: Rect) -> Bool {
  room.encloses(piece) and piece.area() * 2 <= room.area()
}

pub fn sources_of(canvas: Canvas, moves: Moves) -> List<Rect> {
  moves.recognized.map(block => source_of(canvas, block))
}

pub fn source_of(canvas: Canvas, block: Block) -> Rect { canvas.cover_in_base(block.source) }

pub fn target_of(canvas: Canvas, side: Side, block: Block) -> Rect {
  canvas.cover_in_copy(side, block.target())
}

fn add_move(edit routes: Grid<Route>, canvas: Canvas, side: Side, block: Block) {
  proved require canvas.is_size_of(routes) and is_linked(routes)
  claim canvas.is_size_of(routes) and is_linked(routes) and is_laid(routes, canvas, side, block)
  claim adds_routes(old routes, routes, canvas, side, block)
    and adds_marks(old routes, routes, canvas, side)

  (columns, rows) = passages(canvas, side, block)
  link_all(edit routes, columns.steps, rows.steps)
  spec linked = routes

  target = target_of(canvas, side, block)
  ends = [source_of(canvas, block), target]

  // A line that the mover deleted is only kept to show a cut if no other line can show it.
  is_in_sight = ends.any(end => {
    end.any(at => is_on_cut(columns, rows, at) and not canvas.is_deleted_by(side, at))
  })

  for end in ends {
    invariant only_marks(linked, routes, canvas, side)

    end.each_point(at => {
      invariant only_marks(linked, routes, canvas, side)

      if is_on_cut(columns, rows, at) and not (is_in_sight and canvas.is_deleted_by(side, at)) {
        routes.set(at, Route { ..routes.at(at), is_split: true })
      }
    })
  }

  prove every at: Point {
    if canvas.contains(at) and target.contains(at) and not canvas.is_deleted_by(side, at) {
      routes.cell(at).came_from is not none or is_on_cut(columns, rows, at)
    }
  }

  stretch(edit routes, target, at => is_on_cut(columns, rows, at))
}

fn passages(canvas: Canvas, side: Side, block: Block) -> (Passage, Passage) {
  Block { source, offset } = block
  columns = Passage(canvas.columns, side, Run { start: source.left, end: source.right }, offset.x)
  rows = Passage(canvas.rows, side, Run { start: source.top, end: source.bottom }, offset.y)
  (columns, rows)
}

// The other's new columns that cut a moved block at either end, and their new rows that do.
pub fn cuts_of(canvas: Canvas, side: Side, block: Block) -> (Set<Int>, Set<Int>) {
  (columns, rows) = passages(canvas, side, block)
  (columns.cuts, rows.cuts)
}

fn is_on_cut(columns: Passage, rows: Passage, at: Point) -> Bool {
  columns.cuts.has(at.x) or rows.cuts.has(at.y)
}

fn link_all(edit routes: Grid<Route>, columns: [Step], rows: [Step]) {
  proved require is_linked(routes)
  claim is_linked(routes) and adds_steps(old routes, routes, columns, rows)
  claim every row in rows {
    every column in columns { has_step(routes, column, row) }
  }

  for row in rows {
    for column in columns {
      invariant is_linked(routes) and adds_steps(old routes, routes, columns, rows)

      link(edit routes, Point { x: column.from, y: row.from }, Point { x: column.to, y: row.to })
    }
  }
}

fn link(edit routes: Grid<Route>, from: Point, to: Point) {
  // The search never lets two blocks overlap at the same end. If it did, an edit could get lost.
  require routes.contains(from), routes.contains(to)
  require routes.at(from).went_to is none, routes.at(to).came_from is none

  routes.set(from, Route { ..routes.at(from), went_to: to, is_unclear: false })
  routes.set(to, Route { ..routes.at(to), came_from: from })
}

fn stretch(edit routes: Grid<Route>, target: Rect, is_on_new_line: fn(Point) -> Bool) {
  claim is_stretched_where(old routes, routes, at => target.contains(at) and is_on_new_line(at))

  for y in target.top..target.bottom {
    for x in target.left..target.right {
      invariant is_stretched_where(
        old routes,
        routes,
        at => target.contains(at) and at.precedes(x, y) and is_on_new_line(at),
      )

      at = Point { x, y }
      if is_on_new_line(at) {
        routes.set(at, Route { ..routes.at(at), is_stretched: true })
      }
    }
  }
}

data Step { from: Int, to: Int }

// Where each of a block's rows goes, or each of its columns. The other person may have inserted
// lines through either end. Those travel too if both ends have them at the same places, and
// otherwise they're `cuts`.
data Passage { steps: List<Step>, cuts: Set<Int> }

fn Passage.new(axis: Axis, side: Side, run: Run, offset: Int) -> Passage {
  require run.start < run.end
  claim every step in result.steps { is_step(axis, side, run, offset, step.from, step.to) }
  claim every at, line in axis.lines {
    if line.base is some(index) and run.start <= index < run.end {
      any step in result.steps { step.from == at }
    }
  }

  claim every at, line in axis.lines {
    first = axis.find(run.start + offset, other => other.index(side))
    last = axis.find(run.end - 1 + offset, other => other.index(side))
    if first <= at <= last and not line.is_deleted_by(side) {
      result.cuts.has(at) or any step in result.steps { step.to == at }
    }
  }

  claim every at in result.cuts { is_foreign_at(axis, side, at) }

  proof axis.is_ordered()
  var steps = List.filled_by(run.size(), i => Step {
    from: axis.find(run.start + i, line => line.base),
    to: axis.find(run.start + i + offset, line => line.index(side)),
  })

  prove every at, line in axis.lines {
    if line.base is some(index) and run.start <= index < run.end {
      steps[index - run.start].from == at
    }
  }

  prove every at, line in axis.lines {
    if line.index(side) is some(index) and run.start <= index - offset < run.end {
      steps[index - offset - run.start].to == at
    }
  }

  // The mover's own insertions aren't part of the source, nor are their deletions of the target.
  (first, last) = (steps[0], steps[steps.size - 1])
  from = lines_within(
    axis,
    first.from,
    last.from,
    line => line.base is not none or line.is_foreign_to(side),
  )
  to = lines_within(axis, first.to, last.to, line => not line.is_deleted_by(side))
  if from.map(at => is_foreign_at(axis, side, at)) != to.map(at => is_foreign_at(axis, side, at)) {
    return Passage { steps, cuts: Set.of((from + to).filter(at => is_foreign_at(axis, side, at))) }
  }

  prove from.size == to.size and every i in 0..to.size {
    is_foreign_at(axis, side, from[i]) == is_foreign_at(axis, side, to[i])
  }

  spec own_steps = steps
  for i, at in to {
    invariant own_steps.is_prefix_of(steps)
    invariant every step in steps { is_step(axis, side, run, offset, step.from, step.to) }
    invariant every done in to[..i] {
      if is_foreign_at(axis, side, done) {
        any step in steps { step.to == done }
      }
    }

    if is_foreign_at(axis, side, at) { steps.push(Step { from: from[i], to: at }) }
  }

  Passage { steps, cuts: Set() }
}

fn lines_within(axis: Axis, first: Int, last: Int, is_wanted: fn(Line) -> Bool) -> List<Int> {
  claim every at in result { 0 <= at < axis.lines.size }
  claim every at, line in axis.lines {
    if first <= at <= last and is_wanted(line) { result.has(at) }
  }

  var found = List<Int>()
  for at in first..last + 1 {
    if is_wanted(axis.lines[at]) { found.push(at) }
  }

  found
}

// The terms of the claims above.

// Whether these could be the routes of this person's moves. Each leads from a tile of a block to
// that tile's new place, and only the other person's new lines can cut a block.
pub spec fn are_routes(routes: Grid<Route>, canvas: Canvas, side: Side, moves: [Block]) -> Bool {
  canvas.is_size_of(routes) and is_linked(routes) and every at: Point {
    if routes.contains(at) {
      route = routes.cell(at)
      (route.went_to is not some(to) or any block in moves { carries(canvas, side, block, at, to) })
        and (not is_cut(route) or is_on_foreign_line(canvas, side, at))
    }
  }
}

// Whether a tile of the original is unclear only if it's in one of these blocks.
pub spec fn has_doubts_only_in(routes: Grid<Route>, canvas: Canvas, unclear: [Block]) -> Bool {
  every at: Point {
    if routes.get(at)?.is_unclear == true
        and canvas.contains(at)
        and canvas.in_base(at) is some(point) {
      any block in unclear { block.source.contains(point) }
    }
  }
}

pub spec fn has_no_routes(routes: Grid<Route>) -> Bool {
  every at: Point {
    if routes.contains(at) { routes.cell(at) == Route {} }
  }
}

pub spec fn is_laid(routes: Grid<Route>, canvas: Canvas, side: Side, block: Block) -> Bool {
  has_routes(routes, canvas, side, block) and has_no_hidden_stretch(routes, canvas, side, block)
}

// Whether every tile of the block's new place either came with it, or is marked as stretched.
pub spec fn has_no_hidden_stretch(
  routes: Grid<Route>,
  canvas: Canvas,
  side: Side,
  block: Block,
) -> Bool {
  canvas.is_size_of(routes) and every at: Point {
    if canvas.contains(at)
        and is_in_target(canvas, side, block, at)
        and not canvas.is_deleted_by(side, at) {
      routes.cell(at).came_from is not none or routes.cell(at).is_stretched
    }
  }
}

pub spec fn is_in_target(canvas: Canvas, side: Side, block: Block, at: Point) -> Bool {
  target_of(canvas, side, block).contains(at)
}

// Whether each of the block's tiles has a route to its new place.
pub spec fn has_routes(routes: Grid<Route>, canvas: Canvas, side: Side, block: Block) -> Bool {
  canvas.is_size_of(routes) and every from: Point {
    if canvas.contains(from)
        and canvas.in_base(from) is some(point)
        and block.source.contains(point) {
      routes.cell(from).went_to is some(to) and carries(canvas, side, block, from, to)
    }
  }
}

// Whether what leaves always arrives, and what arrives always came from somewhere.
pub spec fn is_linked(routes: Grid<Route>) -> Bool {
  every at: Point {
    if routes.contains(at) {
      route = routes.cell(at)
      (route.went_to is not some(to) or (routes.contains(to) and routes.cell(to).came_from == at))
        and (route.came_from is not some(from)
          or (routes.contains(from) and routes.cell(from).went_to == at))
    }
  }
}

// Whether a block takes the tile at one position to another. From a line that the other person
// inserted, it can only take it to another such line.
pub spec fn carries(canvas: Canvas, side: Side, block: Block, from: Point, to: Point) -> Bool {
  Block { source, offset } = block
  is_step(
    canvas.columns,
    side,
    Run { start: source.left, end: source.right },
    offset.x,
    from.x,
    to.x,
  )
    and is_step(
      canvas.rows,
      side,
      Run { start: source.top, end: source.bottom },
      offset.y,
      from.y,
      to.y,
    )
}

spec fn is_step(axis: Axis, side: Side, run: Run, offset: Int, from: Int, to: Int) -> Bool {
  (some(old_line), some(new_line)) = (axis.lines.get(from), axis.lines.get(to)) else return false
  index = old_line.base else return old_line.is_foreign_to(side) and new_line.is_foreign_to(side)
  run.start <= index < run.end and new_line.index(side) is some(moved) and moved == index + offset
}

spec fn is_small_in(end: Rect, room: Rect) -> Bool {
  room.left <= end.left
    and end.right <= room.right
    and room.top <= end.top
    and end.bottom <= room.bottom
    and 2 * (end.right - end.left) * (end.bottom - end.top)
      <= (room.right - room.left) * (room.bottom - room.top)
}

spec fn is_cut(route: Route) -> Bool { route.is_split or route.is_stretched }

fn is_foreign_at(axis: Axis, side: Side, at: Int) -> Bool {
  axis.lines.get(at) is some(line) and line.is_foreign_to(side)
}

fn is_on_foreign_line(canvas: Canvas, side: Side, at: Point) -> Bool {
  is_foreign_at(canvas.columns, side, at.x) or is_foreign_at(canvas.rows, side, at.y)
}

spec fn has_step(routes: Grid<Route>, column: Step, row: Step) -> Bool {
  from = Point { x: column.from, y: row.from }
  routes.contains(from) and routes.cell(from).went_to == Point { x: column.to, y: row.to }
}

// Each of the rest says how a function may change the routes.

spec fn is_stretched_where(
  before: Grid<Route>,
  after: Grid<Route>,
  is_on_new_line: fn(Point) -> Bool,
) -> Bool {
  before.bounds() == after.bounds() and every at: Point {
    if after.contains(at) {
      route = before.cell(at)
      after.cell(at) == Route { ..route, is_stretched: route.is_stretched or is_on_new_line(at) }
    }
  }
}

spec fn only_marks(before: Grid<Route>, after: Grid<Route>, canvas: Canvas, side: Side) -> Bool {
  adds_marks(before, after, canvas, side) and every at: Point {
    if after.contains(at) {
      after.cell(at).went_to == before.cell(at).went_to
        and after.cell(at).came_from == before.cell(at).came_from
    }
  }
}

spec fn adds_marks(before: Grid<Route>, after: Grid<Route>, canvas: Canvas, side: Side) -> Bool {
  before.bounds() == after.bounds() and every at: Point {
    if after.contains(at) {
      (was, now) = (before.cell(at), after.cell(at))
      (now.is_stretched or not was.is_stretched)
        and (was.is_unclear or not now.is_unclear)
        and (not is_cut(now) or is_cut(was) or is_on_foreign_line(canvas, side, at))
    }
  }
}

spec fn adds_routes(
  before: Grid<Route>,
  after: Grid<Route>,
  canvas: Canvas,
  side: Side,
  block: Block,
) -> Bool {
  before.bounds() == after.bounds() and every at: Point {
    if after.contains(at) and after.cell(at).went_to != before.cell(at).went_to {
      before.cell(at).went_to is none
        and after.cell(at).went_to is some(to)
        and carries(canvas, side, block, at, to)
    }
  }
}

spec fn adds_steps(before: Grid<Route>, after: Grid<Route>, columns: [Step], rows: [Step]) -> Bool {
  before.bounds() == after.bounds() and every at: Point {
    if after.contains(at) {
      is_cut(after.cell(at)) == is_cut(before.cell(at))
        and after.cell(at).is_stretched == before.cell(at).is_stretched
        and (before.cell(at).is_unclear or not after.cell(at).is_unclear)
        and if after.cell(at).went_to != before.cell(at).went_to {
          before.cell(at).went_to is none
            and after.cell(at).went_to is some(to)
            and columns.has(Step { from: at.x, to: to.x })
            and rows.has(Step { from: at.y, to: to.y })
        }
    }
  }
}
