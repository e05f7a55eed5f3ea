// Lays one person's moves on the canvas, a tile at a time.

import ./blocks { Block }
import ./canvas { Axis, Canvas, Line, Side }
import ./grid { Grid, Point, Rect }
import ./moves { Moves }

pub data Route {
  went_to: Point? = none,
  came_from: Point? = none,
  is_unclear: Bool = false,
  is_split: Bool = false,      // the other's new line cuts a moved room here, at either end
  is_stretched: Bool = false,  // it does so at the room's new place, which leaves a gap in the room
}

pub fn lay_out(canvas: Canvas, side: Side, mine: Moves, others: Moves) -> Grid<Route> {
  var routes = Grid.filled_by(canvas.width(), canvas.height(), _ => Route {})
  rooms = others.recognized.map(block => source_of(canvas, block))
  for block in mine.unclear {
    if is_furniture(canvas, side, block, rooms) { continue }
    source_of(canvas, block).each_point(at => routes.set(at, Route { is_unclear: true }))
  }

  for block in mine.recognized {
    target = target_of(canvas, side, block)
    if not is_furniture(canvas, side, block, rooms) {
      add_move(edit routes, canvas, side, block)
    } else if not rooms.any(room => room.encloses(target)) {
      // It has left the other's room, so it stays where their new lines can run through it.
      stretch(edit routes, target, at => {
        is_foreign(canvas.columns.lines[at.x], side) or is_foreign(canvas.rows.lines[at.y], side)
      })
    }
  }

  routes
}

// Moving something small within, into or out of a room that the other person moved is just an edit
// of that room, so it travels as any other does.
fn is_furniture(canvas: Canvas, side: Side, block: Block, rooms: [Rect]) -> Bool {
  [source_of(canvas, block), target_of(canvas, side, block)].any(end => {
    rooms.any(room => room.encloses(end) and end.area() * 2 <= room.area())
  })
}

pub fn source_of(canvas: Canvas, block: Block) -> Rect {
  canvas.cover(block.source, line => line.base)
}

pub fn target_of(canvas: Canvas, side: Side, block: Block) -> Rect {
  canvas.cover(block.target(), line => line.index(side))
}

fn add_move(edit routes: Grid<Route>, canvas: Canvas, side: Side, block: Block) {
  source = source_of(canvas, block)
  target = target_of(canvas, side, block)
  columns = Passage(canvas.columns, side, (source.left, source.right), (target.left, target.right))
  rows = Passage(canvas.rows, side, (source.top, source.bottom), (target.top, target.bottom))
  for row in rows.steps {
    for column in columns.steps {
      from = Point { x: column.from, y: row.from }
      to = Point { x: column.to, y: row.to }
      routes.set(from, Route { ..routes.at(from), went_to: to, is_unclear: false })
      routes.set(to, Route { ..routes.at(to), came_from: from })
    }
  }

  for end in [source, target] {
    end.each_point(at => {
      is_on_cut = columns.cuts.has(at.x) or rows.cuts.has(at.y)
      if is_on_cut and not canvas.is_deleted_by(side, at) {
        routes.set(at, Route { ..routes.at(at), is_split: true })
      }
    })
  }

  stretch(edit routes, target, at => columns.cuts.has(at.x) or rows.cuts.has(at.y))
}

fn stretch(edit routes: Grid<Route>, target: Rect, is_in_gap: fn(Point) -> Bool) {
  target.each_point(at => {
    if is_in_gap(at) {
      routes.set(at, Route { ..routes.at(at), is_stretched: true })
    }
  })
}

data Step { from: Int, to: Int }

// Where each of a block's rows goes, or each of its columns. The other person may have inserted
// lines through either end. Those travel too if both ends have them at the same places, and
// otherwise they're `cuts`.
data Passage { steps: List<Step>, cuts: Set<Int> }

fn Passage.new(axis: Axis, side: Side, source: (Int, Int), target: (Int, Int)) -> Passage {
  // The mover's own insertions aren't part of the source, nor are their deletions of the target.
  var from = lines_within(axis, source, line => line.base is not none or is_foreign(line, side))
  var to = lines_within(axis, target, line => not line.is_deleted_by(side))
  var cuts = Set<Int>()
  if from.map(at => is_foreign(axis.lines[at], side))
      != to.map(at => is_foreign(axis.lines[at], side)) {
    cuts = Set.of((from + to).filter(at => is_foreign(axis.lines[at], side)))
    from.retain(at => not cuts.has(at))
    to.retain(at => not cuts.has(at))
  }

  Passage { steps: List.filled_by(from.size, i => Step { from: from[i], to: to[i] }), cuts }
}

// Whether only the other person has this line.
fn is_foreign(line: Line, side: Side) -> Bool { line.base is none and line.index(side) is none }

fn lines_within(axis: Axis, span: (Int, Int), is_wanted: fn(Line) -> Bool) -> List<Int> {
  List.filled_by(span.1 - span.0, i => span.0 + i).filter(at => is_wanted(axis.lines[at]))
}
