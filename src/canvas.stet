// The canvas is where a merge is worked out. It has every row and column that any of the three maps
// has, including those that somebody deleted.

import ./align { Alignment }
import ./grid { Grid, Point, Rect }
import ./pairing { Pair, Pairing }
import ./sides { Side }

pub type Direction = columns | rows

pub fn Direction.pick<T>(self, of_columns: T, of_rows: T) -> read T {
  if self is :columns { of_columns } else { of_rows }
}

// The position that's so far `along` one of these lines.
pub fn Direction.point(self, line: Int, along: Int) -> Point {
  if self is :columns { Point { x: line, y: along } } else { Point { x: along, y: line } }
}

pub fn Direction.runs_through(self, line: Int, area: Rect) -> Bool {
  if self is :columns { area.left <= line < area.right } else { area.top <= line < area.bottom }
}

// A row or a column, with its index in each map that has it.
pub data Line { base: Int?, ours: Int?, theirs: Int? }

pub fn Line.index(self, side: Side) -> Int? {
  match side {
    :ours => @ours
    :theirs => @theirs
  }
}

pub fn Line.is_deleted_by(self, side: Side) -> Bool { @base is not none and @index(side) is none }

pub fn Line.is_deleted(self) -> Bool { @is_deleted_by(:ours) or @is_deleted_by(:theirs) }

// Whether only the other person has this line.
pub fn Line.is_foreign_to(self, side: Side) -> Bool { @base is none and @index(side) is none }

fn Line.is_in_every_map(self) -> Bool { @base is not none and not @is_deleted() }

// All of the canvas's rows, or all of its columns. Each map's lines are on it once each, in order.
pub type Axis { pub readonly lines: List<Line>, neighbors: List<List<Int>> }
  claim every at, line in @lines {
    if line.base is some(index) { index == base_count(@lines[..at]) }
  }
  claim is_numbered(@lines, :ours) and is_numbered(@lines, :theirs)
  claim every line in @lines { line != Line { base: none, ours: none, theirs: none } }

// How many of these lines the original has.
pub spec fn base_count(lines: [Line]) -> Int { lines.count(line => line.base is not none) }

// How many of these lines one person's copy has.
pub spec fn copy_count(lines: [Line], side: Side) -> Int {
  lines.count(line => line.index(side) is not none)
}

pub spec fn is_numbered(lines: [Line], side: Side) -> Bool {
  every at, line in lines {
    if line.index(side) is some(index) { index == copy_count(lines[..at], side) }
  }
}

// Whether the axis has all of a copy's lines, and they share a line with the original's just where
// the two were paired.
pub spec fn Axis.follows(self, side: Side, pairing: Pairing) -> Bool {
  base_count(@lines) == pairing.before_size
    and copy_count(@lines, side) == pairing.after_size
    and are_pairs_of(@lines, side, pairing.pairs)
}

spec fn are_pairs_of(lines: [Line], side: Side, pairs: [Pair]) -> Bool {
  every line in lines {
    every pair in pairs {
      (line.base == pair.before) == (line.index(side) == pair.after)
    }
      and if line.base is some(before) and line.index(side) is not none {
        any pair in pairs { pair.before == before }
      }
  }
}

pub fn Axis.new(ours: Pairing, theirs: Pairing) -> Axis {
  require ours.before_size == theirs.before_size
  claim result.follows(:ours, ours) and result.follows(:theirs, theirs)

  var lines = List<Line>(), next = 0, our_cursor = Cursor {}, their_cursor = Cursor {}
  loop {
    invariant 0 <= next <= ours.before_size and next == base_count(lines)

    invariant our_cursor.is_at(ours, next) and their_cursor.is_at(theirs, next)
    invariant our_cursor.next == copy_count(lines, :ours)
      and their_cursor.next == copy_count(lines, :theirs)
    invariant are_pairs_of(lines, :ours, ours.pairs) and are_pairs_of(lines, :theirs, theirs.pairs)

    // Lines that both people inserted at one place are taken to be the same lines.
    var line = Line {
      base: none,
      ours: our_cursor.inserted(ours),
      theirs: their_cursor.inserted(theirs),
    }

    if line.ours is none and line.theirs is none {
      if next == ours.before_size { break }
      line = Line {
        base: next,
        ours: our_cursor.paired(ours, next),
        theirs: their_cursor.paired(theirs, next),
      }

      next += 1
    }

    lines.push(line)
  }

  Axis { lines, neighbors: find_neighbors(lines) }
}

// How far a copy has been laid on an axis: its next line, and the next of its pairs.
type Cursor { next: Int = 0, pair: Int = 0 }

// `before` is the next line of the original.
spec fn Cursor.is_at(self, pairing: Pairing, before: Int) -> Bool {
  0 <= @pair <= pairing.pairs.size
    and 0 <= @next <= pairing.after_size
    and every i, pair in pairing.pairs {
      (pair.before < before) == (i < @pair) and (pair.after < @next) == (i < @pair)
    }
}

// Takes the copy's next line, if it's a new one.
fn Cursor.inserted(edit self, pairing: Pairing) -> Int? {
  if @next == (pairing.pairs.get(@pair)?.after else pairing.after_size) { return none }
  @next += 1
  @next - 1
}

// Takes the copy's next line, if it's paired with this line of the original.
fn Cursor.paired(edit self, pairing: Pairing, before: Int) -> Int? {
  if pairing.pairs.get(@pair)?.before != before { return none }
  @pair += 1
  @next += 1
  @next - 1
}

fn find_neighbors(lines: [Line]) -> List<List<Int>> {
  var neighbors = List.filled(lines.size, List<Int>())
  var previous: Int? = none, next: Int? = none
  for at, line in lines {
    if previous is some(index) { neighbors[at].push(index) }
    if line.is_in_every_map() { previous = at }
  }

  for at, line in reverse lines {
    if next is some(index) { neighbors[at].push(index) }
    if line.is_in_every_map() { next = at }
  }

  neighbors
}

// The nearest line on each side that all three maps have, where there is one.
pub fn Axis.neighbors_of(self, at: Int) -> [Int] { @neighbors[at] }

// Where certain lines are on the canvas.
pub fn Axis.lines_where(self, is_wanted: fn(Line) -> Bool) -> List<Int> {
  List.filled_by(@lines.size, at => at).filter(at => is_wanted(@lines[at]))
}

// For each line of one person's copy, whether all three maps have it.
pub fn Axis.common_lines(self, side: Side) -> List<Bool> {
  @lines.filter(line => line.index(side) is not none).map(line => line.is_in_every_map())
}

pub data Canvas { columns: Axis, rows: Axis }

pub fn Canvas.new(ours: Alignment, theirs: Alignment) -> Canvas {
  Canvas { columns: Axis(ours.columns, theirs.columns), rows: Axis(ours.rows, theirs.rows) }
}

pub fn Canvas.axis(self, direction: Direction) -> read Axis { direction.pick(@columns, @rows) }

// The column or the row that a position is on.
pub fn Canvas.line_at(self, direction: Direction, at: Point) -> Line {
  @axis(direction).lines[direction.pick(at.x, at.y)]
}

pub fn Canvas.width(self) -> Size { @columns.lines.size }
pub fn Canvas.height(self) -> Size { @rows.lines.size }

pub spec fn Canvas.contains(self, at: Point) -> Bool {
  0 <= at.x < @width() and 0 <= at.y < @height()
}

pub fn Canvas.is_size_of<T>(self, map: Grid<T>) -> Bool {
  map.width == @width() and map.height == @height()
}

// Where a position on the canvas is in the original.
pub fn Canvas.in_base(self, at: Point) -> Point? {
  Point { x: try @columns.lines[at.x].base, y: try @rows.lines[at.y].base }
}

// Where a position on the canvas is in one person's copy.
pub fn Canvas.in_copy(self, side: Side, at: Point) -> Point? {
  Point { x: try @columns.lines[at.x].index(side), y: try @rows.lines[at.y].index(side) }
}

pub fn Canvas.is_deleted_by(self, side: Side, at: Point) -> Bool {
  @columns.lines[at.x].is_deleted_by(side) or @rows.lines[at.y].is_deleted_by(side)
}

pub spec fn Canvas.is_deleted_at(self, side: Side, at: Point) -> Bool {
  @contains(at) and @is_deleted_by(side, at)
}

pub spec fn Canvas.is_deleted(self, at: Point) -> Bool {
  require @contains(at)

  @is_deleted_by(:ours, at) or @is_deleted_by(:theirs, at)
}

// The part of the canvas that a rectangle of the original is spread over.
pub fn Canvas.cover_in_base(self, rect: Rect) -> Rect {
  claim every at: Point {
    if @contains(at) and @in_base(at) is some(point) { result.contains(at) == rect.contains(point) }
  }

  proof @columns.is_ordered()
  proof @rows.is_ordered()
  @cover(rect, line => line.base)
}

// The same for a rectangle of one person's copy.
pub fn Canvas.cover_in_copy(self, side: Side, rect: Rect) -> Rect {
  claim every at: Point {
    if @contains(at) and @in_copy(side, at) is some(point) {
      result.contains(at) == rect.contains(point)
    }
  }

  proof @columns.is_ordered()
  proof @rows.is_ordered()
  @cover(rect, line => line.index(side))
}

// `index` gives a line's index in the map that the rectangle is from.
fn Canvas.cover(self, rect: Rect, index: fn(Line) -> Int?) -> Rect {
  Rect {
    left: @columns.find(rect.left, index),
    top: @rows.find(rect.top, index),
    right: @columns.find(rect.right - 1, index) + 1,
    bottom: @rows.find(rect.bottom - 1, index) + 1,
  }
}

pub fn Axis.find(self, wanted: Int, index: fn(Line) -> Int?) -> Int {
  @lines.find_where(line => index(line) == wanted) else panic("the canvas has every map's lines")
}

pub proof fn Axis.is_ordered(self) {
  claim every j, later in @lines {
    every i in 0..j {
      earlier = @lines[i]
      is_less(earlier.base, later.base)
        and is_less(earlier.ours, later.ours)
        and is_less(earlier.theirs, later.theirs)
    }
  }
}

pub spec fn is_less(one: Int?, other: Int?) -> Bool {
  if one is some(a) and other is some(b) { a < b } else { true }
}
