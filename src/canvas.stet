// The canvas is where a merge is worked out. It has every row and column that any of the three maps
// has, including those that somebody deleted.

import ./align { Alignment }
import ./grid { Point, Rect }
import ./pairing { Pairing }

pub type Side = ours | theirs

pub table Side.other(self) -> Side {
  :ours   => :theirs
  :theirs => :ours
}

// A row or a column, with its index in each map that has it.
pub data Line { base: Int?, ours: Int?, theirs: Int? }

pub fn Line.index(self, side: Side) -> Int? {
  match side {
    :ours => @ours
    :theirs => @theirs
  }
}

pub fn Line.is_deleted_by(self, side: Side) -> Bool { @base is not none and @index(side) is none }

pub fn Line.is_deleted(self) -> Bool { @is_deleted_by(:ours) or @is_deleted_by(:theirs) }

fn Line.is_in_every_map(self) -> Bool { @base is not none and not @is_deleted() }

// All of the canvas's rows, or all of its columns.
pub type Axis { pub readonly lines: List<Line>, neighbors: List<List<Int>> }

pub fn Axis.new(ours: Pairing, theirs: Pairing) -> Axis {
  require ours.before_size == theirs.before_size

  our_places = ours.forward()
  their_places = theirs.forward()
  our_insertions = insertions(ours)
  their_insertions = insertions(theirs)
  var lines = List<Line>()
  for at in 0..=ours.before_size {
    // Lines that both people inserted at one place are taken to be the same lines.
    for nth in 0..max(our_insertions[at].size, their_insertions[at].size) {
      lines.push(Line {
        base: none,
        ours: our_insertions[at].get(nth),
        theirs: their_insertions[at].get(nth),
      })
    }

    if at < ours.before_size {
      lines.push(Line { base: at, ours: our_places[at], theirs: their_places[at] })
    }
  }

  Axis { lines, neighbors: find_neighbors(lines) }
}

// The copy's new lines before each line of the original, and last those after the end.
fn insertions(lines: Pairing) -> List<List<Int>> {
  var found = List.filled(lines.before_size + 1, List<Int>()), gap = 0
  for at, origin in lines.backward() {
    if origin is some(before) { gap = before + 1 } else { found[gap].push(at) }
  }

  found
}

fn find_neighbors(lines: [Line]) -> List<List<Int>> {
  var neighbors = List.filled(lines.size, List<Int>())
  var previous: Int? = none, next: Int? = none
  for at, line in lines {
    if previous is some(index) { neighbors[at].push(index) }
    if line.is_in_every_map() { previous = at }
  }

  for at, line in reverse lines {
    if next is some(index) { neighbors[at].push(index) }
    if line.is_in_every_map() { next = at }
  }

  neighbors
}

// The nearest line on each side that all three maps have, where there is one.
pub fn Axis.neighbors_of(self, at: Int) -> [Int] { @neighbors[at] }

pub data Canvas { columns: Axis, rows: Axis }

pub fn Canvas.new(ours: Alignment, theirs: Alignment) -> Canvas {
  Canvas { columns: Axis(ours.columns, theirs.columns), rows: Axis(ours.rows, theirs.rows) }
}

pub fn Canvas.width(self) -> Size { @columns.lines.size }
pub fn Canvas.height(self) -> Size { @rows.lines.size }

// Where a position on the canvas is in the original.
pub fn Canvas.in_base(self, at: Point) -> Point? {
  Point { x: try @columns.lines[at.x].base, y: try @rows.lines[at.y].base }
}

// Where a position on the canvas is in one person's copy.
pub fn Canvas.in_copy(self, side: Side, at: Point) -> Point? {
  Point { x: try @columns.lines[at.x].index(side), y: try @rows.lines[at.y].index(side) }
}

pub fn Canvas.is_deleted_by(self, side: Side, at: Point) -> Bool {
  @columns.lines[at.x].is_deleted_by(side) or @rows.lines[at.y].is_deleted_by(side)
}

// The positions to the left, to the right, above and below, on the nearest lines that every map
// has.
pub fn Canvas.neighbors_of(self, at: Point) -> List<Point> {
  @columns.neighbors_of(at.x).map(x => Point { ..at, x })
    + @rows.neighbors_of(at.y).map(y => Point { ..at, y })
}

// The part of the canvas that a rectangle of one map is spread over. `index` gives a line's index
// in that map.
pub fn Canvas.cover(self, rect: Rect, index: fn(Line) -> Int?) -> Rect {
  Rect {
    left: @columns.find(rect.left, index),
    top: @rows.find(rect.top, index),
    right: @columns.find(rect.right - 1, index) + 1,
    bottom: @rows.find(rect.bottom - 1, index) + 1,
  }
}

fn Axis.find(self, wanted: Int, index: fn(Line) -> Int?) -> Int {
  @lines.find_where(line => index(line) == wanted) else panic("the canvas has every map's lines")
}
