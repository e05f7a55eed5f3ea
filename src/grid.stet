// Rectangles of values. Positions count from 0, with x to the right and y downward.

pub data Point { x: Int, y: Int }

pub type Grid<T> { pub readonly width: Size, pub readonly height: Size, cells: List<T> }
  claim @cells.size == @width * @height

// The value at a point, for claims. They can't see how the cells are laid out, and needn't.
pub spec fn Grid.cell(self, point: Point) -> T {
  opaque

  require @contains(point)

  @cells[point.y * @width + point.x]
}

pub spec fn Grid.get(self, point: Point?) -> T? {
  if point is some(at) and @contains(at) { some(@cell(at)) } else { none }
}

pub fn Grid.filled_by<T>(width: Size, height: Size, value_at: fn(Point) -> T) -> Grid<T> {
  claim result.width == width and result.height == height
  claim every at: Point {
    if result.contains(at) { gave(value_at, at, result.cell(at)) }
  }

  var cells = List<T>()
  cells.reserve(width * height)
  for y in 0..height {
    invariant cells.size == y * width
    invariant every at: Point {
      if 0 <= at.x < width and 0 <= at.y < y { gave(value_at, at, cells[at.y * width + at.x]) }
    }

    for x in 0..width {
      invariant cells.size == y * width + x
      invariant every at: Point {
        if 0 <= at.x < width and 0 <= at.y and at.precedes(x, y) {
          gave(value_at, at, cells[at.y * width + at.x])
        }
      }

      cells.push(call(value_at, Point { x, y }))
    }
  }

  Grid { width, height, cells }
}

// A claim can ask whether a named function returned, but can't ask that of a closure.
fn call<T>(value_at: fn(Point) -> T, at: Point) -> T { value_at(at) }

pub spec fn gave<T>(value_at: fn(Point) -> T, at: Point, value: T) -> Bool {
  call(value_at, at) returns _ and identical(value, value_at(at))
}

pub fn Grid.contains(self, point: Point) -> Bool {
  0 <= point.x < @width and 0 <= point.y < @height
}

pub fn Grid.at<T: Copy>(self, point: Point) -> T {
  require @contains(point)
  claim identical(result, @cell(point))

  @cells[point.y * @width + point.x]
}

pub fn Grid.set<T>(edit self, point: Point, take value: T) {
  require @contains(point)
  claim @width == old @width and @height == old @height
  claim identical(@cell(point), value)
  claim every at: Point {
    if @contains(at) and at != point { identical(@cell(at), (old self).cell(at)) }
  }

  @cells[point.y * @width + point.x] = value
}

// Whether they're the same size, and each value is like the other grid's at that point.
pub spec fn Grid.is_like(self, other: Grid<T>, are_alike: fn(T, T) -> Bool) -> Bool {
  @bounds() == other.bounds() and every at: Point {
    if @contains(at) { are_alike(@cell(at), other.cell(at)) }
  }
}

pub proof fn Grid.equals<T: Equal>(self, other: Grid<T>) {
  claim if @is_like(other, (one, another) => one == another) { self == other }

  if @is_like(other, (one, another) => one == another) {
    prove every i in 0..@cells.size { @cells[i] == other.cells[i] } by {
      at = Point { x: i % @width, y: i / @width }
      prove @contains(at)
      prove @cell(at) == other.cell(at)
      unfold @cell(at)
      unfold other.cell(at)
    }
  }
}

pub fn Grid.row(self, y: Int) -> [T] {
  require 0 <= y < @height

  @cells[y * @width..(y + 1) * @width]
}

pub fn Grid.values(self) -> [T] { @cells }

pub fn Grid.map<T, U>(self, convert: fn(T) -> U) -> Grid<U> {
  claim result.width == @width and result.height == @height
  claim every at: Point {
    if @contains(at) { identical(result.cell(at), convert(@cell(at))) }
  }

  Grid { width: @width, height: @height, cells: @cells.map(convert) }
}

pub fn Grid.transposed<T: Copy>(self) -> Grid<T> {
  Grid.filled_by(@height, @width, point => @at(Point { x: point.y, y: point.x }))
}

// Returns the grid that's left where these columns and rows cross.
pub fn Grid.select<T: Copy>(self, columns: [Int], rows: [Int]) -> Grid<T> {
  Grid.filled_by(columns.size, rows.size, point => @at(Point {
    x: columns[point.x],
    y: rows[point.y],
  }))
}

// Whether a loop over rows, and then along each, gets here before it gets to `x` and `y`.
pub spec fn Point.precedes(self, x: Int, y: Int) -> Bool { @y < y or (@y == y and @x < x) }

// Whether it takes at most this many steps to get there, by sides or corners.
pub spec fn Point.is_within(self, steps: Int, other: Point) -> Bool {
  -steps <= other.x - @x <= steps and -steps <= other.y - @y <= steps
}

pub fn Point.plus(self, offset: Point) -> Point { Point { x: @x + offset.x, y: @y + offset.y } }

pub fn Point.minus(self, offset: Point) -> Point { Point { x: @x - offset.x, y: @y - offset.y } }

// The right and bottom edges are just outside it.
pub data Rect { left: Int, top: Int, right: Int, bottom: Int }

pub type Edge = left | top | right | bottom

pub table Edge.opposite(self) -> Edge {
  :left   => :right
  :top    => :bottom
  :right  => :left
  :bottom => :top
}

pub fn Rect.square(corner: Point, size: Int) -> Rect {
  Rect { left: corner.x, top: corner.y, right: corner.x + size, bottom: corner.y + size }
}

pub fn Rect.width(self) -> Int { @right - @left }
pub fn Rect.height(self) -> Int { @bottom - @top }
pub fn Rect.area(self) -> Int { @width() * @height() }
pub fn Rect.size(self) -> Point { Point { x: @width(), y: @height() } }
pub fn Rect.corner(self) -> Point { Point { x: @left, y: @top } }

pub fn Rect.shifted(self, offset: Point) -> Rect {
  Rect {
    left: @left + offset.x,
    top: @top + offset.y,
    right: @right + offset.x,
    bottom: @bottom + offset.y,
  }
}

pub fn Rect.contains(self, point: Point) -> Bool {
  @left <= point.x < @right and @top <= point.y < @bottom
}

pub fn Rect.encloses(self, other: Rect) -> Bool {
  @left <= other.left and @top <= other.top and other.right <= @right and other.bottom <= @bottom
}

pub fn Rect.overlaps(self, other: Rect) -> Bool {
  @left < other.right and other.left < @right and @top < other.bottom and other.top < @bottom
}

// Moves one edge outward, or inward if `lines` is negative.
pub fn Rect.grown(self, edge: Edge, lines: Int) -> Rect {
  match edge {
    :left => Rect { ..self, left: @left - lines }
    :top => Rect { ..self, top: @top - lines }
    :right => Rect { ..self, right: @right + lines }
    :bottom => Rect { ..self, bottom: @bottom + lines }
  }
}

// Moves all four edges outward, or inward if `lines` is negative.
pub fn Rect.widened(self, lines: Int) -> Rect {
  Rect { left: @left - lines, top: @top - lines, right: @right + lines, bottom: @bottom + lines }
}

// The smallest rectangle that holds both.
pub fn Rect.joined(self, other: Rect) -> Rect {
  Rect {
    left: min(@left, other.left),
    top: min(@top, other.top),
    right: max(@right, other.right),
    bottom: max(@bottom, other.bottom),
  }
}

// The outermost row or column at one edge.
pub fn Rect.line_at(self, edge: Edge) -> Rect {
  match edge {
    :left => Rect { ..self, right: @left + 1 }
    :top => Rect { ..self, bottom: @top + 1 }
    :right => Rect { ..self, left: @right - 1 }
    :bottom => Rect { ..self, top: @bottom - 1 }
  }
}

pub fn Rect.each_point(self, visit: fn(Point)) {
  for y in @top..@bottom {
    for x in @left..@right { visit(Point { x, y }) }
  }
}

pub fn Rect.points(self) -> List<Point> {
  var points = List<Point>()
  @each_point(at => points.push(at))
  points
}

// The points of its four outermost lines. Each corner is in two of those.
pub fn Rect.border(self) -> List<Point> { Edge.all.flat_map(edge => @line_at(edge).points()) }

pub fn Rect.any(self, is_wanted: fn(Point) -> Bool) -> Bool {
  for y in @top..@bottom {
    for x in @left..@right {
      if is_wanted(Point { x, y }) { return true }
    }
  }

  false
}

pub fn Grid.bounds(self) -> Rect { Rect { left: 0, top: 0, right: @width, bottom: @height } }

// The points of the grid that share an edge with `rect`.
pub fn Grid.around(self, rect: Rect) -> List<Point> {
  var points = List<Point>()
  for edge in Edge.all {
    rect.grown(edge, 1)
      .line_at(edge)
      .each_point(point => if @contains(point) { points.push(point) })
  }

  points
}

pub fn Grid.is_uniform<T: Equal + Copy>(self, rect: Rect) -> Bool {
  first = @at(rect.corner())
  not rect.any(point => @at(point) != first)
}

pub fn Grid.fill<T: Copy>(edit self, rect: Rect, value: T) {
  from value
  claim @is_filled(old self, value, at => rect.contains(at))

  for y in rect.top..rect.bottom {
    for x in rect.left..rect.right {
      invariant @is_filled(old self, value, at => rect.contains(at) and at.precedes(x, y))

      @set(Point { x, y }, value)
    }
  }
}

pub spec fn Grid.is_filled(self, before: Grid<T>, value: T, is_inside: fn(Point) -> Bool) -> Bool {
  @bounds() == before.bounds() and every at: Point {
    if @contains(at) {
      identical(@cell(at), if is_inside(at) { value } else { before.cell(at) })
    }
  }
}
