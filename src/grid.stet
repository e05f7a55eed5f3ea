// Rectangles of values. Positions count from 0, with x to the right and y downward.

pub data Point { x: Int, y: Int }

pub type Grid<T> { pub readonly width: Size, pub readonly height: Size, cells: List<T> }

pub fn Grid.filled_by<T>(width: Size, height: Size, value_at: fn(Point) -> T) -> Grid<T> {
  var cells = List<T>()
  cells.reserve(width * height)
  for y in 0..height {
    for x in 0..width { cells.push(value_at(Point { x, y })) }
  }

  Grid { width, height, cells }
}

pub fn Grid.contains(self, point: Point) -> Bool {
  0 <= point.x < @width and 0 <= point.y < @height
}

pub fn Grid.at<T: Copy>(self, point: Point) -> T {
  require @contains(point)

  @cells[point.y * @width + point.x]
}

pub fn Grid.set<T>(edit self, point: Point, take value: T) {
  require @contains(point)

  @cells[point.y * @width + point.x] = value
}

pub fn Grid.row(self, y: Int) -> [T] {
  require 0 <= y < @height

  @cells[y * @width..(y + 1) * @width]
}

pub fn Grid.values(self) -> [T] { @cells }

pub fn Grid.map<T, U>(self, convert: fn(T) -> U) -> Grid<U> {
  Grid { width: @width, height: @height, cells: @cells.map(convert) }
}

pub fn Grid.transposed<T: Copy>(self) -> Grid<T> {
  Grid.filled_by(@height, @width, point => @at(Point { x: point.y, y: point.x }))
}

// Returns the grid that's left where these columns and rows cross.
pub fn Grid.select<T: Copy>(self, columns: [Int], rows: [Int]) -> Grid<T> {
  Grid.filled_by(columns.size, rows.size, point => @at(Point {
    x: columns[point.x],
    y: rows[point.y],
  }))
}
