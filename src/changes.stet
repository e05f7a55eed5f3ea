// Divides one person's work into the changes that they can give up.

import ./actions { Work }
import ./canvas { Direction, Side }
import ./grid { Point }
import ./groups { Groups }
import ./overlay { Overlay }
import ./pairing { Run }

pub data Lines { direction: Direction, run: Run }

// Its points are on the canvas.
pub type Change =
  | deleted(Lines)   // as they're numbered in the original
  | inserted(Lines)  // as they're numbered in the copy
  | patch(Int)
  | clash(group: Int, at: Point)  // their tile of an X, in a group of joined ones
  | lone_tile(Point)

// A change as it's told to the user, numbered as in the files that were read.
pub type Label = deleted(Lines) | inserted(Lines) | tiles(count: Int, first: Point)

pub data Loss { side: Side, label: Label }

// `patches` has tiles of the original. `columns` and `rows` have the change that each line of the
// canvas is in, and `old_columns` and `old_rows` say where the original's lines are on it.
pub type Inventory {
  pub readonly overlay: read Overlay,
  pub readonly side: Side,
  patches: Groups,
  columns: List<Change?>,
  rows: List<Change?>,
  old_columns: List<Int>,
  old_rows: List<Int>,
}

pub fn Inventory.new(overlay: Overlay, side: Side) -> Inventory {
  changed = overlay.work(side).patch_tiles(overlay.work(side.other()), overlay.canvas, overlay.base)
  var in_patches = List<Point>()
  changed.bounds().each_point(at => if changed.at(at) is not none { in_patches.push(at) })
  Inventory {
    overlay,
    side,
    patches: Groups(in_patches),
    columns: line_changes(overlay, side, :columns),
    rows: line_changes(overlay, side, :rows),
    old_columns: overlay.canvas.columns.lines_where(line => line.base is not none),
    old_rows: overlay.canvas.rows.lines_where(line => line.base is not none),
  }
}

fn line_changes(overlay: Overlay, side: Side, direction: Direction) -> List<Change?> {
  alignment = overlay.edit_by(side).explanation.alignment
  lines = direction.pick(alignment.columns, alignment.rows)
  (deleted, inserted) = (runs_by_line(lines.forward()), runs_by_line(lines.backward()))
  overlay.canvas.axis(direction).lines.map(line => match (line.base, line.index(side)) {
    (some(index), _) => deleted[index].map(run => Change.deleted(Lines { direction, run }))
    (_, some(index)) => inserted[index].map(run => Change.inserted(Lines { direction, run }))
    else => none
  })
}

// The run that each line is in, if it has no place in the other map.
fn runs_by_line(places: [Int?]) -> List<Run?> {
  var runs: List<Run?> = List.filled(places.size, none)
  for run in pairing.unpaired_runs(places) {
    for line in run.start..run.end { runs[line] = run }
  }

  runs
}

pub fn Inventory.work(self) -> read Work { @overlay.work(@side) }

// Where a position on the canvas is in this person's copy.
pub fn Inventory.in_copy(self, at: Point) -> Point {
  @overlay.canvas.in_copy(@side, at) else panic("a change has only its author's tiles")
}

// Where a tile of the original is on the canvas.
pub fn Inventory.place_of(self, point: Point) -> Point {
  Point { x: @old_columns[point.x], y: @old_rows[point.y] }
}

// What this person did with each of the canvas's lines, if they inserted or deleted it.
pub fn Inventory.lines(self, direction: Direction) -> [Change?] { direction.pick(@columns, @rows) }

pub fn Inventory.line_at(self, direction: Direction, at: Point) -> Change? {
  @lines(direction)[direction.pick(at.x, at.y)]
}

pub fn Inventory.deletions_at(self, at: Point) -> List<Change> {
  Direction.all
    .filter_map(direction => @line_at(direction, at))
    .filter(change => change is :deleted(_))
}

pub fn Inventory.patch_at(self, at: Point) -> Change? {
  Change.patch(try @patches.numbers.get(try @overlay.canvas.in_base(at)))
}

// What this person did at a position that they changed or deleted.
pub fn Inventory.changes_at(self, at: Point) -> List<Change> {
  if @work().actions.at(at) is :deleted { return @deletions_at(at) }
  [@patch_at(at) else :lone_tile(at)]
}

// The positions on the canvas that are redrawn or removed when a change is given up.
pub fn Inventory.footprint(self, change: Change) -> List<Point> {
  match change {
    :deleted(_) => []
    :inserted(lines) => @places_on(lines)
    :patch(index) => @patches.members[index].map(point => @place_of(point))
    :clash(_, at) | :lone_tile(at) => [at]
  }
}

// Where the tiles of some of the copy's lines are on the canvas.
fn Inventory.places_on(self, lines: Lines) -> List<Point> {
  Lines { direction, run } = lines
  canvas = @overlay.canvas
  crossed =
    direction.pick(canvas.rows, canvas.columns).lines_where(line => line.index(@side) is not none)
  canvas.axis(direction)
    .lines_where(line => line.index(@side) is some(index) and run.start <= index < run.end)
    .flat_map(line => crossed.map(along => direction.point(line, along)))
}
