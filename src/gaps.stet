// Finds the gaps that one person's new lines leave in what the other drew.

import ./canvas { Axis, Canvas }
import ./crossing
import ./grid { Grid, Point }
import ./rules { Outcome }
import ./sides { Side }
import ./tiles { Meaning }

// What a tile of the original meant, and what it means in the drawer's copy.
pub data Stroke { was: Meaning, now: Meaning, is_in_patch: Bool }

// Two side-by-side tiles of the original that one person's drawing has joined.
pub data Joint { one: Stroke, other: Stroke }

// `strokes` is the size of the canvas, and has none where a tile can join nothing.
pub fn joint_of(strokes: Grid<Stroke?>, first: Point, last: Point) -> Joint? {
  (one, other) = (try strokes.at(first), try strokes.at(last))
  is_joined = (one.is_in_patch and other.is_in_patch)
    or ((one.is_in_patch or other.is_in_patch) and one.now == other.now)
  if is_joined { Joint { one, other } } else { none }
}

// Whether a new tile between the two would be a gap.
pub fn Joint.is_broken_by(self, tile: Meaning) -> Bool {
  (tile == @one.was or tile == @other.was) and tile != @one.now and tile != @other.now
}

// Whether each position of the canvas is a gap in what this person drew.
pub fn find(
  canvas: Canvas,
  drawer: Side,
  strokes: Grid<Stroke?>,
  outcomes: Grid<Outcome>,
) -> Grid<Bool> {
  claim canvas.is_size_of(result)
  claim has_every_gap(canvas, drawer, strokes, outcomes, result)

  // It takes both a patch and a line that only the other person has.
  claim every at: Point {
    if result.get(at) == true {
      not has_no_patch(strokes)
        and (is_foreign(canvas.columns, drawer, at.x) or is_foreign(canvas.rows, drawer, at.y))
    }
  }

  partings = Partings(canvas, drawer)
  Grid.filled_by(canvas.width(), canvas.height(), at => {
    (first, last) = partings.tiles_around(at) else return false
    joint = joint_of(strokes, first, last) else return false
    crossing.filled(canvas, outcomes, at).shown() is some(tile) and joint.is_broken_by(tile.meaning)
  })
}

// What the other person's new columns and rows part, in one person's drawing.
pub data Partings { columns: List<(Int, Int)?>, rows: List<(Int, Int)?> }

pub fn Partings.new(canvas: Canvas, drawer: Side) -> Partings {
  Partings {
    columns: parted_lines(canvas.columns, drawer),
    rows: parted_lines(canvas.rows, drawer),
  }
}

// The two positions that a new line parts here, if one does.
pub fn Partings.tiles_around(self, at: Point) -> (Point, Point)? {
  match (@columns[at.x], @rows[at.y]) {
    (some((left, right)), _) => (Point { ..at, x: left }, Point { ..at, x: right })
    (_, some((top, bottom))) => (Point { ..at, y: top }, Point { ..at, y: bottom })
    else => none
  }
}

// For each line that only the other person inserted, the two lines of the original that it parts.
pub fn parted_lines(axis: Axis, drawer: Side) -> List<(Int, Int)?> {
  claim result.size == axis.lines.size
  claim every at, sides in result { sides is none or is_foreign(axis, drawer, at) }
  claim has_partings(axis, drawer, result, axis.lines.size)

  var parted: List<(Int, Int)?> = List.filled(axis.lines.size, none)
  var previous: Int? = none
  for last, line in axis.lines {
    invariant if previous is some(first) {
      0 <= first < last and axis.lines[first].base is not none
    }

    invariant every at in (previous else -1) + 1..last { axis.lines[at].base is none }

    if line.base is none { continue }
    if previous is some(first) {
      for at in first + 1..last {
        if axis.lines[at].index(drawer) is none { parted[at] = (first, last) }
      }
    }

    previous = last
  }

  parted
}

// The terms of the claims above.

pub spec fn has_no_patch(strokes: Grid<Stroke?>) -> Bool {
  every at: Point {
    if strokes.contains(at) { strokes.cell(at)?.is_in_patch != true }
  }
}

// Whether only the other person has this line. The claims say that for themselves, and don't rely
// on the code's Line.is_foreign_to.
pub spec fn is_foreign(axis: Axis, drawer: Side, at: Int) -> Bool {
  axis.lines.get(at) is some(line) and line.base is none and line.index(drawer) is none
}

// Whether `first` and `last` are neighbors in the original, and only the other person has line `at`
// between them.
spec fn parts(axis: Axis, drawer: Side, first: Int, at: Int, last: Int) -> Bool {
  0 <= first < at < last < axis.lines.size
    and is_foreign(axis, drawer, at)
    and axis.lines[first].base is not none
    and axis.lines[last].base is not none
    and every between in first + 1..last { axis.lines[between].base is none }
}

spec fn has_partings(axis: Axis, drawer: Side, parted: [(Int, Int)?], end: Int) -> Bool {
  every last in 0..end {
    every first in 0..last {
      every at in first..last {
        if parts(axis, drawer, first, at, last) { parted.get(at) == some(some((first, last))) }
      }
    }
  }
}

// The same for two side-by-side tiles of the original, and a new one.
pub spec fn lies_between(
  canvas: Canvas,
  drawer: Side,
  first: Point,
  at: Point,
  last: Point,
) -> Bool {
  is_across = first.y == at.y == last.y and parts(canvas.columns, drawer, first.x, at.x, last.x)
  is_down = first.x == at.x == last.x and parts(canvas.rows, drawer, first.y, at.y, last.y)
  canvas.contains(first) and canvas.in_base(first) is not none and (is_across or is_down)
}

pub spec fn is_gap(
  canvas: Canvas,
  drawer: Side,
  strokes: Grid<Stroke?>,
  outcomes: Grid<Outcome>,
  first: Point,
  at: Point,
  last: Point,
) -> Bool {
  lies_between(canvas, drawer, first, at, last)
    and strokes.contains(first)
    and strokes.contains(last)
    and joint_of(strokes, first, last) is some(joint)
    and crossing.filled(canvas, outcomes, at) returns _
    and crossing.filled(canvas, outcomes, at) is :settled(tile)
    and joint.is_broken_by(tile.meaning)
}

pub spec fn has_every_gap(
  canvas: Canvas,
  drawer: Side,
  strokes: Grid<Stroke?>,
  outcomes: Grid<Outcome>,
  found: Grid<Bool>,
) -> Bool {
  opaque

  every first: Point {
    every at: Point {
      every last: Point {
        if is_gap(canvas, drawer, strokes, outcomes, first, at, last) { found.get(at) == true }
      }
    }
  }
}
