// Cuts the merged map out of the canvas.

import ./canvas { Axis, Canvas, Line }
import ./crossing
import ./grid { Grid, Point }
import ./rules { Outcome, Reason }

// The merged map, before it has symbols. `columns` and `rows` say where its lines are on the
// canvas.
pub type Draft {
  pub readonly columns: List<Int>,
  pub readonly rows: List<Int>,
  pub readonly outcomes: Grid<Outcome>,
}
  claim @outcomes.width == @columns.size and @outcomes.height == @rows.size
  claim is_ascending(@columns) and is_ascending(@rows)

// Where a position in the merged map is on the canvas.
pub fn Draft.place_of(self, at: Point) -> Point { Point { x: @columns[at.x], y: @rows[at.y] } }

// Why a position in the merged map is marked, if it's there and it is.
pub fn Draft.reason_at(self, at: Point) -> Reason? {
  if @outcomes.contains(at) and @outcomes.at(at) is :conflict(reason, _) { reason } else { none }
}

// The positions in the merged map that are marked for certain reasons, from the top left.
pub fn Draft.conflicts_where(self, is_wanted: fn(Reason) -> Bool) -> List<Point> {
  var found = List<Point>()
  @outcomes.bounds().each_point(at => {
    if @reason_at(at) is some(reason) and is_wanted(reason) { found.push(at) }
  })

  found
}

pub fn Draft.with_outcomes(self, take outcomes: Grid<Outcome>) -> Draft {
  require outcomes.bounds() == @outcomes.bounds()

  Draft { ..self, outcomes }
}

// What has to be marked at a position, whatever was decided there.
pub data Damage { is_stretched: Bool = false, is_torn: Bool = false, is_gap: Bool = false }

// Leaves out the deleted lines, apart from those that have a conflict to show, fills in the blanks
// in what's left, and marks the damage.
pub fn cut_out(canvas: Canvas, outcomes: Grid<Outcome>, damage: Grid<Damage>) -> Draft {
  require canvas.is_size_of(outcomes), canvas.is_size_of(damage)

  // Only a deleted line is left out, and never one that has a conflict.
  claim every at: Point {
    if outcomes.contains(at) and result.outcome_for(at) is none {
      canvas.is_deleted(at) and outcomes.cell(at) is not :conflict(_, _)
    }
  }

  // The rest have the tile that was decided on, and every conflict and all the damage are marked.
  claim every at: Point {
    if outcomes.contains(at) and result.outcome_for(at) is some(final) {
      is_true_to(final, outcomes.cell(at), damage.cell(at))
    }
  }

  claim settles_only_whole(canvas, outcomes, damage, result)

  // A tile that nobody drew is never a copy of a lone item.
  claim every at: Point {
    if outcomes.get(at) is some(:blank) and result.outcome_for(at)?.shown() is some(tile) {
      crossing.is_terrain(outcomes, tile)
    }
  }

  // If nothing is wrong, the result is just the lines that nobody deleted.
  claim if is_all_settled(canvas, outcomes, damage) { result.is_plain_cut(canvas, outcomes) }

  (needed_columns, needed_rows) = lines_with_conflicts(outcomes)
  var columns = lines_to_keep(canvas.columns, needed_columns)
  var rows = lines_to_keep(canvas.rows, needed_rows)
  is_emptied = columns.is_empty() or rows.is_empty()
  if is_emptied {
    columns = List.filled_by(outcomes.width, x => x)
    rows = List.filled_by(outcomes.height, y => y)
  }

  kept = Grid.filled_by(columns.size, rows.size, point => {
    at = Point { x: columns[point.x], y: rows[point.y] }
    if is_emptied { return Outcome.conflict(:emptied, outcomes.at(at).shown()) }

    // Damage is marked only now, so that it neither keeps a deleted line nor sways a crossing.
    marked(crossing.filled(canvas, outcomes, at), damage.at(at))
  })

  Draft { columns, rows, outcomes: kept }
}

fn marked(outcome: Outcome, damage: Damage) -> Outcome {
  stretched = if damage.is_stretched { outcome.in_stretched_room() } else { outcome }
  torn = if damage.is_torn { stretched.marked(:torn) } else { stretched }
  if damage.is_gap { torn.marked(:gap) } else { torn }
}

// Whether each column has a conflict, and whether each row has.
fn lines_with_conflicts(outcomes: Grid<Outcome>) -> (List<Bool>, List<Bool>) {
  claim result.0.size == outcomes.width and result.1.size == outcomes.height
  claim every at: Point {
    if outcomes.contains(at) and outcomes.cell(at) is :conflict(_, _) {
      result.0[at.x] and result.1[at.y]
    }
  }

  spec is_clean = every at: Point { outcomes.get(at) is not some(:conflict(_, _)) }
  claim if is_clean { not result.0.has(true) and not result.1.has(true) }

  var columns = List.filled(outcomes.width, false), rows = List.filled(outcomes.height, false)
  for y in 0..outcomes.height {
    for x in 0..outcomes.width {
      if outcomes.at(Point { x, y }) is :conflict(_, _) { (columns[x], rows[y]) = (true, true) }
    }
  }

  (columns, rows)
}

fn lines_to_keep(axis: Axis, is_needed: [Bool]) -> List<Int> {
  require is_needed.size == axis.lines.size
  claim is_ascending(result)
  claim every at in result { 0 <= at < axis.lines.size }
  claim every at, line in axis.lines { result.has(at) == (not line.is_deleted() or is_needed[at]) }

  claim if not is_needed.has(true) { are_undeleted(result, axis.lines) }

  var kept = List<Int>()
  for at, line in axis.lines {
    if not line.is_deleted() or is_needed[at] { kept.push(at) }
  }

  kept
}

// The terms of the claims above.

pub spec fn is_ascending(lines: [Int]) -> Bool {
  every j, later in lines {
    every i in 0..j { lines[i] < later }
  }
}

// What the merged map has for a position on the canvas. It's none if that was cut out.
pub spec fn Draft.outcome_for(self, place: Point) -> Outcome? {
  @outcomes.cell(Point { x: try @columns.find(place.x), y: try @rows.find(place.y) })
}

pub spec fn Draft.has_conflict_for(self, place: Point) -> Bool {
  @outcome_for(place) is some(:conflict(_, _))
}

pub spec fn is_all_settled(canvas: Canvas, outcomes: Grid<Outcome>, damage: Grid<Damage>) -> Bool {
  undeleted_count(canvas.columns.lines) > 0
    and undeleted_count(canvas.rows.lines) > 0
    and every at: Point {
      if canvas.contains(at) {
        damage.get(at) == Damage {} and match outcomes.get(at) {
          some(:settled(_)) => true
          some(:blank) => canvas.is_deleted(at)
          else => false
        }
      }
    }
}

pub spec fn Draft.is_plain_cut(self, canvas: Canvas, outcomes: Grid<Outcome>) -> Bool {
  are_undeleted(@columns, canvas.columns.lines)
    and are_undeleted(@rows, canvas.rows.lines)
    and every at: Point {
      if @outcomes.contains(at) { @outcomes.cell(at) == outcomes.get(@place_of(at)) }
    }
}

pub spec fn undeleted_count(lines: [Line]) -> Int { lines.count(line => not line.is_deleted()) }

// Whether `kept` lists the lines that nobody deleted, in order.
pub spec fn are_undeleted(kept: [Int], lines: [Line]) -> Bool {
  kept.size == undeleted_count(lines) and every nth, at in kept {
    0 <= at < lines.size and not lines[at].is_deleted() and nth == undeleted_count(lines[..at])
  }
}

// Whether it has the tile that was decided on, is marked if it has to be, and is a T or a G only
// if no other conflict is there.
pub spec fn is_true_to(final: Outcome, decided: Outcome, damage: Damage) -> Bool {
  is_marked = final is :conflict(_, _)
  final is not :blank
    and (decided is :blank or final.shown() == decided.shown())
    and (is_marked or (decided is not :conflict(_, _) and damage == Damage {}))
    and (final is not :conflict(:torn, _)
      or decided is :conflict(:torn, _)
      or (damage.is_torn and not damage.is_stretched and decided is not :conflict(_, _)))
    and (final is not :conflict(:gap, _)
      or decided is :conflict(:gap, _)
      or (damage == Damage { is_gap: true } and decided is not :conflict(_, _)))
}

// Whether each tile that has no conflict is no gap, and is as it was decided on or filled in.
pub spec fn settles_only_whole(
  canvas: Canvas,
  outcomes: Grid<Outcome>,
  damage: Grid<Damage>,
  merged: Draft,
) -> Bool {
  opaque

  every at: Point {
    if canvas.contains(at) and merged.outcome_for(at) is some(:settled(tile)) {
      damage.get(at)?.is_gap == false
        and crossing.filled(canvas, outcomes, at) returns _
        and crossing.filled(canvas, outcomes, at) == :settled(tile)
    }
  }
}
