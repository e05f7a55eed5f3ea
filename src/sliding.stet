// Among identical lines, a run of new ones could stand at several places. If it cuts the other
// person's work where the search put it, this slides it to the last place where it doesn't.

import ./align { Alignment }
import ./blocks { Block }
import ./canvas { Axis, Canvas, Direction, Line }
import ./gaps { Stroke }
import ./grid { Grid }
import ./overlay { Overlay }
import ./pairing { Pairing, Run }
import ./routes
import ./sides { Both, Side }
import ./tiles { Tile }

// Returns where each person's lines are after that.
pub fn slide_lines(overlay: Overlay) -> Both<Alignment> {
  claim spares_the_idle(result, overlay)

  var alignments = overlay.alignments()
  for direction in Direction.all {
    runs = new_runs(overlay, alignments, direction)
    if runs.is_empty() { continue }
    strokes = Both.by(side => overlay.strokes(side))
    for (side, run) in runs {
      Slider { overlay, side, direction, strokes: strokes.of(side.other()) }.slide(
        run,
        edit alignments,
      )
    }
  }

  alignments
}

// Both people's runs, in the order of the canvas, which doesn't depend on which copy is ours.
fn new_runs(
  overlay: Overlay,
  alignments: Both<Alignment>,
  direction: Direction,
) -> List<(Side, Run)> {
  claim every (side, _) in result { not alignments.of(side).lines(direction).is_identity() }

  var runs = List<(Side, Run)>()
  for side in Side.all {
    lines = alignments.of(side).lines(direction)
    if lines.pairs.size == lines.after_size { continue }
    runs += pairing.unpaired_runs(lines.backward()).map(run => (side, run))
  }

  axis = direction.pick(overlay.canvas.columns, overlay.canvas.rows)
  runs.sorted_by(((side, run)) => axis.find(run.start, line => line.index(side)))
}

// Slides one person's runs, in one direction. `overlay` has the lines where the search put them,
// and `strokes` are the other person's, on its canvas.
data Slider { overlay: read Overlay, side: Side, direction: Direction, strokes: read Grid<Stroke?> }

fn Slider.slide(self, run: Run, edit alignments: Both<Alignment>) {
  claim alignments.of(@side.other()) == (old alignments).of(@side.other())

  if @is_laid_over(run, alignments) or not @cuts(run, alignments) { return }
  lines = alignments.of(@side).lines(@direction)
  (first, last) = range_of(@overlay.edit_by(@side).map, @direction, run, lines)
  rooms = @rooms_lengthened(run, alignments)
  for start in reverse first..=last {
    slid = @with_lines(alignments, lines.with_run_at(run, start))
    moved = run.moved_to(start)
    if not @cuts(moved, slid) and @rooms_lengthened(moved, slid).has_all(rooms) {
      alignments = slid
      return
    }
  }
}

fn Slider.with_lines(self, alignments: Both<Alignment>, lines: Pairing) -> Both<Alignment> {
  var slid = copy alignments
  edit mine = slid.of(@side)
  if @direction is :columns { mine.columns = lines } else { mine.rows = lines }
  slid
}

fn Slider.is_laid_over(self, run: Run, alignments: Both<Alignment>) -> Bool {
  canvas = Canvas(alignments.ours, alignments.theirs)
  @direction.pick(canvas.columns, canvas.rows).lines
    .any(line => @is_in(run, line) and line.index(@side.other()) is not none)
}

// The other's moved rooms that the run adds to at their old places. It mustn't slide out of those,
// or that edit would be left behind, or lost, without a conflict.
fn Slider.rooms_lengthened(self, run: Run, alignments: Both<Alignment>) -> Set<Block> {
  canvas = Canvas(alignments.ours, alignments.theirs)
  map = @overlay.edit_by(@side).map
  var rooms = Set<Block>()
  for index, block in @overlay.edit_by(@side.other()).explanation.moves.recognized {
    filler = @overlay.work(@side.other()).fillers[index]
    is_lengthened = routes.source_of(canvas, block).any(at => {
      point = canvas.in_copy(@side, at) else return false
      run.start <= @direction.pick(point.x, point.y) < run.end and map.at(point).meaning != filler
    })

    if is_lengthened { rooms.add(block) }
  }

  rooms
}

fn Slider.is_in(self, run: Run, line: Line) -> Bool {
  line.index(@side) is some(index) and run.start <= index < run.end
}

// The first and last line of the copy that the run could start at. It can pass an old line that's
// just like the one at its far end, since the copy is then the same.
fn range_of(map: Grid<Tile>, direction: Direction, run: Run, lines: Pairing) -> (Int, Int) {
  origins = lines.backward()
  var first = run.start, last = run.start
  while first > 0
      and origins[first - 1] is not none
      and are_alike(map, direction, first - 1, first - 1 + run.size()) {
    first -= 1
  }

  while last + run.size() < origins.size
      and origins[last + run.size()] is not none
      and are_alike(map, direction, last, last + run.size()) {
    last += 1
  }

  (first, last)
}

fn are_alike(map: Grid<Tile>, direction: Direction, one: Int, other: Int) -> Bool {
  for along in 0..direction.pick(map.height, map.width) {
    meaning = map.at(direction.point(one, along)).meaning
    if meaning != map.at(direction.point(other, along)).meaning { return false }
  }

  true
}

// Whether the run would cause a G or an S. Only its lines that the other person lacks can.
fn Slider.cuts(self, run: Run, alignments: Both<Alignment>) -> Bool {
  canvas = Canvas(alignments.ours, alignments.theirs)
  axis = @direction.pick(canvas.columns, canvas.rows)
  var foreign = List<Int>()
  for at, line in axis.lines {
    if @is_in(run, line) and line.is_foreign_to(@side.other()) { foreign.push(at) }
  }

  @leaves_a_gap(axis, foreign) or @cuts_a_room(canvas, foreign)
}

fn Slider.leaves_a_gap(self, axis: Axis, foreign: [Int]) -> Bool {
  at = foreign.first() else return false
  (first, last) = gaps.parted_lines(axis, @side.other())[at] else return false
  sides = [first, last].map(line => @as_searched(axis.lines[line]))
  map = @overlay.edit_by(@side).map
  others = @overlay.work(@side.other()).routes
  for along, crossed in @direction.pick(@overlay.canvas.rows, @overlay.canvas.columns).lines {
    index = crossed.index(@side) else continue
    ends = sides.map(line => @direction.point(line, along))
    joint = gaps.joint_of(@strokes, ends[0], ends[1]) else continue

    // At a room's old place, a new tile travels, or has another mark.
    if ends.all(end => others.at(end).went_to is not none or others.at(end).is_unclear) { continue }
    new_lines = foreign.filter_map(line => axis.lines[line].index(@side))
    if new_lines.any(line => joint.is_broken_by(map.at(@direction.point(line, index)).meaning)) {
      return true
    }
  }

  false
}

// Where a line of the original is on the overlay's canvas.
fn Slider.as_searched(self, line: Line) -> Int {
  index = line.base else panic("only the original's lines are parted")
  @direction.pick(@overlay.canvas.columns, @overlay.canvas.rows).find(index, other => other.base)
}

fn Slider.cuts_a_room(self, canvas: Canvas, foreign: [Int]) -> Bool {
  mover = @side.other()
  for index, block in @overlay.edit_by(mover).explanation.moves.recognized {
    (source, target) = (routes.source_of(canvas, block), routes.target_of(canvas, mover, block))
    is_at_target = foreign.any(line => @direction.runs_through(line, target))
    if not is_at_target and not foreign.any(line => @direction.runs_through(line, source)) {
      continue
    }

    is_cut = match @overlay.work(mover).roles[index] {
      :room => {
        (columns, rows) = routes.cuts_of(canvas, mover, block)
        foreign.any(line => @direction.pick(columns, rows).has(line))
      }
      :furniture => false
      :taken_out => is_at_target
    }

    if is_cut { return true }
  }

  false
}

// For each line of a copy, how far it is from where the search put it, if it's a new one that slid.
pub fn ways_back(searched: Pairing, slid: Pairing) -> List<Int> {
  var ways = List.filled(slid.after_size, 0)
  homes = unpaired_lines(searched)
  for nth, line in unpaired_lines(slid) { ways[line] = homes[nth] - line }
  ways
}

fn unpaired_lines(lines: Pairing) -> List<Int> {
  origins = lines.backward()
  List.filled_by(origins.size, line => line).filter(line => origins[line] is none)
}

// Slides each run of new lines back by its way, or as far as the copy now lets it.
pub fn slid_back(map: Grid<Tile>, direction: Direction, lines: Pairing, ways: [Int]) -> Pairing {
  var placed = copy lines, end = ways.size
  for start in reverse 0..ways.size {
    if start > 0 and ways[start - 1] == ways[start] { continue }
    run = Run { start, end }
    end = start
    if ways[start] == 0 { continue }
    (first, last) = range_of(map, direction, run, placed)
    placed = placed.with_run_at(run, (start + ways[start]).clamp(first, last))
  }

  placed
}

// Whether a copy in which the search found nothing still has its lines where they were.
pub spec fn spares_the_idle(alignments: Both<Alignment>, overlay: Overlay) -> Bool {
  every side: Side {
    found = overlay.edit_by(side).explanation
    not found.finds_nothing() or alignments.of(side) == found.alignment
  }
}
