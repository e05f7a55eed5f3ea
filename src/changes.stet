// Divides one person's work into the changes that they can give up.

import ./blocks { Block }
import ./canvas { Canvas, Direction, Line }
import ./grid { Point, Rect }
import ./groups { Groups }
import ./overlay { Overlay }
import ./pairing { Run }
import ./routes
import ./sides { Side }
import ./tiles { Tile }
import ./work { Work }

pub data Lines { direction: Direction, run: Run }

pub fn Lines.run_through(self, area: Rect) -> Bool {
  (start, end) = @direction.pick((area.left, area.right), (area.top, area.bottom))
  @run.start < end and start < @run.end
}

// Its points are on the canvas.
pub type Change =
  | deleted(Lines)   // as they're numbered in the original
  | inserted(Lines)  // as they're numbered in the copy
  | move(Int)        // one of their recognized moves
  | edits(Int)       // what they changed inside the room of that move
  | erasure(Int)     // of a room that the other moved
  | patch(Int)
  | clash(group: Int, at: Point)  // their tile of an X, in a group of joined ones
  | lone_tile(Point)
  | unclear_move  // it can't be given up, and nor can anything that would take it along

// A change as it's told to the user, numbered as in the files that were read.
pub type Label = deleted(Lines) | inserted(Lines) | moved(Block) | tiles(count: Int, first: Point)

pub data Loss { side: Side, label: Label }

// `patches` has tiles of the original. `columns` and `rows` have the change that each line of the
// canvas is in. `unclear` has the moves that can strand an edit, and `halves` the patches that have
// just one end of such a move. `redefined` has what each redefined symbol now means.
pub type Inventory {
  pub readonly overlay: read Overlay,
  pub readonly side: Side,
  patches: Groups,
  columns: List<Change?>,
  rows: List<Change?>,
  of_base: Places,
  of_copy: Places,
  redefined: Map<Char, Tile>,
  unclear: List<Block>,
  halves: Set<Change> = Set(),
}

// Where one map's lines are on the canvas.
data Places { columns: List<Int>, rows: List<Int> }

fn Places.new(canvas: Canvas, index: fn(Line) -> Int?) -> Places {
  Places {
    columns: canvas.columns.lines_where(line => index(line) is not none),
    rows: canvas.rows.lines_where(line => index(line) is not none),
  }
}

fn Places.of(self, point: Point) -> Point { Point { x: @columns[point.x], y: @rows[point.y] } }

pub fn Inventory.new(overlay: Overlay, side: Side) -> Inventory {
  changed = overlay.work(side).patch_tiles(overlay.work(side.other()), overlay.canvas, overlay.base)
  var in_patches = List<Point>()
  changed.bounds().each_point(at => if changed.at(at) is not none { in_patches.push(at) })
  var inventory = Inventory {
    overlay,
    side,
    patches: Groups(in_patches),
    columns: line_changes(overlay, side, :columns),
    rows: line_changes(overlay, side, :rows),
    of_base: Places(overlay.canvas, line => line.base),
    of_copy: Places(overlay.canvas, line => line.index(side)),
    redefined: overlay.work(side).redefined_symbols(overlay.original),
    unclear: overlay.edit_by(side).explanation.moves.unclear.filter(block => {
      routes.source_of(overlay.canvas, block).any(at => overlay.work(side).routes.at(at).is_unclear)
    }),
  }

  inventory.halves = Set.of(inventory.unclear.flat_map(block => inventory.halves_of(block)))
  inventory
}

// Giving up one of these patches would lose the room, or double it.
fn Inventory.halves_of(self, block: Block) -> List<Change> {
  at_source = @patches_in(routes.source_of(@overlay.canvas, block))
  at_target = @patches_in(routes.target_of(@overlay.canvas, @side, block))
  at_source.union(at_target).difference(at_source.intersection(at_target)).keys()
}

fn Inventory.patches_in(self, area: Rect) -> Set<Change> {
  var found = Set<Change>()
  area.each_point(at => if @patch_at(at) is some(patch) { found.add(patch) })
  found
}

fn line_changes(overlay: Overlay, side: Side, direction: Direction) -> List<Change?> {
  lines = overlay.edit_by(side).explanation.alignment.lines(direction)
  (deleted, inserted) = (runs_by_line(lines.forward()), runs_by_line(lines.backward()))
  overlay.canvas.axis(direction).lines.map(line => match (line.base, line.index(side)) {
    (some(index), _) => deleted[index].map(run => Change.deleted(Lines { direction, run }))
    (_, some(index)) => inserted[index].map(run => Change.inserted(Lines { direction, run }))
    else => none
  })
}

// The run that each line is in, if it has no place in the other map.
fn runs_by_line(places: [Int?]) -> List<Run?> {
  var runs: List<Run?> = List.filled(places.size, none)
  for run in pairing.unpaired_runs(places) {
    for line in run.start..run.end { runs[line] = run }
  }

  runs
}

pub fn Inventory.work(self) -> read Work { @overlay.work(@side) }

// Where a position on the canvas is in this person's copy.
pub fn Inventory.in_copy(self, at: Point) -> Point {
  @overlay.canvas.in_copy(@side, at) else panic("a change has only its author's tiles")
}

// Where a tile of the original is on the canvas.
pub fn Inventory.place_of(self, point: Point) -> Point { @of_base.of(point) }

// A tile of the original, as it would be in this person's copy if they had left it alone.
pub fn Inventory.left_alone(self, tile: Tile) -> Tile { @redefined.get(tile.symbol) else tile }

pub fn Inventory.moves(self) -> [Block] { @overlay.edit_by(@side).explanation.moves.recognized }

// The move of this person's that began at a position, and the one that ended there.
pub fn Inventory.move_from(self, at: Point) -> Int? {
  @work().sources.find_where(source => source.contains(at))
}

pub fn Inventory.move_to(self, at: Point) -> Int? {
  @work().targets.find_where(target => target.contains(at))
}

// Each tile of a moved room: its old place on the canvas, and its new one.
pub fn Inventory.steps(self, move: Int) -> List<(Point, Point)> {
  Block { source, offset } = @moves()[move]
  var found = List<(Point, Point)>()
  source.each_point(point => found.push((@of_base.of(point), @of_copy.of(point.plus(offset)))))
  found
}

// The tile that counts as filler at a moved room's old place, as the original has it.
pub fn Inventory.filler(self, move: Int) -> Tile? {
  base = @overlay.base
  border = base.around(@moves()[move].source).map(at => base.at(at))
  border.first_where(tile => tile.meaning == @work().fillers[move])
}

// What this person did with each of the canvas's lines, if they inserted or deleted it.
pub fn Inventory.lines(self, direction: Direction) -> [Change?] { direction.pick(@columns, @rows) }

pub fn Inventory.line_at(self, direction: Direction, at: Point) -> Change? {
  @lines(direction)[direction.pick(at.x, at.y)]
}

pub fn Inventory.deletions_at(self, at: Point) -> List<Change> {
  Direction.all
    .filter_map(direction => @line_at(direction, at))
    .filter(change => change is :deleted(_))
}

pub fn Inventory.patch_at(self, at: Point) -> Change? {
  Change.patch(try @patches.numbers.get(try @overlay.canvas.in_base(at)))
}

pub fn Inventory.erasure_at(self, at: Point) -> Int? {
  if @overlay.original.at(at) is none { return none }
  @work().erasures.find_where(erasure => erasure.site.contains(at))
}

pub fn Inventory.all_patches(self) -> List<Change> {
  List.filled_by(@patches.members.size, index => Change.patch(index))
}

// What this person did at a position that they changed or deleted.
pub fn Inventory.changes_at(self, at: Point) -> List<Change> {
  if @work().actions.at(at) is :deleted { return @deletions_at(at) }
  if @move_to(at) is some(move) { return [:move(move)] }
  if @patch_at(at) is some(patch) { return [patch] }
  if @erasure_at(at) is some(erasure) { return [:erasure(erasure)] }
  if @move_from(at) is some(move) and @is_filler(at, move) {
    [:move(move)]
  } else {
    [:lone_tile(at)]
  }
}

fn Inventory.is_filler(self, at: Point, move: Int) -> Bool {
  @overlay.original.at(at) is not none
    and @work().actions.at(at).tile()?.meaning == @work().fillers[move]
}

// These changes, and all that go with them.
pub fn Inventory.with_dependents(self, causes: [Change]) -> List<Change> {
  // Each is a cause, or goes with one that's before it.
  claim every cause in causes { result.has(cause) }
  claim @stems_from(result, causes)

  var found = Set.of(causes), done = 0
  while done < found.size {
    invariant @stems_from(found.keys(), causes) and every cause in causes { found.has(cause) }

    found.extend(@dependents(found.key_at(done)))
    done += 1
  }

  found.keys()
}

// The changes that can't stay if this one is given up.
fn Inventory.dependents(self, change: Change) -> List<Change> {
  match change {
    :move(move) => @changes_in(@work().sources[move])
    :inserted(lines) if @unclear.any(block => lines.run_through(block.target())) => [:unclear_move]
    :inserted(lines) => @moves_where(block => lines.run_through(block.target()))
    :patch(_) if @halves.has(change) => [:unclear_move]
    :deleted(_)
      | :edits(_)
      | :erasure(_)
      | :patch(_)
      | :clash(_, _)
      | :lone_tile(_)
      | :unclear_move => []
  }
}

// This person's patches in an area, their moves onto it and their lines through it.
fn Inventory.changes_in(self, area: Rect) -> List<Change> {
  var found = @patches_in(area)
  for move, target in @work().targets {
    if target.overlaps(area) { found.add(:move(move)) }
  }

  found.extend(
    (@columns[area.left..area.right] + @rows[area.top..area.bottom]).filter_map(line => line)
  )
  found.keys()
}

fn Inventory.moves_where(self, is_wanted: fn(Block) -> Bool) -> List<Change> {
  var found = List<Change>()
  for move, block in @moves() {
    if is_wanted(block) { found.push(:move(move)) }
  }

  found
}

// The positions on the canvas that are redrawn or removed when a change is given up. That leaves
// out this person's moved rooms, since those go back with their tiles.
pub fn Inventory.footprint(self, change: Change) -> List<Point> {
  match change {
    :deleted(_) | :unclear_move => []
    :inserted(lines) => @places_on(lines).filter(at => @move_to(at) is none)
    :move(move) => @steps(move).map(step => step.0).filter(at => {
      @overlay.canvas.in_copy(@side, at) is not none and @move_to(at) is none
    })
    :edits(move) => @steps(move).filter(((from, to)) => @is_edit(from, to)).map(step => step.1)
    :erasure(index) => @erased_tiles(@work().erasures[index].site)
    :patch(index) => @patches.members[index].map(point => @place_of(point))
    :clash(_, at) | :lone_tile(at) => [at]
  }
}

fn Inventory.erased_tiles(self, site: Rect) -> List<Point> {
  var found = List<Point>()
  site.each_point(at => {
    if @overlay.original.at(at) is not none and @work().actions.at(at) is :changed(_) {
      found.push(at)
    }
  })

  found
}

// Where the tiles of some of the copy's lines are on the canvas.
fn Inventory.places_on(self, lines: Lines) -> List<Point> {
  Lines { direction, run } = lines
  Places { columns, rows } = @of_copy
  direction.pick(columns, rows)[run.start..run.end]
    .flat_map(line => direction.pick(rows, columns).map(along => direction.point(line, along)))
}

// What stands for a change that won. A room is its own tiles, and not its mover's edits inside it.
pub fn Inventory.substance(self, change: Change) -> List<Point> {
  :move(move) = change else return @footprint(change)
  @steps(move).filter(((from, to)) => not @is_edit(from, to)).map(step => step.1)
}

fn Inventory.is_edit(self, from: Point, to: Point) -> Bool {
  was = @overlay.original.at(from) else panic("a room comes from the original")
  now = @work().actions.at(to).tile()?.meaning
  now != was.meaning and now != @left_alone(was).meaning
}

spec fn Inventory.stems_from(self, found: [Change], causes: [Change]) -> Bool {
  every i, change in found {
    causes.has(change) or any j in 0..i { @goes_with(change, found[j]) }
  }
}

spec fn Inventory.goes_with(self, change: Change, other: Change) -> Bool {
  @dependents(other) returns _ and @dependents(other).has(change)
}
