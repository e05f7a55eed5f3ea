// A person's copy, as it would be if they had never made the changes that they gave up.
//
// It isn't searched again. Lines could then be found at other places, which would shift the
// winner's work, and make up changes that the loser never made.
part undoing

import ./align { Alignment }
import ./blocks { Block }
import ./canvas { Axis, Direction }
import ./changes { Change, Inventory, Label, Lines }
import ./crossing
import ./explain { Explanation }
import ./grid { Grid, Point }
import ./groups { Groups }
import ./merge { Basis }
import ./moves { Moves }
import ./overlay { Edit }
import ./pairing { Pair, Pairing, Run }
import ./routes
import ./rules { Outcome }
import ./sides { Side }
import ./sliding
import ./tiles { Tile }

// `origin` is where it was in the copy that was read. It `is_kept` if it won at a named tile, and
// `is_fill_in` if it only stands in for a tile of a new line.
data Cell { tile: Tile, origin: Point, is_kept: Bool = false, is_fill_in: Bool = false }

// `columns` and `rows` say where its lines were in the copy that was read. One that has come back
// has the number of the line before it. `kept` has the changes that won at a named tile.
// `explanation` has its other changes, before any new lines slide.
pub type Revision {
  cells: Grid<Cell>,
  explanation: Explanation,
  columns: List<Int>,
  rows: List<Int>,
  kept: List<Label> = [],
}

pub fn Revision.new(edited: Edit) -> Revision {
  claim result.has_tiles(edited.map)

  Edit { map, explanation, .. } = edited
  Revision {
    explanation,
    cells: Grid.filled_by(map.width, map.height, at => Cell { tile: map.at(at), origin: at }),
    columns: List.filled_by(map.width, x => x),
    rows: List.filled_by(map.height, y => y),
  }
}

pub fn Revision.as_edit(self) -> Edit {
  claim @has_tiles(result.map)

  var fill_ins = Set<Point>()
  @cells.bounds().each_point(at => if @cells.at(at).is_fill_in { fill_ins.add(at) })
  Edit { map: @cells.map(cell => cell.tile), explanation: @explanation, fill_ins }
}

// Where one of its lines was in the copy that was read.
pub fn Revision.origin_of(self, direction: Direction, line: Int) -> Int {
  direction.pick(@columns, @rows)[line]
}

// Notes that a change won at a named tile.
pub fn Revision.keep(edit self, inventory: Inventory, change: Change) {
  claim @has_same_tiles(old self)

  if @label_of(inventory, change) is some(label) { @kept.push_unique(label) }
  for at in inventory.substance(change) {
    point = inventory.in_copy(at)
    @cells.set(point, Cell { ..@cells.at(point), is_kept: true })
  }
}

// Whether giving up a change would take away some of what won at a named tile.
pub fn Revision.keeps(self, inventory: Inventory, change: Change) -> Bool {
  (@label_of(inventory, change) is some(label) and @kept.any(other => overlap(label, other)))
    or inventory.footprint(change).any(at => @cells.at(inventory.in_copy(at)).is_kept)
}

// Runs of lines can slide, and can join up when what was between them is given up.
fn overlap(one: Label, other: Label) -> Bool {
  match (one, other) {
    (:deleted(a), :deleted(b)) | (:inserted(a), :inserted(b)) =>
      a.direction == b.direction and a.run.start < b.run.end and b.run.start < a.run.end
    (:moved(a), :moved(b)) => a.source.overlaps(b.source)
    else => false
  }
}

// The name of a change, unless it's one of tiles.
fn Revision.label_of(self, inventory: Inventory, change: Change) -> Label? {
  match change {
    :deleted(lines) => :deleted(lines)
    :inserted(Lines { direction, run }) => {
      as_read = Run {
        start: @origin_of(direction, run.start),
        end: @origin_of(direction, run.end - 1) + 1,
      }

      :inserted(Lines { direction, run: as_read })
    }
    :move(move) => {
      block = inventory.moves()[move]
      corner = @cells.at(block.target().corner()).origin
      :moved(Block { ..block, offset: corner.minus(block.source.corner()) })
    }
    :edits(_) | :erasure(_) | :patch(_) | :clash(_, _) | :lone_tile(_) | :unclear_move => none
  }
}

// Names the changes that are about to be given up. A single tile isn't named if it goes with more.
pub fn Revision.labels(self, inventory: Inventory, given_up: Set<Change>) -> List<Label> {
  // Each move and each run of lines is named, and so is each patch, erasure or room that has tiles.
  claim every change in given_up {
    if change is not :clash(_, _) | :lone_tile(_) and @name_of(inventory, change) is some(label) {
      result.has(label)
    }
  }

  wholes = given_up.filter(change => change is not :clash(_, _) | :lone_tile(_)).keys()
  var counted = Set.of(wholes.flat_map(change => inventory.footprint(change)))
  var clashes = Map<Int, List<Point>>(), lone_tiles = List<Point>()
  for change in given_up {
    match change {
      :clash(group, at) if not counted.has(at) => clashes.get_or_insert(group, []).push(at)
      :lone_tile(at) if not counted.has(at) => lone_tiles.push(at)
      else => continue
    }

    counted.extend(inventory.footprint(change))
  }

  groups = clashes.values() + Groups(lone_tiles).members
  labels = wholes.filter_map(change => @name_of(inventory, change))
  (labels + groups.filter_map(places => @label_of_tiles(inventory, places))).sorted_by(rank)
}

fn Revision.name_of(self, inventory: Inventory, change: Change) -> Label? {
  @label_of(inventory, change) else @label_of_tiles(inventory, inventory.footprint(change))
}

// It's none for the edits inside a room that has none.
fn Revision.label_of_tiles(self, inventory: Inventory, places: [Point]) -> Label? {
  origins = places.map(at => @cells.at(inventory.in_copy(at)).origin)
  :tiles(places.size, try origins.min_by(at => (at.y, at.x)))
}

// They're listed in the same order as what was recognized, and tiles come last.
fn rank(label: Label) -> (Int, Int, Int) {
  match label {
    :deleted(lines) => (lines.direction.pick(2, 0), lines.run.start, 0)
    :inserted(lines) => (lines.direction.pick(3, 1), lines.run.start, 0)
    :moved(block) => (4, block.source.top, block.source.left)
    :tiles(_, first) => (5, first.y, first.x)
  }
}

pub spec fn Revision.has_tiles(self, map: Grid<Tile>) -> Bool {
  @cells.bounds() == map.bounds() and every at: Point {
    if map.contains(at) { @cells.cell(at).tile == map.cell(at) }
  }
}

pub spec fn Revision.has_same_tiles(self, other: Revision) -> Bool {
  @cells.is_like(other.cells, (one, another) => one.tile == another.tile)
}
