// Merges whose right answer is drawn along with the three maps.
import random { Rng }
import ../grid { Grid, Rect }
import ../helpers { Picture, level_of }
import ../level
import ../merge
import ../sides { Side }
import ./generator { Dungeon, Room, styles }

// The three maps of a merge, and the one that it should give.
pub data Story { base: Picture, ours: Picture, theirs: Picture, expected: Picture }

pub const our_treasure: u8 = '$'
pub const their_treasure: u8 = '^'

// In `expected`, this stands for a tile where both put their treasure.
pub const clash: u8 = '!'

pub fn Story.marks(self) -> Grid<Char> {
  @expected.map(tile => if tile == clash { 'X' } else { '.' })
}

pub fn Story.expected_map(self) -> Grid<Char> { level_of(@expected).map }

pub fn Story.redrawn(self, redraw: fn(Picture) -> Picture) -> Story {
  Story {
    base: redraw(@base),
    ours: redraw(@ours),
    theirs: redraw(@theirs),
    expected: redraw(@expected),
  }
}

// The story as it is, or with its rows as columns.
pub fn Story.maybe_turned(self, edit rng: Rng) -> Story {
  if rng.below(2) == 0 { @redrawn(map => map.transposed()) } else { self }
}

// The story with either copy as ours.
fn Story.maybe_swapped(self, edit rng: Rng) -> Story {
  if rng.below(2) == 0 { self } else { Story { ..self, ours: @theirs, theirs: @ours } }
}

pub fn Story.any_way_around(self, edit rng: Rng) -> Story {
  @maybe_turned(edit rng).maybe_swapped(edit rng)
}

pub fn Story.merged(self) -> merge.Merged {
  merge.merge(level_of(@base), level_of(@ours), level_of(@theirs))
}

// The merge has to be just what's expected, with no conflicts but the clashes.
pub fn Story.expect_to_come_true(self, edit rng: Rng) {
  story = @any_way_around(edit rng)
  merged = story.merged()
  var shown = copy merged.level.map
  for conflict in merged.conflicts {
    shown.set(
      conflict.at,
      if conflict.reason is :clash { Char(clash) } else { conflict.reason.mark },
    )
  }

  expect level.draw(shown) == level.draw(story.expected_map())
}

// Where one line of a site came from, and who deleted it.
type Origin = shared_line | inserted_by(Side) | deleted_by(Side)

const frame = 3

// Each person inserts a run of lines, and may delete one elsewhere.
fn draw_lines(edit rng: Rng, count: Size, longest_run: Int) -> List<Origin> {
  var lines = List.filled(count, Origin.shared_line)
  for side in Side.all {
    runs = [
      (Origin.inserted_by(side), rng.below(longest_run + 1)),
      (Origin.deleted_by(side), rng.below(2)),
    ]
    for (origin, size) in runs {
      var start = 0
      while start == 0 or lines[start - 2..start + size + 2].any(line => line is not :shared_line) {
        start = frame + 2 + rng.below(count - size - 2 * frame - 3)
      }

      for at in start..start + size { lines[at] = origin }
    }
  }

  lines
}

fn lines_after(lines: [Origin], editors: [Side]) -> List<Int> {
  List.filled_by(lines.size, at => at).filter(at => match lines[at] {
    :shared_line => true
    :inserted_by(side) => editors.has(side)
    :deleted_by(side) => not editors.has(side)
  })
}

// A site has every line of a story's four maps, and each map leaves some of them out. So the right
// merge is known without working it out.
data Site { columns: List<Origin>, rows: List<Origin> }

// The map that has the insertions and deletions of `editors`. Nobody could tell which of two equal
// lines is new, so a thick frame numbers the original's lines at both of their ends.
fn Site.map_of(self, dungeon: Dungeon, editors: [Side]) -> Picture {
  picture = dungeon.picture()
  map = Grid.filled_by(picture.width, picture.height, at => {
    if picture.bounds().widened(-frame).contains(at) { return picture.at(at) }
    if @columns[at.x] is :inserted_by(_) or @rows[at.y] is :inserted_by(_) {
      return u32(dungeon.style.ground)
    }

    var rng = random.new(at.y * picture.width + at.x)
    u32('0' + rng.below(10))
  })

  map.select(lines_after(@columns, editors), lines_after(@rows, editors))
}

// Finds a place that touches no room of `taken`, and no new or deleted line but the mover's own.
pub fn Site.free_place(self, edit rng: Rng, taken: Dungeon, size: Rect, mover: Side?) -> Rect? {
  for _ in 0..1000 {
    place = taken.free_place(edit rng, size.width(), size.height(), none)
    around = place.widened(1)
    inside = Rect { left: 0, top: 0, right: @columns.size, bottom: @rows.size }.widened(-frame)
    if not inside.encloses(around) { continue }
    lines = @columns[around.left..around.right] + @rows[around.top..around.bottom]
    if lines.all(line => line is :shared_line or (line is :inserted_by(side) and side == mover)) {
      return place
    }
  }

  none
}

// Both insert and delete lines, move rooms, and put treasure in rooms, whoever moved them.
pub fn new_story(edit rng: Rng) -> Story {
  site = Site { columns: draw_lines(edit rng, 72, 9), rows: draw_lines(edit rng, 46, 5) }
  var taken = Dungeon { style: styles[rng.below(styles.size)], width: 72, height: 46, rooms: [] }
  var base = copy taken, ours = copy taken, theirs = copy taken, expected = copy taken
  var shapes = [(4, 4), (5, 3), (6, 5), (7, 4), (9, 6), (5, 6)]
  rng.shuffle(edit shapes)
  for index, (width, height) in shapes {
    size = Rect { left: 0, top: 0, right: width, bottom: height }
    var room = Room {
      place: site.free_place(edit rng, taken, size, none) else continue,
      items: Map(),
    }

    for _ in 0..rng.below(3) { room.add(edit rng, "+o~"[rng.below(3)]) }
    taken.rooms.push(room)
    base.rooms.push(room)

    var our_room = copy room, their_room = copy room
    our_room.add(edit rng, our_treasure)
    their_room.add(edit rng, their_treasure)
    room.items = copy our_room.items
    for at, item in their_room.items {
      if item == their_treasure {
        room.items[at] = if room.items.has(at) { clash } else { item }
      }
    }

    mover = [some(Side.ours), :theirs, none][index % 3]
    if mover is not none and site.free_place(edit rng, taken, size, mover) is some(place) {
      room.place = place
      if mover == :ours { our_room.place = place } else { their_room.place = place }
      taken.rooms.push(room)
    }

    ours.rooms.push(our_room)
    theirs.rooms.push(their_room)
    expected.rooms.push(room)
  }

  Story {
    base: site.map_of(base, []),
    ours: site.map_of(ours, [:ours]),
    theirs: site.map_of(theirs, [:theirs]),
    expected: site.map_of(expected, Side.all),
  }
}
