// Takes each new or deleted line to be the last of those that differ only in what a person drew or
// erased.
//
// The search puts such a line where it accounts for most of those tiles. Here they cost the same on
// it as off it, since a line is priced by how it differs from those that are most like it. No tile
// counts as the background, so it doesn't matter how much of a line is rock.

import ./align { Alignment, Maps, count_differences, every_row }
import ./canvas { Direction }
import ./grid { Grid }
import ./pairing { Pair, Pairing }
import ./tiles { Meaning }

// Where the other person has their lines. They're taken over if there are as many, and if that has
// at most `leeway` more tiles change.
pub data Hint { lines: Alignment, leeway: Int }

// Whether it could move any of these lines.
pub fn Hint.applies_to(self, found: Alignment) -> Bool {
  is_rival(@lines.rows, found.rows) or is_rival(@lines.columns, found.columns)
}

fn is_rival(one: Pairing, other: Pairing) -> Bool { one != other and have_as_many(one, other) }

fn have_as_many(one: Pairing, other: Pairing) -> Bool {
  one.after_size == other.after_size and one.pairs.size == other.pairs.size
}

// Each of these two has as many lines inserted and deleted as `found` has.
pub fn lines_last(maps: Maps, found: Alignment) -> Alignment {
  place_both_ways(maps, found, (_, surplus) => surplus.kept_if_last())
}

// Where the hint doesn't fit, the lines are last.
pub fn lines_as_hinted(maps: Maps, found: Alignment, hint: Hint) -> Alignment {
  place_both_ways(maps, found, (direction, surplus) => {
    last = surplus.kept_if_last()
    lines = hint.lines.lines(direction)
    if not have_as_many(lines, found.lines(direction)) { return last }
    hinted = if surplus.is_inserted { lines.lines_after() } else { lines.lines_before() }
    if surplus.effort(hinted) <= surplus.effort(last) + hint.leeway { hinted } else { last }
  })
}

// `choose` returns the lines to keep. It's given columns as rows.
fn place_both_ways(
  maps: Maps,
  found: Alignment,
  choose: fn(Direction, Surplus) -> List<Int>,
) -> Alignment {
  turned = maps.transposed()
  var placed = copy found

  // Where the lines of one direction are decides which tiles are compared in the other.
  for _ in 0..2 {
    placed.columns = place_rows(turned, placed.transposed(), surplus => choose(:columns, surplus))
    placed.rows = place_rows(maps, placed, surplus => choose(:rows, surplus))
  }

  placed
}

fn place_rows(maps: Maps, found: Alignment, choose: fn(Surplus) -> List<Int>) -> Pairing {
  Alignment { rows, columns } = found
  if rows.unpaired_count() == 0 { return rows }
  (old_columns, new_columns) = (columns.lines_before(), columns.lines_after())

  // The new rows are placed as if none had been deleted, and then the other way around.
  after = rows_to_keep(
    maps.after.select(new_columns, every_row(maps.after)),
    maps.before.select(old_columns, rows.lines_before()),
    is_inserted: true,
    choose,
  )

  before = rows_to_keep(
    maps.before.select(old_columns, every_row(maps.before)),
    maps.after.select(new_columns, after),
    is_inserted: false,
    choose,
  )

  pairs = List.filled_by(before.size, nth => Pair { before: before[nth], after: after[nth] })
  Pairing { ..rows, pairs }
}

// For each row of the shorter map, the one of the longer map that it's paired with.
fn rows_to_keep(
  longer: Grid<Meaning>,
  shorter: Grid<Meaning>,
  is_inserted: Bool,
  choose: fn(Surplus) -> List<Int>,
) -> List<Int> {
  if shorter.height == 0 or shorter.height == longer.height { return every_row(shorter) }
  choose(Surplus { longer, shorter, prices: prices_of(longer, shorter), is_inserted })
}

// Two maps, of which the longer has rows that were inserted, or else rows that were deleted.
data Surplus {
  longer: read Grid<Meaning>,
  shorter: read Grid<Meaning>,
  prices: List<Int>,
  is_inserted: Bool,
}

// The rows to keep for the least effort. In a tie, those that are left over come last.
fn Surplus.kept_if_last(self) -> List<Int> {
  pairing
    .best(@shorter.height, @longer.height, 0, pair => -@effort_of_pair(pair.before, pair.after))
    .lines_after()
}

fn Surplus.effort(self, kept: [Int]) -> Int {
  every_row(@shorter).sum(y => @effort_of_pair(y, kept[y]))
}

// A row that's kept saves its price, but has to be redrawn where it differs.
fn Surplus.effort_of_pair(self, short_row: Int, long_row: Int) -> Int {
  count_differences(@shorter.row(short_row), @longer.row(long_row)) - @prices[long_row]
}

// How far to look for a row that's alike.
const reach = 8

// In a narrower map, an item or two can fill a row.
const shortest_whole_row = 3

// For each row of the longer map, how many tiles a person drew or erased on it, if the shorter map
// lacks it. That's at least as many as set it apart from the row that's most like it.
fn prices_of(longer: Grid<Meaning>, shorter: Grid<Meaning>) -> List<Int> {
  var prices = List.filled(longer.height, 0)
  (long_columns, short_columns) = (longer.transposed(), shorter.transposed())
  for x in 0..longer.width {
    for y, edit price in prices {
      if not is_plain(long_columns.row(x), short_columns.row(x), y) { price += 1 }
    }
  }

  for y, edit price in prices {
    distances = distances_near(longer, y, longer.row(y)) + distances_near(shorter, y, longer.row(y))
    price = max(price, distances.sorted()[1])  // The least is from the row to itself.

    // A row that's all new, from edge to edge, isn't another row with something drawn on it.
    if price == longer.width and longer.width >= shortest_whole_row { price = 0 }
  }

  prices
}

// How much `row` differs from each of the map's rows around `y`.
fn distances_near(map: Grid<Meaning>, y: Int, row: [Meaning]) -> List<Int> {
  var distances = List<Int>()
  for other in max(y - reach, 0)..min(y + reach + 1, map.height) {
    distances.push(count_differences(row, map.row(other)))
  }

  distances
}

// A tile is plain if one that it could be paired with is the same, and a third is close by. Without
// the third, any row could pass for a new one, and the new one before it for that row redrawn.
fn is_plain(longer: [Meaning], shorter: [Meaning], at: Int) -> Bool {
  first = at - (longer.size - shorter.size)
  nearby = within(shorter, first - 1, at + 1).count(tile => tile == longer[at])
    + within(longer, at - 1, at + 1).count(tile => tile == longer[at])
  nearby >= 3 and within(shorter, first, at).has(longer[at])
}

// The tiles from `first` to `last`, as far as there are any.
fn within(tiles: [Meaning], first: Int, last: Int) -> [Meaning] {
  tiles[first.clamp(0, tiles.size)..(last + 1).clamp(0, tiles.size)]
}
