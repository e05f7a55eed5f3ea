// Finds the rows and columns that were inserted and deleted between two maps.
//
// Rows can only be compared once the columns are lined up, and the other way around. So the search
// starts from a few guesses, and improves each direction in turn.

import ./canvas { Direction }
import ./grid { Grid }
import ./grounds
import ./pairing { Pairing }
import ./tiles { Meaning }

pub data Alignment { rows: Pairing, columns: Pairing }

pub fn Alignment.lines(self, direction: Direction) -> read Pairing {
  direction.pick(@columns, @rows)
}

pub fn Alignment.changed_lines(self) -> Int { @rows.unpaired_count() + @columns.unpaired_count() }

pub fn Alignment.transposed(self) -> Alignment { Alignment { rows: @columns, columns: @rows } }

// Whether lines may be both inserted and deleted in the same direction.
pub type Freedom = size_change_only | any_lines

// How much a person would have had to do, in tiles drawn or erased. Ties go to the alignment that
// changes fewer tiles in place.
pub data Cost { effort: Int, changed_tiles: Int }

Cost is Ordered

// An inserted or deleted line costs this much, and 1 more for each tile that isn't background. So
// redrawing a line in place is always cheaper than deleting it and inserting another.
const line_effort = 3

// In a large map, the slack shrinks until a pass compares about this many tiles.
const comparisons_per_pass = 100_000_000
const least_slack = 16

const max_rounds = 4

// grounds.stet says what the `background` is.
pub data Maps { before: Grid<Meaning>, after: Grid<Meaning>, background: Meaning }

pub fn Maps.new(before: Grid<Meaning>, after: Grid<Meaning>) -> Maps {
  Maps { before, after, background: grounds.background(before) }
}

pub fn Maps.transposed(self) -> Maps {
  Maps { ..self, before: @before.transposed(), after: @after.transposed() }
}

pub fn align(maps: Maps, freedom: Freedom) -> Alignment {
  turned = maps.transposed()
  column_guesses = [
    pairing.in_place(maps.before.width, maps.after.width),
    turned.pair_rows_by_profile(freedom),
    turned.pair_rows(maps.pair_rows_by_profile(freedom), freedom),
  ]

  found = Set.of(column_guesses).keys().map(guess => improve(maps, turned, guess, freedom))
  found.min_by(alignment => maps.cost(alignment)) else panic("there's always a guess")
}

fn improve(maps: Maps, turned: Maps, guess: Pairing, freedom: Freedom) -> Alignment {
  var columns = guess, rows = maps.pair_rows(guess, freedom)
  for _ in 0..max_rounds {
    better_columns = turned.pair_rows(rows, freedom)
    if better_columns == columns { break }
    columns = better_columns
    rows = maps.pair_rows(columns, freedom)
  }

  Alignment { rows, columns }
}

pub fn Maps.cost(self, alignment: Alignment) -> Cost {
  Alignment { rows, columns } = alignment
  before = @before.select(columns.lines_before(), rows.lines_before())
  after = @after.select(columns.lines_after(), rows.lines_after())
  changed_tiles = count_differences(before.values(), after.values())
  erased = @ink(@before.values()) - @ink(before.values())
  drawn = @ink(@after.values()) - @ink(after.values())
  lines = alignment.changed_lines()
  Cost { effort: changed_tiles + erased + drawn + lines * line_effort, changed_tiles }
}

fn Maps.ink(self, meanings: [Meaning]) -> Int { meanings.count(meaning => meaning != @background) }

pub fn count_differences(before: [Meaning], after: [Meaning]) -> Int {
  require before.size == after.size

  var count = 0
  for at in 0..before.size {
    count += if before[at] != after[at] { 1 } else { 0 }
  }

  count
}

fn Maps.slack(self, freedom: Freedom) -> Size {
  match freedom {
    :size_change_only => 0
    :any_lines => max(least_slack, comparisons_per_pass / (2 * @before.values().size))
  }
}

// Returns the cheapest pairing of rows, given that of the columns.
fn Maps.pair_rows(self, columns: Pairing, freedom: Freedom) -> Pairing {
  before = @before.select(columns.lines_before(), every_row(@before))
  after = @after.select(columns.lines_after(), every_row(@after))
  efforts_before = List.filled_by(before.height, y => line_effort + @ink(before.row(y)))
  efforts_after = List.filled_by(after.height, y => line_effort + @ink(after.row(y)))
  pairing.best(before.height, after.height, @slack(freedom), pair => {
    changed = count_differences(before.row(pair.before), after.row(pair.after))
    effort_saved = efforts_before[pair.before] + efforts_after[pair.after] - changed

    // A row's changed tiles weigh less than any effort, so they only break ties.
    effort_saved * (before.width + 1) - changed
  })
}

pub fn every_row(map: Grid<Meaning>) -> List<Int> { List.filled_by(map.height, y => y) }

// Pairs rows by what they hold, wherever in the row it is. This needs no pairing of the columns.
fn Maps.pair_rows_by_profile(self, freedom: Freedom) -> Pairing {
  before = List.filled_by(@before.height, y => profile(@before.row(y)))
  after = List.filled_by(@after.height, y => profile(@after.row(y)))
  pairing.best(before.size, after.size, @slack(freedom), pair => {
    var in_common = 0
    for bucket, count in before[pair.before] { in_common += min(count, after[pair.after][bucket]) }
    1 + in_common
  })
}

const profile_buckets = 61

// Counts a row's runs of equal tiles, once by their length and once by what follows them. An
// inserted column changes few of these counts.
fn profile(row: [Meaning]) -> [u32; profile_buckets] {
  var counts = [u32(0); profile_buckets], run_start = 0
  for x in 1..=row.size {
    if x < row.size and row[x] == row[run_start] { continue }
    meaning = Int(row[run_start])
    counts[(meaning * 23 + x - run_start) % profile_buckets] += 1
    if x < row.size {
      counts[(meaning * 7 + Int(row[x]) * 17 + 40) % profile_buckets] += 1
    }

    run_start = x
  }

  counts
}
