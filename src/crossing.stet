// Where one person's new row crosses the other's new column, there's a tile that nobody drew. It's
// filled in from the tiles around it.

import ./canvas { Canvas }
import ./grid { Grid, Point, Rect }
import ./rules { Outcome }
import ./tiles { Tile }

// The outcome at a position, which is filled in if nobody drew there.
pub fn filled(canvas: Canvas, outcomes: Grid<Outcome>, at: Point) -> Outcome {
  outcome = outcomes.at(at)
  if outcome is :blank { fill(canvas, outcomes, at) } else { outcome }
}

// Returns the tile that has the most votes, or a conflict if no single one has.
fn fill(canvas: Canvas, outcomes: Grid<Outcome>, at: Point) -> Outcome {
  claim result is :settled(_) | :conflict(:crossing, _)

  // It only continues the terrain. It never makes up a tile, or copies a lone item.
  claim if result.shown() is some(tile) { is_terrain(outcomes, tile) }

  columns = canvas.columns.neighbors_of(at.x)
  rows = canvas.rows.neighbors_of(at.y)
  beside = columns.map(x => terrain_at(outcomes, Point { ..at, x }))
  above_and_below = rows.map(y => terrain_at(outcomes, Point { ..at, y }))

  // A line votes for itself if it's the same on both sides of the crossing.
  var votes = List<Tile>()
  for ends in [beside, above_and_below] {
    if ends is [some(one), some(other)] and one.meaning == other.meaning { votes.push(one) }
  }

  // A diagonal neighbor votes as if the new row and the new column were two edits of it. So a new
  // wall goes on through a column that merely widens the map.
  for i, x in columns {
    invariant every vote in votes { is_terrain(outcomes, vote) }

    for j, y in rows {
      corner = outcomes.at(Point { x, y }).settled_tile() else continue
      (some(in_row), some(in_column)) = (beside[i], above_and_below[j]) else continue
      if rules.reconcile(corner, in_row, in_column) is some(tile) { votes.push(tile) }
    }
  }

  tile = winner(votes) else return :conflict(:crossing, votes.first())
  :settled(tile)
}

spec fn has_meaning(outcomes: Grid<Outcome>, at: Point, tile: Tile) -> Bool {
  outcomes.contains(at) and outcomes.cell(at) is :settled(other) and other.meaning == tile.meaning
}

// Whether the map already has two tiles like this one, close together.
pub spec fn is_terrain(outcomes: Grid<Outcome>, tile: Tile) -> Bool {
  opaque

  any at: Point {
    has_meaning(outcomes, at, tile) and any near: Point {
      near != at and at.is_within(2, near) and has_meaning(outcomes, near, tile)
    }
  }
}

// A tile with none like it nearby is an item, such as a key, which a guess must never duplicate.
fn terrain_at(outcomes: Grid<Outcome>, at: Point) -> Tile? {
  claim if result is some(tile) { is_terrain(outcomes, tile) }

  tile = try outcomes.at(at).settled_tile()
  is_repeated = Rect.square(at, 1).widened(2).any(near => {
    near != at
      and outcomes.contains(near)
      and outcomes.at(near).settled_tile()?.meaning == tile.meaning
  })

  if is_repeated { tile } else { none }
}

fn winner(votes: [Tile]) -> Tile? {
  leader = try votes.max_by(tile => support(votes, tile))
  is_tied = votes.any(tile => {
    tile.meaning != leader.meaning and support(votes, tile) == support(votes, leader)
  })

  if is_tied { none } else { leader }
}

fn support(votes: [Tile], tile: Tile) -> Int { votes.count(vote => vote.meaning == tile.meaning) }
