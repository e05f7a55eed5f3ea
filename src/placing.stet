// Chooses where each copy's new and deleted lines are, with the other copy in mind.
//
// explain.stet reads each copy by itself, and there an item on open ground can pass for part of a
// new line. Then a change that both made would be made twice, and two things that were drawn on one
// tile would end up side by side. `Sources.place_lines` has the steps that allow for that, in
// order. Afterwards, sliding.stet may still slide new lines among those that are identical.

import ./align { Alignment, Maps }
import ./blocks { Differences }
import ./canvas { Canvas }
import ./comparison { Comparison }
import ./explain { Explanation }
import ./grid { Grid, Point, Rect }
import ./latest { Hint }
import ./moves
import ./routes
import ./sides { Both, Side }
import ./tiles { Meaning, Tile }

// A map's tiles, and their meanings as the search sees them.
pub data Source { tiles: read Grid<Tile>, meanings: Grid<Meaning> }

pub data Sources { base: Source, copies: Both<Source> }

// `firsts` are what the search found in each copy by itself.
pub fn Sources.place_lines(self, firsts: Both<Explanation>) -> Both<Explanation> {
  claim spares_the_idle(result, firsts)

  // 1. Each person's lines are taken to be the last of their like, whatever is drawn on them.
  alone = Both.by(side => @with_lines_last(side, firsts.of(side)))

  // 2. They go where the other's are, if that fits and the two then have more in common.
  lasts = @with_lines_shared(alone)

  // 3. That's the answer if the two have the same lines, or more in common than they had at first.
  if lasts.ours.alignment == lasts.theirs.alignment
      or @common_changes(lasts) > @common_changes(firsts) {
    return lasts
  }

  // 4. Otherwise the first places stand, apart from those that hide that both drew on one tile.
  places = @drawn_by_both(lasts)
  Both.by(side => @with_lines_last_at(side, places, firsts.of(side), lasts.of(side)))
}

fn Sources.with_lines_last(self, side: Side, first: Explanation) -> Explanation {
  claim if first.finds_nothing() { result.finds_nothing() }

  @with_lines_placed(side, first, maps => latest.lines_last(maps, first.alignment))
}

// If one person erased the thing that shows where their lines are, the other's copy may show it.
fn Sources.with_lines_shared(self, alone: Both<Explanation>) -> Both<Explanation> {
  claim spares_the_idle(result, alone)

  // An item that's drawn near an erased one can pass for that one redrawn, which is one change
  // fewer. So it's tried again with that much leeway.
  var best = copy alone
  for leeway in 0..=1 {
    hinted = Both.by(side => {
      hint = Hint { lines: copy best.of(side.other()).alignment, leeway }
      @with_lines_hinted(side, best.of(side), hint)
    })

    if hinted != best
        and @common_changes(hinted) > @common_changes(best)
        and @clashes_of_terrain(hinted) <= @clashes_of_terrain(best) {
      best = hinted
    }
  }

  best
}

fn Sources.with_lines_hinted(self, side: Side, found: Explanation, hint: Hint) -> Explanation {
  claim if found.finds_nothing() { result.finds_nothing() }

  if not hint.applies_to(found.alignment) { return found }
  @with_lines_placed(side, found, maps => latest.lines_as_hinted(maps, found.alignment, hint))
}

// An explanation with its lines where `place` puts them, and with the moves that still make sense.
fn Sources.with_lines_placed(
  self,
  side: Side,
  found: Explanation,
  place: fn(Maps) -> Alignment,
) -> Explanation {
  claim if found.finds_nothing() { result.finds_nothing() }

  if found.alignment.changed_lines() == 0 { return found }
  maps = Maps(@base.meanings, @copies.of(side).meanings)

  // New lines through a cave can pass for lines of rock, beside a piece of it that moved.
  if not found.moves.recognized.is_empty() {
    alignment = place(maps)
    differences = Differences(maps, alignment)
    if not found.moves.recognized.any(block => differences.evidence(block).is_enough()) {
      return Explanation { alignment, moves: moves.find(differences) }
    }
  }

  alignment = place(explain.without_moves(maps, found.moves))
  if alignment == found.alignment { return found }
  explain.recheck(maps.before, maps.after, Explanation { ..found, alignment })
}

// The tiles of the original that both people drew on.
fn Sources.drawn_by_both(self, found: Both<Explanation>) -> List<Point> {
  is_drawn = Both.by(side => drawn_tiles(@base.meanings, @copies.of(side).meanings, found.of(side)))
  var places = List<Point>()
  @base.meanings.bounds().each_point(at => {
    if is_drawn.ours.at(at) and is_drawn.theirs.at(at) { places.push(at) }
  })

  places
}

// Whether the person drew on each tile of the original. A move isn't drawing, but an edit of the
// moved room is.
fn drawn_tiles(before: Grid<Meaning>, after: Grid<Meaning>, found: Explanation) -> Grid<Bool> {
  (columns, rows) = (found.alignment.columns.forward(), found.alignment.rows.forward())
  var is_target = after.map(_ => false)
  for block in found.moves.recognized { is_target.fill(block.target(), true) }
  var is_drawn = Grid.filled_by(before.width, before.height, at => {
    (some(x), some(y)) = (columns[at.x], rows[at.y]) else return false
    not is_target.at(Point { x, y }) and after.at(Point { x, y }) != before.at(at)
  })

  for block in found.moves.recognized {
    block.source.each_point(
      at => is_drawn.set(at, after.at(at.plus(block.offset)) != before.at(at))
    )
  }

  is_drawn
}

// The first explanation, but with its lines last wherever that changes what's on these tiles of the
// original.
fn Sources.with_lines_last_at(
  self,
  side: Side,
  places: [Point],
  first: Explanation,
  last: Explanation,
) -> Explanation {
  claim if first.finds_nothing() { result.finds_nothing() }

  if first.alignment.changed_lines() == 0 { return first }
  Alignment { rows, columns } = first.alignment
  alignment = Alignment {
    rows: rows.with_parts_of(last.alignment.rows, Set.of(places.map(at => at.y))),
    columns: columns.with_parts_of(last.alignment.columns, Set.of(places.map(at => at.x))),
  }

  if alignment == first.alignment { return first }

  // Moves that were found with all the lines last may make no sense with only some of them.
  if last.moves.recognized != first.moves.recognized { return last }
  explain.recheck(@base.meanings, @copies.of(side).meanings, Explanation { ..first, alignment })
}

// How well two explanations agree.

fn Sources.compared(self, canvas: Canvas, found: Both<Explanation>) -> Comparison {
  Comparison {
    canvas,
    base: @base.tiles,
    maps: Both { ours: @copies.ours.tiles, theirs: @copies.theirs.tiles },
    moves: found.map(explanation => explanation.moves),
  }
}

// At how many positions both made the same change. The ends of a move that only one of them made
// don't count, since some of their tiles are bound to match whatever else was done there.
fn Sources.common_changes(self, found: Both<Explanation>) -> Int {
  canvas = Canvas(found.ours.alignment, found.theirs.alignment)
  compared = @compared(canvas, found)
  var is_common = Grid.filled_by(canvas.width(), canvas.height(), at => {
    compared.is_changed(:ours, at) and compared.drawn(:ours, at) == compared.drawn(:theirs, at)
  })

  for side in Side.all {
    for block in compared.moves.of(side).recognized {
      ends = [routes.source_of(canvas, block), routes.target_of(canvas, side, block)]
      if ends.all(end => is_mostly_common(compared, side, end)) { continue }
      for end in ends { is_common.fill(end, false) }
    }
  }

  is_common.values().count(is_both => is_both)
}

// At how many positions on the lines that both inserted they go on with different things, as where
// one widened a cave and the other the rock beside it. An item or a moved room there doesn't count.
fn Sources.clashes_of_terrain(self, found: Both<Explanation>) -> Int {
  canvas = Canvas(found.ours.alignment, found.theirs.alignment)
  compared = @compared(canvas, found)
  var is_clash = Grid.filled_by(canvas.width(), canvas.height(), at => {
    (ours, theirs) = (compared.drawn(:ours, at), compared.drawn(:theirs, at))
    if compared.original(at) is not none or ours is none or theirs is none or ours == theirs {
      return false
    }

    beside = canvas.columns.neighbors_of(at.x).map(x => compared.original(Point { ..at, x }))
      + canvas.rows.neighbors_of(at.y).map(y => compared.original(Point { ..at, y }))
    beside.has(ours) and beside.has(theirs)
  })

  for side in Side.all {
    for block in compared.moves.of(side).recognized {
      is_clash.fill(routes.target_of(canvas, side, block), false)
    }
  }

  is_clash.values().count(is_so => is_so)
}

// Whether the other person made most of this person's changes to the original's tiles here too.
fn is_mostly_common(compared: Comparison, side: Side, area: Rect) -> Bool {
  var lead = 0
  area.each_point(at => {
    if compared.original(at) is none or not compared.is_changed(side, at) { return }
    lead += if compared.drawn(side, at) == compared.drawn(side.other(), at) { 1 } else { -1 }
  })

  lead >= 0
}

// Whether a copy in which the search found nothing still has nothing.
pub spec fn spares_the_idle(placed: Both<Explanation>, firsts: Both<Explanation>) -> Bool {
  (not firsts.ours.finds_nothing() or placed.ours.finds_nothing())
    and (not firsts.theirs.finds_nothing() or placed.theirs.finds_nothing())
}
