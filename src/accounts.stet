// Chooses an account of each copy, with the other copy in mind.
//
// An item on open ground can pass for part of a new line. Then a change that both made would be
// made twice, and two things that were drawn on one tile would end up side by side. So each copy
// has a first account, which is the search's, and a second, which has its lines last.

import ./canvas { Canvas }
import ./comparison { Comparison }
import ./explain { Explanation }
import ./grid { Grid, Point }
import ./latest { Hint }
import ./sides { Both }
import ./tiles { Meaning, Tile }

// A map's tiles, and their meanings as the search sees them.
pub data Source { tiles: read Grid<Tile>, meanings: Grid<Meaning> }

pub data Sources { base: Source, ours: Source, theirs: Source }

pub data Accounts { ours: Explanation, theirs: Explanation }

// `firsts` are what the search found in each copy by itself.
pub fn Sources.choose(self, firsts: Accounts) -> Accounts {
  claim result.spares_the_idle(firsts)

  lasts = @with_lines_last(firsts)
  if lasts.ours.alignment == lasts.theirs.alignment
      or @common_changes(lasts) > @common_changes(firsts) {
    return lasts
  }

  // Otherwise only those lines are last that would hide that both drew on one tile.
  ours = explain.drawn_tiles(@base.meanings, @ours.meanings, lasts.ours)
  theirs = explain.drawn_tiles(@base.meanings, @theirs.meanings, lasts.theirs)
  var both = List<Point>()
  ours.bounds().each_point(at => if ours.at(at) and theirs.at(at) { both.push(at) })
  Accounts {
    ours: explain.with_lines_last_at(@base.meanings, @ours.meanings, both, firsts.ours, lasts.ours),
    theirs: explain.with_lines_last_at(
      @base.meanings, @theirs.meanings, both, firsts.theirs, lasts.theirs,
    ),
  }
}

fn Sources.with_lines_last(self, firsts: Accounts) -> Accounts {
  claim result.spares_the_idle(firsts)

  var lasts = Accounts {
    ours: explain.with_lines_last(@base.meanings, @ours.meanings, firsts.ours),
    theirs: explain.with_lines_last(@base.meanings, @theirs.meanings, firsts.theirs),
  }

  // If one person erased the thing that shows where their lines are, the other's copy may show it.
  // An item that's drawn near an erased one can pass for that one redrawn, which is one change
  // fewer.
  for leeway in 0..=1 {
    our_hint = Hint { lines: copy lasts.theirs.alignment, leeway }
    their_hint = Hint { lines: copy lasts.ours.alignment, leeway }
    hinted = Accounts {
      ours: explain.with_lines_last(@base.meanings, @ours.meanings, lasts.ours, our_hint),
      theirs: explain.with_lines_last(@base.meanings, @theirs.meanings, lasts.theirs, their_hint),
    }

    if hinted != lasts
        and @common_changes(hinted) > @common_changes(lasts)
        and @clashes_of_terrain(hinted) <= @clashes_of_terrain(lasts) {
      lasts = hinted
    }
  }

  lasts
}

fn Sources.common_changes(self, accounts: Accounts) -> Int {
  @on(accounts.canvas(), accounts).common_changes()
}

fn Sources.clashes_of_terrain(self, accounts: Accounts) -> Int {
  @on(accounts.canvas(), accounts).clashes_of_terrain()
}

fn Accounts.canvas(self) -> Canvas { Canvas(@ours.alignment, @theirs.alignment) }

fn Sources.on(self, canvas: Canvas, accounts: Accounts) -> Comparison {
  Comparison {
    canvas,
    base: @base.tiles,
    maps: Both { ours: @ours.tiles, theirs: @theirs.tiles },
    moves: Both { ours: accounts.ours.moves, theirs: accounts.theirs.moves },
  }
}

// Whether a copy in which the search found nothing still has nothing.
pub spec fn Accounts.spares_the_idle(self, firsts: Accounts) -> Bool {
  (not firsts.ours.finds_nothing() or @ours.finds_nothing())
    and (not firsts.theirs.finds_nothing() or @theirs.finds_nothing())
}
