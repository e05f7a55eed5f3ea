// What a merge promises, in terms of the three maps and the merged one. overlay.stet claims each of
// these for both people, at every position of the canvas. The numbers are those in NOTES.md.

import ./draft { Draft }
import ./gaps
import ./grid { Grid, Point }
import ./overlay { Overlay }
import ./patches { ChangedTile }
import ./routes { Route }
import ./sides { Side }
import ./tiles { Meaning, Tile }

// The canvas has the lines that were found in this person's copy, each room that they were found
// to have moved has routes, and only the moves that were found to be unclear are treated so.
pub spec fn follows_the_search(overlay: Overlay, side: Side) -> Bool {
  found = overlay.edit_by(side).explanation
  others = overlay.edit_by(side.other()).explanation.moves
  overlay.canvas.columns.follows(side, found.alignment.columns)
    and overlay.canvas.rows.follows(side, found.alignment.rows)
    and routes.has_doubts_only_in(overlay.work(side).routes, overlay.canvas, found.moves.unclear)
    and every block in found.moves.recognized {
      routes.is_laid(overlay.work(side).routes, overlay.canvas, side, block)
        or routes.is_furniture(
          overlay.canvas,
          side,
          block,
          routes.sources_of(overlay.canvas, others),
        )
    }
}

// What the original has at a position of the canvas.
pub spec fn before(overlay: Overlay, at: Point) -> Meaning? {
  if not overlay.canvas.contains(at) { return none }
  overlay.base.get(overlay.canvas.in_base(at))?.meaning
}

// What one person's copy has there.
pub spec fn drawn(overlay: Overlay, side: Side, at: Point) -> Meaning? {
  if not overlay.canvas.contains(at) { return none }
  overlay.edit_by(side).map.get(overlay.canvas.in_copy(side, at))?.meaning
}

pub spec fn route(overlay: Overlay, side: Side, at: Point) -> Route {
  overlay.work(side).routes.get(at) else Route {}
}

// Whether no room of this person's left from here, seems to have, or arrived here.
pub spec fn is_still(overlay: Overlay, side: Side, at: Point) -> Bool {
  mine = route(overlay, side, at)
  mine.went_to is none and mine.came_from is none and not mine.is_unclear
}

// Where a tile that this person drew should end up: in the other's room, if it was in that.
pub spec fn destination(overlay: Overlay, side: Side, at: Point) -> Point {
  if is_still(overlay, side, at) { route(overlay, side.other(), at).went_to else at } else { at }
}

pub spec fn shows(draft: Draft, at: Point, meaning: Meaning?) -> Bool {
  draft.outcome_for(at)?.shown() is some(tile) and tile.meaning == meaning
}

pub spec fn shows_or_marks(draft: Draft, at: Point, meaning: Meaning?) -> Bool {
  shows(draft, at, meaning) or draft.has_conflict_for(at)
}

// Whether this person's copy was found to mean just what the original does.
pub spec fn is_idle(overlay: Overlay, side: Side) -> Bool {
  copy_of_base = overlay.edit_by(side)
  copy_of_base.explanation.finds_nothing() and have_same_meanings(overlay.base, copy_of_base.map)
}

pub spec fn have_same_meanings(one: Grid<Tile>, other: Grid<Tile>) -> Bool {
  one.is_like(other, (a, b) => a.meaning == b.meaning)
}

// Rule 1. If the other person changed no tile's meaning, the merged map has exactly this person's
// tiles, and no conflicts.
pub spec fn lone_edit_is_taken(overlay: Overlay, draft: Draft, side: Side) -> Bool {
  map = overlay.edit_by(side).map
  not is_idle(overlay, side.other())
    or (draft.outcomes.bounds() == map.bounds() and every at: Point {
      if map.contains(at) {
        draft.outcomes.cell(at) is :settled(tile) and tile.meaning == map.cell(at).meaning
      }
    })
}

// Rule 2. If the mover took this tile along as it was, and nothing is in its way or in
// doubt, the merged map has the other person's version at its new place, even if that's marked.
// Erasing the whole room isn't an edit.
pub spec fn edit_travels(overlay: Overlay, draft: Draft, mover: Side, from: Point) -> Bool {
  other = mover.other()
  to = route(overlay, mover, from).went_to else return true
  is_lone_edit = drawn(overlay, mover, to) == before(overlay, from)
    and drawn(overlay, other, from) is not none
    and is_still(overlay, other, from)
    and overlay.work(other).erased_with(from) is none
  is_way_clear = is_still(overlay, other, to)
    and not overlay.canvas.is_deleted_at(other, to)
    and drawn(overlay, other, to) == before(overlay, to)
  is_in_doubt = [mover, other].any(side => route(overlay, side, to).is_split)
    or route(overlay, mover, to).is_unclear
  not is_lone_edit
    or not is_way_clear
    or is_in_doubt
    or shows(draft, to, drawn(overlay, other, from))
}

// Rule 3. Two different changes to a tile of the original are a conflict, wherever each moved it.
// If nobody did, and a room landed on it, that's a tile of the room, and rule 4 covers it.
pub spec fn clash_is_shown(overlay: Overlay, draft: Draft, at: Point) -> Bool {
  original = before(overlay, at) else return true
  (our_route, their_route) = (route(overlay, :ours, at), route(overlay, :theirs, at))
  ours = drawn(overlay, :ours, our_route.went_to else at)
  theirs = drawn(overlay, :theirs, their_route.went_to else at)
  is_clash = ours != original and theirs != original and ours != theirs
  place = our_route.went_to else their_route.went_to
  is_covered =
    place is none and (our_route.came_from is not none or their_route.came_from is not none)
  not is_clash or is_covered or draft.has_conflict_for(place else at)
}

// Rule 4. Each tile of a person's copy is in the merged map, or has a conflict where it would be,
// unless they left it as it was, or it's mere filler that something displaced.
pub spec fn nothing_is_lost(overlay: Overlay, draft: Draft, side: Side, at: Point) -> Bool {
  other = side.other()
  mine = drawn(overlay, side, at) else return true
  if route(overlay, side, at).came_from is some(from) {
    if mine != before(overlay, from) { return shows_or_marks(draft, at, mine) }

    // The room still arrives, with the other's version of this tile, unless they deleted its line
    // at both ends.
    theirs = drawn(overlay, other, route(overlay, other, from).went_to else from)
    return shows_or_marks(draft, at, theirs)
      or (theirs is none and overlay.canvas.is_deleted_at(other, at))
  }

  to = destination(overlay, side, at)
  is_displaced = overlay.work(side).actions.get(at) is some(:filled(_))
    and (overlay.canvas.is_deleted_at(other, to) or route(overlay, other, to).came_from is not none)
  mine == before(overlay, at) or is_displaced or shows_or_marks(draft, to, mine)
}

// Rule 4. If it's unclear where a room went, the other person's edit of it can't follow, and
// is a conflict. So is a line that only they inserted through it.
pub spec fn doubt_is_shown(overlay: Overlay, draft: Draft, mover: Side, at: Point) -> Bool {
  (mine, others) = (route(overlay, mover, at), route(overlay, mover.other(), at))
  is_stranded =
    mine.is_unclear and mine.went_to is none and others.went_to is none and others.came_from is none
  theirs = drawn(overlay, mover.other(), at) else return true
  is_edited = theirs != before(overlay, at)
    and (before(overlay, at) is not none or drawn(overlay, mover, at) is none)
  not is_stranded or not is_edited or draft.has_conflict_for(at)
}

// Rule 8. If some of this person's changed tiles are joined, but don't all travel together, each of
// them has a conflict where it ends up.
pub spec fn tears_are_shown(overlay: Overlay, draft: Draft, side: Side) -> Bool {
  opaque

  any changes: Grid<ChangedTile?> {
    overlay.work(side)
        .has_patches(overlay.work(side.other()), overlay.canvas, overlay.base, changes)
      and marks_torn_groups(draft, changes)
  }
}

pub spec fn marks_torn_groups(draft: Draft, changes: Grid<ChangedTile?>) -> Bool {
  every group: List<Point> {
    if patches.is_torn_group(changes, group) {
      every at in group {
        changes.cell(at) is some(change) and draft.has_conflict_for(change.ends_at)
      }
    }
  }
}

// Rule 7. Wherever the other's new line stretches a moved room, the merged map has a conflict,
// unless that tile's other line was deleted.
pub spec fn stretch_is_shown(overlay: Overlay, draft: Draft, side: Side, at: Point) -> Bool {
  not route(overlay, side, at).is_stretched
    or draft.has_conflict_for(at)
    or (draft.outcome_for(at) is none
      and overlay.canvas.contains(at)
      and overlay.canvas.is_deleted(at))
}

// Rule 4. If the other person covered a moved room's old place with its mover's filler, each tile
// that they covered is a conflict at its new place, unless the mover has that filler there too.
pub spec fn erasure_is_shown(overlay: Overlay, draft: Draft, mover: Side, from: Point) -> Bool {
  opaque

  to = route(overlay, mover, from).went_to else return true
  (some(moved), some(filler)) =
    (drawn(overlay, mover, to), drawn(overlay, mover.other(), from)) else return true
  is_erased = any i, site in overlay.work(mover).sources {
    site.contains(from)
      and overlay.work(mover).fillers.get(i) == some(some(filler))
      and overlay.work(mover.other()).has_covered(overlay.canvas, site, filler)
  }

  not is_erased or moved == filler or draft.has_conflict_for(to)
}

// Rule 9. No new line leaves an unmarked gap in what this person drew.
pub spec fn joints_are_whole(overlay: Overlay, draft: Draft, drawer: Side) -> Bool {
  opaque

  every first: Point {
    every at: Point {
      every last: Point { joint_is_whole(overlay, draft, drawer, first, at, last) }
    }
  }
}

// If this person's drawing joins two side-by-side tiles of the original, and only the
// other has a line between them, no tile there that's clear of conflicts is a gap.
pub spec fn joint_is_whole(
  overlay: Overlay,
  draft: Draft,
  drawer: Side,
  first: Point,
  at: Point,
  last: Point,
) -> Bool {
  opaque

  some(:settled(tile)) = draft.outcome_for(at) else return true
  (mine, others) = (overlay.work(drawer), overlay.work(drawer.other()))
  (one, other) = (drawn(overlay, drawer, first), drawn(overlay, drawer, last))
  is_first_drawn = mine.is_in_patch(overlay.canvas, overlay.base, first)
  is_last_drawn = mine.is_in_patch(overlay.canvas, overlay.base, last)
  is_joined = one is not none
    and other is not none
    and not mine.travels(others, first)
    and not mine.travels(others, last)
    and ((is_first_drawn and is_last_drawn) or ((is_first_drawn or is_last_drawn) and one == other))
  is_gap = (tile.meaning == before(overlay, first) or tile.meaning == before(overlay, last))
    and tile.meaning != one
    and tile.meaning != other
  not (gaps.lies_between(overlay.canvas, drawer, first, at, last) and is_joined and is_gap)
}
