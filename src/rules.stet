// Combines what two people did at one position of the canvas. travel.stet allows for moves first.

import ./actions { Action }
import ./tiles { Tile }

pub table Reason | mark: Char | description: Str {
  clash          | 'X'        | "both changed this tile"
  deleted        | 'D'        | "one changed this tile, and the other deleted it"
  covered        | 'C'        | "a moved room landed on something that the other changed or moved"
  moved_apart    | 'M'        | "both moved this room, to different places"
  unclear        | '?'        | "one changed this tile, and it's unclear where the other moved its room"
  split          | 'S'        | "one moved a room, and the other inserted a line through one of its ends"
  torn           | 'T'        | "one moved a room, and the other's edit runs across its edge"
  gap            | 'G'        | "one's new line leaves a gap in what the other drew"
  crossing       | '+'        | "it's unclear what goes where these lines cross"
  emptied        | '0'        | "between them, they deleted the whole map"
}

// A tile that's settled is still left out of the result if its row or column is. A conflict's tile
// is drawn in the merged map until somebody resolves it.
pub type Outcome = settled(Tile) | blank | conflict(Reason, Tile?)

pub fn Outcome.settled_tile(self) -> Tile? {
  if self is :settled(tile) { tile } else { none }
}

pub fn Outcome.shown(self) -> Tile? {
  match self {
    :settled(tile) => tile
    :blank => none
    :conflict(_, tile) => tile
  }
}

// The outcome for a tile of a new line that stretches a moved room.
pub fn Outcome.in_stretched_room(self) -> Outcome {
  // It's always a conflict, and what's drawn stays the same, so marking it can't lose an edit.
  claim result is :conflict(_, _) and result.shown() == @shown()

  match self {
    :settled(_) | :blank | :conflict(:crossing, _) => :conflict(:split, @shown())
    :conflict(_, _) => self
  }
}

// The outcome where a tile of a torn patch ends up, or where a new line leaves a gap in a drawing.
pub fn Outcome.marked(self, reason: Reason) -> Outcome {
  // It's always a conflict, and marking it never changes a tile or hides another conflict.
  claim result is :conflict(_, _) and result.shown() == @shown()
  claim if self is :conflict(_, _) { result == self }

  if self is :conflict(_, _) { self } else { :conflict(reason, @shown()) }
}

pub fn combine(base: Tile?, ours: Action, theirs: Action) -> Outcome {
  // Two different changes are always a conflict, and so are a change and a deletion.
  claim if ours is :changed(a) and theirs is :changed(b) {
    (result is :conflict(_, _)) == (a.meaning != b.meaning)
  }

  claim if ours is :changed(_) and theirs is :deleted { result is :conflict(_, _) }

  (some(our_tile), some(their_tile)) = (ours.tile(), theirs.tile()) else {
    is_deleted = ours is :deleted or theirs is :deleted
    if is_deleted and (ours.new_tile() else theirs.new_tile()) is not none {
      return :conflict(:deleted, ours.tile() else theirs.tile())
    }

    only = (ours.tile() else theirs.tile()) else base
    return if only is some(tile) { :settled(tile) } else { :blank }
  }

  if our_tile.meaning == their_tile.meaning {
    // They may differ in which of a meaning's symbols they use.
    return :settled(if our_tile == base { their_tile } else { our_tile })
  }

  match (ours, theirs) {
    (:kept(_), _) | (:filled(_), :arrived(_)) => :settled(their_tile)
    (_, :kept(_)) | (:arrived(_), :filled(_)) => :settled(our_tile)
    (:arrived(_), _) | (_, :arrived(_)) => :conflict(:covered, our_tile)
    else => :conflict(:clash, our_tile)
  }
}

// Merges two versions of one tile. Returns none if they're different changes.
pub fn reconcile(base: Tile, ours: Tile, theirs: Tile) -> Tile? {
  claim (result is none)
    == (ours.meaning != base.meaning
      and theirs.meaning != base.meaning
      and ours.meaning != theirs.meaning)

  // Nobody's change is lost, and nothing is made up.
  claim if result is some(tile) {
    (tile == ours or tile == theirs)
      and (ours.meaning == base.meaning or tile.meaning == ours.meaning)
      and (theirs.meaning == base.meaning or tile.meaning == theirs.meaning)
  }

  if ours.meaning == theirs.meaning {
    return if ours == base { theirs } else { ours }
  }

  if ours.meaning == base.meaning { return theirs }
  if theirs.meaning == base.meaning { return ours }
  none
}
