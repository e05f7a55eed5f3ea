// Decides what goes at one position of the canvas, from what each person has there.

import ./tiles { Tile }

pub table Reason | mark: Char | description: Str {
  clash          | 'X'        | "both changed this tile"
  deleted        | 'D'        | "one changed this tile, and the other deleted it"
  crossing       | '+'        | "it's unclear what goes where these lines cross"
  emptied        | '0'        | "between them, they deleted the whole map"
}

// `shown` is drawn in the merged map, until somebody resolves the conflict.
pub data Conflict { reason: Reason, ours: Tile?, theirs: Tile?, shown: Tile? }

// A tile that's settled is still left out of the result if its row or column is.
pub type Outcome = settled(Tile) | blank | conflict(Conflict)

// A conflict that isn't between two tiles.
pub fn Outcome.undecided(reason: Reason, shown: Tile?) -> Outcome {
  :conflict(Conflict { reason, ours: none, theirs: none, shown })
}

pub fn Outcome.settled_tile(self) -> Tile? {
  if self is :settled(tile) { tile } else { none }
}

pub fn Outcome.shown(self) -> Tile? {
  match self {
    :settled(tile) => tile
    :blank => none
    :conflict(conflict) => conflict.shown
  }
}

// What one person did at a position.
pub type Action =
  | kept(Tile)      // left the meaning as it was
  | changed(Tile)   // changed the tile, or put something of note on a new line
  | extended(Tile)  // inserted a line, which here only continues what's next to it
  | deleted         // deleted the row or the column
  | unaware         // never saw it, since it's on a line that the other inserted

pub fn Action.tile(self) -> Tile? {
  match self {
    :kept(tile) | :changed(tile) | :extended(tile) => tile
    :deleted | :unaware => none
  }
}

pub fn decide(base: Tile?, ours: Action, theirs: Action) -> Outcome {
  // Two different changes are always a conflict, and so are a change and a deletion.
  claim if ours is :changed(a) and theirs is :changed(b) {
    (result is :conflict(_)) == (a.meaning != b.meaning)
  }

  claim if ours is :changed(_) and theirs is :deleted { result is :conflict(_) }

  (some(our_tile), some(their_tile)) = (ours.tile(), theirs.tile()) else {
    if (ours, theirs) is (:changed(_), :deleted) | (:deleted, :changed(_)) {
      return conflict(:deleted, ours, theirs)
    }

    only = (ours.tile() else theirs.tile()) else base
    return if only is some(tile) { :settled(tile) } else { :blank }
  }

  if our_tile.meaning == their_tile.meaning {
    // They may differ in which of a meaning's symbols they use.
    return :settled(if our_tile == base { their_tile } else { our_tile })
  }

  if ours is :kept(_) { return :settled(their_tile) }
  if theirs is :kept(_) { return :settled(our_tile) }
  conflict(:clash, ours, theirs)
}

// Merges two versions of one tile. Returns none if they're different changes.
pub fn reconcile(base: Tile, ours: Tile, theirs: Tile) -> Tile? {
  claim (result is none)
    == (ours.meaning != base.meaning
      and theirs.meaning != base.meaning
      and ours.meaning != theirs.meaning)

  // Nobody's change is lost, and nothing is made up.
  claim if result is some(tile) {
    (tile == ours or tile == theirs)
      and (ours.meaning == base.meaning or tile.meaning == ours.meaning)
      and (theirs.meaning == base.meaning or tile.meaning == theirs.meaning)
  }

  if ours.meaning == theirs.meaning {
    return if ours == base { theirs } else { ours }
  }

  if ours.meaning == base.meaning { return theirs }
  if theirs.meaning == base.meaning { return ours }
  none
}

fn conflict(reason: Reason, ours: Action, theirs: Action) -> Outcome {
  shown = ours.tile() else theirs.tile()
  :conflict(Conflict { reason, ours: ours.tile(), theirs: theirs.tile(), shown })
}
