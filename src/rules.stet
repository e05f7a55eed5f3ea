// Decides what goes at one position of the merged map.

import ./tiles { Tile }

pub table Reason | mark: Char | description: Str {
  clash          | 'X'        | "both changed this tile"
}

pub data Conflict { reason: Reason, ours: Tile?, theirs: Tile? }

pub type Outcome = settled(Tile) | conflict(Conflict)

pub fn Outcome.shown(self) -> Tile? {
  match self {
    :settled(tile) => tile
    :conflict(conflict) => conflict.ours else conflict.theirs
  }
}

// Merges two versions of one tile. Returns none if they're different changes.
pub fn reconcile(base: Tile, ours: Tile, theirs: Tile) -> Tile? {
  claim (result is none)
    == (ours.meaning != base.meaning
      and theirs.meaning != base.meaning
      and ours.meaning != theirs.meaning)

  // Nobody's change is lost, and nothing is made up.
  claim if result is some(tile) {
    (tile == ours or tile == theirs)
      and (ours.meaning == base.meaning or tile.meaning == ours.meaning)
      and (theirs.meaning == base.meaning or tile.meaning == theirs.meaning)
  }

  if ours.meaning == theirs.meaning {
    return if ours == base { theirs } else { ours }
  }

  if ours.meaning == base.meaning { return theirs }
  if theirs.meaning == base.meaning { return ours }
  none
}

pub fn decide(base: Tile, ours: Tile, theirs: Tile) -> Outcome {
  tile =
    reconcile(base, ours, theirs) else return :conflict(Conflict { reason: :clash, ours, theirs })
  :settled(tile)
}
