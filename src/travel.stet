// Decides what goes at one position of the canvas, when edits travel with the rooms that moved.

import ./rules { Action, Outcome, Reason }
import ./tiles { Tile }

// All that's known of one person's work at a position.
pub data Part {
  action: Action,
  arrival: Arrival? = none,  // they moved a room onto this position
  has_left: Bool = false,    // they moved a room away from it
  is_unclear: Bool = false,  // they seem to have moved a room away, but nobody can tell where
  is_split: Bool = false,    // the other's new line cuts their moved room here
}

// `original` is the base's tile at the position that the room's tile came from.
pub data Arrival { original: Tile?, fate: Fate }

// What the other person did with that tile.
pub type Fate = left_in_place(Action) | moved_here_too | moved_elsewhere | covered

pub fn decide(base: Tile?, ours: Part, theirs: Part) -> Outcome {
  our_action = carry(base, ours, theirs) catch obstacle {
    return Outcome.between(obstacle.reason, ours.action.tile(), obstacle.other_tile)
  }

  their_action = carry(base, theirs, ours) catch obstacle {
    return Outcome.between(obstacle.reason, obstacle.other_tile, theirs.action.tile())
  }

  outcome = rules.combine(base, our_action, their_action)
  if outcome is :conflict(_) { return outcome }
  reason = (doubt(ours, their_action) else doubt(theirs, our_action)) else return outcome
  Outcome.between(reason, our_action.tile(), their_action.tile())
}

data Obstacle { reason: Reason, other_tile: Tile? = none }

// Returns one person's action as it is once both people's rooms have moved.
fn carry(base: Tile?, mine: Part, other: Part) -> Action {
  arrival = mine.arrival else {
    has_traveled = other.has_left and not mine.has_left
    if not has_traveled { return mine.action }
    return if base is some(tile) { :kept(tile) } else { :unaware }
  }

  other_action = match arrival.fate {
    :left_in_place(action) => action
    :moved_here_too => other.action
    :moved_elsewhere => fail Obstacle { reason: :moved_apart }
    :covered => fail Obstacle { reason: :covered }
  }

  other_tile = other_action.tile() else {
    // A deleted line that runs through both ends of a move just makes the room smaller.
    if other.action is :deleted
        and mine.action.tile() is some(tile)
        and tile.meaning == arrival.original?.meaning {
      return :kept(tile)
    }

    fail Obstacle { reason: :deleted }
  }

  // Only the other person has the tile if it's on a line that they inserted through the room.
  (some(original), some(my_tile)) =
    (arrival.original, mine.action.tile()) else return :arrived(other_tile)
  :arrived(rules.reconcile(original, my_tile, other_tile)
    else fail Obstacle { reason: :clash, other_tile })
}

// Why the other person's action can't be trusted to be in the right place, if it can't.
fn doubt(mine: Part, other: Action) -> Reason? {
  if mine.is_split and other.tile() is not none { return :split }
  if mine.is_unclear
      and other.new_tile() is some(tile)
      and tile.meaning != mine.action.tile()?.meaning {
    return :unclear
  }

  none
}
