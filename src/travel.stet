// Decides what goes at one position of the canvas, when edits travel with the rooms that moved.

import ./actions { Action }
import ./rules { Outcome, Reason }
import ./tiles { Meaning, Tile }

// All that's known of one person's work at a position.
pub data Part {
  action: Action,
  arrival: Arrival? = none,  // they moved a room onto this position
  has_left: Bool = false,    // they moved a room away from it
  is_unclear: Bool = false,  // they seem to have moved a room away, but nobody can tell where
  is_split: Bool = false,    // the other's new line cuts their moved room here
} where arrival is none or action is not :deleted

// `original` is the base's tile at the position that the room's tile came from. If the other
// person erased the whole room, `erased_with` is the filler that they drew over it.
pub data Arrival { original: Tile?, fate: Fate, erased_with: Meaning? = none }

// What the other person did with that tile.
pub type Fate = left_in_place(Action) | moved_here_too | moved_elsewhere | covered

pub fn decide(base: Tile?, ours: Part, theirs: Part) -> Outcome {
  claim edit_travels(ours, theirs, result) and edit_travels(theirs, ours, result)
  claim clash_is_shown(ours, theirs, result) and clash_is_shown(theirs, ours, result)
  claim nothing_is_lost(ours, theirs, result) and nothing_is_lost(theirs, ours, result)
  claim lone_change_is_taken(ours, theirs, result) and lone_change_is_taken(theirs, ours, result)

  claim room_arrives(ours, theirs, result) and room_arrives(theirs, ours, result)
  claim filler_is_kept(ours, theirs, result) and filler_is_kept(theirs, ours, result)
  claim doubt_is_shown(ours, theirs, result) and doubt_is_shown(theirs, ours, result)
  claim erasure_is_shown(ours, result) and erasure_is_shown(theirs, result)

  our_action = carry(base, ours, theirs) catch obstacle {
    return :conflict(obstacle.reason, ours.action.tile())
  }

  their_action = carry(base, theirs, ours) catch obstacle {
    return :conflict(obstacle.reason, obstacle.other_tile else theirs.action.tile())
  }

  outcome = rules.combine(base, our_action, their_action)
  if outcome is :conflict(_, _) { return outcome }
  if (doubt(ours, their_action) else doubt(theirs, our_action)) is some(reason) {
    return :conflict(reason, our_action.tile() else their_action.tile())
  }

  if is_erased(ours) or is_erased(theirs) { :conflict(:deleted, outcome.shown()) } else { outcome }
}

// Whether this is a tile of my moved room that the other's erasure would take away.
pub fn is_erased(mine: Part) -> Bool {
  mine.arrival?.erased_with is some(filler)
    and mine.action.tile() is some(tile)
    and tile.meaning != filler
}

data Obstacle { reason: Reason, other_tile: Tile? = none }

// Why my room can't bring its tile here, if it can't.
pub fn obstacle(base: Tile?, mine: Part, other: Part) -> Reason? {
  _ = carry(base, mine, other) catch found { return found.reason }
  none
}

// Everything that one person has at a position. That can be two tiles, if the other's room brings
// an edit of theirs to a place where they have something already.
pub fn tiles_at_stake(mine: Part, other: Part) -> List<Tile> {
  var found = List<Tile>()
  if not has_traveled(mine, other) and mine.action.tile() is some(tile) { found.push(tile) }
  if other.arrival?.fate is some(:left_in_place(:changed(edit_of_mine))) {
    if mine.arrival is none and mine.action is :kept(_) { found.clear() }
    found.push(edit_of_mine)
  }

  found
}

// Whether my action here left with the other's room. If I moved the room too, what I have here is
// no part of it. And a deleted line is gone from here, even if some of it also left with a room.
fn has_traveled(mine: Part, other: Part) -> Bool {
  is_my_move = mine.arrival is not none or mine.has_left or mine.is_unclear
  other.has_left and not is_my_move and mine.action is not :deleted
}

// Returns one person's action as it is once both people's rooms have moved.
fn carry(base: Tile?, mine: Part, other: Part) -> Action {
  arrival = mine.arrival else {
    if not has_traveled(mine, other) { return mine.action }
    return if base is some(tile) { :kept(tile) } else { :unaware }
  }

  other_action = match arrival.fate {
    :left_in_place(action) => action
    :moved_here_too => other.action
    :moved_elsewhere => fail Obstacle { reason: :moved_apart }
    :covered => fail Obstacle { reason: :covered }
  }

  other_tile = other_action.tile() else {
    // A deleted line that runs through both ends of a move just makes the room smaller.
    if other.action is :deleted
        and mine.action.tile() is some(tile)
        and tile.meaning == arrival.original?.meaning {
      return :kept(tile)
    }

    fail Obstacle { reason: :deleted }
  }

  // Only the other person has the tile if it's on a line that they inserted through the room.
  (some(original), some(my_tile)) =
    (arrival.original, mine.action.tile()) else return :arrived(other_tile)

  // Erasing a whole room is no edit inside it, and so doesn't travel.
  if other_tile.meaning == arrival.erased_with { return :arrived(my_tile) }
  :arrived(rules.reconcile(original, my_tile, other_tile)
    else fail Obstacle { reason: :clash, other_tile })
}

// Why the other person's action can't be trusted to be in the right place, if it can't.
fn doubt(mine: Part, other: Action) -> Reason? {
  if mine.is_split and other.tile() is not none { return :split }
  if not mine.is_unclear { return none }
  is_stranded = match other {
    :changed(_) => true
    :filled(_) => mine.action.tile() is none
    :arrived(tile) => tile.meaning != mine.action.tile()?.meaning
    :kept(_) | :deleted | :unaware => false
  }

  if is_stranded { :unclear } else { none }
}

// Each rule below is stated for one person, and claimed for both.

spec fn settles_on(outcome: Outcome, wanted: Tile) -> Bool {
  outcome is :settled(tile) and tile.meaning == wanted.meaning
}

spec fn is_beyond_doubt(part: Part) -> Bool { not part.is_unclear and not part.is_split }

// The other person's version of the tile that the mover brought here.
spec fn version_brought(mover: Part, other: Part) -> Tile? {
  match mover.arrival?.fate {
    some(:left_in_place(:changed(tile) | :kept(tile))) => tile
    some(:moved_here_too) => other.action.tile()
    else => none
  }
}

// If a room's tile arrives as it was, and nothing is in its way, it has the other person's edit.
// Erasing the whole room isn't one.
spec fn edit_travels(mover: Part, other: Part, outcome: Outcome) -> Bool {
  (some(original), some(moved)) = (mover.arrival?.original, mover.action.tile()) else return true
  edited = version_brought(mover, other) else return true
  is_way_clear = other.arrival is none and other.action is :kept(_) | :filled(_) | :unaware
  if moved.meaning == original.meaning
      and mover.arrival?.erased_with is none
      and is_way_clear
      and is_beyond_doubt(mover)
      and is_beyond_doubt(other) {
    settles_on(outcome, edited)
  } else {
    true
  }
}

// Two different changes to one tile are a conflict, whether it stayed or was moved.
spec fn clash_is_shown(mine: Part, other: Part, outcome: Outcome) -> Bool {
  if outcome is :conflict(_, _) { return true }
  if mine.arrival is some(arrival) {
    (some(original), some(a), some(b)) =
      (arrival.original, mine.action.tile(), version_brought(mine, other)) else return true
    return a.meaning == original.meaning or b.meaning == original.meaning or a.meaning == b.meaning
  }

  if other.arrival is not none or mine.has_left or other.has_left { return true }
  match (mine.action, other.action) {
    (:changed(a), :changed(b)) => a.meaning == b.meaning
    (:changed(_), :deleted) => false
    else => true
  }
}

spec fn survives(tile: Tile, other: Part, outcome: Outcome) -> Bool {
  settles_on(outcome, tile) and other.action is not :deleted
}

// Without a conflict, my change is here, on a line that stays, unless it left with the other's
// room. Where my room arrives, the same goes for whatever either of us changed in the room's tile.
pub spec fn nothing_is_lost(mine: Part, other: Part, outcome: Outcome) -> Bool {
  if outcome is :conflict(_, _) { return true }
  arrival = mine.arrival else {
    :changed(tile) = mine.action else return true
    return (other.has_left and not mine.has_left and not mine.is_unclear)
      or survives(tile, other, outcome)
  }

  (some(original), some(moved)) = (arrival.original, mine.action.tile()) else return true
  edited = version_brought(mine, other) else original
  [moved, edited].all(tile => tile.meaning == original.meaning or survives(tile, other, outcome))
}

// Without a conflict, a tile that I brought here as it was is here too, as the other person has it.
// It can only be left out if they deleted its line at both ends.
pub spec fn room_arrives(mine: Part, other: Part, outcome: Outcome) -> Bool {
  arrival = mine.arrival else return true
  if outcome is :conflict(_, _) { return true }
  if arrival.original is some(original)
      and mine.action.tile() is some(moved)
      and moved.meaning != original.meaning {
    return true
  }

  theirs = match arrival.fate {
    :left_in_place(action) => action
    :moved_here_too => other.action
    :moved_elsewhere | :covered => return false
  }

  tile = theirs.tile() else return other.action is :deleted
  survives(tile, other, outcome)
}

// Filler is kept too, unless the other person deleted its line or moved a room from or onto it.
pub spec fn filler_is_kept(mine: Part, other: Part, outcome: Outcome) -> Bool {
  :filled(tile) = mine.action else return true
  is_displaced =
    other.action is :deleted | :arrived(_) or other.arrival is not none or has_traveled(mine, other)
  mine.arrival is not none
    or is_displaced
    or outcome is :conflict(_, _)
    or settles_on(outcome, tile)
}

// An edit can't follow a room whose move is unclear, so it's a conflict, whatever was left there.
// That goes for a plain new line through the room too.
pub spec fn doubt_is_shown(mover: Part, other: Part, outcome: Outcome) -> Bool {
  is_edited = other.action is :changed(_)
    or (other.action is :filled(_) and mover.action is :unaware | :deleted)
  is_stranded = mover.is_unclear and not mover.has_left and other.arrival is none
  not is_edited or not is_stranded or outcome is :conflict(_, _)
}

// All that the mover has in an erased room is a conflict, apart from the filler.
pub spec fn erasure_is_shown(mover: Part, outcome: Outcome) -> Bool {
  (some(filler), some(tile)) = (mover.arrival?.erased_with, mover.action.tile()) else return true
  tile.meaning == filler or outcome is :conflict(_, _)
}

// Away from moved rooms, a tile that only one person touched is no conflict.
spec fn lone_change_is_taken(mine: Part, other: Part, outcome: Outcome) -> Bool {
  :changed(tile) | :filled(tile) = mine.action else return true
  is_still =
    [mine, other].all(part => part.arrival is none and not part.has_left and is_beyond_doubt(part))
  not is_still or other.action is not :kept(_) | :unaware or settles_on(outcome, tile)
}
