// Settles conflicts by taking a side. The loser's copy is revised, and the merge is done again.

import ./canvas { Side }
import ./changes { Change, Loss }
import ./choices { Choice }
import ./disputes { Disputes }
import ./draft { Draft }
import ./grid { Grid }
import ./level { Level }
import ./merge { Basis, Merged, Reading }
import ./overlay { Overlay }
import ./revision { Revision }
import ./tiles { Tile }

// `merged` still says what was recognized in the copies that were read.
pub data Settled { merged: Merged, losses: List<Loss> = [] }

pub fn settle(base: Level, ours: Level, theirs: Level, wanted: [Choice]) -> Settled {
  winner_of_rest = choices.winner_of_rest(wanted)
  if wanted.is_empty() or ours == base or theirs == base {
    return Settled { merged: merge.merge(base, ours, theirs) }
  }

  var table = Table(Basis(base, ours, theirs), ours, theirs)
  (our_work, their_work) =
    (table.overlay.our_edit.explanation, table.overlay.their_edit.explanation)
  if winner_of_rest is some(winner) { table.settle_rest(winner) }
  merged = table.basis.draw(table.overlay, table.draft)
  Settled { merged: Merged { ..merged, ours: our_work, theirs: their_work }, losses: table.losses }
}

// One person's copy as it now stands, and what the search made of that.
data Hand { revision: Revision, reading: Reading }

// The two copies as they now stand, and their merge.
type Table {
  basis: Basis,
  ours: Hand,
  theirs: Hand,
  overlay: Overlay,
  draft: Draft,
  losses: List<Loss> = [],
}

fn Table.new(take basis: Basis, our_level: Level, their_level: Level) -> Table {
  (our_map, their_map) = (basis.glossary.tiles(our_level), basis.glossary.tiles(their_level))
  ours = Hand { revision: Revision(our_map), reading: basis.search(our_map) }
  theirs = Hand { revision: Revision(their_map), reading: basis.search(their_map) }
  overlay = basis.lay_over(ours.reading, theirs.reading)
  draft = overlay.draft()
  Table { basis, ours, theirs, overlay, draft }
}

fn Table.hand(self, side: Side) -> read Hand {
  if side is :ours { @ours } else { @theirs }
}

// Settles every conflict that it can at once, and again any that arise.
fn Table.settle_rest(edit self, winner: Side) {
  loser = winner.other()

  // The search could read a revised copy so that the same change is back, and never finish.
  var seen: List<Revision> = [@hand(loser).revision]
  loop {
    conflicts = @draft.conflicts_where(_ => true)
    if conflicts.is_empty() { return }
    disputes = Disputes(@overlay, @draft)
    var given_up = Set<Change>()
    for at in conflicts { given_up.extend(disputes.causes(loser, at)) }
    forfeit = @forfeit(disputes, loser, given_up)
    if seen.has(forfeit.revision) { return }
    seen.push(forfeit.revision)
    @accept(loser, forfeit)
    @merge_again()
  }
}

// A copy without some changes, and the names of those.
data Forfeit { revision: Revision, losses: List<Loss> }

fn Table.forfeit(self, disputes: Disputes, side: Side, given_up: Set<Change>) -> Forfeit {
  (before, inventory) = (@hand(side).revision, disputes.inventory(side))
  Forfeit {
    revision: before.without(inventory, given_up),
    losses: before.labels(inventory, given_up).map(label => Loss { side, label }),
  }
}

fn Table.accept(edit self, side: Side, take forfeit: Forfeit) {
  hand = Hand { reading: @basis.search(forfeit.revision.map()), revision: forfeit.revision }
  if side is :ours { @ours = hand } else { @theirs = hand }
  @losses += forfeit.losses
}

fn Table.merge_again(edit self) {
  @overlay = @basis.lay_over(@ours.reading, @theirs.reading)
  @draft = @overlay.draft()
}
