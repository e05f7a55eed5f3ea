// Settles conflicts by taking a side. The loser's copy is revised, and the merge is done again.

import ./canvas { Direction, Line, Side }
import ./changes { Change, Loss }
import ./choices { Choice, Refusal }
import ./disputes { Disputes }
import ./draft { Draft }
import ./grid { Grid, Point }
import ./level { Level }
import ./merge { Basis, Merged }
import ./overlay { Overlay }
import ./revision { Revision }
import ./tiles { Tile }

// `merged` still says what was recognized in the copies that were read.
pub data Settled { merged: Merged, losses: List<Loss> = [] }

pub fn settle(base: Level, ours: Level, theirs: Level, wanted: [Choice]) -> Settled {
  winner_of_rest = choices.winner_of_rest(wanted)
  named = wanted.filter(choice => choice.at is not none)
  if wanted.is_empty() or ours == base or theirs == base {
    if named.first() is some(choice) { fail Refusal.no_conflict(choice) }
    return Settled { merged: merge.merge(base, ours, theirs) }
  }

  var table = Table(Basis(base, ours, theirs), ours, theirs)
  (our_work, their_work) =
    (table.overlay.our_edit.explanation, table.overlay.their_edit.explanation)
  if not named.is_empty() { table.settle_named(named) }
  if winner_of_rest is some(winner) { table.settle_rest(winner) }
  merged = table.basis.draw(table.overlay, table.final_draft())
  Settled { merged: Merged { ..merged, ours: our_work, theirs: their_work }, losses: table.losses }
}

// The two copies as they now stand, and their merge. `crossings` has the tile of each + that was
// settled, by its column and its row.
type Table {
  basis: Basis,
  ours: Revision,
  theirs: Revision,
  overlay: Overlay,
  draft: Draft,
  losses: List<Loss> = [],
  crossings: Map<(Line, Line), Tile> = Map(),
}

fn Table.new(take basis: Basis, our_level: Level, their_level: Level) -> Table {
  (our_edit, their_edit) =
    basis.search(basis.glossary.tiles(our_level), basis.glossary.tiles(their_level))
  (ours, theirs) = (Revision(our_edit), Revision(their_edit))
  overlay = basis.lay_over(our_edit, their_edit)
  draft = overlay.draft()
  Table { basis, ours, theirs, overlay, draft }
}

fn Table.revision(self, side: Side) -> read Revision {
  if side is :ours { @ours } else { @theirs }
}

// Makes the choices that name a tile, all together.
fn Table.settle_named(edit self, named: [Choice]) {
  disputes = Disputes(@overlay, @draft)
  var stakes = List<(Choice, List<Change>)>(), crossings = List<Point>()
  for choice in named {
    marked = choice.at else panic("each choice names a tile")
    reason = @draft.reason_at(marked) else fail Refusal.no_conflict(choice)
    settled = disputes.settled_with(marked)
    if reason is :crossing {
      crossings += settled
      continue
    }

    loser = choice.winner.other()
    lost =
      disputes.inventory(loser).with_dependents(settled.flat_map(at => disputes.causes(loser, at)))
    if lost.is_empty() or lost.has(:unclear_move) { fail Refusal.unwinnable(choice, reason) }
    stakes.push((choice, lost))

    edit winner = if choice.winner is :ours { @ours } else { @theirs }
    for change in Set.of(settled.flat_map(at => disputes.causes(choice.winner, at))) {
      winner.keep(disputes.inventory(choice.winner), change)
    }
  }

  var forfeits = List<Forfeit>()
  for loser in Side.all {
    var given_up = Set<Change>()
    for (choice, lost) in stakes {
      if choice.winner == loser { continue }
      if lost.any(change => @revision(loser).keeps(disputes.inventory(loser), change)) {
        fail Refusal.contradiction(choice)
      }

      given_up.extend(lost)
    }

    if not given_up.is_empty() { forfeits.push(@forfeit(disputes, loser, given_up)) }
  }

  @settle_crossings(crossings)
  for forfeit in take forfeits { @accept(forfeit) }
  @merge_again()
}

// Settles every conflict that it can at once, and again any that arise.
fn Table.settle_rest(edit self, winner: Side) {
  loser = winner.other()

  // If giving something up ever changed nothing, its conflict would stay, and this would never end.
  var seen: List<Revision> = [@revision(loser)]
  loop {
    @settle_crossings(@draft.conflicts_where(reason => reason is :crossing))
    forfeit = @forfeit_of_rest(loser) else return
    if seen.has(forfeit.revision) { return }
    seen.push(forfeit.revision)
    @accept(forfeit)
    @merge_again()
  }
}

// What the loser gives up for all the conflicts that they can lose, if there are any.
fn Table.forfeit_of_rest(self, loser: Side) -> Forfeit? {
  conflicts = @draft.conflicts_where(_ => true)
  if conflicts.is_empty() { return none }
  disputes = Disputes(@overlay, @draft)
  (before, inventory) = (@revision(loser), disputes.inventory(loser))
  var given_up = Set<Change>(), judged = Set<List<Change>>()
  for at in conflicts {
    causes = disputes.causes(loser, at)
    if judged.has(causes) { continue }
    judged.add(causes)
    lost = inventory.with_dependents(causes)
    if lost.has(:unclear_move) or lost.any(change => before.keeps(inventory, change)) { continue }
    given_up.extend(lost)
  }

  if given_up.is_empty() { none } else { @forfeit(disputes, loser, given_up) }
}

// A copy without some changes, and the names of those.
data Forfeit { side: Side, revision: Revision, losses: List<Loss> }

fn Table.forfeit(self, disputes: Disputes, side: Side, given_up: Set<Change>) -> Forfeit {
  (before, inventory) = (@revision(side), disputes.inventory(side))
  Forfeit {
    side,
    revision: before.without(@basis, inventory, given_up),
    losses: before.labels(inventory, given_up).map(label => Loss { side, label }),
  }
}

fn Table.accept(edit self, take forfeit: Forfeit) {
  if forfeit.side is :ours { @ours = forfeit.revision } else { @theirs = forfeit.revision }
  @losses += forfeit.losses
}

fn Table.merge_again(edit self) {
  @overlay = @basis.lay_over(@ours.as_edit(), @theirs.as_edit())
  @draft = @overlay.draft()
}

// Notes how each of these tiles is drawn, unless it was settled before.
fn Table.settle_crossings(edit self, marked: [Point]) {
  if marked.is_empty() { return }
  placeholder = @basis.placeholder(@overlay)
  for at in marked {
    lines = @lines_through(at)
    if not @crossings.has(lines) {
      @crossings[lines] = @draft.outcomes.at(at).shown() else placeholder
    }
  }
}

// The draft, with each + that was settled as it was drawn then.
fn Table.final_draft(self) -> Draft {
  // It only differs where nobody has a tile.
  claim result.columns == @draft.columns and result.rows == @draft.rows
  claim every at: Point {
    if result.outcomes.contains(at) and result.outcomes.cell(at) != @draft.outcomes.cell(at) {
      @overlay.outcome_at(@draft.place_of(at)) is :blank
    }
  }

  if @crossings.is_empty() { return @draft }
  @draft.with_outcomes(Grid.filled_by(@draft.outcomes.width, @draft.outcomes.height, at => {
    outcome = @draft.outcomes.at(at)
    tile = @crossings.get(@lines_through(at)) else return outcome
    is_guess = @overlay.outcome_at(@draft.place_of(at)) is :blank
    if is_guess and outcome is :settled(_) | :conflict(:crossing, _) {
      :settled(tile)
    } else {
      outcome
    }
  }))
}

// The column and the row of a tile of the merged map, in terms that outlast a revision.
fn Table.lines_through(self, marked: Point) -> (Line, Line) {
  at = @draft.place_of(marked)
  (@line_as_read(:columns, at.x), @line_as_read(:rows, at.y))
}

fn Table.line_as_read(self, direction: Direction, at: Int) -> Line {
  line = @overlay.canvas.axis(direction).lines[at]
  if line.base is not none { return Line { base: line.base, ours: none, theirs: none } }
  Line {
    base: none,
    ours: line.ours.map(index => @ours.origin_of(direction, index)),
    theirs: line.theirs.map(index => @theirs.origin_of(direction, index)),
  }
}
