// Settles conflicts by taking a side. The loser's copy is revised, and the merge is done again.

import ./canvas { Direction, Line }
import ./changes { Change, Inventory, Label, Loss }
import ./choices { Choice, Refusal }
import ./disputes { Disputes }
import ./draft { Draft }
import ./explain { Explanation }
import ./grid { Grid, Point }
import ./level { Level }
import ./merge { Basis, Merged }
import ./overlay { Overlay }
import ./promises
import ./revision { Revision }
import ./sides { Both, Side }
import ./tiles { Tile }

// `merged` still says what was recognized in the copies that were read.
pub data Settled { merged: Merged, losses: List<Loss> = [] }

pub fn settle(base: Level, ours: Level, theirs: Level, wanted: [Choice]) -> Settled {
  // Without --take, it's the merge as it is.
  claim if succeeds and wanted.is_empty() {
    result.losses.is_empty() and last merge.merge returned merged and result.merged == merged
  }

  // Otherwise it has the tiles, the conflicts and the losses of the last round.
  claim if succeeds and not wanted.is_empty() and ours != base and theirs != base {
    last play returned table
      and result.losses == table.losses
      and merge.has_meanings(
        result.merged.level,
        table.final_draft().outcomes,
        table.basis.glossary,
      )
      and merge.are_conflicts_of(result.merged.conflicts, table.final_draft().outcomes)
  }

  rest = choices.winner_of_rest(wanted)
  named = wanted.filter(choice => choice.at is not none)
  if wanted.is_empty() or ours == base or theirs == base {
    if named.first() is some(choice) { fail Refusal.no_conflict(choice) }
    return Settled { merged: merge.merge(base, ours, theirs) }
  }

  table = play(base, ours, theirs, named, rest)
  merged = table.basis.draw(table.overlay, table.final_draft())
  Settled { merged: Merged { ..merged, recognized: table.recognized }, losses: table.losses }
}

// Makes the named choices, and then lets `rest` win what's left.
fn play(base: Level, ours: Level, theirs: Level, named: [Choice], rest: Side?) -> Table {
  // Rule 10. A side that no choice goes against gives up nothing, and is merged as it was read.
  claim if succeeds and never_loses(:ours, named, rest) { result.has_all_of(:ours, ours) }
  claim if succeeds and never_loses(:theirs, named, rest) { result.has_all_of(:theirs, theirs) }

  var table = Table(Basis(base, ours, theirs), ours, theirs)
  if not named.is_empty() { table.settle_named(named) }
  if rest is some(winner) { table.settle_rest(winner) }
  table
}

// The two copies as they now stand, and their merge. `crossings` has the tile of each + that was
// settled, by its column and its row. `recognized` has what was found in the copies that were read.
type Table {
  basis: Basis,
  recognized: Both<Explanation>,
  revisions: Both<Revision>,
  overlay: Overlay,
  draft: Draft,
  losses: List<Loss> = [],
  crossings: Map<(Line, Line), Tile> = Map(),
}
  // Whatever is left of either copy is in the merged map, or is marked.
  claim every side: Side {
    every at: Point {
      if @overlay.canvas.contains(at) { promises.nothing_is_lost(@overlay, @draft, side, at) }
    }
  }

fn Table.new(take basis: Basis, our_level: Level, their_level: Level) -> Table {
  claim result.has_all_of(:ours, our_level) and result.has_all_of(:theirs, their_level)

  edits = basis.search(basis.glossary.tiles(our_level), basis.glossary.tiles(their_level))
  revisions = edits.map(edited => Revision(edited))
  overlay = basis.lay_over(edits)
  draft = overlay.draft()
  recognized = overlay.explanations()
  Table { basis, recognized, revisions, overlay, draft }
}

// Makes the choices that name a tile, all together.
fn Table.settle_named(edit self, named: [Choice]) {
  claim every side: Side {
    if succeeds and never_loses(side, named, none) { @spares(side, old self) }
  }

  disputes = Disputes(@overlay, @draft)
  ours = @forfeit_of_named(disputes, :ours, named)
  theirs = @forfeit_of_named(disputes, :theirs, named)
  tiles = named.flat_map(choice => disputes.settled_with(choice.at else panic("it names a tile")))
  @settle_crossings(tiles.filter(at => @draft.reason_at(at) == :crossing))
  @accept(ours)
  @accept(theirs)
  @merge_again()
}

// One person's copy, with a note of what they win at named tiles, and without what they lose there.
fn Table.forfeit_of_named(self, disputes: Disputes, side: Side, named: [Choice]) -> Forfeit {
  claim if succeeds { result.side == side }
  claim if succeeds and never_loses(side, named, none) { @is_harmless(result) }

  inventory = disputes.inventory(side)
  var kept = copy @revisions.of(side)
  for choice in named {
    invariant kept.has_same_tiles(@revisions.of(side))

    if choice.winner != side { continue }
    for change in stakes(disputes, side, choice) { kept.keep(inventory, change) }
  }

  var given_up = Set<Change>()
  for choice in named {
    if choice.winner == side { continue }
    lost = inventory.with_dependents(stakes(disputes, side, choice))
    if lost.has(:unclear_move) { fail Refusal.unclear_move(choice) }
    if lost.any(change => kept.keeps(inventory, change)) { fail Refusal.contradiction(choice) }
    given_up.extend(lost)
  }

  if given_up.is_empty() { return Forfeit { side, revision: kept, labels: [] } }
  @forfeit(side, kept, inventory, given_up)
}

// This person's changes in the conflict that a choice names.
fn stakes(disputes: Disputes, side: Side, choice: Choice) -> List<Change> {
  marked = choice.at else panic("it names a tile")
  reason = disputes.draft.reason_at(marked) else fail Refusal.no_conflict(choice)
  if reason is :emptied { fail Refusal.emptied(choice) }
  Set.of(disputes.settled_with(marked).flat_map(at => disputes.causes(side, at))).keys()
}

// Settles every conflict that it can at once, and again any that arise.
fn Table.settle_rest(edit self, winner: Side) {
  claim @spares(winner, old self)

  loser = winner.other()

  // If giving something up ever changed nothing, its conflict would stay, and this would never end.
  var seen: List<Revision> = [@revisions.of(loser)]
  loop {
    invariant @spares(winner, old self)

    @settle_crossings(@draft.conflicts_where(reason => reason is :crossing))
    forfeit = @forfeit_of_rest(loser) else return
    if seen.has(forfeit.revision) { return }
    seen.push(forfeit.revision)
    @accept(forfeit)
    @merge_again()
  }
}

// What the loser gives up for all the conflicts that they can lose, if there are any.
fn Table.forfeit_of_rest(self, loser: Side) -> Forfeit? {
  claim result is not some(found) or found.side == loser

  conflicts = @draft.conflicts_where(_ => true)
  if conflicts.is_empty() { return none }
  disputes = Disputes(@overlay, @draft)
  (before, inventory) = (@revisions.of(loser), disputes.inventory(loser))
  var given_up = Set<Change>(), judged = Set<List<Change>>()
  for at in conflicts {
    causes = disputes.causes(loser, at)
    if judged.has(causes) { continue }
    judged.add(causes)
    lost = inventory.with_dependents(causes)
    if lost.has(:unclear_move) or lost.any(change => before.keeps(inventory, change)) { continue }
    given_up.extend(lost)
  }

  if given_up.is_empty() { none } else { @forfeit(loser, before, inventory, given_up) }
}

// A copy without some changes, and the names of those.
data Forfeit { side: Side, revision: Revision, labels: List<Label> }

fn Table.forfeit(
  self,
  side: Side,
  before: Revision,
  inventory: Inventory,
  given_up: Set<Change>,
) -> Forfeit {
  Forfeit {
    side,
    revision: before.without(@basis, inventory, given_up),
    labels: before.labels(inventory, given_up),
  }
}

fn Table.accept(edit self, take forfeit: Forfeit) {
  claim @spares(forfeit.side.other(), old self)
  claim if (old self).is_harmless(forfeit) { @spares(forfeit.side, old self) }
  claim identical(
    @revisions.of(forfeit.side.other()),
    (old self).revisions.of(forfeit.side.other()),
  )

  @revisions.of(forfeit.side) = forfeit.revision
  @losses += forfeit.labels.map(label => Loss { side: forfeit.side, label })
}

fn Table.merge_again(edit self) {
  claim every side: Side { @spares(side, old self) }

  overlay = @basis.lay_over(@revisions.map(revised => revised.as_edit()))
  draft = overlay.draft()
  (@overlay, @draft) = (overlay, draft)
}

// Notes how each of these tiles is drawn, unless it was settled before.
fn Table.settle_crossings(edit self, marked: [Point]) {
  claim identical(self, Table { ..old self, crossings: @crossings })

  if marked.is_empty() { return }
  placeholder = @basis.placeholder(@overlay)
  for at in marked {
    lines = @lines_through(at)
    if not @crossings.has(lines) {
      @crossings[lines] = @draft.outcomes.at(at).shown() else placeholder
    }
  }
}

// The draft, with each + that was settled as it was drawn then.
fn Table.final_draft(self) -> Draft {
  // It only differs where nobody has a tile.
  claim result.columns == @draft.columns and result.rows == @draft.rows
  claim every at: Point {
    if result.outcomes.contains(at) and result.outcomes.cell(at) != @draft.outcomes.cell(at) {
      @overlay.outcome_at(@draft.place_of(at)) is :blank
    }
  }

  if @crossings.is_empty() { return @draft }
  @draft.with_outcomes(Grid.filled_by(@draft.outcomes.width, @draft.outcomes.height, at => {
    outcome = @draft.outcomes.at(at)
    tile = @crossings.get(@lines_through(at)) else return outcome
    is_guess = @overlay.outcome_at(@draft.place_of(at)) is :blank
    if is_guess and outcome is :settled(_) | :conflict(:crossing, _) {
      :settled(tile)
    } else {
      outcome
    }
  }))
}

// The column and the row of a tile of the merged map, in terms that outlast a revision.
fn Table.lines_through(self, marked: Point) -> (Line, Line) {
  at = @draft.place_of(marked)
  (@line_as_read(:columns, at.x), @line_as_read(:rows, at.y))
}

fn Table.line_as_read(self, direction: Direction, at: Int) -> Line {
  line = @overlay.canvas.axis(direction).lines[at]
  if line.base is not none { return Line { base: line.base, ours: none, theirs: none } }
  Line {
    base: none,
    ours: line.ours.map(index => @revisions.ours.origin_of(direction, index)),
    theirs: line.theirs.map(index => @revisions.theirs.origin_of(direction, index)),
  }
}

// The terms of the claims above.

spec fn never_loses(side: Side, named: [Choice], rest: Side?) -> Bool {
  rest != side.other() and every choice in named { choice.winner == side }
}

// Whether this person has given up nothing, and the map that's merged for them is this level's.
spec fn Table.has_all_of(self, side: Side, level: Level) -> Bool {
  @basis.glossary.reads(level, @overlay.edit_by(side).map)
    and @revisions.of(side).has_tiles(@overlay.edit_by(side).map)
    and every loss in @losses { loss.side != side }
}

spec fn Table.spares(self, side: Side, before: Table) -> Bool {
  every level: Level {
    if before.has_all_of(side, level) { @has_all_of(side, level) }
  }
}

spec fn Table.is_harmless(self, forfeit: Forfeit) -> Bool {
  forfeit.labels.is_empty() and forfeit.revision.has_same_tiles(@revisions.of(forfeit.side))
}
