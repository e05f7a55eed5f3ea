// Lays both people's work over the original, and decides what the merged map has.
part proofs/overlay, proofs/lone_edit

import ./align { Alignment }
import ./canvas { Axis, Canvas }
import ./comparison { Comparison }
import ./draft { Damage, Draft }
import ./explain { Explanation }
import ./gaps { Stroke }
import ./grid { Grid, Point }
import ./pairing { Pairing }
import ./patches { ChangedTile }
import ./promises
import ./routes
import ./rules { Outcome }
import ./sides { Both, Side }
import ./tiles { Tile }
import ./travel { Part }
import ./work { Work }

// One person's map, and what was recognized in it. `fill_ins` are tiles of its new lines that
// nobody drew, since they only stand in for something that was given up.
pub data Edit { map: Grid<Tile>, explanation: Explanation, fill_ins: Set<Point> = Set() }

// Whether the map has tiles, and the search has accounted for all of its lines.
fn Edit.has_all_lines(self) -> Bool {
  Alignment { rows, columns } = @explanation.alignment
  0 < @map.width == columns.after_size and 0 < @map.height == rows.after_size
}

// `original` is the base map, laid on the canvas.
pub type Overlay {
  pub readonly base: Grid<Tile>,
  pub readonly edits: Both<Edit>,
  pub readonly canvas: Canvas,
  pub readonly original: Grid<Tile?>,
  pub readonly works: Both<Work>,
}
  claim @canvas.is_size_of(@original) and every at: Point {
    if @canvas.contains(at) {
      @original.cell(at) == @base.get(@canvas.in_base(at))
        and (@original.cell(at) is none) == (@canvas.in_base(at) is none)
    }
  }
  claim @works.ours.is_true_to(
    @canvas, :ours, @original, @edits.ours.map, @edits.ours.explanation.moves,
  )
  claim @works.theirs.is_true_to(
    @canvas, :theirs, @original, @edits.theirs.map, @edits.theirs.explanation.moves,
  )
  claim has_lines_of(@canvas, :ours, @edits.ours, @works.ours)
    and has_lines_of(@canvas, :theirs, @edits.theirs, @works.theirs)
  claim @works.ours.knows_erasures(@canvas, @works.theirs.sources, @works.theirs.fillers)
    and @works.theirs.knows_erasures(@canvas, @works.ours.sources, @works.ours.fillers)

pub fn Overlay.new(take base: Grid<Tile>, take edits: Both<Edit>) -> Overlay {
  require edits.ours.has_all_lines(), edits.theirs.has_all_lines()
  claim identical((result.base, result.edits), (base, edits))
  claim every side: Side { promises.follows_the_search(result, side) }

  canvas = Canvas(edits.ours.explanation.alignment, edits.theirs.explanation.alignment)
  original = Grid.filled_by(canvas.width(), canvas.height(), at => {
    canvas.in_base(at).map(point => base.at(point))
  })

  compared = Comparison {
    canvas,
    base,
    maps: Both { ours: edits.ours.map, theirs: edits.theirs.map },
    moves: edits.map(edited => edited.explanation.moves),
  }.without_shared_doubts()

  var works = Both.by(side => Work(compared, side, original, edits.of(side).fill_ins))
  works.ours.note_erasures(works.theirs, canvas)
  works.theirs.note_erasures(works.ours, canvas)
  prove if edits.ours.explanation.finds_nothing() {
    routes.has_no_routes(works.ours.routes) and works.ours.targets.is_empty()
  }

  prove if edits.theirs.explanation.finds_nothing() {
    routes.has_no_routes(works.theirs.routes) and works.theirs.targets.is_empty()
  }

  overlay = Overlay { base, edits, canvas, original, works }
  prove promises.follows_the_search(overlay, :ours)
  prove promises.follows_the_search(overlay, :theirs)
  overlay
}

pub fn Overlay.work(self, side: Side) -> read Work { @works.of(side) }

pub fn Overlay.edit_by(self, side: Side) -> read Edit { @edits.of(side) }

pub fn Overlay.explanations(self) -> Both<Explanation> { @edits.map(edited => edited.explanation) }

pub fn Overlay.alignments(self) -> Both<Alignment> {
  @edits.map(edited => edited.explanation.alignment)
}

pub fn Overlay.part_at(self, side: Side, at: Point) -> Part {
  @work(side).part_at(at, @work(side.other()), @original)
}

pub fn Overlay.outcome_at(self, at: Point) -> Outcome {
  travel.decide(@original.at(at), @part_at(:ours, at), @part_at(:theirs, at))
}

pub fn Overlay.draft(self) -> Draft {
  claim promises.lone_edit_is_taken(self, result, :ours)
    and promises.lone_edit_is_taken(self, result, :theirs)
  claim every side: Side {
    every at: Point {
      if @canvas.contains(at) { promises.edit_travels(self, result, side, at) }
    }
  }

  claim every at: Point {
    if @canvas.contains(at) { promises.clash_is_shown(self, result, at) }
  }

  claim every side: Side {
    every at: Point {
      if @canvas.contains(at) { promises.nothing_is_lost(self, result, side, at) }
    }
  }

  claim every side: Side {
    every at: Point {
      if @canvas.contains(at) { promises.doubt_is_shown(self, result, side, at) }
    }
  }

  claim every side: Side {
    every at: Point { promises.stretch_is_shown(self, result, side, at) }
  }

  claim every side: Side {
    every at: Point { promises.erasure_is_shown(self, result, side, at) }
  }

  claim promises.joints_are_whole(self, result, :ours)
    and promises.joints_are_whole(self, result, :theirs)
  claim promises.tears_are_shown(self, result, :ours)
    and promises.tears_are_shown(self, result, :theirs)

  outcomes = @outcomes()
  damage = @damage(outcomes)
  merged = draft.cut_out(@canvas, outcomes, damage)

  // What was decided at each position is what the merged map has, and the promises follow.
  prove @all_reach(merged)
  proof @keeps_changes(merged)
  proof @shows_erasures(merged)
  proof @keeps_joints(merged, outcomes, damage, :ours)
  proof @shows_tears(merged, damage, :ours)
  proof @takes_lone_edit(merged, outcomes, damage, :ours)

  // The last three are about one person, and hold for the other in the same way.
  proof {
    @keeps_joints(merged, outcomes, damage, :theirs)
    @shows_tears(merged, damage, :theirs)
    @takes_lone_edit(merged, outcomes, damage, :theirs)
  }

  merged
}

fn Overlay.outcomes(self) -> Grid<Outcome> {
  claim @canvas.is_size_of(result)
  claim every at: Point {
    if @canvas.contains(at) {
      @outcome_at(at) returns _ and result.cell(at) == @outcome_at(at)
    }
  }

  Grid.filled_by(@canvas.width(), @canvas.height(), at => @outcome_at(at))
}

pub fn Overlay.strokes(self, drawer: Side) -> Grid<Stroke?> {
  claim if @is_at_rest(drawer) { gaps.has_no_patch(result) }
  claim @work(drawer).has_strokes(@work(drawer.other()), @canvas, @base, result)

  @work(drawer).strokes(@work(drawer.other()), @canvas, @base)
}

fn Overlay.damage(self, outcomes: Grid<Outcome>) -> Grid<Damage> {
  claim @has_stretches(result)
  claim if @is_at_rest(:ours) or @is_at_rest(:theirs) { has_no_tears(result) }
  claim every side: Side {
    if @is_at_rest(side) and @keeps_lines(side) { has_no_gaps(result) }
  }

  claim @notes_gaps(outcomes, result, :ours) and @notes_gaps(outcomes, result, :theirs)
  claim @has_tears(result, :ours) and @has_tears(result, :theirs)

  our_strokes = @strokes(:ours)
  our_gaps = gaps.find(@canvas, :ours, our_strokes, outcomes)
  their_strokes = @strokes(:theirs)
  their_gaps = gaps.find(@canvas, :theirs, their_strokes, outcomes)
  var damage = Grid.filled_by(@canvas.width(), @canvas.height(), at => {
    Damage {
      is_stretched: @works.ours.is_stretched(at) or @works.theirs.is_stretched(at),
      is_gap: our_gaps.at(at) or their_gaps.at(at),
    }
  })

  our_tears = @works.ours.torn_tiles(@works.theirs, @canvas, @base)
  their_tears = @works.theirs.torn_tiles(@works.ours, @canvas, @base)
  mark_torn(edit damage, our_tears)
  mark_torn(edit damage, their_tears)
  proof @notes_tears(damage, :ours, our_tears)
  proof @notes_tears(damage, :theirs, their_tears)
  proof @copies_gaps(our_strokes, outcomes, our_gaps, damage, :ours)
  proof @copies_gaps(their_strokes, outcomes, their_gaps, damage, :theirs)
  damage
}

fn mark_torn(edit damage: Grid<Damage>, places: [Point]) {
  claim adds_tears(old damage, damage, places)

  for at in places { damage.set(at, Damage { ..damage.at(at), is_torn: true }) }
}
