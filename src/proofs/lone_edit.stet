// Why a merge is just one person's map if the other changed no tile's meaning.
part of overlay

// Whether the canvas has this person's lines, and they have routes only if they moved something.
spec fn has_lines_of(canvas: Canvas, side: Side, edited: Edit, work: Work) -> Bool {
  opaque

  found = edited.explanation
  edited.has_all_lines()
    and canvas.columns.follows(side, found.alignment.columns)
    and canvas.rows.follows(side, found.alignment.rows)
    and if found.finds_nothing() {
      routes.has_no_routes(work.routes) and work.targets.is_empty()
    }
}

spec fn Overlay.is_at_rest(self, side: Side) -> Bool {
  opaque

  routes.has_no_routes(@work(side).routes) and @work(side).has_no_changes()
}

spec fn has_no_tears(damage: Grid<Damage>) -> Bool {
  every at: Point { damage.get(at)?.is_torn != true }
}

spec fn has_no_gaps(damage: Grid<Damage>) -> Bool {
  every at: Point { damage.get(at)?.is_gap != true }
}

spec fn is_unchanged(axis: Axis, side: Side) -> Bool {
  every line in axis.lines { line.index(side) == line.base }
}

spec fn Overlay.keeps_lines(self, side: Side) -> Bool {
  is_unchanged(@canvas.columns, side) and is_unchanged(@canvas.rows, side)
}

proof fn stays_as_it_was(axis: Axis, side: Side, pairing: Pairing) {
  require axis.follows(side, pairing), pairing.is_identity()
  claim is_unchanged(axis, side)

  prove every line in axis.lines { line.index(side) == line.base } by {
    if line.base is some(index) { prove pairing.pairs[index].before == index }

    if line.index(side) is some(index) { prove pairing.pairs[index].after == index }
  }
}

// The lines that nobody deleted are then those of the editor's copy.
proof fn counts_agree(axis: Axis, editor: Side, count: Int) {
  require is_unchanged(axis, editor.other()), 0 <= count <= axis.lines.size
  claim draft.undeleted_count(axis.lines[..count]) == canvas.copy_count(axis.lines[..count], editor)
  decreases count

  if count > 0 { counts_agree(axis, editor, count - 1) }
}

proof fn keeps_editors_lines(axis: Axis, editor: Side, kept: [Int]) {
  require is_unchanged(axis, editor.other()), draft.are_undeleted(kept, axis.lines)
  claim every nth, at in kept { axis.lines[at].index(editor) == nth }
}

// Whether this person has the original's lines and tiles, and no routes.
spec fn Overlay.has_left_alone(self, side: Side) -> Bool {
  @keeps_lines(side)
    and routes.has_no_routes(@work(side).routes)
    and promises.have_same_meanings(@base, @edit_by(side).map)
}

proof fn Overlay.erases_nothing(self, side: Side) {
  require @has_left_alone(side)
  claim @work(side).erasures.is_empty()

  prove every at: Point {
    if @canvas.contains(at) { not @work(side).is_changed_at(at) }
  }

  if @work(side).erasures.first() is some(erasure) {
    prove @work(side).has_covered(@canvas, erasure.site, erasure.filler)
  }
}

proof fn Overlay.settles_lone_tile(self, editor: Side, at: Point) {
  require @has_left_alone(editor.other()), @canvas.contains(at), @outcome_at(at) returns _
  claim @outcome_at(at) is not :conflict(_, _) and not promises.route(self, editor, at).is_stretched
  claim @canvas.is_deleted(at)
    or (@outcome_at(at) is :settled(tile) and tile.meaning == promises.drawn(self, editor, at))

  other = editor.other()
  prove @acts(editor, at) and @acts(other, at)
  prove @work(other).actions.cell(at) is :kept(_) | :unaware
  @erases_nothing(other)
  mine = @work(editor).routes.cell(at)
  prove not mine.is_split and not mine.is_stretched
  if mine.came_from is some(from) {
    prove @canvas.contains(from) and @work(editor).routes.cell(from).went_to == at
    prove @canvas.in_base(from) is not none and @canvas.in_copy(editor, at) is not none
    prove @acts(other, from) and @work(other).actions.cell(from) is :kept(_)
  }

  cases editor, mine.came_from is none
}

proof fn Overlay.takes_lone_edit(
  self,
  merged: Draft,
  outcomes: Grid<Outcome>,
  damage: Grid<Damage>,
  editor: Side,
) {
  require @canvas.is_size_of(outcomes), @has_stretches(damage)
  require every at: Point {
    if @canvas.contains(at) {
      @outcome_at(at) returns _ and outcomes.cell(at) == @outcome_at(at)
    }
  }

  require if @is_at_rest(editor.other()) { has_no_tears(damage) }
  require if @is_at_rest(editor.other()) and @keeps_lines(editor.other()) { has_no_gaps(damage) }
  require if draft.is_all_settled(@canvas, outcomes, damage) {
    merged.is_plain_cut(@canvas, outcomes)
  }

  claim promises.lone_edit_is_taken(self, merged, editor)

  other = editor.other()
  if promises.is_idle(self, other) {
    prove has_lines_of(@canvas, editor, @edit_by(editor), @work(editor))
      and has_lines_of(@canvas, other, @edit_by(other), @work(other))

    // The same holds in both directions.
    stays_as_it_was(@canvas.columns, other, @edit_by(other).explanation.alignment.columns)
    stays_as_it_was(@canvas.rows, other, @edit_by(other).explanation.alignment.rows)
    prove @has_left_alone(other)
    prove @is_at_rest(other)
    counts_agree(@canvas.columns, editor, @canvas.width())
    counts_agree(@canvas.rows, editor, @canvas.height())
    prove every at: Point {
      if @canvas.contains(at) {
        outcomes.cell(at) is not :conflict(_, _)
          and not promises.route(self, editor, at).is_stretched
          and (@canvas.is_deleted(at)
            or (outcomes.cell(at) is :settled(tile)
              and tile.meaning == promises.drawn(self, editor, at)))
      }
    } by {
      @settles_lone_tile(editor, at)
    }

    prove draft.is_all_settled(@canvas, outcomes, damage)
    keeps_editors_lines(@canvas.columns, editor, merged.columns)
    keeps_editors_lines(@canvas.rows, editor, merged.rows)
    prove merged.outcomes.bounds() == @edit_by(editor).map.bounds()
    prove every at: Point {
      if merged.outcomes.contains(at) {
        @canvas.contains(merged.place_of(at))
          and not @canvas.is_deleted(merged.place_of(at))
          and @canvas.in_copy(editor, merged.place_of(at)) == at
      }
    }
  }
}
