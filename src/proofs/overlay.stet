// Why an overlay keeps its promises. Each lemma looks at the one position that decides the matter.
part of overlay

// Whether what was decided at a position is what the merged map has for it.
spec fn Overlay.reaches(self, merged: Draft, at: Point) -> Bool {
  opaque

  @canvas.contains(at) and @outcome_at(at) returns _ and match @outcome_at(at) {
    :conflict(_, _) => merged.has_conflict_for(at)
    :settled(tile) => @canvas.is_deleted(at) or promises.shows(merged, at, tile.meaning)
    :blank => true
  }
}

spec fn Overlay.all_reach(self, merged: Draft) -> Bool {
  every at: Point {
    if @canvas.contains(at) { @reaches(merged, at) }
  }
}

// What a person's action at a position says about their copy.
spec fn Overlay.acts(self, side: Side, at: Point) -> Bool {
  @work(side).actions.get(at) is some(action)
    and action.tile()?.meaning == promises.drawn(self, side, at)
    and (action is :deleted) == @canvas.is_deleted_at(side, at)
    and action is not :arrived(_)
    and (action is :kept(_))
      == (action.tile() is some(tile) and tile.meaning == promises.before(self, at))
}

proof fn Overlay.keeps_changes(self, merged: Draft) {
  require @all_reach(merged)
  claim every side: Side {
    every at: Point {
      if @canvas.contains(at) { promises.edit_travels(self, merged, side, at) }
    }
  } by {
    @carries_edit(merged, side, at)
  }

  claim every at: Point {
    if @canvas.contains(at) { promises.clash_is_shown(self, merged, at) }
  } by {
    @shows_clash(merged, at)
  }

  claim every side: Side {
    every at: Point {
      if @canvas.contains(at) { promises.nothing_is_lost(self, merged, side, at) }
    }
  } by {
    @loses_nothing(merged, side, at)
  }

  claim every side: Side {
    every at: Point {
      if @canvas.contains(at) { promises.doubt_is_shown(self, merged, side, at) }
    }
  } by {
    @shows_doubt(merged, side, at)
  }
}

proof fn Overlay.shows_erasures(self, merged: Draft) {
  require @all_reach(merged)
  claim every side: Side {
    every at: Point { promises.erasure_is_shown(self, merged, side, at) }
  } by {
    @shows_erasure(merged, side, at)
  }
}

proof fn Overlay.shows_erasure(self, merged: Draft, side: Side, from: Point) {
  require @all_reach(merged)
  claim promises.erasure_is_shown(self, merged, side, from)

  unfold promises.erasure_is_shown(self, merged, side, from)
  other = side.other()
  if promises.route(self, side, from).went_to is some(to)
      and promises.drawn(self, side, to) is not none {
    prove @canvas.contains(from)
      and @canvas.contains(to)
      and @work(side).routes.cell(to).came_from == from
    prove @canvas.in_base(from) is not none
    prove @acts(side, to) and @acts(other, from)
    prove @work(other).knows_erasures(@canvas, @work(side).sources, @work(side).fillers) by {
      cases side
    }

    if @work(other).erasures.first_where(erasure => erasure.site.contains(from)) is some(erasure) {
      prove @work(other).has_covered(@canvas, erasure.site, erasure.filler)
      unfold @work(other).has_covered(@canvas, erasure.site, erasure.filler)
      prove @work(other).is_bare_at(from, erasure.filler)
    }

    prove @reaches(merged, to)
    unfold @reaches(merged, to)
    mine = @part_at(side, to)
    prove travel.erasure_is_shown(mine, @outcome_at(to)) by { cases side }
  }
}

proof fn Overlay.carries_edit(self, merged: Draft, side: Side, from: Point) {
  require @all_reach(merged), @canvas.contains(from)
  claim promises.edit_travels(self, merged, side, from)

  other = side.other()
  if promises.route(self, side, from).went_to is some(to)
      and promises.is_still(self, other, from)
      and promises.is_still(self, other, to) {
    prove @canvas.contains(to) and @work(side).routes.cell(to).came_from == from
    prove @acts(side, to) and @acts(other, from) and @acts(other, to)
    prove @reaches(merged, to)
    prove not @canvas.is_deleted_by(side, to)
    prove @canvas.is_deleted(to) == @canvas.is_deleted_by(other, to)
    prove if @work(other).actions.cell(from).tile() is some(edited)
        and promises.drawn(self, side, to) == promises.before(self, from)
        and @work(other).erased_with(from) is none
        and @work(other).actions.cell(to) is :kept(_) | :unaware
        and not promises.route(self, side, to).is_split
        and not promises.route(self, other, to).is_split
        and not promises.route(self, side, to).is_unclear {
      @outcome_at(to) is :settled(tile) and tile.meaning == edited.meaning
    }
  }
}

proof fn Overlay.shows_doubt(self, merged: Draft, side: Side, at: Point) {
  require @all_reach(merged), @canvas.contains(at)
  claim promises.doubt_is_shown(self, merged, side, at)

  prove @reaches(merged, at)

  unfold @reaches(merged, at)
}

proof fn Overlay.shows_clash(self, merged: Draft, at: Point) {
  require @all_reach(merged), @canvas.contains(at)
  claim promises.clash_is_shown(self, merged, at)

  place = (@works.ours.routes.cell(at).went_to else @works.theirs.routes.cell(at).went_to) else at
  prove @canvas.contains(place)
  prove @acts(:ours, at) and @acts(:theirs, at) and @acts(:ours, place) and @acts(:theirs, place)
  prove @reaches(merged, place)
  unfold @reaches(merged, place)
  cases @works.ours.routes.cell(at).went_to is none, @works.theirs.routes.cell(at).went_to is none
}

proof fn Overlay.loses_nothing(self, merged: Draft, side: Side, at: Point) {
  require @all_reach(merged), @canvas.contains(at)
  claim promises.nothing_is_lost(self, merged, side, at)

  if @work(side).routes.cell(at).came_from is some(from) {
    @keeps_a_room(merged, side, from, at)
  } else if promises.is_still(self, side, at)
      and promises.route(self, side.other(), at).went_to is some(to) {
    @keeps_in_a_room(merged, side, at, to)
  } else {
    @keeps_in_place(merged, side, at)
  }
}

proof fn Overlay.keeps_a_room(self, merged: Draft, side: Side, from: Point, at: Point) {
  require @reaches(merged, at), promises.route(self, side, at).came_from == from
  claim promises.nothing_is_lost(self, merged, side, at)

  unfold @reaches(merged, at)
  prove @canvas.contains(at)
    and @canvas.contains(from)
    and @work(side).routes.cell(from).went_to == at
  other = side.other()
  prove @acts(side, at) and @acts(other, at) and @acts(other, from)
  mine = @part_at(side, at)
  theirs = @part_at(other, at)
  prove mine.arrival is some(arrival) and arrival.original?.meaning == promises.before(self, from)
  prove @outcome_at(at) is :conflict(_, _)
      or (travel.room_arrives(mine, theirs, @outcome_at(at))
        and travel.nothing_is_lost(mine, theirs, @outcome_at(at))) by {
    cases side
  }

  prove not @canvas.is_deleted_by(side, at)
  prove @canvas.is_deleted(at) == (theirs.action is :deleted) by { cases side }
  prove if promises.drawn(self, side, at) is not none { promises.before(self, from) is not none }
  cases @outcome_at(at),
    promises.drawn(self, side, at) == promises.before(self, from),
    @work(other).routes.cell(from).went_to is none
}

proof fn Overlay.keeps_in_place(self, merged: Draft, side: Side, at: Point) {
  require @reaches(merged, at), promises.route(self, side, at).came_from is none
  require not promises.is_still(self, side, at)
    or promises.route(self, side.other(), at).went_to is none
  claim promises.nothing_is_lost(self, merged, side, at)

  prove @canvas.contains(at)

  other = side.other()
  prove @acts(side, at) and @acts(other, at)
  mine = @part_at(side, at)
  theirs = @part_at(other, at)
  prove travel.filler_is_kept(mine, theirs, @outcome_at(at))
    and travel.nothing_is_lost(mine, theirs, @outcome_at(at))

  prove if promises.drawn(self, side, at) is not none {
    @canvas.is_deleted(at) == (theirs.action is :deleted)
  }
}

proof fn Overlay.keeps_in_a_room(self, merged: Draft, side: Side, at: Point, to: Point) {
  require @reaches(merged, to), @canvas.contains(at), promises.is_still(self, side, at)
  require promises.route(self, side.other(), at).went_to == to
  claim promises.nothing_is_lost(self, merged, side, at)

  unfold @reaches(merged, to)
  prove @canvas.contains(to) and @work(side.other()).routes.cell(to).came_from == at
  prove not @canvas.is_deleted_by(side.other(), to)
  cases side
}

spec fn Overlay.has_stretches(self, damage: Grid<Damage>) -> Bool {
  @canvas.is_size_of(damage) and every at: Point {
    if @canvas.contains(at) {
      damage.cell(at).is_stretched
        == (@works.ours.routes.cell(at).is_stretched or @works.theirs.routes.cell(at).is_stretched)
    }
  }
}

spec fn Overlay.has_patches(self, side: Side, changes: Grid<ChangedTile?>) -> Bool {
  @work(side).has_patches(@work(side.other()), @canvas, @base, changes)
}

spec fn Overlay.has_tears(self, damage: Grid<Damage>, side: Side) -> Bool {
  opaque

  any changes: Grid<ChangedTile?> { @has_patches(side, changes) and is_noted(damage, changes) }
}

spec fn is_noted(damage: Grid<Damage>, changes: Grid<ChangedTile?>) -> Bool {
  every group: List<Point> {
    if patches.is_torn_group(changes, group) {
      every at in group {
        changes.cell(at) is some(change) and damage.get(change.ends_at)?.is_torn == true
      }
    }
  }
}

spec fn adds_tears(before: Grid<Damage>, after: Grid<Damage>, places: [Point]) -> Bool {
  after.bounds() == before.bounds()
    and (every at in places { after.contains(at) })
    and every at: Point {
      if after.contains(at) {
        after.cell(at)
          == Damage { ..before.cell(at), is_torn: before.cell(at).is_torn or places.has(at) }
      }
    }
}

spec fn marks_tears(merged: Draft, damage: Grid<Damage>) -> Bool {
  every at: Point {
    if damage.get(at)?.is_torn == true and merged.outcome_for(at) is not none {
      merged.has_conflict_for(at)
    }
  }
}

proof fn Overlay.notes_tears(self, damage: Grid<Damage>, side: Side, places: [Point]) {
  require any changes: Grid<ChangedTile?> {
    @has_patches(side, changes) and patches.has_torn_ends(changes, places)
  }

  require every at in places { damage.get(at)?.is_torn == true }
  claim @has_tears(damage, side)
}

proof fn Overlay.shows_tears(self, merged: Draft, damage: Grid<Damage>, side: Side) {
  require @all_reach(merged), @has_tears(damage, side), marks_tears(merged, damage)
  claim promises.tears_are_shown(self, merged, side)

  prove every changes: Grid<ChangedTile?> {
    if @has_patches(side, changes) and is_noted(damage, changes) {
      promises.marks_torn_groups(merged, changes)
    }
  } by {
    @marks_patches(merged, damage, side, changes)
  }
}

// A changed tile is never cut out, so the mark on it is always there to see.
proof fn Overlay.marks_patches(
  self,
  merged: Draft,
  damage: Grid<Damage>,
  side: Side,
  changes: Grid<ChangedTile?>,
) {
  require @all_reach(merged),
    is_noted(damage, changes),
    @has_patches(side, changes),
    marks_tears(merged, damage)
  claim promises.marks_torn_groups(merged, changes)

  prove every at: Point {
    if @work(side).has_redrawn(@canvas, @base, at) {
      merged.outcome_for(promises.destination(self, side, at)) is not none
    }
  } by {
    @keeps_redrawn(merged, side, at)
  }

  prove every point: Point {
    if changes.contains(point) and changes.cell(point) is some(change) {
      merged.outcome_for(change.ends_at) is not none
    }
  }
}

proof fn Overlay.keeps_redrawn(self, merged: Draft, side: Side, at: Point) {
  require @all_reach(merged), @work(side).has_redrawn(@canvas, @base, at)
  claim merged.outcome_for(promises.destination(self, side, at)) is not none

  @loses_nothing(merged, side, at)
  if promises.route(self, side, at).came_from is some(from) { @lands_in_target(side, from, at) }
}

proof fn Overlay.lands_in_target(self, side: Side, from: Point, at: Point) {
  require promises.route(self, side, at).came_from == from,
    promises.drawn(self, side, at) is not none
  claim work.is_in_any(@work(side).targets, at)

  blocks = @edit_by(side).explanation.moves.recognized
  prove @work(side).has_ends(@canvas, side, blocks)
  prove any block in blocks { routes.carries(@canvas, side, block, from, at) }
}

spec fn Overlay.notes_gaps(
  self,
  outcomes: Grid<Outcome>,
  damage: Grid<Damage>,
  side: Side,
) -> Bool {
  opaque

  any strokes: Grid<Stroke?> { @has_gaps_in(strokes, outcomes, damage, side) }
}

spec fn Overlay.has_gaps_in(
  self,
  strokes: Grid<Stroke?>,
  outcomes: Grid<Outcome>,
  damage: Grid<Damage>,
  side: Side,
) -> Bool {
  @work(side).has_strokes(@work(side.other()), @canvas, @base, strokes) and every first: Point {
    every at: Point {
      every last: Point {
        if gaps.is_gap(@canvas, side, strokes, outcomes, first, at, last) {
          damage.get(at)?.is_gap == true
        }
      }
    }
  }
}

proof fn Overlay.copies_gaps(
  self,
  strokes: Grid<Stroke?>,
  outcomes: Grid<Outcome>,
  found: Grid<Bool>,
  damage: Grid<Damage>,
  side: Side,
) {
  require @work(side).has_strokes(@work(side.other()), @canvas, @base, strokes)
  require gaps.has_every_gap(@canvas, side, strokes, outcomes, found)
  require every at: Point {
    if found.get(at) == true { damage.get(at)?.is_gap == true }
  }

  claim @notes_gaps(outcomes, damage, side)
}

proof fn Overlay.keeps_joints(
  self,
  merged: Draft,
  outcomes: Grid<Outcome>,
  damage: Grid<Damage>,
  side: Side,
) {
  require @notes_gaps(outcomes, damage, side),
    draft.settles_only_whole(@canvas, outcomes, damage, merged)
  claim promises.joints_are_whole(self, merged, side)

  prove every strokes: Grid<Stroke?> {
    every first: Point {
      every at: Point {
        every last: Point {
          if @has_gaps_in(strokes, outcomes, damage, side) {
            promises.joint_is_whole(self, merged, side, first, at, last)
          }
        }
      }
    }
  } by {
    if @has_gaps_in(strokes, outcomes, damage, side) {
      @keeps_joint(merged, strokes, outcomes, damage, side, first, at, last)
    }
  }
}

proof fn Overlay.keeps_joint(
  self,
  merged: Draft,
  strokes: Grid<Stroke?>,
  outcomes: Grid<Outcome>,
  damage: Grid<Damage>,
  side: Side,
  first: Point,
  at: Point,
  last: Point,
) {
  require @has_gaps_in(strokes, outcomes, damage, side),
    draft.settles_only_whole(@canvas, outcomes, damage, merged)
  claim promises.joint_is_whole(self, merged, side, first, at, last)

  if gaps.lies_between(@canvas, side, first, at, last)
      and merged.outcome_for(at) is some(:settled(_)) {
    prove @canvas.contains(at) and @canvas.contains(last) and @canvas.in_base(last) is not none
    prove @acts(side, first) and @acts(side, last)
    prove not gaps.is_gap(@canvas, side, strokes, outcomes, first, at, last)
  }
}
