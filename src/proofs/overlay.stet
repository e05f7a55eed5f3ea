// Why an overlay keeps its promises. Each lemma looks at the one position that decides the matter.
part of overlay

// Whether what was decided at a position is what the merged map has for it.
spec fn Overlay.reaches(self, merged: Draft, at: Point) -> Bool {
  opaque

  @canvas.contains(at) and @outcome_at(at) returns _ and match @outcome_at(at) {
    :conflict(_, _) => merged.has_conflict_for(at)
    :settled(tile) => @canvas.is_deleted(at) or promises.shows(merged, at, tile.meaning)
    :blank => true
  }
}

spec fn Overlay.all_reach(self, merged: Draft) -> Bool {
  every at: Point {
    if @canvas.contains(at) { @reaches(merged, at) }
  }
}

// What a person's action at a position says about their copy.
spec fn Overlay.acts(self, side: Side, at: Point) -> Bool {
  @work(side).actions.get(at) is some(action)
    and action.tile()?.meaning == promises.drawn(self, side, at)
    and (action is :deleted) == @canvas.is_deleted_at(side, at)
    and action is not :arrived(_)
    and (action is :kept(_))
      == (action.tile() is some(tile) and tile.meaning == promises.before(self, at))
}

proof fn Overlay.shows_clash(self, merged: Draft, at: Point) {
  require @all_reach(merged), @canvas.contains(at)
  claim promises.clash_is_shown(self, merged, at)

  place = (@ours.routes.cell(at).went_to else @theirs.routes.cell(at).went_to) else at
  prove @canvas.contains(place)
  prove @reaches(merged, place)
  unfold @reaches(merged, place)
  cases @ours.routes.cell(at).went_to is none, @theirs.routes.cell(at).went_to is none
}

proof fn Overlay.loses_nothing(self, merged: Draft, side: Side, at: Point) {
  require @all_reach(merged), @canvas.contains(at)
  claim promises.nothing_is_lost(self, merged, side, at)

  if @work(side).routes.cell(at).came_from is some(from) {
    @keeps_a_room(merged, side, from, at)
  } else if promises.is_still(self, side, at)
      and promises.route(self, side.other(), at).went_to is some(to) {
    @keeps_in_a_room(merged, side, at, to)
  } else {
    @keeps_in_place(merged, side, at)
  }
}

proof fn Overlay.keeps_a_room(self, merged: Draft, side: Side, from: Point, at: Point) {
  require @reaches(merged, at), promises.route(self, side, at).came_from == from
  claim promises.nothing_is_lost(self, merged, side, at)

  unfold @reaches(merged, at)
  prove @canvas.contains(at)
    and @canvas.contains(from)
    and @work(side).routes.cell(from).went_to == at
  other = side.other()
  prove @acts(side, at) and @acts(other, at) and @acts(other, from)
  mine = @work(side).part_at(at, @work(other), @original)
  theirs = @work(other).part_at(at, @work(side), @original)
  prove mine.arrival is some(arrival) and arrival.original?.meaning == promises.before(self, from)
  prove @outcome_at(at) is :conflict(_, _)
      or (travel.room_arrives(mine, theirs, @outcome_at(at))
        and travel.nothing_is_lost(mine, theirs, @outcome_at(at))) by {
    cases side
  }

  prove not @canvas.is_deleted_by(side, at)
  prove @canvas.is_deleted(at) == (theirs.action is :deleted) by { cases side }
  prove if promises.drawn(self, side, at) is not none { promises.before(self, from) is not none }
  cases @outcome_at(at),
    promises.drawn(self, side, at) == promises.before(self, from),
    @work(other).routes.cell(from).went_to is none
}

proof fn Overlay.keeps_in_place(self, merged: Draft, side: Side, at: Point) {
  require @reaches(merged, at), promises.route(self, side, at).came_from is none
  require not promises.is_still(self, side, at)
    or promises.route(self, side.other(), at).went_to is none
  claim promises.nothing_is_lost(self, merged, side, at)

  unfold @reaches(merged, at)
  prove @canvas.contains(at)
  other = side.other()
  prove @acts(side, at) and @acts(other, at)
  mine = @work(side).part_at(at, @work(other), @original)
  theirs = @work(other).part_at(at, @work(side), @original)
  prove travel.filler_is_kept(mine, theirs, @outcome_at(at))
      and travel.nothing_is_lost(mine, theirs, @outcome_at(at)) by {
    cases side
  }

  prove if promises.drawn(self, side, at) is not none {
    @canvas.is_deleted(at) == (theirs.action is :deleted)
  } by {
    cases side
  }

  cases @outcome_at(at), mine.action
}

proof fn Overlay.keeps_in_a_room(self, merged: Draft, side: Side, at: Point, to: Point) {
  require @reaches(merged, to), @canvas.contains(at), promises.is_still(self, side, at)
  require promises.route(self, side.other(), at).went_to == to
  claim promises.nothing_is_lost(self, merged, side, at)

  unfold @reaches(merged, to)
  prove @canvas.contains(to) and @work(side.other()).routes.cell(to).came_from == at
  prove not @canvas.is_deleted_by(side.other(), to)
  cases side
}
