// Works out what a person did at each position of the canvas.
part symbols, tears

import ./actions { Action }
import ./blocks { Block }
import ./canvas { Canvas }
import ./comparison { Comparison }
import ./gaps { Stroke }
import ./grid { Grid, Point, Rect }
import ./moves { Moves }
import ./patches { ChangedTile }
import ./routes { Role, Route }
import ./sides { Side }
import ./terrain
import ./tiles { Meaning, Tile }
import ./travel { Arrival, Fate, Part }

// One person's work. Both grids are the size of the canvas. `sources` and `targets` are the ends of
// all their recognized moves, and `roles` says which of those have routes. `fillers` has the tile
// that counts as filler in each source, if any does. `erasures` are the other's moved rooms that
// this person erased.
pub type Work {
  pub readonly actions: Grid<Action>,
  pub readonly routes: Grid<Route>,
  pub readonly sources: List<Rect>,
  pub readonly targets: List<Rect>,
  pub readonly roles: List<Role>,
  pub readonly fillers: List<Meaning?>,
  pub readonly erasures: List<Erasure> = [],
}

// `site` is the room's old place.
pub data Erasure { site: Rect, filler: Meaning }

fn is_vacated(route: Route) -> Bool { route.went_to is not none and route.came_from is none }

// `original` is the base map, laid on the canvas, and `fill_ins` are those of this person's Edit.
pub fn Work.new(
  compared: Comparison,
  side: Side,
  original: Grid<Tile?>,
  fill_ins: Set<Point>,
) -> Work {
  require compared.canvas.is_size_of(original)
  claim result.is_true_to(
    compared.canvas,
    side,
    original,
    compared.maps.of(side),
    compared.moves.of(side),
  )
  claim identical(
    result.routes,
    routes.lay_out(
      compared.canvas,
      side,
      compared.moves.of(side),
      compared.moves.of(side.other()),
      compared.reworked(side),
    ),
  )

  Comparison { canvas, base, .. } = compared
  (moves, others) = (compared.moves.of(side), compared.moves.of(side.other()))
  reworked = compared.reworked(side)
  sources = routes.sources_of(canvas, moves)
  targets = moves.recognized.map(block => routes.target_of(canvas, side, block))
  rooms = routes.sources_of(canvas, others)
  roles = moves.recognized.map(block => routes.role_of(canvas, side, block, rooms, reworked))
  actions = actions_of(canvas, side, original, compared.maps.of(side), fill_ins)
  fillers = List.filled_by(sources.size, index => {
    border = base.around(moves.recognized[index].source).map(at => base.at(at).meaning)
    choose_filler(left_behind(canvas, actions, sources[index], targets), border)
  })

  var work = Work {
    actions,
    routes: routes.lay_out(canvas, side, moves, others, reworked),
    sources,
    targets,
    roles,
    fillers,
  }

  spec laid = work
  for index, source in sources { work.mark_filler(source, fillers[index]) }

  for target in targets {
    invariant work.differs_only_in_filler(laid)

    work.mark_deleted_parts(canvas, side, target)
  }

  work
}

// What was moved is never mere filler, which would vanish with a line that the other deleted.
fn Work.mark_deleted_parts(edit self, canvas: Canvas, side: Side, target: Rect) {
  claim @differs_only_in_filler(old self)

  target.each_point(at => {
    :filled(tile) = @actions.at(at) else return
    if canvas.is_deleted_by(side.other(), at) { @actions.set(at, :changed(tile)) }
  })
}

// What a person has at a block's old place, apart from where their own moves landed.
fn left_behind(
  canvas: Canvas,
  actions: Grid<Action>,
  site: Rect,
  targets: [Rect],
) -> List<Meaning> {
  landed = targets.filter(target => target.overlaps(site))
  var found = List<Meaning>()
  site.each_point(at => {
    if canvas.in_base(at) is none or landed.any(target => target.contains(at)) { return }
    if actions.at(at).tile() is some(tile) { found.push(tile.meaning) }
  })

  found
}

// Filler is what was mostly left behind, unless that doesn't border the place in the original, as a
// new pond doesn't. Then only the ground around the place can be filler.
fn choose_filler(left: [Meaning], border: [Meaning]) -> Meaning? {
  if tiles.commonest(left) is some(usual) and border.has(usual) { return usual }
  tiles.commonest(border)
}

// The filler that a moved room left behind is no change worth keeping, though anything else is.
fn Work.mark_filler(edit self, site: Rect, filler: Meaning?) {
  claim @differs_only_in_filler(old self)

  site.each_point(at => {
    :changed(tile) = @actions.at(at) else return
    if tile.meaning == filler and is_vacated(@routes.at(at)) { @actions.set(at, :filled(tile)) }
  })
}

pub fn Work.note_erasures(edit self, mover: Work, canvas: Canvas) {
  require canvas.is_size_of(@actions), canvas.is_size_of(@routes)
  claim identical(self, Work { ..old self, erasures: @erasures })
  claim @knows_erasures(canvas, mover.sources, mover.fillers)

  var found = List<Erasure>()
  for index, site in mover.sources {
    invariant @are_erasures(found, canvas, mover.sources[..index], mover.fillers)

    filler = mover.fillers[index] else continue
    if @has_erased(canvas, site, filler) { found.push(Erasure { site, filler }) }
  }

  @erasures = found
}

// Whether this person moved none of a room, and drew filler over all of it that they didn't delete.
fn Work.has_erased(self, canvas: Canvas, site: Rect, filler: Meaning) -> Bool {
  proved require canvas.is_size_of(@actions) and canvas.is_size_of(@routes)
  claim result == @has_covered(canvas, site, filler)

  var is_redrawn = false
  for y in site.top..site.bottom {
    for x in site.left..site.right {
      invariant every done: Point {
        if is_old_tile(canvas, site, done) and done.precedes(x, y) { @is_bare_at(done, filler) }
      }

      invariant is_redrawn == any done: Point {
        is_old_tile(canvas, site, done) and done.precedes(x, y) and @is_changed_at(done)
      }

      at = Point { x, y }
      if canvas.in_base(at) is none { continue }
      (route, action) = (@routes.at(at), @actions.at(at))
      if route.went_to is not none or route.is_unclear { return false }
      if action.tile() is some(tile) and tile.meaning != filler { return false }
      if action is :changed(_) { is_redrawn = true }
    }
  }

  is_redrawn
}

// The filler that this person erased the other's moved room with, if this is part of such a room.
pub fn Work.erased_with(self, at: Point) -> Meaning? {
  @erasures.first_where(erasure => erasure.site.contains(at))?.filler
}

pub fn Work.part_at(self, at: Point, other: Work, original: Grid<Tile?>) -> Part {
  route = @routes.at(at)
  Part {
    action: @actions.at(at),
    arrival: route.came_from.map(from => Arrival {
      original: original.at(from),
      fate: other.fate(from, at),
      erased_with: other.erased_with(from),
    }),
    has_left: route.went_to is not none,
    is_unclear: route.is_unclear,
    is_split: route.is_split,
  }
}

// Whether the other's new line stretches a room here that this person moved.
pub fn Work.is_stretched(self, at: Point) -> Bool { @routes.at(at).is_stretched }

// What this person did with a tile that the other moved.
fn Work.fate(self, from: Point, to: Point) -> Fate {
  route = @routes.at(from)
  if route.went_to == to { return :moved_here_too }
  if route.went_to is not none or route.is_unclear { return :moved_elsewhere }
  if route.came_from is not none { :covered } else { :left_in_place(@actions.at(from)) }
}

fn actions_of(
  canvas: Canvas,
  side: Side,
  original: Grid<Tile?>,
  edited: Grid<Tile>,
  fill_ins: Set<Point>,
) -> Grid<Action> {
  require canvas.is_size_of(original)
  claim canvas.is_size_of(result)
  claim every at: Point {
    if canvas.contains(at) {
      is_action(result.cell(at), canvas, side, at, original.cell(at), edited, false)
    }
  }

  is_continuation = terrain.continuations(canvas, side, edited)
  Grid.filled_by(canvas.width(), canvas.height(), at => {
    point = canvas.in_copy(side, at) else {
      return if canvas.is_deleted_by(side, at) { Action.deleted } else { :unaware }
    }

    tile = edited.at(point)
    if original.at(at) is some(before) {
      return if tile.meaning == before.meaning { :kept(tile) } else { :changed(tile) }
    }

    if is_continuation.at(point) or fill_ins.has(point) { :filled(tile) } else { :changed(tile) }
  })
}

// The terms of the claims above.

// Whether the work is true to this person's copy, and has routes for just their moves.
pub spec fn Work.is_true_to(
  self,
  canvas: Canvas,
  side: Side,
  original: Grid<Tile?>,
  edited: Grid<Tile>,
  moves: Moves,
) -> Bool {
  canvas.is_size_of(@actions)
    and canvas.is_size_of(original)
    and routes.are_routes(@routes, canvas, side, moves.recognized)
    and @has_ends(canvas, side, moves.recognized)
    and every at: Point {
      if canvas.contains(at) {
        is_action(
          @actions.cell(at),
          canvas,
          side,
          at,
          original.cell(at),
          edited,
          is_vacated(@routes.cell(at)),
        )
      }
    }
}

// Whether `erasures` has just those of the other's old places that this person covered with filler.
pub spec fn Work.knows_erasures(self, canvas: Canvas, sites: [Rect], fillers: [Meaning?]) -> Bool {
  @are_erasures(@erasures, canvas, sites, fillers)
}

spec fn Work.are_erasures(
  self,
  found: [Erasure],
  canvas: Canvas,
  sites: [Rect],
  fillers: [Meaning?],
) -> Bool {
  (every erasure in found {
    @has_covered(canvas, erasure.site, erasure.filler) and any i, site in sites {
      site == erasure.site and fillers.get(i) == some(some(erasure.filler))
    }
  })
    and every i, site in sites {
      if fillers.get(i) is some(some(filler)) and @has_covered(canvas, site, filler) {
        found.has(Erasure { site, filler })
      }
    }
}

// Whether this person changed some of the original's tiles here, moved none of them, and has only
// filler where they didn't delete them.
pub spec fn Work.has_covered(self, canvas: Canvas, site: Rect, filler: Meaning) -> Bool {
  opaque

  (any at: Point { is_old_tile(canvas, site, at) and @is_changed_at(at) }) and every at: Point {
    if is_old_tile(canvas, site, at) { @is_bare_at(at, filler) }
  }
}

pub spec fn Work.is_changed_at(self, at: Point) -> Bool { @actions.get(at) is some(:changed(_)) }

pub spec fn Work.is_bare_at(self, at: Point, filler: Meaning) -> Bool {
  @routes.get(at) is some(route)
    and route.went_to is none
    and not route.is_unclear
    and (@actions.get(at)?.tile() is not some(tile) or tile.meaning == filler)
}

pub spec fn is_old_tile(canvas: Canvas, site: Rect, at: Point) -> Bool {
  site.contains(at) and canvas.contains(at) and canvas.in_base(at) is not none
}

// Whether `sources` and `targets` are where these blocks were, and where they are.
pub spec fn Work.has_ends(self, canvas: Canvas, side: Side, blocks: [Block]) -> Bool {
  opaque

  @sources.size == blocks.size and @targets.size == blocks.size and every i, block in blocks {
    every at: Point {
      if canvas.contains(at) {
        (canvas.in_base(at) is not some(from)
            or @sources[i].contains(at) == block.source.contains(from))
          and (canvas.in_copy(side, at) is not some(to)
            or @targets[i].contains(at) == is_in_target(block, to))
      }
    }
  }
}

spec fn is_in_target(block: Block, at: Point) -> Bool {
  Block { source, offset } = block
  source.left <= at.x - offset.x < source.right and source.top <= at.y - offset.y < source.bottom
}

// A tile that differs from the original is a change. It can only be mere filler on a new line, or
// where a room was.
spec fn is_action(
  action: Action,
  canvas: Canvas,
  side: Side,
  at: Point,
  original: Tile?,
  edited: Grid<Tile>,
  is_vacated: Bool,
) -> Bool {
  require canvas.contains(at)

  point = canvas.in_copy(side, at) else {
    return action == if canvas.is_deleted_by(side, at) { Action.deleted } else { :unaware }
  }

  tile = edited.get(point) else return false
  if original?.meaning == tile.meaning { return action == :kept(tile) }
  action == :changed(tile) or (action == :filled(tile) and (original is none or is_vacated))
}

// Whether all that differs is which tiles count as filler, and only vacated ones have become that.
spec fn Work.differs_only_in_filler(self, before: Work) -> Bool {
  identical(self, Work { ..before, actions: @actions })
    and @actions.bounds() == before.actions.bounds()
    and every at: Point {
      if @actions.contains(at) and @actions.cell(at) != before.actions.cell(at) {
        match (before.actions.cell(at), @actions.cell(at)) {
          (:filled(was), :changed(now)) => was == now
          (:changed(was), :filled(now)) =>
            was == now and @routes.get(at) is some(route) and is_vacated(route)
          else => false
        }
      }
    }
}
