// Each copy is searched by itself. This holds what was found in one against the other.

import ./blocks { Block }
import ./canvas { Canvas }
import ./grid { Grid, Point }
import ./moves { Moves }
import ./routes
import ./sides { Both, Side }
import ./tiles { Meaning, Tile }

// The three maps on one canvas, and the moves that were found in each copy.
pub data Comparison {
  canvas: read Canvas,
  base: read Grid<Tile>,
  maps: Both<read Grid<Tile>>,
  moves: Both<Moves>,
}

// Leaves out the unclear moves that both made, since those can't strand an edit.
pub fn Comparison.without_shared_doubts(self) -> Comparison {
  Comparison { ..self, moves: Both.by(side => @moves_without_shared_doubts(side)) }
}

fn Comparison.moves_without_shared_doubts(self, side: Side) -> Moves {
  spec found = @moves.of(side)
  claim result.recognized == found.recognized
  claim result.unclear.size <= found.unclear.size
  claim every block in result.unclear { found.unclear.has(block) }

  moves = @moves.of(side)
  Moves { ..moves, unclear: moves.unclear.filter(block => not @is_shared(side, block)) }
}

// Whether the other person also cleared the block's old place, and also has its tiles at the new
// one. Either of them may have added a few things at either end.
fn Comparison.is_shared(self, side: Side, block: Block) -> Bool {
  var cleared = 0, kept = 0
  routes.source_of(@canvas, block).each_point(at => {
    if @original(at) is none or not @is_changed(side, at) { return }
    if @is_changed(side.other(), at) { cleared += 1 } else { kept += 1 }
  })

  cleared > kept and not routes.target_of(@canvas, side, block).any(at => {
    to = @canvas.in_copy(side, at) else return false
    carried = @base.at(to.minus(block.offset)).meaning
    @is_changed(side, at) and @drawn(side, at) == carried and @drawn(side.other(), at) != carried
  })
}

// Those of this person's blocks that the other changed or moved. Taking one along as it was, inside
// a larger room, doesn't count, unless it's taken to the same place. As an edit of that room, it
// would then be moved twice.
pub fn Comparison.reworked(self, side: Side) -> Set<Block> {
  (mine, others) = (@moves.of(side), @moves.of(side.other()))
  Set.of((mine.recognized + mine.unclear).filter(block => {
    room = others.recognized.first_where(room => routes.is_small_part(block.source, room.source))
      else return routes.source_of(@canvas, block).any(at => @is_changed(side.other(), at))
    as_taken = Block { ..block, offset: room.offset }
    routes.target_of(@canvas, side, block) == routes.target_of(@canvas, side.other(), as_taken)
      or block.source.any(
        at => @meaning_in(side.other(), at.plus(room.offset)) != @base.at(at).meaning
      )
  }))
}

// These three take a position on the canvas.
pub fn Comparison.is_changed(self, side: Side, at: Point) -> Bool {
  @drawn(side, at) != @original(at)
}

pub fn Comparison.original(self, at: Point) -> Meaning? {
  @base.at(try @canvas.in_base(at)).meaning
}

pub fn Comparison.drawn(self, side: Side, at: Point) -> Meaning? {
  @meaning_in(side, try @canvas.in_copy(side, at))
}

// `at` is a position in that person's copy.
fn Comparison.meaning_in(self, side: Side, at: Point) -> Meaning { @maps.of(side).at(at).meaning }
