// No legend says which tile is the bare ground, so the search guesses. Its stages know different
// things, and ask for different reasons, so there are five guesses:
//
// - `background` is the original's commonest tile. It's for pricing lines, before anything is
//   known to have changed.
// - `backdrop` is the tile that most often borders on a change. It's for weighing the evidence of
//   any move, since rooms may come and go on a floor, in a map that's mostly rock.
// - `ground` is the commonest tile around one block. It's for telling that block from its
//   surroundings, which may differ from those of the next.
// - `open_ground` is that ground, if the block also uncovered or covered some. It's for cutting
//   ground off a block, which mustn't cost the block its walls.
// - `likely_grounds` has up to three tiles. It's for finding rooms by their shapes in one map,
//   where each guess can simply be tried.

import ./blocks { Block, Differences, Version }
import ./grid { Edge, Grid, Rect }
import ./tiles { Meaning }

pub fn background(map: Grid<Meaning>) -> Meaning {
  tiles.commonest(map.values()) else panic("a map isn't empty")
}

// It's none if no unchanged tile is next to a changed one.
pub fn backdrop(before: Version, after: Version) -> Meaning? {
  tiles.commonest(bordering_tiles(before) + bordering_tiles(after))
}

// The unchanged tiles that have a changed one next to them.
fn bordering_tiles(version: Version) -> List<Meaning> {
  Version { map, is_changed, .. } = version
  var found = List<Meaning>()
  map.bounds().each_point(at => {
    is_bordering = not is_changed.at(at) and Edge.all.any(edge => {
      near = Rect.square(at, 1).grown(edge, 1).line_at(edge).corner()
      map.contains(near) and is_changed.at(near)
    })

    if is_bordering { found.push(map.at(at)) }
  })

  found
}

// It's taken from both ends, and is none if the block fills both maps.
pub fn ground(differences: Differences, block: Block) -> Meaning? {
  Differences { before, after, .. } = differences
  tiles.commonest(
    before.map.around(block.source).map(at => before.map.at(at))
      + after.map.around(block.target()).map(at => after.map.at(at))
  )
}

// It's none for the walls of a corridor that the block only moved along.
pub fn open_ground(differences: Differences, block: Block) -> Meaning? {
  Differences { before, after, .. } = differences
  tile = try ground(differences, block)
  is_open = before.counterparts(block.source, block.target()).any(at => after.map.at(at) == tile)
    or after.counterparts(block.target(), block.source).any(at => before.map.at(at) == tile)
  if is_open { tile } else { none }
}

// In a small or crowded map, walls or floors may be commoner than the ground is.
pub fn likely_grounds(map: Grid<Meaning>) -> Set<Meaning> {
  usual = tiles.commonest(map.values())
  next = tiles.commonest(map.values().filter(tile => tile != usual))
  outermost = tiles.commonest(map.bounds().border().map(at => map.at(at)))
  Set.of([usual, next, outermost].filter_map(tile => tile))
}
