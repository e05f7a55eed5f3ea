// Tells what a person did with each of the original's symbols. They replaced it if they mostly drew
// its tiles with another, to keep their meaning. They redefined it if they mostly left its tiles to
// change along with the legend. In a tie, they did neither.
//
// Both questions use one tally, but they don't count the same tiles. Patches leave out their
// author's moves, so for them tiles are compared in place. A tile that's given up may be in a moved
// room, so for --take the tiles are followed to where they went.
part of work

// For each symbol, how many more of its tiles were given another than changed meaning under it.
// `new_tiles` has one of those that changed.
type Tally { leads: Map<Char, Int> = Map(), new_tiles: Map<Char, Tile> = Map() }

// Counts what was done to one tile, which had this symbol in the original.
fn Tally.add(edit self, symbol: Char, action: Action) {
  match action {
    :kept(tile) if tile.symbol != symbol => @leads.get_or_insert(symbol, 0) += 1
    :changed(tile) if tile.symbol == symbol => {
      @leads.get_or_insert(symbol, 0) -= 1
      @new_tiles[symbol] = tile
    }
    else => {}
  }
}

// A tile that still has one of these didn't change along with the legend, but was drawn with it on
// purpose, and so is in a patch.
fn Work.replaced_symbols(self, canvas: Canvas, base: Grid<Tile>) -> Set<Char> {
  claim every symbol in result { @has_replaced(canvas, base, symbol) }

  var tally = Tally {}
  @actions.bounds().each_point(at => {
    invariant every symbol, lead in tally.leads { lead <= 0 or @has_replaced(canvas, base, symbol) }

    tally.add(base.at(canvas.in_base(at) else return).symbol, @actions.at(at))
  })

  Set.of(tally.leads.keys().filter(symbol => tally.leads[symbol] > 0))
}

// What each of these now means. A tile that comes back has that meaning, unless its symbol was only
// reused. `original` is the base map, laid on the canvas.
pub fn Work.redefined_symbols(self, original: Grid<Tile?>) -> Map<Char, Tile> {
  var tally = Tally {}
  @actions.bounds().each_point(at => {
    route = @routes.at(at)
    if is_vacated(route) { return }
    (some(was), some(now)) =
      (original.at(route.came_from else at), @actions.at(at).tile()) else return
    tally.add(was.symbol, if now.meaning == was.meaning { :kept(now) } else { :changed(now) })
  })

  tally.new_tiles.filter((symbol, _) => tally.leads[symbol] < 0)
}

// Whether this person drew some tile that had this symbol with another that means the same.
spec fn Work.has_replaced(self, canvas: Canvas, base: Grid<Tile>, symbol: Char) -> Bool {
  any at: Point {
    @has_new_symbol(canvas, base, at)
      and @actions.get(at) is some(:kept(_))
      and base.get(canvas.in_base(at))?.symbol == symbol
  }
}
