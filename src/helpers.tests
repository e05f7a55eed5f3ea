// Maps for tests. A picture has a row on each line, and each of its bytes is its own meaning.
import random { Rng }
import ./grid { Grid, Point }
import ./level { Level }
import ./tiles { Meaning }

pub type Picture = Grid<Meaning>

pub fn picture(text: Str) -> Picture {
  rows = text.words().list()
  Grid.filled_by(rows[0].size, rows.size, point => Meaning(rows[point.y][point.x]))
}

// A walled floor with items scattered so thickly that no two lines are likely to be the same.
pub fn cluttered_hall(edit rng: Rng, width: Size, height: Size) -> Picture {
  Grid.filled_by(width, height, point => {
    is_inside = 0 < point.x < width - 1 and 0 < point.y < height - 1
    Meaning(if is_inside { "......#~^o"[rng.below(10)] } else { '#' })
  })
}

// A level whose legend says that each symbol means itself.
pub fn level_of(map: Picture) -> Level {
  symbols = map.map(meaning => Char(u8(meaning)))
  Level { legend: Map.of(symbols.values(), symbol => (symbol, "{symbol}")), map: symbols }
}
