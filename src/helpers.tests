// Maps for tests. A picture has a row on each line, and each of its bytes is its own meaning.
import random { Rng }
import ./align { Alignment, Maps }
import ./blocks { Block, Differences }
import ./grid { Grid, Point }
import ./level { Level }
import ./pairing { Pairing }
import ./tiles { Meaning }

pub type Picture = Grid<Meaning>

pub fn picture(text: Str) -> Picture {
  rows = text.words().list()
  Grid.filled_by(rows[0].size, rows.size, point => Meaning(rows[point.y][point.x]))
}

// A walled floor with items scattered so thickly that no two lines are likely to be the same.
pub fn cluttered_hall(edit rng: Rng, width: Size, height: Size) -> Picture {
  Grid.filled_by(width, height, point => {
    is_inside = 0 < point.x < width - 1 and 0 < point.y < height - 1
    Meaning(if is_inside { "......#~^o"[rng.below(10)] } else { '#' })
  })
}

// A level whose legend says that each symbol means itself.
pub fn level_of(map: Picture) -> Level {
  symbols = map.map(meaning => Char(u8(meaning)))
  Level { legend: Map.of(symbols.values(), symbol => (symbol, "{symbol}")), map: symbols }
}

pub fn meanings(level: Level) -> Grid<Text> { level.map.map(symbol => level.legend[symbol]) }

// Reads pictures that are side by side, with | between them. They may have different heights.
pub fn panels(scene: Str) -> List<Picture> {
  List.filled_by(scene.lines()[0].count("|") + 1, panel => {
    picture(scene.lines().filter_map(line => line.split('|').get(panel)).join(" "))
  })
}

// Compares the two pictures of a scene, as if no line had been inserted or deleted.
pub fn differences_in(scene: Str) -> Differences {
  [before, after] = panels(scene) else panic("a scene has two pictures")
  rows = pairing.in_place(before.height, after.height)
  columns = pairing.in_place(before.width, after.width)
  Differences(Maps { before, after, background: '.' }, Alignment { rows, columns })
}

// As in "4x3 at 1,0 by 5,1".
pub fn describe(block: Block) -> Text {
  Block { source, offset } = block
  "{source.width()}x{source.height()} at {source.left},{source.top} by {offset.x},{offset.y}"
}

// As in "rows(-0 +3) columns()".
pub fn describe_lines(alignment: Alignment) -> Text {
  "rows({unpaired(alignment.rows)}) columns({unpaired(alignment.columns)})"
}

// Lists deleted lines as -N and inserted ones as +N.
fn unpaired(lines: Pairing) -> Text {
  var found = List<Text>()
  for at, place in lines.forward() {
    if place is none { found.push("-{at}") }
  }

  for at, place in lines.backward() {
    if place is none { found.push("+{at}") }
  }

  found.join(" ")
}
