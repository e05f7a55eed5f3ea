import random
import ./helpers { cluttered_hall, describe_lines, picture }

fn changes(before: Str, after: Str) -> Text {
  maps = Maps { before: picture(before), after: picture(after), background: '.' }
  describe_lines(align(maps, :any_lines))
}

test "finds rows and columns that were inserted together" {
  expect changes("ab. .cd e.f", "a.b. .... ..cd e..f") == "rows(+1) columns(+1)"
}

test "finds a border that was added all around" {
  expect changes("ab. .cd e.f", "##### #ab.# #.cd# #e.f# #####") == "rows(+0 +4) columns(+0 +4)"
}

test "finds a deletion and an insertion that leave the size as it was" {
  expect changes("abcd efgh ijkl mnop", "efgh ijkl mnop ....") == "rows(-0 +3) columns()"
}

test "a redrawn row isn't a deletion and an insertion" {
  expect changes("...... ###### ...... ......", "...... ...... ...... ......") == "rows() columns()"
}

test "an item that moved a step shifts no lines" {
  expect changes("..... .$... .....", "..... ..$.. .....") == "rows() columns()"
}

// Deletes up to 2 lines and inserts up to 4, and returns what's paired after that.
fn random_pairing(edit rng: random.Rng, size: Size) -> Pairing {
  var origins: List<Int?> = List.filled_by(size, at => some(at))
  for _ in 0..rng.below(3) { _ = origins.remove(rng.below(origins.size)) }
  for _ in 0..rng.below(5) { origins.insert(rng.below(origins.size + 1), none) }
  var pairs = List<pairing.Pair>()
  for after, origin in origins {
    if origin is some(before) { pairs.push(pairing.Pair { before, after }) }
  }

  Pairing { before_size: size, after_size: origins.size, pairs }
}

test "explains lines that changed in both directions at least as well as the truth does" {
  var rng = random.new(each(0..200))
  before = cluttered_hall(edit rng, 30, 24)
  truth = Alignment { rows: random_pairing(edit rng, 24), columns: random_pairing(edit rng, 30) }
  rows = truth.rows.backward()
  columns = truth.columns.backward()
  after = Grid.filled_by(columns.size, rows.size, point => {
    if rng.below(100) == 0 { return Meaning('$') }
    (some(x), some(y)) = (columns[point.x], rows[point.y]) else return Meaning('.')
    before.at(grid.Point { x, y })
  })

  maps = Maps { before, after, background: '.' }
  expect maps.cost(align(maps, :any_lines)) <= maps.cost(truth)
}
