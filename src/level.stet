// A level, and the text file that holds one. README.md describes the format.

import unicode
import ./grid { Grid, Point }

// What each symbol means. Several symbols may mean the same thing.
pub type Legend = Map<Char, Text>

pub data Level { legend: Legend, map: Grid<Char> }

pub spec fn Level.meaning_at(self, at: Point) -> Text? {
  if @map.contains(at) { @legend.get(@map.cell(at)) } else { none }
}

// Whether every tile means the same in both, however they're drawn.
pub spec fn Level.means_the_same(self, other: Level) -> Bool {
  @map.bounds() == other.map.bounds()
    and every at: Point { @meaning_at(at) == other.meaning_at(at) }
}

pub data FormatError { line: Int, problem: Problem }

pub type Problem =
  | no_legend
  | bad_entry
  | repeated_symbol(Char)
  | no_map
  | empty_map
  | unknown_symbol(Char)
  | uneven_row(width: Int, expected: Int)
  | unresolved_conflicts

pub fn Problem.message(self) -> Text {
  match self {
    :no_legend => "a level has to begin with [legend]"
    :bad_entry => "expected one printable character, = and its meaning, as in '# = wall'"
    :repeated_symbol(symbol) => "'{symbol}' is already in the legend"
    :no_map => "expected [map] after the legend"
    :empty_map => "the map has no rows"
    :unknown_symbol(symbol) => "'{symbol}' isn't in the legend"
    :uneven_row(width, expected) => "this row is {width} wide, but the first is {expected} wide"
    :unresolved_conflicts => "resolve the conflicts, and then delete the [conflicts] section"
  }
}

const legend_heading = "[legend]"
const map_heading = "[map]"
pub const conflicts_heading = "[conflicts]"
pub const no_conflict: Char = '.'

pub fn parse(text: Str) -> Level {
  lines = text.trim_prefix("\u{feff}").lines()
  legend_at = lines.find_where(line => not line.is_blank()) else 0
  if lines.get(legend_at)?.trim_end() != legend_heading {
    fail FormatError { line: legend_at + 1, problem: :no_legend }
  }

  map_at = lines.find_where(line => line.trim_end() == map_heading)
    else fail FormatError { line: lines.size, problem: :no_map }
  legend = parse_legend(lines[legend_at + 1..map_at], legend_at + 2)
  map_end = find_conflicts(lines, map_at)
  for at in map_end + 1..lines.size {
    if lines[at].trim().char_list().any(mark => mark != no_conflict) {
      fail FormatError { line: at + 1, problem: :unresolved_conflicts }
    }
  }

  Level { legend, map: parse_map(lines[map_at + 1..map_end], map_at + 2, legend) }
}

// Returns the index of the [conflicts] heading, or the number of lines if there's none. The empty
// line before it tells it from a row of the map.
fn find_conflicts(lines: [Str], map_at: Int) -> Int {
  for at in map_at + 1..lines.size {
    if lines[at].trim_end() == conflicts_heading and lines[at - 1].is_empty() { return at }
  }

  lines.size
}

fn parse_legend(lines: [Str], first_line: Int) -> Legend {
  var legend = Legend()
  for index, text in lines {
    if text.is_blank() { continue }
    line = first_line + index
    (symbol, meaning) = parse_entry(text) else fail FormatError { line, problem: :bad_entry }
    if legend.has(symbol) { fail FormatError { line, problem: :repeated_symbol(symbol) } }
    legend[symbol] = meaning
  }

  legend
}

// The symbol is the line's first character, even if that's a space or an equals sign.
fn parse_entry(line: Str) -> (Char, Text)? {
  symbol = try line.char_list().first()
  meaning = unicode.trim(try line[symbol.utf8_size()..].trim_start().strip_prefix("="))
  if meaning.is_empty() or not unicode.is_printable(symbol) { return none }
  (symbol, meaning)
}

fn parse_map(lines: [Str], first_line: Int, legend: Legend) -> Grid<Char> {
  last = lines.find_last_where(line => not line.is_empty())
    else fail FormatError { line: first_line - 1, problem: :empty_map }
  rows = lines[..=last].map(line => line.char_list())

  // Editors often strip spaces from the ends of lines, so those are put back if a space is a tile.
  is_padded = legend.has(' ')
  var width = rows[0].size
  for index, row in rows {
    line = first_line + index
    if row.first_where(symbol => not legend.has(symbol)) is some(symbol) {
      fail FormatError { line, problem: :unknown_symbol(symbol) }
    }

    if row.size != width and not is_padded {
      fail FormatError { line, problem: :uneven_row(row.size, width) }
    }

    width = max(width, row.size)
  }

  Grid.filled_by(width, rows.size, point => rows[point.y].get(point.x) else ' ')
}

pub fn Level.to_text(self) -> Text {
  var text = "{legend_heading}\n"
  for symbol, meaning in @legend { text.add("{symbol} = {meaning}\n") }
  text + "\n{map_heading}\n" + draw(@map)
}

pub fn draw(symbols: Grid<Char>) -> Text {
  var text = ""
  for y in 0..symbols.height {
    for symbol in symbols.row(y) { text.push_char(symbol) }
    text.push('\n')
  }

  text
}
