// Who the user wants to win the conflicts.

import ./grid { Point }
import ./sides { Side }

// One value of --take. `at` is a tile of the merge without --take, or none for all the rest.
pub data Choice { winner: Side, at: Point? = none }

pub Choice is Shown {
  fn text(self) -> Text {
    if @at is some(at) { "{@winner.name}:{at.y + 1},{at.x + 1}" } else { @winner.name }
  }
}

pub Choice is FromText {
  misfit = "must be ours or theirs, or name a row and a column too, as in ours:3,11"

  fn read(text: Str) -> Choice? {
    (name, rest) = text.cut(':')
    winner = try Side.from_name(name)
    place = rest else return Choice { winner }
    (row, column) = place.cut(',')
    Choice { winner, at: Point { x: try read_line(try column), y: try read_line(row) } }
  }
}

// People count rows and columns from 1.
fn read_line(digits: Str) -> Int? {
  number = try Int.of(try digits.parse_digits(10))
  if number >= 1 { number - 1 } else { none }
}

// Why the choices can't be carried out.
pub type Refusal =
  | both_sides
  | no_conflict(Choice)
  | emptied(Choice)        // it names a 0
  | unclear_move(Choice)   // it would have one given up
  | contradiction(Choice)  // it gives up what another choice keeps

// The side that wins the conflicts that aren't named, if any does.
pub fn winner_of_rest(choices: [Choice]) -> Side? {
  plain = choices.filter(choice => choice.at is none)
  winner = try plain.first()?.winner
  if plain.any(choice => choice.winner != winner) { fail Refusal.both_sides }
  winner
}
