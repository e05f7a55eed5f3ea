// Who the user wants to win the conflicts.

import ./canvas { Side }

// One value of --take.
pub data Choice { winner: Side }

pub Choice is Shown {
  fn text(self) -> Text { @winner.name }
}

pub Choice is FromText {
  misfit = "must be ours or theirs"

  fn read(text: Str) -> Choice? { Choice { winner: try Side.from_name(text) } }
}

// Why the choices can't be carried out.
pub type Refusal = both_sides

// The side that wins all the conflicts, if any does.
pub fn winner_of_rest(choices: [Choice]) -> Side? {
  winner = try choices.first()?.winner
  if choices.any(choice => choice.winner != winner) { fail Refusal.both_sides }
  winner
}
