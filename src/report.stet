// Puts a merge into words and pictures. People count rows and columns from 1.

import ./canvas { Direction }
import ./changes { Label, Lines }
import ./choices { Refusal }
import ./explain { Explanation }
import ./grid { Grid, Point }
import ./level
import ./merge { Conflict, Merged }
import ./pairing { Pairing }
import ./settling { Settled }
import ./sides { Side }

// A grid that marks the merged level's conflicts, and a line about each of them.
pub fn conflicts_section(merged: Merged) -> Text {
  var text = "{level.conflicts_heading}\n{level.draw(conflict_grid(merged))}"
  if not merged.conflicts.is_empty() { text.push('\n') }
  for conflict in merged.conflicts {
    text.add("{conflict.reason.mark} at {position(conflict.at)}: {conflict.reason.description}")
    text.add(" (ours: {listed(conflict.ours)}, theirs: {listed(conflict.theirs)})\n")
  }

  text
}

fn listed(meanings: [Text]) -> Text {
  if meanings.is_empty() { "no tile" } else { meanings.join(" and ") }
}

pub fn conflict_grid(merged: Merged) -> Grid<Char> {
  // It's the size of the map, and has a mark just where there's a conflict.
  claim result.bounds() == merged.level.map.bounds() and marks_just(result, merged.conflicts)

  var marks = merged.level.map.map(_ => level.no_conflict)
  for conflict in merged.conflicts { marks.set(conflict.at, conflict.reason.mark) }

  marks
}

spec fn marks_just(marks: Grid<Char>, conflicts: [Conflict]) -> Bool {
  every at: Point {
    if marks.contains(at) {
      (marks.cell(at) != '.') == any conflict in conflicts { conflict.at == at }
    }
  }
}

// Says what the merge recognized and decided, so that a person can check it.
pub fn summary(settled: Settled) -> List<Text> {
  Settled { merged, losses } = settled
  var lines = List<Text>()
  if merged.recognized is some(found) {
    for side in Side.all {
      for change in recognized(found.of(side)) { lines.push("{side.name}: {change}") }
    }
  }

  for change in merged.reassignments {
    lines.push("legend: {change.meaning} is now '{change.given}', since '{change.wanted}' is taken")
  }

  for loss in losses {
    lines.push("{loss.side.name} gave up: {describe(loss.label)}")
  }

  count = merged.conflicts.size
  lines.push(if count == 0 { "no conflicts" } else { count.with_noun("conflict", "conflicts") })
  lines
}

pub fn refusal(reason: Refusal) -> Text {
  match reason {
    :both_sides => "--take ours and --take theirs can't both be given"
    :no_conflict(choice) => "--take {choice}: there's no conflict at that tile"
    :emptied(choice) => "--take {choice}: nobody can win a 0"
    :unclear_move(choice) => "--take {choice}: an unclear move can't be given up"
    :contradiction(choice) => "--take {choice}: that gives up what another --take keeps"
  }
}

fn describe(label: Label) -> Text {
  match label {
    :deleted(lines) => "deleted {name_lines(lines)}"
    :inserted(lines) => "inserted {name_lines(lines)}"
    :moved(block) => {
      size = "{block.source.width()}x{block.source.height()}"
      "moved a {size} block from {position(block.source.corner())} to {position(block.target().corner())}"
    }
    :tiles(count, first) => "changed {count.with_noun("tile", "tiles")} from {position(first)}"
  }
}

// Deleted lines and a move's start are numbered as in the original, and the rest as in the copy.
fn recognized(explanation: Explanation) -> List<Text> {
  Explanation { alignment, moves } = explanation
  moved = moves.recognized.map(block => describe(:moved(block)))
  line_changes(alignment.rows, :rows) + line_changes(alignment.columns, :columns) + moved
}

fn line_changes(lines: Pairing, direction: Direction) -> List<Text> {
  pairing.unpaired_runs(lines.forward()).map(run => describe(:deleted(Lines { direction, run })))
    + pairing.unpaired_runs(lines.backward())
      .map(run => describe(:inserted(Lines { direction, run })))
}

// As in "row 3" or "rows 5-8".
fn name_lines(lines: Lines) -> Text {
  Lines { direction, run } = lines
  noun = if direction is :rows { "row" } else { "column" }
  if run.size() == 1 { "{noun} {run.end}" } else { "{noun}s {run.start + 1}-{run.end}" }
}

fn position(point: Point) -> Text { "row {point.y + 1}, column {point.x + 1}" }
