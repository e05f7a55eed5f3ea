// Puts a merge into words and pictures. People count rows and columns from 1.

import ./grid { Grid, Point }
import ./level
import ./merge { Merged }

// The merged level, a grid that marks its conflicts, and a line about each of them.
pub fn merged_file(merged: Merged) -> Text {
  var text = merged.level.to_text()
  text.add("\n{level.conflicts_heading}\n{level.draw(conflict_grid(merged))}")
  if not merged.conflicts.is_empty() { text.push('\n') }
  for conflict in merged.conflicts {
    text.add("{conflict.reason.mark} at {position(conflict.at)}: {conflict.reason.description}")
    text.add(" (ours: {conflict.ours else "no tile"}, theirs: {conflict.theirs else "no tile"})\n")
  }

  text
}

pub fn conflict_grid(merged: Merged) -> Grid<Char> {
  var marks = merged.level.map.map(_ => level.no_conflict)
  for conflict in merged.conflicts { marks.set(conflict.at, conflict.reason.mark) }
  marks
}

// Says what the merge recognized and decided, so that a person can check it.
pub fn summary(merged: Merged) -> List<Text> {
  var lines = List<Text>()
  for change in merged.reassignments {
    lines.push("legend: {change.meaning} is now '{change.given}', since '{change.wanted}' is taken")
  }

  count = merged.conflicts.size
  lines.push(if count == 0 { "no conflicts" } else { count.with_noun("conflict", "conflicts") })
  lines
}

fn position(point: Point) -> Text { "row {point.y + 1}, column {point.x + 1}" }
