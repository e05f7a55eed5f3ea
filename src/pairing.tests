// Shows which letters of `after` were paired with one of `before`, with a + for each that wasn't.
fn paired_letters(before: Str, after: Str, slack: Size) -> Text {
  found = best(before.size, after.size, slack, pair => {
    if before[pair.before] == after[pair.after] { 10 } else { 1 }
  })

  found.backward().map(at => if at is some(index) { "{Char(before[index])}" } else { "+" }).join("")
}

expect paired_letters("abc", "axbc", 0) == "a+bc"
expect paired_letters("abc", "ac", 0) == "ac"
expect paired_letters("abc", "axc", 9) == "abc"

test "a line is inserted at the end of a run of lines like it" {
  expect paired_letters("#..#", "#....#", each(0, 9)) == "#..++#"
}

test "insertions and deletions are only mixed if there's slack" {
  expect paired_letters("abcd", "bcdx", 0) == "abcd"
  expect paired_letters("abcd", "bcdx", 1) == "bcd+"
}

type Count = Int where 0 <= it <= 5

// The highest total of all pairings, found by trying them.
fn highest_total(scores: [u8], before: Int, after: Int) -> Int {
  if before == 0 or after == 0 { return 0 }
  paired = highest_total(scores, before - 1, after - 1) + scores[(before - 1) * 5 + after - 1]
  max(
    paired,
    max(highest_total(scores, before - 1, after), highest_total(scores, before, after - 1)),
  )
}

test "with enough slack, no pairing scores higher" (before: Count, after: Count, scores: [u8; 25]) {
  found = best(before, after, 5, pair => scores[pair.before * 5 + pair.after])
  expect found.pairs.sum(pair => Int(scores[pair.before * 5 + pair.after]))
    == highest_total(scores, before, after)
}

test "with no slack, the shorter side is all paired" (
  before: Count,
  after: Count,
  scores: [i8; 25],
) {
  found = best(before, after, 0, pair => scores[pair.before * 5 + pair.after])
  expect found.pairs.size == min(before, after)
}
