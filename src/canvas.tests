// Reads pairs such as "00 21", each of which is a line of the original and a line of the copy.
fn pairing_of(before_size: Size, after_size: Size, pairs: Str) -> Pairing {
  Pairing {
    before_size,
    after_size,
    pairs: pairs.words().map(pair => Pair { before: pair[0] - '0', after: pair[1] - '0' }),
  }
}

// Shows each line's index in the original, in ours and in theirs, with - where it has none.
fn describe(axis: Axis) -> Text {
  axis.lines
    .map(
      line => [line.base, line.ours, line.theirs].map(at => at.map(n => "{n}") else "-").join("")
    )
    .join(" ")
}

test "new lines at one place are laid over each other, before any that were deleted there" {
  expect describe(Axis(pairing_of(3, 4, "00 23"), pairing_of(3, 5, "00 12 23")))
    == "000 -11 -2- 1-2 233 --4"
}

test "copies that share no line with the original are laid over each other" {
  expect describe(Axis(pairing_of(1, 2, ""), pairing_of(1, 1, ""))) == "-00 -1- 0--"
}
