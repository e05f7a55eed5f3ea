// Pairs the lines of an original with those of a copy, in one direction. A line is a row or a
// column.

pub data Pair { before: Int, after: Int }

// Lines that aren't in a pair were deleted or inserted.
pub data Pairing { before_size: Size, after_size: Size, pairs: List<Pair> }
  where every i in 1..pairs.size {
    pairs[i - 1].before < pairs[i].before and pairs[i - 1].after < pairs[i].after
  },
    every i in 0..pairs.size {
      0 <= pairs[i].before < before_size and 0 <= pairs[i].after < after_size
    }

// Pairs each line with the one at the same position.
pub fn in_place(before_size: Size, after_size: Size) -> Pairing {
  claim if before_size == after_size { result.is_identity() }

  pairs = List.filled_by(min(before_size, after_size), at => Pair { before: at, after: at })
  Pairing { before_size, after_size, pairs }
}

// Whether no line was inserted or deleted.
pub spec fn Pairing.is_identity(self) -> Bool {
  @pairs.size == @before_size
    and @after_size == @before_size
    and every at, pair in @pairs { pair.before == at and pair.after == at }
}

pub fn Pairing.unpaired_count(self) -> Int { @before_size + @after_size - 2 * @pairs.size }

// The original's lines that are paired, and the copy's.
pub fn Pairing.lines_before(self) -> List<Int> { @pairs.map(pair => pair.before) }
pub fn Pairing.lines_after(self) -> List<Int> { @pairs.map(pair => pair.after) }

// For each line of the original, where it is in the copy.
pub fn Pairing.forward(self) -> List<Int?> {
  var places: List<Int?> = List.filled(@before_size, none)
  for pair in @pairs { places[pair.before] = pair.after }
  places
}

// For each line of the copy, where it was in the original.
pub fn Pairing.backward(self) -> List<Int?> {
  var places: List<Int?> = List.filled(@after_size, none)
  for pair in @pairs { places[pair.after] = pair.before }
  places
}

// Neighboring lines of one map. `end` is just outside them.
pub data Run { start: Int, end: Int }

pub fn Run.size(self) -> Int { @end - @start }

pub fn Run.moved_to(self, start: Int) -> Run { Run { start, end: start + @size() } }

// The lines that have no place in the other map.
pub fn unpaired_runs(places: [Int?]) -> List<Run> {
  var runs = List<Run>(), start = 0
  for end in 0..=places.size {
    if end < places.size and places[end] is none { continue }
    if end > start { runs.push(Run { start, end }) }
    start = end + 1
  }

  runs
}

// Has a run of new lines start elsewhere in the copy. It may only pass lines that are paired.
pub fn Pairing.with_run_at(self, run: Run, start: Int) -> Pairing {
  pairs = @pairs.map(pair => {
    without = if pair.after >= run.end { pair.after - run.size() } else { pair.after }
    Pair { ..pair, after: if without >= start { without + run.size() } else { without } }
  })

  Pairing { ..self, pairs }
}

// Pairs some of the original's lines as `other` does, with those around them as far as the two
// pairings differ. A line that this one deleted stays as it is.
pub fn Pairing.with_parts_of(self, other: Pairing, lines: Set<Int>) -> Pairing {
  (places, other_places) = (@forward(), other.forward())
  var pairs = List<Pair>(), start = 0, is_taken = false
  for line in 0..=@before_size {
    if line < @before_size and (places[line] is none or places[line] != other_places[line]) {
      if lines.has(line) and places[line] is not none { is_taken = true }
      continue
    }

    for before in start..min(line + 1, @before_size) {
      place = if is_taken { other_places[before] } else { places[before] }
      if place is some(after) { pairs.push(Pair { before, after }) }
    }

    (start, is_taken) = (line + 1, false)
  }

  Pairing { ..self, pairs }
}

type Step = pair | delete | insert

// Returns the pairing with the highest total score. In a tie, lines are inserted or deleted as late
// as possible, so that two people who made the same change are seen to have made it at one place.
//
// `slack` is how far lines may shift beyond what the change of size forces. If it's 0, lines are
// only inserted or only deleted.
pub fn best(before_size: Size, after_size: Size, slack: Size, score: fn(Pair) -> Int) -> Pairing {
  growth = after_size - before_size
  may_insert = slack > 0 or growth > 0
  may_delete = slack > 0 or growth < 0

  // A line's shift is `after - before`. The tables have a slot for each shift that's allowed.
  least_shift = max(min(growth, 0) - slack, -before_size)
  slots = min(max(growth, 0) + slack, after_size) - least_shift + 1
  var steps = List.filled((before_size + 1) * slots, Step.pair)

  // The best score for the lines from `before` and `after` on, or none if they can't be paired.
  var totals: List<Int?> = List.filled(slots, none)
  for before in reverse 0..=before_size {
    next_totals = replace(edit totals, List.filled(slots, none))
    for slot in reverse 0..slots {
      after = before + least_shift + slot
      if after < 0 or after > after_size { continue }
      var total: Int? = if before == before_size and after == after_size { 0 } else { none }
      var step = Step.pair
      if next_totals[slot] is some(rest) { total = rest + score(Pair { before, after }) }
      if may_delete and slot > 0 and is_higher(next_totals[slot - 1], total) {
        (total, step) = (next_totals[slot - 1], :delete)
      }

      if may_insert and slot + 1 < slots and is_higher(totals[slot + 1], total) {
        (total, step) = (totals[slot + 1], :insert)
      }

      totals[slot] = total
      steps[before * slots + slot] = step
    }
  }

  follow(
    before_size,
    after_size,
    at => steps[at.before * slots + at.after - at.before - least_shift],
  )
}

fn is_higher(total: Int?, other: Int?) -> Bool {
  total is some(value) and (other is not some(rival) or value > rival)
}

fn follow(before_size: Size, after_size: Size, step_at: fn(Pair) -> Step) -> Pairing {
  var pairs = List<Pair>(), at = Pair { before: 0, after: 0 }
  while at.before < before_size and at.after < after_size {
    match step_at(at) {
      :pair => {
        pairs.push(at)
        at = Pair { before: at.before + 1, after: at.after + 1 }
      }
      :delete => at.before += 1
      :insert => at.after += 1
    }
  }

  Pairing { before_size, after_size, pairs }
}
