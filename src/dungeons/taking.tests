// Dungeons whose conflicts are settled with --take.
import random
import ../blocks { Block }
import ../changes { Label }
import ../choices { Choice, Refusal }
import ../grid { Grid, Point, Rect }
import ../helpers { level_of }
import ../merge
import ../settling { Settled }
import ../sides { Side }
import ./generator { Dungeon, new_dungeon, styles }
import ./pictures { extent_of }
import ./wild_edits { our_items, their_items, wild_edit, wild_seeds }

fn place_of(map: Grid<Char>, symbol: Char) -> Point {
  extent_of(map, symbol)?.corner() else panic("it was drawn")
}

// Whether a tile of the loser's copy could be part of one of these changes.
fn is_named(at: Point, losses: [Label]) -> Bool {
  losses.any(loss => match loss {
    :inserted(lines) => lines.run.start <= lines.direction.pick(at.x, at.y) < lines.run.end
    :tiles(1, first) => at == first

    // A patch is joined across new lines, and a wild edit has at most two in each direction.
    :tiles(count, first) => Rect.square(first, 1).widened(count - 1 + 2).contains(at)

    // An edit that went back with its room can join a patch there, which either may be named by.
    :moved(block) => losses.any(other => {
      other is :tiles(count, first)
        and count > 1
        and [at, first].any(end => block.target().contains(end))
    })
    :deleted(_) => false
  })
}

// Whether the search found a move that it couldn't follow.
fn has_unclear_move(merged: merge.Merged, side: Side) -> Bool {
  merged.recognized?.of(side).moves.unclear.is_empty() == false
}

test "whatever both do, the winner has all of their items, and the loser's are there or are named" {
  set_time_limit(120s)
  var rng = random.new(each(wild_seeds + [130, 763]))  // These two doubled an item of the winner's.
  dungeon = new_dungeon(edit rng, styles[rng.below(styles.size)])
  ours = wild_edit(dungeon, edit rng, our_items)
  theirs = wild_edit(dungeon, edit rng, their_items)
  settled = settling.settle(level_of(dungeon.picture()), ours.level, theirs.level, [
    Choice { winner: :ours },
  ])
  merged = settled.merged
  expect settled.losses.all(loss => loss.side is :theirs)
  expect merged.conflicts.is_empty() or has_unclear_move(merged, :theirs)
  for item in our_items.chars {
    copies = merged.level.map.values().count(symbol => symbol == item)
    expect copies == 1 or merged.conflicts.any(conflict => conflict.ours.has("{item}"))
  }

  losses = settled.losses.map(loss => loss.label)
  conflicts = merge.merge(level_of(dungeon.picture()), ours.level, theirs.level).conflicts
  for item in their_items.chars {
    copies = merged.level.map.values().count(symbol => symbol == item)
    if copies == 1 or merged.conflicts.any(conflict => conflict.theirs.has("{item}")) { continue }
    at = place_of(theirs.level.map, item)
    expect (item, copies, is_named(at, losses)) == (item, 0, true)

    // It was in a conflict, unless it was part of more, or a room or lines went back or away.
    expect conflicts.any(conflict => conflict.theirs.has("{item}"))
      or losses.any(loss => loss is not :tiles(count, _) or (count > 1 and is_named(at, [loss])))
  }
}

test "named choices are refused for a reason, or leave each item there, in conflict or named" {
  set_time_limit(120s)
  var rng = random.new(each(0..100))
  dungeon = new_dungeon(edit rng, styles[rng.below(styles.size)])
  base = level_of(dungeon.picture())
  copies = [our_items, their_items].map(items => wild_edit(dungeon, edit rng, items).level)
  conflicts = merge.merge(base, copies[0], copies[1]).conflicts
  if conflicts.is_empty() { return }
  var wanted = List.filled_by(1 + rng.below(2), _ => {
    Choice { winner: Side.all[rng.below(2)], at: conflicts[rng.below(conflicts.size)].at }
  })

  if rng.below(2) == 0 { wanted.push(Choice { winner: Side.all[rng.below(2)] }) }
  settled = settling.settle(base, copies[0], copies[1], wanted) catch Refusal(refusal) {
    expect match refusal {
      :contradiction(_) => wanted[0].winner != wanted[1].winner and wanted[1].at is not none
      :unclear_move(choice) =>
        has_unclear_move(merge.merge(base, copies[0], copies[1]), choice.winner.other())
      :both_sides | :no_conflict(_) | :emptied(_) => false
    }

    return
  }

  for index, side in Side.all {
    losses = settled.losses.filter(loss => loss.side == side).map(loss => loss.label)
    expect losses.is_empty() or wanted.any(choice => choice.winner != side)
    for item in [our_items, their_items][index].chars {
      expect settled.merged.level.map.values().has(item)
        or settled.merged.conflicts.any(conflict => (conflict.ours + conflict.theirs).has("{item}"))
        or is_named(place_of(copies[index].map, item), losses)
    }
  }
}

// A model of which rooms the loser has to take back: those that the winner moved elsewhere, those
// that land on a room that the winner moved, and those that land where a room goes back to.
fn lost_moves(base: Dungeon, winner: Dungeon, loser: Dungeon) -> Set<Int> {
  all = List.filled_by(base.rooms.size, index => index)
  won = all.filter(index => winner.rooms[index].place != base.rooms[index].place)
  var lost = Set<Int>()
  for _ in all {
    for index, room in loser.rooms {
      if room.place == base.rooms[index].place or room.place == winner.rooms[index].place {
        continue
      }

      if won.any(other => other == index or winner.rooms[other].place.overlaps(room.place))
          or lost.any(other => base.rooms[other].place.overlaps(room.place)) {
        lost.add(index)
      }
    }
  }

  lost
}

fn moves_between(base: Dungeon, edited: Dungeon) -> Set<Block> {
  var moves = Set<Block>()
  for index, room in base.rooms {
    offset = edited.rooms[index].place.corner().minus(room.place.corner())
    if offset != Point { x: 0, y: 0 } { moves.add(Block { source: room.place, offset }) }
  }

  moves
}

// In the last one, a move that's given up had hidden a chance likeness.
const moving_seeds = List.filled_by(100, seed => seed) + [285]

test "if both move rooms and add treasure, the loser gives up just the moves that are in the way" {
  set_time_limit(120s)
  var rng = random.new(each(moving_seeds))
  var base = new_dungeon(edit rng, styles[rng.below(styles.size)])
  for index, edit room in base.rooms { room.paint_walls(u8('1' + index)) }
  var winner = copy base, loser = copy base, expected = copy base
  for _ in 0..3 {
    winner.move_a_room(edit rng)
    loser.move_a_room(edit rng)
  }

  lost = lost_moves(base, winner, loser)
  for index, edit room in expected.rooms {
    is_winners = lost.has(index) or winner.rooms[index].place != room.place
    room.place = if is_winners { winner.rooms[index].place } else { loser.rooms[index].place }
    room.items[Point { x: 1, y: 1 }] = '$'
    winner.rooms[index].items[Point { x: 1, y: 1 }] = '$'
    room.items[Point { x: 2, y: 1 }] = '^'
    loser.rooms[index].items[Point { x: 2, y: 1 }] = '^'
  }

  levels = [base, winner, loser].map(dungeon => level_of(dungeon.picture()))
  Settled { merged, losses } =
    settling.settle(levels[0], levels[1], levels[2], [Choice { winner: :ours }])

  // The model only applies if the search found what each person did.
  found = merged.recognized else panic("both changed something")
  for (explanation, dungeon) in [(found.ours, winner), (found.theirs, loser)] {
    if Set.of(explanation.moves.recognized) != moves_between(base, dungeon) { return }
  }

  expect merged.conflicts == []
  expect merged.level.map == level_of(expected.picture()).map
  moves = moves_between(base, loser).keys()
  given_up = moves.filter(move => lost.any(index => base.rooms[index].place == move.source))
  expect Set.of(losses.map(loss => loss.label)) == Set.of(given_up.map(move => Label.moved(move)))
}
