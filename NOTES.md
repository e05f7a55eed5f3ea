# Notes

## Open questions
- If both drew on one tile, are all of a person's new lines last, or only those that would hide it? We assume
  only those, since the rest are where the two drew on different tiles.
- Are two rooms "open toward each other" if only their doorways face? We assume not. A side is open if its gap
  is over 2 tiles wide, or is most of the side between its corners.

## Rules that must always hold
1. If only one person changed anything, the result has exactly that person's tiles.
2. An edit inside a uniquely recognized moved room travels with the room.
3. Two different changes to the same tile are always shown as a conflict, until one is given up. That's
   so even if either person also enlarged the map.
4. Nobody's change disappears silently: it's in the merged map, it's marked as a conflict, or it was
   given up.
5. Every tile keeps its meaning, whatever happened to the symbols.
6. A merge never damages the three files that it reads.
7. In a clean merge, a recognized moved room has the size that its mover gave it, unless the other
   person resized that room.
8. Marking a line that runs through a moved room never loses an edit that travels with the room.
9. In a clean merge, each patch travels whole or stays whole. README.md says what a patch is.
10. Marking a torn patch never changes a tile or hides another conflict.
11. A recognized moved room is never erased without a conflict.
12. In a clean merge, no new line leaves a gap between joined tiles. README.md says what those are.
13. Taking one side never loses a change of that side's.
14. Every change that's given up is named on standard error, and was in a conflict or went with one
    that was.
15. After a merge with `--conflicts`, the level, a blank line and that file are together exactly the result
    that the merge gives without it.
16. A change that both people made is made once.
17. An edit inside a whole room that moved unchanged, to one clear place, travels with it or is marked.

## Other rules that a user would notice
- Meanings are compared as exact text, apart from spaces at their ends. Redefining a symbol changes
  every tile that's drawn with it.
- If both give one symbol different meanings, ours keeps it, and theirs gets the lowest unused
  character. If both choose different symbols for one meaning, ours is used.
- A legend entry that either person removed is gone, unless the merged map still needs its meaning.
- A line that's inserted or deleted among identical lines is taken to be the last of them. If they differ
  only in what that person drew or erased, it's taken to be where that is, unless taking the last gives
  the two people the same lines, or more changes in common. The tiles of a move that only one of them
  made don't count. If both changed as many lines, and one's could be where the other's are with at most
  one more changed tile, they're there, unless they go on with different terrain. A line of 3 or more tiles
  that's all new, from edge to edge, stays where it is.
- If a run of new lines causes a `G` or an `S`, and could stand elsewhere among lines that are identical
  in its author's copy, it takes the last place at which it causes neither. If there's none, or if it's
  laid over the other's new lines, it stays. Columns are placed before rows, from the left and the top.
  A run that lengthens the other's moved room never slides out of that room's old place. One that slides
  to where the other person inserted lines is laid over them.
- An item that's dropped on open ground is taken to be on its author's new line, if it can be. That
  shifts the other's items on that ground. But new lines are last if both people then drew on one tile,
  and their other place would shift that tile. A move isn't drawing, though an edit of the moved room is.
- Lines that both people insert at one place are laid over each other, and tiles that differ are
  conflicts.
- A deleted line that's kept for a conflict is drawn from end to end, so it can show part of a room
  that has moved away. Only the conflict itself is marked.
- A line that's redrawn is an edit, and not a deletion and an insertion.
- A new line keeps the tiles that its author drew, even where it's marked `G`. A gap is judged by the
  tile that the merged map has there. A change that travels with a room is joined to no tile.
- A tile on a new line is filler if it's in a straight, unbroken run of equal tiles that crosses two
  lines that all three maps have. Any other keeps a line that the other person deleted, with a `D`.
- At a moved room's old place, the filler is the tile that its mover mostly left there, if such a tile
  also shares a side with that place in the original. Otherwise it's the commonest tile that does.
  Anything else there, such as a pond, is its author's change.
- Where one's new row crosses the other's new column, the tile continues the terrain around it. It
  never copies a lone item. Inside a moved room it's filled in the same way, but is marked `S`.
- A move is of a rectangle, at least 2 by 2, which accounts for at least 3 changed tiles at each end.
  It may have a few edits. A copied room isn't a move. A resized one, or one amid a redrawn area, is at
  most an unclear move. Rotating or mirroring a room isn't recognized.
- If a whole room, with its outline and contents, has left its place and stands unchanged at exactly one
  other, that's its move, before any reading as parts of rooms or as edits. A twin that stayed put doesn't
  count as a place. The other terms for a move stay, so carrying two tiles between twin rooms is no trade,
  but carrying three is. Where rooms of two sizes take each other's places, changes right around them
  count too.
- A move takes no bare ground along its edges. Rooms that went the same way, with at most two lines of
  ground between them, can be one move, with the ground in their rectangle.
- Two pieces that went the same way, span the same rows or columns, and are open toward each other are one
  move, with the ground between them, however wide it is. That's not so if much stayed put between them.
- Any edit of a room whose move is unclear is `?`, even taking something out of it, inserting a plain
  line through it or moving it elsewhere. If both moved it to the same place, it's in no doubt.
- Two rooms of the same shape that trade contents count as having traded places.
- Moving something small within, into or out of the other's moved room is an edit of that room. If it
  ends up outside, the other's new line through it is `S`, and their deleted line is kept, with a `D`.
  Otherwise it stays there unmarked, even if it was a piece of the room's wall. If it ends up across the
  room's edge, the tiles that it changes there are `T`. But if the other person changed that thing, moved
  it by itself or took it to the same place, it's a move like any other, and so can be `C` or `M`.
- A moved room is erased if the other person didn't move it, and drew its mover's filler over all of its
  old place, apart from lines that they deleted. It's drawn as its mover has it, and each of its tiles
  that isn't that filler is `D`, unless it has another conflict. The erasure is no edit inside the room,
  and is in no patch. Erasing only part of a room travels. If the mover left no filler, but a pond or
  another room, clearing the room to bare ground still erases it.
- A line that's inserted or deleted through both ends of a move, at the same place, resizes the room.
  Two different new lines, one through each end and equally far into the room, count as one.
- A new line through only a room's new place is `S` from wall to wall, whatever lines the room stands
  on. A tile there that has a conflict of its own, other than `+`, keeps that mark. The `S` doesn't
  change what's drawn, and doesn't keep a deleted line.
- A new line through only a room's old place is `S` there. If the mover deleted that place, it's kept to
  show the mark.
- A patch's tiles are joined as they lie in the original, whatever lines were inserted or deleted. The
  tiles of a line that a person deleted are in no patch of theirs.
- What a person draws on the old place of their own moved room is in a patch, apart from the filler.
- A tile that kept its symbol, which now means something else, is in no patch, unless its author gave
  more of that symbol's tiles another symbol, to keep their meaning, than they left with it.
- A patch that lies across two moved rooms is torn, even if both went the same way.
- The searches do bounded work, so on huge maps they can miss things. Lines may shift only so far
  beyond the change of size (50 lines at a million tiles, and never under 16). Hundreds of featureless
  rooms that all moved may be seen as plain edits.
- The copies aren't searched again after changes are given up, so the other changes stay as they were
  recognized, but new lines slide afresh. Everything is numbered as in the copy that was read.
- Where a tile that's given up is on the old place of a room that the loser still moved or erased, it gets
  that room's filler. So do the lines that come back there.
- Where a line that comes back crosses the loser's own new line, the tile continues the terrain, unmarked.
  So does a tile that's given up alone on a new line, which then counts as filler.
- An edit inside a moved room is given up alone if the winner deleted its line at both ends. Tiles that are
  given up alone, at the same time, are counted together if they're joined.
- At a `?` on the loser's new line, the whole run is given up, unless the mover has a tile there too.
- A mover who loses at a `T` gives up every move that takes some of that patch along.
- A tile that goes with a larger change at the same time is named only as part of that.
- A `+` that's settled keeps the tile that it had then, for as long as both of its lines are there.
- Both ends of an unclear move are patches too, but neither can be given up, and nor can new lines that
  such a move stands on. A patch that holds both ends can. An `X` at its new place can be won by either
  side, but one at its old place only by its mover.
- If deleted lines come back through a room that their deleter moved there, the move isn't given up. The
  room stays whole, with its top left corner where it was.
- The original's tiles come back with the meaning that the loser redefined their symbol to. If the symbol
  was only reused, they have the old one.
- Giving up one tile of a patch, or of new lines, that won at a named tile counts as giving up that change.
  An edit inside a moved room isn't part of the move, and nothing wins at a `+`.
- A stream, such as a terminal or /dev/null, may take both the conflicts and the level, in that order.
- If `-o` and `--conflicts` turn out to be one new file only once it's made, as through a link to a missing
  file, the refusal leaves the conflicts in it.
