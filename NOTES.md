# Notes

There are no open questions. README.md says what filler, a patch, a gap and joined tiles are.

## Rules that must always hold
The code's comments refer to these by number.

**Each person's changes**
1. If only one person changed anything, the result has exactly that person's tiles.
2. An edit inside a uniquely recognized moved room travels with the room, even where a line through that
   room is marked. If a whole room moved unchanged, to one clear place, an edit inside it travels or is marked.
3. Two different changes to the same tile are always shown as a conflict, until one is given up. That's
   so even if either person also enlarged the map.
4. Nobody's change disappears silently: it's in the merged map, it's marked as a conflict, or it was
   given up. So a recognized moved room is never erased without a conflict.
5. A change that both people made is made once.
6. Every tile keeps its meaning, whatever happened to the symbols.

**Shapes**

7. In a clean merge, a recognized moved room has the size that its mover gave it, unless the other
   person resized that room.
8. In a clean merge, each patch travels whole or stays whole. Marking a torn patch never changes a tile or
   hides another conflict.
9. In a clean merge, no new line leaves a gap between joined tiles.

**Taking a side, and the files**

10. Taking one side never loses a change of that side's. Every change that's given up is named on standard
    error, and was in a conflict or went with one that was.
11. A merge never damages the three files that it reads.
12. After a merge with `--conflicts`, the level, a blank line and that file are together exactly the result
    that the merge gives without it.

## Other rules that a user would notice

### Legends
- Meanings are compared as exact text, apart from spaces at their ends. Redefining a symbol changes
  every tile that's drawn with it.
- If both give one symbol different meanings, ours keeps it, and theirs gets the lowest unused
  character. If both choose different symbols for one meaning, ours is used.
- A legend entry that either person removed is gone, unless the merged map still needs its meaning.

### Where new and deleted lines are
- A line that's redrawn is an edit, and not a deletion and an insertion.
- A line that's inserted or deleted among identical lines is taken to be the last of them. If they differ
  only in what that person drew or erased, such as an item on open ground, it's taken to be where that is,
  which shifts the other's items on that ground. There are three exceptions:
  - It's the last if that gives the two people the same lines, or more changes in common. The tiles of a
    move that only one of them made don't count.
  - If both changed as many lines, and one's could be where the other's are with at most one more changed
    tile, they're there, unless they go on with different terrain.
  - New lines are last if both people then drew on one tile, and their other place would shift that tile.
    That goes only for the lines that would hide the clash, and not for the rest of that person's new lines.
    A move isn't drawing, though an edit of the moved room is.
- A line of 3 or more tiles that's all new, from edge to edge, stays where it is.
- A run of new lines slides away from a `G` or an `S` only among lines that are identical in its author's
  copy. Columns slide before rows, from the left and the top. A run that's laid over the other's new lines
  stays, and one that slides to where the other inserted lines is laid over them. A run that lengthens the
  other's moved room never slides out of that room's old place.
- The search does bounded work, so lines may shift only so far beyond the change of size (50 lines at a
  million tiles, and never under 16).

### What's on those lines
- A tile on a new line is filler if it's in a straight, unbroken run of equal tiles that crosses two
  lines that all three maps have. Any other keeps a line that the other person deleted, with a `D`.
- A deleted line that's kept for a conflict is drawn from end to end, so it can show part of a room
  that has moved away. Only the conflict itself is marked.
- Where one's new row crosses the other's new column, the tile continues the terrain around it. Inside a
  moved room it's filled in the same way, but is marked `S`.
- A gap is judged by the tile that the merged map has there.

### What counts as a move
- A move is of a rectangle, at least 2 by 2, which accounts for at least 3 changed tiles at each end.
  It may have a few edits. A copied room isn't a move. A resized one, or one amid a redrawn area, is at
  most an unclear move. Hundreds of featureless rooms that all moved may be seen as plain edits.
- If a whole room, with its outline and contents, has left its place and stands unchanged at exactly one
  other, that's its move, before any reading as parts of rooms or as edits. A twin that stayed put doesn't
  count as a place.
- Two rooms of the same shape that trade contents have traded places. Carrying three tiles between twin rooms
  is such a trade, but carrying two isn't. Where rooms of two sizes take each other's places, changes right
  around them count toward the three.
- A move takes no bare ground along its edges. Rooms that went the same way, with at most two lines of
  ground between them, can be one move, with the ground in their rectangle.
- Two pieces that went the same way, span the same rows or columns, and are open toward each other are one
  move, with the ground between them, however wide it is. That's not so if much stayed put between them.
  A side is open if its opening is over 2 tiles wide, or is most of the side between its corners. So rooms
  aren't open toward each other if only their doorways face.
- Any edit of a room whose move is unclear is `?`, even taking something out of it, inserting a plain
  line through it or moving it elsewhere. If both moved it to the same place, it's in no doubt.

### What happens to a moved room
- At its old place, the filler is the tile that its mover mostly left there, if such a tile also shares a
  side with that place in the original. Otherwise it's the commonest tile that does. Anything else there,
  such as a pond, is its author's change, and is in a patch.
- An erased room is drawn as its mover has it, and each of its tiles that isn't the filler is `D`, unless it
  has another conflict. The erasure is no edit inside the room, but erasing only part of a room is, and
  travels. If the mover left no filler, but a pond or another room, clearing the room to bare ground still
  erases it.
- A line that's inserted or deleted through both ends of a move, at the same place, resizes the room.
  Two different new lines, one through each end and equally far into the room, count as one.
- A new line through only a room's new place is `S` from wall to wall, whatever lines the room stands
  on. A tile there that has a conflict of its own, other than `+`, keeps that mark. The `S` doesn't keep a
  deleted line.
- A new line through only a room's old place is `S` there. If the mover deleted that place, it's kept to
  show the mark.
- Moving something small within, into or out of the other's moved room is an edit of that room. If it
  ends up outside, the other's new line through it is `S`, and their deleted line is kept, with a `D`.
  Otherwise it stays there unmarked, even if it was a piece of the room's wall. But if the other person
  changed that thing, moved it by itself or took it to the same place, it's a move like any other, and so
  can be `C` or `M`.

### Patches
- A patch's tiles are joined as they lie in the original, whatever lines were inserted or deleted. The
  tiles of a line that a person deleted are in no patch of theirs.
- A tile that kept its symbol, which now means something else, is in no patch, unless its author gave
  more of that symbol's tiles another symbol, to keep their meaning, than they left with it.
- A patch that lies across two moved rooms is torn, even if both went the same way.

### What's given up with `--take`
- An edit inside a moved room is given up alone if the winner deleted its line at both ends.
- At a `?` on the loser's new line, the whole run is given up, unless the mover has a tile there too.
- A mover who loses at a `T` gives up every move that takes some of that patch along.
- Both ends of an unclear move are patches too, but neither can be given up, and nor can new lines that
  such a move stands on. A patch that holds both ends can. An `X` at its new place can be won by either
  side, but one at its old place only by its mover.
- Giving up one tile of a patch, or of new lines, that won at a named tile counts as giving up that change.
  An edit inside a moved room isn't part of the move, and nothing wins at a `+`.
- Everything is named by its place in the copy that was read. A tile that goes with a larger change at the same
  time is named only as part of that. Tiles that are given up alone, at the same time, are counted together
  if they're joined.

### The map after `--take`
- The copies aren't searched again, so the other changes stay as they were recognized, but new lines slide
  afresh.
- The original's tiles come back with the meaning that the loser redefined their symbol to. If the symbol
  was only reused, they have the old one.
- Where a tile that's given up is on the old place of a room that the loser still moved or erased, it gets
  that room's filler. So do the lines that come back there.
- Where a line that comes back crosses the loser's own new line, the tile continues the terrain, unmarked.
  So does a tile that's given up alone on a new line, which then counts as filler.
- If deleted lines come back through a room that their deleter moved there, the move isn't given up. The
  room stays whole, with its top left corner where it was.
- A `+` that's settled keeps the tile that it had then, for as long as both of its lines are there.

### Outputs
- A stream, such as a terminal or /dev/null, may take both the conflicts and the level, in that order.
- If `-o` and `--conflicts` turn out to be one new file only once it's made, as through a link to a missing
  file, the refusal leaves the conflicts in it.
