# Notes

## Open questions
- SPEC.md gives no file format, so README.md defines one. Do the owner's levels already have another?
- If both people insert lines at the same place, are those the same lines? We assume so. They're laid
  over each other, and tiles that differ are conflicts. Keeping both would mean guessing their order.

## Rules that must always hold
1. If only one person changed anything, the result has exactly that person's tiles.
2. An edit inside a uniquely recognized moved room travels with the room.
3. Two different changes to the same tile are always shown as a conflict.
4. Nobody's change disappears silently: it's in the merged map, or it's marked as a conflict.
5. Every tile keeps its meaning, whatever happened to the symbols.
6. A merge never damages the three files that it reads.
