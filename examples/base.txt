[legend]
# = wall
. = floor
+ = door
~ = water

[map]
##############
#............#
#.#####......#
#.#...#...~~.#
#.#...+...~~.#
#.#####......#
#............#
#..##.##.##..#
##############
