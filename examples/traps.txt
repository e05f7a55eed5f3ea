[legend]
# = wall
. = floor
+ = door
~ = water
^ = trap

[map]
##############
#............#
#.#####......#
#.#^..#...~~.#
#.#...+...~~.#
#.#####......#
#.......^....#
#..##.##.##..#
##############
