[legend]
# = wall
. = floor
+ = door
~ = lava
$ = treasure

[map]
##############
#~~..........#
#.#####......#
#.#$..#......#
#.#..$+......#
#.#####......#
#............#
#..##.##.##..#
##############
