[legend]
# = wall
. = floor
+ = door
~ = lava
$ = treasure
! = water

[map]
#####################
#~~.................#
#...................#
#.............#####.#
#..!..........#$..#.#
#.............#..$+.#
#.............#####.#
#..##.##.##.........#
#####################

[conflicts]
.....................
.....................
.....................
.....................
.....................
.....................
.....................
.....................
.....................
