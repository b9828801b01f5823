.#.....#
#.#...#.
##.#.#.#
###.#.##
##.#.#.#
#.#...#.
.#.....#
#.......
