#.......#.......#.......#
.#.....#.#.....#.#.....#.
#.#...#.#.#...#.#.#...#.#
##.#.#.###.#.#.###.#.#.##
###.#.#####.#.#####.#.###
##.#.#.###.#.#.###.#.#.##
#.#...#.#.#...#.#.#...#.#
.#.....#.#.....#.#.....#.
#.......#.......#.......#
.#.....#.#.....#.#.....#.
#.#...#.#.#...#.#.#...#.#
##.#.#.###.#.#.###.#.#.##
###.#.#####.#.#####.#.###
##.#.#.###.#.#.###.#.#.##
#.#...#.#.#...#.#.#...#.#
.#.....#.#.....#.#.....#.
#.......#.......#.......#
