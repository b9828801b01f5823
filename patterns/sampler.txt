.#.#.#.#.#.#.#.#.#.#.#.#.
#.#.#.#.#.#.#.#.#.#.#.#.#
#.###.#.###.#.###.#.###.#
.#####.#####.#####.#####.
###.#####.#####.#####.###
...#.....#.....#.....#...
..#.#...#.#...#.#...#.#..
.#...#.#...#.#...#.#...#.
#.....#.....#.....#.....#
.#.#.#.#.#.#.#.#.#.#.#.#.
#.#.#.#.#.#.#.#.#.#.#.#.#
##...###...###...###...##
.##.##.##.##.##.##.##.##.
..###...###...###...###..
#..#..#..#..#..#..#..#..#
..###...###...###...###..
.##.##.##.##.##.##.##.##.
##...###...###...###...##
.#.#.#.#.#.#.#.#.#.#.#.#.
#.#.#.#.#.#.#.#.#.#.#.#.#
