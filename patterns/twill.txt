#..##..#
..##..##
.##..##.
##..##..
