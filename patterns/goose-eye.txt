..##..#..##...##..#..##..
.##..###..##.##..###..##.
##..##.##..###..##.##..##
#..##...##..#..##...##..#
..##..#..##...##..#..##..
.##..###..##.##..###..##.
##..##.##..###..##.##..##
.##..###..##.##..###..##.
..##..#..##...##..#..##..
#..##...##..#..##...##..#
##..##.##..###..##.##..##
.##..###..##.##..###..##.
..##..#..##...##..#..##..
.##..###..##.##..###..##.
##..##.##..###..##.##..##
#..##...##..#..##...##..#
..##..#..##...##..#..##..
.##..###..##.##..###..##.
##..##.##..###..##.##..##
