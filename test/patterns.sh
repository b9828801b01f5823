# Writes the samplers that the other scripts share.

# Writes eight rows of each twill that's named by its first row, and then two of plain weave.
sampler() {
  for twill in "$@"; do
    awk -v row="$twill" 'BEGIN { for (at = 1; at <= 8; at++) print substr(row row, at, 8) }'
  done

  printf '.#.#.#.#\n#.#.#.#.\n'
}

sampler '###..#..' '###.#...' > two_twills.txt
{ printf '##..##..\n#..##..#\n..##..##\n.##..##.\n%.0s' 1 2; cat two_twills.txt; } > three_twills.txt

# Writes four rows of summer and winter for each block.
summer_and_winter() {
  for block in "$@"; do printf '..........##\n%s.#\n##########..\n%s#.\n' "$block" "$block"; done
}

summer_and_winter '##....#.##' '#.##.#....' '.#.#....##' '.##.#.####' '####..###.' '#.##...###' \
  '.##.#.##.#' '.###.##...' '.....#..##' '..#####.##' '..###.....' '#...#..#.#' > blocks.txt
