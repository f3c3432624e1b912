import ./samples { row_of, usual_tiles }

test "an impossible hand has all 13,700 of its arrangements checked" {
  search = solve(usual_tiles, [:measures(:digit_sum, :exactly(10))])
  expect search.solution is none
  expect search.rows_checked == 1 + 7 + 42 + 210 + 840 + 2520 + 5040 + 5040
}

test "the one row that works is found, even if it takes all seven tiles" {
  search = solve(usual_tiles, [
    :measures(:length, :at_least(7)),
    :ahead_of(:suit(:digit), :suit(:letter)),
    :ahead_of(:suit(:letter), :suit(:animal)),
    :sorted(:digit),
    :sorted(:letter),
    :sorted(:animal),
  ])
  expect search.solution == row_of("green 2, blue 4, green 7, red A, yellow K, blue duck, red goat")
}

test "a tile can't be used twice" {
  expect solve(usual_tiles, [
    :placed(:first, :vowel), :measures(:count(:vowel), :exactly(2)),
  ]).solution is none
}
