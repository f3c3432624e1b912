import ./samples { row_of }

const hand = row_of("red goat, blue 4, green 7, red A, yellow K, blue duck, green 2")

test "an impossible hand has all 13,700 of its arrangements checked" {
  search = solve(hand, [:measures(:digit_sum, :exactly(10))])
  expect search.solution is none
  expect search.rows_checked == 1 + 7 + 42 + 210 + 840 + 2520 + 5040 + 5040
}

test "the one row that works is found, even if it takes all seven tiles" {
  search = solve(hand, [
    :measures(:length, :at_least(7)),
    :ahead_of(:suit(:digit), :suit(:letter)),
    :ahead_of(:suit(:letter), :suit(:animal)),
    :sorted(:digit),
    :sorted(:letter),
    :sorted(:animal),
  ])
  expect search.solution == row_of("green 2, blue 4, green 7, red A, yellow K, blue duck, red goat")
}

test "a tile can't be used twice" {
  expect solve(hand, [:placed(:first, :vowel), :measures(:count(:vowel), :exactly(2))]).solution
    is none
}
