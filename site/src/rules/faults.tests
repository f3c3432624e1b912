import ./samples { row_of }

fn check(requirement: Requirement, row: Str) -> Fault? { find_fault(requirement, row_of(row)) }

test "a goat may not touch an even digit on either side, and zero is even" {
  rule = Requirement.apart(:species(:goat), :even)
  expect check(rule, "red A, red goat, blue 4") == :clash(1, 2)
  expect check(rule, "blue 0, red goat") == :clash(0, 1)
  expect check(rule, "red goat, blue 3, blue 4") is none
  expect check(rule, "red cat, blue 4") is none
}

test "each measure reports what it counted" {
  row = "red goat, blue 4, red spider, green 9, blue K, red fish"
  expect check(:measures(:length, :at_least(7)), row) == :measured(6)
  expect check(:measures(:length, :at_least(6)), row) is none
  expect check(:measures(:digit_sum, :at_most(12)), row) == :measured(13)
  expect check(:measures(:digit_sum, :at_most(13)), row) is none
  expect check(:measures(:digit_sum, :even), row) == :measured(13)
  expect check(:measures(:digit_sum, :odd), row) is none
  expect check(:measures(:legs, :exactly(10)), row) == :measured(12)
  expect check(:measures(:colors, :exactly(4)), row) == :measured(3)
  expect check(:measures(:count(:colored(:blue)), :exactly(2)), row) is none
}

test "only a row of odd length has a middle" {
  rule = Requirement.placed(:middle, :suit(:animal))
  expect check(rule, "red A, red cat, red 1") is none
  expect check(rule, "red cat, red A, red duck") == :stray(1)
  expect check(rule, "red A, red cat, red duck, red 1") == :missing
}

test "an empty row has no first, middle or last tile" (place: Place) {
  expect check(:placed(place, :vowel), "") == :missing
  expect check(:matching_ends, "") == :missing
}

test "the ends of a row aren't neighbors" {
  expect check(:escorted(:species(:cat), :vowel), "red cat, red 1, red A") == :stray(0)
  expect check(:mixed_colors, "red cat, blue 1, red A") is none
  expect check(:between(:vowel, :odd), "red A, red 1, red 3") == :missing
  expect check(:between(:vowel, :odd), "red 1, red A, red 3") is none
}

test "order is judged across the tiles in between" {
  expect check(:sorted(:digit), "red 7, red A, red 2") == :clash(0, 2)
  expect check(:sorted(:animal), "red bee, red Z, red A, red goat") is none
  expect check(:ahead_of(:vowel, :odd), "red A, red 1, red K, red E") == :clash(1, 3)
}

test "a tie doesn't outnumber" {
  expect check(:outnumbers(:vowel, :odd), "red A, red 1") == :outnumbered(1, 1)
  expect check(:outnumbers(:vowel, :odd), "red A, red 2") is none
}
