import ./samples { row_of, tile, usual_tiles }

fn new_hand() -> Hand {
  Hand(usual_tiles, row_of("red Z, blue 9, red 1, yellow cat"))
}

test "tiles go where they're put, in the row and on the rack" {
  var hand = new_hand()
  hand.place(tile("red A"), :row(0))
  hand.place(tile("blue 4"), :row(99))
  hand.place(tile("green 2"), :row(1))
  expect hand.row() == row_of("red A, green 2, blue 4")
  hand.place(tile("red A"), :row(2))
  expect hand.row() == row_of("green 2, blue 4, red A")
  hand.place(tile("blue 4"), :rack(1))
  expect hand.row() == row_of("green 2, red A")
  expect hand.rack() == row_of("red goat, blue 4, green 7, yellow K, blue duck")
}

test "a tile that isn't in the hand can't be placed or exchanged" {
  var hand = new_hand()
  hand.place(tile("red Z"), :row(0))
  hand.exchange(tile("red Z"), :digit)
  expect hand == new_hand()
}

test "an exchange takes the top spare of the chosen suit, and there's no third" {
  var hand = new_hand()
  hand.place(tile("red A"), :row(0))
  hand.exchange(tile("red A"), :digit)
  expect hand.row() == row_of("blue 9")
  hand.exchange(tile("red goat"), :digit)
  hand.exchange(tile("blue 4"), :animal)
  expect hand.tiles == row_of("blue 9, red 1, blue 4, green 7, yellow K, blue duck, green 2")
  expect hand.exchanges_left == 0
}

test "an exchange from an empty pile costs nothing" {
  var hand = new_hand()
  hand.exchange(tile("red A"), :animal)
  before = copy hand
  hand.exchange(tile("blue 4"), :animal)
  expect hand == before and hand.exchanges_left == 1
}
