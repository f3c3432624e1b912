test "a hand has seven different faces, with at least two of each suit" (seed: Int, turn: u8) {
  tiles = deal(seed, turn).hand.tiles
  expect Set.of(tiles.map(tile => tile.face)).size == 7
  for suit in Suit.all { expect tiles.count(tile => tile.suit() == suit) >= 2 }
}

test "both exchanges can come from any one suit, and bring new faces" (seed: Int, suit: Suit) {
  dealt = deal(seed, 0).hand
  var hand = copy dealt
  hand.exchange(dealt.tiles[0], suit)
  hand.exchange(dealt.tiles[1], suit)
  expect hand.tiles[0].suit() == suit and hand.tiles[1].suit() == suit
  expect Set.of((dealt.tiles + hand.tiles).map(tile => tile.face)).size == 9
}

test "a deck has plenty of requirements, and none twice" (seed: Int, turn: u8) {
  deck = deal(seed, turn).deck
  expect deck.size >= 12 and Set.of(deck).size == deck.size
}

test "a seed repeats its deals, and each turn has its own" {
  expect deal(7, 1) == deal(7, 1)
  expect deal(7, 1) != deal(7, 2) and deal(7, 1) != deal(8, 1)
}
