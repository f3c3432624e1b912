fn bank_three_tiles(edit game: Game) {
  for tile in copy game.round.hand.tiles[..3] { game.play(:place(tile, :row(0))) }
  game.play(:bank)
}

test "players take turns at each form, and the game ends after the third" {
  var game = Game(1, ["Ada", "Bo"]), order = List<Text>()
  for banks in [true, false, true, true, false, false] {
    expect not game.is_over()
    order.push("{game.player()} {game.form()}")
    if banks {
      bank_three_tiles(edit game)
    } else {
      game.play(:give_up)
      game.attempt(:call_impossible)
    }

    game.deal_next()
  }

  expect order == ["Ada 0", "Bo 0", "Ada 1", "Bo 1", "Ada 2", "Bo 2"]
  expect game.is_over()
  expect game.scores(0) == [10, 10, 0] and game.scores(1) == [0, 10, 0]
  expect game.leaders() == ["Ada"]
}

test "an open round can't be skipped" {
  var game = Game(1, ["Ada"])
  game.deal_next()
  expect game == Game(1, ["Ada"])
}

test "a tie has two leaders, and a game with no points has none" {
  var game = Game(1, ["Ada", "Bo", "Cy"])
  expect game.leaders().is_empty()
  for _ in 0..2 {
    bank_three_tiles(edit game)
    game.deal_next()
  }

  expect game.leaders() == ["Ada", "Bo"]
}

test "the friends try in seat order after the one who gave up, and the next deal waits for them" {
  var game = Game(1, ["Ada", "Bo", "Cy", "Di"]), order = List<Text>()
  bank_three_tiles(edit game)
  game.deal_next()
  game.play(:give_up)
  while game.turn() == 1 {
    order.push(game.players[game.active_seat()])
    game.attempt(:call_impossible)
    game.deal_next()
  }

  expect order == ["Cy", "Di", "Ada"]
  expect game.player() == "Cy" and game.round == Round(deal(1, 2))
}

test "a try has no exchange, draw or bank, and can't be given up to start the tries again" (
  move: Move,
) {
  var game = Game(1, ["Ada", "Bo", "Cy"])
  game.play(:give_up)
  game.attempt(:call_impossible)
  before = copy game
  game.play(move)
  expect game == before
}
