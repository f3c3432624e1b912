import ./dealer { Deal }
import ./hand { Hand }
import ./samples { game_with, row_of, usual_tiles }

fn failing_round() -> Round {
  var round = Round(Deal { hand: Hand(usual_tiles, []), deck: [:apart(:species(:goat), :even)] })
  for tile in row_of("red A, red goat, blue 4") { round.play(:place(tile, :row(7))) }
  round.after(:draw)
}

test "an open round is judged by the player's own row" {
  expect judge(game_with(failing_round())) == Verdict {
    search: none,
    row: row_of("red A, red goat, blue 4"),
    failures: 1,
    blamed: row_of("red goat, blue 4"),
  }
}

test "a round that was given up is judged by the row that would have worked" {
  verdict = judge(game_with(failing_round().after(:give_up)))
  expect verdict.row == row_of("red A, red goat, green 7")
  expect verdict.failures == 0 and verdict.blamed.is_empty()
}
