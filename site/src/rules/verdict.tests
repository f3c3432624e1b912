import json
import ./dealer { Deal }
import ./hand { Hand }
import ./samples { row_of }

fn failing_round() -> Round {
  tiles = row_of("red goat, blue 4, green 7, red A, yellow K, blue duck, green 2")
  var round = Round(Deal { hand: Hand(tiles, []), deck: [:apart(:species(:goat), :even)] })
  for tile in row_of("red A, red goat, blue 4") { round.play(:place(tile, :row(7))) }
  round.after(:draw)
}

fn solo(round: Round) -> Game {
  json.decode<Game>(json.fill(`{"seed": 1, "players": ["Ada"], "round": ?}`, round))
}

test "an open round is judged by the player's own row" {
  expect judge(solo(failing_round())) == Verdict {
    search: none,
    row: row_of("red A, red goat, blue 4"),
    failures: 1,
    blamed: row_of("red goat, blue 4"),
  }
}

test "a round that was given up is judged by the row that would have worked" {
  verdict = judge(solo(failing_round().after(:give_up)))
  expect verdict.row == row_of("red A, red goat, green 7")
  expect verdict.failures == 0 and verdict.blamed.is_empty()
}
