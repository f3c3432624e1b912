// The tiles, games and saves that the tests share.
import json
import ./game { Game }
import ./round { Round }
import ./save { Save }
import ./tiles { Color, Suit, Tile }

// Reads a tile such as "red goat".
pub fn tile(label: Str) -> Tile {
  for color in Color.all {
    for face in Suit.all.flat_map(suit => suit.faces()) {
      candidate = Tile { color, face }
      if candidate.label() == label { return candidate }
    }
  }

  panic("there's no such tile")
}

// Reads a row such as "red goat, blue 4".
pub fn row_of(labels: Str) -> List<Tile> {
  if labels.is_empty() { return [] }
  labels.split(',').list().map(label => tile(label.trim()))
}

pub const usual_tiles = row_of("red goat, blue 4, green 7, red A, yellow K, blue duck, green 2")

// A game only deals its own rounds, so one that a test has made has to go in by way of JSON.
pub fn game_with(round: Round, players: List<Text> = ["Ada"]) -> Game {
  json.decode<Game>(json.fill(`{"seed": 7, "players": ?, "round": ?}`, players, round))
}

// Any three tiles meet the first requirement, in a turn or in a try.
pub fn lay_three_tiles(edit save: Save) {
  for tile in copy save.game.active_hand().tiles[..3] {
    save.apply(:place(tile, :row(0)), copy save)
  }
}

// Ada has banked 10, and Bo hasn't played yet.
pub fn after_banking() -> Save {
  var save = Save(Game(1, ["Ada", "Bo"]))
  lay_three_tiles(edit save)
  save.apply(:play(:bank), copy save)
  save
}
