// Lets a test write its tiles in words.
import ./tiles { Color, Suit, Tile }

// Reads a tile such as "red goat".
pub fn tile(label: Str) -> Tile {
  for color in Color.all {
    for face in Suit.all.flat_map(suit => suit.faces()) {
      candidate = Tile { color, face }
      if candidate.label() == label { return candidate }
    }
  }

  panic("there's no such tile")
}

// Reads a row such as "red goat, blue 4".
pub fn row_of(labels: Str) -> List<Tile> {
  if labels.is_empty() { return [] }
  labels.split(',').list().map(label => tile(label.trim()))
}
