// Lets a player type the password, as they would a real one.
import widgets/shortcuts { Command }
import ./rules/tiles { Face, Suit }
import ./state

var listener = shortcuts.Listener()

// Every key sends one tile into the password or out of it.
live commands = {
  var found = state.saved_hand.tiles.map(tile => Command {
    id: tile,
    label: tile.label(),
    keys: key_of(tile.face),
  })

  if state.saved_hand.row().last() is some(last) {
    found.push(Command { id: last, label: "Take back the last tile", keys: "backspace" })
  }

  found
}

fn key_of(face: Face) -> Text { face.label().first_bytes(1).lower_ascii() }

expect Set.of(Suit.all.flat_map(suit => suit.faces()).map(key_of)).size == 26

pub fn press(key: KeyEvent) {
  // Tiles show capitals, so Shift makes no difference.
  tile = @listener.press(KeyEvent { ..key, shift: false }, @commands) else return

  // A tile's own key would send it in and out for as long as it was held.
  if not key.repeat or key.key == "Backspace" { state.toggle(tile) }
}
