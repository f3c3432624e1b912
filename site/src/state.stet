// The page's state, which is one saved value that every tab shares.
import storage
import widgets/toasts
import ./rules/game { Game, Seed, max_seed }
import ./rules/hand { Spot, hand_size }
import ./rules/rescue { read_save }
import ./rules/round { Move }
import ./rules/save { Change, Forecast, Save, loses_nothing }
import ./rules/tiles { Tile }
import ./rules/tries { Attempt }
import ./rules/verdict { judge }

pub const save_key = "save"

var first_seed = random_seed()

// The area `:unsent` is the one that outlasts a browser's crash.
live slot =
  storage.slot(save_key, Save(Game.solo(@first_seed)), from_text: read_save, area: :unsent)

pub live vault = @slot.value.vault
pub live game = @slot.value.game
pub live round = @game.round

// The tiles of the player whose turn it is. During a try, they're as they were given up.
pub live turn_hand = @round.hand

// The tiles that are being arranged, in a turn or a try, as they were last put down.
pub live saved_hand = @game.active_hand()

// A tile that's lifted or dragged is shown in its new place, but isn't saved until it's put down.
var held: (Tile, Spot)? = none
live shown_game = if @held is some((tile, spot)) { @game.with_placed(tile, spot) } else { @game }

// A button that uses the row has to be disabled meanwhile. It's too late to ask in its handler,
// since the click has sent the tile back by then.
pub live is_row_unsaved = @shown_game.active_hand().row() != @saved_hand.row()

pub live verdict = judge(@shown_game)

// The row that the marks are about. It has any held tile where it's held, and once the verdict has
// an answer, it's that.
pub live shown_row = @verdict.row

pub fn show_held(tile_and_spot: (Tile, Spot)?) { @held = tile_and_spot }

pub fn forecast_rename(old_name: Str, typed: Str) -> Forecast {
  @slot.value.forecast_rename(old_name, typed)
}

pub fn random_seed() -> Seed { Random.below(max_seed + 1) }

// This is the page's only way to save, which the claims in app.stet see to. If the tab was out of
// date, it catches up instead, and this and the functions below return false.
fn apply(change: Change) -> ignorable Bool {
  claim Save.apply called

  seen = copy @slot.value
  is_done = @slot.change(save => {
    was = copy save  // A proof can't name the slot's own value, so it compares copies.
    is_applied = save.apply(change, seen)
    now = copy save

    // Save's own claim is about its methods, and wouldn't stop this from replacing the whole value.
    prove loses_nothing(was, change, now)
    is_applied
  })

  if not is_done {
    toasts.show("Another tab had moved on, so nothing was changed.")
  }

  is_done
}

// A slot whose save has failed only tries again at the next change, and there may never be one.
task retry_saving {
  run while @slot.has_failed

  loop {
    await sleep(2s)
    apply(:nothing)
  }
}

pub fn play(move: Move) -> ignorable Bool { apply(:play(move)) }

pub fn attempt(made: Attempt) -> ignorable Bool { apply(:attempt(made)) }

pub fn place(tile: Tile, spot: Spot) -> ignorable Bool { apply(:place(tile, spot)) }

// Sends a tile from the rack to the end of the password, or back again.
pub fn toggle(tile: Tile) -> ignorable Bool {
  is_used = @saved_hand.row().has(tile)
  place(tile, if is_used { :rack(hand_size) } else { :row(hand_size) })
}

pub fn clear_row() {
  for tile in copy @saved_hand.row() {
    if not toggle(tile) { return }
  }
}

pub fn deal_next() -> ignorable Bool { apply(:deal_next) }

pub fn start(new_game: Game) -> ignorable Bool { apply(:start(new_game)) }

pub fn rename(seat: Size, typed: Str) -> ignorable Bool { apply(:rename(seat, typed)) }
