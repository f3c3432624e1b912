// The page's state, which is one saved value that every tab shares.
import storage
import ./rules/faults { find_fault }
import ./rules/game { Game, Seed, max_seed }
import ./rules/hand { hand_size }
import ./rules/round { Move }
import ./rules/save { Save, read_save }
import ./rules/solver { solve }
import ./rules/tiles { Tile }

var first_seed = random_seed()

// The area `:unsent` is the one that outlasts a browser's crash.
live slot = storage.slot("save", Save(Game.solo(@first_seed)), from_text: read_save, area: :unsent)

pub live vault = @slot.value.vault
pub live game = @slot.value.game
pub live round = @game.round

// The hand is only searched once the player has given up on it.
pub live search = if @round.stage == :given_up {
  some(solve(@round.hand.tiles, @round.requirements))
} else {
  none
}

// The row that's on show: the player's own, or the one that would have worked.
pub live row: List<Tile> = @search?.solution else @round.hand.row()
pub live faults = @round.requirements.filter_map(requirement => find_fault(requirement, @row))

pub fn random_seed() -> Seed { Random.below(max_seed + 1) }

pub fn play(move: Move) {
  seen = @game

  // A move is dropped if another tab has changed the game since this one drew it.
  @slot.change(save => if save.game == seen { save.play(move) })
}

// Sends a tile from the rack to the end of the password, or back again.
pub fn toggle(tile: Tile) {
  is_used = @row.has(tile)
  play(:place(tile, if is_used { :rack(hand_size) } else { :row(hand_size) }))
}

pub fn clear_row() {
  for tile in copy @row { toggle(tile) }
}

pub fn deal_next() { @slot.change(save => save.deal_next()) }

pub fn start(new_game: Game) { @slot.change(save => save.start(new_game)) }
