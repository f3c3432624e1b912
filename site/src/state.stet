// The page's state, which is one saved value that every tab shares.
import storage
import ./rules/game { Game, Seed, max_seed }
import ./rules/save { Save, read_save }

var first_seed = random_seed()

// The area `:unsent` is the one that outlasts a browser's crash.
live slot = storage.slot("save", Save(Game.solo(@first_seed)), from_text: read_save, area: :unsent)

pub live game = @slot.value.game
pub live round = @game.round

pub fn random_seed() -> Seed { Random.below(max_seed + 1) }
