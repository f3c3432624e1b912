// All that the page keeps: the game in progress, and the vault of every point ever banked. They
// are one value so that a pot can't be saved as banked in one and not in the other.
import json { Json }
import ./game { Game }
import ./requirements { are_met }
import ./round { Move, Points }

pub data Account { total: Points = 0, best_pot: Points = 0 }

pub type Save { pub readonly game: Game, pub readonly vault: Map<Text, Account> = Map() }
  // Banked points can never be lost.
  claim every method {
    every name: Text { @banked(name) >= old @banked(name) }
  }

pub Save is Json

pub fn Save.new(take game: Game) -> Save { Save { game } }

pub fn Save.banked(self, name: Str) -> Points { @vault.get(name)?.total else 0 }

pub fn Save.play(edit self, move: Move) {
  spec round = old @game.round
  spec has_earned =
    move is :bank and round.stage == :open and are_met(round.requirements, round.hand.row())

  // The pot goes to the player who earned it, once, and nobody else's points change.
  claim every name: Text {
    @banked(name) - old @banked(name)
      == if has_earned and name == old @game.player() { round.pot } else { 0 }
  }

  was_open = @game.round.stage == :open
  @game.play(move)
  if was_open and @game.round.stage == :banked {
    edit account = @vault.get_or_insert(@game.player(), Account {})
    account.total += @game.round.pot
    account.best_pot = max(account.best_pot, @game.round.pot)
  }
}

pub fn Save.deal_next(edit self) { @game.deal_next() }

pub fn Save.start(edit self, take game: Game) { @game = game }

data VaultAlone { vault: Map<Text, Account> }
VaultAlone is Json

// If the saved game is damaged, the vault is still read, and goes on with a fresh game.
pub fn read_save(text: Str) -> Save? {
  if json.try_decode<Save>(text) is some(whole) { return whole }
  rescued = try json.try_decode<VaultAlone>(text)
  Save { game: Game.solo(1), vault: rescued.vault }
}
