// The vault's books. Each name has a line, which has two parts: what earlier games banked, and this
// game's share. A save keeps the lines and the shares side by side, so both are passed in here.
import ./game { Game }
import ./names { is_same }
import ./round { Points }

// A name's line.
pub data Account { total: Points = 0, best_pot: Points = 0 }

// What this game has added to a line, and the biggest pot that the line had from earlier games.
// No field is named like an Account's, so that a rescue can't take a share for an account.
pub data Share { points: Points = 0, biggest: Points = 0, earlier_biggest: Points }

pub type Vault = Map<Text, Account>
pub type Shares = Map<Text, Share>

// Only a player has a share, and it's a part of their line.
pub fn are_shares_of(shares: Shares, players: [Text], vault: Vault) -> Bool {
  shares.all((name, share) => {
    players.has(name) and vault.get(name) is some(line) and is_part_of(share, line)
  })
}

fn is_part_of(share: Share, line: Account) -> Bool {
  share.points <= line.total and line.best_pot == max(share.biggest, share.earlier_biggest)
}

pub spec fn all_points(vault: Vault) -> Int { vault.values().sum(account => account.total) }

// A name's line as it would be without this game's share.
pub fn without_share(vault: Vault, shares: Shares, name: Str) -> Account {
  line = vault.get(name) else Account {}
  share = shares.get(name) else return line
  Account { total: line.total - share.points, best_pot: share.earlier_biggest }
}

// Adds points that were won in this game to a name's line. `biggest` is the biggest pot among them.
pub fn deposit(edit vault: Vault, edit shares: Shares, name: Str, points: Points, biggest: Points) {
  edit line = vault.get_or_insert(name, Account {})
  edit share = shares.get_or_insert(name, Share { earlier_biggest: line.best_pot })
  line.total += points
  line.best_pot = max(line.best_pot, biggest)
  share.points += points
  share.biggest = max(share.biggest, biggest)
}

// Takes this game's share off the line of `from`, and adds it to the line of `to`.
pub fn move_share(edit vault: Vault, edit shares: Shares, from: Str, to: Str) {
  spec was = Books { vault: old vault, shares: old shares }

  // Only players have shares, so this holds if `to` isn't another player's name.
  spec is_free = every name, _ in was.shares { name == from or not is_same(name, to) }
  claim if was.are_balanced() and is_free {
    is_share_moved(was, from, to, Books { vault, shares })
      and Books { vault, shares }.are_balanced()
  }

  kept = without_share(vault, shares, from)
  moved = shares.swap_remove(from)
  if moved is not none { vault[from] = kept }
  vault = with_lines_joined(vault, from, to)

  // No other player's line was joined, so their shares still fit.
  prove if was.are_balanced() and is_free {
    every other, _ in shares {
      was.vault.has(other) and other != from and not is_same(other, to)
    }
  }

  prove if was.are_balanced() and is_free {
    not shares.has(to) and every other, _ in shares { vault.get(other) == was.vault.get(other) }
  }

  if moved is some(share) and (share.points > 0 or share.biggest > 0) {
    deposit(edit vault, edit shares, to, share.points, share.biggest)
  }
}

// The lines and the shares as one value, for a claim to compare before and after.
pub spec data Books { vault: Vault, shares: Shares }

spec fn Books.are_balanced(self) -> Bool {
  every name, share in @shares { @vault.get(name) is some(line) and is_part_of(share, line) }
}

spec fn Books.earlier_games(self, name: Str) -> Account { without_share(@vault, @shares, name) }

spec fn Books.share(self, name: Str) -> Share {
  @shares.get(name) else Share { earlier_biggest: 0 }
}

// This game's points and biggest pot go to the new name, and those of earlier games stay where they
// are. Lines that spell the new name in another way are joined under it.
pub spec fn is_share_moved(was: Books, from: Str, to: Str, now: Books) -> Bool {
  are_others_right = every name: Text {
    name == to
      or now.vault.get(name)
        == if is_same(name, to) {
          none
        } else if name != from {
          was.vault.get(name)
        } else if was.earlier_games(from) == Account {} {
          none
        } else {
          some(was.earlier_games(from))
        }
  }

  are_others_right
    and all_points(now.vault) == all_points(was.vault)
    and now.share(to).points == was.share(from).points
    and now.share(to).biggest == was.share(from).biggest
    and (every name: Text {
      name == to or now.shares.get(name) == if name == from { none } else { was.shares.get(name) }
    })
    and (every name, _ in was.vault {
      if is_same(name, to) {
        now.earlier_games(to).best_pot >= was.earlier_games(name).best_pot
          and now.earlier_games(to).total >= was.earlier_games(name).total
      }
    })
    and (now.earlier_games(to).best_pot == 0 or any name, _ in was.vault {
      is_same(name, to) and now.earlier_games(to).best_pot == was.earlier_games(name).best_pot
    })
    and if now.vault.has(to) {
      any name, _ in was.vault { name == from or is_same(name, to) }
    }
}

// Every line that spells `to` in any way becomes one, under that spelling. If the line of `from` is
// empty, it goes too. The vault is rebuilt in order, so that a line keeps its place among those
// that it ties with, and a new one takes the place of the one that was emptied.
fn with_lines_joined(vault: Vault, from: Str, to: Str) -> Vault {
  claim are_lines_joined(vault, from, to, result)

  // A caller's proof can only use the comparisons of names that are known to have returned.
  claim every name, _ in vault { is_same(name, to) returns _ }

  var joined = Vault()
  for name, account in vault {
    is_emptied = name == from and account == Account {}
    owner: Str = if is_same(name, to) or is_emptied { to } else { name }
    edit line = joined.get_or_insert(owner, Account {})
    line.total += account.total
    line.best_pot = max(line.best_pot, account.best_pot)
  }

  joined
}

// The joined line has all of their points and the biggest of their pots. No other line changes.
spec fn are_lines_joined(was: Vault, from: Str, to: Str, now: Vault) -> Bool {
  are_others_right = every name: Text {
    name == to or now.get(name) == if is_joined(was, name, from, to) { none } else { was.get(name) }
  }

  are_others_right
    and all_points(now) == all_points(was)
    and (every name, account in was {
      if is_joined(was, name, from, to) {
        now.get(to) is some(line)
          and line.total >= account.total
          and line.best_pot >= account.best_pot
      }
    })
    and if now.get(to) is some(line) {
      any name, account in was {
        is_joined(was, name, from, to) and account.best_pot == line.best_pot
      }
    }
}

spec fn is_joined(vault: Vault, name: Str, from: Str, to: Str) -> Bool {
  is_same(name, to) or (name == from and vault.get(name) == Account {})
}

// An older save has no shares, and a damaged one's aren't trusted. The scores give their points,
// but may not tell which biggest pot was earlier, so each is taken to be as big as it could be.
pub fn estimate_shares(game: Game, vault: Vault) -> Shares {
  var shares = Shares()
  for seat, name in game.players {
    line = vault.get(name) else continue
    points = min(game.total(seat), line.total)  // A damaged line may have less than was scored.
    if points == 0 { continue }
    earlier_biggest = min(line.best_pot, line.total - points)
    biggest = if earlier_biggest < line.best_pot {
      line.best_pot
    } else {
      min(line.best_pot, game.biggest_pot_at_most(seat))
    }

    shares[name] = Share { points, biggest, earlier_biggest }
  }

  shares
}
