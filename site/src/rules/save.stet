// All that the page keeps: the game in progress, and the vault of every point ever banked. They
// are one value so that a pot can't be saved as banked in one and not in the other.
import json { Json }
import unicode
import ./game { Game, is_arranged, is_passed_on, is_played, is_renamed, is_tried }
import ./hand { Spot }
import ./names { is_allowed, is_same, read_new_name }
import ./requirements { are_met }
import ./round { Move, Points }
import ./tiles { Tile }
import ./tries { Attempt }

pub data Account { total: Points = 0, best_pot: Points = 0 }

// What this game has added to a line of the vault, and the biggest pot that the line had before.
// No field is named like an Account's, so that a rescue can't take a share for an account.
data Share { points: Points = 0, biggest: Points = 0, earlier_biggest: Points }

// All that the page can do to a save.
pub type Change =
  | place(Tile, Spot)
  | play(Move)
  | attempt(Attempt)
  | deal_next
  | start(Game)
  | rename(seat: Size, typed: Text)
  | nothing

pub type Save {
  pub readonly game: Game,
  shares: Map<Text, Share> = Map(),
  pub readonly vault: Map<Text, Account> = Map(),
}
  claim are_shares_of(@shares, @game.players, @vault)
  // Those two claim `loses_nothing`, which lets this game's points follow a player to a new name.
  claim every method except [rename, apply] { keeps_points(old self, self) }

pub Save is Json

// Only a player has a share, and it's a part of their line.
fn are_shares_of(shares: Map<Text, Share>, players: [Text], vault: Map<Text, Account>) -> Bool {
  shares.all((name, share) => {
    players.has(name)
      and vault.get(name) is some(line)
      and share.points <= line.total
      and line.best_pot == max(share.biggest, share.earlier_biggest)
  })
}

// Banked points can never be lost. Only a rename takes any from a name, and then they're all still
// in the vault. Those from earlier games never leave their name, though it may be respelled.
pub spec fn loses_nothing(was: Save, change: Change, now: Save) -> Bool {
  :rename(seat, _) = change else return keeps_points(was, now)
  all_points(now.vault) == all_points(was.vault) and every name: Text {
    now.earlier(name).total >= was.earlier(name).total
      or (now.game.players.get(seat) is some(respelled)
        and is_same(name, respelled)
        and now.earlier(respelled).total >= was.earlier(name).total)
  }
}

spec fn keeps_points(was: Save, now: Save) -> Bool {
  every name: Text {
    now.banked(name) >= was.banked(name) and now.earlier(name).total >= was.earlier(name).total
  }
}

spec fn all_points(vault: Map<Text, Account>) -> Int {
  vault.values().sum(account => account.total)
}

pub fn Save.new(take game: Game) -> Save { Save { game } }

// An older save has no shares, and a damaged one's aren't trusted. The scores give their points,
// but may not tell which biggest pot was earlier, so each is taken to be as big as it could be.
pub fn Save.with_estimated_shares(take game: Game, take vault: Map<Text, Account>) -> Save {
  claim identical(result.vault, vault)

  var shares = Map<Text, Share>()
  for seat, name in game.players {
    line = vault.get(name) else continue
    points = min(game.total(seat), line.total)  // A damaged line may have less than was scored.
    if points == 0 { continue }
    earlier_biggest = min(line.best_pot, line.total - points)
    biggest = if earlier_biggest < line.best_pot {
      line.best_pot
    } else {
      min(line.best_pot, game.biggest_pot_at_most(seat))
    }

    shares[name] = Share { points, biggest, earlier_biggest }
  }

  Save { game, shares, vault }
}

pub fn Save.banked(self, name: Str) -> Points { @vault.get(name)?.total else 0 }

// A name's line has two parts: what earlier games banked, and what this one has.
pub fn Save.earlier(self, name: Str) -> Account {
  line = @vault.get(name) else Account {}
  share = @shares.get(name) else return line
  Account { total: line.total - share.points, best_pot: share.earlier_biggest }
}

fn Save.this_game(self, name: Str) -> Account {
  share = @shares.get(name) else return Account {}
  Account { total: share.points, best_pot: share.biggest }
}

fn Save.place(edit self, tile: Tile, spot: Spot) { @game.place(tile, spot) }

fn Save.play(edit self, move: Move) {
  spec round = old @game.round
  spec has_earned =
    move is :bank and round.stage == :open and are_met(round.requirements, round.hand.row())

  // The pot goes to the player who earned it, and nobody else's points change.
  claim every name: Text {
    @banked(name) - old @banked(name)
      == if has_earned and name == old @game.player() { round.pot } else { 0 }
  }

  // The round that paid is then closed, and stays closed, so it can't pay again.
  claim if has_earned {
    @game.round.stage == :banked and @game.round.pot == round.pot
  }

  claim if round.stage != :open { identical(self, old self) }

  claim is_played(old @game, move, @game)

  was_open = @game.round.stage == :open
  @game.play(move)
  if was_open and @game.round.stage == :banked {
    deposit(edit @vault, edit @shares, @game.player(), one_pot(@game.round.pot))
  }
}

fn one_pot(points: Points) -> Account { Account { total: points, best_pot: points } }

// Adds what has been won in this game to a name's line.
fn deposit(edit vault: Map<Text, Account>, edit shares: Map<Text, Share>, name: Str, won: Account) {
  edit line = vault.get_or_insert(name, Account {})
  edit share = shares.get_or_insert(name, Share { earlier_biggest: line.best_pot })
  line.total += won.total
  line.best_pot = max(line.best_pot, won.best_pot)
  share.points += won.total
  share.biggest = max(share.biggest, won.best_pot)
}

// What the tries at the current round have won for an account.
spec fn prize_of(game: Game, name: Str) -> Int { prize_in_first(game.players.size, game, name) }

spec fn prize_in_first(seats: Size, game: Game, name: Str) -> Int {
  require seats <= game.players.size

  range_list(0, seats).sum(seat => if game.players[seat] == name { game.prize(seat) } else { 0 })
}

fn Save.attempt(edit self, attempt: Attempt) {
  claim is_tried(old @game, attempt, @game)

  // Prizes are banked as soon as they're won, and tries that are over never pay again.
  claim if old @game.is_turn_over() {
    identical(self, old self)
  } else {
    every name: Text { @banked(name) - old @banked(name) == prize_of(@game, name) }
  }

  // They count as this game's.
  claim every name: Text { @earlier(name) == old @earlier(name) }

  if @game.is_turn_over() { return }
  @game.attempt(attempt)
  for seat, name in @game.players {
    invariant every payee: Text {
      @banked(payee) == old @banked(payee) + prize_in_first(seat, @game, payee)
    }

    prize = @game.prize(seat)
    if prize > 0 { deposit(edit @vault, edit @shares, name, one_pot(prize)) }
  }
}

fn Save.deal_next(edit self) { @game.deal_next() }

fn Save.start(edit self, take game: Game) {
  @shares.clear()
  @game = game
}

// A name that isn't allowed changes nothing.
fn Save.rename(edit self, seat: Size, typed: Text) {
  claim follows_rename(old self, seat, unicode.trim(typed), self)
  claim loses_nothing(old self, :rename(seat, typed), self)

  // Nobody else at the table gains or loses a point, unless they already shared the old name.
  claim every player in old @game.players {
    player == old @game.players.get(seat) or @vault.get(player) == (old @vault).get(player)
  }

  if seat >= @game.players.size { return }
  name = read_new_name(typed, seat, @game.players) catch _ { return }
  old_name = copy @game.players[seat]
  (kept, won) = (@earlier(old_name), @this_game(old_name))
  @game.rename(seat, name)
  if @shares.swap_remove(old_name) is not none { @vault[old_name] = kept }

  // A line that's left with nothing gives its place to the new name.
  @vault = with_line_moved(@vault, if kept == Account {} { old_name } else { name }, name)

  // No other player's line was joined, so their shares still fit.
  prove every other, _ in @shares { (old @vault).has(other) and other != old_name }
  prove every other, _ in @shares { not is_same(other, name) }
  prove not @shares.has(name) and @game.players.has(name)
  prove every other, _ in @shares { @vault.get(other) == (old @vault).get(other) }
  prove are_shares_of(@shares, @game.players, @vault)
  if won != Account {} { deposit(edit @vault, edit @shares, name, won) }
}

spec fn follows_rename(was: Save, seat: Size, name: Str, now: Save) -> Bool {
  if seat >= was.game.players.size or not is_allowed(name, seat, was.game.players) {
    return identical(now, was)
  }

  is_renamed(was.game, seat, name, now.game)
    and is_share_moved(was, was.game.players[seat], name, now)
}

// This game's points and biggest pot go to the new name, and those of earlier games stay where they
// are. Lines that spell the new name in another way are joined under it.
spec fn is_share_moved(was: Save, from: Str, to: Str, now: Save) -> Bool {
  are_others_right = every name: Text {
    name == to
      or now.vault.get(name)
        == if is_same(name, to) {
          none
        } else if name != from {
          was.vault.get(name)
        } else if was.earlier(from) == Account {} {
          none
        } else {
          some(was.earlier(from))
        }
  }

  are_others_right
    and all_points(now.vault) == all_points(was.vault)
    and now.this_game(to) == was.this_game(from)
    and (every name: Text {
      name == to
        or now.this_game(name) == if name == from { Account {} } else { was.this_game(name) }
    })
    and (every name, _ in was.vault {
      if is_same(name, to) { now.earlier(to).best_pot >= was.earlier(name).best_pot }
    })
    and (now.earlier(to).best_pot == 0 or any name, _ in was.vault {
      is_same(name, to) and now.earlier(to).best_pot == was.earlier(name).best_pot
    })
    and if now.vault.has(to) {
      any name, _ in was.vault { is_joined(name, from, to) }
    }
}

// The line of `from` and any that `to` has, however it's spelled, become one line under `to`, with
// all of their points and the biggest of their pots. No other line changes.
spec fn is_line_moved(
  was: Map<Text, Account>,
  from: Str,
  to: Str,
  now: Map<Text, Account>,
) -> Bool {
  are_others_right = every name: Text {
    name == to or now.get(name) == if is_joined(name, from, to) { none } else { was.get(name) }
  }

  are_others_right
    and all_points(now) == all_points(was)
    and (every name, account in was {
      if is_joined(name, from, to) {
        now.get(to) is some(line)
          and line.total >= account.total
          and line.best_pot >= account.best_pot
      }
    })
    and if now.get(to) is some(line) {
      any name, account in was {
        is_joined(name, from, to) and account.best_pot == line.best_pot
      }
    }
}

spec fn is_joined(name: Str, from: Str, to: Str) -> Bool { name == from or is_same(name, to) }

// The vault is rebuilt in order, so that a line keeps its place among those that it ties with.
fn with_line_moved(vault: Map<Text, Account>, from: Str, to: Str) -> Map<Text, Account> {
  claim is_line_moved(vault, from, to, result)

  // A caller's proof can only use the comparisons of names that are known to have returned.
  claim every name, _ in vault { is_same(name, to) returns _ }

  var moved = Map<Text, Account>()
  for name, account in vault {
    owner: Str = if is_same(name, to) or name == from { to } else { name }
    edit line = moved.get_or_insert(owner, Account {})
    line.total += account.total
    line.best_pot = max(line.best_pot, account.best_pot)
  }

  moved
}

// `seen` is the save that was on show when the player asked. Returns false if that was out of date.
pub fn Save.apply(edit self, change: Change, seen: Save) -> ignorable Bool {
  claim result == (seen == old self)
  claim loses_nothing(old self, change, self)

  // Nothing is done to a save that another tab has changed since this one drew it.
  claim if seen != old self { identical(self, old self) }

  claim if seen == old self {
    match change {
      :place(tile, spot) => is_arranged(old @game, tile, spot, @game)
      :play(move) => is_played(old @game, move, @game)
      :attempt(attempt) => is_tried(old @game, attempt, @game)
      :deal_next => is_passed_on(old @game, @game)
      :start(game) => @game == game
      :rename(seat, typed) => follows_rename(old self, seat, unicode.trim(typed), self)
      :nothing => identical(self, old self)
    }
  }

  // Renames aside, a name gains what a move or an attempt has just won, and nothing else.
  claim if change is not :rename(_, _) {
    every name: Text {
      has_moved = change is :play(_) and name == old @game.player()
      won = @game.round.winnings() - old @game.round.winnings()
      hacked = prize_of(@game, name) - prize_of(old @game, name)
      @banked(name) - old @banked(name)
        == if has_moved { won } else if change is :attempt(_) { hacked } else { 0 }
    }
  }

  // What's won counts as this game's, until a new game makes all of it an earlier game's.
  claim if seen == old self and change is not :rename(_, _) {
    every name: Text {
      @earlier(name)
        == if change is :start(_) { @vault.get(name) else Account {} } else { old @earlier(name) }
    }
  }

  if seen != self { return false }
  match change {
    :place(tile, spot) => @place(tile, spot)
    :play(move) => @play(move)
    :attempt(attempt) => @attempt(attempt)
    :deal_next => @deal_next()
    :start(game) => @start(game)
    :rename(seat, typed) => @rename(seat, typed)
    :nothing => {}
  }

  true
}

// Whatever moves are made in a round, and however many, it pays its pot once or pays nothing.
pub fn a_round_pays_once(before: Save, moves: [Move]) -> Bool {
  require before.game.round.stage == :open
  claim result

  player = before.game.player()
  var save = copy before
  for move in moves {
    invariant save.banked(player) == before.banked(player) + save.game.round.winnings()

    save.play(move)
  }

  round = save.game.round
  save.banked(player) - before.banked(player) == if round.stage == :banked { round.pot } else { 0 }
}

// Whatever the friends attempt, and however often, a player is paid their prize just once.
pub fn tries_pay_once(before: Save, attempts: [Attempt], name: Str) -> Save {
  require not before.game.is_turn_over()
  claim result.banked(name) == before.banked(name) + prize_of(result.game, name)

  var save = copy before
  for attempt in attempts { save.attempt(attempt) }

  save
}
