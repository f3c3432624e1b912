// All that the page keeps: the game in progress, and the vault of every point ever banked. They
// are one value so that a pot can't be saved as banked in one and not in the other.
import json { Json }
import unicode
import ./game { Game, is_arranged, is_passed_on, is_played, is_renamed, is_tried }
import ./hand { Spot }
import ./names { is_allowed, is_blank, is_same, read_new_name }
import ./requirements { are_met }
import ./round { Move, Points }
import ./tiles { Tile }
import ./tries { Attempt }
import ./vault {
  Account, Books, Shares, Vault, all_points, are_shares_of, deposit, estimate_shares,
  is_share_moved, move_share, without_share,
}

// All that the page can do to a save.
pub type Change =
  | place(Tile, Spot)
  | play(Move)
  | attempt(Attempt)
  | deal_next
  | start(Game)
  | rename(seat: Size, typed: Text)
  | nothing

pub type Save { pub readonly game: Game, shares: Shares = Map(), pub readonly vault: Vault = Map() }
  claim are_shares_of(@shares, @game.players, @vault)
  // Those two claim `loses_nothing`, which lets this game's points follow a player to a new name.
  claim every method except [rename, apply] { keeps_points(old self, self) }

pub Save is Json

// Banked points can never be lost. Only a rename takes any from a name, and then they're all still
// in the vault. Those from earlier games never leave their name, though it may be respelled.
pub spec fn loses_nothing(was: Save, change: Change, now: Save) -> Bool {
  :rename(seat, _) = change else return keeps_points(was, now)
  all_points(now.vault) == all_points(was.vault) and every name: Text {
    now.earlier_games(name).total >= was.earlier_games(name).total
      or (now.game.players.get(seat) is some(respelled)
        and is_same(name, respelled)
        and now.earlier_games(respelled).total >= was.earlier_games(name).total)
  }
}

spec fn keeps_points(was: Save, now: Save) -> Bool {
  every name: Text {
    now.banked(name) >= was.banked(name)
      and now.earlier_games(name).total >= was.earlier_games(name).total
  }
}

pub fn Save.new(take game: Game) -> Save { Save { game } }

// For a save that's been rescued, and so has no shares to go by.
pub fn Save.with_estimated_shares(take game: Game, take vault: Vault) -> Save {
  claim identical(result.vault, vault)

  shares = estimate_shares(game, vault)
  Save { game, shares, vault }
}

pub fn Save.banked(self, name: Str) -> Points { @vault.get(name)?.total else 0 }

// What earlier games have banked under a name.
pub fn Save.earlier_games(self, name: Str) -> Account { without_share(@vault, @shares, name) }

fn Save.place(edit self, tile: Tile, spot: Spot) { @game.place(tile, spot) }

fn Save.play(edit self, move: Move) {
  spec round = old @game.round
  spec has_earned =
    move is :bank and round.stage == :open and are_met(round.requirements, round.hand.row())

  // The pot goes to the player who earned it, and nobody else's points change.
  claim every name: Text {
    @banked(name) - old @banked(name)
      == if has_earned and name == old @game.player() { round.pot } else { 0 }
  }

  // The round that paid is then closed, and stays closed, so it can't pay again.
  claim if has_earned {
    @game.round.stage == :banked and @game.round.pot == round.pot
  }

  claim if round.stage != :open { identical(self, old self) }

  claim is_played(old @game, move, @game)

  was_open = @game.round.stage == :open
  @game.play(move)
  if was_open and @game.round.stage == :banked {
    deposit(edit @vault, edit @shares, @game.player(), @game.round.pot, @game.round.pot)
  }
}

// What the tries at the current round have won for an account.
spec fn prize_of(game: Game, name: Str) -> Int { prize_in_first(game.players.size, game, name) }

spec fn prize_in_first(seats: Size, game: Game, name: Str) -> Int {
  require seats <= game.players.size

  range_list(0, seats).sum(seat => if game.players[seat] == name { game.prize(seat) } else { 0 })
}

fn Save.attempt(edit self, attempt: Attempt) {
  claim is_tried(old @game, attempt, @game)

  // Prizes are banked as soon as they're won, and tries that are over never pay again.
  claim if old @game.is_turn_over() {
    identical(self, old self)
  } else {
    every name: Text { @banked(name) - old @banked(name) == prize_of(@game, name) }
  }

  // They count as this game's.
  claim every name: Text { @earlier_games(name) == old @earlier_games(name) }

  if @game.is_turn_over() { return }
  @game.attempt(attempt)
  for seat, name in @game.players {
    invariant every payee: Text {
      @banked(payee) == old @banked(payee) + prize_in_first(seat, @game, payee)
    }

    prize = @game.prize(seat)
    if prize > 0 { deposit(edit @vault, edit @shares, name, prize, prize) }
  }
}

fn Save.deal_next(edit self) { @game.deal_next() }

fn Save.start(edit self, take game: Game) {
  @shares.clear()
  @game = game
}

// A name that isn't allowed changes nothing.
fn Save.rename(edit self, seat: Size, typed: Text) {
  claim follows_rename(old self, seat, unicode.trim(typed), self)
  claim loses_nothing(old self, :rename(seat, typed), self)

  // Nobody else at the table gains or loses a point, unless they already shared the old name.
  claim every player in old @game.players {
    player == old @game.players.get(seat) or @vault.get(player) == (old @vault).get(player)
  }

  if seat >= @game.players.size { return }
  name = read_new_name(typed, seat, @game.players) catch _ { return }
  old_name = copy @game.players[seat]
  @game.rename(seat, name)
  move_share(edit @vault, edit @shares, old_name, name)
}

spec fn follows_rename(was: Save, seat: Size, name: Str, now: Save) -> Bool {
  if seat >= was.game.players.size or not is_allowed(name, seat, was.game.players) {
    return identical(now, was)
  }

  is_renamed(was.game, seat, name, now.game)
    and is_share_moved(was.books(), was.game.players[seat], name, now.books())
}

spec fn Save.books(self) -> Books { Books { vault: @vault, shares: @shares } }

// What the form says before a rename. `namesake` is the line that this game's points would join,
// and `staying` is what earlier games would keep under the old name.
pub data Forecast { namesake: Text?, staying: Points }

pub fn Save.forecast_rename(self, old_name: Str, typed: Str) -> Forecast {
  // A name that's blank or is another player's would be refused, so it would join nothing.
  namesake: Text? = @vault.keys().first_where(known => {
    is_same(known, typed) and not is_blank(known) and not @game.players.has(known)
  })

  // Other capitals respell the whole line.
  staying = if is_same(old_name, typed) { 0 } else { @earlier_games(old_name).total }
  Forecast { namesake, staying }
}

// `seen` is the save that was on show when the player asked. Returns false if that was out of date.
pub fn Save.apply(edit self, change: Change, seen: Save) -> ignorable Bool {
  claim result == (seen == old self)
  claim loses_nothing(old self, change, self)

  // Nothing is done to a save that another tab has changed since this one drew it.
  claim if seen != old self { identical(self, old self) }

  claim if seen == old self {
    match change {
      :place(tile, spot) => is_arranged(old @game, tile, spot, @game)
      :play(move) => is_played(old @game, move, @game)
      :attempt(attempt) => is_tried(old @game, attempt, @game)
      :deal_next => is_passed_on(old @game, @game)
      :start(game) => @game == game
      :rename(seat, typed) => follows_rename(old self, seat, unicode.trim(typed), self)
      :nothing => identical(self, old self)
    }
  }

  // Renames aside, a name gains what a move or an attempt has just won, and nothing else.
  claim if change is not :rename(_, _) {
    every name: Text {
      has_moved = change is :play(_) and name == old @game.player()
      won = @game.round.winnings() - old @game.round.winnings()
      hacked = prize_of(@game, name) - prize_of(old @game, name)
      @banked(name) - old @banked(name)
        == if has_moved { won } else if change is :attempt(_) { hacked } else { 0 }
    }
  }

  // What's won counts as this game's, until a new game makes all of it an earlier game's.
  claim if seen == old self and change is not :rename(_, _) {
    every name: Text {
      @earlier_games(name)
        == if change is :start(_) {
          @vault.get(name) else Account {}
        } else {
          old @earlier_games(name)
        }
    }
  }

  if seen != self { return false }
  match change {
    :place(tile, spot) => @place(tile, spot)
    :play(move) => @play(move)
    :attempt(attempt) => @attempt(attempt)
    :deal_next => @deal_next()
    :start(game) => @start(game)
    :rename(seat, typed) => @rename(seat, typed)
    :nothing => {}
  }

  true
}

// Whatever moves are made in a round, and however many, it pays its pot once or pays nothing.
pub fn a_round_pays_once(before: Save, moves: [Move]) -> Bool {
  require before.game.round.stage == :open
  claim result

  player = before.game.player()
  var save = copy before
  for move in moves {
    invariant save.banked(player) == before.banked(player) + save.game.round.winnings()

    save.play(move)
  }

  round = save.game.round
  save.banked(player) - before.banked(player) == if round.stage == :banked { round.pot } else { 0 }
}

// Whatever the friends attempt, and however often, a player is paid their prize just once.
pub fn tries_pay_once(before: Save, attempts: [Attempt], name: Str) -> Save {
  require not before.game.is_turn_over()
  claim result.banked(name) == before.banked(name) + prize_of(result.game, name)

  var save = copy before
  for attempt in attempts { save.attempt(attempt) }

  save
}
