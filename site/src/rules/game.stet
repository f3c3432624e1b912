// A game: every player has a round at each of three sign-up forms, and the highest total wins.
import json { Json }
import ./dealer { deal }
import ./round { Move, Points, Round }

pub const forms_per_game = 3
pub const max_players = 6
pub const max_seed = 999_999
pub const solo_name = "Guest"

pub type Seed = Int where 0 <= it <= max_seed
pub type Players = List<Text> where 1 <= it.size <= max_players

// `earlier` has what each round before this one won, in the order that they were played.
pub type Game {
  pub readonly seed: Seed,
  pub readonly players: Players,
  earlier: List<Points> = [],
  pub readonly round: Round,
}
  claim @earlier.size < @players.size * forms_per_game
  // What a round has won stays on the scoreboard.
  claim every method {
    every turn: Size { @winnings(turn) >= old @winnings(turn) }
  }

pub Game is Json

pub fn Game.new(seed: Seed, take players: Players) -> Game {
  Game { seed, players, round: Round(deal(seed, 0)) }
}

pub fn Game.solo(seed: Seed) -> Game { Game(seed, [solo_name]) }

// Turns, forms and seats are all counted from 0.
pub fn Game.turn(self) -> Size { @earlier.size }
pub fn Game.form(self) -> Size { @turn() / @players.size }
pub fn Game.seat(self) -> Size { @turn() % @players.size }

pub fn Game.player(self) -> Str { @players[@seat()] }
pub fn Game.next_player(self) -> Str { @players[(@seat() + 1) % @players.size] }

pub fn Game.is_last_turn(self) -> Bool { @turn() + 1 == @players.size * forms_per_game }
pub fn Game.is_over(self) -> Bool { @is_last_turn() and @round.stage != :open }

pub fn Game.play(edit self, move: Move) {
  claim is_played(old self, move, self)

  @round.play(move)
}

// The move goes to the round, and nothing else about the game changes.
pub spec fn is_played(was: Game, move: Move, now: Game) -> Bool {
  now.round == was.round.after(move)
    and now.seed == was.seed
    and now.players == was.players
    and now.earlier == was.earlier
}

pub fn Game.deal_next(edit self) {
  if @round.stage == :open or @is_last_turn() { return }
  next = Round(deal(@seed, @turn() + 1))
  @earlier.push(@round.winnings())
  @round = next
}

fn Game.winnings(self, turn: Size) -> Points {
  if turn < @turn() { @earlier[turn] } else if turn == @turn() { @round.winnings() } else { 0 }
}

// What a player has banked at each form.
pub fn Game.scores(self, seat: Size) -> List<Points> {
  List.filled_by(forms_per_game, form => @winnings(form * @players.size + seat))
}

pub fn Game.total(self, seat: Size) -> Int { @scores(seat).sum() }

// Everyone who has the highest total, or nobody if nothing has been banked.
pub fn Game.leaders(self) -> List<Text> {
  seats = List.filled_by(@players.size, seat => seat)
  best = seats.map(seat => @total(seat)).max()
  seats.filter(seat => @total(seat) > 0 and @total(seat) == best).map(seat => @players[seat])
}
