// A game: every player has a round at each of three sign-up forms, and the highest total wins.
import json { Json }
import ./dealer { deal }
import ./round { Move, Points, Round }

pub const forms_per_game = 3
pub const max_players = 6
pub const max_seed = 999_999
pub const solo_name = "Guest"

pub type Seed = Int where 0 <= it <= max_seed
pub type Players = List<Text> where 1 <= it.size <= max_players

// `earlier` has what each round before this one won, in the order that they were played.
pub type Game {
  pub readonly seed: Seed,
  pub readonly players: Players,
  earlier: List<Points> = [],
  pub readonly round: Round,
}
  claim @earlier.size < @players.size * forms_per_game
  claim every method { @players == old @players and @seed == old @seed }
  // What a round has won stays on the scoreboard.
  claim every method {
    every turn: Size { @winnings(turn) >= old @winnings(turn) }
  }

pub Game is Json

pub fn Game.new(seed: Seed, take players: Players) -> Game {
  claim result.seed == seed and result.players == players
  claim result.form() == 0 and result.seat() == 0 and result.player() == players[0]
  claim result.round.is_fresh()
  claim every seat in 0..result.players.size { result.points(seat) == 0 }

  Game { seed, players, round: Round(deal(seed, 0)) }
}

pub fn Game.solo(seed: Seed) -> Game { Game(seed, [solo_name]) }

// Turns, forms and seats are all counted from 0.
pub fn Game.turn(self) -> Size { @earlier.size }
pub fn Game.form(self) -> Size { @turn() / @players.size }
pub fn Game.seat(self) -> Size { @turn() % @players.size }

pub fn Game.player(self) -> Str { @players[@seat()] }
pub fn Game.next_player(self) -> Str { @players[(@seat() + 1) % @players.size] }

pub fn Game.is_last_turn(self) -> Bool { @turn() + 1 == @players.size * forms_per_game }

pub fn Game.is_over(self) -> Bool {
  // The game ends when the last player has finished the third form.
  claim result == (@form() == 2 and @seat() == @players.size - 1 and @round.stage != :open)

  @is_last_turn() and @round.stage != :open
}

pub fn Game.play(edit self, move: Move) {
  claim is_played(old self, move, self)

  // What the move wins is scored by the player whose turn it is, and by nobody else.
  claim every seat in 0..@players.size {
    won = @round.winnings() - old @round.winnings()
    @points(seat) - old @points(seat) == if seat == @seat() { won } else { 0 }
  }

  @round.play(move)
}

// The move goes to the round, and nothing else about the game changes.
pub spec fn is_played(was: Game, move: Move, now: Game) -> Bool {
  now.round == was.round.after(move)
    and now.seed == was.seed
    and now.players == was.players
    and now.earlier == was.earlier
}

pub fn Game.deal_next(edit self) {
  claim is_passed_on(old self, self)

  if @round.stage == :open or @is_last_turn() { return }
  next = Round(deal(@seed, @turn() + 1))
  @earlier.push(@round.winnings())
  @round = next
}

// The turn goes to the next seat, or from the last seat to the first and on to the next form. An
// open round can't be skipped, a finished game gets no more, and dealing changes nobody's score.
pub spec fn is_passed_on(was: Game, now: Game) -> Bool {
  if was.round.stage == :open or was.is_over() { return identical(now, was) }
  is_last_seat = was.seat() == was.players.size - 1
  now.seat() == (if is_last_seat { 0 } else { was.seat() + 1 })
    and now.form() == (if is_last_seat { was.form() + 1 } else { was.form() })
    and now.player() == now.players[now.seat()]
    and now.player() == was.next_player()
    and now.round.is_fresh()
    and every seat in 0..was.players.size { now.points(seat) == was.points(seat) }
}

// A player's points in this game. The claims above say that they're just the pots that were banked
// on that player's turns.
spec fn Game.points(self, seat: Size) -> Int {
  require seat < @players.size

  @winnings(seat) + @winnings(seat + @players.size) + @winnings(seat + 2 * @players.size)
}

fn Game.winnings(self, turn: Size) -> Points {
  if turn < @turn() { @earlier[turn] } else if turn == @turn() { @round.winnings() } else { 0 }
}

// What a player has banked at each form.
pub fn Game.scores(self, seat: Size) -> List<Points> {
  claim result.size == 3
  claim every turn in 0..3 * @players.size {
    if turn % @players.size == seat { result[turn / @players.size] == @winnings(turn) }
  }

  List.filled_by(forms_per_game, form => @winnings(form * @players.size + seat))
}

pub fn Game.total(self, seat: Size) -> Int {
  claim if seat < @players.size { result == @points(seat) }

  @scores(seat).sum()
}

spec fn Game.is_leading(self, seat: Size) -> Bool {
  require seat < @players.size

  @points(seat) > 0 and every other in 0..@players.size { @points(other) <= @points(seat) }
}

// Everyone who has the highest total, or nobody if nothing has been banked.
pub fn Game.leaders(self) -> List<Text> {
  claim every name: Text {
    result.has(name)
      == any seat in 0..@players.size { @players[seat] == name and @is_leading(seat) }
  }

  seats = List.filled_by(@players.size, seat => seat)
  best = seats.map(seat => @total(seat)).max()
  seats.filter(seat => @total(seat) > 0 and @total(seat) == best).map(seat => @players[seat])
}
