// A game: every player has a round at each of three sign-up forms, and the highest total wins.
import json { Json }
import ./dealer { deal }
import ./hand { Hand, Spot, is_placed }
import ./requirements { are_met }
import ./round { Move, Points, Round }
import ./solver { is_arrangement }
import ./tiles { Tile }
import ./tries { Attempt, Tries, is_attempted }

pub const forms_per_game = 3
pub const max_players = 6
pub const max_seed = 999_999
pub const solo_name = "Guest"

pub type Seed = Int where 0 <= it <= max_seed
pub type Players = List<Text> where 1 <= it.size <= max_players

// `earlier_rounds` has what each round before this one won, in the order that they were played.
// `tries` are the friends' at this round, once it's been given up. A save from before hacking has
// none. `earlier_hacks` has what each seat won in the tries at earlier rounds, and is empty until
// the turn is next passed on.
pub type Game {
  pub readonly seed: Seed,
  pub readonly players: Players,
  earlier_rounds: List<Points> = [],
  pub readonly round: Round,
  pub readonly tries: Tries? = none,
  earlier_hacks: List<Points> = [],
}
  claim @earlier_rounds.size < @players.size * forms_per_game
  claim if @tries is some(tries) {
    tries.friends == @players.size - 1 and tries.belong_to(@round)
  }
  claim every method { @players.size == old @players.size and @seed == old @seed }
  claim every method except [rename] { @players == old @players }
  // What a round has won stays on the scoreboard.
  claim every method {
    every turn: Size { @winnings(turn) >= old @winnings(turn) }
  }
  claim every method {
    every seat in 0..@players.size { @prizes(seat) >= old @prizes(seat) }
  }

pub Game is Json { earlier_rounds as "earlier" }

pub fn Game.new(seed: Seed, take players: Players) -> Game {
  claim result.seed == seed and result.players == players
  claim result.form() == 0 and result.seat() == 0 and result.player() == players[0]
  claim result.round.is_fresh() and result.tries is none
  claim every seat in 0..result.players.size { result.points(seat) == 0 }

  Game { seed, players, round: Round(deal(seed, 0)) }
}

pub fn Game.solo(seed: Seed) -> Game { Game(seed, [solo_name]) }

// Turns, forms and seats are all counted from 0.
pub fn Game.turn(self) -> Size { @earlier_rounds.size }
pub fn Game.form(self) -> Size { @turn() / @players.size }
pub fn Game.seat(self) -> Size { @turn() % @players.size }

pub fn Game.player(self) -> Str { @players[@seat()] }
pub fn Game.next_player(self) -> Str { @players[(@seat() + 1) % @players.size] }

// The friends try in seat order, starting after the player who gave up, who gets no try.
pub fn Game.seat_of(self, friend: Size) -> Size {
  claim result < @players.size
  claim if friend < @players.size - 1 {
    result != @seat()
      and (result == @seat() + 1 + friend or result + @players.size == @seat() + 1 + friend)
  }

  (@seat() + 1 + friend) % @players.size
}

// The player who gave up counts as coming after the last friend.
fn Game.friend_in(self, seat: Size) -> Size {
  claim if seat < @players.size { result < @players.size and @seat_of(result) == seat }

  if seat > @seat() { seat - @seat() - 1 } else { seat + @players.size - @seat() - 1 }
}

pub fn Game.name_of(self, friend: Size) -> Str { @players[@seat_of(friend)] }

// The seat of whoever has the tiles, whether for their own turn or for a try.
pub fn Game.active_seat(self) -> Size {
  if @tries is some(tries) and not tries.are_over() { @seat_of(tries.friend()) } else { @seat() }
}

// The tiles that are being arranged. In a try, `round.hand` stays as it was given up.
pub fn Game.active_hand(self) -> Hand { @tries?.hand else @round.hand }

// The tries, while a friend is still arranging a row.
pub fn Game.open_try(self) -> Tries? {
  tries = try @tries
  if tries.progress == :arranging { tries } else { none }
}

// A turn goes on until its round has ended, and so have any tries at it.
pub fn Game.is_turn_over(self) -> Bool {
  claim result == (@round.stage != :open and @tries?.progress is not some(:arranging | :missed))

  if @tries is some(tries) { tries.are_over() } else { @round.stage != :open }
}

pub fn Game.is_last_turn(self) -> Bool { @turn() + 1 == @players.size * forms_per_game }

pub fn Game.is_over(self) -> Bool {
  // The game ends when the last player has finished the third form, and any tries at it are over.
  claim result == (@form() == 2 and @seat() == @players.size - 1 and @is_turn_over())

  @is_last_turn() and @is_turn_over()
}

pub fn Game.play(edit self, move: Move) {
  claim is_played(old self, move, self)

  // What the move wins is scored by the player whose turn it is, and by nobody else.
  claim every seat in 0..@players.size {
    won = @round.winnings() - old @round.winnings()
    @points(seat) - old @points(seat) == if seat == @seat() { won } else { 0 }
  }

  if @round.stage != :open { return }
  @round.play(move)
  if @round.stage == :given_up and @players.size > 1 { @tries = Tries(@round, @players.size - 1) }
}

// The move goes to the round, and giving up starts the first friend's try, if there are friends.
// Nothing else about the game changes.
pub spec fn is_played(was: Game, move: Move, now: Game) -> Bool {
  are_tries_right = if was.round.stage == :open and move is :give_up and was.players.size > 1 {
    now.tries is some(tries) and tries.calls.is_empty() and tries.is_new_try(was.round)
  } else {
    now.tries == was.tries
  }

  now.round == was.round.after(move)
    and are_tries_right
    and now.seed == was.seed
    and now.players == was.players
    and now.earlier_rounds == was.earlier_rounds
    and now.earlier_hacks == was.earlier_hacks
}

pub fn Game.attempt(edit self, attempt: Attempt) {
  claim is_tried(old self, attempt, self)

  // Each player scores just what this attempt has won them.
  claim every seat in 0..@players.size {
    @points(seat) - old @points(seat) == @prize(seat) - old @prize(seat)
  }

  // Nobody is paid but for a row of the hand that works, or for saying truly that there's none.
  claim every seat in 0..@players.size {
    if @prize(seat) != old @prize(seat) { has_earned_prize(self, seat) }
  }

  if @is_turn_over() { return }
  if edit @tries is some(tries) { tries.play(attempt, @round) }
  prove every seat in 0..@players.size { @prize(seat) == 0 or has_earned_prize(self, seat) } by {
    prize_is_earned(self, seat)
  }
}

proof fn prize_is_earned(game: Game, seat: Size) {
  require game.tries?.progress != :impossible or is_impossible(game.round)
  claim game.prize(seat) == 0 or has_earned_prize(game, seat)
}

spec fn is_impossible(round: Round) -> Bool {
  every row: List<Tile> {
    not (is_arrangement(row, round.hand.tiles) and are_met(round.requirements, row))
  }
}

spec fn has_earned_prize(game: Game, seat: Size) -> Bool {
  tries = game.tries else return false
  friend = game.friend_in(seat)
  has_hacked = friend == tries.calls.size
    and is_arrangement(tries.hand.row(), game.round.hand.tiles)
    and are_met(game.round.requirements, tries.hand.row())
  has_hacked or (tries.calls.get(friend) == true and is_impossible(game.round))
}

// The attempt goes to the tries, if there are any. It uses up no turn, and changes no deal.
pub spec fn is_tried(was: Game, attempt: Attempt, now: Game) -> Bool {
  before = was.tries else return now == was
  now.tries is some(after)
    and is_attempted(before, attempt, was.round, after)
    and now == Game { ..was, tries: now.tries }
}

// A tile is placed in the same way in a turn and in a try, and that scores nothing.
pub fn Game.place(edit self, tile: Tile, spot: Spot) {
  claim is_arranged(old self, tile, spot, self)
  claim every seat in 0..@players.size { @points(seat) == old @points(seat) }

  if @tries is none { @play(:place(tile, spot)) } else { @attempt(:place(tile, spot)) }
}

pub spec fn is_arranged(was: Game, tile: Tile, spot: Spot, now: Game) -> Bool {
  if was.tries is none { return is_played(was, :place(tile, spot), now) }
  is_tried(was, :place(tile, spot), now)
}

// The game as it would be with this tile put down there, which is what's on show while it's held.
pub fn Game.with_placed(self, tile: Tile, spot: Spot) -> Game {
  claim if @round.stage == :open or @tries?.progress == :arranging {
    is_placed(@active_hand(), tile, spot, result.active_hand())
  }

  // It's judged by the same requirements, and a try is still blind.
  claim result.round.requirements == @round.requirements and result.round.stage == @round.stage
  claim result.tries?.progress == @tries?.progress

  var game = copy self
  game.place(tile, spot)
  game
}

pub fn Game.deal_next(edit self) {
  claim is_passed_on(old self, self)

  if not @is_turn_over() or @is_last_turn() { return }
  next = Round(deal(@seed, @turn() + 1))
  @earlier_hacks = List.filled_by(@players.size, seat => @hacks(seat))
  @earlier_rounds.push(@round.winnings())
  @round = next
  @tries = none
}

// The turn goes to the next seat, or from the last seat to the first and on to the next form. An
// open round or a try can't be skipped, a finished game gets no more, and dealing changes nobody's
// score.
pub spec fn is_passed_on(was: Game, now: Game) -> Bool {
  if not was.is_turn_over() or was.is_over() { return identical(now, was) }
  is_last_seat = was.seat() == was.players.size - 1
  now.seat() == (if is_last_seat { 0 } else { was.seat() + 1 })
    and now.form() == (if is_last_seat { was.form() + 1 } else { was.form() })
    and now.player() == now.players[now.seat()]
    and now.player() == was.next_player()
    and now.round.is_fresh()
    and now.tries is none
    and every seat in 0..was.players.size { now.points(seat) == was.points(seat) }
}

pub fn Game.rename(edit self, seat: Size, name: Str) {
  require seat < @players.size
  claim is_renamed(old self, seat, name, self)
  claim every other in 0..@players.size { @points(other) == old @points(other) }

  @players[seat] = name
}

// Only the chosen player gets a new name, and no seat, turn, try, tile, requirement or pot changes.
pub spec fn is_renamed(was: Game, seat: Size, name: Str, now: Game) -> Bool {
  now == Game { ..was, players: now.players }
    and now.players.size == was.players.size
    and every other in 0..was.players.size {
      if other == seat {
        now.players[other] == name
      } else {
        now.players[other] == was.players[other]
      }
    }
}

// A player's points in this game. The claims above say that they're just the pots that were banked
// on that player's turns, and the prizes that their tries won.
spec fn Game.points(self, seat: Size) -> Int {
  require seat < @players.size

  @winnings(seat)
    + @winnings(seat + @players.size)
    + @winnings(seat + 2 * @players.size)
    + @prizes(seat)
}

spec fn Game.prizes(self, seat: Size) -> Int { (@earlier_hacks.get(seat) else 0) + @prize(seat) }

fn Game.winnings(self, turn: Size) -> Points {
  if turn < @turn() {
    @earlier_rounds[turn]
  } else if turn == @turn() {
    @round.winnings()
  } else {
    0
  }
}

// What a player has banked at each form.
pub fn Game.scores(self, seat: Size) -> List<Points> {
  claim result.size == 3
  claim every turn in 0..3 * @players.size {
    if turn % @players.size == seat { result[turn / @players.size] == @winnings(turn) }
  }

  List.filled_by(forms_per_game, form => @winnings(form * @players.size + seat))
}

// What a player has won in the tries at this round.
pub fn Game.prize(self, seat: Size) -> Points {
  claim if seat == @seat() or @tries is none or not @is_turn_over() { result == 0 }
  claim if @tries is some(tries) {
    every friend in 0..tries.friends {
      if @seat_of(friend) == seat { result == tries.prize(friend, @round.pot) }
    }
  }

  tries = @tries else return 0
  tries.prize(@friend_in(seat), @round.pot)
}

// A pot that's been given up pays out at most half of itself in all.
pub proof fn prizes_are_at_most_half(game: Game) {
  claim 2 * range_list(0, game.players.size).sum(seat => game.prize(seat)) <= game.round.pot
}

// What a player has won in all of this game's tries.
pub fn Game.hacks(self, seat: Size) -> Points {
  claim result == @prizes(seat)

  (@earlier_hacks.get(seat) else 0) + @prize(seat)
}

pub fn Game.total(self, seat: Size) -> Int {
  claim if seat < @players.size { result == @points(seat) }

  @scores(seat).sum() + @hacks(seat)
}

// This may be too high, since the prizes of earlier rounds are only kept as a sum.
pub fn Game.biggest_pot_at_most(self, seat: Size) -> Points {
  max(@scores(seat).max() else 0, max(@earlier_hacks.get(seat) else 0, @prize(seat)))
}

spec fn Game.is_leading(self, seat: Size) -> Bool {
  require seat < @players.size

  @points(seat) > 0 and every other in 0..@players.size { @points(other) <= @points(seat) }
}

// Everyone who has the highest total, or nobody if nothing has been banked.
pub fn Game.leaders(self) -> List<Text> {
  claim every name: Text {
    result.has(name)
      == any seat in 0..@players.size { @players[seat] == name and @is_leading(seat) }
  }

  seats = List.filled_by(@players.size, seat => seat)
  best = seats.map(seat => @total(seat)).max()
  seats.filter(seat => @total(seat) > 0 and @total(seat) == best).map(seat => @players[seat])
}
