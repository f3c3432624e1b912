// The friends' tries at hacking a form, from when it's given up until the verdict.
import json { Json }
import ./faults { passes }
import ./hand { Hand, Spot, is_placed }
import ./requirements { are_met }
import ./round { Points, Round }
import ./solver { is_arrangement, solve }
import ./tiles { Tile }

// Five tenths make a half, so a sixth friend would let true calls win more than half of the pot.
pub type Friends = Int where 1 <= it <= 5

// A friend is `arranging`, or has `missed` and their row is on show. The rest are how tries end.
pub type Progress = arranging | missed | hacked | solvable | impossible
pub type Attempt = place(Tile, Spot) | hack | call_impossible | move_on

// `calls` has an entry for each friend who has had their try and handed on, in order, which is true
// if they called the hand impossible. `hand` is the current try's.
pub type Tries {
  pub readonly friends: Friends,
  pub readonly calls: List<Bool>,
  pub readonly hand: Hand,
  pub readonly progress: Progress,
}
  // There's a verdict just when every friend has had one try, and none has hacked the form.
  claim @calls.size <= @friends
  claim (@calls.size == @friends) == (@progress is :solvable | :impossible)
  claim every method { @friends == old @friends }

pub Tries is Json

pub fn Tries.new(round: Round, friends: Friends) -> Tries {
  claim result.friends == friends and result.calls.is_empty() and result.is_new_try(round)

  Tries { friends, calls: [], hand: Hand(round.hand.tiles, []), progress: :arranging }
}

// How every try starts.
pub spec fn Tries.is_new_try(self, round: Round) -> Bool {
  @progress == :arranging and @hand.row().is_empty() and @hand.rack() == round.hand.tiles
}

// Whose try it is, or who hacked the form. Friends are counted from 0.
pub fn Tries.friend(self) -> Size { @calls.size }

pub fn Tries.are_over(self) -> Bool { @progress is :hacked | :solvable | :impossible }

// The tiles are those that were given up, and a row that was submitted has been judged rightly.
pub fn Tries.belong_to(self, round: Round) -> Bool {
  (held, given_up) = (@hand.tiles, round.hand.tiles)
  round.stage == :given_up
    and held.all(tile => held.count(it => it == tile) <= given_up.count(it => it == tile))
    and (@progress != :hacked or passes(round.requirements, @hand.row()))
    and (@progress != :missed or not passes(round.requirements, @hand.row()))
}

// An attempt that isn't allowed changes nothing.
pub fn Tries.play(edit self, attempt: Attempt, round: Round) {
  claim is_attempted(old self, attempt, round, self)
  claim if (old self).belong_to(round) { @belong_to(round) }

  // Tries that are over stay as they ended.
  claim if old @are_over() { identical(self, old self) }

  // No friend is skipped or gets a second try, and no call is taken back.
  claim @calls == old @calls or any call: Bool { @calls == old @calls + [call] }

  match (@progress, attempt) {
    (:arranging, :place(tile, spot)) => @hand.place(tile, spot)
    (:arranging, :hack) if not @hand.row().is_empty() => @progress = if passes(
      round.requirements,
      @hand.row(),
    ) {
      :hacked
    } else {
      :missed
    }
    (:arranging, :call_impossible) => @hand_on(true, round)
    (:missed, :move_on) => @hand_on(false, round)
    else => {}
  }
}

pub spec fn is_attempted(was: Tries, attempt: Attempt, round: Round, now: Tries) -> Bool {
  match (was.progress, attempt) {
    (:arranging, :place(tile, spot)) => {
      is_placed(was.hand, tile, spot, now.hand)
        and now.calls == was.calls
        and now.progress == :arranging
    }
    (:arranging, :hack) if was.hand.row().size >= 1 => {
      is_hacked = are_met(round.requirements, was.hand.row())
      now.progress == (if is_hacked { :hacked } else { :missed })
        and now.hand == was.hand
        and now.calls == was.calls
    }
    (:arranging, :call_impossible) => now.calls == was.calls + [true] and is_handed_on(now, round)
    (:missed, :move_on) => now.calls == was.calls + [false] and is_handed_on(now, round)
    else => now == was
  }
}

// The next friend starts afresh. After the last, the hand is impossible just if no row of it works.
spec fn is_handed_on(now: Tries, round: Round) -> Bool {
  if now.calls.size < now.friends { return now.is_new_try(round) }
  has_answer = any row: List<Tile> {
    is_arrangement(row, round.hand.tiles) and are_met(round.requirements, row)
  }

  now.progress == if has_answer { :solvable } else { :impossible }
}

fn Tries.hand_on(edit self, has_called: Bool, round: Round) {
  proved require not @are_over()

  @calls.push(has_called)
  @hand = Hand(round.hand.tiles, [])
  @progress = if @calls.size < @friends {
    :arranging
  } else if solve(round.hand.tiles, round.requirements).solution is none {
    :impossible
  } else {
    :solvable
  }
}

pub fn hack_prize(pot: Points) -> Points { pot / 2 }
pub fn call_prize(pot: Points) -> Points { pot / 10 }

// What a friend has won. That's nothing until the tries are over.
pub fn Tries.prize(self, friend: Size, pot: Points) -> Points {
  spec has_hacked = @progress == :hacked and friend == @calls.size
  spec was_right = @progress == :impossible and friend < @calls.size and @calls[friend]
  claim result == if has_hacked { pot / 2 } else if was_right { pot / 10 } else { 0 }

  match @progress {
    :hacked if friend == @friend() => hack_prize(pot)
    :impossible if @calls.get(friend) == true => call_prize(pot)
    else => 0
  }
}
