// One player's go at one sign-up form, from the deal until they bank or give up.
import json { Json }
import ./dealer { Deal }
import ./faults { find_fault, passes }
import ./hand { Hand, Spot, is_exchanged, is_placed }
import ./requirements { Requirement, are_met, is_met, multiplier }
import ./tiles { Suit, Tile }

pub const opening_pot = 10
pub const max_requirements = 10

// The form saves its triple-value requirements until it has made this many.
const gentle_requirements = 3

pub type Points = Int where it >= 0
pub type Stage = open | banked | given_up
pub type Move = place(Tile, Spot) | exchange(Tile, Suit) | draw | bank | give_up

pub type Round {
  pub readonly hand: Hand,
  pub readonly requirements: List<Requirement>,
  deck: List<Requirement>,
  pub readonly pot: Points = opening_pot,
  pub readonly stage: Stage = :open,
}
  claim every method { @deck == old @deck }

pub Round is Json

// How every round starts.
pub spec fn Round.is_fresh(self) -> Bool {
  @stage == :open
    and @pot == 10
    and @requirements == [:measures(:length, :at_least(3))]
    and @hand.is_fresh()
}

pub fn Round.new(deal: Deal) -> Round {
  claim result.hand == deal.hand
  claim if deal.hand.is_fresh() { result.is_fresh() }

  Round { hand: deal.hand, requirements: [:measures(:length, :at_least(3))], deck: deal.deck }
}

pub fn Round.is_passing(self) -> Bool { passes(@requirements, @hand.row()) }

pub fn Round.winnings(self) -> Points {
  claim result == match @stage {
    :banked => @pot
    :open | :given_up => 0
  }

  if @stage == :banked { @pot } else { 0 }
}

// A form has at most ten requirements and none twice, and its first two draws are doubles.
spec fn Round.may_draw(self, requirement: Requirement) -> Bool {
  @deck.has(requirement)
    and not @requirements.has(requirement)
    and @requirements.size < 10
    and (@requirements.size >= 3 or multiplier(requirement) == 2)
}

// The form reads the password, and looks through its deck for something that it lacks.
pub fn Round.next_requirement(self) -> Requirement? {
  claim if result is some(drawn) { @may_draw(drawn) }

  // It draws whenever it may, and draws one that the row breaks if it may draw any such.
  claim every choice in @deck {
    if @may_draw(choice) {
      result is some(drawn) and (is_met(choice, @hand.row()) or not is_met(drawn, @hand.row()))
    }
  }

  if @requirements.size >= max_requirements { return none }
  is_gentle = @requirements.size < gentle_requirements
  choices = @deck.filter(choice => {
    not @requirements.has(choice) and (multiplier(choice) == 2 or not is_gentle)
  })

  at = choices.find_where(choice => find_fault(choice, @hand.row()) is not none) else 0
  choices.get(at)
}

// A move that isn't allowed changes nothing.
pub fn Round.play(edit self, move: Move) {
  spec was_open = old @stage == :open
  spec was_passing = are_met(old @requirements, old @hand.row())

  // A round that's over stays as it ended.
  claim if not was_open { identical(self, old self) }

  // A player can always give up, and no other move loses the pot.
  claim if was_open { (@stage == :given_up) == (move is :give_up) }

  // Banking works exactly when the row meets every requirement.
  claim if was_open { (@stage == :banked) == (move is :bank and was_passing) }

  // So does drawing, which keeps the old requirements and at least doubles the pot.
  claim if was_open and was_passing and move is :draw and old @next_requirement() is some(drawn) {
    @requirements == old @requirements + [drawn]
      and @pot == old @pot * multiplier(drawn)
      and @pot >= old @pot * 2
  } else {
    @requirements == old @requirements and @pot == old @pot
  }

  // The row is the one that the player made, since no other move touches the hand.
  claim if was_open {
    match move {
      :place(tile, spot) => is_placed(old @hand, tile, spot, @hand)
      :exchange(tile, suit) => is_exchanged(old @hand, tile, suit, @hand)
      :draw | :bank | :give_up => @hand == old @hand
    }
  }

  // No move gives back an exchange, or changes the seven tiles without spending one.
  claim @hand.exchanges_left == old @hand.exchanges_left - 1
    or (@hand.exchanges_left == old @hand.exchanges_left
      and is_permutation(@hand.tiles, old @hand.tiles))

  if @stage != :open { return }
  match move {
    :place(tile, spot) => @hand.place(tile, spot)
    :exchange(tile, suit) => @hand.exchange(tile, suit)
    :draw => if @is_passing() and @next_requirement() is some(drawn) {
      @pot *= multiplier(drawn)
      @requirements.push(drawn)
    }
    :bank => if @is_passing() { @stage = :banked }
    :give_up => @stage = :given_up
  }
}

// This lets a caller claim that it passed a move on, and so has all of play's claims.
pub fn Round.after(self, move: Move) -> Round {
  var round = copy self
  round.play(move)
  round
}
