// What the page says about a round: which row is on show, and how it fares.
import ./faults { find_fault, is_guilty }
import ./game { Game }
import ./requirements { Requirement, are_met, is_met }
import ./round { Round }
import ./solver { Search, is_arrangement, solve }
import ./tiles { Tile }

// `row` is the player's own, a friend's, or the one that would have worked. `failures` counts the
// requirements that it breaks, or is none while a try is blind. `blamed` has the tiles to mark.
pub data Verdict { search: Search?, row: List<Tile>, failures: Int?, blamed: List<Tile> }

pub fn Verdict.is_blind(self) -> Bool { @failures is none }

pub fn judge(game: Game) -> Verdict {
  spec round = game.round

  // No answer is given away until the player has given up, and every friend has had their try.
  claim (result.search is not none)
    == (round.stage == :given_up
      and if game.tries is some(tries) { tries.calls.size == game.players.size - 1 })

  // The answer is made of this hand's tiles, and meets all of this round's requirements.
  claim if result.search?.solution is some(answer) {
    result.row == answer
      and is_arrangement(answer, round.hand.tiles)
      and are_met(round.requirements, answer)
  } else if result.search is none and game.tries is some(tries) {
    result.row == tries.hand.row()
  } else {
    result.row == round.hand.row()
  }

  // So is a row that has hacked the form.
  claim if game.tries?.progress == :hacked {
    is_arrangement(result.row, round.hand.tiles) and are_met(round.requirements, result.row)
  }

  // A hand that could have worked is never called impossible.
  claim if result.search is some(search) and search.solution is none {
    every row: List<Tile> {
      if is_arrangement(row, round.hand.tiles) { not are_met(round.requirements, row) }
    }
  }

  // Nothing is said about a friend's row until it's submitted. Any other row is checked in full.
  claim if game.tries?.progress == :arranging {
    result.failures is none and result.blamed.is_empty()
  } else {
    result.failures == round.requirements.count(it => not is_met(it, result.row))
      and is_fair_blame(result.blamed, round.requirements, result.row)
  }

  (hand, requirements) = (game.round.hand, game.round.requirements)
  if game.tries is some(tries) {
    row = tries.hand.row()
    match tries.progress {
      :arranging => return Verdict { search: none, row, failures: none, blamed: [] }
      :missed | :hacked => return judge_row(row, requirements, none)
      :solvable | :impossible => {}
    }
  }

  search = if game.round.stage == :given_up { some(solve(hand.tiles, requirements)) } else { none }
  row: List<Tile> = search?.solution else hand.row()
  judge_row(row, requirements, search)
}

fn judge_row(row: [Tile], requirements: [Requirement], search: Search?) -> Verdict {
  failures = requirements.count(it => find_fault(it, row) is not none)
  Verdict { search, row, failures, blamed: blamed_tiles(requirements, row) }
}

// The requirement that one more draw would have brought, and a row that would have met it too.
pub data WhatIf { next: Requirement, answer: List<Tile>? }

pub fn what_if(round: Round) -> WhatIf? {
  claim result?.next == round.next_requirement()

  // The tiles are said to have been enough just when some row of them would have worked.
  claim if result is some(found) {
    if found.answer is some(row) {
      would_work(row, round, found.next)
    } else {
      every row: List<Tile> { not would_work(row, round, found.next) }
    }
  }

  next = try round.next_requirement()
  WhatIf { next, answer: solve(round.hand.tiles, round.requirements + [next]).solution }
}

spec fn would_work(row: [Tile], round: Round, next: Requirement) -> Bool {
  is_arrangement(row, round.hand.tiles) and are_met(round.requirements, row) and is_met(next, row)
}

// No innocent tile is marked, and every tile that a complaint names is.
spec fn is_fair_blame(blamed: [Tile], requirements: [Requirement], row: [Tile]) -> Bool {
  are_guilty = every tile in blamed {
    any at in 0..row.size {
      row[at] == tile and any requirement in requirements { is_guilty(requirement, row, at) }
    }
  }

  are_guilty and every at in 0..row.size {
    every requirement in requirements {
      if find_fault(requirement, row) is some(fault) and fault.named().has(at) {
        blamed.has(row[at])
      }
    }
  }
}

fn blamed_tiles(requirements: [Requirement], row: [Tile]) -> List<Tile> {
  claim is_fair_blame(result, requirements, row)

  faults = requirements.filter_map(requirement => find_fault(requirement, row))
  var blamed = List<Tile>()
  for at, tile in row {
    if faults.any(fault => fault.blames(at)) { blamed.push(tile) }
  }

  blamed
}
