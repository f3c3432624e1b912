// What the page says about a round: which row is on show, and how it fares.
import ./faults { find_fault, is_guilty }
import ./requirements { Requirement, are_met, is_met }
import ./round { Round }
import ./solver { Search, is_arrangement, solve }
import ./tiles { Tile }

// `row` is the player's own, or the one that would have worked. `failures` counts the requirements
// that it breaks, and `blamed` has the tiles to mark.
pub data Verdict { search: Search?, row: List<Tile>, failures: Int, blamed: List<Tile> }

pub fn judge(round: Round) -> Verdict {
  // No answer is given away until the player has given up.
  claim (result.search is not none) == (round.stage == :given_up)

  // The answer is made of this hand's tiles, and meets all of this round's requirements.
  claim if result.search?.solution is some(answer) {
    result.row == answer
      and is_arrangement(answer, round.hand.tiles)
      and are_met(round.requirements, answer)
  } else {
    result.row == round.hand.row()
  }

  // A hand that could have worked is never called impossible.
  claim if result.search is some(search) and search.solution is none {
    every row: List<Tile> {
      if is_arrangement(row, round.hand.tiles) { not are_met(round.requirements, row) }
    }
  }

  claim result.failures == round.requirements.count(it => not is_met(it, result.row))
  claim is_fair_blame(result.blamed, round.requirements, result.row)

  search = if round.stage == :given_up {
    some(solve(round.hand.tiles, round.requirements))
  } else {
    none
  }

  row: List<Tile> = search?.solution else round.hand.row()
  failures = round.requirements.count(it => find_fault(it, row) is not none)
  blamed = blamed_tiles(round.requirements, row)
  Verdict { search, row, failures, blamed }
}

// The requirement that one more draw would have brought, and a row that would have met it too.
pub data WhatIf { next: Requirement, answer: List<Tile>? }

pub fn what_if(round: Round) -> WhatIf? {
  claim result?.next == round.next_requirement()

  // The tiles are said to have been enough just when some row of them would have worked.
  claim if result is some(found) {
    if found.answer is some(row) {
      would_work(row, round, found.next)
    } else {
      every row: List<Tile> { not would_work(row, round, found.next) }
    }
  }

  next = try round.next_requirement()
  WhatIf { next, answer: solve(round.hand.tiles, round.requirements + [next]).solution }
}

spec fn would_work(row: [Tile], round: Round, next: Requirement) -> Bool {
  is_arrangement(row, round.hand.tiles) and are_met(round.requirements, row) and is_met(next, row)
}

// No innocent tile is marked, and every tile that a complaint names is.
spec fn is_fair_blame(blamed: [Tile], requirements: [Requirement], row: [Tile]) -> Bool {
  are_guilty = every tile in blamed {
    any at in 0..row.size {
      row[at] == tile and any requirement in requirements { is_guilty(requirement, row, at) }
    }
  }

  are_guilty and every at in 0..row.size {
    every requirement in requirements {
      if find_fault(requirement, row) is some(fault) and fault.named().has(at) {
        blamed.has(row[at])
      }
    }
  }
}

fn blamed_tiles(requirements: [Requirement], row: [Tile]) -> List<Tile> {
  claim is_fair_blame(result, requirements, row)

  faults = requirements.filter_map(requirement => find_fault(requirement, row))
  var blamed = List<Tile>()
  for at, tile in row {
    if faults.any(fault => fault.blames(at)) { blamed.push(tile) }
  }

  blamed
}
