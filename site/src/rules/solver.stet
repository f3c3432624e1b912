// Searches every arrangement of a hand for one that meets all of the requirements.
import ./faults { passes }
import ./requirements { Requirement, are_met }
import ./tiles { Tile }

pub data Search { solution: List<Tile>?, rows_checked: Int }

// An arrangement is any number of the hand's tiles, in any order.
pub spec fn is_arrangement(row: [Tile], hand: [Tile]) -> Bool {
  every tile: Tile { row.count_of(tile) <= hand.count_of(tile) }
}

pub fn solve(hand: [Tile], requirements: [Requirement]) -> Search {
  claim if result.solution is some(row) { is_arrangement(row, hand) and are_met(requirements, row) }

  // A hand that could have worked is never called impossible.
  claim if result.solution is none {
    every row: List<Tile> {
      if is_arrangement(row, hand) { not are_met(requirements, row) }
    }
  }

  var rows_checked = 0
  solution = extend([], hand, requirements, edit rows_checked)
  Search { solution, rows_checked }
}

// Tries `start` itself, and then every longer row that begins with it.
fn extend(
  start: [Tile],
  hand: [Tile],
  requirements: [Requirement],
  edit rows_checked: Int,
) -> List<Tile>? {
  proved require is_arrangement(start, hand)
  claim if result is some(row) { is_arrangement(row, hand) and are_met(requirements, row) }
  claim if result is none {
    every row: List<Tile> { not is_solution_from(start, row, hand, requirements) }
  }

  rows_checked += 1
  if passes(requirements, start) { return start }

  for tried, tile in hand {
    invariant every row: List<Tile> {
      if is_solution_from(start, row, hand, requirements) {
        row.size > start.size and not hand[..tried].has(row[start.size])
      }
    }

    if start.count(other => other == tile) < hand.count(other => other == tile) {
      found = extend(start + [tile], hand, requirements, edit rows_checked)
      if found is not none { return found }
    }
  }

  none
}

spec fn is_solution_from(
  start: [Tile],
  row: [Tile],
  hand: [Tile],
  requirements: [Requirement],
) -> Bool {
  start.size <= row.size
    and row[..start.size] == start
    and is_arrangement(row, hand)
    and are_met(requirements, row)
}
