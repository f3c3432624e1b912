// What a form can demand of a password, and what each demand means.
import json { Json }
import ./tiles { Color, Kind, Suit, Tile }

pub type Measure = length | count(Kind) | digit_sum | legs | colors
pub type Target = at_least(Int) | at_most(Int) | exactly(Int) | even | odd
pub type Place = first | middle | last

pub type Requirement =
  | measures(Measure, Target)
  | placed(Place, Kind)
  | apart(Kind, Kind)
  | escorted(Kind, Kind)
  | between(Kind, Kind)
  | ahead_of(Kind, Kind)
  | outnumbers(Kind, Kind)
  | sorted(Suit)
  | mixed_colors
  | matching_ends

pub Requirement is Json

// This defines each requirement. It never runs: faults.stet is proved to agree with it.
pub spec fn is_met(requirement: Requirement, row: [Tile]) -> Bool {
  match requirement {
    :measures(measure, target) => target.allows(measure.of(row))
    :placed(:first, kind) => row.size > 0 and row[0].is_a(kind)
    :placed(:middle, kind) => row.size % 2 == 1 and row[row.size / 2].is_a(kind)
    :placed(:last, kind) => row.size > 0 and row[row.size - 1].is_a(kind)
    :apart(one, other) => every i in 1..row.size {
      not (row[i - 1].is_a(one) and row[i].is_a(other))
        and not (row[i - 1].is_a(other) and row[i].is_a(one))
    }
    :escorted(guest, escort) => every i in 0..row.size {
      if row[i].is_a(guest) { is_at(row, i - 1, escort) or is_at(row, i + 1, escort) }
    }
    :between(filling, bread) => any i in 0..row.size {
      row[i].is_a(filling) and is_at(row, i - 1, bread) and is_at(row, i + 1, bread)
    }
    :ahead_of(leader, follower) => every right in 0..row.size {
      every left in 0..right { not (row[left].is_a(follower) and row[right].is_a(leader)) }
    }
    :outnumbers(many, few) => count_of(row, many) > count_of(row, few)
    :sorted(suit) => every right in 0..row.size {
      every left in 0..right {
        if row[left].suit() == suit and row[right].suit() == suit {
          row[left].rank() <= row[right].rank()
        }
      }
    }
    :mixed_colors => every i in 1..row.size { row[i - 1].color != row[i].color }
    :matching_ends => row.size > 0 and row[0].color == row[row.size - 1].color
  }
}

pub spec fn are_met(requirements: [Requirement], row: [Tile]) -> Bool {
  every requirement in requirements { is_met(requirement, row) }
}

// A position past either end of the row holds no kind of tile.
pub fn is_at(row: [Tile], at: Int, kind: Kind) -> Bool { 0 <= at < row.size and row[at].is_a(kind) }

pub fn count_of(row: [Tile], kind: Kind) -> Int { row.count(tile => tile.is_a(kind)) }

pub fn Measure.of(self, row: [Tile]) -> Int {
  match self {
    :length => row.size
    :count(kind) => count_of(row, kind)
    :digit_sum => row.sum(tile => tile.value())
    :legs => row.sum(tile => tile.legs())
    :colors => Color.all.count(color => row.any(tile => tile.color == color))
  }
}

pub fn Target.allows(self, amount: Int) -> Bool {
  match self {
    :at_least(least) => amount >= least
    :at_most(most) => amount <= most
    :exactly(wanted) => amount == wanted
    :even => amount % 2 == 0
    :odd => amount % 2 != 0
  }
}

// What accepting a requirement multiplies the pot by. Those that few rows meet pay more.
pub table multiplier(requirement: Requirement) -> Int {
  :measures(:digit_sum | :legs, :exactly(_)) => 3
  :placed(:middle, _)                        => 3
  :between(_, _)                             => 3
  :matching_ends                             => 3
  else                                       => 2
}

claim every requirement: Requirement { multiplier(requirement) is 2 | 3 }
