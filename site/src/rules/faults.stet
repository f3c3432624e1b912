// Checks a row against a requirement, and says what's wrong with it.
import ./requirements { Place, Requirement, are_met, count_of, is_at, is_met }
import ./tiles { Kind, Tile }

// `at`, `left` and `right` are positions in the row.
pub type Fault =
  | measured(amount: Int)
  | outnumbered(many: Int, few: Int)
  | missing
  | stray(at: Int)
  | clash(left: Int, right: Int)

// A fault never misreports a number, or blames a tile that has done nothing wrong.
spec fn is_truthful(fault: Fault, requirement: Requirement, row: [Tile]) -> Bool {
  match (fault, requirement) {
    (:measured(amount), :measures(measure, _)) => amount == measure.of(row)
    (:outnumbered(many, few), :outnumbers(one, other)) => {
      many == count_of(row, one) and few == count_of(row, other)
    }
    (:missing, :placed(:middle, _)) => row.size % 2 == 0
    (:missing, :placed(_, _) | :matching_ends) => row.is_empty()
    (:missing, :between(_, _)) => true
    (:stray(at), :placed(place, kind)) =>
      position_of(place, row.size) == at and not is_at(row, at, kind)
    (:stray(at), :escorted(guest, escort)) => {
      is_at(row, at, guest) and not is_at(row, at - 1, escort) and not is_at(row, at + 1, escort)
    }
    (
      :clash(left, right),
      :apart(_, _) | :ahead_of(_, _) | :sorted(_) | :mixed_colors | :matching_ends,
    ) => {
      0 <= left < right < row.size
        and not is_met(requirement, [row[left], row[right]])
        and (if requirement is :apart(_, _) | :mixed_colors { right == left + 1 })
        and (if requirement is :matching_ends { right - left == row.size - 1 })
    }
    else => false
  }
}

// Whether the tile at a position has a part in breaking a requirement. No one tile is to blame for
// a wrong amount, or for something that's missing.
pub spec fn is_guilty(requirement: Requirement, row: [Tile], at: Int) -> Bool {
  tile = row.get(at) else return false
  match requirement {
    :placed(:first, kind) => at == 0 and not tile.is_a(kind)
    :placed(:middle, kind) => 2 * at + 1 == row.size and not tile.is_a(kind)
    :placed(:last, kind) => at == row.size - 1 and not tile.is_a(kind)
    :apart(one, other) => {
      (tile.is_a(one) and touches(row, at, other)) or (tile.is_a(other) and touches(row, at, one))
    }
    :escorted(guest, escort) => tile.is_a(guest) and not touches(row, at, escort)
    :ahead_of(leader, follower) => any i in 0..row.size {
      (i > at and tile.is_a(follower) and row[i].is_a(leader))
        or (i < at and tile.is_a(leader) and row[i].is_a(follower))
    }
    :sorted(suit) => any i in 0..row.size {
      is_misordered =
        (i > at and row[i].rank() < tile.rank()) or (i < at and row[i].rank() > tile.rank())
      tile.suit() == suit and row[i].suit() == suit and is_misordered
    }
    :mixed_colors => touches(row, at, :colored(tile.color))
    :matching_ends => (at == 0 or at == row.size - 1) and row[0].color != row[row.size - 1].color
    :measures(_, _) | :between(_, _) | :outnumbers(_, _) => false
  }
}

spec fn touches(row: [Tile], at: Size, kind: Kind) -> Bool {
  is_at(row, at - 1, kind) or is_at(row, at + 1, kind)
}

pub fn find_fault(requirement: Requirement, row: [Tile]) -> Fault? {
  claim (result is none) == is_met(requirement, row)

  claim if result is some(fault) { is_truthful(fault, requirement, row) }
  claim if result is some(fault) {
    every at in 0..row.size {
      if fault.blames(at) { is_guilty(requirement, row, at) }
    }
  }

  match requirement {
    :measures(measure, target) => {
      amount = measure.of(row)
      if target.allows(amount) { none } else { :measured(amount) }
    }
    :placed(place, kind) => {
      at = position_of(place, row.size) else return :missing
      if row[at].is_a(kind) { none } else { :stray(at) }
    }
    :apart(one, other) => find_neighbors(row, (a, b) => {
      (a.is_a(one) and b.is_a(other)) or (a.is_a(other) and b.is_a(one))
    })
    :escorted(guest, escort) => find_unescorted(row, guest, escort)
    :between(filling, bread) => if has_sandwich(row, filling, bread) { none } else { :missing }
    :ahead_of(leader, follower) => find_pair(row, (a, b) => a.is_a(follower) and b.is_a(leader))
    :outnumbers(one, other) => {
      (many, few) = (count_of(row, one), count_of(row, other))
      if many > few { none } else { :outnumbered(many, few) }
    }
    :sorted(suit) => find_pair(row, (a, b) => {
      a.suit() == suit and b.suit() == suit and a.rank() > b.rank()
    })
    :mixed_colors => find_neighbors(row, (a, b) => a.color == b.color)
    :matching_ends => {
      last = position_of(:last, row.size) else return :missing
      if row[0].color == row[last].color { none } else { :clash(0, last) }
    }
  }
}

pub fn passes(requirements: [Requirement], row: [Tile]) -> Bool {
  claim result == are_met(requirements, row)

  requirements.all(requirement => find_fault(requirement, row) is none)
}

pub spec fn Fault.named(self) -> [Int] {
  match self {
    :stray(at) => [at]
    :clash(left, right) => [left, right]
    :measured(_) | :outnumbered(_, _) | :missing => []
  }
}

pub fn Fault.blames(self, position: Int) -> Bool {
  // The tiles that are marked are just those that the complaint names.
  claim result == @named().has(position)

  match self {
    :stray(at) => position == at
    :clash(left, right) => position == left or position == right
    else => false
  }
}

fn position_of(place: Place, size: Size) -> Int? {
  match place {
    :first if size > 0 => 0
    :middle if size % 2 == 1 => size / 2
    :last if size > 0 => size - 1
    else => none
  }
}

fn find_neighbors(row: [Tile], do_clash: fn(Tile, Tile) -> Bool) -> Fault? {
  for right in 1..row.size {
    if do_clash(row[right - 1], row[right]) { return :clash(right - 1, right) }
  }

  none
}

fn find_pair(row: [Tile], do_clash: fn(Tile, Tile) -> Bool) -> Fault? {
  for right in 0..row.size {
    for left in 0..right {
      if do_clash(row[left], row[right]) { return :clash(left, right) }
    }
  }

  none
}

fn find_unescorted(row: [Tile], guest: Kind, escort: Kind) -> Fault? {
  for at, tile in row {
    has_escort = is_at(row, at - 1, escort) or is_at(row, at + 1, escort)
    if tile.is_a(guest) and not has_escort { return :stray(at) }
  }

  none
}

fn has_sandwich(row: [Tile], filling: Kind, bread: Kind) -> Bool {
  for at, tile in row {
    if tile.is_a(filling) and is_at(row, at - 1, bread) and is_at(row, at + 1, bread) {
      return true
    }
  }

  false
}
