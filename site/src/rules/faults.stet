// Checks a row against a requirement, and says what's wrong with it.
import ./requirements { Place, Requirement, are_met, count_of, is_at, is_met }
import ./tiles { Kind, Tile }

// `at`, `left` and `right` are positions in the row.
pub type Fault =
  | measured(amount: Int)
  | outnumbered(many: Int, few: Int)
  | missing
  | stray(at: Int)
  | clash(left: Int, right: Int)

// A fault never misreports a number, or blames a tile that has done nothing wrong.
spec fn is_truthful(fault: Fault, requirement: Requirement, row: [Tile]) -> Bool {
  match (fault, requirement) {
    (:measured(amount), :measures(measure, _)) => amount == measure.of(row)
    (:outnumbered(many, few), :outnumbers(one, other)) => {
      many == count_of(row, one) and few == count_of(row, other)
    }
    (:missing, :placed(_, _) | :between(_, _) | :matching_ends) => true
    (:stray(at), :placed(place, kind)) =>
      position_of(place, row.size) == at and not is_at(row, at, kind)
    (:stray(at), :escorted(guest, escort)) => {
      is_at(row, at, guest) and not is_at(row, at - 1, escort) and not is_at(row, at + 1, escort)
    }
    (:clash(left, right), _) => {
      0 <= left < right < row.size
        and not is_met(requirement, [row[left], row[right]])
        and (if requirement is :apart(_, _) | :mixed_colors { right == left + 1 })
        and (if requirement is :matching_ends { right - left == row.size - 1 })
    }
    else => false
  }
}

pub fn find_fault(requirement: Requirement, row: [Tile]) -> Fault? {
  claim (result is none) == is_met(requirement, row)

  claim if result is some(fault) { is_truthful(fault, requirement, row) }

  match requirement {
    :measures(measure, target) => {
      amount = measure.of(row)
      if target.allows(amount) { none } else { :measured(amount) }
    }
    :placed(place, kind) => {
      at = position_of(place, row.size) else return :missing
      if row[at].is_a(kind) { none } else { :stray(at) }
    }
    :apart(one, other) => find_neighbors(row, (a, b) => {
      (a.is_a(one) and b.is_a(other)) or (a.is_a(other) and b.is_a(one))
    })
    :escorted(guest, escort) => find_unescorted(row, guest, escort)
    :between(filling, bread) => if has_sandwich(row, filling, bread) { none } else { :missing }
    :ahead_of(leader, follower) => find_pair(row, (a, b) => a.is_a(follower) and b.is_a(leader))
    :outnumbers(one, other) => {
      (many, few) = (count_of(row, one), count_of(row, other))
      if many > few { none } else { :outnumbered(many, few) }
    }
    :sorted(suit) => find_pair(row, (a, b) => {
      a.suit() == suit and b.suit() == suit and a.rank() > b.rank()
    })
    :mixed_colors => find_neighbors(row, (a, b) => a.color == b.color)
    :matching_ends => {
      last = position_of(:last, row.size) else return :missing
      if row[0].color == row[last].color { none } else { :clash(0, last) }
    }
  }
}

pub fn passes(requirements: [Requirement], row: [Tile]) -> Bool {
  claim result == are_met(requirements, row)

  requirements.all(requirement => find_fault(requirement, row) is none)
}

pub fn Fault.blames(self, position: Int) -> Bool {
  match self {
    :stray(at) => position == at
    :clash(left, right) => position == left or position == right
    else => false
  }
}

fn position_of(place: Place, size: Size) -> Int? {
  match place {
    :first if size > 0 => 0
    :middle if size % 2 == 1 => size / 2
    :last if size > 0 => size - 1
    else => none
  }
}

fn find_neighbors(row: [Tile], do_clash: fn(Tile, Tile) -> Bool) -> Fault? {
  for right in 1..row.size {
    if do_clash(row[right - 1], row[right]) { return :clash(right - 1, right) }
  }

  none
}

fn find_pair(row: [Tile], do_clash: fn(Tile, Tile) -> Bool) -> Fault? {
  for right in 0..row.size {
    for left in 0..right {
      if do_clash(row[left], row[right]) { return :clash(left, right) }
    }
  }

  none
}

fn find_unescorted(row: [Tile], guest: Kind, escort: Kind) -> Fault? {
  for at, tile in row {
    has_escort = is_at(row, at - 1, escort) or is_at(row, at + 1, escort)
    if tile.is_a(guest) and not has_escort { return :stray(at) }
  }

  none
}

fn has_sandwich(row: [Tile], filling: Kind, bread: Kind) -> Bool {
  for at, tile in row {
    if tile.is_a(filling) and is_at(row, at - 1, bread) and is_at(row, at + 1, bread) {
      return true
    }
  }

  false
}
