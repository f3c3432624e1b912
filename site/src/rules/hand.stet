// A player's seven tiles, some in the password and the rest on the rack.
import json { Json }
import ./solver { is_arrangement }
import ./tiles { Suit, Tile }

pub const hand_size = 7
pub const max_exchanges = 2

pub type Tiles = List<Tile> where it.size == hand_size

// Where to put a tile. `index` is how many other tiles come before it there.
pub type Spot = row(index: Size) | rack(index: Size)

// The first `used` tiles are the password, so no tile can be in two places or in none.
pub type Hand {
  pub readonly tiles: Tiles,
  used: Int = 0,
  spares: List<Tile>,
  pub readonly exchanges_left: Int = max_exchanges,
}
  claim 0 <= @used <= hand_size
  claim 0 <= @exchanges_left <= max_exchanges
  // The hand holds the same seven tiles until an exchange is spent, and never gets one back.
  claim every method {
    @exchanges_left == old @exchanges_left - 1
      or (@exchanges_left == old @exchanges_left and is_permutation(@tiles, old @tiles))
  }
  claim every method {
    if (old self).is_stocked() { @is_stocked() }
  }

pub Hand is Json

pub fn Hand.new(take tiles: Tiles, take spares: List<Tile>) -> Hand {
  claim result.row().is_empty() and result.rack() == tiles

  Hand { tiles, spares }
}

pub fn Hand.row(self) -> [Tile] {
  claim is_arrangement(result, @tiles)
  claim result + @rack() == @tiles

  @tiles[..@used]
}

pub fn Hand.rack(self) -> [Tile] { @tiles[@used..] }

// The tile goes just where it was put, and the others keep their order, in the row and on the rack.
// As a hand starts with an empty row, this settles which row is checked.
pub spec fn is_placed(was: Hand, tile: Tile, spot: Spot, now: Hand) -> Bool {
  if not was.tiles.has(tile) { return now == was }
  row = without(was.row(), tile)
  rack = if was.row().has(tile) { was.rack() } else { without(was.rack(), tile) }
  is_in_place = match spot {
    :row(index) => now.row() == inserted(row, index, tile) and now.rack() == rack
    :rack(index) => now.row() == row and now.rack() == inserted(rack, index, tile)
  }

  is_in_place and now.exchanges_left == was.exchanges_left and now.spares == was.spares
}

spec fn without(tiles: [Tile], tile: Tile) -> [Tile] {
  at = tiles.find(tile) else return tiles
  tiles[..at] + tiles[at + 1..]
}

// An index past the end puts the tile last.
spec fn inserted(tiles: [Tile], index: Size, tile: Tile) -> [Tile] {
  if index >= tiles.size { tiles + [tile] } else { tiles[..index] + [tile] + tiles[index..] }
}

pub fn Hand.place(edit self, tile: Tile, spot: Spot) {
  claim is_placed(old self, tile, spot, self)

  from = @tiles.find(tile) else return
  others_used = if from < @used { @used - 1 } else { @used }
  to = match spot {
    :row(index) => min(index, others_used)
    :rack(index) => min(others_used + index, hand_size - 1)
  }

  var tiles: List<Tile> = @tiles
  _ = tiles.remove(from)
  tiles.insert(to, tile)
  @tiles = tiles
  @used = if spot is :row(_) { others_used + 1 } else { others_used }
}

spec fn Hand.pile(self, suit: Suit) -> [Tile] { @spares.filter(spare => spare.suit() == suit) }

// Any pile can be chosen for every exchange that's left.
spec fn Hand.is_stocked(self) -> Bool {
  every suit: Suit { @pile(suit).size >= @exchanges_left }
}

// How every hand is dealt.
pub spec fn Hand.is_fresh(self) -> Bool {
  @row().is_empty() and @rack().size == 7 and @exchanges_left == 2 and @is_stocked()
}

// The top of the chosen pile takes the tile's place, for one exchange. If it can't, nothing is
// spent.
pub spec fn is_exchanged(was: Hand, tile: Tile, suit: Suit, now: Hand) -> Bool {
  if was.exchanges_left == 0 { return now == was }
  at = was.tiles.find(tile) else return now == was
  drawn = was.pile(suit).first() else return now == was
  now.tiles == was.tiles[..at] + [drawn] + was.tiles[at + 1..]
    and now.row().size == was.row().size
    and now.exchanges_left == was.exchanges_left - 1
    and now.pile(suit) == was.pile(suit)[1..]
    and every other: Suit { other == suit or now.pile(other) == was.pile(other) }
}

pub fn Hand.exchange(edit self, tile: Tile, suit: Suit) {
  claim is_exchanged(old self, tile, suit, self)
  claim if old @exchanges_left == 0 { identical(self, old self) }
  claim every i in 0..hand_size { @tiles[i] == old @tiles[i] or (old @tiles).find(tile) == i }

  if @exchanges_left == 0 { return }
  at = @tiles.find(tile) else return
  top = @spares.find_where(spare => spare.suit() == suit) else return
  @tiles[at] = @spares.remove(top)
  @exchanges_left -= 1
}
