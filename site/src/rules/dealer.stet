// Deals a turn's tiles and its deck of requirements. The same seed always gives the same deal.
import random { Rng }
import ./faults { find_fault }
import ./hand { Hand, hand_size, max_exchanges }
import ./requirements { Measure, Place, Requirement, Target, are_met }
import ./tiles { Color, Kind, Suit, Tile }

// Every hand has this many of each suit, and its seventh tile is of any.
const least_of_each_suit = 2

// The more of the secret password's tiles that aren't in the hand, the riskier each draw is.
const strangers_in_secret = 4

// How many requirements of each shape are thought up, and how many of those the deck keeps.
const attempts_per_shape = 12
const kept_per_shape = 2

pub data Deal { hand: Hand, deck: List<Requirement> }

pub fn deal(seed: Int, turn: Int) -> Deal {
  claim result.hand.is_fresh()

  // The deck never contradicts itself, or the opening requirement of three tiles.
  claim any row: List<Tile> { row.size >= 3 and are_met(result.deck, row) }

  var rng = random.stream(seed, turn)
  var tiles = List<Tile>(), spares = List<Tile>(), strangers = List<Tile>()
  long_suit = pick(edit rng, Suit.all)
  for done, suit in Suit.all {
    invariant every stocked in Suit.all[..done] {
      spares.count(spare => spare.suit() == stocked) >= max_exchanges
    }

    pile = shuffled_pile(edit rng, suit)
    dealt = if suit == long_suit { least_of_each_suit + 1 } else { least_of_each_suit }
    tiles.extend(pile[..dealt])
    spares.extend(pile[dealt..dealt + max_exchanges])
    strangers.extend(pile[dealt..dealt + max_exchanges + 1])
  }

  rng.shuffle(edit tiles)
  secret = secret_password(edit rng, tiles, strangers)
  Deal { hand: Hand(tiles, spares), deck: deck_for(edit rng, tiles, secret) }
}

// Each face comes once, so a hand never has two goats or two sevens.
fn shuffled_pile(edit rng: Rng, suit: Suit) -> List<Tile> {
  claim every tile in result { tile.suit() == suit }

  var pile = suit.faces().map(face => Tile { color: pick(edit rng, Color.all), face })
  rng.shuffle(edit pile)
  pile
}

// The form has a password of its own in mind, and only asks for what's true of that one. So its
// requirements never contradict each other, though the player may not have the tiles for them.
fn secret_password(edit rng: Rng, tiles: [Tile], strangers: [Tile]) -> List<Tile> {
  length = rng.between(hand_size - 2, hand_size)
  var secret = rng.sample(strangers, strangers_in_secret)
  secret += rng.sample(tiles, length - strangers_in_secret)
  rng.shuffle(edit secret)
  secret
}

fn deck_for(edit rng: Rng, tiles: [Tile], secret: [Tile]) -> List<Requirement> {
  claim are_met(result, secret)

  var deck = List<Requirement>(), kept = Map<Int, Int>()
  for _ in 0..attempts_per_shape {
    for shape, idea in think_up(edit rng, tiles, secret) {
      edit of_this_shape = kept.get_or_insert(shape, 0)
      if of_this_shape < kept_per_shape
          and not deck.has(idea)
          and find_fault(idea, secret) is none {
        deck.push(idea)
        of_this_shape += 1
      }
    }
  }

  rng.shuffle(edit deck)
  deck
}

// Returns one requirement of each shape, mostly about tiles that the player holds.
fn think_up(edit rng: Rng, tiles: [Tile], secret: [Tile]) -> List<Requirement> {
  animal = pick(edit rng, tiles.filter_map(species_of))
  color = Kind.colored(pick(edit rng, tiles).color)
  symbol = pick(edit rng, [Kind.vowel, Kind.consonant, Kind.even, Kind.odd])
  suits = rng.sample(Suit.all, 2)
  (suit, other_suit) = (Kind.suit(suits[0]), Kind.suit(suits[1]))
  kind = pick(edit rng, [color, symbol, suit])
  (sum, legs) = (Measure.digit_sum.of(secret), Measure.legs.of(secret))
  [
    :measures(:length, :at_least(rng.between(5, secret.size))),
    :measures(:length, pick(edit rng, [Target.even, Target.odd])),
    :measures(:count(pick(edit rng, [animal, symbol])), :at_least(1)),
    :measures(:count(pick(edit rng, [color, suit])), :exactly(rng.between(1, 2))),
    :measures(:digit_sum, pick(edit rng, targets_near(sum) + [Target.even, Target.odd])),
    :measures(:legs, pick(edit rng, targets_near(legs))),
    :measures(:colors, :at_least(rng.between(3, 4))),
    :placed(pick(edit rng, [Place.first, Place.last]), kind),
    :placed(pick(edit rng, Place.all), suit),
    :apart(animal, symbol),
    :apart(suit, other_suit),
    :escorted(animal, pick(edit rng, [color, symbol])),
    :between(suit, pick(edit rng, [color, other_suit])),
    :ahead_of(suit, other_suit),
    :outnumbers(suit, other_suit),
    :sorted(suits[0]),
    :mixed_colors,
    :matching_ends,
  ]
}

fn targets_near(amount: Int) -> List<Target> {
  [:at_least(max(amount - 2, 2)), :at_most(amount + 2), :exactly(amount)]
}

fn species_of(tile: Tile) -> Kind? {
  if tile.face is :animal(animal) { :species(animal) } else { none }
}

fn pick<T: Copy>(edit rng: Rng, choices: [T]) -> T {
  rng.choice(choices) else panic("the dealer had nothing to pick from")
}
