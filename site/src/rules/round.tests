import ./samples { row_of, tile, usual_tiles }

const goat_rule = Requirement.apart(:species(:goat), :even)

fn round_with(row: Str, deck: [Requirement]) -> Round {
  var round = Round(Deal { hand: Hand(usual_tiles, row_of("red Z")), deck })
  for placed in row_of(row) { round.play(:place(placed, :row(7))) }
  round
}

test "a row that's too short can neither bank nor draw" {
  before = round_with("red A, blue 4", [goat_rule])
  var round = copy before
  round.play(:bank)
  round.play(:draw)
  expect round == before
}

test "the form draws a requirement that the row breaks, and the pot waits until it's met" {
  var round = round_with("red goat, blue 4, red A", [:mixed_colors, goat_rule])
  round.play(:draw)
  expect round.requirements.last() == goat_rule and round.pot == 20
  round.play(:bank)
  expect round.stage == :open and round.winnings() == 0
  round.play(:place(tile("red A"), :row(1)))
  round.play(:bank)
  expect round.winnings() == 20
}

test "a triple waits for the third draw, and an empty deck draws nothing" {
  var round = round_with("red A, blue 4, green 7", [:matching_ends, goat_rule, :mixed_colors])
  var pots = List<Int>()
  for _ in 0..3 {
    round.play(:draw)
    pots.push(round.pot)
  }

  expect pots == [20, 40, 120]
  expect round.next_requirement() is none
}

test "the form stops at ten requirements" {
  deck = List.filled_by(12, i => Requirement.measures(:legs, :at_most(i)))
  var round = round_with("red A, blue 4, green 7", deck)
  for _ in 0..12 { round.play(:draw) }
  expect round.requirements.size == 10 and round.pot == 5120
}

test "giving up wins nothing, and can't be taken back" {
  var round = round_with("red A, blue 4, green 7", [])
  round.play(:give_up)
  round.play(:bank)
  expect round.stage == :given_up and round.winnings() == 0
}
