import ./dealer { Deal }
import ./requirements { Requirement }
import ./samples { row_of, usual_tiles }

const solvable = Requirement.apart(:species(:goat), :even)
const impossible = Requirement.measures(:legs, :at_least(7))

// A pot of 20 that's been given up, with three tiles still in its row.
fn given_up(requirement: Requirement) -> Round {
  var round = Round(Deal { hand: Hand(usual_tiles, []), deck: [requirement] })
  for tile in usual_tiles[..3] { round.play(:place(tile, :row(7))) }
  round.after(:draw).after(:give_up)
}

fn submit(edit tries: Tries, row: Str, round: Round) {
  for tile in row_of(row) { tries.play(:place(tile, :row(7)), round) }
  tries.play(:hack, round)
}

fn prizes(tries: Tries) -> List<Points> { List.filled_by(tries.friends, i => tries.prize(i, 20)) }

test "an empty row can't be submitted, and a try can't be skipped" {
  round = given_up(solvable)
  var tries = Tries(round, 2)
  tries.play(each(Attempt.hack, Attempt.move_on), round)
  expect tries == Tries(round, 2) and tries.hand.row().is_empty()
}

test "a row that works wins half the pot, and ends the tries" {
  round = given_up(solvable)
  var tries = Tries(round, 3)
  tries.play(:call_impossible, round)
  submit(edit tries, "red goat, green 7, blue 4", round)
  tries.play(:call_impossible, round)
  expect tries.are_over() and prizes(tries) == [0, 10, 0]
}

test "a row that fails stays as it is until the players move on, even after the last try" {
  round = given_up(impossible)
  var tries = Tries(round, 2)
  tries.play(:call_impossible, round)
  submit(edit tries, "red goat", round)
  submit(edit tries, "blue duck", round)
  tries.play(:call_impossible, round)
  expect tries.progress == :missed and tries.hand.row() == row_of("red goat")
  expect prizes(tries) == [0, 0]
  tries.play(:move_on, round)
  expect tries.progress == :impossible and prizes(tries) == [2, 0]
}

test "five true calls win a tenth each, and wrong ones win nothing" {
  (requirement, prize) = each((impossible, 2), (solvable, 0))
  round = given_up(requirement)
  var tries = Tries(round, 5)
  for _ in 0..5 {
    expect not tries.are_over() and prizes(tries).sum() == 0
    tries.play(:call_impossible, round)
  }

  expect tries.are_over() and prizes(tries) == List.filled(5, prize)
}
