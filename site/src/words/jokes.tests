import ../rules/dealer { deal }
import ../rules/round { Round }

test "the small print has the facts that a row is judged by" {
  expect small_print([:measures(:legs, :even), :sorted(:animal), :measures(:legs, :at_most(8))])
    == [
      "Legs: bee 6, spider 8, fish 0, duck 2, cat 4, goat 4.",
      "By size: bee, spider, fish, duck, cat, goat.",
      "We counted again: bee 6, spider 8, fish 0, duck 2, cat 4, goat 4.",
    ]
}

test "a form that drew its whole deck would still have a new joke for each" (seed: Int, turn: u8) {
  dealt = deal(seed, turn)
  jokes = small_print(Round(dealt).requirements + dealt.deck)
  expect not jokes.has("") and Set.of(jokes).size == dealt.deck.size + 1
}

test "a draw leaves the earlier jokes as they were" (
  earlier: List<Requirement>,
  drawn: Requirement,
) {
  expect small_print(earlier + [drawn])[..earlier.size] == small_print(earlier)
}
