import ../rules/samples { row_of }
import ./demands { demand }

const usual_row = "red goat, blue 4, blue K, green duck, red 3, yellow A"

// Gives the demand and then the complaint, as a player reads them.
fn told(requirement: Requirement, labels: Str = usual_row) -> Text {
  sentence = complaint(requirement, row_of(labels)) else panic("the row meets the requirement")
  "{demand(requirement)} {sentence}"
}

test "a wrong amount is named" {
  expect told(:measures(:length, :odd)) == "Must have an odd number of tiles. Yours has 6 tiles."
  expect told(:measures(:legs, :at_most(4))) == "Must have at most 4 legs. Yours has 6 legs."
  expect told(:measures(:digit_sum, :even))
    == "Digits must add up to an even number. Your digits add up to 7."
  expect told(:measures(:colors, :at_least(3)), labels: "red A")
    == "Must have at least 3 colors. Yours has 1 color."
  expect told(:measures(:count(:species(:fish)), :at_least(1)))
    == "Must contain a fish. Yours has 0 fish."
  expect told(:measures(:count(:colored(:red)), :exactly(1)))
    == "Must have exactly 1 red tile. Yours has 2 red tiles."
  expect told(:outnumbers(:vowel, :suit(:digit)))
    == "Must have more vowels than digits. Yours has 1 vowel and 2 digits."
}

test "a tile that's out of place is named" {
  expect told(:placed(:first, :odd))
    == "Must start with an odd digit. The red goat is not an odd digit."
  expect told(:placed(:last, :consonant))
    == "Must end with a consonant. The yellow A is not a consonant."
  expect told(:escorted(:species(:duck), :vowel))
    == "Any duck must be beside a vowel. The green duck has no vowel beside it."
}

test "two tiles that clash are both named" {
  expect told(:apart(:species(:goat), :even))
    == "No goat beside an even digit. The red goat is beside the blue 4."
  expect told(:ahead_of(:suit(:digit), :suit(:letter)))
    == "No letter anywhere before a digit. The blue K comes before the red 3."
  expect told(:sorted(:letter))
    == "Letters must be in alphabetical order. The blue K comes before the yellow A."
  expect told(:sorted(:digit))
    == "Digits must go from lowest to highest. The blue 4 comes before the red 3."
  expect told(:sorted(:animal))
    == "Animals must go from smallest to largest. The red goat comes before the green duck."
  expect told(:mixed_colors)
    == "No two tiles of the same color may touch. The blue 4 is beside the blue K."
  expect told(:matching_ends)
    == "Must start and end with the same color. The red goat doesn't match the yellow A."
}

test "something that's missing is named" {
  expect told(:placed(:middle, :suit(:animal)))
    == "Must have an animal in the exact middle. A row of 6 tiles has no middle."
  expect told(:between(:even, :vowel))
    == "Must have an even digit right between two vowels. No even digit has vowels on both sides."
  expect told(:placed(:first, :vowel), labels: "") == "Must start with a vowel. Yours has no tiles."
}

test "every fault has a complaint" (requirement: Requirement, tiles: List<Tile>) {
  if find_fault(requirement, tiles) is none { return }
  expect complaint(requirement, tiles) is some(sentence) and sentence.ends_with(".")
}
