// is_met and find_fault share these helpers, so no proof would notice a slip in one. Here they're
// compared with a model that reads only a tile's label, as a player does.
import ./samples { tile }

// Each suit's faces, from the lowest to the highest.
const letters = "A E H K M P R T U Z"
const digits = "0 1 2 3 4 5 6 7 8 9"
const animals = "bee spider fish duck cat goat"
const colors = "red yellow green blue"

fn words_for(kind: Kind) -> Text {
  match kind {
    :suit(:letter) => letters
    :suit(:digit) => digits
    :suit(:animal) => animals
    :colored(color) => color.name
    :species(animal) => animal.name
    :vowel => "A E I O U"
    :consonant => "B C D F G H J K L M N P Q R S T V W X Y Z"
    :even => "0 2 4 6 8"
    :odd => "1 3 5 7 9"
  }
}

table legs_of(word: Str) -> Int {
  "spider"        => 8
  "bee"           => 6
  "cat" or "goat" => 4
  "duck"          => 2
  else            => 0
}

fn measure_by_labels(measure: Measure, row: [Tile]) -> Int {
  labels = row.map(each_tile => each_tile.label()).join(" ")
  words = labels.words().list()
  match measure {
    :length => words.size / 2
    :count(kind) => words.count(word => words_for(kind).words().has(word))
    :digit_sum => words.sum(word => word.to_int() else 0)
    :legs => words.sum(legs_of)
    :colors => colors.words().list().count(color => words.has(color))
  }
}

test "a row measures what its labels say" (measure: Measure, row: List<Tile>) {
  expect measure.of(row) == measure_by_labels(measure, row)
}

test "each of the 104 tiles measures what its label says" (kind: Kind) {
  for color in Color.all {
    for face in Suit.all.flat_map(suit => suit.faces()) {
      row = [Tile { color, face }]
      for measure in [Measure.count(kind), :digit_sum, :legs, :colors] {
        expect measure.of(row) == measure_by_labels(measure, row)
      }
    }
  }
}

test "each suit ranks its faces from the lowest to the highest" {
  ranks = each(letters, digits, animals).words().map(face => tile("red {face}").rank())
  for i in 1..ranks.size { expect ranks[i - 1] < ranks[i] }
}

fn allowed_to_six(target: Target) -> List<Int> {
  List.filled_by(7, amount => Int(amount)).filter(amount => target.allows(amount))
}

test allowed_to_six {
  :at_least(4) => [4, 5, 6]
  :at_most(2)  => [0, 1, 2]
  :exactly(3)  => [3]
  :even        => [0, 2, 4, 6]
  :odd         => [1, 3, 5]
}

test "a kind is found at both ends of a row, and not past them" {
  row = [tile("red A"), tile("red 1"), tile("red E")]
  expect [-1, 0, 1, 2, 3].filter(at => is_at(row, at, :vowel)) == [0, 2]
}

test multiplier {
  :measures(:digit_sum, :exactly(9))   => 3
  :measures(:legs, :exactly(8))        => 3
  :placed(:middle, :vowel)             => 3
  :between(:vowel, :odd)               => 3
  :matching_ends                       => 3
  :measures(:digit_sum, :at_least(9))  => 2
  :measures(:count(:odd), :exactly(1)) => 2
  :placed(:first, :vowel)              => 2
}
