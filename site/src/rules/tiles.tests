import ./samples { tile }

fn faces_that_are(kind: Kind) -> Text {
  faces = Suit.all.flat_map(suit => suit.faces())
  faces.filter(face => Tile { color: :red, face }.is_a(kind)).map(face => face.label()).join(" ")
}

test "each kind has just the faces that its name says" {
  expect faces_that_are(:vowel) == "A E U"
  expect faces_that_are(:consonant) == "H K M P R T Z"
  expect faces_that_are(:even) == "0 2 4 6 8"
  expect faces_that_are(:odd) == "1 3 5 7 9"
  expect faces_that_are(:species(:goat)) == "goat"
  expect faces_that_are(:suit(:animal)) == "bee spider fish duck cat goat"
  expect faces_that_are(:colored(:blue)) == ""
  expect tile("blue 4").is_a(:colored(:blue))
}

test "letters rank by the alphabet" (first: Letter, second: Letter) {
  (a, b) = (Tile { color: :red, face: :letter(first) }, Tile { color: :red, face: :letter(second) })
  expect (a.rank() < b.rank()) == (first.name < second.name)
}

test "only digits have a value, and only animals have legs" {
  expect tile("red 7").value() == 7 and tile("red 7").legs() == 0
  expect tile("red spider").value() == 0 and tile("red spider").legs() == 8
  expect tile("red K").value() == 0 and tile("red K").legs() == 0
}
